Timeline
  1.0s  s64 is given weight 2
  1.4s  every server owns its target
  2.0s  s1 starts to drain
  2.4s  every server owns its target
  2.4s  s1 has no buckets or connections left
  2.8s  s1 can leave
  3.0s  n is added with weight 1
  3.4s  every server owns its target
  4.0s  s64 is given weight 1
  4.4s  every server owns its target
  5.0s  s50 is given weight 2
  5.4s  every server owns its target

Connections
  finished                        0
  abandoned by the client         0
  never connected                 0
  broken by their server's crash  0
  broken by a long silence        0
  broken by a planned move        0

Detours
  packets served directly    0
  connections with a detour  0

Servers
  name  weight  target  buckets  served  passed on  can leave
  s1         0       0        0       0          0  at 2.8s, after draining for 0.8s
  s2         1       2        2       0          0  no, in service
  s3         1       2        2       0          0  no, in service
  s4         1       2        2       0          0  no, in service
  s5         1       2        2       0          0  no, in service
  s6         1       2        2       0          0  no, in service
  s7         1       2        2       0          0  no, in service
  s8         1       2        2       0          0  no, in service
  s9         1       2        2       0          0  no, in service
  s10        1       2        2       0          0  no, in service
  s11        1       2        2       0          0  no, in service
  s12        1       2        2       0          0  no, in service
  s13        1       2        2       0          0  no, in service
  s14        1       2        2       0          0  no, in service
  s15        1       2        2       0          0  no, in service
  s16        1       2        2       0          0  no, in service
  s17        1       2        2       0          0  no, in service
  s18        1       2        2       0          0  no, in service
  s19        1       2        2       0          0  no, in service
  s20        1       2        2       0          0  no, in service
  s21        1       2        2       0          0  no, in service
  s22        1       2        2       0          0  no, in service
  s23        1       2        2       0          0  no, in service
  s24        1       2        2       0          0  no, in service
  s25        1       2        2       0          0  no, in service
  s26        1       2        2       0          0  no, in service
  s27        1       2        2       0          0  no, in service
  s28        1       2        2       0          0  no, in service
  s29        1       2        2       0          0  no, in service
  s30        1       2        2       0          0  no, in service
  s31        1       2        2       0          0  no, in service
  s32        1       2        2       0          0  no, in service
  s33        1       2        2       0          0  no, in service
  s34        1       2        2       0          0  no, in service
  s35        1       2        2       0          0  no, in service
  s36        1       1        1       0          0  no, in service
  s37        1       1        1       0          0  no, in service
  s38        1       1        1       0          0  no, in service
  s39        1       1        1       0          0  no, in service
  s40        1       1        1       0          0  no, in service
  s41        1       1        1       0          0  no, in service
  s42        1       1        1       0          0  no, in service
  s43        1       1        1       0          0  no, in service
  s44        1       1        1       0          0  no, in service
  s45        1       1        1       0          0  no, in service
  s46        1       1        1       0          0  no, in service
  s47        1       1        1       0          0  no, in service
  s48        1       1        1       0          0  no, in service
  s49        1       1        1       0          0  no, in service
  s50        2       3        3       0          0  no, in service
  s51        1       1        1       0          0  no, in service
  s52        1       1        1       0          0  no, in service
  s53        1       1        1       0          0  no, in service
  s54        1       1        1       0          0  no, in service
  s55        1       1        1       0          0  no, in service
  s56        1       1        1       0          0  no, in service
  s57        1       1        1       0          0  no, in service
  s58        1       1        1       0          0  no, in service
  s59        1       1        1       0          0  no, in service
  s60        1       1        1       0          0  no, in service
  s61        1       1        1       0          0  no, in service
  s62        1       1        1       0          0  no, in service
  s63        1       1        1       0          0  no, in service
  s64        1       1        1       0          0  no, in service
  n          1       1        1       0          0  no, in service

Balancers
  name  packets  to an old owner  longest lag
  lb1         0                0         0.1s

Network
  messages sent  38
  lost            0
  duplicated      0
