Timeline
   1.0s  f is added with weight 6
   1.0s  f is isolated for 20s
   5.0s  a crashes
   5.0s  b crashes
   7.0s  the controller learns that a has crashed
   7.0s  the controller learns that b has crashed
  21.4s  every server owns its target

Connections
  finished                        0
  abandoned by the client         0
  never connected                 0
  broken by their server's crash  0
  broken by a long silence        0
  broken by a planned move        0

Detours
  packets served directly    0
  connections with a detour  0

Servers
  name  weight  target  buckets  served  passed on  can leave
  a          0       0        0       0          0  crashed at 5.0s
  b          0       0        0       0          0  crashed at 5.0s
  c          1       1        1       0          0  no, in service
  d          2       3        3       0          0  no, in service
  e          1       1        1       0          0  no, in service
  f          6       7        7       0          0  no, in service

Balancers
  name  packets  to an old owner  longest lag
  lb1         0                0         0.1s

Network
  messages sent  148
  lost           100
  duplicated       0
