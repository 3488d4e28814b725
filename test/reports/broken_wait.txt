Timeline
   60.0s  a starts to drain
   60.4s  every server owns its target
  300.0s  c crashes
  302.0s  the controller learns that c has crashed
  302.2s  every server owns its target
  600.0s  d is added with weight 2
  600.4s  every server owns its target
  900.0s  a is back in service
  900.4s  every server owns its target

Connections
  finished                        22
  abandoned by the client          0
  never connected                  0
  broken by their server's crash   8
  broken by a long silence         0
  broken by a planned move         0

Detours
  packets served directly        67,281
  packets served after 1 detour  83,651
  connections with a detour          22

Servers
  name  weight  target  buckets  served  passed on  can leave
  a          1     256      256  51,282          0  no, in service
  b          1     256      256  90,167     22,062  no, in service
  c          0       0        0   9,483      4,794  crashed at 300.0s
  d          2     512      512       0     56,795  no, in service

Balancers
  name  packets  to an old owner  longest lag
  lb1    50,268                6         0.1s
  lb2    50,299                5         0.3s
  lb3    50,480                7         0.3s

Network
  messages sent  557,669
  lost             5,524
  duplicated       5,562
