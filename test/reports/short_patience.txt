Timeline
  nothing changes

Connections
  finished                        0
  abandoned by the client         0
  never connected                 0
  broken by their server's crash  0
  broken by a long silence        5
  broken by a planned move        0

Detours
  packets served directly    5
  connections with a detour  0

Servers
  name  weight  target  buckets  served  passed on  can leave
  a          1       1        1       5          0  no, in service

Balancers
  name  packets  to an old owner  longest lag
  lb1         5                0         0.0s

Network
  messages sent  15
  lost            0
  duplicated      0
