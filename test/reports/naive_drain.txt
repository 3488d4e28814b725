Timeline
  0.1s  b is added with weight 1
  0.1s  a starts to drain
  0.5s  every server owns its target
  2.9s  a has no buckets or connections left
  3.3s  a can leave

Connections
  finished                        0
  abandoned by the client         0
  never connected                 0
  broken by their server's crash  0
  broken by a long silence        0
  broken by a planned move        1

Detours
  packets served directly    3
  connections with a detour  0

Servers
  name  weight  target  buckets  served  passed on  can leave
  a          0       0        0       3          0  at 3.3s, after draining for 3.2s
  b          1       1        1       0          0  no, in service

Balancers
  name  packets  to an old owner  longest lag
  lb1         4                1         0.1s

Network
  messages sent  44
  lost            0
  duplicated      0
