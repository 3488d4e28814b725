Timeline
   5.0s  lb1 loses its control link for 60s
  10.0s  b starts to drain
  10.0s  every server owns its target
  10.0s  b has no buckets or connections left
  10.4s  b can leave

Connections
  finished                        0
  abandoned by the client         0
  never connected                 0
  broken by their server's crash  0
  broken by a long silence        0
  broken by a planned move        0

Detours
  packets served directly    0
  connections with a detour  0

Servers
  name  weight  target  buckets  served  passed on  can leave
  a          1       1        1       0          0  no, in service
  b          0       0        0       0          0  at 10.4s, after draining for 0.4s

Balancers
  name  packets  to an old owner  longest lag
  lb1         0                0         0.0s

Network
  messages sent  0
  lost           0
  duplicated     0
