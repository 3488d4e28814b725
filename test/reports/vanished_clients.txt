Timeline
  11.0s  a starts to drain
  11.4s  every server owns its target
  30.0s  a has no buckets or connections left
  30.4s  a can leave

Connections
  finished                         0
  abandoned by the client         10
  never connected                  0
  broken by their server's crash   0
  broken by a long silence         0
  broken by a planned move         0

Detours
  packets served directly    218
  connections with a detour    0

Servers
  name  weight  target  buckets  served  passed on  can leave
  a          0       0        0     143          0  at 30.4s, after draining for 19.4s
  b          1       2        2      75          0  no, in service

Balancers
  name  packets  to an old owner  longest lag
  lb1       218                0         0.1s

Network
  messages sent  848
  lost             0
  duplicated       0
