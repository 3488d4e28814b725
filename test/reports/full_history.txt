Timeline
   5.0s  b is added with weight 1
   5.0s  a starts to drain
   5.4s  every server owns its target
  10.0s  c is added with weight 1
  10.0s  b starts to drain
  10.0s  a full history holds back 1 move
  24.6s  a has no buckets or connections left
  25.0s  every server owns its target
  25.0s  a can leave
  40.2s  b has no buckets or connections left
  40.6s  b can leave

Connections
  finished                        20
  abandoned by the client          0
  never connected                  0
  broken by their server's crash   0
  broken by a long silence         0
  broken by a planned move         0

Detours
  packets served directly        845
  packets served after 1 detour  795
  connections with a detour       20

Servers
  name  weight  target  buckets  served  passed on  can leave
  a          0       0        0     410          0  at 25.0s, after draining for 20.0s
  b          0       0        0   1,230        342  at 40.6s, after draining for 30.6s
  c          1       1        1       0        453  no, in service

Balancers
  name  packets  to an old owner  longest lag
  lb1     1,640               17         0.1s

Network
  messages sent  6,221
  lost               0
  duplicated         0
