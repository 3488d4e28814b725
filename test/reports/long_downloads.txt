Timeline
    60.0s  a starts to drain
    60.4s  every server owns its target
  3718.0s  a has no buckets or connections left
  3718.6s  a can leave

Connections
  finished                        100
  abandoned by the client           0
  never connected                   0
  broken by their server's crash    0
  broken by a long silence          0
  broken by a planned move          0

Detours
  packets served directly        483,603
  packets served after 1 detour  602,145
  connections with a detour           56

Servers
  name  weight  target  buckets   served  passed on  can leave
  a          0       0        0  614,656          0  at 3718.6s, after draining for 3658.6s
  b          1  65,536   65,536  471,092    602,313  no, in service

Balancers
  name  packets  to an old owner  longest lag
  lb1   361,689               11         0.3s
  lb2   362,593               14         0.1s
  lb3   361,677               15         0.3s

Network
  messages sent  3,897,140
  lost              38,990
  duplicated        38,509
