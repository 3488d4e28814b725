Timeline
  10.0s  controller loses its control link for 4s
  10.0s  a2 starts up to replace a
  13.2s  a2 fails to replace a: no answer
  13.2s  replacing b with b2 is skipped

Connections
  finished                        0
  abandoned by the client         0
  never connected                 0
  broken by their server's crash  0
  broken by a long silence        0
  broken by a planned move        0

Detours
  packets served directly    0
  connections with a detour  0

Servers
  name  weight  target  buckets  served  passed on  can leave
  a          1      32       32       0          0  no, in service
  b          1      32       32       0          0  no, in service
  a2         0       0        0       0          0  never in service
  b2         0       0        0       0          0  never in service

Replacements
  old  new  started  ended  result
  a    a2     10.0s  13.2s  failed: no answer
  b    b2         -  13.2s  skipped

Balancers
  name  packets  to an old owner  longest lag
  lb1         0                0         0.0s
  lb2         0                0         0.0s
  lb3         0                0         0.0s

Network
  messages sent  16
  lost           16
  duplicated      0
