Timeline
     5.0s  lb1 loses its control link for 3600s
    10.0s  a starts to drain
    10.4s  every server owns its target
    39.6s  a has no buckets or connections left
  3605.6s  a can leave

Connections
  finished                        500
  abandoned by the client           0
  never connected                   0
  broken by their server's crash    0
  broken by a long silence          0
  broken by a planned move          0

Detours
  packets served directly        26,780
  packets served after 1 detour   6,290
  connections with a detour         254

Servers
  name  weight  target  buckets  served  passed on  can leave
  a          0       0        0   3,520      4,614  at 3605.6s, after draining for 3595.6s
  b          1  65,536   65,536  29,550      1,686  no, in service

Balancers
  name  packets  to an old owner  longest lag
  lb1    10,967            5,443      3594.7s
  lb2    11,071               12         0.1s
  lb3    11,079               13         0.1s

Network
  messages sent  124,000
  lost            19,053
  duplicated       1,104
