# Notes

## Open questions
- **Is a timeout a break by a planned move?** A moved connection's packets pass through more
  servers, so it depends on them too. If one of those is unreachable, or the network is slow or
  lossy enough, for longer than the client's patience, the client gives up. This is taken to be the
  fault's doing and not the move's, and the report counts it on a line of its own.
- **Can a live server be mistaken for a crashed one?** The spec doesn't say how crashes are found.
  Here the controller hears of a crash late but never wrongly, and the server never comes back.

## Rules that must always hold
1. A planned move never breaks my download while my server and I are both alive, however late the
   balancers hear of it.
2. Each server's target is within one bucket of its weight's share, and the targets add up to all
   the buckets.
3. A bucket doesn't move again if that would forget an earlier owner that still has connections.
4. When I'm told that a server can leave, it has no connections and no packet will come its way.
5. Once the faults are over and the downloads end, every server owns just its target, and every
   drained server can leave.
6. The same scenario and seed always give the same report.
