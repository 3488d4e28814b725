# Notes

## Open questions
None.

## Rules that must always hold
1. A planned move never breaks my download while my server and I are both alive, however late the
   balancers hear of it, and nor does calling off a drain. A timeout from a fault that starts after
   the new owner has answered is the fault's doing. One from a detour's own delay or loss is "a long
   silence", with exit code 0.
2. Each server's target is within one bucket of its weight's share, and the targets add up to all
   the buckets.
3. A bucket doesn't move again if that would forget an earlier owner that still has connections.
4. When I'm told that a server can leave, it has no connections and no packet will come its way.
5. Once the faults are over and the downloads end, every server owns just its target, every drained
   server can leave, and every replacement has ended as done, failed or skipped.
6. The same scenario and seed always give the same report.
7. A planned move never hands my download's bucket to a server that has been out of reach ever since
   the move became possible.
8. A crashed server's bucket is never handed on to a server that hasn't answered since the crash was
   noticed, if one in service has. A move that had already begun is the only exception.
9. Once a crashed server's buckets are handed on and the balancers have heard, no packet that sets
   out afterward goes to it, whichever servers are cut.
10. No more than `pace` replacements are ever under way, and none starts before one that's ahead of
    it has started or been skipped.
11. A replacement never drains my server until its new one has answered, and never leaves it
    draining after failing.

## Other rules
**Scenarios**
- A scenario is refused if it would leave no server in service, or would weigh, drain or replace a
  server that's drained or crashed at that time. A server's name is never used again.
- Counts and weights are from 1 to a billion, though `clients` may be 0, and times are at most 365
  days. These only keep the arithmetic in range: memory runs out first, at about 600 bytes a bucket.
- A run lasts until every download has ended and the cluster has settled. So `loss` is at most 99%.
- Changes at the same time happen in the order of their lines, and before a tick at that time. So an
  `undrain` at the very moment of the tick that would let its server leave is still in time.
- A crash of a server that has already left does nothing.

**Moves and drains**
- In a tie for a leftover bucket, the first server is the one that was added first. A replacement's
  new server counts as added at its line's time, whenever it really is.
- An answer counts for a move only if the controller's call went out while the move was possible,
  and it has stayed so. If a change of weights calls for more moves, those need a new answer, and so
  does a bucket whose route has changed. So a move begins at least 200ms after it becomes possible.
- Calling off a drain doesn't stop a move that has begun. That bucket goes to its new owner first.
- A server that can't reach the controller keeps its buckets until it can.
- A balancer that can't reach the controller keeps a server that's drained meanwhile from leaving.
  But one with no buckets can leave, if that balancer has confirmed the latest table.

**Crashes**
- A crash that's noticed while a move waits for its old owner changes the offer. It leaves out a
  crashed earlier owner, or says that the move is off if the new owner crashed. The old owner has to
  confirm that, and the balancers get a new table. Their packets only bring the old owner up to
  date: if it never heard of the move, it keeps the bucket.
- While a crashed server's buckets wait, the controller calls every server in service at each tick.
  Those buckets get the places at a server that has answered before any planned move does.
- Each crash has its own wait, and a tick at the very moment that it ends is still part of it. An
  answer counts up to the next tick, unless its server is drained or known to have crashed by then.
- Crashes that are noticed between the same two ticks, and whose waits end so too, have their
  buckets shared out as one lot.
- After any sharing out, or a crash that calls off a move, every planned move that has yet to begin
  needs a new answer.

**Replacements**
- At a tick, the replacements that are under way fail or swap first, then buckets move and servers
  leave, and then the waiting ones start or are skipped. So the next starts at the very tick that
  one is done, unless another fails at that tick. An old server that would have left at the tick
  of its replacement's failure goes back into service.
- If a new server's crash is noticed while its replacement waits, that still takes its turn. It
  starts and fails at one tick, and those behind it are skipped even if `pace` has room for them.
- A replacement goes by what the controller knows. An old server whose crash has yet to be noticed
  can start to drain, go back into service, or count as able to leave. It's reported as crashed.
- The answer that lets a new server be added counts for a crashed server's buckets, if its call went
  out after that crash was noticed.

**Clients and the network**
- Each packet goes through a balancer chosen at random, and replies go straight to the client.
- A client fetches one chunk at a time, so losses and slow round trips make a download longer.
- A download's time is rounded down to a multiple of 250ms, and is at least that. A client that's to
  vanish does so at a random point in that time.
- An outage stops the messages that are sent during it, and not those already on their way.

**The report**
- A `replace` line shows nothing in the timeline until its replacement starts or is skipped.
- At a tick, the timeline has the steps of replacements first. But if a server can leave at that
  tick, the replacements that are done, started or skipped come last.
- The timeline says that a full history holds back a move only if it would even with every answer.
- The report rounds times up to a tenth of a second.
