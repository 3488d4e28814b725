# Connections that survive rebalancing

A simulator of load balancers that move traffic between servers without breaking long downloads.
Connections hash into buckets, and a controller moves buckets as weighted servers are added, drained
or replaced. Balancers hear of it at different times, over a network that loses, repeats and
reorders messages. The report shows detours, broken connections and when each server can leave.

    stet build
    tmp/main examples/replace.txt
    tmp/main examples/replace.txt --naive    # the same without detours, so downloads break
    tmp/main examples/storm.txt --seed 2
    tmp/main examples/rolling.txt            # replaces servers in turn, until a new one crashes
    printf 'server a 1\nserver b 1\nat 10s drain a\n' | tmp/main

It exits with 1 if a planned move broke a connection, 2 if the scenario can't be used, and 3 if the
report can't be written, or 141 if that's because its reader went away.

## The rules that the nodes follow
- **The controller** keeps a route for each bucket: its owner, and a limited history of earlier
  owners. It offers a move to the old owner first, and tells the balancers once that has confirmed
  it. It forgets an earlier owner when that reports no connections, or crashes. While a history is
  full, the bucket can only go back to one of those owners.
- **A planned move begins** only once its new owner has answered the controller since the move
  became possible. Until then the bucket stays with its owner, even one that's draining, and moves
  to servers that do answer go ahead. The controller notices a crash late but never wrongly, and the
  server never comes back. A move to that server which has yet to be confirmed is called off, and
  the bucket stays with its owner. A move from it that has begun is completed.
- **A crashed server's other buckets** go to servers that are short of their targets, once those
  have answered a call that was sent since the crash was noticed. The wait ends 1s plus twice the
  longest delay after it was noticed. At the next tick, any buckets left are shared by weight among
  the servers in service that have so answered, even beyond their targets, and planned moves even
  that out later. Silence changes no target, and a draining server gets nothing.
- **A balancer** sends each packet to the owner in its own table, with that route attached. If a
  crash has changed an offer that's still unconfirmed, it attaches that too. So an old owner that
  heard the offer and was then cut off still learns to leave the crashed server out.
- **A server** serves its own connections, and takes new ones only as the owner. It passes any other
  packet forward to the owner, and from there back through the earlier owners. Each such hop is a
  *detour*. If the last of them doesn't know the connection either, it resets it.
- **A drained server can leave** when no route names it, every balancer has confirmed that, and any
  packet with an older route has had time to arrive.
- **A drain can be called off** until then. The server goes back into service with its connections,
  its place for ties and the weight that it had just before the drain. Buckets come back by planned
  moves, and later lines may weigh, drain or replace it.

## Replacing servers in turn
The controller takes each step of a replacement at a tick.
- **Waiting.** It waits from its time until fewer than `pace` are under way. They start in order of
  time, then of line. Plain drains don't count.
- **Starting.** The controller calls the new server at each tick. That gets no bucket yet, and the
  old one serves as before.
- **Swapping.** At the first tick after an answer, the new server is added and the old one starts to
  drain, unless it's known to have crashed. Moves then need their own answer.
- **Done,** when the old server can leave, or once the new one is added and the old one is known to
  have crashed.
- **Failed: no answer,** at the first tick more than `startup` after its start, if none has arrived.
- **Failed: crashed,** at the first tick at which it's under way and the new server is known to have
  crashed. That outranks every other step. An old server that's draining goes back into service,
  with its former weight and its connections.
- **Skipped,** if it's waiting when another fails. Those under way carry on, and later ones run as
  usual. A new server that wasn't added never will be.

The report lists each one's result after the servers. A failure doesn't change the exit code.

## Scenarios
A scenario has one setting on each line, in any order, and `#` starts a comment. It needs at least
one `server` line. The other settings are shown with their defaults.

| Line | Meaning |
|-|-|
| `server NAME WEIGHT` | A server that's there from the start |
| `buckets 64` | |
| `balancers 3` | They're called lb1, lb2 and so on |
| `history 2` | How many earlier owners a bucket can remember |
| `clients 500 over 60s` | Each starts one download at a random time |
| `download 1s to 30s` | How long one takes on a good network |
| `vanish 0%` | Clients that go away without closing |
| `patience 30s` | A client gives up after this long a silence |
| `loss 1%`, `duplicates 1%`, `delay 2ms to 50ms` | For each hop of every message |
| `detection 2s` | How long the controller takes to notice a crash |
| `pace 1` | How many replacements may be under way at once |
| `startup 10s` | How long a replacement's new server has to answer |
| `at TIME add NAME WEIGHT`, `at TIME weigh NAME WEIGHT` | Adds a server, or changes its weight |
| `at TIME drain NAME`, `at TIME crash NAME` | Takes a server away, by plan or not |
| `at TIME undrain NAME` | Calls off the drain of a server that hasn't crashed or left |
| `at TIME replace OLD with NEW WEIGHT` | Queues the replacement of a server that's in service |
| `at TIME cut NODE for TIME` | A server, a balancer or `controller` loses its control messages |
| `at TIME isolate NODE for TIME` | It loses all of its messages |

## What's proved
The proofs are about the rules that the controller and the servers follow. Whole runs are only
tested, as the next section says. The proofs rule out a move *resetting* a download, but not a
download *timing out*, which can happen: see Limits.

**Targets, moves and connections** (src/shares.stet, src/allotment.stet, src/controller.stet,
src/bucket.stet, src/slot.stet, src/server.stet).
- The targets always add up to all the buckets. Each is less than one bucket from the server's
  share, by the weights that the controller has then.
- A planned move keeps the old owner and every earlier one on the route. A bucket refuses a move
  only if they wouldn't all fit in its history, another move is under way or the owner is the same.
- A server that holds a connection answers its requests for data, whatever the route says. No packet
  but that client's own close removes the connection.
- A server never expires a connection that it has heard from within its idle limit, or says that
  it's done with that bucket. Each request for data starts that time again.

**A packet's way to its server** (src/protocol.stet and its parts). These hold for one bucket and
any number of servers, with any moves and crashes, and with messages lost, repeated or delayed
without limit. They assume that no live server is declared crashed, and that the token which
identifies a connection is never reused or guessed.
- No packet is reset while a live server holds its connection, and the controller never forgets a
  live server that has connections.
- A live server answers each packet or passes it on, and no packet goes round in circles. If a live
  server holds the packet's connection, no other server answers it.
- If its bucket doesn't change while a packet is on its way, two more things hold. If it does
  change, they're only tested.
  - The packet gets its answer from the live server that holds its connection, unless the network
    loses it or it's sent to a crashed server on the way.
  - If its balancer has the latest table, it never goes to a crashed server that the controller has
    dropped from the bucket. That holds at any stage of a move, even if no server hears from the
    controller again.
- While a live server is off the route, only a balancer with an older route can start a packet that
  reaches it. Such a packet arrives within a known number of hops.

**The controller** (src/controller.stet, src/bucket_table.stet, src/planner.stet, src/failover.stet,
src/roll_call.stet). Most of these say what it may do, and not that it ever does it. They take the
balancers' table by its version numbers alone. That a changed table gets a new number, and that the
balancers are sent the right routes with it, is only tested.
- It only drops a server from a route or an offer if it was told of that server's crash, or that
  server said it was done with the bucket. After each tick, a server that it knows has crashed is in
  no history and no offer, and the table is up to date.
- It only says that a server can leave after three steps: no route or offer names it, every balancer
  has confirmed that table, and there has been time for the hops that a packet may still take. No
  route names that server again, and neither `undrain` nor a failed replacement brings it back.
- Until then, calling off a drain puts that server, and no other, back in service and changes no
  route. That it's given its former weight is only tested.
- A planned move only begins once its new owner has answered a call. Ever since that call went out,
  the bucket hasn't changed and the targets have called for the move. The proof judges that by what
  the two servers own as the move begins. By what they owned earlier, it's only tested.
- Unless it completes a move that had begun, a crashed server's bucket only goes to a server in
  service. That server has answered a call sent since the crash was noticed, or else the wait is
  over and no server in service has.

**Replacements** (src/rollout.stet, src/controller.stet).
- No more than `pace` are under way, and none starts before one that's ahead of it has started or
  been skipped. None is dropped from the queue, and no result ever changes.
- An old server only drains once its new one has answered and been added, and isn't draining after
  its replacement has failed or been skipped. That a failure puts it back in service is only tested.
- A new server that was skipped, or failed with no answer, is never in service.
- A replacement is only done once the controller has said that its old server can leave, or knows of
  that server's crash.
- After each tick, a replacement is only waiting if `pace` are under way.
- After each tick, one that's under way is either within its deadline for an answer, or still
  draining its old server. Its new server isn't known to have crashed. That the deadline comes
  `startup` after its start is only tested.

## What's only tested or checked
Tested, on examples and on generated scenarios:
- The balancers, the simulation, the parser and the report, and that they join the proved parts as
  the proofs assume: only a real crash is reported, only a server that got a call answers it, a
  balancer that confirms a table has its routes and offers, and a server hears a packet's offer
  before it handles the packet. Those tests are what carry the proofs over to whole runs, where no
  planned move goes to a server that has been out of reach ever since it became possible.
- That the idle limit outlasts a client's patience, so that no waiting client loses its connection.
- That a crashed owner's buckets are handed on as soon as a short server has answered, and at the
  latest at the next tick after the wait. That they only go beyond a target then, and by weight.
- That a download only times out if each of its requests was lost, is still on its way, or went to a
  crashed server before its bucket was handed on and the balancers could have heard, whichever
  servers are cut.
- That moves to the servers that answer go ahead, that the buckets end up matching the targets, and
  that every drained server gets to leave.
- That each step of a replacement comes at just the right tick, with the right weights, by comparing
  runs with a plain model. That covers the deadline, which replacements are skipped, an old server's
  return to service, and that a new one is on no route before it's added.
- That every replacement ends, and that all of the above holds while they run.
- That calling off a drain, at any stage, breaks no download and restores the server's weight, and
  that it's only too late once the server has left.
- That the leftover buckets go to the largest remainders, and ties to the first server.
- That a seed repeats its report.
- That the shortcuts for speed change nothing. A controller that rests during a wait is compared
  with one that never does, the planner with one that looks at every bucket, the targets with those
  that are worked out afresh, and a server's repeated answers with new ones.
- That a run's time goes by its messages and its changes, for long waits, large fleets and long runs
  of weights. test/scaling.sh times each kind against smaller ones.

Every run checks that a server has no connections when it leaves, and that no packet reaches it
afterward. It panics if either fails.

## Limits
**A moved download can still time out.** Its packets go through its bucket's new owner, and through
any owners in between. An answer only shows that the new owner could be reached when it gave it. If
a fault starts after that, and blocks those packets for longer than the client's patience, the
download times out though its own server is healthy. The report counts that as "broken by a long
silence", and not as broken by a planned move.

**A move that has begun needs no second answer,** however long it waits for its old owner. So it
goes ahead even if its new owner has been isolated meanwhile.

**Each detour is one more hop that can delay or lose a packet.** So on a network that's already
close to a client's patience, a move can time a download out with no new fault. That too is counted
as a long silence, and the exit code is 0.

**A crashed server swallows the packets of healthy downloads behind it,** until the news has spread.
That takes `detection`, and for its own buckets the wait for an answer too. A controller or a
balancer that's cut off holds it up for longer. A server that's cut can at most use up that wait.

**If no server in service has answered when that wait ends,** the buckets go to the servers that are
short of their targets anyway. One that's out of reach then strands the downloads behind it.

**An idle drained server may have to wait for another server's move.** While a cut holds up a move
of its old bucket, it isn't asked whether it's done, so it can't leave until the cut ends.

**A drained server can be held for all of `patience`, though every download finishes.** It happens
when the server has accepted a connection that its client will never use or close.
- Usually the server's reply is lost just as the bucket moves, so the client tries again and
  connects to the new owner. With 1% loss and 100 new clients a second, that's one or two drains in
  a hundred.
- A repeated request can also open a spare connection. The client only closes that if it hears of
  it, and only tries once.

The server can't tell such a connection from one whose client is waiting out an outage. So it keeps
it for `patience` plus the longest delay, from when it last heard of it. That's just as long as for
a client that vanished or gave up, and it delays a replacement or a full history's move as well. On
any network that can lose a message, plan for each drain to take that long, and the usual second or
so to leave, even if its downloads are short.

**A drain can't be called off once its server has left,** since no packet may reach that again. The
run stops there with exit code 2 and no report, naming the line and the time that the server left.
That time can depend on the seed, and an idle server may leave within a second. To bring the machine
back after that, `add` it under a new name.

**No later line may weigh, drain, undrain or replace either server of a replacement,** however it
ends, since that can depend on the seed. From its line on, either may be cut, isolated or crashed.
For the rule that some server stays in service, the pair counts as one, lost if either crashes.

**A replacement only watches its new server until it's done.** A crash that's noticed after that
stops no other replacement, and doesn't bring the old server back. A new server that answers once
and then falls silent doesn't fail either: the old one keeps draining until its buckets can move.

**A run takes time in proportion to its messages,** and to the buckets that move. While the
controller waits for a node, it sends that five messages a second. So a cut of 365 days has 158
million, and takes ten seconds or more, whatever the size of the cluster. Three things cost more:
- Every line's targets count, even if they come and go at one time. So a line that changes the
  targets of much of a fleet takes time by the fleet's size: about 3ms for 50,000 servers.
- A tick at which something changes looks at each server that's off its target or leaving, and at
  each replacement that's under way. Thousands of changes take seconds if 10,000 servers are waiting
  all the while.
- A server's answer names every bucket that's waiting for it. Each vanished client with a bucket of
  its own adds about a second for every 10,000 hours that it holds a server.
