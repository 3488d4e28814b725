# Connections that survive rebalancing

A long download breaks when a load balancer suddenly sends its packets to a different server. This
program simulates a cluster that avoids that: a server that gets a packet for a connection it
doesn't hold passes the packet back to the server that does.

You describe a cluster, its traffic and the changes that you plan, such as adding a server or taking
one away. The program plays that out over a network that loses, repeats and reorders messages. It
then reports which downloads broke, how many packets took a detour, and when each old server can be
switched off. Nothing real is contacted, and all the times are simulated.

## A first run
The description is a text file, called a *scenario*. This one is examples/drain.txt:

    # Server a is taken away in the middle of some downloads, and the larger c is added.
    server a 1
    server b 1
    clients 100 over 20s
    download 10s to 30s
    at 10s add c 3
    at 10s drain a

The number after a server's name is its *weight*, which sets its share of the traffic. To *drain* a
server is to move its traffic to the others and let its downloads finish. Build the program and run
that scenario from the project's folder:

    stet build
    tmp/main examples/drain.txt

It prints this report:

    Timeline
      10.0s  c is added with weight 3
      10.0s  a starts to drain
      10.4s  every server owns its target
      38.8s  a has no buckets or connections left
      39.4s  a can leave

    Connections
      finished                        100
      abandoned by the client           0
      never connected                   0
      broken by their server's crash    0
      broken by a long silence          0
      broken by a planned move          0

    Detours
      packets served directly        5,901
      packets served after 1 detour  2,159
      connections with a detour         37

    Servers
      name  weight  target  buckets  served  passed on  can leave
      a          0       0        0   2,051          0  at 39.4s, after draining for 29.4s
      b          1      16       16   3,309          0  no, in service
      c          3      48       48   2,700      2,154  no, in service

    Balancers
      name  packets  to an old owner  longest lag
      lb1     2,620                8         0.1s
      lb2     2,744                3         0.1s
      lb3     2,697                8         0.1s

    Network
      messages sent  27,009
      lost              277
      duplicated        275

### How to read the report
Connections are divided among a fixed number of *buckets*, 64 by default, and each bucket has one
server as its *owner*. A server's *target* is the number of buckets that its weight entitles it to.
A *controller* moves buckets until every server owns its target, and tells the balancers.

- **Timeline** lists what happened. Here the buckets had all moved by 10.4s, but a was still serving
  its older downloads until 38.8s. At 39.4s no packet could reach it any more, so it could leave,
  which means that it's safe to switch off.
- **Connections** says how each download ended, and here all 100 finished. "Broken by a planned
  move" counts those that were reset though their server was alive, and should always be 0. "Broken
  by a long silence" counts those whose client gave up waiting though its server was alive.
- **Detours** shows the cost of the moves. A *detour* is one hop from a server to another. Here 37
  downloads were under way when their buckets moved, so their packets went through the new owner.
- **Servers** gives each server's weight, target and buckets at the end. It also counts the packets
  that the server answered itself ("served"), and those that it sent on a detour ("passed on").
- **Balancers** counts each balancer's packets, and those that it sent to a bucket's old owner
  because it had yet to hear of a move. "Longest lag" is the longest that such news took to arrive.
- **Network** counts the messages on every hop, including the controller's.

A scenario with `replace` lines also gets a **Replacements** section, with the result of each.

### Other ways to run it

    tmp/main examples/drain.txt --naive
    tmp/main examples/storm.txt --seed 2
    printf 'server a 1\nserver b 1\nat 10s drain a\n' | tmp/main

With `--naive`, a server resets any connection that it doesn't hold, so those 37 downloads break. A
request to open a connection is still passed on, so that report may still count some detours.
`--seed` chooses other random traffic and faults, and the same seed always gives the same report.
With no file, the scenario is read from standard input. The folder examples/ has more scenarios.

The exit code is 1 if a planned move broke a connection, and 2 if the scenario can't be used. It's 3
if the report can't be written, or 141 if that's because its reader went away. Otherwise it's 0,
even if downloads broke for another reason.

## Writing a scenario
A scenario has one setting on each line, in any order, and `#` starts a comment. It needs at least
one `server` line. The other settings are shown with their defaults.

| Line | Meaning |
|-|-|
| `server NAME WEIGHT` | This server is there from the start. |
| `buckets 64` | Connections are divided among this many buckets. |
| `balancers 3` | There are this many balancers, called lb1, lb2 and so on. |
| `history 2` | A bucket can remember this many earlier owners. |
| `clients 500 over 60s` | Each client starts one download, at a random time in that period. |
| `download 1s to 30s` | A download takes this long on a good network. |
| `vanish 0%` | This share of the clients go away without closing their connections. |
| `patience 30s` | A client gives up after this long a silence. |
| `loss 1%`, `duplicates 1%`, `delay 2ms to 50ms` | These apply to each hop of every message. |
| `detection 2s` | The controller takes this long to notice a crash. |
| `pace 1` | This many replacements may be under way at once. |
| `startup 10s` | A replacement's new server has this long to answer. |
| `at TIME add NAME WEIGHT`, `at TIME weigh NAME WEIGHT` | These add a server, or change its weight. |
| `at TIME drain NAME`, `at TIME crash NAME` | These take a server away, by plan or not. |
| `at TIME undrain NAME` | This calls off the drain of a server that hasn't crashed or left. |
| `at TIME replace OLD with NEW WEIGHT` | This queues the replacement of a server that's in service. |
| `at TIME cut NODE for TIME` | The node loses its control messages, but downloads still get through. |
| `at TIME isolate NODE for TIME` | The node loses all of its messages. |

A *node* is a server, a balancer or `controller`. Control messages are those to and from the
controller. A server is *in service* once it has been added, unless it's drained or has crashed.

## The rules that the nodes follow
- **The controller** acts every 200ms while it has work to do, and each such time is a *tick*. It
  keeps a *route* for each bucket, which is its owner and a limited *history* of earlier owners. The
  routes together are the *table*. It *calls* a server to ask whether that's there, and a server is
  *short* if it has fewer buckets than its target.
- **A planned move** is one that a change of targets calls for, and not the handing on of a crashed
  server's bucket. The controller *offers* the new route to the old owner first, and tells the
  balancers once that has confirmed it. It forgets an earlier owner when that reports no
  connections, or crashes. While a history is full, the bucket can only go back to one of those
  owners.
- **A planned move begins** only once its new owner has answered the controller since the move
  became possible. Until then the bucket stays with its owner, even one that's draining, and moves
  to servers that do answer go ahead. The controller notices a crash late but never wrongly, and the
  server never comes back. A move to that server which has yet to be confirmed is called off, and
  the bucket stays with its owner. A move from it that has begun is completed.
- **A crashed server's other buckets** go to servers that are short of their targets, once those
  have answered a call that was sent since the crash was noticed. The wait ends 1s plus twice the
  longest delay after it was noticed. At the next tick, any buckets left are shared by weight among
  the servers in service that have so answered, even beyond their targets, and planned moves even
  that out later. Silence changes no target, and a draining server gets nothing.
- **A balancer** sends each packet to the owner in its own table, with that route attached. If a
  crash has changed an offer that's still unconfirmed, it attaches that too. So an old owner that
  heard the offer and was then cut off still learns to leave the crashed server out.
- **A server** serves its own connections, and takes new ones only as the owner. It passes any other
  packet forward to the owner, and from there back through the earlier owners. If the last of them
  doesn't know the connection either, it resets it. A server may drop a connection that has been
  silent for longer than its *idle limit*, which is `patience` plus the longest delay.
- **A drained server can leave** when no route names it, every balancer has confirmed that, and any
  packet with an older route has had time to arrive.
- **A drain can be called off** until then. The server goes back into service with its connections,
  its place for ties and the weight that it had just before the drain. Buckets come back by planned
  moves, and later lines may weigh, drain or replace it.

## Replacing servers in turn
A `replace` line swaps an old server for a new one. The controller takes each step at a tick.
- **Waiting.** It waits from its time until fewer than `pace` are under way. They start in order of
  time, then of line. Plain drains don't count.
- **Starting.** The controller calls the new server at each tick. That gets no bucket yet, and the
  old one serves as before.
- **Swapping.** At the first tick after an answer, the new server is added and the old one starts to
  drain, unless it's known to have crashed. Moves then need their own answer.
- **Done.** It's done when the old server can leave, or once the new one is added and the old one is
  known to have crashed.
- **Failed: no answer.** It fails at the first tick more than `startup` after its start, if no
  answer has arrived.
- **Failed: crashed.** It fails at the first tick at which it's under way and the new server is
  known to have crashed. That outranks every other step. An old server that's draining goes back
  into service, with its former weight and its connections.
- **Skipped.** It's skipped if it's waiting when another fails. Those under way carry on, and later
  ones run as usual. A new server that wasn't added never will be.

The report lists each one's result after the servers. A failure doesn't change the exit code.

## What's proved
In short, the rules that the controller and the servers follow are proved to keep three promises. A
move never resets a download whose server is alive, the targets follow the weights to within one
bucket, and a bucket never forgets a live server that has connections. `stet prove --thorough`
checks the proofs, and the lists below say just what they cover and assume.

Whole runs and their reports are only tested, as the next section says. The proofs rule out a move
*resetting* a download, but not a download *timing out*, which can happen, as Limits explains.

**Targets, moves and connections** (src/shares.stet, src/allotment.stet, src/roster.stet,
src/controller.stet, src/bucket.stet, src/slot.stet, src/server.stet).
- The targets always add up to all the buckets. Each is less than one bucket from the server's
  share, by the weights that the controller has then.
- A planned move keeps the old owner and every earlier one on the route. A bucket refuses a move
  only if they wouldn't all fit in its history, another move is under way or the owner is the same.
- A server that holds a connection answers its requests for data, whatever the route says. No packet
  but that client's own close removes the connection.
- A server never expires a connection that it has heard from within its idle limit, or says that
  it's done with that bucket. Each request for data starts that time again.

**A packet's way to its server** (src/protocol.stet and its parts). These hold for one bucket and
any number of servers, with any moves and crashes, and with messages lost, repeated or delayed
without limit. They assume that no live server is declared crashed, and that the token which
identifies a connection is never reused or guessed.
- No packet is reset while a live server holds its connection, and the controller never forgets a
  live server that has connections.
- A live server answers each packet or passes it on, and no packet goes round in circles. If a live
  server holds the packet's connection, no other server answers it.
- If its bucket doesn't change while a packet is on its way, two more things hold. If it does
  change, they're only tested.
  - The packet gets its answer from the live server that holds its connection, unless the network
    loses it or it's sent to a crashed server on the way.
  - If its balancer has the latest table, it never goes to a crashed server that the controller has
    dropped from the bucket. That holds at any stage of a move, even if no server hears from the
    controller again.
- While a live server is off the route, only a balancer with an older route can start a packet that
  reaches it. Such a packet arrives within a known number of hops.

**The controller** (src/controller.stet and its part, src/bucket_table.stet, src/planner.stet,
src/drain.stet, src/failover.stet, src/roll_call.stet). Most of these say what it may do, and not
that it ever does it. They take the balancers' table by its version numbers alone. That a changed
table gets a new number, and that the balancers are sent the right routes with it, is only tested.
- It only drops a server from a route or an offer if it was told of that server's crash, or that
  server said it was done with the bucket. After each tick, a server that it knows has crashed is in
  no history and no offer, and the table is up to date.
- It only says that a server can leave after three steps: no route or offer names it, every balancer
  has confirmed that table, and there has been time for the hops that a packet may still take. No
  route names that server again, and neither `undrain` nor a failed replacement brings it back.
- Until then, calling off a drain puts that server, and no other, back in service and changes no
  route. That it's given its former weight is only tested.
- A planned move only begins once its new owner has answered a call. Ever since that call went out,
  the bucket hasn't changed and the targets have called for the move. The proof judges that by what
  the two servers own as the move begins. By what they owned earlier, it's only tested.
- Unless it completes a move that had begun, a crashed server's bucket only goes to a server in
  service. That server has answered a call sent since the crash was noticed, or else the wait is
  over and no server in service has.

**Replacements** (src/rollout.stet, src/controller.stet and its part).
- No more than `pace` are under way, and none starts before one that's ahead of it has started or
  been skipped. None is dropped from the queue, and no result ever changes.
- An old server only drains once its new one has answered and been added, and isn't draining after
  its replacement has failed or been skipped. That a failure puts it back in service is only tested.
- A new server that was skipped, or failed with no answer, is never in service.
- A replacement is only done once the controller has said that its old server can leave, or knows of
  that server's crash.
- After each tick, a replacement is only waiting if `pace` are under way.
- After each tick, one that's under way is either within its deadline for an answer, or still
  draining its old server. Its new server isn't known to have crashed. That the deadline comes
  `startup` after its start is only tested.

## What's only tested or checked
`stet test --thorough --scripts` tests the following, on examples and on generated scenarios.
- The balancers, the simulation, the parser and the report work, and join the proved parts as the
  proofs assume. Only a real crash is reported, only a server that got a call answers it, a balancer
  that confirms a table has its routes and offers, and a server hears a packet's offer before it
  handles the packet. Those tests are what carry the proofs over to whole runs, where no planned
  move goes to a server that has been out of reach ever since it became possible.
- The idle limit outlasts a client's patience, so that no waiting client loses its connection.
- A crashed owner's buckets are handed on as soon as a short server has answered, and at the latest
  at the next tick after the wait. They only go beyond a target then, and by weight.
- A download only times out if each of its requests was lost, is still on its way, or went to a
  crashed server before its bucket was handed on and the balancers could have heard, whichever
  servers are cut.
- Moves to the servers that answer go ahead, the buckets end up matching the targets, and every
  drained server gets to leave.
- Each step of a replacement comes at just the right tick, with the right weights, as a plain model
  has it. That covers the deadline, which replacements are skipped, an old server's return to
  service, and that a new one is on no route before it's added.
- Every replacement ends, and all of the above holds while they run.
- Calling off a drain, at any stage, breaks no download and restores the server's weight. It's only
  too late once the server has left.
- The leftover buckets go to the largest remainders, and ties to the first server.
- A seed repeats its report, and the example above prints the report that's shown.
- The shortcuts for speed change nothing. A controller that skips its work during a wait is compared
  with one that never does, the planner with one that looks at every bucket, the targets with those
  that are worked out afresh, and a server's repeated answers with new ones.
- A run's time goes by its messages and its changes, for long waits, large fleets and long runs of
  weights. test/scaling.sh times each kind against smaller ones.

Every run checks that a server has no connections when it leaves, and that no packet reaches it
afterward. It panics if either fails.

## Limits
**A moved download can still time out.** Its packets go through its bucket's new owner, and through
any owners in between. An answer only shows that the new owner could be reached when it gave it. If
a fault starts after that, and blocks those packets for longer than the client's patience, the
download times out though its own server is healthy. The report counts that as "broken by a long
silence", and not as broken by a planned move.

**A move that has begun needs no second answer,** however long it waits for its old owner. So it
goes ahead even if its new owner has been isolated meanwhile.

**Each detour is one more hop that can delay or lose a packet.** So on a network that's already
close to a client's patience, a move can time a download out with no new fault. That too is counted
as a long silence, and the exit code is 0.

**A `patience` under 250ms breaks downloads with no fault at all.** A client sends a request every
250ms, and counts its own pause between them as silence. The exit code is still 0.

**While a balancer is cut, a download that never moved can depend on a drained server.** That
balancer still sends new connections to the old owner, which passes their packets on. If the old
owner is then isolated, those downloads time out though their own server is healthy.

**"Every server owns its target" is the controller's view.** The balancers may not have heard. If
they or the controller are cut, they can still be sending packets to a crashed server.

**A crashed server swallows the packets of healthy downloads behind it,** until the news has spread.
That takes `detection`, and for its own buckets the wait for an answer too. A controller or a
balancer that's cut off holds it up for longer. A server that's cut can at most use up that wait.

**If no server in service has answered when that wait ends,** the buckets go to the servers that are
short of their targets anyway. One that's out of reach then strands the downloads behind it.

**An idle drained server may have to wait for another server's move.** While a cut holds up a move
of its old bucket, it isn't asked whether it's done, so it can't leave until the cut ends.

**In a large fleet, many past moves of any bucket lengthen the wait before an idle server can
leave.** The controller allows for the longest trip that a packet could take, and judges that by the
bucket that has changed most. Among 1,000 servers, a thousand earlier changes of one server's weight
can stretch another's wait from 1s to 100s.

**A drained server takes new downloads for as long as a full history holds its buckets.** Its drain
then has to wait for those downloads too. A larger `history` makes that less likely.

**A drained server can be held for all of `patience`, though every download finishes.** It happens
when the server has accepted a connection that its client will never use or close.
- Usually the server's reply is lost just as the bucket moves, so the client tries again and
  connects to the new owner. With 1% loss and 100 new clients a second, that's one or two drains in
  a hundred.
- A repeated request can also open a spare connection. The client only closes that if it hears of
  it, and only tries once.

The server can't tell such a connection from one whose client is waiting out an outage. So it keeps
it for `patience` plus the longest delay, from when it last heard of it. That's just as long as for
a client that vanished or gave up, and it delays a replacement or a full history's move as well. On
any network that can lose a message, plan for each drain to take that long, and the usual second or
so to leave, even if its downloads are short.

**A drain can't be called off once its server has left,** since no packet may reach that again. The
run stops there with exit code 2 and no report, naming the line and the time that the server left.
That time can depend on the seed, as no other refusal does, and an idle server may leave within a
second. To bring the machine back after that, `add` it under a new name.

**No later line may weigh, drain, undrain or replace either server of a replacement,** however it
ends, since that can depend on the seed. From its line on, either may be cut, isolated or crashed.
For the rule that some server stays in service, the pair counts as one, lost if either crashes.

**A replacement only watches its new server until it's done.** A crash that's noticed after that
stops no other replacement, and doesn't bring the old server back. A new server that answers once
and then falls silent doesn't fail either: the old one keeps draining until its buckets can move.

**A cut controller can fail a healthy new server, and so stop a rollout.** It can't tell its own
outage from that server's silence. If the cut outlasts `startup`, the replacement fails with no
answer, and those that are waiting are skipped.

**A run takes time in proportion to its messages,** and to the buckets that move. While the
controller waits for a node, it sends that five messages a second. So a cut of 365 days has 158
million, and takes ten seconds or more, whatever the size of the cluster. Three things cost more:
- Every line's targets count, even if they come and go at one time. So a line that changes the
  targets of much of a fleet takes time by the fleet's size: about 3ms for 50,000 servers.
- A tick at which something changes looks at each server that's off its target or leaving, and at
  each replacement that's under way. Thousands of changes take seconds if 10,000 servers are waiting
  all the while.
- A server's answer names every bucket that's waiting for it. Each vanished client with a bucket of
  its own adds about a second for every 10,000 hours that it holds a server.

## Finding your way in the code
src/main.stet is the command. It reads a scenario with src/parser.stet, runs it with
src/simulation.stet and prints the result with src/report.stet. Each file begins by saying what it's
for, and src/controller_tick.stet is the place to start on the controller.

A module's tests are at its end, or in the .tests file beside it. src/generated_runs.tests plays
generated scenarios, and src/audit.tests checks each of their steps. The scripts in test/ run and
time the built program, and test/reports/ has the reports that tests expect. NOTES.md lists the
rules that must always hold, and the details that this page leaves out.
