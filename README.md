# Connections that survive rebalancing

A simulator of load balancers that move traffic between servers without breaking long downloads.
Connections hash into buckets, and a controller moves buckets as weighted servers are added or
drained. Balancers hear of it at different times, over a network that loses, repeats and reorders
messages. The report shows detours, broken connections and when each server can leave.

    stet build
    tmp/main examples/replace.txt
    tmp/main examples/replace.txt --naive    # the same without detours, so downloads break
    tmp/main examples/storm.txt --seed 2
    printf 'server a 1\nserver b 1\nat 10s drain a\n' | tmp/main

It exits with 1 if a planned move broke a connection, 2 if the scenario can't be used, and 3 if the
report can't be written.

## The rules that the nodes follow
- **The controller** keeps a route for each bucket: its owner, and a limited history of earlier
  owners. It offers a move to the old owner first, and tells the balancers once that has confirmed
  it. It forgets an earlier owner when that reports no connections, or crashes. While a history is
  full, the bucket can only go back to one of those owners.
- **A planned move begins** only once its new owner has answered the controller since the move
  became possible. Until then the bucket stays with its owner, even one that's draining, and moves
  to servers that do answer go ahead. A crashed server's buckets are handed on without that wait.
  The controller notices a crash late but never wrongly, and the server never comes back.
- **A balancer** sends each packet to the owner in its own table, with that route attached.
- **A server** serves its own connections, and takes new ones only as the owner. It passes any other
  packet forward to the owner, and from there back through the earlier owners. Each such hop is a
  *detour*. If the last of them doesn't know the connection either, it resets it.
- **A drained server can leave** when no route names it, every balancer has confirmed that, and any
  packet with an older route has had time to arrive.

## Scenarios
A scenario has one setting on each line, in any order, and `#` starts a comment. It needs at least
one `server` line. The other settings are shown with their defaults.

| Line | Meaning |
|-|-|
| `server NAME WEIGHT` | A server that's there from the start |
| `buckets 64` | |
| `balancers 3` | They're called lb1, lb2 and so on |
| `history 2` | How many earlier owners a bucket can remember |
| `clients 500 over 60s` | Each starts one download at a random time |
| `download 1s to 30s` | How long one takes on a good network |
| `vanish 0%` | Clients that go away without closing |
| `patience 30s` | A client gives up after this long a silence |
| `loss 1%`, `duplicates 1%`, `delay 2ms to 50ms` | For each hop of every message |
| `detection 2s` | How long the controller takes to notice a crash |
| `at TIME add NAME WEIGHT`, `at TIME weigh NAME WEIGHT` | Adds a server, or changes its weight |
| `at TIME drain NAME`, `at TIME crash NAME` | Takes a server away, by plan or not |
| `at TIME cut NODE for TIME` | A server, a balancer or `controller` loses its control messages |
| `at TIME isolate NODE for TIME` | It loses all of its messages |

## What's proved
- Each target is less than one bucket from the server's share by weight, and the targets add up to
  all the buckets (src/shares.stet).
- A planned move keeps the old owner and every earlier one on the route, within the history's limit.
  The bucket refuses it only if that doesn't fit, another move is under way or it goes nowhere
  (src/bucket.stet). The wait for the new owner's answer comes before that, and is only tested.
- A server that holds a connection answers its requests for data, whatever the route says. No packet
  but that client's own close removes the connection (src/slot.stet).
- For one bucket and any number of servers, with any moves and crashes, and with messages lost,
  repeated or delayed without limit: no packet is reset while a live server holds its connection,
  and the controller never forgets a live server that has connections (src/protocol.stet). This
  runs the real rules for a bucket. It assumes that no live server is declared crashed, and that a
  connection's token is never reused or guessed.

## What's only tested or checked
Tested, on examples and on generated scenarios:
- The code that applies those rules to many buckets, and the simulation, the parser and the report.
- That packets do reach their connections, and that a server never drops a connection as idle while
  its client is still waiting.
- That no planned move goes to a server that has been out of reach ever since the move became
  possible, and that moves to the servers that answer go ahead meanwhile.
- That the buckets end up matching the targets, and that every drained server gets to leave.
- That a seed repeats its report.

Every run checks that a server has no connections when it leaves, and that no packet reaches it
afterward. It panics if either fails.

## A moved download can still time out
A moved download's packets go through its bucket's new owner, and through any owners in between. An
answer only shows that the new owner could be reached when it gave it. If a fault starts after that,
even before the old owner has confirmed the move, and blocks those packets for longer than the
client's patience, the download times out though its own server is healthy. The report counts that
as "broken by a long silence", and not as broken by a planned move.
