# Reviews

## 2027-01-07, at 23c8298
I found no wrong report, no panic and no reset of a live server's download. The two bugs are both
minutes of work where seconds would do. Below, `;` stands for a new line.

**What I tried.**
- 60,000 random scenarios with every kind of `at` line, many at the same time or a tick apart, on
  good and bad networks. A quarter were refused for an `undrain` that came too late. In the rest, a
  separate script checked the exit code, the totals, each server's weight, target, buckets and fate,
  and each replacement's result against its servers' fates. Where there were only planned changes
  and cuts, it checked that no download broke.
- Odd text: a byte order mark, CRLF, tabs, bytes that aren't UTF-8, keywords as names, `lb01`, odd
  numbers and times, an empty file, a folder, a full disk, and the report piped back in.
- Up to 1,000,000 buckets, 100,000 servers and 200,000 clients, and waits of up to 365 days.
- Each limit that README.md gives, and the open question in NOTES.md.

### Bugs
**1. A drain that has to wait for hours takes minutes to simulate, if there are many buckets.**

    server a 1
    server b 1
    buckets 65536
    clients 100 over 10s
    download 2h to 4h
    at 60s drain a

This should take seconds. Long downloads are what the program is for, and all the moves are over by
60.4s. It takes 2.5s without the `drain` line, and 4.6s without the `buckets` line, for about as
many messages. It took **243s**, and its report was right. Other long waits do the same:
- `server a 1; server b 1; buckets 65536; at 5s cut lb1 for 1h; at 10s drain a` took 91s, though
  nothing changes for nearly all of that hour. It takes 1.5s with `1m`.
- `server a 1; server b 1; at 5s cut lb1 for 365d; at 10s drain a`, which is how one would say
  "for good", took 376s with the default 64 buckets.

**2. Weights that keep changing while a server is silent take time by the square of the changes.**

    {
      printf 'server a 5\nserver b 5\nbuckets 4096\nat 1s add c 10\nat 1250ms isolate c for 2h\n'
      for i in $(seq 2 7200); do echo "at ${i}s weigh c $((20 + i % 7))"; done
    } | tmp/main

This should take seconds. It takes 9s if c is isolated from 1s, before it has ever answered, for
about as many messages. It took **214s**. The same for one hour takes 61s, and for half an hour 16s.

### For the owner to decide
These aren't bugs, since README.md or NOTES.md allows them, but each could hurt a user. In 1 to 6,
the downloads' own server is healthy, yet they're "broken by a long silence" and the exit code is 0.
Those six begin with `server a 1; clients 200 over 5s; download 100s to 100s; loss 0%`.

1. **A move that has begun goes ahead long after its drain was called off,** even to a server that's
   now drained and isolated. With `at 6s add b 1; at 6s cut a for 40s; at 6s drain a; at 12s undrain
   a; at 12s drain b; at 20s isolate b for 100s`, all 200 break. The timeline says at 12.0s that
   every server owns its target, and doesn't show that a hands its buckets to b once its cut ends.
   Should a move that the old owner has yet to confirm be called off, or need a new answer?
2. **A crashed server's buckets go to one that has never answered,** if the others are cut for a
   moment. With `at 10s add b 1; at 15s add c 100; at 15s isolate c for 100s; at 15s cut a for 10s;
   at 20s crash b`, 105 break. None does without the cut. a can be reached again from 25s, but the
   buckets stay with c.
3. **A moved download depends on its bucket's new owner.** With `at 10s add b 1; at 15s isolate b
   for 60s`, 105 break. So they do with `at 10s add b 1; at 20s crash b; detection 40s`.
4. **A download that never moved can depend on a drained server,** while a balancer is cut. With
   `balancers 1; at 0s cut lb1 for 200s; at 0s add b 1; at 0s drain a; at 25s isolate a for 60s`,
   all 200 break, though most are on b. README.md's limits only give this for a crash.
5. **A move alone can break downloads,** against the letter of SPEC.md. With `delay 100ms to 100ms;
   duplicates 0%; patience 340ms; at 10s add b 1`, 105 break. None does without the `add`.
6. **A patience under 250ms breaks downloads with no fault at all,** since a client counts its own
   pause between requests as silence. `patience 200ms` isn't refused, and breaks every one.
7. **A bad new server may not stop a rollout.** With `server a 1; server b 1; server c 1; clients 0
   over 0s; at 10s replace a with a2 1; at 10s replace b with b2 1; at 10s replace c with c2 1; at
   10500ms crash a2`, a2 crashes at 10.5s, "has replaced a" at 11.2s, and all three are "done". With
   `at 10150ms isolate a2 for 1h` in place of the crash, nothing fails and the rest wait an hour.
8. **A failed replacement can't be tried again.** `server a 1; server b 1; at 10s replace a with a2
   1; at 10s isolate a2 for 20s; at 100s replace a with a3 1` is refused. a can't be drained either.
9. **The seed can decide whether an `undrain` is refused,** with no report. `server a 1; server b 1;
   at 20s drain a; at 46s undrain a` is refused with seed 7, and runs with seeds 1 to 6 and 8.
10. **An idle drained server waits out another server's cut.** With `buckets 1; server a 1; clients
    10 over 1s; download 5s to 5s; at 2s add b 1; at 2s drain a; at 3s cut b for 60s; at 4s add c
    2`, the downloads are over within 10s, and a can leave at 64.0s.

### Harmless slips in the wording
- NOTES.md says that a cut balancer keeps every server that's drained meanwhile from leaving. One
  that has no buckets does leave: `server a 1; server b 1; buckets 1; at 5s cut lb1 for 60s; at 10s
  drain b`.
- README.md calls `--naive` "the same without detours". Its report still counts some, since a
  request to open a connection is still passed on.

## 2027-01-07, a second review, at 78246cf
The code is the same as above, so those bugs and gaps still stand. I looked where that review
didn't, and again found no wrong report, no panic and no reset of a live server's download. I found
two more slow cases. Both need a large fleet, and neither has a long wait or a fault in its lines.

**What I tried.**
- 50,000 random scenarios of up to 40 changes, with extreme settings: no delay or up to 3s, up to
  80% loss, 100% duplicates, one bucket, and a `detection`, `startup` or `patience` of 0s. A
  separate script checked each timeline's order, the pace, the deadlines and the draining times.
  Each was run again with `--naive`, and again with its lines shuffled and comments added, which
  gave the same report. The half without `undrain` gave exactly the reports of a build of 3842adc,
  as the ticket demands.
- 38,000 more, with long downloads, planned changes and cut servers, and with crashes, new servers
  that are isolated from the start, or both. No download on a healthy server timed out.
- Up to 100,000 `at` lines, 1,000 balancers, a history of 20, delays of 30s, and 100,000 clients in
  one bucket.
- Odd options, a link, a named pipe, closed input and output, the same scenario twice, and
  examples/rolling.txt cut short at every byte.

### Bugs
**1. Replacing a large fleet one server at a time takes minutes.**

    {
      seq -f 'server s%.0f 1' 2000
      echo 'buckets 200000'
      seq 2000 | sed 's/.*/at 10s replace s& with n& 1/'
    } | tmp/main

This should take seconds. It's the default pace, with 100 buckets a server and 124,000 messages in
all. For about as many messages, it takes 3s with `pace 2000`, and 1.4s with `buckets 2000`. It took
**132s**, and all 2,000 were done. Half of the servers and buckets take 34s. It may share a cause
with the first review's bug 1, but here buckets are moving throughout, so check it separately.

**2. Many `add` and `drain` lines at one time take time by the square of the fleet.**

    {
      seq -f 'server s%.0f 1' 50000
      echo 'buckets 100000'
      seq -f 'at 10s add n%.0f 1' 50000
      seq -f 'at 10s drain s%.0f' 50000
    } | tmp/main

This should take seconds, since it's one change of targets, and its timeline ends at 40s. The same
swap by `replace` lines and `pace 50000` takes 21s, for more messages. It took **131s**. Half of the
size takes 36s, and a quarter 8s. Few users will have such a fleet, but test/run.sh has one.

### For the owner to decide
These aren't bugs, since no document rules them out, but each could mislead or hurt a user. The
numbers go on from the list above, and `;` again stands for a new line.

11. **A drained server can be held for the whole of `patience`, though no client vanished.** With
    `server a 1; server b 1; patience 1h; clients 2000 over 20s; at 5s cut lb1 for 20s; at 10s drain
    a` and `--seed 8`, all 2,000 downloads finish, and a can leave at 3611.0s. With the other seeds
    from 1 to 10 it's before 44s. The wait follows `patience`, and the report gives no reason for
    it.
12. **Other servers' past changes delay the time that an idle server can leave.** Take 1,000 servers
    of weight 1, `buckets 4096`, `clients 0 over 0s` and `at 3h drain s500`. It leaves after 1.0s.
    If s1's weight went between 1 and 2 a thousand times, all before the drain, it's after 100.8s.
    That's safe, but "when each server can leave" is then far later than it need be.
13. **The timeline can say that all is well while the balancers still send to a crashed server.**
    With `server a 1; server b 1; clients 200 over 5s; download 100s to 100s; loss 0%; at 10s add c
    2; at 20s crash c; at 20s cut controller for 60s`, "every server owns its target" at 23.2s. No
    balancer hears of that until 80s, and 101 downloads on healthy servers break, with exit code 0.
    None does without the cut. README.md's limits give the delay, but not what that line means.
14. **A cut controller fails a healthy new server, and stops the rollout.** With `server a 1; server
    b 1; server c 1; at 10s replace a with a2 1; at 10s replace b with b2 1; at 10s cut controller
    for 11s`, a2 is "failed: no answer" and b2 is skipped. By gap 8, neither can be tried again.
15. **A drained server goes on taking new downloads while a full history holds its buckets.** With
    `server a 1; server b 1; history 1; clients 500 over 10m; download 5m to 5m; at 100s add c 1; at
    100s drain a; at 110s drain c`, c can leave at 719.8s, against 423.4s with `history 2`. SPEC.md
    asks for the hold, but README.md's limits don't say that it can double a drain.
16. **The crash of a server that left long ago can be refused.** `server a 1; at 10s replace a with
    a2 1; at 100s crash a` "would leave no server to take the buckets", though a left at 40.0s and
    a2 has them all. That follows README.md's rule for pairs, but the message is untrue of this run.
