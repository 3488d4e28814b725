#!/bin/sh
# Runs scenarios that take a second or two, but minutes if the controller redoes its work. Each has
# to give exactly its known report.
set -eu

# Runs the scenario on standard input, and leaves the report in `out`.
run() {
  timeout 20 "$PROGRAM" > out || { echo "$1: too slow, or it failed"; exit 1; }
}

# A long report is known by its checksum.
expect_sum() {
  [ "$(cksum < out)" = "$1" ] || { echo "the report has changed:"; tail -20 out; exit 1; }
}

run 'a drain that waits for long downloads' <<END
server a 1
server b 1
buckets 65536
clients 100 over 10s
download 30m to 1h
at 60s drain a
END
diff - out <<END
Timeline
    60.0s  a starts to drain
    60.4s  every server owns its target
  3718.0s  a has no buckets or connections left
  3718.6s  a can leave

Connections
  finished                        100
  abandoned by the client           0
  never connected                   0
  broken by their server's crash    0
  broken by a long silence          0
  broken by a planned move          0

Detours
  packets served directly        483,603
  packets served after 1 detour  602,145
  connections with a detour           56

Servers
  name  weight  target  buckets   served  passed on  can leave
  a          0       0        0  614,656          0  at 3718.6s, after draining for 3658.6s
  b          1  65,536   65,536  471,092    602,313  no, in service

Balancers
  name  packets  to an old owner  longest lag
  lb1   361,689               11         0.3s
  lb2   362,593               14         0.1s
  lb3   361,677               15         0.3s

Network
  messages sent  3,897,140
  lost              38,990
  duplicated        38,509
END

run 'a drain that waits for a balancer' <<END
server a 1
server b 1
buckets 65536
at 5s cut lb1 for 1h
at 10s drain a
END
diff - out <<END
Timeline
     5.0s  lb1 loses its control link for 3600s
    10.0s  a starts to drain
    10.4s  every server owns its target
    39.6s  a has no buckets or connections left
  3605.6s  a can leave

Connections
  finished                        500
  abandoned by the client           0
  never connected                   0
  broken by their server's crash    0
  broken by a long silence          0
  broken by a planned move          0

Detours
  packets served directly        26,780
  packets served after 1 detour   6,290
  connections with a detour         254

Servers
  name  weight  target  buckets  served  passed on  can leave
  a          0       0        0   3,520      4,614  at 3605.6s, after draining for 3595.6s
  b          1  65,536   65,536  29,550      1,686  no, in service

Balancers
  name  packets  to an old owner  longest lag
  lb1    10,967            5,443      3594.7s
  lb2    11,071               12         0.1s
  lb3    11,079               13         0.1s

Network
  messages sent  124,000
  lost            19,053
  duplicated       1,104
END

run 'a wait that is broken into' <<END
server a 1
server b 1
server c 1
buckets 1024
clients 30 over 10s
download 20m to 30m
at 60s drain a
at 5m crash c
at 10m add d 2
at 15m undrain a
END
diff - out <<END
Timeline
   60.0s  a starts to drain
   60.4s  every server owns its target
  300.0s  c crashes
  302.0s  the controller learns that c has crashed
  302.2s  every server owns its target
  600.0s  d is added with weight 2
  600.4s  every server owns its target
  900.0s  a is back in service
  900.4s  every server owns its target

Connections
  finished                        22
  abandoned by the client          0
  never connected                  0
  broken by their server's crash   8
  broken by a long silence         0
  broken by a planned move         0

Detours
  packets served directly        67,281
  packets served after 1 detour  83,651
  connections with a detour          22

Servers
  name  weight  target  buckets  served  passed on  can leave
  a          1     256      256  51,282          0  no, in service
  b          1     256      256  90,167     22,062  no, in service
  c          0       0        0   9,483      4,794  crashed at 300.0s
  d          2     512      512       0     56,795  no, in service

Balancers
  name  packets  to an old owner  longest lag
  lb1    50,268                6         0.1s
  lb2    50,299                5         0.3s
  lb3    50,480                7         0.3s

Network
  messages sent  557,669
  lost             5,524
  duplicated       5,562
END

replacing() {
  seq -f 'server s%.0f 1' $1
  echo "buckets $(($1 * 100))"
  seq $1 | sed 's/.*/at 10s replace s& with n& 1/'
}

replacing 1000 | run 'replacing 1,000 servers in turn'
[ "$(grep -c 's  done$' out)" = 1000 ]
[ "$(grep -cE '^  n[0-9]+ +1 +100 +100 ' out)" = 1000 ]
expect_sum '2798534854 459112'

replacing 2000 | run 'replacing 2,000 servers in turn'
expect_sum '3549301479 927109'

weighing() {
  printf 'server a 5\nserver b 5\nbuckets 4096\nat 1s add c 10\nat 1250ms isolate c for %s\n' $2
  for second in $(seq 2 $1); do echo "at ${second}s weigh c $((20 + second % 7))"; done
}

weighing 1800 30m | run 'weighing a silent server for half an hour'
[ "$(awk '$1 ~ /^[abc]$/ { printf "%s ", $4 }' out)" = '661 660 2,775 ' ]
expect_sum '2746219177 58602'

weighing 7200 2h | run 'weighing a silent server for two hours'
expect_sum '3807192146 231402'

weighing 259200 3d | run 'weighing a silent server for three days'
[ "$(grep -c 's  c is given weight' out)" = 259199 ]

{
  seq -f 'server s%.0f 1' 50000
  echo 'buckets 100000'
  seq -f 'at 10s add n%.0f 1' 50000
  seq -f 'at 10s drain s%.0f' 50000
} | run 'swapping 50,000 servers at one time'
expect_sum '444428530 15206393'
