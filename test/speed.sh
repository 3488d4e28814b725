#!/bin/sh
# Runs long waits and large fleets, which take a second or two, but minutes if the controller redoes
# its work. Each has a fixed time limit, and has to give the right report.
set -eu
. "$(dirname "$0")/common.sh"

run_within 20 'a drain that waits for long downloads' <<END
server a 1
server b 1
buckets 65536
clients 100 over 10s
download 30m to 1h
at 60s drain a
END
expect_report long_downloads.txt

run_within 20 'a drain that waits for a balancer' <<END
server a 1
server b 1
buckets 65536
at 5s cut lb1 for 1h
at 10s drain a
END
expect_report cut_balancer.txt

run_within 20 'a wait that is broken into' <<END
server a 1
server b 1
server c 1
buckets 1024
clients 30 over 10s
download 20m to 30m
at 60s drain a
at 5m crash c
at 10m add d 2
at 15m undrain a
END
expect_report broken_wait.txt

# Server c is silent for all that time after its first answer, and has a new weight every second.
weighed_each_second() {
  local seconds=$1 silence=$2
  printf 'server a 5\nserver b 5\nbuckets 4096\nat 1s add c 10\n'
  echo "at 1250ms isolate c for $silence"
  for second in $(seq 2 $seconds); do echo "at ${second}s weigh c $((20 + second % 7))"; done
}

weighed_each_second 1800 30m | run_within 20 'weighing a silent server for half an hour'
[ "$(awk '$1 ~ /^[abc]$/ { printf "%s ", $4 }' out)" = '661 660 2,775 ' ]
expect_sum '2746219177 58602'

weighed_each_second 7200 2h | run_within 20 'weighing a silent server for two hours'
expect_sum '3807192146 231402'

weighed_each_second 259200 3d | run_within 20 'weighing a silent server for three days'
expect_lines 259199 's  c is given weight'

replaced_fleet 1000 100000 10s | run_within 20 'replacing 1,000 servers in turn'
expect_lines 1000 's  done$'
expect_lines 1000 '^  n[0-9]+ +1 +100 +100 '
expect_sum '2798534854 459112'

replaced_fleet 2000 200000 10s | run_within 20 'replacing 2,000 servers in turn'
expect_sum '3549301479 927109'

replace_under_load() {
  local servers=$1 pace=$2
  {
    replaced_fleet $servers $((servers * 2)) 1s
    printf 'clients 1000 over 60s\npace %s\n' $pace
  } | run_within 60 "replacing $servers busy servers, $pace at a time"
  expect_line '^  finished +1,000$'
  expect_lines $servers 's  done$'
}

replace_under_load 1000 1
replace_under_load 20000 20000

{
  equal_servers 50000
  echo 'buckets 100000'
  seq -f 'at 10s add n%.0f 1' 50000
  seq -f 'at 10s drain s%.0f' 50000
} | run_within 20 'swapping 50,000 servers at one time'
expect_sum '444428530 15206393'

{
  equal_servers 50000
  printf 'buckets 75000\nclients 0 over 0s\n'
  seq -f 'at 1s drain s%.0f' 300
} | run_within 20 'draining 300 servers of a large fleet'
expect_lines 300 's  s[0-9]* can leave$'

{
  equal_servers 50000
  printf 'buckets 100000\nclients 1000 over 10s\n'
  seq -f 'at 5s drain s%.0f' 300
  seq -f 'at 5500ms undrain s%.0f' 300
} | run_within 30 'calling off 300 drains, so that every server gets its buckets back'
expect_line '^  finished +1,000$'
expect_lines 50000 '^  s[0-9]+ +1 +2 +2 .* no, in service$'

# The only server that's short is silent, so the buckets are shared among all the others.
{
  equal_servers 50000
  printf 'buckets 75000\nclients 0 over 0s\n'
  printf 'at 0s add dark 1000000\nat 0s isolate dark for 10s\n'
  seq -f 'at 1s crash s%.0f' 300
} | run_within 30 'crashing 300 servers of a large fleet'
expect_line '^ +1[01]\.[0-9]s  every server owns its target$'
