#!/bin/sh
# Runs the built program, $PROGRAM, on the examples and on a large cluster.
set -eu
examples=$(dirname "$0")/../examples

expect_line() {
  grep -qE -- "$1" out || { echo "expected '$1' in:"; cat out; exit 1; }
}

"$PROGRAM" "$examples/replace.txt" > out
expect_line '^  finished +1,000$'
expect_line 's  a can leave$'
expect_line 's  b can leave$'

code=0
"$PROGRAM" "$examples/replace.txt" --naive > out || code=$?
[ $code = 1 ]
expect_line '^  broken by a planned move +[1-9]'

for seed in 1 2 3; do
  "$PROGRAM" "$examples/storm.txt" --seed $seed > out
  expect_line '^  broken by a planned move +0$'
  expect_line '^  d .* crashed at 26.0s$'
done

"$PROGRAM" "$examples/rolling.txt" > out
expect_line 's  b is back in service$'
expect_line '^  d +d2 +- .* skipped$'

# A new server's network comes up a minute late.
printf '%s\n' 'server a 1' 'server b 1' 'clients 200 over 5s' 'download 100s to 100s' 'loss 0%' \
  'at 10s add c 2' 'at 10s isolate c for 60s' | "$PROGRAM" > out
expect_line '^  finished +200$'
expect_line '^ +7[01]\.[0-9]s  every server owns its target$'

# Replace half of 100 servers, one each second.
{
  printf 'buckets 16384\nbalancers 16\nclients 20000 over 60s\n'
  for i in $(seq 100); do echo "server old$i $i"; done
  for i in $(seq 50); do echo "at ${i}s add new$i 100"; echo "at ${i}s drain old$((i * 2))"; done
} | "$PROGRAM" > out
expect_line '^  finished +20,000$'
[ "$(grep -c 's  old[0-9]* can leave$' out)" = 50 ]

# 300 servers of a large fleet are drained at one time.
{
  printf 'buckets 75000\nclients 0 over 0s\n'
  seq -f 'server s%.0f 1' 50000
  seq -f 'at 1s drain s%.0f' 300
} | timeout 20 "$PROGRAM" > out
[ "$(grep -c 's  s[0-9]* can leave$' out)" = 300 ]

# Those drains are called off, and every server gets its buckets back.
{
  printf 'buckets 100000\nclients 1000 over 10s\n'
  seq -f 'server s%.0f 1' 50000
  seq -f 'at 5s drain s%.0f' 300
  seq -f 'at 5500ms undrain s%.0f' 300
} | timeout 30 "$PROGRAM" > out
expect_line '^  finished +1,000$'
[ "$(grep -cE '^  s[0-9]+ +1 +2 +2 .* no, in service$' out)" = 50000 ]

# The only server that's short is silent, so 300 servers' buckets are shared among all the others.
{
  printf 'buckets 75000\nclients 0 over 0s\n'
  seq -f 'server s%.0f 1' 50000
  printf 'at 0s add dark 1000000\nat 0s isolate dark for 10s\n'
  seq -f 'at 1s crash s%.0f' 300
} | timeout 30 "$PROGRAM" > out
expect_line '^ +1[01]\.[0-9]s  every server owns its target$'

# A whole fleet is replaced, one server at a time and then all at once.
for run in '1000 1' '20000 20000'; do
  set -- $run
  {
    printf 'buckets %s\nclients 1000 over 60s\npace %s\n' $(($1 * 2)) $2
    seq -f 'server s%.0f 1' $1
    seq $1 | sed 's/.*/at 1s replace s& with n& 1/'
  } | timeout 60 "$PROGRAM" > out
  expect_line '^  finished +1,000$'
  [ "$(grep -c 's  done$' out)" = $1 ]
done

code=0
"$PROGRAM" missing 2> out || code=$?
[ $code = 2 ]
expect_line 'no such file or folder'
