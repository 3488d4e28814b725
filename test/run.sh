#!/bin/sh
# Runs the built program, $PROGRAM, on the examples and on a busy cluster.
set -eu
. "$(dirname "$0")/common.sh"
examples=$test_folder/../examples

# Prints the part of README.md's indented text that runs from one pattern to another.
readme_block() {
  local first="$1" last="$2"
  sed -n "/^    $first/,/^    $last/{s/^    //;p}" "$test_folder/../README.md"
}

readme_block '# Server a' 'at 10s drain a' | diff - "$examples/drain.txt"
"$PROGRAM" "$examples/drain.txt" > out
readme_block 'Timeline' '  duplicated' | diff - out

"$PROGRAM" "$examples/replace.txt" > out
expect_line '^  finished +1,000$'
expect_line 's  a can leave$'
expect_line 's  b can leave$'

code=0
"$PROGRAM" "$examples/replace.txt" --naive > out || code=$?
[ $code = 1 ]
expect_line '^  broken by a planned move +[1-9]'

for seed in 1 2 3; do
  "$PROGRAM" "$examples/storm.txt" --seed $seed > out
  expect_line '^  broken by a planned move +0$'
  expect_line '^  d .* crashed at 26.0s$'
done

"$PROGRAM" "$examples/rolling.txt" > out
expect_line 's  b is back in service$'
expect_line '^  d +d2 +- .* skipped$'

# A new server's network comes up a minute late.
printf '%s\n' 'server a 1' 'server b 1' 'clients 200 over 5s' 'download 100s to 100s' 'loss 0%' \
  'at 10s add c 2' 'at 10s isolate c for 60s' | "$PROGRAM" > out
expect_line '^  finished +200$'
expect_line '^ +7[01]\.[0-9]s  every server owns its target$'

# Replace half of 100 servers, one each second.
{
  printf 'buckets 16384\nbalancers 16\nclients 20000 over 60s\n'
  for i in $(seq 100); do echo "server old$i $i"; done
  for i in $(seq 50); do echo "at ${i}s add new$i 100"; echo "at ${i}s drain old$((i * 2))"; done
} | "$PROGRAM" > out
expect_line '^  finished +20,000$'
expect_lines 50 's  old[0-9]* can leave$'

code=0
"$PROGRAM" missing 2> out || code=$?
[ $code = 2 ]
expect_line 'no such file or folder'
