#!/bin/sh
# A run's time has to go by its messages and its changes, and never by the product of those and the
# cluster's size. So each scenario is timed against others that do about as much between them.
set -eu
has_failed=false

now_ms() { echo $(($(date +%s%N) / 1000000)); }

# Each argument is a command that prints a scenario. The first may take four times as long as the
# others do together, and two seconds more.
compare() {
  subject=$1
  shift
  start=$(now_ms)
  for other; do $other | "$PROGRAM" > out; done
  limit=$((($(now_ms) - start) * 4 / 1000 + 2))
  $subject > scenario
  timeout $limit "$PROGRAM" scenario > out || {
    echo "$subject: took over ${limit}s, or failed"
    has_failed=true
  }
}

# Prints a scenario of $1 servers and $2 buckets, in which the controller waits for $3 because of $4.
waiting() {
  seq -f 'server s%.0f 1' $1
  printf 'buckets %s\nclients 20 over 1s\n' $2
  add="at 5s add new $1"
  case $4 in
    downloads) printf '%s\n' "$add" "download $3 to $3" ;;
    vanished) printf '%s\n' "$add" 'download 20s to 20s' 'vanish 100%' "patience $3" ;;
    balancer) printf '%s\n' "$add" "at 5s cut lb1 for $3" ;;
    controller) printf '%s\n' "$add" "at 5300ms cut controller for $3" ;;
    old_owner) printf '%s\n' 'at 5s drain s1' "at 5s cut s1 for $3" ;;
    new_owner) printf '%s\n' "$add" "at 5s isolate new for $3" ;;
    crash) printf '%s\n' 'at 5s drain s1' 'at 5s crash s1' "detection $3" ;;
    startup) printf '%s\n' 'at 5s replace s1 with new 1' 'at 5s cut new for 9h' "startup $3" ;;
    history)
      printf '%s\n' 'history 1' "download $3 to $3" "$add" 'at 9s drain new'
      printf '%s\n' 'at 9s add next 1000000000'
      ;;
    leaving)
      printf '%s\n' "pace $1" "at 5s cut lb1 for $3"
      seq $1 | sed 's/.*/at 5s replace s& with n& 1/'
      ;;
  esac
}

for cause in downloads vanished balancer controller old_owner new_owner crash startup history leaving
do
  for size in '2 65536' '5000 20000'; do
    compare "waiting $size 1h $cause" "waiting $size 10s $cause" "waiting 2 64 1h $cause"
  done
done

# In these two waits, each tick's messages do arrive, and are about thousands of buckets.
slow_wait() {
  printf 'server a 1\nserver b 1\nbuckets %s\nat 20s drain a\n' $1
  case $2 in
    vanished) printf 'clients 10000 over 10s\nvanish 100%%\npatience %s\n' $3 ;;
    delay) printf 'clients 0 over 0s\ndelay %s to %s\n' $3 $3 ;;
  esac
}

compare 'slow_wait 65536 vanished 2h' 'slow_wait 65536 vanished 1m' 'slow_wait 64 vanished 2h'
compare 'slow_wait 65536 delay 1m' 'slow_wait 65536 delay 1s' 'slow_wait 64 delay 1m'

# Prints a scenario of $1 servers with $2 buckets each, in which they all have change $3 in turn.
in_turn() {
  seq -f 'server s%.0f 1' $1
  printf 'buckets %s\nclients 0 over 0s\n' $(($1 * $2))
  seq $1 | case $3 in
    replace) sed 's/.*/at 1s replace s& with n& 1/' ;;
    overtake) sed 's/.*/at 1s replace s& with n& 1/' && printf 'pace 2\nat 0s cut s1 for 9h\n' ;;
    swap) sed 's/.*/at &s add n& 1\nat &s drain s&/' ;;
    weigh) sed 's/.*/at &s weigh s& 2/' ;;
    crash) sed -n '2~2s/.*/at &s crash s&/p' ;;
  esac
}

# A fleet that's ten times as large has ten times the work.
for change in replace overtake swap weigh; do
  tenth="in_turn 150 100 $change"
  compare "in_turn 1500 100 $change" "$tenth" "$tenth" "$tenth"
done

# Every server is called after each crash, so here only the buckets are ten times as many.
compare 'in_turn 600 300 crash' 'in_turn 600 30 crash' 'in_turn 60 3000 crash'

# Prints a scenario of $1 buckets and $2 changes of weight, one every $3 ms. They're to server $4 and
# follow the pattern $5, while c is silent after its first answer.
weighing() {
  printf 'server a 1000000\nserver b 1000000\nbuckets %s\nclients 0 over 0s\n' $1
  printf 'at 1s add c 1000\nat 1250ms isolate c for %sms\n' $(($2 * $3 + 1000))
  printf 'at 2s weigh c 3000000\n'
  seq $2 | awk -v gap=$3 -v name=$4 -v pattern=$5 '{
    step = pattern == "rising" ? $1 : pattern == "falling" ? 200000 - $1 : $1 % 7 * 30000
    print "at " 2000 + $1 * gap "ms weigh " name " " 1000000 + step
  }'
}

# Neither many buckets nor a long past makes a change slower.
for pattern in rising falling wavering; do
  for changes in '200 a' '200 c'; do
    tenth="weighing 300000 15000 $changes $pattern"
    compare "weighing 300000 150000 $changes $pattern" "$tenth" "$tenth"
  done
done

# Prints a scenario of $1 servers with up to $2 weights, in which they all have change $3 at once. It
# comes while the answer for another change is on its way.
at_once() {
  seq $1 | awk -v weights=$2 '{ print "server s" $1, 1 + $1 % weights }'
  printf 'buckets %s\nclients 0 over 0s\nat 9990ms add first %s\n' $(($1 * 3)) $(($1 * $2 / 10))
  seq $1 | awk -v weights=$2 -v change=$3 '{ weight = 1 + $1 * 7 % weights }
    change == "swap" { print "at 10s add n" $1, weight; print "at 10100ms drain s" $1 }
    change == "stream" { print "at " 10000 + $1 "ms add n" $1, weight }
    change == "weigh" { print "at 10s weigh s" $1, weight + 1 }
    change == "undrain" && $1 % 2 { print "at 10s drain s" $1; print "at 10s undrain s" $1 }
    change == "crash" && $1 % 2 { print "at 8200ms crash s" $1 }'
}

for change in swap stream weigh undrain crash; do
  for weights in 1 10000; do
    tenth="at_once 3000 $weights $change"
    compare "at_once 30000 $weights $change" "$tenth" "$tenth" "$tenth" "$tenth"
  done
done

! $has_failed
