#!/bin/sh
# A run's time has to go by its messages and its changes, and never by the product of those and the
# cluster's size. So each scenario is timed against others that do about as much between them.
set -eu
. "$(dirname "$0")/common.sh"
has_failed=false

now_ms() { echo $(($(date +%s%N) / 1000000)); }

# Each argument is a command that prints a scenario. The first may take four times as long as the
# others do together, and two seconds more.
compare() {
  local subject="$1" start=$(now_ms)
  shift
  for other; do $other | "$PROGRAM" > out; done
  local limit=$((($(now_ms) - start) * 4 / 1000 + 2))
  $subject | run_within $limit "$subject" || has_failed=true
}

# Prints a scenario in which the controller waits for that long, because of that cause.
waiting() {
  local servers=$1 buckets=$2 length=$3 cause=$4
  local add="at 5s add new $servers"
  if [ $cause = leaving ]; then
    replaced_fleet $servers $buckets 5s
  else
    equal_servers $servers
    echo "buckets $buckets"
  fi

  echo 'clients 20 over 1s'
  case $cause in
    downloads) printf '%s\n' "$add" "download $length to $length" ;;
    vanished) printf '%s\n' "$add" 'download 20s to 20s' 'vanish 100%' "patience $length" ;;
    balancer) printf '%s\n' "$add" "at 5s cut lb1 for $length" ;;
    controller) printf '%s\n' "$add" "at 5300ms cut controller for $length" ;;
    old_owner) printf '%s\n' 'at 5s drain s1' "at 5s cut s1 for $length" ;;
    new_owner) printf '%s\n' "$add" "at 5s isolate new for $length" ;;
    crash) printf '%s\n' 'at 5s drain s1' 'at 5s crash s1' "detection $length" ;;
    startup)
      printf '%s\n' 'at 5s replace s1 with new 1' 'at 5s cut new for 9h' "startup $length"
      ;;
    history)
      printf '%s\n' 'history 1' "download $length to $length" "$add" 'at 9s drain new'
      printf '%s\n' 'at 9s add next 1000000000'
      ;;
    leaving) printf '%s\n' "pace $servers" "at 5s cut lb1 for $length" ;;
  esac
}

for cause in downloads vanished balancer controller old_owner new_owner crash startup history leaving
do
  for size in '2 65536' '5000 20000'; do
    compare "waiting $size 1h $cause" "waiting $size 10s $cause" "waiting 2 64 1h $cause"
  done
done

# In these two waits, each tick's messages do arrive, and are about thousands of buckets.
slow_wait() {
  local buckets=$1 cause=$2 length=$3
  printf 'server a 1\nserver b 1\nbuckets %s\nat 20s drain a\n' $buckets
  case $cause in
    vanished) printf 'clients 10000 over 10s\nvanish 100%%\npatience %s\n' $length ;;
    delay) printf 'clients 0 over 0s\ndelay %s to %s\n' $length $length ;;
  esac
}

compare 'slow_wait 65536 vanished 2h' 'slow_wait 65536 vanished 1m' 'slow_wait 64 vanished 2h'
compare 'slow_wait 65536 delay 1m' 'slow_wait 65536 delay 1s' 'slow_wait 64 delay 1m'

# Prints a scenario in which the servers all have that change in turn.
in_turn() {
  local servers=$1 buckets_each=$2 change=$3
  local buckets=$((servers * buckets_each))
  case $change in
    replace | overtake) replaced_fleet $servers $buckets 1s ;;
    *) equal_servers $servers && echo "buckets $buckets" ;;
  esac

  echo 'clients 0 over 0s'
  case $change in
    overtake) printf 'pace 2\nat 0s cut s1 for 9h\n' ;;
    swap) seq $servers | sed 's/.*/at &s add n& 1\nat &s drain s&/' ;;
    weigh) seq $servers | sed 's/.*/at &s weigh s& 2/' ;;
    crash) seq $servers | sed -n '2~2s/.*/at &s crash s&/p' ;;
  esac
}

# A fleet that's ten times as large has ten times the work.
for change in replace overtake swap weigh; do
  tenth="in_turn 150 100 $change"
  compare "in_turn 1500 100 $change" "$tenth" "$tenth" "$tenth"
done

# Every server is called after each crash, so here only the buckets are ten times as many.
compare 'in_turn 600 300 crash' 'in_turn 600 30 crash' 'in_turn 60 3000 crash'

# Prints a scenario in which one server's weight follows a pattern, while c is silent after its
# first answer.
weighed_in_pattern() {
  local buckets=$1 changes=$2 gap_ms=$3 name=$4 pattern=$5
  printf 'server a 1000000\nserver b 1000000\nbuckets %s\nclients 0 over 0s\n' $buckets
  printf 'at 1s add c 1000\nat 1250ms isolate c for %sms\n' $((changes * gap_ms + 1000))
  printf 'at 2s weigh c 3000000\n'
  seq $changes | awk -v gap=$gap_ms -v name=$name -v pattern=$pattern '{
    n = $1
    step = pattern == "rising" ? n : pattern == "falling" ? 200000 - n : n % 7 * 30000
    print "at " 2000 + n * gap "ms weigh " name " " 1000000 + step
  }'
}

# Neither many buckets nor a long past makes a change slower.
for pattern in rising falling wavering; do
  for name in a c; do
    tenth="weighed_in_pattern 300000 15000 200 $name $pattern"
    compare "weighed_in_pattern 300000 150000 200 $name $pattern" "$tenth" "$tenth"
  done
done

# Prints a scenario in which servers of up to that many weights all have that change at once. It
# comes while the answer for another change is on its way.
at_once() {
  local servers=$1 weights=$2 change=$3
  seq $servers | awk -v weights=$weights '{ n = $1; print "server s" n, 1 + n % weights }'
  printf 'buckets %s\nclients 0 over 0s\n' $((servers * 3))
  echo "at 9990ms add first $((servers * weights / 10))"
  seq $servers | awk -v weights=$weights -v change=$change '{ n = $1; weight = 1 + n * 7 % weights }
    change == "swap" { print "at 10s add n" n, weight; print "at 10100ms drain s" n }
    change == "stream" { print "at " 10000 + n "ms add n" n, weight }
    change == "weigh" { print "at 10s weigh s" n, weight + 1 }
    change == "undrain" && n % 2 { print "at 10s drain s" n; print "at 10s undrain s" n }
    change == "crash" && n % 2 { print "at 8200ms crash s" n }'
}

for change in swap stream weigh undrain crash; do
  for weights in 1 10000; do
    tenth="at_once 3000 $weights $change"
    compare "at_once 30000 $weights $change" "$tenth" "$tenth" "$tenth" "$tenth"
  done
done

! $has_failed
