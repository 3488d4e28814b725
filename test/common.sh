# What the scripts share. Each run leaves its report in the file `out`.
test_folder=$(dirname "$0")

# Prints servers called s1, s2 and so on, which all have weight 1.
equal_servers() {
  local servers=$1
  seq -f 'server s%.0f 1' $servers
}

# Prints such a fleet, with a line at the given time to replace each server. They go in turn, unless
# the caller adds a `pace`.
replaced_fleet() {
  local servers=$1 buckets=$2 time=$3
  equal_servers $servers
  echo "buckets $buckets"
  seq $servers | sed "s/.*/at $time replace s& with n& 1/"
}

# Runs the scenario on standard input, and fails if that takes too long.
run_within() {
  local seconds=$1 title="$2"
  cat > scenario
  timeout $seconds "$PROGRAM" scenario > out || {
    echo "$title: took over ${seconds}s, or failed"
    return 1
  }
}

expect_line() {
  local pattern="$1"
  grep -qE -- "$pattern" out || { echo "expected '$pattern' in:"; cat out; exit 1; }
}

expect_lines() {
  local count=$1 pattern="$2"
  [ "$(grep -cE -- "$pattern" out)" = $count ] || { echo "expected $count of '$pattern'"; exit 1; }
}

expect_report() {
  local name=$1
  diff "$test_folder/reports/$name" out
}

# A long report is known by its checksum.
expect_sum() {
  local sum="$1"
  [ "$(cksum < out)" = "$sum" ] || { echo "the report has changed:"; tail -20 out; exit 1; }
}
