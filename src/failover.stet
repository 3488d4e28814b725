// The controller's rules for a crash. It takes the server out of every history and offer at the
// next tick, and then hands on the buckets that it owned. Their earlier owners' packets will go
// through the new owner, so the controller first waits a little for one that answers.
import ./bucket { Bucket }
import ./bucket_table { BucketTable }
import ./chooser { Move, Surpluses }
import ./planner { find_surpluses }
import ./roll_call { RollCall, Round }
import ./roster { Roster }
import ./route { ServerId }
import ./shares { Count, Weight }
import ./standing { Standing, Wait }

// The new owner is in service, and has answered since the crash was noticed. Or else the wait is
// over, and no server in service has.
pub spec fn may_hand_on(
  from: ServerId,
  to: ServerId,
  servers: [Standing],
  roll_call: RollCall,
  now: Duration,
) -> Bool {
  some(:crashed(wait)) = servers.get(from) else return false
  is_nobody_there = every server, standing in servers {
    standing is not :serving(_) or roll_call.last_answer(server) < wait.round
  }

  servers.get(to) is some(:serving(_))
    and (roll_call.last_answer(to) >= wait.round or (now > wait.until and is_nobody_there))
}

// The server already owned the bucket or had been offered it, or else may be handed it.
pub spec fn may_own(
  owner: ServerId,
  was: Bucket,
  servers: [Standing],
  roll_call: RollCall,
  now: Duration,
) -> Bool {
  owner == was.route.owner
    or owner == was.planned().owner
    or may_hand_on(was.planned().owner, owner, servers, roll_call, now)
}

// Each bucket is either as it was, or has been handed on by `may_hand_on`, with its history.
pub spec fn only_hands_on(
  before: [Bucket],
  after: [Bucket],
  servers: [Standing],
  roll_call: RollCall,
  now: Duration,
) -> Bool {
  before.size == after.size and every id, bucket in after {
    bucket == before[id]
      or (bucket.has_failed_over(before[id])
        and may_hand_on(before[id].route.owner, bucket.route.owner, servers, roll_call, now))
  }
}

// Call this as soon as a crash is noticed.
pub fn begin_wait(
  crashed: ServerId,
  table: BucketTable,
  edit roll_call: RollCall,
  max_delay: Duration,
  now: Duration,
) -> Wait {
  // A move that's called off can leave its old owner with buckets to spare, whatever the targets.
  if table.involving(Set.of([crashed])).any(id => table.buckets[id].offer?.owner == crashed) {
    roll_call.start_over()
  }

  // This leaves a second's worth of calls the time to be answered.
  Wait { round: roll_call.next, until: now + (1s + max_delay * 2) }
}

// Takes the newly crashed servers out of every history and offer.
pub fn give_up_on(new_crashes: Set<ServerId>, edit table: BucketTable, crashed: Set<ServerId>) {
  proved require every server in crashed {
    new_crashes.has(server) or every bucket in table.buckets { not bucket.involves(server) }
  }

  claim table.buckets.size == old table.buckets.size
  claim every id, bucket in table.buckets { has_given_up(crashed, (old table.buckets)[id], bucket) }

  affected = table.involving(new_crashes)
  for id in affected {
    invariant table.buckets.size == old table.buckets.size
    invariant every other, bucket in table.buckets {
      was = (old table.buckets)[other]
      if _rest.has(other) { bucket == was } else { has_given_up(crashed, was, bucket) }
    }

    var bucket = table.buckets[id]
    give_up_on_all(crashed, edit bucket)
    table.put(id, bucket)
  }
}

// The bucket has lost just the crashed servers, and gained none. A move from one is completed.
pub spec fn has_given_up(crashed: Set<ServerId>, was: Bucket, bucket: Bucket) -> Bool {
  owner = if crashed.has(was.route.owner) { was.planned().owner } else { was.route.owner }
  bucket.route.owner == owner
    and bucket.comes_after(was)
    and bucket.skips(crashed)
    and every server: ServerId {
      (crashed.has(server) or not bucket.has_forgotten(server, was))
        and (was.planned().names(server) or not bucket.planned().names(server))
    }
}

fn give_up_on_all(crashed: Set<ServerId>, edit bucket: Bucket) {
  claim has_given_up(crashed, old bucket, bucket)

  // The owner comes first, since that publishes its offer, which may name others that have crashed.
  if crashed.has(bucket.route.owner) { bucket.give_up_on(bucket.route.owner) }
  if bucket.offer is some(next) and crashed.has(next.owner) { bucket.give_up_on(next.owner) }
  dead = bucket.route.earlier.filter(earlier => crashed.has(earlier))
  for at, server in dead {
    invariant bucket.offer is none or not crashed.has(bucket.route.owner)
    invariant every earlier in bucket.route.earlier {
      not crashed.has(earlier) or dead[at..].has(earlier)
    }

    bucket.give_up_on(server)
  }
}

// Hands on those of the crashed servers' buckets that needn't wait any longer.
pub fn hand_on(edit table: BucketTable, roster: Roster, edit roll_call: RollCall, now: Duration) {
  claim only_hands_on(old table.buckets, table.buckets, roster.standings, old roll_call, now)

  if not is_waiting(table, roster) { return }
  fill_targets(edit table, roster, roll_call, now)

  // Going beyond a server's target makes moves possible that nobody has answered for.
  if share_overdue(edit table, roster, roll_call, now) { roll_call.start_over() }
}

// Says whether a crashed server's buckets have yet to be handed on.
pub fn is_waiting(table: BucketTable, roster: Roster) -> Bool {
  not deadlines(table, roster).is_empty()
}

// Returns the time at which the wait ends, for each crashed server that still owns buckets.
pub fn deadlines(table: BucketTable, roster: Roster) -> List<Duration> {
  table.uneven.filter_map(server => {
    :crashed(wait) = roster.standings[server] else return none
    if table.owned_by(server) > 0 { wait.until } else { none }
  })
}

// Gives crashed servers' buckets to those that are short of their targets, as far as they may go.
fn fill_targets(edit table: BucketTable, roster: Roster, roll_call: RollCall, now: Duration) {
  claim only_hands_on(old table.buckets, table.buckets, roster.standings, roll_call, now)

  plan = chooser.choose(table, find_surpluses(table, roster.targets()), roster.crashed)
  make_ready_moves(plan, edit table, roster.standings, roll_call, now)

  // A bucket isn't kept for a silent server if one that has answered could take it.
  surpluses = find_surpluses(table, roster.targets())
    .filter((server, surplus) => surplus < 0 or roster.crashed.has(server))
  others = chooser.choose_answered(table, surpluses, roster.crashed, roll_call, (id, _) => {
    owner = roster.standings[table.buckets[id].route.owner]
    :crashed(wait) = owner else panic("only a crashed server has buckets to give up")
    wait.round
  })

  make_ready_moves(others, edit table, roster.standings, roll_call, now)
}

// Shares the buckets whose wait is over among the servers that have answered, whatever their
// targets. Call `fill_targets` first, which leaves none if nobody has. Says whether there were any.
fn share_overdue(
  edit table: BucketTable,
  roster: Roster,
  roll_call: RollCall,
  now: Duration,
) -> Bool {
  claim only_hands_on(old table.buckets, table.buckets, roster.standings, roll_call, now)

  servers = roster.standings

  // How many each server has. Crashes that wait for the same call are shared out together.
  var overdue = Map<Round, Surpluses>()
  for server in table.uneven {
    if servers[server] is :crashed(wait) and now > wait.until and table.owned_by(server) > 0 {
      overdue.get_or_insert(wait.round, Map()).put(server, table.owned_by(server))
    }
  }

  for round, left in overdue {
    weights: List<Weight> = List.filled_by(servers.size, server => {
      if roll_call.last_answer(server) >= round { servers[server].weight() } else { 0 }
    })

    var surpluses = copy left
    for server, due in shares.targets(weights, Count(left.values().sum())) {
      if due > 0 { surpluses[server] = -due }
    }

    moves = chooser.choose(table, surpluses, roster.crashed)
    make_ready_moves(moves, edit table, servers, roll_call, now)
  }

  not overdue.is_empty()
}

// Makes those of the moves that take a crashed server's bucket and needn't wait. Every bucket is
// handed on here, however its new owner was chosen.
fn make_ready_moves(
  moves: [Move],
  edit table: BucketTable,
  servers: [Standing],
  roll_call: RollCall,
  now: Duration,
) {
  claim only_hands_on(old table.buckets, table.buckets, servers, roll_call, now)

  newest = newest_answer(servers, roll_call)
  for move in moves {
    :crashed(wait) = servers[table.buckets[move.bucket].route.owner] else continue
    if servers[move.to] is not :serving(_) { panic("only a server in service is chosen") }
    if roll_call.last_answer(move.to) >= wait.round or (now > wait.until and newest < wait.round) {
      var bucket = table.buckets[move.bucket]
      bucket.fail_over(move.to)
      table.put(move.bucket, bucket)
    }
  }
}

// Returns the latest round that a server in service has answered.
fn newest_answer(servers: [Standing], roll_call: RollCall) -> Round {
  claim every server, standing in servers {
    standing is not :serving(_) or roll_call.last_answer(server) <= result
  }

  var newest = 0
  for server, standing in servers {
    if standing is :serving(_) { newest = max(newest, roll_call.last_answer(server)) }
  }

  newest
}
