// Hands a crashed server's buckets on. Their earlier owners' packets will go through the new owner,
// so the controller first waits a little for one that answers.
import ./bucket { Bucket }
import ./bucket_table { BucketTable }
import ./planner { Move, Surplus, choose, short_of, surplus_of }
import ./roll_call { RollCall, Round }
import ./route { ServerId }
import ./shares { Count, Weight }
import ./standing { Standing }

// This leaves a second's worth of calls the time to be answered.
pub fn longest_wait(max_delay: Duration) -> Duration { 1s + max_delay * 2 }

// The new owner is in service, and has answered since the crash was noticed. Or else the wait is
// over, and no server in service has.
pub spec fn may_hand_on(
  from: ServerId,
  to: ServerId,
  servers: [Standing],
  roll_call: RollCall,
  now: Duration,
) -> Bool {
  some(:crashed(wait)) = servers.get(from) else return false
  is_nobody_there = every server, standing in servers {
    standing is not :serving(_) or roll_call.last_answer(server) < wait.round
  }

  servers.get(to) is some(:serving(_))
    and (roll_call.last_answer(to) >= wait.round or (now > wait.until and is_nobody_there))
}

// Each bucket is either as it was, or has been handed on by that rule with its history.
pub spec fn only_hands_on(
  before: [Bucket],
  after: [Bucket],
  servers: [Standing],
  roll_call: RollCall,
  now: Duration,
) -> Bool {
  before.size == after.size and every id, bucket in after {
    bucket == before[id]
      or (bucket.has_failed_over(before[id])
        and may_hand_on(before[id].route.owner, bucket.route.owner, servers, roll_call, now))
  }
}

// Gives crashed servers' buckets to those that are short of their targets, as far as they may go.
pub fn fill_targets(
  edit table: BucketTable,
  servers: [Standing],
  targets: [Int],
  crashed: Set<ServerId>,
  roll_call: RollCall,
  now: Duration,
) {
  claim only_hands_on(old table.buckets, table.buckets, servers, roll_call, now)

  plan = planner.plan(table, surplus_of(table, targets), crashed)
  hand_on(plan, edit table, servers, roll_call, now)

  // A bucket isn't kept for a silent server if one that has answered could take it.
  surplus = surplus_of(table, targets).filter((server, spare) => spare < 0 or crashed.has(server))
  short = short_of(surplus).sorted_by(server => roll_call.last_answer(server))
  others = choose(table, surplus, short, (move, _) => {
    servers[move.from] is :crashed(wait) and roll_call.last_answer(move.to) >= wait.round
  })

  hand_on(others, edit table, servers, roll_call, now)
}

// Shares the buckets whose wait is over among the servers that have answered, whatever their
// targets. Call `fill_targets` first, which leaves none if nobody has. Says whether there were any.
pub fn share_overdue(
  edit table: BucketTable,
  servers: [Standing],
  roll_call: RollCall,
  now: Duration,
) -> Bool {
  claim only_hands_on(old table.buckets, table.buckets, servers, roll_call, now)

  // How many each server has. Crashes that wait for the same call are shared out together.
  var overdue = Map<Round, Surplus>()
  for server in table.uneven {
    if servers[server] is :crashed(wait) and now > wait.until and table.owned_by(server) > 0 {
      overdue.get_or_insert(wait.round, Map()).put(server, table.owned_by(server))
    }
  }

  for round, left in overdue {
    weights: List<Weight> = List.filled_by(servers.size, server => {
      if roll_call.last_answer(server) >= round { servers[server].weight() } else { 0 }
    })

    var surplus = copy left
    for server, due in shares.targets(weights, Count(left.values().sum())) {
      if due > 0 { surplus[server] = -due }
    }

    moves = choose(table, surplus, short_of(surplus), (_, _) => true)
    hand_on(moves, edit table, servers, roll_call, now)
  }

  not overdue.is_empty()
}

// Makes those of the moves that take a crashed server's bucket and needn't wait. Every bucket is
// handed on here, however its new owner was chosen.
fn hand_on(
  moves: [Move],
  edit table: BucketTable,
  servers: [Standing],
  roll_call: RollCall,
  now: Duration,
) {
  claim only_hands_on(old table.buckets, table.buckets, servers, roll_call, now)

  newest = newest_answer(servers, roll_call)
  for move in moves {
    :crashed(wait) = servers[table.buckets[move.bucket].route.owner] else continue
    if servers[move.to] is not :serving(_) { panic("only a server in service is chosen") }
    if roll_call.last_answer(move.to) >= wait.round or (now > wait.until and newest < wait.round) {
      var bucket = table.buckets[move.bucket]
      bucket.fail_over(move.to)
      table.put(move.bucket, bucket)
    }
  }
}

// Returns the latest round that a server in service has answered.
fn newest_answer(servers: [Standing], roll_call: RollCall) -> Round {
  claim every server, standing in servers {
    standing is not :serving(_) or roll_call.last_answer(server) <= result
  }

  var newest = 0
  for server, standing in servers {
    if standing is :serving(_) { newest = max(newest, roll_call.last_answer(server)) }
  }

  newest
}
