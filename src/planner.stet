// Chooses which buckets to move, so that each server comes to own its target. It only proposes
// moves, and each bucket's own rules decide whether one is safe.
import ./bucket { Bucket }
import ./bucket_table { BucketTable }
import ./roll_call { RollCall, target_of }
import ./route { BucketId, Route, ServerId }

// The best moves come first, since each earlier owner on a route costs some packets a detour.
type Preference = back_to_earlier_owner | without_history | any_that_fits

pub data Move { bucket: BucketId, from: ServerId, to: ServerId }

pub data Waiting {
  held_back: Int,         // Moves that a full history would hold back even if everyone answered.
  short: List<ServerId>,  // The servers that are still to be given buckets.
}

// Starts every planned move that can start now. Buckets only go from servers that have too many to
// servers that have too few and have answered. A crashed server's are left to ./failover.
pub fn start_moves(
  edit table: BucketTable,
  targets: [Int],
  crashed: Set<ServerId>,
  roll_call: RollCall,
) -> Waiting {
  proved require roll_call.recalls_routes(table.buckets) and roll_call.recalls_targets(targets)
  proved require every server in crashed { target_of(targets, server) == 0 }

  claim forgets_only(crashed, old table.buckets, table.buckets)
    and keeps_routes(old table.buckets, table.buckets)
  claim names_only_wanted(targets, old table.buckets, table.buckets)
  claim roll_call.recalls_routes(table.buckets)
  claim if all_skip(crashed, old table.buckets) { all_skip(crashed, table.buckets) }

  var surplus = surplus_of(table.buckets, targets)
  short = short_of(surplus)
  if short.is_empty() { return Waiting { held_back: 0, short } }

  moves = plan(table.buckets, surplus, crashed)
  held_back = count_due(table.buckets, surplus) - moves.size
  start_ready(moves, edit table, edit surplus, targets, crashed, roll_call)

  // A bucket isn't kept for a silent server if one that has answered could take it.
  others = choose_answered(table.buckets, targets, surplus, crashed, roll_call)
  start_ready(others, edit table, edit surplus, targets, crashed, roll_call)
  Waiting { held_back, short: short_of(surplus) }
}

// Returns the moves as they would be if every server had answered.
pub fn plan(buckets: [Bucket], surplus: [Int], crashed: Set<ServerId>) -> List<Move> {
  choose(buckets, surplus, short_of(surplus), (move, _) => {
    crashed.has(move.from) or buckets[move.bucket].has_room(move.to)
  })
}

pub spec fn forgets_only(crashed: Set<ServerId>, before: [Bucket], after: [Bucket]) -> Bool {
  before.size == after.size and every id, bucket in after {
    every server: ServerId {
      crashed.has(server) or not bucket.has_forgotten(server, before[id])
    }
  }
}

pub spec fn keeps_routes(before: [Bucket], after: [Bucket]) -> Bool {
  before.size == after.size and every id, bucket in after { bucket.route == before[id].route }
}

pub spec fn all_skip(crashed: Set<ServerId>, buckets: [Bucket]) -> Bool {
  every bucket in buckets { bucket.skips(crashed) }
}

// No route comes to name a server that is to have no buckets.
pub spec fn names_only_wanted(targets: [Int], before: [Bucket], after: [Bucket]) -> Bool {
  before.size == after.size and every id, bucket in after {
    every server, target in targets {
      if bucket.planned().names(server) { target > 0 or before[id].planned().names(server) }
    }
  }
}

spec fn count_owned(buckets: [Bucket], server: Int) -> Int {
  buckets.count(bucket => bucket.planned().owner == server)
}

spec fn is_surplus(surplus: [Int], buckets: [Bucket], targets: [Int]) -> Bool {
  surplus.size == targets.size
    and every server, target in targets { surplus[server] == count_owned(buckets, server) - target }
}

pub fn surplus_of(buckets: [Bucket], targets: [Int]) -> List<Int> {
  claim is_surplus(result, buckets, targets)

  var surplus = targets.map(target => -target)
  for bucket in buckets { surplus[bucket.planned().owner] += 1 }

  surplus
}

// Starts those of the moves that needn't wait. Every planned move goes through here, however it was
// chosen.
fn start_ready(
  moves: [Move],
  edit table: BucketTable,
  edit surplus: [Int],
  targets: [Int],
  crashed: Set<ServerId>,
  roll_call: RollCall,
) {
  proved require is_plan(moves, table.buckets) and is_surplus(surplus, table.buckets, targets)
  proved require roll_call.recalls_routes(table.buckets) and roll_call.recalls_targets(targets)
  proved require every move in moves { move.to < surplus.size and surplus[move.to] < 0 }
  proved require every server in crashed { target_of(targets, server) == 0 }

  claim is_surplus(surplus, table.buckets, targets) and roll_call.recalls_routes(table.buckets)
  claim if all_skip(crashed, old table.buckets) { all_skip(crashed, table.buckets) }
  claim forgets_only(crashed, old table.buckets, table.buckets)
    and keeps_routes(old table.buckets, table.buckets)
  claim names_only_wanted(targets, old table.buckets, table.buckets)

  for at, move in moves {
    invariant every later in at..moves.size {
      table.buckets[moves[later].bucket] == (old table.buckets)[moves[later].bucket]
    }

    invariant is_surplus(surplus, table.buckets, targets)
    invariant roll_call.recalls_routes(table.buckets)
    invariant if all_skip(crashed, old table.buckets) { all_skip(crashed, table.buckets) }
    invariant forgets_only(crashed, old table.buckets, table.buckets)
      and keeps_routes(old table.buckets, table.buckets)
    invariant names_only_wanted(targets, old table.buckets, table.buckets)

    if crashed.has(move.from) or not is_answered(move, table.buckets, targets, surplus, roll_call) {
      continue
    }

    start_planned(move, edit table, roll_call)
    surplus[move.from] -= 1
    surplus[move.to] += 1
  }
}

// Each move takes a different bucket from its owner, and none of them is on offer.
spec fn is_plan(moves: [Move], buckets: [Bucket]) -> Bool {
  moves.all_distinct(move => move.bucket) and every move in moves {
    move.bucket < buckets.size
      and buckets[move.bucket].route.owner == move.from
      and buckets[move.bucket].offer is none
  }
}

fn start_planned(move: Move, edit table: BucketTable, roll_call: RollCall) {
  proved require is_possible_since_answer(move, table.buckets, roll_call)

  var bucket = table.buckets[move.bucket]
  if not bucket.start_move(move.to) { panic("a move is only chosen if it fits") }
  table.put(move.bucket, bucket)
}

// The new owner has answered a call. Ever since that went out, the bucket has been just as it is
// now, and every set of targets has called for this move, on top of the moves already begun.
spec fn is_possible_since_answer(move: Move, buckets: [Bucket], roll_call: RollCall) -> Bool {
  answered = roll_call.last_answer(move.to)
  answered >= 1 and every scene in roll_call.scenes {
    if scene.round >= answered {
      scene.buckets.get(move.bucket) == buckets.get(move.bucket)
        and count_owned(buckets, move.from) > target_of(scene.targets, move.from)
        and count_owned(buckets, move.to) < target_of(scene.targets, move.to)
    }
  }
}

// Says whether a move that's possible now has been so ever since the last call that its new owner
// answered.
fn is_answered(
  move: Move,
  buckets: [Bucket],
  targets: [Int],
  surplus: [Int],
  roll_call: RollCall,
) -> Bool {
  proved require roll_call.recalls_routes(buckets) and roll_call.recalls_targets(targets)
  proved require is_surplus(surplus, buckets, targets) and is_plan([move], buckets)

  claim if result { is_possible_since_answer(move, buckets, roll_call) }

  round = roll_call.last_answer(move.to)
  roll_call.has_kept_route(buckets, move.bucket, round)
    and roll_call.steady_surplus(move.from, targets[move.from], surplus[move.from], round) > 0
    and roll_call.steady_surplus(move.to, targets[move.to], surplus[move.to], round) < 0
}

fn choose_answered(
  buckets: [Bucket],
  targets: [Int],
  surplus: [Int],
  crashed: Set<ServerId>,
  roll_call: RollCall,
) -> List<Move> {
  // A server only counts as short of the buckets that it has answered for.
  var answered_for: List<Int> = copy surplus
  for server in short_of(surplus) {
    round = roll_call.last_answer(server)
    answered_for[server] = roll_call.steady_surplus(server, targets[server], surplus[server], round)
  }

  // A bucket that's too recent for the newest answer is too recent for the others.
  short = short_of(answered_for).sorted_by(server => roll_call.last_answer(server))
  choose(buckets, answered_for, short, (move, spare) => {
    round = roll_call.last_answer(move.to)
    not crashed.has(move.from)
      and buckets[move.bucket].has_room(move.to)
      and roll_call.has_kept_route(buckets, move.bucket, round)
      and roll_call.steady_surplus(move.from, targets[move.from], spare, round) > 0
  })
}

// The last of the short servers is filled first. `is_allowed` is given a move, and the surplus that
// the moves before it leave to its old owner.
pub fn choose(
  buckets: [Bucket],
  take surplus: List<Int>,
  take short: List<ServerId>,
  is_allowed: fn(Move, Int) -> Bool,
) -> List<Move> {
  claim is_plan(result, buckets)
  claim every move in result { move.to < (old surplus).size and (old surplus)[move.to] < 0 }

  var moves = List<Move>(), is_chosen = List.filled(buckets.size, false)
  for preference in Preference.all {
    invariant is_plan(moves, buckets) and every move in moves { is_chosen[move.bucket] }

    for id, bucket in buckets {
      fallback = short.last() else return moves
      from = bucket.route.owner
      if is_chosen[id] or bucket.offer is not none or surplus[from] <= 0 { continue }
      to = destination(bucket.route, preference, fallback, server => {
        surplus[server] < 0 and is_allowed(Move { bucket: id, from, to: server }, surplus[from])
      }) else continue

      moves.push(Move { bucket: id, from, to })
      is_chosen[id] = true
      surplus[from] -= 1
      surplus[to] += 1
      if surplus[to] == 0 { short.retain(server => server != to) }
    }
  }

  moves
}

fn destination(
  route: Route,
  preference: Preference,
  fallback: ServerId,
  can_take: fn(ServerId) -> Bool,
) -> ServerId? {
  match preference {
    :back_to_earlier_owner => route.earlier.first_where(server => can_take(server))
    :without_history if not route.earlier.is_empty() => none
    :without_history | :any_that_fits => if can_take(fallback) { fallback } else { none }
  }
}

pub fn short_of(surplus: [Int]) -> List<ServerId> {
  List.filled_by(surplus.size, server => ServerId(server)).filter(server => surplus[server] < 0)
}

// Counts the moves that could start now if every history had room and every server had answered.
fn count_due(buckets: [Bucket], take surplus: List<Int>) -> Int {
  var due = 0
  for bucket in buckets {
    if bucket.offer is none and surplus[bucket.route.owner] > 0 {
      surplus[bucket.route.owner] -= 1
      due += 1
    }
  }

  due
}
