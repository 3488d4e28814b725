// Starts the planned moves by which each server comes to own its target. ./chooser proposes them,
// and each bucket's own rules decide whether one is safe.
//
// A server's *surplus* is how far it will be above its target when the moves that have begun are
// confirmed. It's negative if the server is short. Its *steady surplus* is the part of that on
// which all of its targets since some round of calls agree. An answer only counts for that part.
import ./bucket { Bucket }
import ./bucket_table { BucketTable, Shelf, count_planned }
import ./chooser { Move, Surpluses, is_plan, short_of }
import ./roll_call { RollCall, Round }
import ./route { ServerId }
import ./shares { target_of }

pub data Waiting {
  held_back: Int,         // Moves that a full history would hold back even if everyone answered.
  short: List<ServerId>,  // The servers that are still to be given buckets.
}

// Starts every planned move that can start now. Buckets only go from servers that have too many to
// servers that have too few and have answered. A crashed server's are left to ./failover.
pub fn start_moves(
  edit table: BucketTable,
  targets: [Int],
  crashed: Set<ServerId>,
  roll_call: RollCall,
) -> Waiting {
  proved require can_plan(table.buckets, targets, crashed, roll_call)

  claim has_only_offered(old table.buckets, table.buckets, targets, crashed, roll_call)

  // Planning takes time by the buckets that are to move, and a wait may have many ticks. So it's
  // skipped if no move could begin, and none could be held back.
  surpluses = find_surpluses(table, targets)
  short = short_of(surpluses)
  has_answer = short.any(server => {
    steady_surplus(server, roll_call.last_answer(server), table, targets, roll_call) < 0
  })

  if not has_answer and not may_hold_back(table, surpluses) {
    return Waiting { held_back: 0, short }
  }

  moves = chooser.choose(table, surpluses, crashed)
  held_back = count_due(table, surpluses) - moves.size
  start_ready(moves, edit table, targets, crashed, roll_call)

  // A bucket isn't kept for a silent server if one that has answered could take it.
  others = choose_steady(table, targets, crashed, roll_call)
  start_ready(others, edit table, targets, crashed, roll_call)
  Waiting { held_back, short: short_of(find_surpluses(table, targets)) }
}

spec fn can_plan(
  buckets: [Bucket],
  targets: [Int],
  crashed: Set<ServerId>,
  roll_call: RollCall,
) -> Bool {
  roll_call.recalls_routes(buckets)
    and roll_call.recalls_targets(targets)
    and every server in crashed { target_of(targets, server) == 0 }
}

// All that has happened to the buckets is that some were offered to servers that may have them.
pub spec fn has_only_offered(
  before: [Bucket],
  after: [Bucket],
  targets: [Int],
  crashed: Set<ServerId>,
  roll_call: RollCall,
) -> Bool {
  keeps_routes(before, after)
    and forgets_only(crashed, before, after)
    and names_only_wanted(targets, before, after)
    and roll_call.recalls_routes(after)
    and if all_skip(crashed, before) { all_skip(crashed, after) }
}

pub spec fn forgets_only(crashed: Set<ServerId>, before: [Bucket], after: [Bucket]) -> Bool {
  before.size == after.size and every id, bucket in after {
    every server: ServerId {
      crashed.has(server) or not bucket.has_forgotten(server, before[id])
    }
  }
}

spec fn keeps_routes(before: [Bucket], after: [Bucket]) -> Bool {
  before.size == after.size and every id, bucket in after { bucket.route == before[id].route }
}

pub spec fn all_skip(crashed: Set<ServerId>, buckets: [Bucket]) -> Bool {
  every bucket in buckets { bucket.skips(crashed) }
}

// No route comes to name a server that is to have no buckets.
spec fn names_only_wanted(targets: [Int], before: [Bucket], after: [Bucket]) -> Bool {
  before.size == after.size and every id, bucket in after {
    every server, target in targets {
      if bucket.planned().names(server) { target > 0 or before[id].planned().names(server) }
    }
  }
}

pub fn find_surpluses(table: BucketTable, targets: [Int]) -> Surpluses {
  var surpluses = Surpluses()
  for server in table.uneven.keys().sorted() {
    surplus = table.planned_for(server) - targets[server]
    if surplus != 0 { surpluses[server] = surplus }
  }

  surpluses
}

// Starts those of the moves that needn't wait. Every planned move goes through here, however it was
// chosen.
fn start_ready(
  moves: [Move],
  edit table: BucketTable,
  targets: [Int],
  crashed: Set<ServerId>,
  roll_call: RollCall,
) {
  proved require is_plan(moves, table.buckets)
  proved require can_plan(table.buckets, targets, crashed, roll_call)

  claim has_only_offered(old table.buckets, table.buckets, targets, crashed, roll_call)

  for at, move in moves {
    invariant every later in at..moves.size {
      table.buckets[moves[later].bucket] == (old table.buckets)[moves[later].bucket]
    }

    invariant has_only_offered(old table.buckets, table.buckets, targets, crashed, roll_call)

    if not crashed.has(move.from) and is_answered(move, table, targets, roll_call) {
      start_planned(move, edit table, roll_call)
    }
  }
}

fn start_planned(move: Move, edit table: BucketTable, roll_call: RollCall) {
  proved require is_possible_since_answer(move, table.buckets, roll_call)

  var bucket = table.buckets[move.bucket]
  if not bucket.start_move(move.to) { panic("a move is only chosen if it fits") }
  table.put(move.bucket, bucket)
}

// The new owner has answered a call. Ever since that went out, the bucket has been just as it is
// now, and every set of targets has called for this move, on top of the moves already begun.
spec fn is_possible_since_answer(move: Move, buckets: [Bucket], roll_call: RollCall) -> Bool {
  answered = roll_call.last_answer(move.to)
  answered >= 1 and every scene in roll_call.scenes {
    if scene.round >= answered {
      scene.buckets.get(move.bucket) == buckets.get(move.bucket)
        and count_planned(buckets, move.from) > target_of(scene.targets, move.from)
        and count_planned(buckets, move.to) < target_of(scene.targets, move.to)
    }
  }
}

// Says whether a move that's possible now has been so ever since the last call that its new owner
// answered.
fn is_answered(move: Move, table: BucketTable, targets: [Int], roll_call: RollCall) -> Bool {
  proved require roll_call.recalls_routes(table.buckets) and roll_call.recalls_targets(targets)
  proved require is_plan([move], table.buckets)

  claim if result { is_possible_since_answer(move, table.buckets, roll_call) }
  claim if result { target_of(targets, move.to) > 0 }

  round = roll_call.last_answer(move.to)
  roll_call.has_kept_route(table.buckets, move.bucket, round)
    and steady_surplus(move.from, round, table, targets, roll_call) > 0
    and steady_surplus(move.to, round, table, targets, roll_call) < 0
}

fn steady_surplus(
  server: ServerId,
  since: Round,
  table: BucketTable,
  targets: [Int],
  roll_call: RollCall,
) -> Int {
  planned = table.planned_for(server)
  had = roll_call.targets_since(since, server, targets[server])
  planned - planned.clamp(had.lowest, had.highest)
}

fn choose_steady(
  table: BucketTable,
  targets: [Int],
  crashed: Set<ServerId>,
  roll_call: RollCall,
) -> List<Move> {
  surpluses = find_surpluses(table, targets)

  // A server only counts as short of the buckets that it has answered for.
  var steady = Map.of(short_of(surpluses), server => {
    (server, steady_surplus(server, roll_call.last_answer(server), table, targets, roll_call))
  })

  // What isn't steady for the newest answer isn't for the others either.
  newest = short_of(steady).map(server => roll_call.last_answer(server)).max() else return []
  for server, surplus in surpluses {
    if surplus > 0 and not crashed.has(server) {
      steady[server] = steady_surplus(server, newest, table, targets, roll_call)
    }
  }

  chooser.choose_answered(table, steady, crashed, roll_call, (id, chosen) => {
    from = table.buckets[id].route.owner
    max(
      roll_call.route_since(id),
      roll_call.target_below_since(from, table.planned_for(from) - chosen),
    )
  })
}

// A history can only be in the way if a server has too few buckets without one.
fn may_hold_back(table: BucketTable, surpluses: Surpluses) -> Bool {
  surpluses.any((owner, surplus) => {
    surplus > table.count_on(Shelf { owner, has_history: false })
      and table.count_on(Shelf { owner, has_history: true }) > 0
  })
}

// Counts the moves that could start now if every history had room and every server had answered.
fn count_due(table: BucketTable, surpluses: Surpluses) -> Int {
  var due = 0
  for owner, surplus in surpluses {
    free = [false, true].sum(has_history => table.count_on(Shelf { owner, has_history }))
    if surplus > 0 { due += min(surplus, free) }
  }

  due
}
