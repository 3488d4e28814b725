// Chooses which buckets to move, so that each server comes to own its target. It only proposes
// moves, and each bucket's own rules decide whether one is safe.
//
// A server's *surplus* is how far it will be above its target when the moves that have begun are
// confirmed. It's negative if the server is short. Its *steady surplus* is the part of that on
// which all of its targets since some round of calls agree. An answer only counts for that part.
import ./bucket { Bucket }
import ./bucket_table { BucketTable, Shelf, count_planned }
import ./roll_call { RollCall, Round }
import ./route { BucketId, Route, ServerId }
import ./shares { target_of }

// The best moves come first, since each earlier owner on a route costs some packets a detour.
type Preference = back_to_earlier_owner | without_history | any_that_fits

pub data Move { bucket: BucketId, from: ServerId, to: ServerId }

// A server that's left out is just at its target. Those that are short come in order of their
// numbers.
pub type Surpluses = Map<ServerId, Int>

pub data Waiting {
  held_back: Int,         // Moves that a full history would hold back even if everyone answered.
  short: List<ServerId>,  // The servers that are still to be given buckets.
}

// Starts every planned move that can start now. Buckets only go from servers that have too many to
// servers that have too few and have answered. A crashed server's are left to ./failover.
pub fn start_moves(
  edit table: BucketTable,
  targets: [Int],
  crashed: Set<ServerId>,
  roll_call: RollCall,
) -> Waiting {
  proved require can_plan(table.buckets, targets, crashed, roll_call)

  claim has_only_offered(old table.buckets, table.buckets, targets, crashed, roll_call)

  // Planning takes time by the buckets that are to move, and a wait may have many ticks. So it's
  // skipped if no move could begin, and none could be held back.
  surpluses = find_surpluses(table, targets)
  short = short_of(surpluses)
  has_answer = short.any(server => {
    steady_surplus(server, roll_call.last_answer(server), table, targets, roll_call) < 0
  })

  if not has_answer and not may_hold_back(table, surpluses) {
    return Waiting { held_back: 0, short }
  }

  moves = plan(table, surpluses, crashed)
  held_back = count_due(table, surpluses) - moves.size
  start_ready(moves, edit table, targets, crashed, roll_call)

  // A bucket isn't kept for a silent server if one that has answered could take it.
  others = choose_answered(table, targets, crashed, roll_call)
  start_ready(others, edit table, targets, crashed, roll_call)
  Waiting { held_back, short: short_of(find_surpluses(table, targets)) }
}

// Returns the moves as they would be if every server had answered.
pub fn plan(table: BucketTable, surpluses: Surpluses, crashed: Set<ServerId>) -> List<Move> {
  choose(table, surpluses, short_of(surpluses), (move, _) => {
    crashed.has(move.from) or table.buckets[move.bucket].has_room(move.to)
  })
}

spec fn can_plan(
  buckets: [Bucket],
  targets: [Int],
  crashed: Set<ServerId>,
  roll_call: RollCall,
) -> Bool {
  roll_call.recalls_routes(buckets)
    and roll_call.recalls_targets(targets)
    and every server in crashed { target_of(targets, server) == 0 }
}

// All that has happened to the buckets is that some were offered to servers that may have them.
pub spec fn has_only_offered(
  before: [Bucket],
  after: [Bucket],
  targets: [Int],
  crashed: Set<ServerId>,
  roll_call: RollCall,
) -> Bool {
  keeps_routes(before, after)
    and forgets_only(crashed, before, after)
    and names_only_wanted(targets, before, after)
    and roll_call.recalls_routes(after)
    and if all_skip(crashed, before) { all_skip(crashed, after) }
}

spec fn forgets_only(crashed: Set<ServerId>, before: [Bucket], after: [Bucket]) -> Bool {
  before.size == after.size and every id, bucket in after {
    every server: ServerId {
      crashed.has(server) or not bucket.has_forgotten(server, before[id])
    }
  }
}

spec fn keeps_routes(before: [Bucket], after: [Bucket]) -> Bool {
  before.size == after.size and every id, bucket in after { bucket.route == before[id].route }
}

spec fn all_skip(crashed: Set<ServerId>, buckets: [Bucket]) -> Bool {
  every bucket in buckets { bucket.skips(crashed) }
}

// No route comes to name a server that is to have no buckets.
spec fn names_only_wanted(targets: [Int], before: [Bucket], after: [Bucket]) -> Bool {
  before.size == after.size and every id, bucket in after {
    every server, target in targets {
      if bucket.planned().names(server) { target > 0 or before[id].planned().names(server) }
    }
  }
}

pub fn find_surpluses(table: BucketTable, targets: [Int]) -> Surpluses {
  var surpluses = Surpluses()
  for server in table.uneven.keys().sorted() {
    surplus = table.planned_for(server) - targets[server]
    if surplus != 0 { surpluses[server] = surplus }
  }

  surpluses
}

// Starts those of the moves that needn't wait. Every planned move goes through here, however it was
// chosen.
fn start_ready(
  moves: [Move],
  edit table: BucketTable,
  targets: [Int],
  crashed: Set<ServerId>,
  roll_call: RollCall,
) {
  proved require is_plan(moves, table.buckets)
  proved require can_plan(table.buckets, targets, crashed, roll_call)

  claim has_only_offered(old table.buckets, table.buckets, targets, crashed, roll_call)

  for at, move in moves {
    invariant every later in at..moves.size {
      table.buckets[moves[later].bucket] == (old table.buckets)[moves[later].bucket]
    }

    invariant has_only_offered(old table.buckets, table.buckets, targets, crashed, roll_call)

    if not crashed.has(move.from) and is_answered(move, table, targets, roll_call) {
      start_planned(move, edit table, roll_call)
    }
  }
}

// Each move takes a different bucket from its owner, and none of them is on offer.
spec fn is_plan(moves: [Move], buckets: [Bucket]) -> Bool {
  moves.all_distinct(move => move.bucket) and every move in moves {
    move.bucket < buckets.size
      and buckets[move.bucket].route.owner == move.from
      and buckets[move.bucket].offer is none
  }
}

fn start_planned(move: Move, edit table: BucketTable, roll_call: RollCall) {
  proved require is_possible_since_answer(move, table.buckets, roll_call)

  var bucket = table.buckets[move.bucket]
  if not bucket.start_move(move.to) { panic("a move is only chosen if it fits") }
  table.put(move.bucket, bucket)
}

// The new owner has answered a call. Ever since that went out, the bucket has been just as it is
// now, and every set of targets has called for this move, on top of the moves already begun.
spec fn is_possible_since_answer(move: Move, buckets: [Bucket], roll_call: RollCall) -> Bool {
  answered = roll_call.last_answer(move.to)
  answered >= 1 and every scene in roll_call.scenes {
    if scene.round >= answered {
      scene.buckets.get(move.bucket) == buckets.get(move.bucket)
        and count_planned(buckets, move.from) > target_of(scene.targets, move.from)
        and count_planned(buckets, move.to) < target_of(scene.targets, move.to)
    }
  }
}

// Says whether a move that's possible now has been so ever since the last call that its new owner
// answered.
fn is_answered(move: Move, table: BucketTable, targets: [Int], roll_call: RollCall) -> Bool {
  proved require roll_call.recalls_routes(table.buckets) and roll_call.recalls_targets(targets)
  proved require is_plan([move], table.buckets)

  claim if result { is_possible_since_answer(move, table.buckets, roll_call) }
  claim if result { target_of(targets, move.to) > 0 }

  round = roll_call.last_answer(move.to)
  roll_call.has_kept_route(table.buckets, move.bucket, round)
    and steady_surplus(move.from, round, table, targets, roll_call) > 0
    and steady_surplus(move.to, round, table, targets, roll_call) < 0
}

fn steady_surplus(
  server: ServerId,
  since: Round,
  table: BucketTable,
  targets: [Int],
  roll_call: RollCall,
) -> Int {
  planned = table.planned_for(server)
  had = roll_call.targets_since(since, server, targets[server])
  planned - planned.clamp(had.lowest, had.highest)
}

fn choose_answered(
  table: BucketTable,
  targets: [Int],
  crashed: Set<ServerId>,
  roll_call: RollCall,
) -> List<Move> {
  surpluses = find_surpluses(table, targets)

  // A server only counts as short of the buckets that it has answered for.
  var steady = Map.of(short_of(surpluses), server => {
    (server, steady_surplus(server, roll_call.last_answer(server), table, targets, roll_call))
  })

  // A bucket that's too recent for the newest answer is too recent for the others, and so is a
  // surplus.
  short = short_of(steady).sorted_by(server => roll_call.last_answer(server))
  newest = roll_call.last_answer(short.last() else return [])
  for server, surplus in surpluses {
    if surplus > 0 and not crashed.has(server) {
      steady[server] = steady_surplus(server, newest, table, targets, roll_call)
    }
  }

  choose(table, steady, short, (move, taken) => {
    round = roll_call.last_answer(move.to)
    table.buckets[move.bucket].has_room(move.to)
      and roll_call.has_kept_route(table.buckets, move.bucket, round)
      and steady_surplus(move.from, round, table, targets, roll_call) > taken
  })
}

// Takes the buckets of each preference in order, and fills the last of the short servers first.
// `is_allowed` is given a move, and how many of the moves before it have the same old owner. A
// bucket with no history isn't tried again, so if one can't go to a server, it mustn't be allowed
// to go to any that's before that in `short`.
pub fn choose(
  table: BucketTable,
  surpluses: Surpluses,
  take short: List<ServerId>,
  is_allowed: fn(Move, Int) -> Bool,
) -> List<Move> {
  claim is_plan(result, table.buckets)

  var moves = List<Move>(), chosen = Set<BucketId>(), left = copy surpluses
  for preference in Preference.all {
    invariant is_plan(moves, table.buckets) and every move in moves { chosen.has(move.bucket) }

    // This has the next bucket of each server that still has some to spare.
    has_history = preference is not :without_history
    var heads = Heap<BucketId>()
    for owner, surplus in left {
      if surplus > 0 { add_next(edit heads, table, Shelf { owner, has_history }, 0) }
    }

    while heads.pop((a, b) => a < b) is some(id) {
      fallback = short.last() else return moves
      bucket = table.buckets[id]
      if bucket.offer is not none { panic("a bucket that's on offer is on no shelf") }
      from = bucket.route.owner
      taken = spare_of(surpluses, from) - spare_of(left, from)
      found = destination(bucket.route, preference, fallback, to => {
        spare_of(left, to) < 0 and is_allowed(Move { bucket: id, from, to }, taken)
      })

      if found is some(to) and not chosen.has(id) {
        moves.push(Move { bucket: id, from, to })
        chosen.add(id)
        left.get_or_insert(from, 0) -= 1
        left.get_or_insert(to, 0) += 1
        while short.last() is some(last) and spare_of(left, last) == 0 { _ = short.pop() }
      }

      if spare_of(left, from) > 0 {
        add_next(edit heads, table, Shelf { owner: from, has_history }, id + 1)
      }
    }
  }

  moves
}

fn add_next(edit heads: Heap<BucketId>, table: BucketTable, shelf: Shelf, first: BucketId) {
  if table.next_on(shelf, first) is some(id) { heads.push(id, (a, b) => a < b) }
}

fn destination(
  route: Route,
  preference: Preference,
  fallback: ServerId,
  can_take: fn(ServerId) -> Bool,
) -> ServerId? {
  match preference {
    :back_to_earlier_owner => route.earlier.first_where(server => can_take(server))
    :without_history | :any_that_fits => if can_take(fallback) { fallback } else { none }
  }
}

fn spare_of(surpluses: Surpluses, server: ServerId) -> Int { surpluses.get(server) else 0 }

pub fn short_of(surpluses: Surpluses) -> List<ServerId> {
  surpluses.filter_map((server, surplus) => if surplus < 0 { server } else { none })
}

// A history can only be in the way if a server has too few buckets without one.
fn may_hold_back(table: BucketTable, surpluses: Surpluses) -> Bool {
  surpluses.any((owner, surplus) => {
    surplus > table.count_on(Shelf { owner, has_history: false })
      and table.count_on(Shelf { owner, has_history: true }) > 0
  })
}

// Counts the moves that could start now if every history had room and every server had answered.
fn count_due(table: BucketTable, surpluses: Surpluses) -> Int {
  var due = 0
  for owner, surplus in surpluses {
    free = [false, true].sum(has_history => table.count_on(Shelf { owner, has_history }))
    if surplus > 0 { due += min(surplus, free) }
  }

  due
}
