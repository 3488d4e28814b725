// Chooses buckets to move from the servers that have too many to those that have too few. It only
// proposes moves. ./planner and ./failover decide which of them can be made.
import ./bucket { Bucket }
import ./bucket_table { BucketTable, Shelf }
import ./roll_call { RollCall, Round }
import ./route { BucketId, Route, ServerId }

pub data Move { bucket: BucketId, from: ServerId, to: ServerId }

// How many buckets each server is to give up, or to be given if it's negative. One that's left out
// has neither. Those that are short come in order of their numbers.
pub type Surpluses = Map<ServerId, Int>

// The best moves come first, since each earlier owner on a route costs some packets a detour.
pub type Preference = back_to_earlier_owner | without_history | any_that_fits

// Each move takes a different bucket from its owner, and none of them is on offer.
pub spec fn is_plan(moves: [Move], buckets: [Bucket]) -> Bool {
  moves.all_distinct(move => move.bucket) and every move in moves {
    move.bucket < buckets.size
      and buckets[move.bucket].route.owner == move.from
      and buckets[move.bucket].offer is none
  }
}

// Returns the moves as they would be if every server had answered.
pub fn choose(table: BucketTable, surpluses: Surpluses, crashed: Set<ServerId>) -> List<Move> {
  claim is_plan(result, table.buckets)

  var draft = Draft { left: surpluses, short: short_of(surpluses) }
  draft.fill(table, (move, _) => fits(move, table, crashed))
  take draft.moves
}

// Returns moves to the servers that have answered. `round_needed` is given a bucket, and how many
// have been chosen from its owner so far. It returns the first round whose answers count for that.
pub fn choose_answered(
  table: BucketTable,
  surpluses: Surpluses,
  crashed: Set<ServerId>,
  roll_call: RollCall,
  round_needed: fn(BucketId, Int) -> Round,
) -> List<Move> {
  claim is_plan(result, table.buckets)

  // The newest answers are served first, so a bucket that's passed over is no use to the rest.
  short = short_of(surpluses).sorted_by(server => roll_call.last_answer(server))
  var draft = Draft { left: surpluses, short }
  draft.fill(table, (move, left) => {
    fits(move, table, crashed)
      and roll_call.last_answer(move.to) >= round_needed(move.bucket, surpluses[move.from] - left)
  })

  take draft.moves
}

pub fn short_of(surpluses: Surpluses) -> List<ServerId> {
  surpluses.filter_map((server, surplus) => if surplus < 0 { server } else { none })
}

// A crashed owner isn't kept in the history, so it needs no room there.
fn fits(move: Move, table: BucketTable, crashed: Set<ServerId>) -> Bool {
  table.buckets[move.bucket].has_room(move.to) or crashed.has(move.from)
}

data Draft {
  moves: List<Move> = [],
  chosen: Set<BucketId> = Set(),
  left: Surpluses,        // After those moves.
  short: List<ServerId>,  // The last is filled first.
}

spec fn Draft.is_sound(self, buckets: [Bucket]) -> Bool {
  is_plan(@moves, buckets) and every move in @moves { @chosen.has(move.bucket) }
}

// Takes the buckets of each preference in order of their numbers. `is_allowed` is given a move, and
// how many buckets its old owner has left to give up.
fn Draft.fill(edit self, table: BucketTable, is_allowed: fn(Move, Int) -> Bool) {
  proved require @is_sound(table.buckets)

  claim @is_sound(table.buckets)

  for preference in Preference.all {
    invariant @is_sound(table.buckets)

    var candidates = Candidates(table, @left, preference)
    while candidates.pop() is some(id) {
      invariant @is_sound(table.buckets)

      if @short.is_empty() { return }
      bucket = table.buckets[id]
      if bucket.offer is not none { panic("a bucket that's on offer is on no shelf") }
      from = bucket.route.owner
      left = @left_of(from)
      found = @destination(
        bucket.route,
        preference,
        to => is_allowed(Move { bucket: id, from, to }, left),
      )
      if found is some(to) and not @chosen.has(id) { @add(Move { bucket: id, from, to }) }
      if @left_of(from) > 0 { candidates.add_next(table, from, id + 1) }
    }
  }
}

fn Draft.destination(
  self,
  route: Route,
  preference: Preference,
  can_take: fn(ServerId) -> Bool,
) -> ServerId? {
  match preference {
    :back_to_earlier_owner => route.earlier.first_where(to => @left_of(to) < 0 and can_take(to))
    :without_history | :any_that_fits => if @short.last() is some(to) and can_take(to) {
      to
    } else {
      none
    }
  }
}

fn Draft.add(edit self, move: Move) {
  @moves.push(move)
  @chosen.add(move.bucket)
  @left.get_or_insert(move.from, 0) -= 1
  @left.get_or_insert(move.to, 0) += 1
  while @short.last() is some(last) and @left_of(last) == 0 { _ = @short.pop() }
}

fn Draft.left_of(self, server: ServerId) -> Int { @left.get(server) else 0 }

// The next bucket of each server that has some to give up, so that the others need no look.
data Candidates { has_history: Bool, heads: Heap<BucketId> = Heap() }

// A bucket with no history always fits, so it only comes up once.
fn Candidates.new(table: BucketTable, surpluses: Surpluses, preference: Preference) -> Candidates {
  var candidates = Candidates { has_history: preference is not :without_history }
  for owner, surplus in surpluses {
    if surplus > 0 { candidates.add_next(table, owner, 0) }
  }

  candidates
}

fn Candidates.add_next(edit self, table: BucketTable, owner: ServerId, first: BucketId) {
  shelf = Shelf { owner, has_history: @has_history }
  if table.next_on(shelf, first) is some(id) { @heads.push(id, (a, b) => a < b) }
}

fn Candidates.pop(edit self) -> BucketId? { @heads.pop((a, b) => a < b) }
