import ./bucket { Answer }
import ./chooser { Preference }
import ./route { BucketId }

// A bucket with room for one earlier owner, which has had these owners. All are still busy.
fn bucket_of(owners: [ServerId]) -> Bucket {
  var bucket = Bucket(owners[0], 1)
  for owner in owners[1..] {
    expect bucket.start_move(owner)
    bucket.hear(bucket.route.owner, Answer { version: bucket.planned().version, is_done: false })
  }

  bucket
}

fn planned_owners(buckets: [Bucket]) -> List<ServerId> {
  buckets.map(bucket => bucket.planned().owner)
}

// The servers may have any targets.
fn table_of(buckets: [Bucket], servers: Int) -> BucketTable {
  var table = BucketTable([buckets.size], 1)
  for id, bucket in buckets { table.put(id, bucket) }
  for server in 0..servers { table.note_new_target(server) }
  table
}

// Starts the moves once these servers have answered, and returns how many are held back.
fn start_answered(edit buckets: List<Bucket>, targets: [Int], answering: [ServerId]) -> Int {
  var roll_call = RollCall(buckets)
  round = roll_call.call()
  for server in answering { roll_call.hear(server, round) }
  var table = table_of(buckets, targets.size)
  waiting = start_moves(edit table, targets, Set(), roll_call)
  buckets = table.buckets
  waiting.held_back
}

type SmallId = Int where 0 <= it < 4

test "the targets are met with the fewest moves" (places: List<(SmallId, SmallId)>) {
  var buckets = places.map(((from, _)) => bucket_of([from]))
  targets = List.filled_by(4, server => Int(places.count(((_, to)) => to == server)))
  expect start_answered(edit buckets, targets, [0, 1, 2, 3]) == 0

  for server, target in targets {
    had = places.count(((from, _)) => from == server)
    expect planned_owners(buckets).count(owner => owner == server) == target
    expect buckets.count(bucket => bucket.route.owner == server and bucket.offer is not none)
      == max(had - target, 0)
  }
}

test "a full bucket waits, and the others move in its place" {
  var buckets: List<Bucket> = [bucket_of([0, 1]), bucket_of([1]), bucket_of([0, 1])]
  expect start_answered(edit buckets, [0, 1, 2], [2]) == 1
  expect planned_owners(buckets) == [1, 2, 1]
}

test "a bucket goes back to an earlier owner if it can" {
  var buckets: List<Bucket> = [bucket_of([1]), bucket_of([0, 1])]
  expect start_answered(edit buckets, [1, 1], [0]) == 0
  expect planned_owners(buckets) == [1, 0]
}

test "a crashed server's bucket is no planned move, and its full history holds nothing back" {
  var table = table_of([bucket_of([0, 1])], 3), roll_call = RollCall(table.buckets)
  roll_call.hear(2, roll_call.call())
  expect start_moves(edit table, [0, 0, 1], Set.of([1]), roll_call)
    == Waiting { held_back: 0, short: [2] }
  expect table.buckets == [bucket_of([0, 1])]
}

test "the only bucket with room goes to whichever server answers" {
  var buckets: List<Bucket> = [bucket_of([0, 1]), bucket_of([1])]
  answering = each(2, 3)
  expect start_answered(edit buckets, [0, 0, 1, 1], [answering]) == 1
  expect planned_owners(buckets) == [1, answering]
}

test "a bucket waits to go back to a silent server, if the one that answers has another" {
  var buckets: List<Bucket> = [bucket_of([0, 1]), bucket_of([1])]
  expect start_answered(edit buckets, [1, 0, 1], [2]) == 0
  expect planned_owners(buckets) == [1, 2]
}

test "silence stops the moves to a server, but no others, and isn't counted as a full history" (
  places: List<(SmallId, SmallId, SmallId)>,
  answering: List<SmallId>,
) {
  before = places.map(((first, owner, _)) => {
    if first == owner { bucket_of([owner]) } else { bucket_of([first, owner]) }
  })

  targets = List.filled_by(4, server => Int(places.count(((_, _, to)) => to == server)))
  var buckets = copy before, if_all_answered = copy before
  expect start_answered(edit buckets, targets, answering.map(server => ServerId(server)))
    == start_answered(edit if_all_answered, targets, [0, 1, 2, 3])

  surplus = List.filled_by(4, server => {
    planned_owners(buckets).count(owner => owner == server) - targets[server]
  })

  for bucket in buckets {
    if bucket.offer is some(next) {
      expect answering.any(server => server == next.owner)
      expect surplus[bucket.route.owner] >= 0 and surplus[next.owner] <= 0
    } else if surplus[bucket.route.owner] > 0 {
      expect not answering.any(server => surplus[server] < 0 and bucket.has_room(server))
    }
  }
}

test "a steady surplus is what lies beyond all of the server's targets since the round" {
  var roll_call = RollCall([])
  before = roll_call.call()
  for former in [5, 2] { roll_call.note_targets(Map.of_pairs([(0, former)])) }
  after = roll_call.call()

  // Server 0 has had targets of 5, 2 and 4, and owns from 0 to 7 buckets in these tables.
  tables = List.filled_by(8, owned => BucketTable([owned], 1))
  expect tables.map(table => steady_surplus(0, before, table, [4], roll_call))
    == [-2, -1, 0, 0, 0, 0, 1, 2]
  expect tables.map(table => steady_surplus(0, after, table, [4], roll_call))
    == [-4, -3, -2, -1, 0, 1, 2, 3]
}

// The rest compares the planner with a plain one, which looks at every bucket for each preference.

fn choose_plainly(
  buckets: [Bucket],
  take surplus: List<Int>,
  take short: List<ServerId>,
  is_allowed: fn(Move, Int) -> Bool,
) -> List<Move> {
  var moves = List<Move>()
  for preference in Preference.all {
    for id, bucket in buckets {
      fallback = short.last() else return moves
      from = bucket.route.owner
      if moves.any(move => move.bucket == id) or bucket.offer is not none { continue }
      options: List<ServerId> = match preference {
        :back_to_earlier_owner => bucket.route.earlier
        :without_history if not bucket.route.earlier.is_empty() => []
        :without_history | :any_that_fits => [fallback]
      }

      to = options.first_where(server => {
        surplus[from] > 0
          and surplus[server] < 0
          and is_allowed(Move { bucket: id, from, to: server }, surplus[from])
      }) else continue

      moves.push(Move { bucket: id, from, to })
      surplus[from] -= 1
      surplus[to] += 1
      short.retain(server => surplus[server] < 0)
    }
  }

  moves
}

// Returns the part of a surplus that has held by every target since that round.
fn steady_part(
  server: ServerId,
  target: Int,
  surplus: Int,
  round: Round,
  roll_call: RollCall,
) -> Int {
  had = roll_call.targets_since(round, server, target)
  owned = target + surplus
  if owned > had.highest { owned - had.highest } else { min(owned - had.lowest, 0) }
}

// Returns how many moves are held back.
fn start_plainly(edit buckets: [Bucket], targets: [Int], roll_call: RollCall) -> Int {
  servers = List.filled_by(targets.size, server => ServerId(server))
  var held_back = 0
  for is_second_try in [false, true] {
    var surplus = servers.map(server => {
      planned_owners(buckets).count(owner => owner == server) - targets[server]
    })

    var short = servers.filter(server => surplus[server] < 0)
    if is_second_try {
      for server in short {
        round = roll_call.last_answer(server)
        surplus[server] = steady_part(server, targets[server], surplus[server], round, roll_call)
      }

      short.retain(server => surplus[server] < 0)
      short.sort_by(server => roll_call.last_answer(server))
    }

    moves = choose_plainly(buckets, surplus, short, (move, spare) => {
      round = roll_call.last_answer(move.to)
      buckets[move.bucket].has_room(move.to)
        and (not is_second_try
          or (roll_call.has_kept_route(buckets, move.bucket, round)
            and steady_part(move.from, targets[move.from], spare, round, roll_call) > 0))
    })

    if not is_second_try {
      due = choose_plainly(buckets, surplus, short, (_, _) => true)
      held_back = due.size - moves.size
    }

    for move in moves {
      round = roll_call.last_answer(move.to)
      steady = [move.from, move.to].map(server => {
        spare = planned_owners(buckets).count(owner => owner == server) - targets[server]
        steady_part(server, targets[server], spare, round, roll_call)
      })

      if steady[0] > 0 and steady[1] < 0 and roll_call.has_kept_route(buckets, move.bucket, round) {
        expect buckets[move.bucket].start_move(move.to)
      }
    }
  }

  held_back
}

// The targets count the buckets' wishes. Each changes its wish between the two calls, and may be
// moved then too.
data Drawn { first: SmallId, owner: SmallId, wishes: [SmallId; 2], is_late: Bool, offer: SmallId? }
type Answered = Int where 0 <= it <= 2

test "the moves are just those of a plain planner" (places: List<Drawn>, answers: [Answered; 4]) {
  var buckets = List<Bucket>(), before = List<Bucket>()
  for place in places {
    before.push(bucket_of([place.first]))
    var bucket = if place.first == place.owner {
      bucket_of([place.owner])
    } else {
      bucket_of([place.first, place.owner])
    }

    if not place.is_late { before[before.size - 1] = bucket }
    if place.offer is some(to) and to == place.wishes[0] { _ = bucket.start_move(to) }
    buckets.push(bucket)
  }

  [earlier, targets] = [0, 1].map(at => {
    List.filled_by(4, server => Int(places.count(place => place.wishes[at] == server)))
  }) else panic("there are two")

  var roll_call = RollCall(before)
  _ = roll_call.call()
  roll_call.note_targets(Map.of([0, 1, 2, 3], server => (ServerId(server), earlier[server])))
  roll_call.note_routes(buckets, Set.of(List.filled_by(buckets.size, id => BucketId(id))))
  _ = roll_call.call()
  for server, round in answers { roll_call.hear(server, round) }

  var table = table_of(buckets, 4)
  waiting = start_moves(edit table, targets, Set(), roll_call)
  expect waiting.held_back == start_plainly(edit buckets, targets, roll_call)
  expect table.buckets == buckets
}
