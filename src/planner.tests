import ./bucket { Answer }

// A bucket with room for one earlier owner, which has had these owners. All are still busy.
fn owned_by(owners: [ServerId]) -> Bucket {
  var bucket = Bucket(owners[0], 1)
  for owner in owners[1..] {
    expect bucket.start_move(owner)
    bucket.hear(bucket.route.owner, Answer { version: bucket.planned().version, is_done: false })
  }

  bucket
}

fn planned_owners(buckets: [Bucket]) -> List<ServerId> {
  buckets.map(bucket => bucket.planned().owner)
}

// Starts the moves once these servers have answered, and returns how many are held back.
fn start_answered(edit buckets: List<Bucket>, targets: [Int], answering: [ServerId]) -> Int {
  var roll_call = RollCall(buckets)
  round = roll_call.call()
  for server in answering { roll_call.hear(server, round) }
  var table = BucketTable(buckets)
  waiting = start_moves(edit table, targets, Set(), roll_call)
  buckets = table.buckets
  waiting.held_back
}

type SmallId = Int where 0 <= it < 4

test "the targets are met with the fewest moves" (places: List<(SmallId, SmallId)>) {
  var buckets = places.map(((from, _)) => owned_by([from]))
  targets = List.filled_by(4, server => Int(places.count(((_, to)) => to == server)))
  expect start_answered(edit buckets, targets, [0, 1, 2, 3]) == 0

  for server, target in targets {
    had = places.count(((from, _)) => from == server)
    expect planned_owners(buckets).count(owner => owner == server) == target
    expect buckets.count(bucket => bucket.route.owner == server and bucket.offer is not none)
      == max(had - target, 0)
  }
}

test "a full bucket waits, and the others move in its place" {
  var buckets: List<Bucket> = [owned_by([0, 1]), owned_by([1]), owned_by([0, 1])]
  expect start_answered(edit buckets, [0, 1, 2], [2]) == 1
  expect planned_owners(buckets) == [1, 2, 1]
}

test "a bucket goes back to an earlier owner if it can" {
  var buckets: List<Bucket> = [owned_by([1]), owned_by([0, 1])]
  expect start_answered(edit buckets, [1, 1], [0]) == 0
  expect planned_owners(buckets) == [1, 0]
}

test "a crashed server's bucket is no planned move, and its full history holds nothing back" {
  var table = BucketTable([owned_by([0, 1])]), roll_call = RollCall(table.buckets)
  roll_call.hear(2, roll_call.call())
  expect start_moves(edit table, [0, 0, 1], Set.of([1]), roll_call)
    == Waiting { held_back: 0, short: [2] }
  expect table.buckets == [owned_by([0, 1])]
}

test "the only bucket with room goes to whichever server answers" {
  var buckets: List<Bucket> = [owned_by([0, 1]), owned_by([1])]
  answering = each(2, 3)
  expect start_answered(edit buckets, [0, 0, 1, 1], [answering]) == 1
  expect planned_owners(buckets) == [1, answering]
}

test "a bucket waits to go back to a silent server, if the one that answers has another" {
  var buckets: List<Bucket> = [owned_by([0, 1]), owned_by([1])]
  expect start_answered(edit buckets, [1, 0, 1], [2]) == 0
  expect planned_owners(buckets) == [1, 2]
}

test "silence stops the moves to a server, but no others, and isn't counted as a full history" (
  places: List<(SmallId, SmallId, SmallId)>,
  answering: List<SmallId>,
) {
  before = places.map(((first, owner, _)) => {
    if first == owner { owned_by([owner]) } else { owned_by([first, owner]) }
  })

  targets = List.filled_by(4, server => Int(places.count(((_, _, to)) => to == server)))
  var buckets = copy before, if_all_answered = copy before
  expect start_answered(edit buckets, targets, answering.map(server => ServerId(server)))
    == start_answered(edit if_all_answered, targets, [0, 1, 2, 3])

  surplus = List.filled_by(4, server => {
    planned_owners(buckets).count(owner => owner == server) - targets[server]
  })

  for bucket in buckets {
    if bucket.offer is some(next) {
      expect answering.any(server => server == next.owner)
      expect surplus[bucket.route.owner] >= 0 and surplus[next.owner] <= 0
    } else if surplus[bucket.route.owner] > 0 {
      expect not answering.any(server => surplus[server] < 0 and bucket.has_room(server))
    }
  }
}
