import ./bucket { Answer }

// A bucket with room for one earlier owner, which has had these owners. All are still busy.
fn owned_by(owners: [ServerId]) -> Bucket {
  var bucket = Bucket(owners[0], 1)
  for owner in owners[1..] {
    expect bucket.start_move(owner)
    bucket.hear(bucket.route.owner, Answer { version: bucket.planned().version, is_done: false })
  }

  bucket
}

fn planned_owners(buckets: [Bucket]) -> List<ServerId> {
  buckets.map(bucket => bucket.planned().owner)
}

type SmallId = Int where 0 <= it < 4

test "the targets are met with the fewest moves" (places: List<(SmallId, SmallId)>) {
  var buckets = places.map(((from, _)) => owned_by([from]))
  targets = List.filled_by(4, server => Int(places.count(((_, to)) => to == server)))
  expect start_moves(edit buckets, targets, Set()) == 0

  for server, target in targets {
    had = places.count(((from, _)) => from == server)
    expect planned_owners(buckets).count(owner => owner == server) == target
    expect buckets.count(bucket => bucket.route.owner == server and bucket.offer is not none)
      == max(had - target, 0)
  }
}

test "a full bucket waits, and the others move in its place" {
  var buckets = [owned_by([0, 1]), owned_by([1]), owned_by([0, 1])]
  expect start_moves(edit buckets, [0, 1, 2], Set()) == 1
  expect planned_owners(buckets) == [1, 2, 1]
}

test "a bucket goes back to an earlier owner if it can" {
  var buckets = [owned_by([1]), owned_by([0, 1])]
  expect start_moves(edit buckets, [1, 1], Set()) == 0
  expect planned_owners(buckets) == [1, 0]
}

test "a crashed server's buckets move at once" {
  var buckets = [owned_by([0, 1])]
  expect start_moves(edit buckets, [0, 0, 1], Set.of([1])) == 0
  expect buckets[0].route == Route { version: 2, owner: 2, earlier: [0] }
}
