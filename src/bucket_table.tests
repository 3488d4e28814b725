import ./bucket { Answer }

type SmallId = Int where 0 <= it < 4
type Step = move(to: SmallId) | answer(from: SmallId, is_done: Bool) | crash(SmallId)

const targets = [1, 1, 1, 1]

// Each of four servers starts with one bucket, and each step is for one of those.
fn after(steps: [(SmallId, Step)]) -> BucketTable {
  var table = BucketTable(targets, 2)
  for (id, step) in steps {
    var bucket = table.buckets[id]
    match step {
      :move(to) => _ = bucket.start_move(to)
      :answer(from, is_done) =>
        bucket.hear(from, Answer { version: bucket.planned().version, is_done })
      :crash(server) => bucket.give_up_on(server)
    }

    table.put(id, bucket)
    if id == 0 { table.publish(targets) }
  }

  table
}

test "the questions are those that a look at every bucket gives" (steps: List<(SmallId, Step)>) {
  table = after(steps)
  var expected = Map<ServerId, List<(BucketId, Route)>>()
  for id, bucket in table.buckets {
    for server in bucket.awaited() {
      expected.get_or_insert(server, []).push((id, bucket.planned()))
    }
  }

  expect table.awaited_servers() == expected.keys()
  for server, questions in expected { expect table.questions_for(server) == questions }
}

test "the counts are those that a look at every bucket gives" (steps: List<(SmallId, Step)>) {
  table = after(steps)
  owned = List.filled_by(4, server => table.buckets.count(bucket => bucket.route.owner == server))
  for server, count in owned {
    planned = table.buckets.count(bucket => bucket.planned().owner == server)
    expect table.owned_by(server) == count and table.planned_for(server) == planned
    expect table.uneven.has(server) or (count == 1 and planned == 1)
  }

  expect table.is_balanced(targets) == owned.all(count => count == 1)
}

test "the buckets that involve or name a server are all found" (steps: List<(SmallId, Step)>) {
  table = after(steps)
  for server in 0..4 {
    ids = [0, 1, 2, 3].filter(id => table.buckets[id].involved().has(server))
    expect table.involving(Set.of([server])).keys().sorted().map(id => Int(id)) == ids
    expect table.names(server) == table.buckets.any(bucket => bucket.planned().names(server))
  }

  expect table.buckets.map(bucket => bucket.planned().version).max() == table.newest_version
}

test "an update has the routes that have changed since its balancer's version" (
  steps: List<(SmallId, Step)>,
  later: List<(SmallId, Step)>,
) {
  // A step for bucket 0 publishes the table.
  first = steps + [(0, :crash(0))]
  before = after(first)
  var table = after(first + later)
  table.publish(targets)
  var routes = before.buckets.map(bucket => bucket.route)
  for (id, route) in table.update_since(before.version).routes { routes[id] = route }
  expect routes == table.buckets.map(bucket => bucket.route)
  expect table.update_since(table.version).routes.is_empty()
}
