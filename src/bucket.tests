// Moves the bucket while its owner still has connections.
fn Bucket.move_busy(edit self, to: ServerId) {
  expect @start_move(to)
  @hear(@route.owner, Answer { version: @planned().version, is_done: false })
}

test "a move is only published when the owner confirms it" {
  var bucket = Bucket(0, 2)
  expect bucket.start_move(1)
  expect bucket.awaited() == [0]
  expect not bucket.start_move(2)

  bucket.hear(0, Answer { version: 0, is_done: false })
  bucket.hear(1, Answer { version: 1, is_done: false })
  expect bucket.route == Route { owner: 0 }

  bucket.hear(0, Answer { version: 1, is_done: false })
  expect bucket.route == Route { version: 1, owner: 1, earlier: [0] }
}

test "an owner with no connections is forgotten at once" {
  var bucket = Bucket(0, 2)
  expect bucket.start_move(1)
  bucket.hear(0, Answer { version: 1, is_done: true })
  expect bucket.route == Route { version: 2, owner: 1 }
  expect bucket.awaited().is_empty()
}

test "a full history holds a move back until an earlier owner is done" {
  var bucket = Bucket(0, 2)
  bucket.move_busy(1)
  bucket.move_busy(2)
  expect bucket.awaited() == [1, 0]
  expect not bucket.start_move(3)

  bucket.hear(1, Answer { version: 3, is_done: true })
  bucket.move_busy(3)
  expect bucket.route == Route { version: 6, owner: 3, earlier: [2, 0] }
}

test "a bucket can go back to an earlier owner, whose old answers then count for nothing" {
  var bucket = Bucket(0, 1)
  bucket.move_busy(1)
  late = Answer { version: 1, is_done: true }
  bucket.move_busy(0)
  bucket.move_busy(1)
  bucket.hear(0, late)
  expect bucket.route == Route { version: 5, owner: 1, earlier: [0] }
}

test "a crash doesn't leave an offer waiting" {
  var bucket = Bucket(0, 1)
  expect bucket.start_move(1)
  bucket.give_up_on(0)
  expect bucket.offer is none and bucket.route == Route { version: 2, owner: 1 }
}

test "a crashed earlier owner is dropped from an offer too, which stays the newer route" {
  var bucket = Bucket(0, 2)
  bucket.move_busy(1)
  expect bucket.start_move(2)
  expect bucket.revised_offer() is none
  bucket.give_up_on(0)
  expect bucket.revised_offer() == bucket.offer
  expect bucket.route == Route { version: 2, owner: 1 }
  expect bucket.offer == Route { version: 4, owner: 2, earlier: [1] }

  // The owner may have heard the first offer, so it has to confirm the one that replaces it.
  bucket.hear(1, Answer { version: 3, is_done: true })
  expect bucket.route == Route { version: 2, owner: 1 }
  bucket.hear(1, Answer { version: 4, is_done: true })
  expect bucket.route == Route { version: 5, owner: 2 }
}

test "a move to a server that crashes is called off, which the owner has to confirm" {
  var bucket = Bucket(0, 2)
  bucket.move_busy(1)
  expect bucket.start_move(2)
  bucket.give_up_on(2)
  expect bucket.offer == Route { version: 4, owner: 1, earlier: [0] } and bucket.awaited() == [1]

  bucket.hear(1, Answer { version: 3, is_done: true })
  expect bucket.route == Route { version: 1, owner: 1, earlier: [0] }
  bucket.hear(1, Answer { version: 4, is_done: false })
  expect bucket.route == Route { version: 4, owner: 1, earlier: [0] } and bucket.offer is none
}

test "a crashed owner is replaced even if the history is full" {
  var bucket = Bucket(0, 1)
  bucket.move_busy(1)
  bucket.fail_over(2)
  expect bucket.route == Route { version: 2, owner: 2, earlier: [0] }
}
