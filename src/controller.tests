// Two servers with two buckets each, and two balancers.
fn small_controller() -> Controller { Controller([1, 1], 4, 1, 2, 100ms) }

// Ticks, and has each server that's asked reply at once.
fn Controller.tick_and_answer(edit self, now: Duration, is_done: Bool) -> List<Order> {
  orders = @tick(now)
  for order in orders {
    if order is :call(called, round) { @hear_present(called, round) }
    :ask(server, routes) = order else continue
    @hear_server(
      server,
      routes.map(((id, route)) => (id, Answer { version: route.version, is_done })),
    )
  }

  orders
}

test "a controller with nothing to do sends nothing" {
  var controller = small_controller()
  expect controller.tick(0s).is_empty() and controller.is_settled()
}

test "an offer is repeated until it's confirmed, and only then do the balancers hear of it" {
  var controller = small_controller()
  controller.weigh(1, 3)
  moved = Route { version: 1, owner: 1, earlier: [0] }
  expect controller.tick_and_answer(0s, false) == [:call(1, 1)]
  expect controller.tick(200ms) == [:ask(0, [(0, moved)])]
  expect controller.tick_and_answer(1s, false) == [:ask(0, [(0, moved)])]

  update = Update { version: 1, routes: [(0, moved)] }
  expect controller.tick(2s) == [:update(0, update), :update(1, update), :ask(0, [(0, moved)])]
  controller.hear_balancer(0, 1)
  controller.hear_balancer(0, 0)
  expect controller.tick(3s) == [:update(1, update), :ask(0, [(0, moved)])]
}

test "a drained server waits for its connections, every balancer and the packets on their way" {
  var controller = small_controller()
  controller.drain(0)
  for second in 0..10 {
    expect not controller.tick_and_answer(1s * second, false).has(:release(0))
    for balancer in 0..2 { controller.hear_balancer(balancer, controller.version) }
  }

  for second in 10..20 {
    expect not controller.tick_and_answer(1s * second, true).has(:release(0))
    controller.hear_balancer(0, controller.version)
  }

  controller.hear_balancer(1, controller.version)
  expect controller.tick(20s).is_empty()
  expect controller.tick(20400ms).is_empty() and not controller.is_settled()
  expect controller.tick(20401ms) == [:release(0)]
  expect controller.is_settled() and controller.owned() == [0, 4]
}

test "the wait for packets on their way doesn't grow with the cluster" {
  var controller = Controller(List.filled(1000, Weight(1)), 1000, 1, 1, 100ms)
  controller.drain(0)
  for second in 0..5 {
    _ = controller.tick_and_answer(1s * second, true)
    controller.hear_balancer(0, controller.version)
  }

  expect controller.servers[0] == :released
}

test "a move goes on when either of its servers crashes" {
  var controller = small_controller()
  controller.weigh(2, 2)
  _ = controller.tick_and_answer(0s, false)
  _ = controller.tick(200ms)
  expect controller.buckets[0].offer is some(next) and next.owner == 2
  crashed = each(0, 2)
  controller.note_crash(crashed)
  for second in 1..4 { _ = controller.tick_and_answer(1s * second, false) }
  expect controller.owned() == if crashed == 0 { [0, 1, 3] } else { [2, 2, 0] }
  expect controller.buckets.all(bucket => not bucket.route.names(crashed))
}

fn Controller.offers(self) -> Int { @buckets.count(bucket => bucket.offer is not none) }

test "a slow answer starts the moves that were possible when it was asked for, and no more" {
  var controller = Controller([3, 1], 8, 1, 1, 100ms)
  controller.weigh(1, 3)
  expect controller.tick(0s) == [:call(1, 1)]
  controller.drain(0)
  expect controller.tick(1s) == [:call(1, 2)]

  controller.hear_present(1, 1)
  _ = controller.tick(2s)
  expect controller.offers() == 2
  controller.hear_present(1, 2)
  _ = controller.tick(3s)
  expect controller.offers() == 6
}

test "an answer doesn't count for a move that was called off and is wanted again" {
  var controller = small_controller()
  controller.weigh(1, 3)
  _ = controller.tick_and_answer(0s, false)
  controller.weigh(1, 1)
  controller.weigh(1, 3)
  expect controller.tick(1s) == [:call(1, 2)]
}

test "an answer doesn't count for a bucket whose owner had none to spare at the time" {
  var controller = Controller([2, 1, 1], 4, 1, 1, 100ms)
  controller.weigh(0, 1)
  controller.weigh(2, 2)
  expect controller.targets == [1, 1, 2]
  _ = controller.tick_and_answer(0s, false)
  controller.weigh(0, 2)
  controller.drain(1)
  expect controller.targets == [2, 0, 2]
  expect controller.tick(1s) == [:call(2, 2)]
}

test "an answer that's still on its way when a history gains room doesn't count" {
  var controller = Controller([1], 1, 1, 1, 100ms)
  controller.weigh(1, 2)
  for second in 0..2 { _ = controller.tick_and_answer(1s * second, false) }
  controller.weigh(2, 3)
  expect controller.tick(2s).has(:call(2, 3)) and controller.held_back == 1

  controller.hear_server(0, [(0, Answer { version: 1, is_done: true })])
  expect controller.tick(3s).has(:call(2, 4)) and controller.held_back == 0
  controller.hear_present(2, 3)
  _ = controller.tick(4s)
  expect controller.offers() == 0
  controller.hear_present(2, 4)
  _ = controller.tick(5s)
  expect controller.offers() == 1
}

test "weights that keep changing don't hold up the moves that all of them call for" {
  var controller = Controller([1], 8, 1, 1, 100ms)
  for second in 0..2 {
    controller.weigh(1, 3)
    controller.weigh(1, 1)
    _ = controller.tick_and_answer(1s * second, false)
  }

  expect controller.owned() == [4, 4]
}
