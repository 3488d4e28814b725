// Two servers with two buckets each, and two balancers.
fn small_controller() -> Controller { Controller([1, 1], 4, 1, 2, 100ms) }

// Ticks, and has each server that's asked reply at once.
fn Controller.tick_and_answer(edit self, now: Duration, is_done: Bool) -> List<Order> {
  orders = @tick(now)
  for order in orders {
    :ask(server, routes) = order else continue
    @hear_server(
      server,
      routes.map(((id, route)) => (id, Answer { version: route.version, is_done })),
    )
  }

  orders
}

test "a controller with nothing to do sends nothing" {
  var controller = small_controller()
  expect controller.tick(0s).is_empty() and controller.is_settled()
}

test "an offer is repeated until it's confirmed, and only then do the balancers hear of it" {
  var controller = small_controller()
  controller.weigh(1, 3)
  moved = Route { version: 1, owner: 1, earlier: [0] }
  expect controller.tick(0s) == [:ask(0, [(0, moved)])]
  expect controller.tick_and_answer(1s, false) == [:ask(0, [(0, moved)])]

  update = Update { version: 1, routes: [(0, moved)] }
  expect controller.tick(2s) == [:update(0, update), :update(1, update), :ask(0, [(0, moved)])]
  controller.hear_balancer(0, 1)
  controller.hear_balancer(0, 0)
  expect controller.tick(3s) == [:update(1, update), :ask(0, [(0, moved)])]
}

test "a drained server waits for its connections, every balancer and the packets on their way" {
  var controller = small_controller()
  controller.drain(0)
  for second in 0..10 {
    expect not controller.tick_and_answer(1s * second, false).has(:release(0))
    for balancer in 0..2 { controller.hear_balancer(balancer, controller.version) }
  }

  for second in 10..20 {
    expect not controller.tick_and_answer(1s * second, true).has(:release(0))
    controller.hear_balancer(0, controller.version)
  }

  controller.hear_balancer(1, controller.version)
  expect controller.tick(20s).is_empty()
  expect controller.tick(20400ms).is_empty() and not controller.is_settled()
  expect controller.tick(20401ms) == [:release(0)]
  expect controller.is_settled() and controller.owned() == [0, 4]
}

test "the wait for packets on their way doesn't grow with the cluster" {
  var controller = Controller(List.filled(1000, Weight(1)), 1000, 1, 1, 100ms)
  controller.drain(0)
  for second in 0..4 {
    _ = controller.tick_and_answer(1s * second, true)
    controller.hear_balancer(0, controller.version)
  }

  expect controller.servers[0] == :released
}

test "a move goes on when either of its servers crashes" {
  var controller = small_controller()
  controller.weigh(2, 2)
  _ = controller.tick(0s)
  crashed = each(0, 2)
  controller.note_crash(crashed)
  for second in 1..4 { _ = controller.tick_and_answer(1s * second, false) }
  expect controller.owned() == if crashed == 0 { [0, 1, 3] } else { [2, 2, 0] }
  expect controller.buckets.all(bucket => not bucket.route.names(crashed))
}
