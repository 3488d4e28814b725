import ./rollout { Progress }
import ./route { Route }

// Two servers with two buckets each, and two balancers.
fn small_controller() -> Controller { Controller([1, 1], 4, 1, 2, 100ms) }

// Has an order's node reply to it. `is_done` is what a server says of each bucket that it's asked
// of.
fn Controller.hear_reply(edit self, order: Order, is_done: Bool) {
  match order {
    :tell(_) => {}
    :update(balancer) => @hear_balancer(balancer, @table.version)
    :call(server, round) => @hear_present(server, round)
    :ask(server) => {
      answers = @table.questions_for(server)
        .map(((id, route)) => { (id, Answer { version: route.version, is_done }) })

      @hear_server(server, answers)
    }
  }
}

// Which of a tick's messages get a reply. Only busy servers still have connections.
type Replies = everyone | busy_servers | idle_servers | calls_to(List<ServerId>)

// Ticks, and hears those replies at once.
fn Controller.tick_and_hear(edit self, now: Duration, replies: Replies) -> List<Order> {
  orders = @tick(now)
  for order in orders {
    gets_reply = match replies {
      :everyone => true
      :busy_servers | :idle_servers => order is not :update(_)
      :calls_to(servers) => order is :call(server, _) and servers.has(server)
    }

    if gets_reply { @hear_reply(order, replies is not :busy_servers) }
  }

  orders
}

test "a controller with nothing to do sends nothing" {
  var controller = small_controller()
  expect controller.tick(0s).is_empty() and controller.is_settled()
}

test "an offer is repeated until it's confirmed, and only then do the balancers hear of it" {
  var controller = small_controller()
  controller.weigh(1, 3)
  moved = Route { version: 1, owner: 1, earlier: [0] }
  expect controller.tick_and_hear(0s, :busy_servers) == [:call(1, 1)]
  expect controller.tick(200ms) == [:ask(0)] and controller.table.questions_for(0) == [(0, moved)]
  expect controller.tick(1s) == [:ask(0)] and controller.table.questions_for(0) == [(0, moved)]
  controller.hear_server(0, [(0, Answer { version: 1, is_done: false })])

  update = Update { version: 1, routes: [(0, moved)] }
  expect controller.tick(2s) == [:tell(:balanced), :update(0), :update(1), :ask(0)]
  expect controller.update_for(0) == update and controller.update_for(1) == update
  expect controller.table.questions_for(0) == [(0, moved)]
  controller.hear_balancer(0, 1)
  controller.hear_balancer(0, 0)
  expect controller.tick(3s) == [:update(1), :ask(0)]
  expect controller.update_for(1) == update and controller.table.questions_for(0) == [(0, moved)]
}

test "a drained server waits for its connections, every balancer and the packets on their way" {
  var controller = small_controller()
  controller.drain(0)
  for second in 0..10 {
    expect not controller.tick_and_hear(1s * second, :busy_servers).has(:tell(:can_leave(0)))
    for balancer in 0..2 { controller.hear_balancer(balancer, controller.table.version) }
  }

  for second in 10..20 {
    expect not controller.tick_and_hear(1s * second, :idle_servers).has(:tell(:can_leave(0)))
    controller.hear_balancer(0, controller.table.version)
  }

  controller.hear_balancer(1, controller.table.version)
  expect controller.tick(20s).is_empty()
  expect controller.tick(20400ms).is_empty() and not controller.is_settled()
  expect controller.tick(20401ms) == [:tell(:can_leave(0))]
  expect controller.is_settled() and controller.owned() == [0, 4]
}

test "the wait for packets on their way doesn't grow with the cluster" {
  var controller = Controller(List.filled(1000, Weight(1)), 1000, 1, 1, 100ms)
  controller.drain(0)
  for second in 0..5 { _ = controller.tick_and_hear(1s * second, :everyone) }

  expect controller.roster.standings[0] == :released
}

test "a move goes on when either of its servers crashes" {
  var controller = small_controller()
  controller.weigh(2, 2)
  _ = controller.tick_and_hear(0s, :busy_servers)
  _ = controller.tick(200ms)
  expect controller.table.buckets[0].offer is some(next) and next.owner == 2
  crashed = each(0, 2)
  controller.note_crash(crashed, 1s)
  for second in 1..4 { _ = controller.tick_and_hear(1s * second, :busy_servers) }
  expect controller.owned() == if crashed == 0 { [0, 1, 3] } else { [2, 2, 0] }
  expect controller.table.buckets.all(bucket => not bucket.route.names(crashed))
}

fn Controller.offers(self) -> Int { @table.buckets.count(bucket => bucket.offer is not none) }

test "a slow answer starts the moves that were possible when it was asked for, and no more" {
  var controller = Controller([3, 1], 8, 1, 1, 100ms)
  controller.weigh(1, 3)
  expect controller.tick(0s) == [:call(1, 1)]
  controller.drain(0)
  expect controller.tick(1s) == [:call(1, 2)]

  controller.hear_present(1, 1)
  _ = controller.tick(2s)
  expect controller.offers() == 2
  controller.hear_present(1, 2)
  _ = controller.tick(3s)
  expect controller.offers() == 6
}

test "an answer doesn't count for a move that was called off and is wanted again" {
  var controller = small_controller()
  controller.weigh(1, 3)
  _ = controller.tick_and_hear(0s, :busy_servers)
  controller.weigh(1, 1)
  controller.weigh(1, 3)
  expect controller.tick(1s) == [:call(1, 2)]
}

test "an answer doesn't count for a bucket whose owner had none to spare at the time" {
  var controller = Controller([2, 1, 1], 4, 1, 1, 100ms)
  controller.weigh(0, 1)
  controller.weigh(2, 2)
  expect controller.targets() == [1, 1, 2]
  _ = controller.tick_and_hear(0s, :busy_servers)
  controller.weigh(0, 2)
  controller.drain(1)
  expect controller.targets() == [2, 0, 2]
  expect controller.tick(1s) == [:call(2, 2)]
}

test "an answer that's still on its way when a history gains room doesn't count" {
  var controller = Controller([1], 1, 1, 1, 100ms)
  controller.weigh(1, 2)
  for second in 0..2 { _ = controller.tick_and_hear(1s * second, :busy_servers) }
  controller.weigh(2, 3)
  expect controller.tick(2s).has(:call(2, 3)) and controller.held_back == 1

  controller.hear_server(0, [(0, Answer { version: 1, is_done: true })])
  expect controller.tick(3s).has(:call(2, 4)) and controller.held_back == 0
  controller.hear_present(2, 3)
  _ = controller.tick(4s)
  expect controller.offers() == 0
  controller.hear_present(2, 4)
  _ = controller.tick(5s)
  expect controller.offers() == 1
}

test "weights that keep changing don't hold up the moves that all of them call for" {
  var controller = Controller([1], 8, 1, 1, 100ms)
  for second in 0..2 {
    controller.weigh(1, 3)
    controller.weigh(1, 1)
    _ = controller.tick_and_hear(1s * second, :busy_servers)
  }

  expect controller.owned() == [4, 4]
}

// Ticks from 200ms on, until the drain of server 0 has got that far. Returns the time.
fn Controller.tick_until(edit self, is_there: fn(Standing) -> Bool) -> Duration {
  var now = 0s
  while not is_there(@roster.standings[0]) {
    now += 200ms
    _ = @tick_and_hear(now, :everyone)
  }

  now
}

test "a drain can be called off at any stage before the server can leave" {
  stage = each(0..3)
  var controller = small_controller()
  controller.drain(0)
  now = controller.tick_until(standing => {
    [standing is :draining, standing is :unlisted(_), standing is :lingering(_)][stage]
  })

  expect controller.undrain(0, 1) and controller.targets() == [2, 2]
  for second in 1..5 {
    expect not controller.tick_and_hear(now + 1s * second, :idle_servers).has(:tell(:can_leave(0)))
  }

  expect controller.roster.standings[0] == :serving(1) and controller.owned() == [2, 2]
}

test "a server that can leave isn't brought back" {
  var controller = small_controller()
  controller.drain(0)
  _ = controller.tick_until(standing => standing is :released)
  expect not controller.undrain(0, 1)
  expect controller.roster.standings[0] == :released and controller.is_settled()
}

test "an answer from before a drain doesn't bring buckets back after it's called off" {
  var controller = small_controller()
  controller.weigh(0, 3)
  expect controller.tick_and_hear(0s, :busy_servers) == [:call(0, 1)]
  controller.drain(0)
  expect controller.undrain(0, 3)
  expect controller.tick(200ms) == [:call(0, 2)]
}

// Server 0 has crashed with 6 of the 12 buckets, and its wait ends at 1.2s. Servers 1 and 2 have
// 2 and 4, which are their targets, and a new server 3 is short of 6.
fn after_crash() -> Controller {
  var controller = Controller([3, 1, 2], 12, 1, 1, 100ms)
  controller.weigh(3, 3)
  controller.note_crash(0, 0s)
  controller
}

test "a crashed server's buckets go to a short server as soon as it has answered" {
  var controller = after_crash()
  expect controller.tick(0s) == [:call(1, 1), :call(2, 1), :call(3, 1)]
  controller.hear_present(3, 1)
  expect not controller.tick(200ms).any(order => order is :call(_, _))
  expect controller.owned() == [0, 2, 4, 6]
}

test "when the wait is over, the buckets are shared by weight among those that have answered" {
  (answering, owned) = each<(List<ServerId>, List<Int>)>(
    ([1, 2], [0, 4, 8, 0]),
    ([1], [0, 8, 4, 0]),
    ([], [0, 2, 4, 6]),
  )

  var controller = after_crash()
  _ = controller.tick_and_hear(0s, :calls_to(answering))
  _ = controller.tick(1200ms)
  expect controller.owned() == [6, 2, 4, 0] and controller.held_back == 0
  _ = controller.tick(1201ms)
  expect controller.owned() == owned and controller.targets() == [0, 2, 4, 6]
}

test "an answer doesn't count once its server is draining or has crashed" {
  var controller = after_crash()
  _ = controller.tick_and_hear(0s, :calls_to([2]))
  if each(true, false) { controller.drain(2) } else { controller.note_crash(2, 1s) }
  _ = controller.tick(1400ms)
  expect controller.owned()[0] == 0 and controller.owned()[2] == 4
}

test "each crash has its own wait, and a call from before it doesn't count" {
  var controller = after_crash()
  _ = controller.tick(0s)
  controller.note_crash(1, 1s)
  controller.hear_present(2, 1)
  _ = controller.tick(1400ms)
  expect controller.owned() == [0, 2, 10, 0]
  _ = controller.tick(2400ms)
  expect controller.owned() == [0, 0, 10, 2]
}

test "crashes that are noticed together are shared out together" {
  var controller = Controller([1, 1, 1, 1], 4, 1, 1, 100ms)
  controller.weigh(4, 2)
  for server in 0..2 { controller.note_crash(server, 0s) }
  _ = controller.tick_and_hear(0s, :calls_to([2, 3]))
  _ = controller.tick(2s)
  expect controller.owned() == [0, 0, 2, 2, 0]
}

test "a planned move doesn't take the place of a crashed server's bucket" {
  var controller = Controller([1, 1], 2, 1, 1, 100ms)
  controller.weigh(2, 1)
  controller.weigh(3, 1)
  controller.drain(0)
  controller.note_crash(1, 0s)
  answering = each(2, 3)
  for second in 0..2 {
    _ = controller.tick_and_hear(1s * second, :calls_to([answering]))
  }

  expect controller.table.buckets[1].route.owner == answering and controller.offers() == 0
}

test "an old answer doesn't start a move that going beyond a target has made possible" {
  var controller = Controller([1, 1], 2, 1, 1, 100ms)
  controller.weigh(2, 1)
  controller.drain(1)
  _ = controller.tick_and_hear(0s, :calls_to([2]))
  controller.note_crash(1, 100ms)
  for second in 1..4 { _ = controller.tick_and_hear(1s * second, :calls_to([0])) }
  expect controller.owned() == [2, 0, 0] and controller.offers() == 0
}

const replacement = Replacement { outgoing: 0, incoming: 2, weight: 1 }

fn telling(progress: Progress) -> Order { :tell(:replacing(News { replacement, progress })) }

// Server 2 was called at 0s, and has answered.
fn before_swap() -> Controller {
  var controller = small_controller()
  controller.replace(replacement)
  expect not controller.is_settled()
  expect controller.tick_and_hear(0s, :busy_servers) == [telling(:started), :call(2, 1)]
  expect controller.targets() == [2, 2, 0]
  controller
}

test "the answer that swaps two servers starts no move" {
  var controller = before_swap()
  expect controller.tick(200ms) == [telling(:added), telling(:drained), :call(2, 2)]
  expect controller.targets() == [0, 2, 2]
  controller.hear_present(2, 1)
  expect controller.tick_and_hear(400ms, :busy_servers) == [:call(2, 3)]
  _ = controller.tick(600ms)
  expect controller.offers() == 2
}

test "a new server that's starting up gets none of a crashed server's buckets" {
  var controller = small_controller()
  controller.replace(replacement)
  controller.note_crash(0, 0s)
  for second in 0..3 { _ = controller.tick_and_hear(1s * second, :calls_to([])) }
  expect controller.owned() == [0, 4, 0]
}

test "a new server's first answer counts for a crash that was noticed before its call" {
  var controller = small_controller()
  controller.replace(replacement)
  controller.note_crash(0, 0s)
  for second in 0..2 { _ = controller.tick_and_hear(1s * second, :calls_to([2])) }
  expect controller.owned() == [0, 2, 2] and controller.rollout.has_ended()
}

test "a new server's crash outranks the release of the old one at the same tick" {
  var controller = before_swap()
  _ = controller.tick_until(standing => standing is :lingering(_))
  if each(true, false) {
    expect controller.tick(1m) == [:tell(:can_leave(0)), telling(:ended(:done))]
      and controller.is_settled()
    return
  }

  controller.note_crash(2, 1m)
  expect controller.tick_and_hear(1m, :idle_servers)[..2]
    == [telling(:ended(:crashed)), telling(:restored)]
  _ = controller.tick(61s)
  expect controller.roster.standings[0] == :serving(1) and controller.owned() == [2, 2, 0]
}

type Pick = Int where 0 <= it <= 5
type Happening = weigh(Pick) | drain | undrain | crash | replace | fall_silent | come_back | finish

// Does that to the server, if a scenario could.
fn Controller.undergo(edit self, happening: Happening, server: ServerId, now: Duration) {
  standing = @roster.standings[server]
  is_free = not @rollout.names(server)
  is_spare = @roster.in_service().any(other => other != server and not @rollout.names(other))
  match happening {
    :weigh(weight) if standing is :serving(_) and is_free => @weigh(server, weight + 1)
    :weigh(weight) => @weigh(@roster.standings.size, weight + 1)
    :drain if standing is :serving(_) and is_free and is_spare => @drain(server)
    :undrain if standing.is_draining() and is_free => _ = @undrain(server, 1)
    :crash if standing is not :crashed(_) and is_spare => @note_crash(server, now)
    :replace if standing is :serving(_) and is_free and is_spare =>
      @replace(Replacement { outgoing: server, incoming: @roster.standings.size, weight: 2 })
    else => {}
  }
}

// Returns the number of the server or balancer that's sent the order.
fn recipient(order: Order) -> Int? {
  match order {
    :tell(_) => none
    :update(node) | :ask(node) | :call(node, _) => node
  }
}

// Each step has a server, what happens to it and how many ticks follow. Replies are `lag` ticks
// late. A balancer is silent with the server that has its number.
test "a controller that rests does just what one that never rests does" (
  steps: List<(Pick, Happening, Pick)>,
  lag: Pick,
) {
  var resting = Controller([1, 2, 1], 7, 1, 2, 100ms, Policy { startup: 1s })
  var restless = copy resting
  var silent = Set<Int>(), finished = Set<Int>(), sent = List<List<Order>>()
  for (pick, happening, ticks) in steps {
    server = pick % resting.roster.standings.size
    if happening is :fall_silent { silent.add(server) }
    if happening is :come_back { silent.clear() }
    if happening is :finish { finished.add(server) }
    resting.undergo(happening, server, 200ms * sent.size)
    restless.undergo(happening, server, 200ms * sent.size)
    for _ in 0..ticks * 3 {
      restless.rest = :awake
      orders = resting.tick(200ms * sent.size)
      expect orders == restless.tick(200ms * sent.size)
      expect resting.table.buckets == restless.table.buckets
        and resting.roster.standings == restless.roster.standings
      expect resting.held_back == restless.held_back

      sent.push(orders)
      for order in sent.get(sent.size - 1 - lag) else [] {
        node = recipient(order) else continue
        if silent.has(node) { continue }
        resting.hear_reply(order, finished.has(node))
        restless.hear_reply(order, finished.has(node))
      }
    }
  }
}
