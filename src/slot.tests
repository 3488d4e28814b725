import ./packet { Request }

const first = Route { owner: 0 }
const moved = Route { version: 1, owner: 1, earlier: [0] }
const moved_twice = Route { version: 2, owner: 2, earlier: [1, 0] }

fn packet_by(route: Route, request: Request) -> Packet {
  Packet { client: 7, request, bucket: 0, route }
}

// Server 0, where client 7 has a connection with the token 40.
fn busy_slot() -> Slot {
  var slot = Slot(0, first)
  expect slot.receive(packet_by(first, :open), 40, 0s)
    == :reply(Reply { token: 40, kind: :accepted })
  slot
}

test "a packet goes back through the earlier owners until one knows it" {
  var slots = [busy_slot(), Slot(1, moved), Slot(2, first)]
  :pass(1, once) =
    slots[2].receive(packet_by(moved_twice, :fetch(40, 3)), 41, 1s) else panic("server 1 is next")
  :pass(0, twice) = slots[1].receive(once, 42, 1s) else panic("server 0 is next")
  expect twice.detours == 2
  expect slots[0].receive(twice, 43, 1s) == :reply(Reply { token: 40, kind: :chunk(3) })
}

test "a packet from a balancer with an old table goes forward to the owner" {
  var slot = Slot(0, moved)
  request = each(Request.open, :fetch(40, 0), :close(40))
  expect slot.receive(packet_by(first, request), 41, 0s)
    == :pass(1, Packet { ..packet_by(moved, request), detours: 1 })
  expect slot.connections.is_empty()
}

test "a revised offer only replaces one that the owner has heard, and isn't passed on" {
  route = Route { version: 2, owner: 1 }
  offer = Route { version: 3, owner: 2, earlier: [1, 0] }
  revised = Route { version: 4, owner: 2, earlier: [1] }
  (known, expected) = each((first, route), (moved, route), (offer, revised))
  var slot = Slot(1, known)
  slot.revise(route, revised)
  expect slot.route == expected

  packet = Packet { ..packet_by(route, :open), offer: Frozen.of(revised) }
  if slot.receive(packet, 41, 0s) is :pass(_, passed) { expect passed.offer is none }
}

test "a connection that nobody knows is reset" {
  var slot = Slot(0, first)
  expect slot.receive(Packet { ..packet_by(moved, :fetch(40, 0)), untried: some([]) }, 41, 0s)
    == :reply(Reply { token: 40, kind: :reset })
}

test "a repeated open gets the same connection" {
  var slot = busy_slot()
  expect slot.receive(packet_by(moved, :open), 41, 1s)
    == :reply(Reply { token: 40, kind: :accepted })
}

test "a second server that accepted the same client doesn't take over its connection" {
  var slot = Slot(1, moved)
  _ = slot.receive(packet_by(moved, :open), 41, 0s)
  expect slot.receive(packet_by(moved, :fetch(40, 0)), 42, 0s) is :pass(0, _)
}

test "a server is done when it has lost the bucket and the last connection has closed" {
  var unused = Slot(0, first), slot = busy_slot()
  expect unused.answer(first) == Answer { version: 0, is_done: false }
  expect slot.answer(moved) == Answer { version: 1, is_done: false }
  _ = slot.receive(packet_by(first, :close(40)), 41, 1s)
  expect slot.answer(first) == Answer { version: 1, is_done: true }
}

test "only a silent connection expires" {
  var slot = busy_slot()
  _ = slot.receive(packet_by(first, :fetch(40, 0)), 41, 5s)
  slot.expire(5s)
  expect slot.holds(7, 40)
  slot.expire(6s)
  expect not slot.holds(7, 40)
}
