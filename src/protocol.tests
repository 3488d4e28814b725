// These show that the proof is about something: its steps do open, move, serve and reset.

fn Protocol.follow_latest(edit self) -> Trip { @follow(@packets.size - 1, 0s) }

fn Protocol.move(edit self, to: ServerId) {
  expect @start_move(to)
  @ask(@nodes.bucket.route.owner)
  @deliver_question(@questions.size - 1)
  @deliver_answer(@answers.size - 1)
  @publish()
}

// Client n has a connection on server n, for n of 0 and 1. The bucket has gone on to server 2.
fn moved_twice() -> (Protocol, List<Token>) {
  var protocol = Protocol(3, 0, 2), tokens = List<Token>()
  for client in 0..2 {
    protocol.send(client, :open, 0)
    :answered(reply) = protocol.follow_latest() else panic("the owner accepts")
    tokens.push(reply.token)
    protocol.move(client + 1)
  }

  (protocol, tokens)
}

test "each connection is found by each route that was ever published" {
  var (protocol, tokens) = moved_twice()
  client = each(0..2)
  expect protocol.nodes.slots[client].holds(client, tokens[client])
  protocol.send(client, :fetch(tokens[client], 0), each(0..3))
  expect protocol.follow_latest() == :answered(Reply { token: tokens[client], kind: :chunk(0) })
}

test "a crash resets the crashed server's connection and no other" {
  var (protocol, tokens) = moved_twice()
  protocol.crash(1)
  protocol.give_up_on(1)
  protocol.crash(2)
  protocol.fail_over(0)
  protocol.publish()

  protocol.send(1, :fetch(tokens[1], 0), 3)
  expect protocol.follow_latest() == :answered(Reply { token: tokens[1], kind: :reset })
  protocol.send(0, :fetch(tokens[0], 0), 3)
  expect protocol.follow_latest() == :answered(Reply { token: tokens[0], kind: :chunk(0) })
}

test "a crashed earlier owner swallows packets until the route leaves it out" {
  var (protocol, tokens) = moved_twice()
  protocol.crash(1)
  protocol.send(0, :fetch(tokens[0], 0), 2)
  expect protocol.follow_latest() == :lost_at(1)

  protocol.give_up_on(1)
  protocol.publish()
  protocol.send(0, :fetch(tokens[0], 0), 3)
  expect protocol.follow_latest() == :answered(Reply { token: tokens[0], kind: :chunk(0) })
}

test "an owner that has heard of a move takes the bucket back when it's called off" {
  var (protocol, tokens) = moved_twice()
  expect protocol.start_move(1)
  protocol.ask(2)
  protocol.deliver_question(protocol.questions.size - 1)
  protocol.crash(1)
  protocol.send(0, :fetch(tokens[0], 0), 2)
  expect protocol.follow_latest() == :lost_at(1)

  protocol.give_up_on(1)
  protocol.ask(2)
  protocol.deliver_question(protocol.questions.size - 1)
  protocol.send(0, :fetch(tokens[0], 0), 2)
  expect protocol.follow_latest() == :answered(Reply { token: tokens[0], kind: :chunk(0) })
}

test "a balancer's packet takes a revised offer to an owner that the controller can't reach" {
  var (protocol, tokens) = moved_twice()
  protocol.add_server()
  protocol.expire(1, 1s)
  protocol.ask(1)
  protocol.deliver_question(protocol.questions.size - 1)
  protocol.deliver_answer(protocol.answers.size - 1)
  expect protocol.start_move(3)
  protocol.ask(2)
  protocol.deliver_question(protocol.questions.size - 1)
  protocol.crash(3)
  request = Request.fetch(tokens[0], 0)
  expect protocol.follow_latest_table(0, request, 1s) == :lost_at(3)

  protocol.give_up_on(3)
  expect protocol.follow_latest_table(0, request, 1s)
    == :answered(Reply { token: tokens[0], kind: :chunk(0) })
}

test "a packet can need every one of its hops to reach an unlisted server" {
  var protocol = Protocol(1, 0, 1)
  protocol.add_server()
  protocol.send(0, :open, 0)
  _ = protocol.follow_latest()
  protocol.move(1)
  protocol.move(0)
  protocol.unlist(1)
  expect protocol.nodes.bucket.route == Route { version: 4, owner: 0 }
  expect not protocol.start_move(1)

  // Server 0 hasn't heard that the bucket came back, nor server 1 that it's forgotten.
  protocol.send(7, :fetch(0, 0), 0)
  _ = protocol.follow_latest()
  expect protocol.packets[1..].map(sent => sent.to) == [0, 1, 0, 1]
  expect protocol.packets.last()?.passes == max_hops(2, 4) - 1
}
