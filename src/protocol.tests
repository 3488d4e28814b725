// These show that the proof is about something: its steps do open, move, serve and reset.

fn Protocol.follow_latest(edit self) -> Trip { @follow(@packets.size - 1, 0s) }

fn Protocol.move(edit self, to: ServerId) {
  expect @start_move(to)
  @ask(@nodes.bucket.route.owner)
  @deliver_question(@questions.size - 1)
  @deliver_answer(@answers.size - 1)
  @publish()
}

// Client n has a connection on server n, for n of 0 and 1. The bucket has gone on to server 2.
fn moved_twice() -> (Protocol, List<Token>) {
  var protocol = Protocol(3, 0, 2), tokens = List<Token>()
  for client in 0..2 {
    protocol.send(client, :open, 0)
    :answered(reply) = protocol.follow_latest() else panic("the owner accepts")
    tokens.push(reply.token)
    protocol.move(client + 1)
  }

  (protocol, tokens)
}

test "each connection is found by each route that was ever published" {
  var (protocol, tokens) = moved_twice()
  client = each(0..2)
  expect protocol.nodes.slots[client].holds(client, tokens[client])
  protocol.send(client, :fetch(tokens[client], 0), each(0..3))
  expect protocol.follow_latest() == :answered(Reply { token: tokens[client], kind: :chunk(0) })
}

test "a crash resets the crashed server's connection and no other" {
  var (protocol, tokens) = moved_twice()
  protocol.crash(1)
  protocol.give_up_on(1)
  protocol.crash(2)
  protocol.fail_over(0)
  protocol.publish()

  protocol.send(1, :fetch(tokens[1], 0), 3)
  expect protocol.follow_latest() == :answered(Reply { token: tokens[1], kind: :reset })
  protocol.send(0, :fetch(tokens[0], 0), 3)
  expect protocol.follow_latest() == :answered(Reply { token: tokens[0], kind: :chunk(0) })
}

test "a crashed earlier owner swallows packets until the route leaves it out" {
  var (protocol, tokens) = moved_twice()
  protocol.crash(1)
  protocol.send(0, :fetch(tokens[0], 0), 2)
  expect protocol.follow_latest() == :lost_at(1)

  protocol.give_up_on(1)
  protocol.publish()
  protocol.send(0, :fetch(tokens[0], 0), 3)
  expect protocol.follow_latest() == :answered(Reply { token: tokens[0], kind: :chunk(0) })
}
