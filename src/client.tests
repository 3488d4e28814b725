import ./packet { ReplyKind }

fn reply(kind: ReplyKind) -> Reply { Reply { token: 40, kind } }

// It wants two chunks.
fn connected_client() -> Client {
  var client = Client(2, 30s, 0s)
  expect client.tick(0s) == :open
  expect client.hear(reply(:accepted), 1s) is none
  client
}

test "a client asks for each chunk until it comes, and then closes" {
  var client = connected_client()
  expect client.tick(1s) == :fetch(40, 0) and client.tick(2s) == :fetch(40, 0)
  for _ in 0..2 { _ = client.hear(reply(:chunk(0)), 2s) }
  expect client.tick(3s) == :fetch(40, 1)
  _ = client.hear(reply(:chunk(1)), 3s)
  expect client.tick(4s) == :close(40)

  // If the close arrived twice, its reply may be a reset.
  _ = client.hear(reply(each(ReplyKind.closed, :reset)), 4s)
  expect client.tick(5s) is none and client.ending == :finished
}

test "a client closes a second connection, and ignores a reset of it" {
  var client = connected_client()
  expect client.hear(Reply { token: 41, kind: :accepted }, 1s) == :close(41)
  _ = client.hear(Reply { token: 41, kind: :reset }, 1s)
  expect client.ending is none
  _ = client.hear(reply(:reset), 1s)
  expect client.ending == :reset
}

test "a client gives up after a silence, even if a reply comes before its next tick" {
  var client = connected_client(), unanswered = Client(2, 30s, 0s)
  expect client.tick(30999ms) is not none
  _ = client.hear(reply(:chunk(0)), 31s)
  expect client.ending == :timed_out
  expect unanswered.tick(30s) is none and unanswered.ending == :never_connected
}

test "a vanished client sends nothing" {
  var client = connected_client()
  client.vanish()
  expect client.tick(2s) is none
  expect client.hear(Reply { token: 41, kind: :accepted }, 2s) is none
}
