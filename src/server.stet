// A server, which follows the rules of ./slot for each bucket that it has heard of. It has no copy
// of the table, and learns routes from the packets and questions that it's sent.
import ./bucket { Answer }
import ./packet { ClientId, Packet, Reply, Request, Token }
import ./route { BucketId, Route, ServerId }
import ./slot { Action, Connection, Slot }

// The routes that the controller asks about. It asks the same until it has a new `edition`.
pub data Questions { edition: Int, routes: List<(BucketId, Route)> }

pub type Answers = List<(BucketId, Answer)>

// The same questions would get these answers again until this time, unless a packet changes one.
data Answered { edition: Int, answers: Frozen<Answers>, until: Duration }

pub type Server {
  id: ServerId,
  idle_limit: Duration,  // A connection that's silent for longer has lost its client.
  pub readonly slots: Map<BucketId, Slot> = Map(),
  answered: Answered? = none,
}
  claim if @answered is some(last) {
    every (bucket, answer) in last.answers.value { @slots.get(bucket)?.status() == answer }
  }

pub fn Server.new(id: ServerId, idle_limit: Duration) -> Server { Server { id, idle_limit } }

spec fn Server.connection(self, bucket: BucketId, client: ClientId) -> Connection? {
  slot = @slots.get(bucket) else return none
  slot.connections.get(client)
}

pub fn Server.receive(edit self, packet: Packet, fresh: Token, now: Duration) -> Action {
  // A request for data finds its connection among the buckets, and keeps it from going idle.
  claim if packet.request is :fetch(token, chunk)
      and (old self).connection(packet.bucket, packet.client)?.token == token {
    result == :reply(Reply { token, kind: :chunk(chunk) })
      and @connection(packet.bucket, packet.client) == Connection { token, last_heard: now }
  }

  // No packet but a client's own `close` takes its connection away, in any bucket.
  claim every id: BucketId {
    every client: ClientId {
      if (old self).connection(id, client) is some(held) {
        @connection(id, client)?.token == held.token
          or (client == packet.client and packet.request == :close(held.token))
      }
    }
  }

  edit slot = @slots.get_or_insert_by(packet.bucket, () => Slot(@id, packet.route))
  had = slot.status()
  if packet.offer is some(offer) { slot.revise(packet.route, offer.value) }
  action = slot.receive(packet, fresh, now)
  if slot.status() != had { @answered = none }
  action
}

// During a long wait the questions come at every tick, and their answers seldom change.
pub fn Server.answer_all(edit self, questions: Questions, now: Duration) -> Frozen<Answers> {
  // A connection that was heard within the idle limit is kept, and its bucket isn't called done.
  claim every id: BucketId {
    every client: ClientId {
      if (old self).connection(id, client) is some(held) and held.last_heard >= now - @idle_limit {
        @connection(id, client) == held
          and every (bucket, answer) in result.value { not (bucket == id and answer.is_done) }
      }
    }
  }

  if @answered is some(last) and last.edition == questions.edition and now <= last.until {
    return last.answers
  }

  for (bucket, route) in questions.routes { _ = @answer(bucket, route, now) }

  var answers = Answers(), oldest = now
  for (bucket, _) in questions.routes {
    slot = @slots[bucket]
    answers.push((bucket, slot.status()))
    for _, held in slot.connections { oldest = min(oldest, held.last_heard) }
  }

  shared = Frozen.of(answers)
  @answered = Answered { edition: questions.edition, answers: shared, until: oldest + @idle_limit }
  shared
}

// Silent connections are only cleared out here, which is the one time that they're in the way.
fn Server.answer(edit self, bucket: BucketId, route: Route, now: Duration) -> Answer {
  // A connection that was heard within the idle limit is kept, and its bucket isn't called done.
  claim every id: BucketId {
    every client: ClientId {
      if (old self).connection(id, client) is some(held) and held.last_heard >= now - @idle_limit {
        @connection(id, client) == held and not (id == bucket and result.is_done)
      }
    }
  }

  @answered = none
  edit slot = @slots.get_or_insert_by(bucket, () => Slot(@id, route))
  slot.expire(now - @idle_limit)
  slot.answer(route)
}

pub fn Server.has_connections(self) -> Bool {
  @slots.any((_, slot) => not slot.connections.is_empty())
}

test "a vanished client holds up its own bucket until the idle limit, and no other" {
  moved = Route { version: 1, owner: 1, earlier: [0] }
  var server = Server(0, 30s)
  _ = server.receive(
    Packet { client: 7, request: :open, bucket: 3, route: Route { owner: 0 } },
    1,
    2s,
  )
  expect server.answer(4, moved, 2s).is_done
  expect not server.answer(3, moved, 32s).is_done and server.has_connections()
  expect server.answer(3, moved, 33s).is_done and not server.has_connections()
}

type Few = Int where 0 <= it <= 2
type Visit = request(client: Few, is_closing: Bool, version: Few) | ask(version: Few)

// Server 0 owns the bucket by the even versions of its route.
fn route_of(version: Int) -> Route {
  Route { version, owner: version % 2, earlier: [1 - version % 2] }
}

test "a repeated answer is the one that the server would work out" (visits: List<(Few, Visit)>) {
  var server = Server(0, 2s), forgetful = Server(0, 2s), now = 0s
  for (pause, visit) in visits {
    now += 1s * pause
    match visit {
      :request(client, is_closing, version) => {
        request = if is_closing { Request.close(7) } else { :open }
        packet = Packet { client, request, bucket: 0, route: route_of(version) }
        expect server.receive(packet, 7, now) == forgetful.receive(packet, 7, now)
      }
      :ask(version) => {
        questions = Questions { edition: version, routes: [(0, route_of(version))] }
        expect server.answer_all(questions, now).value
          == [(0, forgetful.answer(0, route_of(version), now))]
      }
    }
  }
}
