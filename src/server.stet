// A server, which follows the rules of ./slot for each bucket that it has heard of. It has no copy
// of the table, and learns routes from the packets and questions that it's sent.
import ./bucket { Answer }
import ./packet { ClientId, Packet, Reply, Token }
import ./route { BucketId, Route, ServerId }
import ./slot { Action, Connection, Slot }

pub type Server {
  id: ServerId,
  idle_limit: Duration,  // A connection that's silent for longer has lost its client.
  pub readonly slots: Map<BucketId, Slot> = Map(),
}

pub fn Server.new(id: ServerId, idle_limit: Duration) -> Server { Server { id, idle_limit } }

spec fn Server.connection(self, bucket: BucketId, client: ClientId) -> Connection? {
  slot = @slots.get(bucket) else return none
  slot.connections.get(client)
}

pub fn Server.receive(edit self, packet: Packet, fresh: Token, now: Duration) -> Action {
  // A request for data finds its connection among the buckets, and keeps it from going idle.
  claim if packet.request is :fetch(token, chunk)
      and (old self).connection(packet.bucket, packet.client)?.token == token {
    result == :reply(Reply { token, kind: :chunk(chunk) })
      and @connection(packet.bucket, packet.client) == Connection { token, last_heard: now }
  }

  // No packet but a client's own `close` takes its connection away, in any bucket.
  claim every id: BucketId {
    every client: ClientId {
      if (old self).connection(id, client) is some(held) {
        @connection(id, client)?.token == held.token
          or (client == packet.client and packet.request == :close(held.token))
      }
    }
  }

  edit slot = @slots.get_or_insert_by(packet.bucket, () => Slot(@id, packet.route))
  if packet.offer is some(offer) { slot.revise(packet.route, offer.value) }
  slot.receive(packet, fresh, now)
}

// Silent connections are only cleared out here, which is the one time that they're in the way.
pub fn Server.answer(edit self, bucket: BucketId, route: Route, now: Duration) -> Answer {
  // A connection that was heard within the idle limit is kept, and its bucket isn't called done.
  claim every id: BucketId {
    every client: ClientId {
      if (old self).connection(id, client) is some(held) and held.last_heard >= now - @idle_limit {
        @connection(id, client) == held and not (id == bucket and result.is_done)
      }
    }
  }

  edit slot = @slots.get_or_insert_by(bucket, () => Slot(@id, route))
  slot.expire(now - @idle_limit)
  slot.answer(route)
}

pub fn Server.has_connections(self) -> Bool {
  @slots.any((_, slot) => not slot.connections.is_empty())
}

test "a vanished client holds up its own bucket until the idle limit, and no other" {
  moved = Route { version: 1, owner: 1, earlier: [0] }
  var server = Server(0, 30s)
  _ = server.receive(
    Packet { client: 7, request: :open, bucket: 3, route: Route { owner: 0 } },
    1,
    2s,
  )
  expect server.answer(4, moved, 2s).is_done
  expect not server.answer(3, moved, 32s).is_done and server.has_connections()
  expect server.answer(3, moved, 33s).is_done and not server.has_connections()
}
