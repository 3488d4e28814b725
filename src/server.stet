// A server, which follows the rules of ./slot for each bucket that it has heard of. It has no copy
// of the table, and learns routes from the packets and questions that it's sent.
import ./bucket { Answer }
import ./packet { Packet, Token }
import ./route { BucketId, Route, ServerId }
import ./slot { Action, Slot }

pub type Server {
  id: ServerId,
  idle_limit: Duration,  // A connection that's silent for longer has lost its client.
  pub readonly slots: Map<BucketId, Slot> = Map(),
}

pub fn Server.new(id: ServerId, idle_limit: Duration) -> Server { Server { id, idle_limit } }

pub fn Server.receive(edit self, packet: Packet, fresh: Token, now: Duration) -> Action {
  edit slot = @slots.get_or_insert_by(packet.bucket, () => Slot(@id, packet.route))
  slot.receive(packet, fresh, now)
}

// Silent connections are only cleared out here, which is the one time that they're in the way.
pub fn Server.answer(edit self, bucket: BucketId, route: Route, now: Duration) -> Answer {
  edit slot = @slots.get_or_insert_by(bucket, () => Slot(@id, route))
  slot.expire(now - @idle_limit)
  slot.answer(route)
}

pub fn Server.has_connections(self) -> Bool {
  @slots.any((_, slot) => not slot.connections.is_empty())
}

test "a vanished client holds up its own bucket until the idle limit, and no other" {
  moved = Route { version: 1, owner: 1, earlier: [0] }
  var server = Server(0, 30s)
  _ = server.receive(
    Packet { client: 7, request: :open, bucket: 3, route: Route { owner: 0 } },
    1,
    2s,
  )
  expect server.answer(4, moved, 2s).is_done
  expect not server.answer(3, moved, 32s).is_done and server.has_connections()
  expect server.answer(3, moved, 33s).is_done and not server.has_connections()
}
