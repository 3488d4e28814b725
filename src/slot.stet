// A server's rules for one bucket.
//
// A packet that the server can't serve goes forward to the bucket's owner, and from there back
// through the earlier owners. It's only reset when the last of them doesn't know it either.
import ./bucket { Answer }
import ./packet { ClientId, Packet, Reply, Token }
import ./route { Route, ServerId }

pub data Connection { token: Token, last_heard: Duration }

pub type Slot {
  pub readonly server: ServerId,
  pub readonly route: Route,
  pub readonly connections: Map<ClientId, Connection> = Map(),
}

pub type Action = reply(Reply) | pass(to: ServerId, packet: Packet)

pub fn Slot.new(server: ServerId, take route: Route) -> Slot { Slot { server, route } }

pub fn Slot.is_owner(self) -> Bool { @route.owner == @server }

pub fn Slot.holds(self, client: ClientId, token: Token) -> Bool {
  @connections.get(client) is some(connection) and connection.token == token
}

// `fresh` is the token for a new connection, and must never have been used.
pub fn Slot.receive(edit self, packet: Packet, fresh: Token, now: Duration) -> Action {
  // A packet for a connection that's here is served here, whatever the route says.
  claim if packet.request is :fetch(token, chunk) and (old self).holds(packet.client, token) {
    result == :reply(Reply { token, kind: :chunk(chunk) })
  }

  // Only a client's own `close` ends its connection.
  claim every client: ClientId {
    every token: Token {
      if (old self).holds(client, token) and not @holds(client, token) {
        client == packet.client and packet.request == :close(token)
      }
    }
  }

  // A client that's answered counts as heard now, and no other client is touched.
  claim if result is :reply(reply) and reply.kind is :accepted | :chunk(_) {
    @connections.get(packet.client) == Connection { token: reply.token, last_heard: now }
  }

  claim every client: ClientId {
    client == packet.client or @connections.get(client) == (old @connections).get(client)
  }

  // Only the server that a balancer chose hears of an offer.
  claim if result is :pass(_, passed) { passed.offer is none }

  @route.learn(packet.route)
  match packet.request {
    :open => @open(packet, fresh, now)
    :fetch(token, _) | :close(token) if not @holds(packet.client, token) => @consult(packet, token)
    :fetch(token, chunk) => {
      @connections[packet.client] = Connection { token, last_heard: now }
      :reply(Reply { token, kind: :chunk(chunk) })
    }
    :close(token) => {
      _ = @connections.swap_remove(packet.client)
      :reply(Reply { token, kind: :closed })
    }
  }
}

// Hears of a revised offer from a balancer that has this route. That only replaces an older form of
// the offer, and never takes the bucket from a server that has yet to hear of the move.
pub fn Slot.revise(edit self, route: Route, offer: Route) {
  @route.learn(route)
  if not @is_owner() or offer.owner == @server { @route.learn(offer) }
}

// Replies to the controller, which has sent this route.
pub fn Slot.answer(edit self, route: Route) -> Answer {
  @route.learn(route)
  @status()
}

pub fn Slot.status(self) -> Answer {
  Answer { version: @route.version, is_done: not @is_owner() and @connections.is_empty() }
}

// Drops the connections that have been silent since before the cutoff.
pub fn Slot.expire(edit self, cutoff: Duration) {
  // A connection that was heard at the cutoff or later is kept as it was, and nothing else is.
  claim every client, connection in old @connections {
    if connection.last_heard >= cutoff { @connections.get(client) == connection }
  }

  claim every client, connection in @connections {
    connection.last_heard >= cutoff and (old @connections).get(client) == connection
  }

  @connections.retain((_, connection) => connection.last_heard >= cutoff)
}

fn Slot.open(edit self, packet: Packet, fresh: Token, now: Duration) -> Action {
  known = @connections.get(packet.client)?.token
  if known is none and not @is_owner() { return @pass(packet, @route.owner, none) }

  token = known else fresh
  @connections[packet.client] = Connection { token, last_heard: now }
  :reply(Reply { token, kind: :accepted })
}

// Decides who is asked next about a connection that isn't here.
fn Slot.consult(self, packet: Packet, token: Token) -> Action {
  // The balancer's table was old, and only the owner knows all of the earlier owners.
  if packet.untried is none and not @is_owner() { return @pass(packet, @route.owner, none) }

  untried = packet.untried else @route.earlier
  next = untried.first() else return :reply(Reply { token, kind: :reset })
  @pass(packet, next, copy untried[1..])
}

fn Slot.pass(self, packet: Packet, to: ServerId, take untried: List<ServerId>?) -> Action {
  :pass(to, Packet { ..packet, route: @route, offer: none, untried, detours: packet.detours + 1 })
}
