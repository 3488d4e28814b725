// A packet's trip ends, and it ends at its connection unless a dead server is in the way.
part of protocol

pub type Trip = answered(Reply) | lost_at(ServerId)

// Each hop forward is by a newer route, and each hop back uses up an earlier owner.
spec fn makes_progress(sent: SentPacket) -> Bool {
  packet = sent.packet
  if packet.untried is some(untried) {
    packet.request != :open and packet.detours + untried.size <= 2 * sent.guide.version
  } else {
    sent.to == packet.route.owner and packet.detours <= packet.route.version
  }
}

spec fn is_held(nodes: Nodes, packet: Packet) -> Bool {
  any server: ServerId { holds(nodes, server, packet) }
}

spec fn is_reply_to(request: Request, reply: Reply) -> Bool {
  match request {
    :open => reply.kind == :accepted
    :fetch(token, chunk) => reply == Reply { token, kind: :chunk(chunk) }
    :close(token) => reply == Reply { token, kind: :closed }
  }
}

// If a packet or its next server has the route in force, only the servers on that are ahead of it.
spec fn may_reach(nodes: Nodes, sent: SentPacket, server: ServerId) -> Bool {
  if server == sent.to { return true }
  if not nodes.is_live(sent.to) { return false }
  if sent.packet.untried is some(untried) { return untried.has(server) }

  route = nodes.current
  route.names(server) or (sent.packet.route != route and nodes.slots[sent.to].route != route)
}

spec fn is_passed_on(before: Nodes, sent: SentPacket, after: Nodes, next: SentPacket) -> Bool {
  next.packet.client == sent.packet.client
    and next.packet.request == sent.packet.request
    and next.packet.detours == sent.packet.detours + 1
    and (not is_held(before, sent.packet) or is_held(after, next.packet))
    and every server: ServerId {
      if may_reach(after, next, server) { may_reach(before, sent, server) }
    }
}

// Delivers a packet, and then each one that it's passed on as, with no loss.
pub fn Protocol.follow(edit self, index: Size, now: Duration) -> Trip {
  require index < @packets.size

  spec first = (old @packets)[index]
  claim terminates

  // If a live server holds the connection, the client gets what it asked for, however old the
  // packet's route is. Only a dead server can stop it, and only one that was ahead of it.
  claim if result is :answered(reply) and is_held(old @nodes, first.packet) {
    is_reply_to(first.packet.request, reply)
  }

  claim if result is :lost_at(server) {
    not @nodes.is_live(server) and may_reach(old @nodes, first, server)
  }

  var at = index
  loop {
    invariant @packets[at].packet.request == first.packet.request
    invariant if is_held(old @nodes, first.packet) { is_held(@nodes, @packets[at].packet) }
    invariant every server: ServerId {
      if may_reach(@nodes, @packets[at], server) { may_reach(old @nodes, first, server) }
    }

    decreases 2 * @nodes.current.version - @packets[at].packet.detours

    if not @nodes.is_live(@packets[at].to) { return :lost_at(@packets[at].to) }
    if @deliver_packet(at, now) is some(reply) { return :answered(reply) }
    at = @packets.size - 1
  }
}

// Follows a request from a balancer that has heard the controller's latest, while no server hears
// from the controller at all. Returns none if the request's token is a guess.
pub fn Protocol.follow_latest_table(
  edit self,
  client: ClientId,
  request: Request,
  now: Duration,
) -> Trip? {
  // It never goes to a server that the controller has given up on, whatever stage a move is at.
  claim if result is some(:lost_at(server)) { (old @nodes).bucket.planned().names(server) }
  claim (result is none) == (request.token() is some(token) and token >= old @nodes.next_token)

  @publish()
  (route_index, packet_index) = (@published.size - 1, @packets.size)
  @send(client, request, route_index)
  if @packets.size == packet_index { return none }

  if @nodes.bucket.revised_offer() is some(offer) {
    @questions.push(SentQuestion { to: @nodes.bucket.route.owner, route: offer })
    @deliver_offer(route_index, @questions.size - 1)
  }

  @follow(packet_index, now)
}
