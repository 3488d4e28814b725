// A packet's trip ends, and it ends at its connection unless a dead server is in the way.
part of protocol

pub type Trip = answered(Reply) | lost_at(ServerId)

// Each hop forward is by a newer route, and each hop back uses up an earlier owner.
spec fn makes_progress(sent: SentPacket) -> Bool {
  packet = sent.packet
  if packet.untried is some(untried) {
    packet.request != :open and packet.detours + untried.size <= 2 * sent.guide.version
  } else {
    sent.to == packet.route.owner and packet.detours <= packet.route.version
  }
}

spec fn is_held(nodes: Nodes, packet: Packet) -> Bool {
  any server: ServerId { holds(nodes, server, packet) }
}

spec fn is_reply_to(request: Request, reply: Reply) -> Bool {
  match request {
    :open => reply.kind == :accepted
    :fetch(token, chunk) => reply == Reply { token, kind: :chunk(chunk) }
    :close(token) => reply == Reply { token, kind: :closed }
  }
}

// The packet goes by the route in force, and nobody who's left to try on that is dead.
spec fn has_clear_way(nodes: Nodes, sent: SentPacket) -> Bool {
  nodes.is_live(sent.to)
    and (sent.packet.untried is not none or sent.packet.route == nodes.current)
    and every server in (sent.packet.untried else nodes.current.earlier) { nodes.is_live(server) }
}

spec fn is_passed_on(before: Nodes, sent: SentPacket, after: Nodes, next: SentPacket) -> Bool {
  next.packet.client == sent.packet.client
    and next.packet.request == sent.packet.request
    and next.packet.detours == sent.packet.detours + 1
    and (not is_held(before, sent.packet) or is_held(after, next.packet))
    and (not has_clear_way(before, sent) or has_clear_way(after, next))
}

// Delivers a packet, and then each one that it's passed on as, with no loss.
pub fn Protocol.follow(edit self, index: Size, now: Duration) -> Trip {
  require index < @packets.size

  spec first = (old @packets)[index]
  claim terminates

  // If a live server holds the connection, the client gets what it asked for, however old the
  // packet's route is. Only a dead server can stop it, and none can if its way was clear.
  claim if result is :answered(reply) and is_held(old @nodes, first.packet) {
    is_reply_to(first.packet.request, reply)
  }

  claim if result is :lost_at(server) {
    not @nodes.is_live(server) and not has_clear_way(old @nodes, first)
  }

  var at = index
  loop {
    invariant @packets[at].packet.request == first.packet.request
    invariant if is_held(old @nodes, first.packet) { is_held(@nodes, @packets[at].packet) }
    invariant if has_clear_way(old @nodes, first) { has_clear_way(@nodes, @packets[at]) }
    decreases 2 * @nodes.current.version - @packets[at].packet.detours

    if not @nodes.is_live(@packets[at].to) { return :lost_at(@packets[at].to) }
    if @deliver_packet(at, now) is some(reply) { return :answered(reply) }
    at = @packets.size - 1
  }
}
