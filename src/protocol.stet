// The proof that the controller's and the servers' rules work together. It isn't part of the
// command.
//
// A Protocol is one bucket and any number of servers, which run the real rules of ./bucket and
// ./slot. Each public method is something that can happen next, and they may come in any order.
// Every message that was ever sent stays in a list, to be delivered late, again or never, and a
// balancer may use any route that was ever published.
part protocol_leaving, protocol_trips

import ./bucket { Answer, Bucket }
import ./packet { ClientId, Packet, Reply, Request, Token, max_hops }
import ./route { Route, ServerId }
import ./shares { Count }
import ./slot { Slot }

data SentQuestion { to: ServerId, route: Route }
data SentAnswer { from: ServerId, answer: Answer }

data SentPacket {
  to: ServerId,
  packet: Packet,
  guide: Route,        // The route that sent it here. On its way back, that stays the owner's.
  first_version: Int,  // Of the route that its balancer gave it.
  passes: Int = 0,     // How often a server has passed it on since the unlisting.
}

data Nodes {
  bucket: Bucket,
  slots: List<Slot>,
  crashed: Set<ServerId> = Set(),
  // The route in force. It becomes the offer as soon as the owner hears that, which is before the
  // controller knows. No node can see it.
  current: Route,
  // Who the owner is in each version of the route. No node sees this either.
  owners: List<ServerId>,
  next_token: Token = 0,
}

pub type Protocol {
  nodes: Nodes,
  published: List<Route>,
  questions: List<SentQuestion> = [],
  answers: List<SentAnswer> = [],
  packets: List<SentPacket> = [],
  unlisting: Unlisting? = none,
}
  // The controller never forgets a live server that has connections.
  claim remembers_all(@nodes, @nodes.bucket.planned())
  // No packet goes round in circles: it has at most two detours for each version of the route.
  claim every sent in @packets { sent.packet.detours <= 2 * @nodes.current.version }
  // A packet only reaches an unlisted server if its balancer had an older route, and then within
  // `max_hops` of the unlisting or of that balancer, whichever came later.
  claim if @unlisting is some(unlisting) and not @nodes.crashed.has(unlisting.server) {
    every sent in @packets {
      if sent.to == unlisting.server {
        sent.first_version < unlisting.version
          and 1 + sent.passes <= max_hops(unlisting.slots.size, unlisting.version)
      }
    }
  }
  // The rest say why. Nothing that a node knows, or could yet be told, misleads it.
  claim remembers_all(@nodes, @nodes.current)
  claim @nodes.bucket.route == @nodes.current or is_handed_over(@nodes)
  claim every server in @nodes.bucket.planned().earlier { server < @nodes.slots.size }
  claim lists_owners(@nodes)
  claim has_one_move_at_most(@nodes)
  claim is_safe_route(@nodes, @nodes.bucket.route)
  claim every server in 0..@nodes.slots.size {
    @nodes.slots[server].server == server and is_safe_route(@nodes, @nodes.slots[server].route)
  }
  claim every route in @published { is_safe_route(@nodes, route) }
  claim every sent in @questions { is_safe_question(@nodes, sent) }
  claim every sent in @answers { is_safe_answer(@nodes, sent) }
  claim every sent in @packets { is_safe_route(@nodes, sent.packet.route) }
  claim every sent in @packets { is_on_course(@nodes, sent) }
  // These limit a trip, and what's left of one after the unlisting.
  claim every sent in @packets { makes_progress(sent) }
  claim every sent in @packets { is_well_formed(@nodes, sent.guide) and follows_guide(sent) }
  claim every sent in @packets {
    0 <= sent.passes <= sent.packet.detours and (@unlisting is not none or sent.passes == 0)
  }
  claim knew_of_losses(@nodes, @nodes.slots, @nodes.bucket.route.version)
  claim if @unlisting is some(unlisting) {
    unlisting.version <= @nodes.bucket.route.version
      and unlisting.slots.size <= @nodes.slots.size
      and every id, slot in unlisting.slots { slot.route.version <= @nodes.slots[id].route.version }
  }
  claim if @unlisting is some(unlisting) {
    knew_of_losses(@nodes, unlisting.slots, unlisting.version)
  }
  claim if @unlisting is some(unlisting) and not @nodes.crashed.has(unlisting.server) {
    not @nodes.bucket.planned().names(unlisting.server)
      and (every slot in @nodes.slots { fits_unlisting(unlisting, slot.route) })
      and (every route in @published { fits_unlisting(unlisting, route) })
      and (every sent in @questions { fits_unlisting(unlisting, sent.route) })
      and every sent in @packets { fits_unlisting(unlisting, sent.packet.route) }
  }
  claim if @unlisting is some(unlisting) and not @nodes.crashed.has(unlisting.server) {
    every sent in @packets { is_running_out(unlisting, sent) }
  }

spec fn is_busy(nodes: Nodes, server: ServerId) -> Bool {
  server < nodes.slots.size
    and not nodes.crashed.has(server)
    and not nodes.slots[server].connections.is_empty()
}

spec fn holds(nodes: Nodes, server: ServerId, packet: Packet) -> Bool {
  server < nodes.slots.size
    and not nodes.crashed.has(server)
    and packet.request.token() is some(token)
    and nodes.slots[server].holds(packet.client, token)
}

// The route is the offer, or an older form of it that also names servers that have since crashed.
// One of those may be its owner, if the move has been called off.
spec fn is_offered(nodes: Nodes, route: Route) -> Bool {
  offer = nodes.bucket.offer else return false
  (route.owner == offer.owner or (nodes.crashed.has(route.owner) and route.names(offer.owner)))
    and is_well_formed(nodes, route)
    and last_free_version(nodes.bucket.route) < route.version
    and (route.version < offer.version or route == offer)
    and every server in offer.earlier { route.earlier.has(server) }
}

// The version that a route would reach if all of its earlier owners crashed.
spec fn last_free_version(route: Route) -> Int { route.version + route.earlier.size }

spec fn is_well_formed(nodes: Nodes, route: Route) -> Bool {
  route.earlier.size <= route.version < nodes.owners.size
    and nodes.owners[route.version] == route.owner
    and route.owner < nodes.slots.size
    and route.earlier.size < nodes.slots.size
    and (route.version < nodes.bucket.route.version or names_nobody_forgotten(nodes, route))
}

spec fn names_nobody_forgotten(nodes: Nodes, route: Route) -> Bool {
  every server: ServerId {
    if route.names(server) {
      nodes.bucket.planned().names(server) or nodes.crashed.has(server)
    }
  }
}

spec fn lists_owners(nodes: Nodes) -> Bool {
  route = nodes.bucket.route
  nodes.owners.size == nodes.bucket.planned().version + 1
    and is_well_formed(nodes, nodes.bucket.planned())
    and every version, owner in nodes.owners {
      if route.version <= version <= last_free_version(route) { owner == route.owner }
    }
}

spec fn has_one_move_at_most(nodes: Nodes) -> Bool {
  route = nodes.bucket.route
  every version, owner in nodes.owners {
    every later, next in nodes.owners {
      if route.version <= version <= later and owner != route.owner {
        next == owner or nodes.crashed.has(owner)
      }
    }
  }
}

// The owner has heard the offer, though the controller doesn't know that yet.
spec fn is_handed_over(nodes: Nodes) -> Bool {
  owner = nodes.bucket.route.owner
  is_offered(nodes, nodes.current)
    and owner < nodes.slots.size
    and nodes.slots[owner].route.version >= nodes.current.version
}

spec fn remembers_all(nodes: Nodes, route: Route) -> Bool {
  every server: ServerId {
    if is_busy(nodes, server) { route.names(server) }
  }
}

// An old route does no harm if its owner knows better, or if it's still good enough.
spec fn is_safe_route(nodes: Nodes, route: Route) -> Bool {
  is_believed = route.owner < nodes.slots.size
    and not nodes.crashed.has(route.owner)
    and nodes.slots[route.owner].route.version <= route.version

  is_well_formed(nodes, route)
    and (route.version < nodes.current.version or route == nodes.current)
    and (not is_believed or (route.owner == nodes.current.owner and remembers_all(nodes, route)))
}

spec fn is_safe_question(nodes: Nodes, sent: SentQuestion) -> Bool {
  is_safe_route(nodes, sent.route)
    or (is_offered(nodes, sent.route) and sent.to == nodes.bucket.route.owner)
}

// A server that said it was done can't have taken a connection since, unless the route has changed.
spec fn is_safe_answer(nodes: Nodes, sent: SentAnswer) -> Bool {
  is_fresh = sent.answer.is_done and sent.answer.version == nodes.current.version
  sent.answer.version <= nodes.current.version
    and (not is_fresh or (sent.from != nodes.current.owner and not is_busy(nodes, sent.from)))
}

// A packet that's going through the earlier owners hasn't missed its connection.
spec fn is_on_course(nodes: Nodes, sent: SentPacket) -> Bool {
  if sent.packet.request.token() is some(token) and token >= nodes.next_token { return false }
  untried = sent.packet.untried else return true
  every server: ServerId {
    if holds(nodes, server, sent.packet) { server == sent.to or untried.has(server) }
  }
}

pub fn Protocol.new(servers: Size, owner: ServerId, history: Count) -> Protocol {
  require owner < servers

  bucket = Bucket(owner, history)
  slots = List.filled_by(servers, server => Slot(server, bucket.route))
  nodes = Nodes { bucket, slots, current: bucket.route, owners: [owner] }
  Protocol { nodes, published: [bucket.route] }
}

pub fn Protocol.add_server(edit self) {
  first = @published.first() else return
  @nodes.slots.push(Slot(@nodes.slots.size, first))
}

// A client sends a request through a balancer. It can't guess a token that's yet to be picked.
pub fn Protocol.send(edit self, client: ClientId, request: Request, route_index: Size) {
  route = @published.get(route_index) else return
  if request.token() is some(token) and token >= @nodes.next_token { return }
  packet = Packet { client, request, bucket: 0, route }
  @packets.push(SentPacket { to: route.owner, packet, guide: route, first_version: route.version })
}

pub fn Protocol.deliver_packet(edit self, index: Size, now: Duration) -> Reply? {
  // A packet is never reset while a live server holds its connection.
  claim if result is some(reply) and reply.kind == :reset {
    every server: ServerId { not holds(old @nodes, server, (old @packets)[index].packet) }
  }

  // A live server drops nothing. It either replies or passes the same request on, and if a live
  // server holds the connection, no other replies.
  claim if (old @packets).get(index) is some(had) and (old @nodes).is_live(had.to) {
    if result is some(reply) {
      if is_held(old @nodes, had.packet) {
        holds(old @nodes, had.to, had.packet) and is_reply_to(had.packet.request, reply)
      }
    } else {
      @packets.size == old @packets.size + 1
        and is_passed_on(old @nodes, had, @nodes, @packets[@packets.size - 1])
    }
  }

  claim @nodes.current == old @nodes.current

  sent = @packets.get(index) else return none
  if not @nodes.is_live(sent.to) { return none }

  action = @nodes.slots[sent.to].receive(sent.packet, @nodes.next_token, now)
  @nodes.next_token += 1
  prove is_safe_route(@nodes, @nodes.slots[sent.to].route)
  prove every other in @packets { is_on_course(@nodes, other) }
  prove every server: ServerId {
    if holds(@nodes, server, sent.packet) { is_busy(@nodes, server) }
  }

  match action {
    :reply(reply) => reply
    :pass(to, packet) => {
      guide = if sent.packet.untried is none { packet.route } else { sent.guide }
      passes = if @unlisting is none { 0 } else { sent.passes + 1 }
      next = SentPacket { ..sent, to, packet, guide, passes }
      prove is_on_course(@nodes, next)
      if @unlisting is some(unlisting) {
        spec had = sent.packet.route.version
        proof fewer_know_better(unlisting.slots, sent.to, had, packet.route.version)
        prove @nodes.crashed.has(unlisting.server) or is_running_out(unlisting, next)
      }

      @packets.push(next)
      none
    }
  }
}

pub fn Protocol.start_move(edit self, to: ServerId) -> Bool {
  has_started = @can_own(to) and @nodes.bucket.start_move(to)
  proof has_fewer_earlier_owners(@nodes.bucket.planned(), @nodes.slots.size)
  @nodes.note_change()
  has_started
}

pub fn Protocol.ask(edit self, server: ServerId) {
  if not @nodes.bucket.awaited().has(server) { return }
  @questions.push(SentQuestion { to: server, route: @nodes.bucket.planned() })
}

pub fn Protocol.deliver_question(edit self, index: Size) {
  sent = @questions.get(index) else return
  if not @nodes.is_live(sent.to) { return }

  answer = @nodes.slots[sent.to].answer(sent.route)
  @nodes.current.learn(sent.route)
  @answers.push(SentAnswer { from: sent.to, answer })
}

// A packet brings its first server an offer, just before it's delivered. That may be anything that
// the server was ever asked about, from a balancer with any route that it owns.
pub fn Protocol.deliver_offer(edit self, route_index: Size, question_index: Size) {
  route = @published.get(route_index) else return
  sent = @questions.get(question_index) else return
  if sent.to != route.owner or not @nodes.is_live(sent.to) { return }

  @nodes.slots[sent.to].revise(route, sent.route)
  @nodes.current.learn(@nodes.slots[sent.to].route)
}

pub fn Protocol.deliver_answer(edit self, index: Size) {
  sent = @answers.get(index) else return
  @nodes.bucket.hear(sent.from, sent.answer)
  @nodes.note_change()
}

// The controller tells the balancers of the route.
pub fn Protocol.publish(edit self) { @published.push(@nodes.bucket.route) }

pub fn Protocol.expire(edit self, server: ServerId, cutoff: Duration) {
  if @nodes.is_live(server) { @nodes.slots[server].expire(cutoff) }
}

pub fn Protocol.crash(edit self, server: ServerId) { @nodes.crashed.add(server) }

pub fn Protocol.give_up_on(edit self, server: ServerId) {
  if not @nodes.crashed.has(server) { return }
  @nodes.bucket.give_up_on(server)
  @nodes.note_change()
}

pub fn Protocol.fail_over(edit self, to: ServerId) {
  if @nodes.bucket.offer is not none or not @nodes.crashed.has(@nodes.bucket.route.owner) { return }
  if @can_own(to) { @nodes.bucket.fail_over(to) }
  @nodes.note_change()
}

fn Nodes.is_live(self, server: ServerId) -> Bool {
  server < @slots.size and not @crashed.has(server)
}

// Call this when the controller has changed the bucket.
fn Nodes.note_change(edit self) {
  @current.learn(@bucket.route)
  @owners.grow_to(@bucket.planned().version, @bucket.route.owner)
  @owners.grow_to(@bucket.planned().version + 1, @bucket.planned().owner)
}
