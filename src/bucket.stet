// The controller's rules for one bucket.
//
// A move has two steps. The new route is first offered to the owner alone, and it's only published
// once the owner has confirmed it. So a server that believes it owns a bucket really does, and one
// that has lost a bucket always knows who it went to.
//
// If the new owner crashes in between, the move is called off. The owner may have heard of it, so
// that takes an offer too, of the route that it had. An offer that a crash has revised also goes to
// the balancers, whose packets take it to an owner that the controller can't reach.
import ./route { Route, ServerId }
import ./shares { Count }

// A server's reply to a question: the newest route that it knows, and whether it's done with the
// bucket, which means that by that route it isn't the owner, and that it has no connections there.
pub data Answer { version: Int, is_done: Bool }

pub type Bucket {
  pub readonly route: Route,          // What the balancers are told.
  pub readonly offer: Route? = none,  // A move that the owner has yet to confirm.
  pub readonly history: Count,        // How many earlier owners a route has room for.
}
  claim @route.earlier.size <= @history and not @route.earlier.has(@route.owner)
  claim if @offer is some(next) {
    next.version > @route.version + @route.earlier.size
      and next.earlier.size <= @history
      and not next.earlier.has(next.owner)
  }
  claim @route.earlier.all_distinct(server => server)
  claim if @offer is some(next) { next.earlier.all_distinct(server => server) }
  // Each earlier owner came from a move, which raised the version.
  claim @route.earlier.size <= @route.version
  claim if @offer is some(next) { next.earlier.size <= next.version }
  // A move forgets nobody.
  claim if @offer is some(next) {
    next.names(@route.owner) and every server in @route.earlier { next.names(server) }
  }
  claim if @offer is some(next) {
    every server in next.earlier { @route.names(server) }
  }
  claim every pub method { @comes_after(old self) }

pub fn Bucket.new(owner: ServerId, history: Count) -> Bucket {
  Bucket { route: Route { owner }, history }
}

// Returns the route as it will be when the move that's under way, if any, has been confirmed.
pub fn Bucket.planned(self) -> read Route {
  if @offer is some(next) { next } else { @route }
}

// Returns the offer if a crash has changed it, so that the owner may be going by an older form.
pub fn Bucket.revised_offer(self) -> read Route? {
  if @offer is some(next) and next.version > @first_offer_version() { next } else { none }
}

// This leaves a version free for each earlier owner that may crash while the offer waits. So it
// stays the same for as long as the offer does.
fn Bucket.first_offer_version(self) -> Int { @route.version + @route.earlier.size + 1 }

// The route or the offer used to name this server, and no longer does.
pub spec fn Bucket.has_forgotten(self, server: ServerId, before: Bucket) -> Bool {
  (before.route.names(server) and not @route.names(server))
    or (before.planned().names(server) and not @planned().names(server))
}

// None of these servers is an earlier owner, or has any part in the offer.
pub spec fn Bucket.skips(self, servers: Set<ServerId>) -> Bool {
  (every server in @route.earlier { not servers.has(server) })
    and if @offer is some(next) {
      not servers.has(next.owner) and every server in next.earlier { not servers.has(server) }
    }
}

// The bucket has a new owner and a newer route, with all of its other earlier owners and no more.
pub spec fn Bucket.has_failed_over(self, before: Bucket) -> Bool {
  before.offer is none
    and @offer is none
    and @route.version > before.route.version
    and every server: ServerId {
      @route.earlier.has(server) == (before.route.earlier.has(server) and server != @route.owner)
    }
}

// Until its route's version rises, all that can happen to a bucket is that it's offered.
pub spec fn Bucket.comes_after(self, before: Bucket) -> Bool {
  @route.version > before.route.version
    or (@route.version == before.route.version and (@offer is not none or self == before))
}

// A move back to an earlier owner always fits, since that server only changes places.
pub fn Bucket.has_room(self, to: ServerId) -> Bool {
  @route.earlier.size < @history or @route.earlier.has(to)
}

// Offers the bucket to another server. Returns false if the move has to wait.
pub fn Bucket.start_move(edit self, to: ServerId) -> Bool {
  spec to_remember = 1 + (old @route).earlier.count(server => server != to)
  claim result == (old @offer is none and to != @route.owner and to_remember <= @history)
  claim @route == old @route
  claim if result { @offer is some(next) and next.owner == to } else { @offer == old @offer }

  if @offer is not none or to == @route.owner or not @has_room(to) { return false }
  var earlier = without(@route.earlier, to)
  earlier.insert(0, @route.owner)
  @offer = Route { version: @first_offer_version(), owner: to, earlier }
  true
}

// Returns the servers that the controller is waiting to hear from. Each is sent `planned()`.
pub fn Bucket.awaited(self) -> List<ServerId> {
  if @offer is none { @route.earlier } else { [@route.owner] }
}

// The server is an earlier owner, or has a part in the offer.
pub spec fn Bucket.involves(self, server: ServerId) -> Bool {
  @route.earlier.has(server) or (@offer is some(next) and next.names(server))
}

pub fn Bucket.involved(self) -> List<ServerId> {
  claim every server: ServerId { result.has(server) == @involves(server) }

  if @offer is some(next) { next.earlier + [next.owner] } else { @route.earlier }
}

// Says whether hearing this would change the bucket.
pub fn Bucket.is_news(self, server: ServerId, answer: Answer) -> Bool {
  answer.version == @planned().version
    and if @offer is none {
      answer.is_done and @route.earlier.has(server)
    } else {
      server == @route.owner
    }
}

pub fn Bucket.hear(edit self, server: ServerId, answer: Answer) {
  claim (self != old self) == (old self).is_news(server, answer)
  claim every other: ServerId { (old self).involves(other) or not @involves(other) }

  // Nobody is forgotten but a server that says that it's done with the route in force.
  claim every other: ServerId {
    if (old @route).names(other) and not @route.names(other) {
      other == server and answer.is_done and answer.version == (old self).planned().version
    }
  }

  if answer.version != @planned().version { return }
  if server == @route.owner { @publish_offer() }
  if answer.is_done and @offer is none { @forget(server) }
}

// Stops waiting for a server that has crashed. If it's the owner, the bucket needs `fail_over`. An
// earlier owner is dropped even during an offer, and from the offer too, or it would swallow the
// packets of those behind it. A move to it is called off.
pub fn Bucket.give_up_on(edit self, crashed: ServerId) {
  claim every server: ServerId { server == crashed or not @has_forgotten(server, old self) }
  claim every server: ServerId {
    if @planned().names(server) { (old self).planned().names(server) }
  }

  claim not @route.earlier.has(crashed) and not (@offer is some(next) and next.names(crashed))

  // The bucket stays with a live owner, who is told so.
  claim if crashed != old @route.owner and (old @offer)?.owner == crashed {
    @route.owner == old @route.owner and @offer?.owner == @route.owner
  }

  if crashed == @route.owner { @publish_offer() }
  if @offer is some(next) and next.owner == crashed {
    @offer = Route { ..@route, version: next.version + 1 }
  }

  @forget(crashed)
}

// Takes the bucket from an owner that has crashed. That owner can't confirm the move, and it has no
// connections to remember, so the move needs neither an offer nor room.
pub fn Bucket.fail_over(edit self, to: ServerId) {
  require @offer is none

  claim @route.owner == to and @has_failed_over(old self)
  claim every server: ServerId {
    server == old @route.owner or not @has_forgotten(server, old self)
  }

  @route = Route { version: @route.version + 1, owner: to, earlier: without(@route.earlier, to) }
}

fn Bucket.publish_offer(edit self) {
  if @offer is some(next) { self = Bucket { route: next, history: @history } }
}

fn Bucket.forget(edit self, server: ServerId) {
  drop_earlier(edit @route, server)
  if edit @offer is some(next) and server != @route.owner { drop_earlier(edit next, server) }
}

fn drop_earlier(edit route: Route, server: ServerId) {
  if not route.earlier.has(server) { return }
  route.earlier = without(route.earlier, server)
  route.version += 1
}

fn without(servers: [ServerId], unwanted: ServerId) -> List<ServerId> {
  claim result.size + (if servers.has(unwanted) { 1 } else { 0 }) <= servers.size
  claim every server: ServerId {
    result.has(server) == (servers.has(server) and server != unwanted)
  }

  claim if servers.all_distinct(server => server) { result.all_distinct(server => server) }

  servers.filter(server => server != unwanted)
}
