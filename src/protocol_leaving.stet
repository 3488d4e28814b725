// Once the controller's routes no longer name a server, packets stop reaching it within `max_hops`.
//
// The proof watches one server, which may be any, from any such moment. A route from before that
// moment is called old.
part of protocol

data Unlisting {
  server: ServerId,
  version: Int,       // Of the published route, at that moment.
  slots: List<Slot>,  // As they were then.
}

// No move or failover gives the server this bucket from now on.
pub fn Protocol.unlist(edit self, server: ServerId) {
  if @unlisting is not none or @nodes.bucket.planned().names(server) { return }
  @unlisting = Unlisting { server, version: @nodes.bucket.route.version, slots: @nodes.slots }
}

fn Protocol.can_own(self, server: ServerId) -> Bool {
  server < @nodes.slots.size and @unlisting?.server != server
}

// Each live server that had lost the bucket by this version knew so.
spec fn knew_of_losses(nodes: Nodes, slots: [Slot], version: Int) -> Bool {
  every had, owner in nodes.owners {
    every lost, next in nodes.owners {
      if had < lost <= version and next != owner and not nodes.crashed.has(owner) {
        owner < slots.size and slots[owner].route.version > had
      }
    }
  }
}

spec fn follows_guide(sent: SentPacket) -> Bool {
  if not (sent.first_version <= sent.guide.version <= sent.packet.route.version) { return false }
  untried = sent.packet.untried else return sent.guide == sent.packet.route
  untried.size < sent.guide.earlier.size
    and sent.guide.earlier.has(sent.to)
    and every server in untried { sent.guide.earlier.has(server) }
}

// Only an old route can name the server, and it names no server that was added later.
spec fn fits_unlisting(unlisting: Unlisting, route: Route) -> Bool {
  if route.version < unlisting.version {
    route.owner < unlisting.slots.size and route.earlier.size < unlisting.slots.size
  } else {
    not route.names(unlisting.server)
  }
}

spec fn count_newer(slots: [Slot], version: Int) -> Int {
  slots.count(slot => slot.route.version > version)
}

// A server only passes a packet forward by an old route if it already knew better than the packet
// at the unlisting, so each does that at most once. Each hop back uses up an earlier owner.
spec fn is_running_out(unlisting: Unlisting, sent: SentPacket) -> Bool {
  (servers, version) = (unlisting.slots.size, sent.packet.route.version)
  if sent.packet.untried is some(untried) {
    (sent.to != unlisting.server and not untried.has(unlisting.server))
      or (sent.first_version < unlisting.version
        and sent.passes + untried.size < 2 * min(servers, unlisting.version))
  } else {
    version >= unlisting.version or sent.passes + count_newer(unlisting.slots, version) <= servers
  }
}

proof fn fewer_know_better(slots: [Slot], server: Int, had: Int, learned: Int) {
  require had <= learned

  claim count_newer(slots, learned) <= count_newer(slots, had)
  claim if 0 <= server < slots.size and had < slots[server].route.version <= learned {
    count_newer(slots, learned) < count_newer(slots, had)
  }

  if slots.size > 0 {
    fewer_know_better(slots[..slots.size - 1], server, had, learned)
  }
}

proof fn has_fewer_earlier_owners(route: Route, servers: Int) {
  require route.owner < servers, every server in route.earlier { server < servers }
  require route.earlier.all_distinct(server => server), not route.earlier.has(route.owner)

  claim route.earlier.size < servers

  pigeonhole_in_range(route.earlier + [route.owner], server => server, 0, servers)
}
