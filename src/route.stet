// A route says where one bucket's connections may be. Only the controller makes routes. The other
// nodes hear of them late, twice or out of order, and keep the newest.

// Servers are numbered in the order that they were added, and a number is never used again.
pub type ServerId = Size
pub type BucketId = Size

pub data Route {
  version: Int = 0,              // It rises with each change to this bucket's route.
  owner: ServerId,               // The server that takes new connections.
  earlier: List<ServerId> = [],  // Past owners that may still have connections, latest first.
}

pub fn Route.names(self, server: ServerId) -> Bool { server == @owner or @earlier.has(server) }

pub fn Route.learn(edit self, heard: Route) {
  if heard.version > @version { self = heard }
}

test "a late route doesn't replace a newer one" {
  var route = Route { owner: 0 }
  route.learn(Route { version: 2, owner: 2, earlier: [1] })
  route.learn(Route { version: 1, owner: 1, earlier: [0] })
  expect route == Route { version: 2, owner: 2, earlier: [1] }
}
