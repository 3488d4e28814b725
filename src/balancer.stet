// A balancer's rules. It keeps nothing about connections, only its copy of the table.
import ./packet { ClientId, Packet, Request }
import ./route { BucketId, Route }

pub type BalancerId = Size

// The routes that have changed since the last version of the table that a balancer confirmed, and
// those buckets' revised offers.
pub data Update {
  version: Int,
  routes: List<(BucketId, Route)>,
  offers: List<(BucketId, Route)> = [],
}

pub type Balancer {
  pub readonly version: Int = 0,
  pub readonly routes: List<Route>,
  offers: Map<BucketId, Route> = Map(),  // Those that are newer than their buckets' routes.
}

pub fn Balancer.new(take routes: List<Route>) -> Balancer { Balancer { routes } }

// Returns the version to confirm to the controller.
pub fn Balancer.apply(edit self, update: Update) -> Int {
  if update.version <= @version { return @version }

  for (bucket, route) in update.routes { @routes[bucket].learn(route) }
  for (bucket, offer) in update.offers { @offers.get_or_insert(bucket, offer).learn(offer) }
  @offers.retain((bucket, offer) => offer.version > @routes[bucket].version)
  @version = update.version
  @version
}

// Returns the packet to send to the owner that its route names.
pub fn Balancer.forward(self, client: ClientId, request: Request) -> Packet {
  bucket = bucket_of(client, @routes.size)
  offer = @offers.get(bucket).map(revised => Frozen.of(revised))
  Packet { client, request, bucket, route: @routes[bucket], offer }
}

// Every balancer has to use the same hash.
pub fn bucket_of(client: ClientId, buckets: Size) -> BucketId {
  require buckets > 0

  spread = u64(client) *% 0x9e37_79b9_7f4a_7c15
  mixed = (spread ^ (spread >> 32)) *% 0xd6e8_feb8_6659_fd93
  Int(mixed >> 16) % buckets
}

test "a late update doesn't undo a newer one" {
  newest = Route { version: 2, owner: 2 }
  var balancer = Balancer([Route { owner: 0 }])
  expect balancer.apply(Update { version: 5, routes: [(0, newest)] }) == 5
  expect balancer.apply(Update { version: 4, routes: [(0, Route { version: 1, owner: 1 })] }) == 5
  expect balancer.forward(9, :open).route == newest
}

test "packets carry the newest revised offer, until the route has caught up with it" {
  route = Route { version: 2, owner: 1 }
  (older, newer) = (Route { version: 4, owner: 2, earlier: [1] }, Route { version: 5, owner: 1 })
  late = Update { version: 1, routes: [(0, route)], offers: [(0, older)] }
  var balancer = Balancer([Route { owner: 0 }])
  _ = balancer.apply(Update { version: 2, routes: [(0, route)], offers: [(0, newer)] })
  _ = balancer.apply(late)
  expect balancer.forward(9, :open).route == route
    and balancer.forward(9, :open).offer?.value == newer

  _ = balancer.apply(Update { version: 3, routes: [(0, newer)] })
  _ = balancer.apply(late)
  expect balancer.forward(9, :open).route == newer and balancer.forward(9, :open).offer is none
}

test "clients are spread over the buckets" {
  var counts = List.filled(16, 0)
  for client in 0..16_000 { counts[bucket_of(client, 16)] += 1 }
  expect counts.all(count => 900 <= count <= 1100)
}
