// What clients, balancers and servers send to each other.
import ./route { BucketId, Route, ServerId }

// Stands for a client's address and port. Each client makes one connection.
pub type ClientId = Size

// Stands for the first sequence number that a TCP server picks, which the client echoes. It says
// nothing of where a connection is. If a repeated `open` was accepted by two servers, it lets each
// tell whether the client went on with it or with the other.
pub type Token = Int

pub type Request = open | fetch(token: Token, chunk: Int) | close(token: Token)

pub fn Request.token(self) -> Token? {
  match self {
    :open => none
    :fetch(token, _) | :close(token) => token
  }
}

// Replies go straight from a server to the client.
pub type ReplyKind = accepted | chunk(Int) | closed | reset
pub data Reply { token: Token, kind: ReplyKind }

// A client's request, with the header that a balancer adds and that servers update.
pub data Packet {
  client: ClientId,
  request: Request,
  bucket: BucketId,
  route: Route,  // The newest that any node on its way has known.
  // A revised offer for the route's owner, on the first hop only. It's rare, so it's kept apart.
  offer: Frozen<Route>? = none,
  // The earlier owners that are still to be tried, or none until the packet has reached the owner.
  untried: List<ServerId>? = none,
  detours: Int = 0,  // How often a server has passed it on.
}

// The most hops that a packet can still take to reach a server, once no route names that server.
// `version` is that of its bucket's route. ./protocol proves that this is enough.
pub fn max_hops(servers: Size, version: Int) -> Int { 2 * (min(servers - 1, max(version, 0)) + 1) }

// So the controller can work it out later, when the balancers have caught up.
pub proof fn max_hops_only_grows(servers: Size, version: Int, more: Size, newer: Int) {
  require servers <= more, version <= newer

  claim max_hops(servers, version) <= max_hops(more, newer)
}
