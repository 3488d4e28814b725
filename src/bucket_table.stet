// The controller's buckets, with the indexes that spare it from looking at every one of them. A
// bucket only changes through `put`, which keeps those up to date.
import sorted { SortedSet }
import ./bucket { Bucket }
import ./route { BucketId, Route, ServerId }

// The buckets that a server owns and that aren't on offer, either with or without earlier owners.
pub data Shelf { owner: ServerId, has_history: Bool }

pub type BucketTable {
  pub readonly buckets: List<Bucket>,
  pub readonly changed: Set<BucketId> = Set(),  // Since the last `close_tick`.
  // Any server that isn't here owns just its target, and will when the offers are confirmed.
  pub readonly uneven: Set<ServerId> = Set(),
  pub readonly newest_version: Int = 0,  // Of any route or offer.
  owned: Map<ServerId, Int> = Map(),
  planned: Map<ServerId, Int> = Map(),
  free: Map<Shelf, SortedSet<BucketId>> = Map(),
  named: Map<ServerId, Set<BucketId>> = Map(),
  awaited: Map<ServerId, SortedSet<BucketId>> = Map(),  // The buckets that wait for each server.
}
  claim every server: ServerId {
    (@planned.get(server) else 0) == count_planned(@buckets, server)
  }
  claim every bucket in @buckets { bucket.planned().version <= @newest_version }
  claim every id, bucket in @buckets {
    every server: ServerId {
      if bucket.planned().names(server) { @named.get(server) is some(ids) and ids.has(id) }
    }
  }

pub spec fn count_planned(buckets: [Bucket], server: Int) -> Int {
  buckets.count(bucket => bucket.planned().owner == server)
}

pub fn BucketTable.new(take buckets: List<Bucket>) -> BucketTable {
  claim result.buckets == old buckets

  var table = BucketTable { buckets }
  for id in 0..table.buckets.size { table.add_to_indexes(id) }
  table
}

pub fn BucketTable.put(edit self, id: BucketId, take bucket: Bucket) {
  claim @buckets == (old @buckets).with_item_at(id, old bucket)

  @remove_from_indexes(id)
  @uneven.extend([@buckets[id].route.owner, @buckets[id].planned().owner])
  @uneven.extend([bucket.route.owner, bucket.planned().owner])
  @buckets[id] = bucket
  @add_to_indexes(id)
  @changed.add(id)
}

// Call this for each server whose target changes. At first, each has to own just its target.
pub fn BucketTable.note_new_target(edit self, server: ServerId) { @uneven.add(server) }

// Call this once a tick has published the changes.
pub fn BucketTable.close_tick(edit self, targets: [Int]) {
  @changed = Set()
  @uneven.retain(server => {
    (@owned.get(server) else 0) != targets[server]
      or (@planned.get(server) else 0) != targets[server]
  })
}

// Goes by the published routes.
pub fn BucketTable.owned_by(self, server: ServerId) -> Int { @owned.get(server) else 0 }

// Counts the offers as if they had been confirmed.
pub fn BucketTable.planned_for(self, server: ServerId) -> Int {
  claim result == count_planned(@buckets, server)

  @planned.get(server) else 0
}

pub fn BucketTable.count_on(self, shelf: Shelf) -> Int { @free.get(shelf)?.size() else 0 }

// Returns the shelf's first bucket that's numbered `first` or higher.
pub fn BucketTable.next_on(self, shelf: Shelf, first: BucketId) -> BucketId? {
  (try @free.get(shelf)).iter().at_least(first).first()
}

// Says whether any route or offer names the server. An offer names all that its route does.
pub fn BucketTable.names(self, server: ServerId) -> Bool {
  claim result or every bucket in @buckets { not bucket.planned().names(server) }

  @named.get(server) is some(ids) and not ids.is_empty()
}

// Returns the buckets whose route or offer names the server.
pub fn BucketTable.naming(self, server: ServerId) -> List<BucketId> {
  claim every id, bucket in @buckets { result.has(id) or not bucket.planned().names(server) }

  ids = @named.get(server) else return []
  ids.keys()
}

pub fn BucketTable.is_balanced(self, targets: [Int]) -> Bool {
  @uneven.all(server => @owned_by(server) == targets[server])
}

// Says whether no bucket has an offer, an earlier owner or a change to publish.
pub fn BucketTable.is_quiet(self) -> Bool { @awaited.is_empty() and @changed.is_empty() }

// Returns the servers that some bucket is waiting to hear from, in the order that the buckets first
// name them. The network draws each message's fate in turn, so reports depend on this order.
pub fn BucketTable.awaited_servers(self) -> List<ServerId> {
  var firsts = @awaited.map((server, ids) => {
    id = ids.first() else panic("an empty set isn't kept")
    (id, @buckets[id].route.earlier.find(server) else 0, server)
  })

  firsts.sort()
  firsts.map(((_, _, server)) => server)
}

// Returns the route to send with each bucket that's waiting to hear from this server.
pub fn BucketTable.questions_for(self, server: ServerId) -> List<(BucketId, Route)> {
  ids = @awaited.get(server) else return []
  ids.iter().map(id => (id, @buckets[id].planned()))
}

fn BucketTable.add_to_indexes(edit self, id: BucketId) {
  @owned.get_or_insert(@buckets[id].route.owner, 0) += 1
  planned = @buckets[id].planned()
  @planned.get_or_insert(planned.owner, 0) += 1
  if shelf_of(@buckets[id]) is some(shelf) { _ = @free.get_or_insert(shelf, SortedSet()).add(id) }
  @newest_version = max(@newest_version, planned.version)
  @named.get_or_insert(planned.owner, Set()).add(id)
  for server in planned.earlier { @named.get_or_insert(server, Set()).add(id) }
  for server in @buckets[id].awaited() { _ = @awaited.get_or_insert(server, SortedSet()).add(id) }
}

fn BucketTable.remove_from_indexes(edit self, id: BucketId) {
  @owned.get_or_insert(@buckets[id].route.owner, 0) -= 1
  planned = @buckets[id].planned()
  @planned.get_or_insert(planned.owner, 0) -= 1
  if shelf_of(@buckets[id]) is some(shelf) {
    _ = @free.get_or_insert(shelf, SortedSet()).remove(id)
  }

  @named.get_or_insert(planned.owner, Set()).swap_remove(id)
  for server in planned.earlier { @named.get_or_insert(server, Set()).swap_remove(id) }
  for server in @buckets[id].awaited() {
    edit ids = @awaited.get(server) else panic("every bucket is in the indexes")
    _ = ids.remove(id)
    if ids.is_empty() { _ = @awaited.swap_remove(server) }
  }
}

fn shelf_of(bucket: Bucket) -> Shelf? {
  if bucket.offer is not none { return none }
  Shelf { owner: bucket.route.owner, has_history: not bucket.route.earlier.is_empty() }
}
