// The controller's buckets, with the indexes that spare it from looking at every one of them. A
// bucket only changes through `put`, which keeps those up to date.
import sorted { SortedSet }
import ./balancer { Update }
import ./bucket { Bucket }
import ./route { BucketId, Route, ServerId }
import ./shares { Count }

// The buckets that a server owns and that aren't on offer, either with or without earlier owners.
pub data Shelf { owner: ServerId, has_history: Bool }

// A bucket's route and the version of any revised offer, as the balancers have been sent them, and
// the first table that had both.
data Entry { route: Route, revision: Int? = none, since: Int }

spec fn Entry.is_for(self, bucket: Bucket) -> Bool {
  @route.version == bucket.route.version and @revision == bucket.revised_offer()?.version
}

// A count of buckets for each server.
data Tally { counts: List<Int> = [] }

fn Tally.of(self, server: ServerId) -> Int { @counts.get(server) else 0 }

fn Tally.add(edit self, server: ServerId, count: Int) {
  claim every other: ServerId {
    @of(other) == (old self).of(other) + if other == server { count } else { 0 }
  }

  @counts.grow_to(server + 1, 0)
  @counts[server] += count
}

pub type BucketTable {
  pub readonly buckets: List<Bucket>,
  pub readonly changed: Set<BucketId> = Set(),  // Since the last `publish`.
  pub readonly version: Int = 0,                // Of the table as it's published.
  // Any server that isn't here owns just its target, and will when the offers are confirmed.
  pub readonly uneven: Set<ServerId> = Set(),
  pub readonly newest_version: Int = 0,  // Of any route or offer.
  entries: List<Entry>,
  by_since: SortedSet<(Int, BucketId)> = SortedSet(),  // The entries that have ever changed.
  owned: Tally,
  planned: Tally,
  free: Map<Shelf, SortedSet<BucketId>>,
  involved: Map<ServerId, Set<BucketId>> = Map(),
  awaited: Map<ServerId, SortedSet<BucketId>> = Map(),  // The buckets that wait for each server.
}
  claim @entries.size == @buckets.size
  claim every id, bucket in @buckets { @changed.has(id) or @entries[id].is_for(bucket) }
  claim every server: ServerId { @planned.of(server) == count_planned(@buckets, server) }
  claim every bucket in @buckets { bucket.planned().version <= @newest_version }
  claim every id, bucket in @buckets {
    every server: ServerId { lists(@involved, server, id) or not bucket.involves(server) }
  }

pub spec fn BucketTable.is_published(self) -> Bool {
  every id, bucket in @buckets { @entries[id].is_for(bucket) }
}

spec fn lists(index: Map<ServerId, Set<BucketId>>, server: ServerId, id: BucketId) -> Bool {
  index.get(server) is some(ids) and ids.has(id)
}

pub spec fn count_planned(buckets: [Bucket], server: Int) -> Int {
  buckets.count(bucket => bucket.planned().owner == server)
}

// Each server gets as many buckets as its target, in order.
pub fn BucketTable.new(targets: [Int], history: Count) -> BucketTable {
  proved require every target in targets { target >= 0 }

  claim result.buckets.size == targets.sum()
  claim every bucket in result.buckets { bucket.offer is none and bucket.route.earlier.is_empty() }

  var buckets = List<Bucket>(), owned = Tally {}, free = Map<Shelf, SortedSet<BucketId>>()
  for owner, target in targets {
    invariant buckets.size == targets[..owner].sum()
    invariant every server: ServerId { owned.of(server) == count_planned(buckets, server) }

    var ids = SortedSet<BucketId>()
    for id in buckets.size..buckets.size + target { _ = ids.add(id) }
    free[Shelf { owner, has_history: false }] = ids
    owned.add(owner, target)
    buckets.grow_by(target, Bucket(owner, history))
  }

  entries = buckets.map(bucket => Entry { route: bucket.route, since: 0 })
  BucketTable { buckets, entries, owned, planned: owned, free }
}

pub fn BucketTable.put(edit self, id: BucketId, take bucket: Bucket) {
  claim @buckets == (old @buckets).with_item_at(id, old bucket)

  was = replace(edit @buckets[id], bucket)
  now = @buckets[id]
  @changed.add(id)
  @newest_version = max(@newest_version, now.planned().version)
  recount(edit @owned, edit @uneven, was.route.owner, now.route.owner)
  recount(edit @planned, edit @uneven, was.planned().owner, now.planned().owner)

  if shelf_of(was) is some(shelf) { unfile(edit @free, shelf, id) }
  if shelf_of(now) is some(shelf) { file(edit @free, shelf, id) }
  for server in was.awaited() { unfile(edit @awaited, server, id) }
  for server in now.awaited() { file(edit @awaited, server, id) }
  reinvolve(edit @involved, id, was.involved(), now.involved())
}

// Call this for each server whose target changes.
pub fn BucketTable.note_new_target(edit self, server: ServerId) { @uneven.add(server) }

// Makes the changes part of what the balancers are sent, under a new version if that differs.
pub fn BucketTable.publish(edit self, targets: [Int]) {
  claim @is_published() and @changed.is_empty()

  next = @version + 1
  for id in @changed {
    bucket = @buckets[id]
    revision = bucket.revised_offer()?.version
    if bucket.route.version != @entries[id].route.version or revision != @entries[id].revision {
      _ = @by_since.remove((@entries[id].since, id))
      _ = @by_since.add((next, id))
      @entries[id] = Entry { route: bucket.route, revision, since: next }
      @version = next
    }
  }

  @changed = Set()
  @uneven.retain(server => {
    @owned.of(server) != targets[server] or @planned.of(server) != targets[server]
  })
}

// Returns all that has been published since that version.
pub fn BucketTable.update_since(self, version: Int) -> Update {
  var update = Update { version: @version, routes: [] }
  for (_, id) in @by_since.iter().at_least((version + 1, 0)) {
    entry = @entries[id]
    update.routes.push((id, entry.route))
    if entry.revision is not none and @buckets[id].offer is some(offer) {
      update.offers.push((id, offer))
    }
  }

  update
}

// Goes by the routes, and not the offers.
pub fn BucketTable.owned_by(self, server: ServerId) -> Int { @owned.of(server) }

// Counts the offers as if they had been confirmed.
pub fn BucketTable.planned_for(self, server: ServerId) -> Int {
  claim result == count_planned(@buckets, server)

  @planned.of(server)
}

pub fn BucketTable.count_on(self, shelf: Shelf) -> Int { @free.get(shelf)?.size() else 0 }

// Returns the shelf's first bucket that's numbered `first` or higher.
pub fn BucketTable.next_on(self, shelf: Shelf, first: BucketId) -> BucketId? {
  (try @free.get(shelf)).iter().at_least(first).first()
}

// Says whether any route or offer names the server. An offer names all that its route does.
pub fn BucketTable.names(self, server: ServerId) -> Bool {
  claim result or every bucket in @buckets { not bucket.planned().names(server) }

  @planned.of(server) > 0 or (@involved.get(server) is some(ids) and not ids.is_empty())
}

// Returns the buckets in which any of these servers is an earlier owner, or has a part in the
// offer.
pub fn BucketTable.involving(self, servers: Set<ServerId>) -> Set<BucketId> {
  claim every id, bucket in @buckets {
    result.has(id) or every server in servers { not bucket.involves(server) }
  }

  var found = Set<BucketId>()
  for server in servers {
    invariant every done in servers {
      every id: BucketId {
        _rest.has(done) or found.has(id) or not lists(@involved, done, id)
      }
    }

    if @involved.get(server) is some(ids) { found.add_all(ids) }
  }

  found
}

pub fn BucketTable.is_balanced(self, targets: [Int]) -> Bool {
  @uneven.all(server => @owned_by(server) == targets[server])
}

// Says whether no bucket has an offer, an earlier owner or a change to publish.
pub fn BucketTable.is_quiet(self) -> Bool { @awaited.is_empty() and @changed.is_empty() }

// Returns the servers that some bucket is waiting to hear from, in the order that the buckets first
// name them. The network draws each message's fate in turn, so reports depend on this order.
pub fn BucketTable.awaited_servers(self) -> List<ServerId> {
  var firsts = @awaited.map((server, ids) => {
    id = ids.first() else panic("an empty set isn't kept")
    (id, @buckets[id].route.earlier.find(server) else 0, server)
  })

  firsts.sort()
  firsts.map(((_, _, server)) => server)
}

// Returns the route to send with each bucket that's waiting to hear from this server.
pub fn BucketTable.questions_for(self, server: ServerId) -> List<(BucketId, Route)> {
  ids = @awaited.get(server) else return []
  ids.iter().map(id => (id, @buckets[id].planned()))
}

fn recount(edit tally: Tally, edit uneven: Set<ServerId>, from: ServerId, to: ServerId) {
  if from == to { return }
  tally.add(from, -1)
  tally.add(to, 1)
  uneven.extend([from, to])
}

fn reinvolve(
  edit index: Map<ServerId, Set<BucketId>>,
  id: BucketId,
  before: [ServerId],
  after: [ServerId],
) {
  claim every server in after { lists(index, server, id) }
  claim every server: ServerId {
    every other: BucketId {
      other == id or lists(index, server, other) == lists(old index, server, other)
    }
  }

  for server in before {
    if edit index.get(server) is some(ids) { ids.swap_remove(id) }
  }

  for server in after { index.get_or_insert(server, Set()).add(id) }
}

fn file<K: Key + Copy + Owned>(edit index: Map<K, SortedSet<BucketId>>, key: K, id: BucketId) {
  _ = index.get_or_insert_by(key, () => SortedSet()).add(id)
}

fn unfile<K: Key>(edit index: Map<K, SortedSet<BucketId>>, key: K, id: BucketId) {
  edit ids = index.get(key) else panic("every bucket is in the indexes")
  _ = ids.remove(id)
  if ids.is_empty() { _ = index.swap_remove(key) }
}

fn shelf_of(bucket: Bucket) -> Shelf? {
  if bucket.offer is not none { return none }
  Shelf { owner: bucket.route.owner, has_history: not bucket.route.earlier.is_empty() }
}
