// Checks that planned moves only go to servers that could be reached.
import ./bucket { Bucket }
import ./route { BucketId, ServerId }
import ./scenario { Scenario }
import ./simulation { Simulation }

// What the controller had from this time on.
pub data View { time: Duration, buckets: List<Bucket>, targets: List<Int> }

pub fn view_of(simulation: Simulation) -> View {
  controller = simulation.controller
  View {
    time: simulation.agenda.now,
    buckets: controller.table.buckets,
    targets: controller.targets(),
  }
}

// Counts the offers as if they had been confirmed.
pub fn View.planned_for(self, server: ServerId) -> Int {
  @buckets.count(bucket => bucket.planned().owner == server)
}

// No planned move hands a bucket to a server that has been out of reach ever since the move became
// possible. So if the new owner is out of reach, the move was possible all the while, and before.
pub fn audit_moves(simulation: Simulation, edit views: List<View>) {
  controller = simulation.controller
  before = views[views.size - 1]
  if before.buckets == controller.table.buckets and before.targets == controller.targets() {
    return
  }

  var owned = List.filled_by(simulation.servers.size, server => before.planned_for(server))
  for id, bucket in controller.table.buckets {
    if move_of(bucket) == move_of(before.buckets[id]) { continue }
    (from, to) = move_of(bucket) else continue
    if out_of_reach_since(simulation.scenario, to, simulation.agenda.now) is some(lost) {
      first = views.find_last_where(view => view.time < lost) else 0
      expect views[first..].all(view => is_possible(view, id, from, to, owned))
    }

    owned[from] -= 1
    owned[to] += 1
  }

  views.push(view_of(simulation))
}

// An offer that has dropped a crashed server is still the same move, unless that calls it off.
fn move_of(bucket: Bucket) -> (ServerId, ServerId)? {
  (from, to) = (bucket.route.owner, bucket.planned().owner)
  if from == to { none } else { (from, to) }
}

// The view's targets have to call for the move by what the servers owned then, and by `owned` too.
fn is_possible(view: View, id: BucketId, from: ServerId, to: ServerId, owned: [Int]) -> Bool {
  bucket = view.buckets[id]
  bucket.offer is none
    and bucket.route.owner == from
    and bucket.route.earlier.count(server => server != to) < bucket.history
    and min(owned[from], view.planned_for(from)) > (view.targets.get(from) else 0)
    and max(owned[to], view.planned_for(to)) < (view.targets.get(to) else 0)
}

// Returns none if the server can answer the controller now.
fn out_of_reach_since(scenario: Scenario, server: ServerId, now: Duration) -> Duration? {
  var since: Duration? = none
  for step in reverse scenario.steps {
    is_out = match step.change {
      :crash(crashed) => crashed == server
      :outage(node, _, length) if node == :controller or node == :server(server) =>
        step.time + length > now or (since is some(next) and step.time + length >= next)
      else => false
    }

    if is_out and step.time <= now { since = step.time }
  }

  since
}
