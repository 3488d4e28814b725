// Each server's standing, and the targets that follow from their weights. A standing only changes
// through `set`, and the targets only through `retarget`.
import ./allotment { Allotment, FormerTargets, are_former }
import ./route { ServerId }
import ./shares { Count, Weight }
import ./standing { Standing }

pub type Roster {
  pub readonly standings: List<Standing>,
  pub readonly allotment: Allotment,
  // These two are indexes, which spare a tick from looking at every server.
  pub readonly draining: Set<ServerId> = Set(),
  pub readonly crashed: Set<ServerId> = Set(),
  // The servers that are new, or have a new weight, since the last `retarget`.
  pub readonly reweighed: List<ServerId> = [],
}
  claim every server: ServerId {
    @draining.has(server) == (@standings.get(server) is some(standing) and standing.is_draining())
  }
  claim every server: ServerId {
    @crashed.has(server) == (@standings.get(server) is some(:crashed(_)))
  }
  claim @allotment.weights.size <= @standings.size
  claim every server in @reweighed { server < @standings.size }
  claim every server, standing in @standings {
    @reweighed.has(server) or @allotment.weights.get(server) == standing.weight()
  }

pub fn Roster.new(weights: [Weight], buckets: Count) -> Roster {
  Roster {
    standings: weights.map(weight => Standing.serving(weight)),
    allotment: Allotment(weights, buckets),
  }
}

// Changes a server's standing, or adds the next server.
pub fn Roster.set(edit self, server: ServerId, standing: Standing) {
  if server == @standings.size {
    @standings.push(:standby)
    @reweighed.push(server)
  } else if @standings[server].weight() != standing.weight() {
    @reweighed.push(server)
  }

  was = replace(edit @standings[server], standing)
  refile(edit @draining, server, was.is_draining(), standing.is_draining())
  refile(edit @crashed, server, was is :crashed(_), standing is :crashed(_))
}

// Has the targets follow all the new weights together.
pub fn Roster.retarget(edit self) -> FormerTargets {
  claim @reweighed.is_empty() and are_former(result, old @allotment.targets, @allotment.targets)

  former = @allotment.weigh(@reweighed.map(server => (server, @standings[server].weight())))
  @reweighed.clear()
  former
}

// Returns how many buckets each server should own.
pub fn Roster.targets(self) -> [Int] { @allotment.targets }

pub fn Roster.in_service(self) -> List<ServerId> {
  List.filled_by(@standings.size, id => ServerId(id)).filter(id => @standings[id] is :serving(_))
}

fn refile(edit index: Set<ServerId>, server: ServerId, was_in: Bool, is_in: Bool) {
  if is_in and not was_in { index.add(server) }
  if was_in and not is_in { index.swap_remove(server) }
}

test "the targets wait for `retarget`, and then follow every new weight" {
  var roster = Roster([1, 1], 6)
  roster.set(0, :draining)
  roster.set(2, :serving(2))
  expect roster.targets() == [3, 3] and roster.draining.keys() == [0]
  expect roster.retarget() == Map.of_pairs([(0, 3), (1, 3), (2, 0)])
  expect roster.targets() == [0, 2, 4] and roster.in_service() == [1, 2]

  roster.set(0, :released)
  expect roster.reweighed.is_empty() and roster.draining.is_empty()
}
