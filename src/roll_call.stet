// Tells the controller whether a server has answered it since a move became possible.
//
// At each tick the controller calls the servers that may be given buckets. A call has the number of
// its round, which the answer repeats. An answer may be slow, so it only counts for what was
// already so when its call went out.
import ./allotment { FormerTargets, are_former }
import ./bucket { Bucket }
import ./peaks { Peaks }
import ./route { BucketId, ServerId }
import ./shares { target_of }

// Calls are numbered from 1.
pub type Round = Int

// The version of a bucket's route, and the first round that was called with it in force.
data RouteAge { version: Int, since: Round }

// The targets that a server used to have. The low ones are negated.
data PastTargets { high: Peaks = Peaks(), low: Peaks = Peaks() }

pub data TargetRange { lowest: Int, highest: Int }

// What the controller had at some moment, when this round was the latest.
pub data Scene { round: Round, buckets: List<Bucket>, targets: List<Int> }

pub type RollCall {
  pub readonly next: Round = 1,
  answered: Map<ServerId, Round> = Map(),
  first_valid: Round = 1,  // An answer to an earlier call counts for no bucket.
  routes: List<RouteAge>,
  past_targets: Map<ServerId, PastTargets> = Map(),
  pub readonly scenes: ProofOnly<List<Scene>> = proof_only([]),
}
  claim @next >= 1 and every age in @routes { age.since >= 1 }
  claim every scene in @scenes { scene.round < @next }

// No route is taken to be older than it is.
pub spec fn RollCall.recalls_routes(self, buckets: [Bucket]) -> Bool {
  is_noted = @routes.size == buckets.size
    and every id, age in @routes { age.version <= buckets[id].route.version }

  is_noted and every scene in @scenes {
    scene.buckets.size == buckets.size and every id, then in scene.buckets {
      buckets[id].comes_after(then)
        and (scene.round < @routes[id].since or @routes[id].version <= then.route.version)
    }
  }
}

// Every target that a server has had is within those that are remembered.
pub spec fn RollCall.recalls_targets(self, targets: [Int]) -> Bool {
  every scene in @scenes {
    every server: ServerId {
      then = target_of(scene.targets, server)
      then == target_of(targets, server) or @recalls_target(server, then, scene.round)
    }
  }
}

spec fn RollCall.recalls_target(self, server: ServerId, target: Int, round: Round) -> Bool {
  @past_targets.get(server) is some(past)
    and past.high.has_reached(target, round)
    and past.low.has_reached(-target, round)
}

pub fn RollCall.new(buckets: [Bucket]) -> RollCall {
  RollCall { routes: buckets.map(bucket => RouteAge { version: bucket.route.version, since: 1 }) }
}

// Returns the number to send with this tick's calls.
pub fn RollCall.call(edit self) -> Round {
  @next += 1
  @next - 1
}

// This is for the proofs, and does nothing at run time.
pub fn RollCall.note_scene(edit self, buckets: [Bucket], targets: [Int]) {
  @scenes = proof_only(@scenes + [Scene { round: @next - 1, buckets, targets }])
}

pub fn RollCall.hear(edit self, server: ServerId, round: Round) {
  // An answer counts for its own server and round, and undoes no newer one.
  claim @last_answer(server) == max((old self).last_answer(server), round)
  claim every other: ServerId {
    other == server or @last_answer(other) == (old self).last_answer(other)
  }

  @answered[server] = max(@last_answer(server), round)
}

// Returns 0 if the server has never answered.
pub fn RollCall.last_answer(self, server: ServerId) -> Round { @answered.get(server) else 0 }

// A route changes whenever its bucket's last move ends, or its history gains room.
pub fn RollCall.note_routes(edit self, buckets: [Bucket], changed: Set<BucketId>) {
  require buckets.size == @routes.size

  claim if (old self).recalls_routes(buckets) { @recalls_routes(buckets) }

  for id in changed {
    version = buckets[id].route.version
    if version != @routes[id].version { @routes[id] = RouteAge { version, since: @next } }
  }
}

// No answer to a call that has gone out so far will count for any bucket.
pub fn RollCall.start_over(edit self) { @first_valid = @next }

pub fn RollCall.note_targets(edit self, former: FormerTargets) {
  claim every before: List<Int> {
    every after: List<Int> {
      if (old self).recalls_targets(before) and are_former(former, before, after) {
        @recalls_targets(after)
      }
    }
  }

  for server, target in former {
    invariant every other: ServerId {
      every had: Int {
        every round: Round {
          if (old self).recalls_target(other, had, round)
              or (former.get(other) == had and not _rest.has(other) and round < @next) {
            @recalls_target(other, had, round)
          }
        }
      }
    }

    edit past = @past_targets.get_or_insert(server, PastTargets {})
    past.high.add(target, @next)
    past.low.add(-target, @next)
  }
}

// Says whether the bucket has had its route ever since that round.
pub fn RollCall.has_kept_route(self, buckets: [Bucket], id: BucketId, round: Round) -> Bool {
  claim if result and @recalls_routes(buckets) and buckets[id].offer is none {
    round >= 1
      and every scene in @scenes { scene.round < round or scene.buckets[id] == buckets[id] }
  }

  @routes[id].version == buckets[id].route.version and @route_since(id) <= round
}

// Returns the first round whose answers count for the route that was last noted for the bucket.
pub fn RollCall.route_since(self, id: BucketId) -> Round { max(@routes[id].since, @first_valid) }

// Returns the first round since which all of the server's past targets have been below `count`.
pub fn RollCall.target_below_since(self, server: ServerId, count: Int) -> Round {
  @past_targets.get(server)?.high.below_since(count) else 1
}

// Returns the range of the targets that the server has had since that round, with its `current`
// one.
pub fn RollCall.targets_since(self, round: Round, server: ServerId, current: Int) -> TargetRange {
  claim result.lowest <= current <= result.highest
  claim every count: Int {
    (count > result.highest)
      == (count > current
        and not (@past_targets.get(server) is some(had) and had.high.has_reached(count, round)))
  }

  claim every count: Int {
    (count < result.lowest)
      == (count < current
        and not (@past_targets.get(server) is some(had) and had.low.has_reached(-count, round)))
  }

  past = @past_targets.get(server) else return TargetRange { lowest: current, highest: current }
  TargetRange {
    lowest: -max(past.low.highest_since(round) else -current, -current),
    highest: max(past.high.highest_since(round) else current, current),
  }
}

test "a late answer doesn't replace a newer one" {
  var roll_call = RollCall([])
  expect roll_call.last_answer(7) == 0
  (first, second) = (roll_call.call(), roll_call.call())
  roll_call.hear(7, second)
  roll_call.hear(7, first)
  expect roll_call.last_answer(7) == second and second > first > 0
}

test "a new route only counts from the next call" {
  var buckets = [Bucket(0, 1), Bucket(0, 1)], roll_call = RollCall(buckets)
  before = roll_call.call()
  buckets[1].fail_over(1)
  roll_call.note_routes(buckets, Set.of([0, 1]))
  after = roll_call.call()
  roll_call.note_routes(buckets, Set.of([0, 1]))

  expect not roll_call.has_kept_route(buckets, 0, 0)
    and roll_call.has_kept_route(buckets, 0, before)
  expect not roll_call.has_kept_route(buckets, 1, before)
    and roll_call.has_kept_route(buckets, 1, after)
}

test "a target counts even if it came and went between two calls" {
  var roll_call = RollCall([])
  before = roll_call.call()
  roll_call.note_targets(Map.of_pairs([(0, 5), (1, 0)]))
  roll_call.note_targets(Map.of_pairs([(0, 2), (1, 3)]))
  after = roll_call.call()

  // Server 0 has had targets of 5, 2 and 4.
  expect roll_call.targets_since(before, 0, 4) == TargetRange { lowest: 2, highest: 5 }
  expect roll_call.targets_since(after, 0, 4) == TargetRange { lowest: 4, highest: 4 }
  expect roll_call.target_below_since(0, 6) == before
    and roll_call.target_below_since(0, 5) == after
}
