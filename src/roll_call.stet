// Tells the controller whether a server has answered it since a move became possible.
//
// At each tick the controller calls the servers that are short of buckets. A call has the number of
// its round, which the answer repeats. An answer may be slow, so it only counts for what was
// already so when its call went out.
import ./bucket { Bucket }
import ./route { BucketId, ServerId }

// Calls are numbered from 1.
pub type Round = Int

// The version of a bucket's route, and the first round that was called with it in force.
data RouteAge { version: Int, since: Round }

// A target that a server used to have, and the first round that was called after it was replaced.
data PastTarget { target: Int, until: Round }

pub type RollCall {
  next: Round = 1,
  answered: Map<ServerId, Round> = Map(),
  routes: List<RouteAge>,
  past_targets: Map<ServerId, List<PastTarget>> = Map(),  // Oldest first.
}

pub fn RollCall.new(buckets: [Bucket]) -> RollCall {
  RollCall { routes: buckets.map(bucket => RouteAge { version: bucket.route.version, since: 1 }) }
}

// Returns the number to send with this tick's calls.
pub fn RollCall.call(edit self) -> Round {
  @next += 1
  @next - 1
}

pub fn RollCall.hear(edit self, server: ServerId, round: Round) {
  @answered[server] = max(@last_answer(server), round)
}

// Returns 0 if the server has never answered.
pub fn RollCall.last_answer(self, server: ServerId) -> Round { @answered.get(server) else 0 }

// A route changes whenever its bucket's last move ends, or its history gains room.
pub fn RollCall.note_routes(edit self, buckets: [Bucket]) {
  for id, bucket in buckets {
    if bucket.route.version != @routes[id].version {
      @routes[id] = RouteAge { version: bucket.route.version, since: @next }
    }
  }
}

pub fn RollCall.note_targets(edit self, before: [Int], after: [Int]) {
  for server, target in before {
    if target != after[server] {
      @past_targets.get_or_insert(server, []).push(PastTarget { target, until: @next })
    }
  }
}

// Says whether the bucket has had its route ever since that round.
pub fn RollCall.has_kept_route(self, bucket: BucketId, round: Round) -> Bool {
  @routes[bucket].since <= round
}

// `surplus` is how far the server is above the target that it has now, and is negative if it's
// short. Returns the part of that which has held by every target since that round.
pub fn RollCall.steady_surplus(
  self,
  server: ServerId,
  target: Int,
  surplus: Int,
  round: Round,
) -> Int {
  var steady = surplus
  targets = @past_targets.get(server) else return steady
  for past in targets[targets.partition_point(earlier => earlier.until <= round)..] {
    then = surplus + target - past.target
    steady = steady.clamp(min(then, 0), max(then, 0))
  }

  steady
}

test "a late answer doesn't replace a newer one" {
  var roll_call = RollCall([])
  expect roll_call.last_answer(7) == 0
  (first, second) = (roll_call.call(), roll_call.call())
  roll_call.hear(7, second)
  roll_call.hear(7, first)
  expect roll_call.last_answer(7) == second and second > first > 0
}

test "a new route only counts from the next call" {
  var buckets = [Bucket(0, 1), Bucket(0, 1)], roll_call = RollCall(buckets)
  before = roll_call.call()
  buckets[1].fail_over(1)
  roll_call.note_routes(buckets)
  after = roll_call.call()
  roll_call.note_routes(buckets)

  expect not roll_call.has_kept_route(0, 0) and roll_call.has_kept_route(0, before)
  expect not roll_call.has_kept_route(1, before) and roll_call.has_kept_route(1, after)
}

test "a target counts even if it came and went between two calls" {
  var roll_call = RollCall([])
  before = roll_call.call()
  roll_call.note_targets([5], [2, 3])
  roll_call.note_targets([2, 3], [4, 1])
  after = roll_call.call()

  // Server 0 has had targets of 5, 2 and 4, and these are for owning from 0 to 7 buckets.
  steady = List.filled_by(8, owned => roll_call.steady_surplus(0, 4, owned - 4, before))
  expect steady == [-2, -1, 0, 0, 0, 0, 1, 2]
  expect roll_call.steady_surplus(0, 4, -1, after) == -1
  expect roll_call.steady_surplus(0, 4, 1, after) == 1
}
