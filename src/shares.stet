// Divides the buckets among the servers in proportion to their weights.

// The largest weight or count. The product of two of them still fits in an Int.
pub const max_number = 1_000_000_000

// A server that is to have no buckets has a weight of 0.
pub type Weight = Int where 0 <= it <= max_number
pub type Count = Int where 1 <= it <= max_number

// A server that has yet to be added is to have no buckets.
pub spec fn target_of(targets: [Int], server: Size) -> Int { targets.get(server) else 0 }

// Every bucket is given out once, and each target is less than one bucket away from
// buckets * weight / total weight.
pub spec fn are_fair(targets: [Int], weights: [Weight], buckets: Int) -> Bool {
  targets.size == weights.size and targets.sum() == buckets and every i in 0..weights.size {
    -weights.sum() < buckets * weights[i] - targets[i] * weights.sum() < weights.sum()
  }
}

// Returns how many buckets each server should own. Each gets its exact share rounded down, and the
// buckets left over go to those with the largest remainders. The first server wins a tie.
pub fn targets(weights: [Weight], buckets: Count) -> List<Int> {
  require weights.any(weight => weight > 0)

  claim are_fair(result, weights, buckets)

  // No target is negative, and a server with no weight gets nothing.
  claim every i in 0..weights.size { result[i] >= 0 and (weights[i] > 0 or result[i] == 0) }

  total: Int = weights.sum(weight => Int(weight))

  // What each server is still owed, where a whole bucket is worth `total`.
  var given = List<Int>(), owed = List<Int>(), left: Int = buckets
  for at, weight in weights {
    invariant given.size == at and owed.size == at and given.sum() + left == buckets
    invariant 0 <= owed.sum() <= owed.count(amount => amount > 0) * total
    invariant owed.sum() + given.sum() * total == buckets * weights[..at].sum()
    invariant every i in 0..at {
      given[i] >= 0 and 0 <= owed[i] < total and owed[i] == buckets * weights[i] - given[i] * total
    }

    share = buckets * weight
    given.push(share / total)
    owed.push(share % total)
    left -= share / total
  }

  spec floors = given
  neediest = most_owed(owed, left)
  for at, server in neediest {
    invariant given.size == floors.size and given.sum() == floors.sum() + at
    invariant every i in 0..given.size {
      given[i] == floors[i] or (given[i] == floors[i] + 1 and neediest[..at].has(i))
    }

    given[server] += 1
  }

  given
}

// Returns the servers that are owed the most. The sort is stable, so the first wins a tie.
fn most_owed(owed: [Int], count: Int) -> List<Int> {
  proved require 0 <= count <= owed.count(amount => amount > 0)

  claim result.size == count and result.all_distinct(server => server)
  claim every server in result { 0 <= server < owed.size and owed[server] > 0 }

  var servers = List.filled_by(owed.size, server => Int(server)).filter(server => owed[server] > 0)
  servers.sort_by(server => -owed[server])
  servers.truncate(count)
  servers
}

test targets {
  [1, 1, 2], 8                => [2, 2, 4]
  [1, 1, 1], 8                => [3, 3, 2]
  [1, 0, 5], 4                => [1, 0, 3]
  [1, 1, 1], 1                => [1, 0, 0]
  [1, max_number], max_number => [1, max_number - 1]
}

type SmallWeight = Int where 0 <= it <= 9
type SmallCount = Int where 1 <= it <= 100

test "the leftover buckets go to the largest remainders, and then to the first servers" (
  others: List<SmallWeight>,
  buckets: SmallCount,
) {
  weights = others.map(weight => Weight(weight)) + [1]
  total = weights.sum(weight => Int(weight))
  given = targets(weights, buckets)
  for winner, weight in weights {
    if given[winner] * total <= buckets * weight { continue }
    for loser, other in weights {
      if given[loser] * total > buckets * other { continue }
      expect (buckets * weight % total, -winner) > (buckets * other % total, -loser)
    }
  }
}
