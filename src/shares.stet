// Divides the buckets among the servers in proportion to their weights.

// The largest weight or count. The product of two of them still fits in an Int.
pub const max_number = 1_000_000_000

// A server that is to have no buckets has a weight of 0.
pub type Weight = Int where 0 <= it <= max_number
pub type Count = Int where 1 <= it <= max_number

// Returns how many buckets each server should own. Each gets its exact share rounded down, and the
// buckets left over go to those with the largest remainders. The first server wins a tie.
pub fn targets(weights: [Weight], buckets: Count) -> List<Int> {
  require weights.any(weight => weight > 0)

  // Every bucket is given out, once.
  claim result.size == weights.size and result.sum() == buckets

  // Each target is less than one bucket away from buckets * weight / total weight.
  claim every i in 0..weights.size {
    -weights.sum() < buckets * weights[i] - result[i] * weights.sum() < weights.sum()
  }

  // No target is negative, and a server with no weight gets nothing.
  claim every i in 0..weights.size { result[i] >= 0 and (weights[i] > 0 or result[i] == 0) }

  total: Int = weights.sum(weight => Int(weight))

  // What each server is still owed, where a whole bucket is worth `total`.
  var given = List<Int>(), owed = List<Int>(), left: Int = buckets
  for at, weight in weights {
    invariant given.size == at and owed.size == at and given.sum() + left == buckets
    invariant owed.sum() + given.sum() * total == buckets * weights[..at].sum()
    invariant every i in 0..at {
      given[i] >= 0 and 0 <= owed[i] < total and owed[i] == buckets * weights[i] - given[i] * total
    }

    share = buckets * weight
    given.push(share / total)
    owed.push(share % total)
    left -= share / total
  }

  while left > 0 {
    invariant given.size == weights.size and owed.size == weights.size
    invariant left >= 0 and given.sum() + left == buckets and owed.sum() == left * total
    invariant every i in 0..weights.size {
      given[i] >= 0
        and -total < owed[i] < total
        and owed[i] == buckets * weights[i] - given[i] * total
    }

    neediest = owed.find_max_by(amount => amount) else panic("there is a server")
    given[neediest] += 1
    owed[neediest] -= total
    left -= 1
  }

  given
}

test targets {
  [1, 1, 2], 8                => [2, 2, 4]
  [1, 1, 1], 8                => [3, 3, 2]
  [1, 0, 5], 4                => [1, 0, 3]
  [1, 1, 1], 1                => [1, 0, 0]
  [1, max_number], max_number => [1, max_number - 1]
}
