// Finds the server that's owed the most, and the one that's owed the least, among many.
//
// A server is owed its exact share less its target. That changes for all of them with the total
// weight, but among those with the same target it always goes by their weights. So only the first
// and the last for each target need a look, and a million buckets allow under 1,500 targets.
import sorted { SortedMap }
import ./route { ServerId }
import ./shares { Count, Weight }

// A weight and a server's number, which is negated because the first server wins a tie.
type Rank = (Int, Int)

pub type Ranking {
  pub readonly total: Int = 0,  // Of the weights.
  by_target: Map<Int, SortedMap<Rank, ()>> = Map(),
}
  claim every _, ranks in @by_target { ranks.is_valid() }

pub spec fn Ranking.has(self, server: ServerId, weight: Weight, target: Int) -> Bool {
  @by_target.get(target) is some(ranks) and ranks.has((weight, -server))
}

pub spec fn Ranking.keeps_others(self, before: Ranking, server: ServerId) -> Bool {
  every other: ServerId {
    every weight: Weight {
      every target: Int {
        other == server or @has(other, weight, target) or not before.has(other, weight, target)
      }
    }
  }
}

pub spec fn Ranking.fits(self, weights: [Weight], targets: [Int]) -> Bool {
  targets.size == weights.size
    and @total == weights.sum()
    and every server, weight in weights { @has(server, weight, targets[server]) }
}

pub fn Ranking.new(weights: [Weight], targets: [Int]) -> Ranking {
  require targets.size == weights.size

  claim result.fits(weights, targets)

  var ranking = Ranking {}
  for server, weight in weights { ranking.add(server, weight, targets[server]) }
  ranking
}

pub fn Ranking.add(edit self, server: ServerId, weight: Weight, target: Int) {
  claim @total == old @total + weight and @has(server, weight, target)
  claim @keeps_others(old self, server)

  @total += weight
  _ = @by_target.get_or_insert_by(target, () => SortedMap()).put((weight, -server), ())
}

pub fn Ranking.remove(edit self, server: ServerId, weight: Weight, target: Int) {
  claim @total == old @total - weight and @keeps_others(old self, server)

  @total -= weight
  edit ranks = @by_target.get(target) else panic("every server is ranked")
  _ = ranks.remove((weight, -server))
  if ranks.is_empty() { _ = @by_target.swap_remove(target) }
}

// Returns a server that should give up a bucket, and one that has a better claim to it. If there
// are none, the targets are those that ./shares gives.
pub fn Ranking.best_transfer(self, buckets: Count) -> (ServerId, ServerId)? {
  var weakest: (i128, Int)? = none, strongest: (i128, Int)? = none
  for target, ranks in @by_target {
    (some(lightest), some(heaviest)) = (ranks.first(), ranks.last()) else continue
    to_keep = (@owed(buckets, lightest.key.0, target) + @total, lightest.key.1)
    to_gain = (@owed(buckets, heaviest.key.0, target), heaviest.key.1)
    if target > 0 { weakest = min(weakest else to_keep, to_keep) }
    strongest = max(strongest else to_gain, to_gain)
  }

  (from, to) = (try weakest, try strongest)
  if to > from { (ServerId(-from.1), ServerId(-to.1)) } else { none }
}

// Says whether each target is less than one bucket from its server's share.
pub fn Ranking.is_fair(self, buckets: Count) -> Bool {
  claim every server: ServerId {
    every weight: Weight {
      every target: Int {
        if result and @has(server, weight, target) {
          -@total < buckets * weight - target * @total < @total
        }
      }
    }
  }

  @by_target.all((target, ranks) => {
    (some(lightest), some(heaviest)) = (ranks.first(), ranks.last()) else return true
    @owed(buckets, lightest.key.0, target) > -@total
      and @owed(buckets, heaviest.key.0, target) < @total
  })
}

// A whole bucket is worth the total weight.
fn Ranking.owed(self, buckets: Count, weight: Int, target: Int) -> i128 {
  i128(buckets) * weight - i128(target) * @total
}
