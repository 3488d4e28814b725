// Finds the server that's owed the most, and the one that's owed the least, among many.
//
// A server is owed its exact share less its target. That changes for all of them with the total
// weight, but among those with the same target it always goes by their weights. So only the first
// and the last for each target need a look, and a million buckets allow under 1,500 targets.
import sorted { SortedMap }
import ./route { ServerId }
import ./shares { Count, Weight }

// Orders the servers that have the same target. A server's seniority is its number, negated, since
// the first server wins a tie.
data Rank { weight: Int, seniority: Int }

Rank is Ordered

// A server's case for one more bucket than some target. The stronger is the greater.
data Bid { owed: i128, seniority: Int }

Bid is Ordered

fn Bid.server(self) -> ServerId { ServerId(-@seniority) }

// One bucket of a target, which is to go to another.
pub data Transfer { from: ServerId, to: ServerId }

pub type Ranking {
  pub readonly total: Int = 0,  // Of the weights.
  by_target: Map<Int, SortedMap<Rank, ()>> = Map(),
}
  claim every _, ranks in @by_target { ranks.is_valid() }

pub spec fn Ranking.has(self, server: ServerId, weight: Weight, target: Int) -> Bool {
  @by_target.get(target) is some(ranks) and ranks.has(Rank { weight, seniority: -server })
}

pub spec fn Ranking.keeps_others(self, before: Ranking, server: ServerId) -> Bool {
  every other: ServerId {
    every weight: Weight {
      every target: Int {
        other == server or @has(other, weight, target) or not before.has(other, weight, target)
      }
    }
  }
}

pub spec fn Ranking.fits(self, weights: [Weight], targets: [Int]) -> Bool {
  targets.size == weights.size
    and @total == weights.sum()
    and every server, weight in weights { @has(server, weight, targets[server]) }
}

pub fn Ranking.new(weights: [Weight], targets: [Int]) -> Ranking {
  require targets.size == weights.size

  claim result.fits(weights, targets)

  var ranking = Ranking {}
  for server, weight in weights { ranking.add(server, weight, targets[server]) }
  ranking
}

pub fn Ranking.add(edit self, server: ServerId, weight: Weight, target: Int) {
  claim @total == old @total + weight and @has(server, weight, target)
  claim @keeps_others(old self, server)

  @total += weight
  _ = @by_target
    .get_or_insert_by(target, () => SortedMap())
    .put(Rank { weight, seniority: -server }, ())
}

pub fn Ranking.remove(edit self, server: ServerId, weight: Weight, target: Int) {
  claim @total == old @total - weight and @keeps_others(old self, server)

  @total -= weight
  edit ranks = @by_target.get(target) else panic("every server is ranked")
  _ = ranks.remove(Rank { weight, seniority: -server })
  if ranks.is_empty() { _ = @by_target.swap_remove(target) }
}

// Finds the weakest hold on a bucket, and returns its transfer if another server bids more for it.
// If none does, the targets are those that ./shares gives.
pub fn Ranking.best_transfer(self, buckets: Count) -> Transfer? {
  var weakest: Bid? = none, strongest: Bid? = none
  for target, ranks in @by_target {
    (some(lightest), some(heaviest)) = (ranks.first(), ranks.last()) else continue

    // A server's hold on its last bucket is what it would bid if it had one fewer.
    to_keep = @bid(buckets, lightest.key, target - 1)
    to_gain = @bid(buckets, heaviest.key, target)
    if target > 0 { weakest = min(weakest else to_keep, to_keep) }
    strongest = max(strongest else to_gain, to_gain)
  }

  (holder, bidder) = (try weakest, try strongest)
  if bidder > holder { Transfer { from: holder.server(), to: bidder.server() } } else { none }
}

// Says whether each target is less than one bucket from its server's share.
pub fn Ranking.is_fair(self, buckets: Count) -> Bool {
  claim every server: ServerId {
    every weight: Weight {
      every target: Int {
        if result and @has(server, weight, target) {
          -@total < buckets * weight - target * @total < @total
        }
      }
    }
  }

  @by_target.all((target, ranks) => {
    (some(lightest), some(heaviest)) = (ranks.first(), ranks.last()) else return true
    @owed(buckets, lightest.key.weight, target) > -@total
      and @owed(buckets, heaviest.key.weight, target) < @total
  })
}

fn Ranking.bid(self, buckets: Count, rank: Rank, target: Int) -> Bid {
  Bid { owed: @owed(buckets, rank.weight, target), seniority: rank.seniority }
}

// This is multiplied by the total weight, to keep it a whole number. So one bucket is worth
// `total`.
fn Ranking.owed(self, buckets: Count, weight: Int, target: Int) -> i128 {
  i128(buckets) * weight - i128(target) * @total
}
