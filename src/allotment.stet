// The servers' weights and their targets, which are always those that ./shares gives. In a large
// fleet, one change of weight moves few buckets, so those are found without a look at every server.
import ./ranking { Ranking, Transfer }
import ./route { ServerId }
import ./shares { Count, Weight, are_fair, target_of }

pub type Allotment {
  pub readonly weights: List<Weight>,
  pub readonly targets: List<Int>,
  pub readonly buckets: Count,
  ranking: Ranking? = none,  // It's only kept while the changes are small.
}
  claim are_fair(@targets, @weights, @buckets)
  claim every server, target in @targets { target >= 0 and (@weights[server] > 0 or target == 0) }
  claim if @ranking is some(ranking) { ranking.fits(@weights, @targets) }

// The targets that some servers had before a change. Any that's left out has kept its target.
pub type FormerTargets = Map<ServerId, Int>

pub spec fn are_former(former: FormerTargets, before: [Int], after: [Int]) -> Bool {
  every server: ServerId {
    target_of(before, server) == (former.get(server) else target_of(after, server))
  }
}

pub fn Allotment.new(weights: [Weight], buckets: Count) -> Allotment {
  Allotment { weights, targets: shares.targets(weights, buckets), buckets }
}

// Gives these servers their weights, all together. The next server may be among them.
pub fn Allotment.weigh(edit self, changes: [(ServerId, Weight)]) -> FormerTargets {
  claim are_former(result, old @targets, @targets)
  claim have_changed(changes, old @weights, @weights)

  set_weights(changes, edit @weights, edit @targets, edit @ranking)
  var former = FormerTargets()
  if edit @ranking is some(ranking)
      and transfer_singly(@weights, @buckets, edit @targets, edit ranking, edit former) {
    return former
  }

  @ranking = work_out_afresh(@weights, @buckets, edit @targets, edit former)
  former
}

// The weights are as they were, but for these changes.
pub spec fn have_changed(changes: [(ServerId, Weight)], before: [Weight], after: [Weight]) -> Bool {
  after.size >= before.size
    and (after.size == before.size or any (server, _) in changes { server + 1 == after.size })
    and (every (server, _) in changes { server < after.size })
    and every server, weight in after {
      changes.has((server, weight))
        or (before.get(server) == weight and every (other, _) in changes { other != server })
    }
}

// Leaves the targets as they were, and gives a new server none.
fn set_weights(
  changes: [(ServerId, Weight)],
  edit weights: List<Weight>,
  edit targets: List<Int>,
  edit ranking: Ranking?,
) {
  proved require targets.size == weights.size
  proved require if ranking is some(ranks) { ranks.fits(weights, targets) }

  claim have_changed(changes, old weights, weights)
  claim targets.size == weights.size and targets.sum() == (old targets).sum()
  claim every server: ServerId { target_of(targets, server) == target_of(old targets, server) }
  claim if ranking is some(ranks) { ranks.fits(weights, targets) }

  for (server, weight) in changes {
    if server == weights.size {
      weights.push(weight)
      targets.push(0)
    } else {
      had = replace(edit weights[server], weight)
      if edit ranking is some(ranks) { ranks.remove(server, had, targets[server]) }
    }

    if edit ranking is some(ranks) { ranks.add(server, weight, targets[server]) }
  }
}

// Any more would take longer than working out every target again.
fn max_transfers(weights: [Weight]) -> Int { 2 + weights.size / 32 }

// The quick way, which passes single buckets between the targets. Says whether that made them right
// before it had to give up.
fn transfer_singly(
  weights: [Weight],
  buckets: Count,
  edit targets: [Int],
  edit ranking: Ranking,
  edit former: FormerTargets,
) -> Bool {
  proved require ranking.fits(weights, targets) and targets.sum() == buckets and former.is_empty()

  claim ranking.fits(weights, targets) and are_former(former, old targets, targets)
  claim if result { are_fair(targets, weights, buckets) }

  for _ in 0..max_transfers(weights) + 1 {
    invariant ranking.fits(weights, targets) and are_former(former, old targets, targets)
    invariant targets.sum() == buckets

    // With no transfer left the targets are always fair, but the proof doesn't have to know why.
    Transfer { from, to } = ranking.best_transfer(buckets) else return ranking.is_fair(buckets)
    shift(from, -1, weights, edit targets, edit ranking, edit former)
    shift(to, 1, weights, edit targets, edit ranking, edit former)
  }

  false
}

fn shift(
  server: ServerId,
  change: Int,
  weights: [Weight],
  edit targets: [Int],
  edit ranking: Ranking,
  edit former: FormerTargets,
) {
  proved require ranking.fits(weights, targets)

  claim ranking.fits(weights, targets)

  note_former(edit former, server, targets[server])
  ranking.remove(server, weights[server], targets[server])
  targets[server] += change
  ranking.add(server, weights[server], targets[server])
}

// The slow way, which looks at every server. Returns a ranking if the change turns out to have been
// small, since the next is then likely to be.
fn work_out_afresh(
  weights: [Weight],
  buckets: Count,
  edit targets: List<Int>,
  edit former: FormerTargets,
) -> Ranking? {
  proved require targets.size == weights.size

  claim are_fair(targets, weights, buckets)
  claim every server, target in targets { target >= 0 and (weights[server] > 0 or target == 0) }
  claim if result is some(ranking) { ranking.fits(weights, targets) }
  claim every first: List<Int> {
    if are_former(old former, first, old targets) { are_former(former, first, targets) }
  }

  stale = replace(edit targets, shares.targets(weights, buckets))
  for server, target in targets {
    invariant every first: List<Int> {
      if are_former(old former, first, stale) {
        are_former(former, first, targets[..server] + stale[server..])
      }
    }

    if target != stale[server] { note_former(edit former, server, stale[server]) }
  }

  if count_transfers(former, stale, targets) > max_transfers(weights) { return none }
  Ranking(weights, targets)
}

// Counts the buckets gained in the whole change, by the servers whose targets were still stale.
fn count_transfers(former: FormerTargets, stale: [Int], targets: [Int]) -> Int {
  var transfers = 0
  for server, had in former {
    if targets[server] != stale[server] { transfers += max(targets[server] - had, 0) }
  }

  transfers
}

// A target may change several times, and only the first that it had is kept.
fn note_former(edit former: FormerTargets, server: ServerId, target: Int) {
  _ = former.get_or_insert(server, target)
}
