// The servers' weights and their targets, which are always those that ./shares gives. In a large
// fleet, one change of weight moves few buckets, so those are found without a look at every server.
import ./ranking { Ranking }
import ./route { ServerId }
import ./shares { Count, Weight, are_fair, target_of }

pub type Allotment {
  pub readonly weights: List<Weight>,
  pub readonly targets: List<Int>,
  pub readonly buckets: Count,
  ranking: Ranking? = none,  // It's only kept while the changes are small.
}
  claim are_fair(@targets, @weights, @buckets)
  claim if @ranking is some(ranking) { ranking.fits(@weights, @targets) }

// The targets that some servers had before a change. Any that's left out has kept its target.
pub type FormerTargets = Map<ServerId, Int>

pub spec fn are_former(former: FormerTargets, before: [Int], after: [Int]) -> Bool {
  every server: ServerId {
    target_of(before, server) == (former.get(server) else target_of(after, server))
  }
}

pub fn Allotment.new(weights: [Weight], buckets: Count) -> Allotment {
  Allotment { weights, targets: shares.targets(weights, buckets), buckets }
}

// Gives these servers their weights, all together. The next server may be among them.
pub fn Allotment.weigh(edit self, changes: [(ServerId, Weight)]) -> FormerTargets {
  claim are_former(result, old @targets, @targets)

  for (server, weight) in changes {
    if server == @weights.size {
      @weights.push(weight)
      @targets.push(0)
    } else {
      had = replace(edit @weights[server], weight)
      if edit @ranking is some(ranking) { ranking.remove(server, had, @targets[server]) }
    }

    if edit @ranking is some(ranking) { ranking.add(server, weight, @targets[server]) }
  }

  // Any more would take longer than working out every target again.
  max_transfers = 2 + @weights.size / 32
  var former = Map<ServerId, Int>()
  if edit @ranking is some(ranking) {
    for _ in 0..=max_transfers {
      (from, to) = ranking.best_transfer(@buckets) else {
        // The targets are always fair by now, but the proof doesn't have to know why.
        if ranking.is_fair(@buckets) { return former }
        break
      }

      for (server, change) in [(from, -1), (to, 1)] {
        _ = former.get_or_insert(server, @targets[server])
        ranking.remove(server, @weights[server], @targets[server])
        @targets[server] += change
        ranking.add(server, @weights[server], @targets[server])
      }
    }
  }

  var transfers = 0
  for server, target in shares.targets(@weights, @buckets) {
    if target == @targets[server] { continue }
    had = former.get_or_insert(server, @targets[server])
    transfers += max(target - had, 0)
    @targets[server] = target
  }

  @ranking = if transfers <= max_transfers { Ranking(@weights, @targets) } else { none }
  former
}
