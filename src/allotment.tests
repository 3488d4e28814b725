import random
import ./shares { max_number }

type Fleet = Int where 1 <= it <= 200
type Few = Int where 1 <= it <= 3

// With few weights there are many ties, and with many buckets a change is too large for transfers.
test "after any changes, the targets are those that are worked out afresh" (
  servers: Fleet,
  together: Few,
  seed: u32,
) {
  (heaviest, buckets) = (each(1, 5, max_number), each(1, servers * 3, max_number))
  var rng = random.new(seed)
  var allotment = Allotment(List.filled_by(servers, _ => Weight(rng.between(1, heaviest))), buckets)
  for _ in 0..20 {
    // The first server keeps its weight, so that there's always some.
    changes = List.filled_by(together, _ => {
      (ServerId(rng.between(1, allotment.weights.size)), Weight(rng.between(0, heaviest)))
    })

    before = copy allotment.targets
    former = allotment.weigh(changes)
    expect allotment.targets == shares.targets(allotment.weights, buckets)
    for server, target in allotment.targets {
      expect (former.get(server) else target) == (before.get(server) else 0)
    }
  }
}
