// Chooses which buckets to move, so that each server comes to own its target. It only proposes
// moves, and each bucket's own rules decide whether one is safe.
import ./bucket { Bucket }
import ./route { Route, ServerId }

// The best moves come first, since each earlier owner on a route costs some packets a detour.
type Preference = back_to_earlier_owner | without_history | any_that_fits

// Starts every move that can start now. Buckets only go from servers that have too many to servers
// that have too few. Returns how many more moves are held back by a full history.
pub fn start_moves(edit buckets: [Bucket], targets: [Int], crashed: Set<ServerId>) -> Int {
  var surplus = targets.map(target => -target)
  for bucket in buckets { surplus[bucket.planned().owner] += 1 }
  var short = List.filled_by(targets.size, server => server)
  short.retain(server => surplus[server] < 0)

  for preference in Preference.all {
    for edit bucket in buckets {
      fallback = short.last() else return 0
      from = bucket.route.owner
      if bucket.offer is not none or surplus[from] <= 0 { continue }
      to = destination(bucket.route, preference, surplus, fallback) else continue

      if crashed.has(from) { bucket.fail_over(to) } else if not bucket.start_move(to) { continue }

      surplus[from] -= 1
      surplus[to] += 1
      if surplus[to] == 0 { short.retain(server => server != to) }
    }
  }

  count_held_back(buckets, surplus)
}

fn destination(
  route: Route,
  preference: Preference,
  surplus: [Int],
  fallback: ServerId,
) -> ServerId? {
  match preference {
    :back_to_earlier_owner => route.earlier.first_where(server => surplus[server] < 0)
    :without_history => if route.earlier.is_empty() { fallback } else { none }
    :any_that_fits => fallback
  }
}

// A surplus bucket that has no offer would have been moved if it had room.
fn count_held_back(buckets: [Bucket], take surplus: List<Int>) -> Int {
  var held_back = 0
  for bucket in buckets {
    if bucket.offer is none and surplus[bucket.route.owner] > 0 {
      surplus[bucket.route.owner] -= 1
      held_back += 1
    }
  }

  held_back
}
