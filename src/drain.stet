// The controller's rules for letting a drained server leave. Its buckets go by planned moves, as
// any server's do once its target falls, and these steps follow.
import ./bucket_table { BucketTable }
import ./packet { max_hops }
import ./roster { Roster }
import ./route { ServerId }
import ./standing { Standing }

// The servers that a tick has brought to these two stages, in order.
pub data Progress { unlisted: List<ServerId>, released: List<ServerId> }

// A drained server waits for every balancer to have the table that first left it out, and then for
// the packets of every bucket.
pub spec fn may_become(
  was: Standing,
  next: Standing,
  servers: Size,
  table: BucketTable,
  confirmed: [Int],
  max_delay: Duration,
  now: Duration,
) -> Bool {
  next == was or match (was, next) {
    (:draining, :unlisted(since)) => since == table.version and table.is_published()
    (:unlisted(since), :lingering(until)) => (every version in confirmed { version >= since })
      and every bucket in table.buckets {
        until >= now + max_delay * max_hops(servers, bucket.route.version)
      }
    (:lingering(until), :released) => now > until
    else => false
  }
}

// Takes each drain one step further, if it can go. `confirmed` has the newest version of the table
// that each balancer is known to have.
pub fn advance(
  edit roster: Roster,
  table: BucketTable,
  confirmed: [Int],
  max_delay: Duration,
  now: Duration,
) -> Progress {
  proved require table.is_published() and max_delay >= 0s

  claim roster.standings.size == old roster.standings.size
  claim roster.reweighed == old roster.reweighed
  claim every server, was in old roster.standings {
    next = roster.standings[server]
    may_become(was, next, roster.standings.size, table, confirmed, max_delay, now)
  }

  claim every server, standing in roster.standings {
    if standing.is_unlisted() and not (old roster.standings)[server].is_unlisted() {
      every bucket in table.buckets { not bucket.planned().names(server) }
    }
  }

  claim every server in result.released { roster.standings.get(server) == :released }

  oldest_confirmed = confirmed.min() else panic("there is a balancer")
  last_arrival = now + longest_trip(roster.standings.size, table, max_delay)
  var unlisted = List<ServerId>(), released = List<ServerId>()
  draining = roster.draining.keys()
  for at, server in draining {
    invariant roster.standings.size == old roster.standings.size
    invariant every other, was in old roster.standings {
      next = roster.standings[other]
      if draining[..at].has(other) {
        may_become(was, next, roster.standings.size, table, confirmed, max_delay, now)
      } else {
        next == was
      }
    }

    match roster.standings[server] {
      :draining if not table.names(server) => {
        roster.set(server, :unlisted(table.version))
        unlisted.push(server)
      }
      :unlisted(since) if oldest_confirmed >= since => roster.set(server, :lingering(last_arrival))
      :lingering(until) if now > until => {
        roster.set(server, :released)
        released.push(server)
      }
      else => {}
    }
  }

  Progress { unlisted: unlisted.sorted(), released: released.sorted() }
}

// Returns the times after which the lingering servers can leave.
pub fn deadlines(roster: Roster) -> List<Duration> {
  roster.draining.filter_map(server => {
    if roster.standings[server] is :lingering(until) { until } else { none }
  })
}

// How long a packet that's on its way now may take to reach a server that no route names.
fn longest_trip(servers: Size, table: BucketTable, max_delay: Duration) -> Duration {
  proved require max_delay >= 0s

  claim every bucket in table.buckets {
    result >= max_delay * max_hops(servers, bucket.route.version)
  }

  max_delay * max_hops(servers, table.newest_version)
}
