// Checks who gets a crashed server's buckets, and when.
import ./audit_moves { view_of }
import ./audit_traffic { noticed_at }
import ./bucket { Bucket }
import ./route { BucketId, ServerId }
import ./simulation { Event, Simulation }

// The audit's own record of who has answered since each crash. The nth tick's calls have round n.
pub data Handovers {
  ticks: Int = 0,
  noticed_after: Map<ServerId, Int> = Map(),  // This many ticks.
  answered: Map<ServerId, Int> = Map(),
}

// Call this after the event, with the buckets as they were before it.
pub fn Handovers.audit(edit self, simulation: Simulation, event: Event, before: [Bucket]) {
  match event {
    :notice_crash(server) => @noticed_after[server] = @ticks
    :present(server, round) => @answered[server] = max(@answered.get(server) else 0, round)
    :tick_controller => {
      @ticks += 1
      for id, bucket in before {
        // A move that had begun is either completed or called off, unless both of its servers died.
        if @noticed_after.has(bucket.route.owner) and @noticed_after.has(bucket.planned().owner) {
          @audit_bucket(simulation, before, id)
        }
      }
    }
    else => {}
  }
}

// A crashed server's bucket goes to a server that has answered if there's one, and waits for that
// no longer than it has to.
fn Handovers.audit_bucket(self, simulation: Simulation, before: [Bucket], id: BucketId) {
  controller = simulation.controller
  (from, to) = (before[id].planned().owner, controller.table.buckets[id].route.owner)
  answered = List
    .filled_by(controller.roster.standings.size, server => ServerId(server))
    .filter(server => {
      controller.roster.standings[server] is :serving(_)
        and (@answered.get(server) else 0) > (@noticed_after.get(from) else panic("it crashed"))
    })

  has_waited = is_overdue(simulation, from)
  if to == from {
    expect not has_waited
    expect answered.all(
      server => view_of(simulation).planned_for(server) >= controller.targets()[server]
    )
    return
  }

  expect answered.has(to) or (answered.is_empty() and has_waited)
  expect controller.roster.standings[to] is :serving(_)
  if has_waited { return }

  // An earlier crash's buckets may be shared out at the same tick, and only those go beyond a
  // target.
  owned = List.filled_by(before.size, other => other).count(other => {
    controller.table.buckets[other].planned().owner == to
      and not is_overdue(simulation, before[other].planned().owner)
  })

  expect owned <= controller.targets()[to]
}

fn is_overdue(simulation: Simulation, server: ServerId) -> Bool {
  wait = 1s + simulation.scenario.faults.max_delay * 2
  simulation.has_crashed(server) and simulation.agenda.now > noticed_at(simulation, server) + wait
}
