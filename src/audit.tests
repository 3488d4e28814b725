// Runs a scenario one event at a time, and checks every step. The audits keep their own records,
// and share no logic with the code that they check.
import ./audit_handovers { Handovers }
import ./audit_moves { View, audit_moves, view_of }
import ./audit_traffic { Traffic }
import ./controller { Controller }
import ./parser
import ./rollout { Replacement, Result }
import ./rollout_model { ModelQueue }
import ./simulation { Simulation }

pub fn run_text(text: Str, seed: Int) -> Simulation { simulation.run(parser.parse(text), seed) }

// Does the same, and compares what the controller believes with what the servers really hold.
pub fn run_audited(text: Str, seed: Int) -> Simulation {
  scenario = parser.parse(text)
  var simulation = Simulation(scenario, seed), next_audit = 0s
  var views: List<View> = [view_of(simulation)]
  var traffic = Traffic(scenario.clients)
  var handovers = Handovers {}, model = ModelQueue {}
  while simulation.next_event() is some(event) {
    traffic.audit(edit simulation, event)
    handovers.audit(simulation, event, views[views.size - 1].buckets)
    model.audit(simulation, event)
    audit_moves(simulation, edit views)
    if simulation.agenda.now < next_audit { continue }
    next_audit = simulation.agenda.now + 50ms
    audit_standings(simulation)
    audit_connections(simulation)
    audit_summaries(simulation.controller)
    audit_routes(simulation)
  }

  expect_settled(simulation)
  simulation
}

// The proofs take the word of whoever reports a crash, or confirms a table.
fn audit_standings(simulation: Simulation) {
  for server, standing in simulation.controller.roster.standings {
    if standing is :crashed(_) { expect simulation.has_crashed(server) }
    if standing is :lingering(_) | :released {
      for balancer in simulation.balancers {
        expect not balancer.routes.any(route => route.names(server))
      }
    }
  }
}

// The controller answers these from its indexes.
fn audit_summaries(controller: Controller) {
  expect controller.is_balanced() == (controller.owned() == controller.targets())
  if not controller.is_settled() { return }
  expect controller.table.buckets.all(bucket => bucket.involved().is_empty())
  expect controller.is_balanced()
    and not controller.roster.standings.any(standing => standing.is_draining())
}

// A server never drops a connection whose client would still ask it for data.
fn audit_connections(simulation: Simulation) {
  for id, download in simulation.outcome.downloads {
    server = download.server else continue
    var client = copy simulation.clients[id]
    some(:fetch(token, _)) = client.tick(simulation.agenda.now) else continue
    expect simulation.servers[server].slots.any((_, slot) => slot.holds(id, token))
  }
}

// A route fits its history, and names every live server that has connections in its bucket.
fn audit_routes(simulation: Simulation) {
  for id, server in simulation.servers {
    for bucket, slot in server.slots {
      route = simulation.controller.table.buckets[bucket].planned()
      expect route.earlier.size <= simulation.scenario.history
      expect slot.connections.is_empty() or simulation.has_crashed(id) or route.names(id)
    }
  }
}

pub fn result_of(simulation: Simulation, replacement: Replacement) -> Result {
  turn = simulation.controller.rollout.queue.first_where(turn => turn.replacement == replacement)
  some(:ended(_, ending)) = turn?.stage else panic("every replacement ends")
  ending
}

// Works out the final weights from the scenario and its replacements' results alone, and checks
// every balancer's table by them.
fn expect_settled(simulation: Simulation) {
  scenario = simulation.scenario
  var weights = List.filled_by(scenario.names.size, id => Int(scenario.weights.get(id) else 0))
  var before_drain = List.filled(weights.size, 0)
  for step in scenario.steps {
    match step.change {
      :add(server, weight) | :weigh(server, weight) => weights[server] = weight
      :drain(server) => before_drain[server] = replace(edit weights[server], 0)
      :undrain(server, _, _) => weights[server] = before_drain[server]
      :crash(server) => weights[server] = 0
      // No later line changes either weight, but for a crash.
      :replace(replacement) => if result_of(simulation, replacement) == :done {
        (weights[replacement.outgoing], weights[replacement.incoming]) = (0, replacement.weight)
      }
      :outage(_, _, _) => {}
    }
  }

  for id, weight in weights {
    share = F64(scenario.buckets * weight) / F64(weights.sum())
    for balancer in simulation.balancers {
      expect (F64(balancer.routes.count(route => route.owner == id)) - share).abs() < 1.0
      expect balancer.routes.all(route => route.earlier.is_empty())
    }

    fate = simulation.outcome.servers[id].fate
    is_spare = scenario.steps.any(step => {
      step.change is :replace(replacement)
        and replacement.incoming == id
        and result_of(simulation, replacement) != :done
    })

    expect if weight > 0 {
      fate is :stays
    } else if is_spare {
      fate is :never_added | :crashed(_)
    } else {
      fate is :left(_, _) | :crashed(_)
    }
  }

  expect simulation.outcome.downloads.all(download => download.verdict is not none)
}
