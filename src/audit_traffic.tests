// Checks that every timeout has a cause, and that the news of a crash spreads in time.
import ./client { tick_interval }
import ./network { Network }
import ./packet { ClientId }
import ./route { BucketId, ServerId }
import ./scenario { Scenario }
import ./simulation { Event, Simulation, controller_interval }

// One client's messages that are on their way, and those dropped since it last heard its server.
data Unanswered { in_flight: Int = 0, dropped: Int = 0 }

pub type Traffic {
  clients: List<Unanswered>,
  // When a crashed server last owned the bucket. Handovers checks that this isn't too late.
  owned_at: Map<(BucketId, ServerId), Duration> = Map(),
}

pub fn Traffic.new(clients: Int) -> Traffic {
  Traffic { clients: List.filled(clients, Unanswered {}) }
}

// Handles the event. A download may only time out if each request of its silence is still on its
// way, was dropped by the network, or went to a crashed server before the news could have spread.
pub fn Traffic.audit(edit self, edit simulation: Simulation, event: Event) {
  @note_crashed_owners(simulation)
  @audit_news(simulation, event)
  id = client_of(event) else {
    simulation.handle(event)
    return
  }

  (lost, arriving) = (simulation.network.lost, arrivals(simulation.network))
  was_running = simulation.outcome.downloads[id].verdict is none
  simulation.handle(event)

  var unanswered = @clients[id]
  if was_running and simulation.outcome.downloads[id].verdict == :timed_out {
    requests = simulation.scenario.patience / tick_interval - 1
    expect unanswered.dropped + unanswered.in_flight >= requests
  }

  unanswered.dropped += simulation.network.lost - lost
  unanswered.in_flight += arrivals(simulation.network) - arriving
  if event is not :tick_client(_) { unanswered.in_flight -= 1 }
  match event {
    :reply(_, _, reply) if reply.token == simulation.clients[id].token => unanswered.dropped = 0
    :packet(to, packet) if simulation.has_crashed(to) => {
      news = @news_at(simulation, packet.bucket, to)
      trip = simulation.scenario.faults.max_delay * (packet.detours + 1)
      expect simulation.agenda.now <= balancers_told_by(simulation.scenario, news) + trip
      unanswered.dropped += 1
    }
    else => {}
  }

  @clients[id] = unanswered
}

fn Traffic.note_crashed_owners(edit self, simulation: Simulation) {
  for id, bucket in simulation.controller.table.buckets {
    owner = bucket.route.owner
    if simulation.has_crashed(owner) { @owned_at[(id, owner)] = simulation.agenda.now }
  }
}

// Returns when the controller both knew of the crash, and had another owner for the bucket.
fn Traffic.news_at(self, simulation: Simulation, id: BucketId, crashed: ServerId) -> Duration {
  max(noticed_at(simulation, crashed), @owned_at.get((id, crashed)) else 0s)
}

// From then on, it sends no route that names that server.
fn Traffic.audit_news(self, simulation: Simulation, event: Event) {
  routes = match event {
    :update(_, update) => update.routes + update.offers
    :questions(_, asked) => asked.routes
    else => return
  }

  sent_since = simulation.agenda.now - simulation.scenario.faults.max_delay
  for (id, route) in routes {
    for server in [route.owner] + route.earlier {
      expect not simulation.has_crashed(server) or sent_since <= @news_at(simulation, id, server)
    }
  }
}

fn client_of(event: Event) -> ClientId? {
  match event {
    :tick_client(client) | :request(_, client, _) | :reply(client, _, _) => client
    :packet(_, packet) => packet.client
    else => none
  }
}

fn arrivals(network: Network) -> Int { network.sent - network.lost + network.repeated }

pub fn noticed_at(simulation: Simulation, server: ServerId) -> Duration {
  :crashed(at) = simulation.outcome.servers[server].fate else panic("only a crash is noticed")
  at + simulation.scenario.detection
}

// Returns the time by which every balancer has what the controller knew at `news`. An update is
// sent at each tick, and at these tests' 15% the network won't lose 15 in a row.
fn balancers_told_by(scenario: Scenario, news: Duration) -> Duration {
  tries = if scenario.faults.loss > 0.0 { 15 } else { 1 }
  spread = controller_interval * tries + scenario.faults.max_delay
  var told = news + spread
  for step in scenario.steps {
    if step.change is :outage(:controller | :balancer(_), _, length) and step.time <= told {
      told = max(told, step.time + length + spread)
    }
  }

  told
}
