// What to simulate: the cluster, its traffic, its network and what is done to it.
import ./network { Faults, Node, Outage }
import ./rollout { Policy, Replacement }
import ./route { ServerId }
import ./shares { Count, Weight }

pub type Change =
  | add(ServerId, Weight)
  | weigh(ServerId, Weight)
  | drain(ServerId)
  | undrain(ServerId, Weight, line: Int)  // Only the run can tell whether that line is too late.
  | replace(Replacement)
  | crash(ServerId)
  | outage(Node, Outage, length: Duration)

pub data Step { time: Duration, change: Change }

pub data Scenario {
  buckets: Count = 64,
  balancers: Count = 3,
  history: Count = 2,
  names: List<Text> = [],      // Of every server, including those that are added later.
  weights: List<Weight> = [],  // Of the servers that are there from the start.
  clients: Int = 500,
  arrivals: Duration = 60s,  // Clients start at random times, up to this one.
  min_download: Duration = 1s,
  max_download: Duration = 30s,
  vanish: F64 = 0.0,  // The chance that a client goes away during its download.
  patience: Duration = 30s,
  detection: Duration = 2s,  // How long the controller takes to notice a crash.
  faults: Faults = Faults {},
  policy: Policy = Policy {},
  steps: List<Step> = [],  // In order of time.
  is_naive: Bool = false,  // For comparison, servers reset any connection that they don't hold.
}

pub fn Scenario.name_of(self, node: Node) -> Text {
  match node {
    :controller => "controller"
    :balancer(balancer) => "lb{balancer + 1}"
    :server(server) => @names[server]
    :client(client) => "client {client + 1}"
  }
}
