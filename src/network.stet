// The simulated network, which loses, repeats, delays and so reorders messages of every kind.
import random { Rng }
import ./balancer { BalancerId }
import ./packet { ClientId }
import ./route { ServerId }

pub type Node = controller | balancer(BalancerId) | server(ServerId) | client(ClientId)

// A node that's cut only loses touch with the controller. One that's isolated loses everything.
pub type Outage = cut | isolate

pub data Faults {
  loss: F64 = 0.01,
  duplicates: F64 = 0.01,
  min_delay: Duration = 2ms,
  max_delay: Duration = 50ms,
}

pub type Network {
  faults: Faults,
  rng: Rng,
  outage_ends: Map<(Node, Outage), Duration> = Map(),
  pub readonly sent: Int = 0,
  pub readonly lost: Int = 0,
  pub readonly repeated: Int = 0,
}

pub fn Network.new(faults: Faults, take rng: Rng) -> Network { Network { faults, rng } }

pub fn Network.start_outage(edit self, node: Node, outage: Outage, until: Duration) {
  edit end = @outage_ends.get_or_insert((node, outage), until)
  end = max(end, until)
}

// Decides a message's fate, and returns the delay of each copy that will arrive.
pub fn Network.send(edit self, from: Node, to: Node, now: Duration) -> List<Duration> {
  claim every delay in result { delay <= @faults.max_delay }

  @sent += 1
  if @is_blocked(from, to, now) or @rng.chance(@faults.loss) {
    @lost += 1
    return []
  }

  if not @rng.chance(@faults.duplicates) { return [@delay()] }
  @repeated += 1
  [@delay(), @delay()]
}

fn Network.is_blocked(self, from: Node, to: Node, now: Duration) -> Bool {
  is_control = from is :controller or to is :controller
  [from, to].any(node => @is_out(node, :isolate, now) or (is_control and @is_out(node, :cut, now)))
}

fn Network.is_out(self, node: Node, outage: Outage, now: Duration) -> Bool {
  @outage_ends.get((node, outage)) is some(end) and now < end
}

fn Network.delay(edit self) -> Duration {
  1us * @rng.between(@faults.min_delay.micros(), @faults.max_delay.micros())
}

test "messages are lost, repeated and delayed as often as the faults say" {
  var network = Network(Faults { loss: 0.2, duplicates: 0.5 }, random.new(1)), arrived = 0
  for _ in 0..10_000 {
    delays = network.send(:client(0), :balancer(0), 0s)
    expect delays.all(delay => 2ms <= delay <= 50ms)
    arrived += delays.size
  }

  expect 1800 < network.lost < 2200 and 3800 < network.repeated < 4200
  expect arrived == network.sent - network.lost + network.repeated
}

test "an outage blocks both directions, and a shorter one doesn't end it" {
  var network = Network(Faults { loss: 0.0 }, random.new(1))
  outage = each(Outage.all)
  network.start_outage(:balancer(0), outage, 5s)
  network.start_outage(:balancer(0), outage, 2s)

  expect network.send(:controller, :balancer(0), 4s).is_empty()
  expect network.send(:balancer(0), :controller, 4s).is_empty()
  expect network.send(:balancer(0), :server(0), 4s).is_empty() == (outage == :isolate)
  expect not network.send(:controller, :balancer(1), 4s).is_empty()
  expect not network.send(:controller, :balancer(0), 5s).is_empty()
}
