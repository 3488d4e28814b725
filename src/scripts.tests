// Turns generated values into scenarios on a small, busy cluster.
import ./audit { run_text }
import ./parser
import ./simulation { TooLate }

pub type Few = Int where 1 <= it <= 3
pub type Pick = Int where 0 <= it <= 5
pub type Offset = Int where 0 <= it <= 8

pub type Incident =
  | add(Few)
  | add_unreachable(Few, Few)
  | add_doomed(Few, Pick)  // It answers and then crashes, while a server that's cut holds up moves.
  | add_unconfirmed(Few, Pick)  // A server is cut just as it's sent the offer.
  | weigh(Pick, Few)
  | drain(Pick)
  | undrain  // Calls off the latest drain that's in force.
  | cut(Pick, Few)
  | crash(Pick)
  | isolate(Pick, Few)
  | replace(Pick, Few)

pub fn Incident.has_no_outage(self) -> Bool {
  self is :add(_) | :weigh(_, _) | :drain(_) | :undrain | :crash(_) | :replace(_, _)
}

pub fn Incident.blocks_no_packet(self) -> Bool {
  self is not :add_doomed(_, _) | :crash(_) | :isolate(_, _)
}

pub type Script = List<(Pick, Incident)> where it.size <= 12

// Writes a scenario with a line for each incident that's allowed at that point.
pub fn scenario_for(settings: Str, script: [(Pick, Incident)], seed: Int) -> Text {
  var text = "balancers 2\nclients 30 over 15s\nserver s0 1\nserver s1 2\n{settings}\n"
  var time = 1s, servers = 2, drained = List<Int>()
  for (pause, incident) in script {
    time += 300ms * pause
    nodes = ["lb1", "lb2", "controller", "s0", "s1", "s{servers - 1}"]
    change = match incident {
      :add(weight) => "add s{servers} {weight}"
      :add_unreachable(weight, length) =>
        "add s{servers} {weight}\nat {time} isolate s{servers} for {3s * length}"
      :add_doomed(weight, cut) => "add s{servers} {weight}\nat {time} cut s{cut % servers} for 4s"
        + "\nat {time + 600ms} crash s{servers}"
      :add_unconfirmed(weight, cut) =>
        "add s{servers} {weight}\nat {time + 201ms} cut s{cut % servers} for 8s"
      :weigh(server, weight) => "weigh s{server % servers} {weight}"
      :drain(server) => "drain s{server % servers}"
      :undrain => "undrain s{drained.pop() else continue}"
      :crash(server) => "crash s{server % servers}"
      :cut(node, length) => "cut {nodes[node]} for {4s * length}"
      :isolate(node, length) => "isolate {nodes[node]} for {2s * length}"
      :replace(server, weight) => "replace s{server % servers} with s{servers} {weight}"
    }

    longer = "{text}at {time} {change}\n"
    _ = parser.parse(longer) catch _ { continue }
    if incident is :undrain and is_too_late(longer, text, time, seed) { continue }
    text = longer
    if incident is :drain(server) { drained.push(server % servers) }
    if change.starts_with("add") or incident is :replace(_, _) { servers += 1 }
  }

  text
}

// An `undrain` line is only too late if, without it, its server leaves before that time.
fn is_too_late(text: Str, without: Str, time: Duration, seed: Int) -> Bool {
  _ = run_text(text, seed) catch TooLate(late) {
    expect run_text(without, seed).outcome.servers[late.server].fate is :left(_, at)
      and at == late.left_at
      and at < time
    return true
  }

  false
}

// Each has the server to drain, what happens meanwhile, and the pause before it's called off.
pub type CalledOff = List<(Pick, Incident, Pick)> where it.size <= 5

pub fn calling_off(drains: [(Pick, Incident, Pick)]) -> List<(Pick, Incident)> {
  var script: List<(Pick, Incident)> = [(0, :add(1))]
  for (server, incident, pause) in drains {
    script += [(3, :drain(server)), (1, incident), (pause, :undrain)]
  }

  script
}

// What goes wrong for one replacement.
pub type Mishap = nothing | new_is_cut | new_is_isolated | new_crashes | old_crashes | both_crash

// Each has the pause before its line, and then the pause before its mishap.
pub type Replacements = List<(Pick, Mishap, Offset)> where it.size <= 5

pub fn replacing(replacements: [(Pick, Mishap, Offset)]) -> Text {
  var text = "", time = 1s
  for id, (pause, mishap, later) in replacements {
    time += 300ms * pause
    at = "at {time + 100ms * later * later}"
    text.add("server old{id} {id + 1}\nat {time} replace old{id} with new{id} 2\n")
    text.add(match mishap {
      :nothing => ""
      :new_is_cut => "{at} cut new{id} for 3s\n"
      :new_is_isolated => "{at} isolate new{id} for 3s\n"
      :new_crashes => "{at} crash new{id}\n"
      :old_crashes => "{at} crash old{id}\n"
      :both_crash => "{at} crash new{id}\n{at} crash old{id}\n"
    })
  }

  text
}
