// Writes the report of a finished simulation.
import unicode { Align }
import ./outcome { Fate, Milestone, Outcome, Verdict }
import ./rollout { News, Replacement, Result, Turn }
import ./scenario { Change, Scenario }
import ./simulation { Simulation }

type Row = List<Text>

pub fn write(simulation: Simulation) -> Text {
  var sections: List<Text> = [
    timeline(simulation.scenario, simulation.outcome),
    connections(simulation.outcome),
    detours(simulation.outcome),
    servers(simulation),
  ]

  queue = simulation.controller.rollout.queue
  if not queue.is_empty() { sections.push(replacements(simulation.scenario, queue)) }
  sections += [balancers(simulation), network(simulation)]
  sections.join("\n")
}

fn timeline(scenario: Scenario, outcome: Outcome) -> Text {
  var rows = List<Row>()
  for (time, milestone) in outcome.timeline {
    rows.push([seconds(time), describe(scenario, milestone)])
  }

  if rows.is_empty() { rows.push(["nothing changes"]) }
  section("Timeline", rows, [:right])
}

fn describe(scenario: Scenario, milestone: Milestone) -> Text {
  names = scenario.names
  match milestone {
    :changed(change) => describe_change(scenario, change)
    :crash_noticed(server) => "the controller learns that {names[server]} has crashed"
    :held_back(moves) => "a full history holds back {moves.with_noun("move", "moves")}"
    :balanced => "every server owns its target"
    :unlisted(server) => "{names[server]} has no buckets or connections left"
    :can_leave(server) => "{names[server]} can leave"
    :replacing(news) => describe_news(scenario, news)
  }
}

fn describe_news(scenario: Scenario, news: News) -> Text {
  Replacement { outgoing, incoming, weight } = news.replacement
  (old_name, new_name) = (scenario.names[outgoing], scenario.names[incoming])
  match news.progress {
    :started => "{new_name} starts up to replace {old_name}"
    :added => describe_change(scenario, :add(incoming, weight))
    :drained => describe_change(scenario, :drain(outgoing))
    :restored => describe_return(old_name)
    :ended(:done) => "{new_name} has replaced {old_name}"
    :ended(:no_answer) => "{new_name} fails to replace {old_name}: no answer"
    :ended(:crashed) => "{new_name} fails to replace {old_name}: crashed"
    :ended(:skipped) => "replacing {old_name} with {new_name} is skipped"
  }
}

fn describe_change(scenario: Scenario, change: Change) -> Text {
  names = scenario.names
  match change {
    :add(server, weight) => "{names[server]} is added with weight {weight}"
    :weigh(server, weight) => "{names[server]} is given weight {weight}"
    :drain(server) => "{names[server]} starts to drain"
    :undrain(server, _, _) => describe_return(names[server])
    :replace(_) => panic("the timeline has a replacement's steps in place of its line")
    :crash(server) => "{names[server]} crashes"
    :outage(node, :cut, length) => "{scenario.name_of(node)} loses its control link for {length}"
    :outage(node, :isolate, length) => "{scenario.name_of(node)} is isolated for {length}"
  }
}

fn describe_return(name: Str) -> Text { "{name} is back in service" }

fn connections(outcome: Outcome) -> Text {
  rows = Verdict.all.map(verdict => tally(verdict.label, outcome.count(verdict)))
  section("Connections", rows, [:left, :right])
}

fn detours(outcome: Outcome) -> Text {
  var rows = List<Row>()
  for hops, packets in outcome.served_after {
    way = if hops == 0 { "directly" } else { "after {hops.with_noun("detour", "detours")}" }
    rows.push(tally("packets served {way}", packets))
  }

  detoured = outcome.downloads.count(download => download.had_detour)
  rows.push(tally("connections with a detour", detoured))
  section("Detours", rows, [:left, :right])
}

fn servers(simulation: Simulation) -> Text {
  controller = simulation.controller
  owned = controller.owned()
  var rows: List<Row> = [
    ["name", "weight", "target", "buckets", "served", "passed on", "can leave"],
  ]
  for id, record in simulation.outcome.servers {
    rows.push([
      simulation.scenario.names[id],
      controller.roster.standings[id].weight().with_commas(),
      controller.targets()[id].with_commas(),
      owned[id].with_commas(),
      record.served.with_commas(),
      record.passed_on.with_commas(),
      leaving(record.fate),
    ])
  }

  section("Servers", rows, [:left, :right, :right, :right, :right, :right])
}

fn leaving(fate: Fate) -> Text {
  match fate {
    :stays => "no, in service"
    :never_added => "never in service"
    :draining(_) => panic("a run goes on until every drain has ended")
    :left(drained, at) => "at {seconds(at)}, after draining for {seconds(at - drained)}"
    :crashed(at) => "crashed at {seconds(at)}"
  }
}

fn replacements(scenario: Scenario, queue: [Turn]) -> Text {
  var rows: List<Row> = [["old", "new", "started", "ended", "result"]]
  for turn in queue {
    :ended(at, ending) = turn.stage else panic("a run goes on until every replacement has ended")
    rows.push([
      scenario.names[turn.replacement.outgoing],
      scenario.names[turn.replacement.incoming],
      turn.started.map(time => seconds(time)) else "-",
      seconds(at),
      describe_result(ending),
    ])
  }

  section("Replacements", rows, [:left, :left, :right, :right])
}

table describe_result(ending: Result) -> Str {
  :done      => "done"
  :no_answer => "failed: no answer"
  :crashed   => "failed: crashed"
  :skipped   => "skipped"
}

fn balancers(simulation: Simulation) -> Text {
  var rows: List<Row> = [["name", "packets", "to an old owner", "longest lag"]]
  for id, record in simulation.outcome.balancers {
    rows.push([
      simulation.scenario.name_of(:balancer(id)),
      record.forwarded.with_commas(),
      record.misdirected.with_commas(),
      seconds(record.longest_lag),
    ])
  }

  section("Balancers", rows, [:left, :right, :right, :right])
}

fn network(simulation: Simulation) -> Text {
  rows = [
    tally("messages sent", simulation.network.sent),
    tally("lost", simulation.network.lost),
    tally("duplicated", simulation.network.repeated),
  ]

  section("Network", rows, [:left, :right])
}

fn tally(label: Str, count: Int) -> Row { [label, count.with_commas()] }

fn section(title: Str, rows: [Row], alignments: [Align]) -> Text {
  var text = "{title}\n"
  table_text = unicode.format_table(rows, alignments)
  for line in table_text.lines() { text.add("  {line}\n") }
  text
}

// Rounds up, so that no server is said to be able to leave before it can.
fn seconds(time: Duration) -> Text {
  tenths = time.micros().ceil_div(100_000)
  "{tenths / 10}.{tenths % 10}s"
}

test seconds {
  0s      => "0.0s"
  1us     => "0.1s"
  59901ms => "60.0s"
}
