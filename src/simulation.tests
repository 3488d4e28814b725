import ./audit { result_of, run_audited }
import ./parser
import ./rollout { Replacement, Result }

fn run_text(text: Str, seed: Int) -> Simulation { run(parser.parse(text), seed) }

const cluster = "buckets 8\nclients 40 over 10s\ndownload 5s to 10s\nserver a 1\nserver b 1\n"

test "a cluster that's left alone has no detours" {
  outcome = run_text(cluster, 1).outcome
  expect outcome.count(:finished) == 40
  expect outcome.served_after.size == 1 and outcome.timeline.is_empty()
}

test "downloads outlive the drain of their server, which then leaves" {
  simulation = run_text(cluster + "at 5s drain a", 1)
  expect simulation.outcome.count(:finished) == 40
  expect simulation.outcome.served_after[1] > 0
  expect simulation.outcome.servers[0].fate is :left(drained, at)
    and drained == 5s
    and 10s < at < 18s
  expect simulation.controller.owned() == [0, 8]
}

test "a full history holds the second drain back until the first server's connections end" {
  text = cluster + "history 1\nat 8s drain a\nat 9s add c 1\nat 9s drain b"
  outcome = run_text(text, 1).outcome
  expect outcome.count(:finished) == 40
  expect outcome.timeline.any(((_, milestone)) => milestone is :held_back(_))
  expect outcome.servers[..2].all(server => server.fate is :left(_, _))
}

test "a server can't leave while a balancer that's cut off may still send to it" {
  outcome = run_text(cluster + "at 1s cut lb2 for 99s\nat 2s drain a", 1).outcome
  expect outcome.count(:finished) == 40
  expect outcome.balancers[1].misdirected > 100 and outcome.balancers[1].longest_lag > 97s
  expect outcome.servers[0].fate is :left(_, at) and 100s < at < 102s
}

test "an owner that's cut off keeps its buckets until it can confirm their moves" {
  outcome = run_text(cluster + "at 1s cut a for 59s\nat 2s drain a", 1).outcome
  expect outcome.count(:finished) == 40 and outcome.served_after.size == 1
  expect outcome.servers[0].fate is :left(_, at) and 60s < at < 62s
}

test "vanished clients hold a server for as long as a live client could stay silent" {
  outcome = run_text(cluster + "vanish 100%\nat 10s drain a", 1).outcome
  expect outcome.count(:vanished) == 40
  expect outcome.servers[0].fate is :left(_, at) and 40s < at < 52s
}

test "a client that's to vanish does so before its download ends" {
  outcome = run_text("server a 1\nvanish 100%\ndownload 400ms to 400ms", 1).outcome
  expect outcome.count(:vanished) == 500
}

test "a draining server outwaits a silent client whose last reply was slow" {
  faults = "loss 0%\ndelay 500ms to 500ms\npatience 4s\nat 5s drain a\nat 9s isolate lb1 for 9s"
  outcome = run_audited("{cluster}balancers 1\n{faults}", 1).outcome
  expect outcome.count(:timed_out) > 0 and outcome.count(:broken_by_move) == 0
}

test "when a new owner crashes, only its own connections break" {
  outcome = run_text(cluster + "server c 1\nat 4s drain a\nat 6s crash b", 1).outcome
  expect outcome.count(:server_crashed) > 0
  for download in outcome.downloads {
    if download.server != 1 { expect download.verdict == :finished }
  }
}

test "a move that's waiting doesn't strand connections behind an earlier owner that crashes" {
  text = """
    buckets 1
    history 3
    server a 1
    clients 40 over 4s
    download 60s to 60s
    at 1s add b 2
    at 3s add c 3
    at 5s cut c for 50s
    at 6s add d 4
    at 7s crash b
    """

  outcome = run_text(text, 1).outcome
  expect outcome.downloads.any(download => download.server == 0)
  for download in outcome.downloads {
    expect download.verdict == if download.server == 1 { :server_crashed } else { :finished }
  }
}

test "a move that has waited doesn't bring back an earlier owner that crashed meanwhile" {
  text = """
    buckets 1
    balancers 1
    history 3
    server a 1
    clients 40 over 2s
    download 100s to 100s
    loss 0%
    at 1s add b 2
    at 3s add c 3
    at 5s cut c for 15s
    at 5s crash b
    at 6s add d 4
    at 10s cut lb1 for 60s
    """

  outcome = run_audited(text, 1).outcome
  expect outcome.count(:finished) == 26 and outcome.count(:server_crashed) == 14
}

// Server c hears that the bucket is to go to d at 6.25s, and is cut before it can confirm that.
const unconfirmed_move = """
  buckets 1
  history 3
  server a 1
  download 100s to 100s
  loss 0%
  delay 50ms to 50ms
  at 2s add b 2
  at 4s add c 3
  at 6s add d 4
  at 6210ms cut c for 50s

  """

test "an old owner that's cut stops passing packets back to an earlier one that has crashed" {
  (last_start, crash_at, finished) = each((5s, 7s, 24), (8s, 9s, 30))
  text = unconfirmed_move + "clients 40 over {last_start}\nat {crash_at} crash b"
  simulation = run_text(text, 1)
  expect simulation.outcome.count(:finished) == finished
  expect simulation.outcome.count(:server_crashed) == 40 - finished
  expect simulation.controller.owned() == [0, 0, 0, 1]
}

test "an old owner that's cut stops passing packets on to a new one that has crashed" {
  simulation = run_text(unconfirmed_move + "clients 40 over 5s\nat 7s crash d", 1)
  expect simulation.outcome.count(:finished) == 40
  expect simulation.controller.owned() == [0, 0, 1, 0]
}

test "news of a crash doesn't take a bucket from an owner that was cut before it heard the offer" {
  changes = "clients 40 over 5s\nat 6100ms cut c for 50s\nat 7s crash b\nat 7s isolate d for 40s"
  outcome = run_audited(unconfirmed_move + changes, 1).outcome
  expect outcome.count(:finished) == 24 and outcome.count(:server_crashed) == 16
}

// The controller calls d at 6s, and sends c the offer at 6.2s. Each takes 20ms to arrive.
test "a crash and a cut during a move only strand a download if the cut holds up the news" {
  (crashed, crash_at) = (each("a", "b", "c", "d"), each(6s, 6100ms))
  (cut, cut_at) = (each("a", "b", "c", "d", "lb1", "controller"), each(6s, 6210ms, 9s))
  text = """
    buckets 1
    balancers 1
    history 3
    server a 1
    clients 20 over 5s
    download 15s to 15s
    loss 0%
    delay 20ms to 20ms
    detection 1s
    patience 3s
    at 1s add b 2
    at 3s add c 3
    at 6s add d 4
    at {crash_at} crash {crashed}
    at {cut_at} cut {cut} for 6s
    """

  outcome = run_audited(text, 1).outcome
  expect every server in 0..3 { outcome.downloads.any(download => download.server == server) }

  // Nobody is behind a, and d is only on the route if it answered.
  is_in_the_way = crashed is "b" | "c"
    or (crashed == "d" and crash_at > 6s and (cut != "controller" or cut_at > 6s))

  // The offer tells c of b's crash, so there the balancer needn't know.
  is_news_late =
    (cut == "controller" and cut_at < 7s) or (cut == "lb1" and crashed != "b" and cut_at < 7s)

  expect (outcome.count(:timed_out) > 0) == (is_in_the_way and is_news_late)
}

test "a long isolation isn't blamed on a move" {
  outcome = run_text(cluster + "at 5s isolate a for 60s", 1).outcome
  expect outcome.count(:timed_out) > 0 and outcome.count(:never_connected) > 0
  expect outcome.count(:broken_by_move) == 0
}

test "a server that has left doesn't crash" {
  expect run_text(cluster + "at 0s drain a\nat 1h crash a", 1).outcome.servers[0].fate
    is :left(_, _)
}

fn times_of(outcome: Outcome, is_wanted: fn(Milestone) -> Bool) -> List<Duration> {
  outcome.timeline.filter(((_, milestone)) => is_wanted(milestone)).map(((time, _)) => time)
}

fn balanced_at(outcome: Outcome) -> Duration {
  times_of(outcome, milestone => milestone is :balanced).last() else panic("every run settles")
}

fn held_back_at(outcome: Outcome) -> List<Duration> {
  times_of(outcome, milestone => milestone is :held_back(_))
}

const long_downloads =
  "server a 1\nserver b 1\nclients 200 over 5s\ndownload 100s to 100s\nloss 0%\n"

test "a new server gets no buckets until it can be reached" {
  outage = each("isolate", "cut")
  simulation = run_text(long_downloads + "at 10s add c 2\nat 10s {outage} c for 60s", 1)
  expect simulation.outcome.count(:finished) == 200
  expect times_of(simulation.outcome, milestone => milestone is :balanced) is [at]
    and 70s < at < 72s
  expect simulation.controller.owned() == [16, 16, 32]
  expect held_back_at(simulation.outcome).is_empty()
}

test "a server keeps its buckets while the one that's to take them is isolated" {
  change = each("drain a", "weigh b 3")
  outcome = run_text(long_downloads + "at 8s isolate b for 60s\nat 10s {change}", 1).outcome
  expect outcome.count(:finished) == 105 and outcome.count(:timed_out) == 95
  if change == "drain a" { expect outcome.servers[0].fate is :left(_, at) and at > 100s }
}

test "no bucket moves to a server whose crash has yet to be noticed" {
  text = long_downloads + "server c 1\ndetection 60s\nat 8s crash b\nat 10s drain a"
  simulation = run_text(text, 1)
  expect simulation.outcome.count(:finished) == 140
  expect simulation.outcome.count(:server_crashed) == 60
  expect simulation.controller.owned() == [0, 0, 64]
}

test "a bucket whose new owner crashes before its move is confirmed stays with the old one" {
  changes = """
    at 6s add d 4
    at 6s isolate d for 90s
    at 8s cut a for 20s
    at 8s cut b for 20s
    at 10s add c 6
    at 12s crash c
    """

  simulation = run_text(long_downloads + changes, 1)
  expect simulation.outcome.count(:finished) == 200
  expect 96s < balanced_at(simulation.outcome) < 98s
  expect simulation.controller.owned() == [11, 11, 42, 0]
}

test "an old owner isn't told to pass packets to a server whose crash has been noticed" {
  text = """
    buckets 1
    balancers 1
    server a 1
    clients 40 over 2s
    download 100s to 100s
    loss 0%
    at 3s add b 2
    at 5s cut b for 15s
    at 6s add c 3
    at 7s crash c
    at 10s cut lb1 for 60s
    """

  expect run_audited(text, 1).outcome.count(:finished) == 40
}

// When e answers, the only bucket that's spare is on its way from a to d. Then c's goes back to b.
test "an answer from before a move was called off doesn't start one that this makes possible" {
  changes = """
    buckets 4
    at 8s cut a for 20s
    at 8s cut b for 20s
    at 10s add c 1
    at 10s add d 1
    at 12s add e 1
    at 12s drain d
    at 13s isolate e for 60s
    at 14s crash c
    """

  expect run_audited(long_downloads + changes, 1).outcome.count(:finished) == 200
}

test "an answer from before a history had room doesn't start the move" {
  text = """
    buckets 1
    history 1
    server a 1
    clients 100 over 10s
    download 40s to 40s
    loss 0%
    patience 3s
    at 2s add b 2
    at 11s add c 3
    at 20s isolate c for 100s
    """

  simulation = run_text(text, 1)
  expect simulation.outcome.count(:finished) == 100
  expect held_back_at(simulation.outcome) == [11s]
  expect 120s < balanced_at(simulation.outcome) < 122s
  expect simulation.controller.owned() == [0, 0, 1]
}

test "moves to a server that answers go ahead while others wait" {
  text = """
    server a 1
    server b 1
    clients 200 over 40s
    download 1s to 1s
    loss 0%
    at 10s add c 1
    at 10s add d 1
    """

  (silent, answering) = each((2, 3), (3, 2))
  name = if silent == 2 { "c" } else { "d" }
  outcome = run_text("{text}\nat 10s isolate {name} for 60s", 1).outcome
  expect outcome.count(:finished) == 200
  expect outcome.servers[silent].served == 0 and outcome.servers[answering].served > 0
  expect held_back_at(outcome).is_empty()
}

test "a crashed server's buckets don't go to a server that has never answered" {
  changes = "at 10s add c 2\nat 15s add d 10\nat 15s isolate d for 100s\nat 20s crash c"
  simulation = run_text(long_downloads + changes, 1)
  expect simulation.outcome.count(:finished) == 200
  expect simulation.controller.owned() == [6, 5, 0, 53]
  expect times_of(simulation.outcome, milestone => milestone is :balanced) is [before, after]
    and before < 15s
    and 115s < after < 117s
  expect held_back_at(simulation.outcome).is_empty()
}

test "a crashed server's buckets go to neither a silent server nor a draining one" {
  changes = "server d 1\nat 6s drain a\nat 10s add c 2\nat 10s isolate c for 60s\nat 12s crash b"
  simulation = run_text(long_downloads + changes, 1)
  expect simulation.outcome.count(:finished) == 140
  expect simulation.outcome.count(:server_crashed) == 60
  expect simulation.controller.owned() == [0, 0, 21, 43]
  expect simulation.outcome.servers[0].fate is :left(_, at) and at > 100s
}

test "a crashed server's buckets wait one round trip for servers that answer" {
  outcome = run_text(long_downloads + "at 10s add c 2\nat 20s crash c", 1).outcome
  expect outcome.count(:finished) == 200
  expect 22s < balanced_at(outcome) <= 22600ms
}

test "if nobody answers, a crashed server's buckets are handed on when the wait ends" {
  changes = "at 10s add c 2\nat 15s cut a for 60s\nat 15s cut b for 60s\nat 20s crash c"
  outcome = run_text(long_downloads + changes, 1).outcome
  expect outcome.count(:finished) == 200
  expect 23100ms <= balanced_at(outcome) <= 23600ms
}

test "the only server is replaced with no download broken" {
  text = "buckets 8\nclients 40 over 10s\nserver a 1\nat 5s replace a with b 1"
  outcome = run_audited(text, 1).outcome
  expect outcome.count(:finished) == 40
  expect outcome.servers[0].fate is :left(drained, _) and drained == 5200ms
}

test "an old server that's back in service has kept its connections" {
  text = long_downloads + "at 10s replace a with c 1\nat 20s crash c"
  outcome = run_audited(text, 1).outcome
  expect outcome.count(:finished) == 200 and outcome.servers[0].fate == :stays
}

test "a replacement's steps don't revive a server whose crash has yet to be noticed" {
  (crashes, ending) = each(
    ("at 1s crash a", Result.done),
    ("at 1150ms crash c", :crashed),
    ("at 2s crash c\nat 3s crash a", :crashed),
  )

  text = "{cluster}loss 0%\nat 1s replace a with c 1\n{crashes}"
  simulation = run_audited(text, 1)
  expect result_of(simulation, Replacement { outgoing: 0, incoming: 2, weight: 1 }) == ending
  expect simulation.has_crashed(0) == crashes.contains("crash a")
  expect simulation.has_crashed(2) == crashes.contains("crash c")
}

test "a server whose drain is called off gets no bucket back until it can be reached" {
  text = long_downloads + "at 0s drain a\nat 600ms isolate a for 60s\nat 700ms undrain a"
  outcome = run_audited(text, 1).outcome
  expect outcome.count(:broken_by_move) == 0 and 60600ms < balanced_at(outcome) < 62s
}

// Server a is offered the move at 10.2s, and can't confirm it until 20s.
test "calling off a drain doesn't stop a move that has begun" {
  text = long_downloads + "at 10s drain a\nat 10s cut a for 10s\nat 11s undrain a"
  outcome = run_audited(text, 1).outcome
  expect outcome.count(:finished) == 200 and outcome.servers[1].passed_on > 0
  expect 20s < balanced_at(outcome) < 22s
}

// These four show limits that README.md gives.

test "a move that has begun goes ahead though its new owner has been isolated since it answered" {
  changes = "clients 40 over 4s\nat 6100ms cut c for 50s\nat 7s isolate d for 200s"
  expect run_audited(unconfirmed_move + changes, 1).outcome.count(:timed_out) == 40
}

test "a detour's own delay can outlast a client's patience" {
  text = """
    buckets 1
    balancers 1
    server a 1
    clients 20 over 1s
    download 20s to 20s
    loss 0%
    delay 20ms to 20ms
    patience 260ms
    """

  expect run_text(text, 1).outcome.count(:finished) == 20
  expect run_text("{text}\nat 10s add b 2", 1).outcome.count(:timed_out) == 20
}

test "a drained server can't leave while a later owner of its bucket is holding up a move" {
  text = """
    buckets 1
    server a 1
    clients 10 over 1s
    download 5s to 5s
    at 2s add b 1
    at 2s drain a
    at 3s cut b for 60s
    at 4s add c 2
    """

  expect run_text(text, 1).outcome.servers[0].fate is :left(_, at) and 63s < at < 65s
}

// Server a accepts the client at 100ms, but its reply is lost, and so is the second try. By the
// third, the balancer has heard of the move.
test "a connection that its client never heard of holds a drained server for all of `patience`" {
  text = """
    buckets 1
    server a 1
    clients 1 over 0s
    download 1s to 1s
    loss 0%
    duplicates 0%
    delay 50ms to 50ms
    patience 1m
    at 0s add b 1
    at 0s drain a
    at 90ms isolate a for 20ms
    at 290ms isolate a for 20ms
    """

  outcome = run_audited(text, 1).outcome
  expect outcome.count(:finished) == 1 and outcome.downloads[0].server == 1
  expect outcome.servers[0].fate is :left(_, at) and 60150ms < at < 61500ms
}

type Millis = Int where 0 <= it <= 2000

test "on a good network, all clients finish or all vanish, however long a download is" (
  shortest: Millis,
  spread: Millis,
  delay: Millis,
  seed: u32,
) {
  text = "server a 1\nclients 20 over 1s\nloss 0%\ndelay 0s to {delay}ms\n"
    + "download {shortest}ms to {shortest + spread}ms\n"
  expect run_text(text + "vanish 0%", seed).outcome.count(:finished) == 20
  expect run_text(text + "vanish 100%", seed).outcome.count(:vanished) == 20
}

// The rest of the tests play generated scripts on a small, busy cluster.

type Few = Int where 1 <= it <= 3
type Pick = Int where 0 <= it <= 5

type Incident =
  | add(Few)
  | add_unreachable(Few, Few)
  | add_doomed(Few, Pick)  // It answers and then crashes, while a server that's cut holds up moves.
  | add_unconfirmed(Few, Pick)  // A server is cut just as it's sent the offer.
  | weigh(Pick, Few)
  | drain(Pick)
  | undrain  // Calls off the latest drain that's in force.
  | cut(Pick, Few)
  | crash(Pick)
  | isolate(Pick, Few)
  | replace(Pick, Few)

fn Incident.has_no_outage(self) -> Bool {
  self is :add(_) | :weigh(_, _) | :drain(_) | :undrain | :crash(_) | :replace(_, _)
}

fn Incident.blocks_no_packet(self) -> Bool {
  self is not :add_doomed(_, _) | :crash(_) | :isolate(_, _)
}

type Script = List<(Pick, Incident)> where it.size <= 12

// Writes a scenario with a line for each incident that's allowed at that point.
fn scenario_for(settings: Str, script: [(Pick, Incident)], seed: Int) -> Text {
  var text = "balancers 2\nclients 30 over 15s\nserver s0 1\nserver s1 2\n{settings}\n"
  var time = 1s, servers = 2, drained = List<Int>()
  for (pause, incident) in script {
    time += 300ms * pause
    nodes = ["lb1", "lb2", "controller", "s0", "s1", "s{servers - 1}"]
    change = match incident {
      :add(weight) => "add s{servers} {weight}"
      :add_unreachable(weight, length) =>
        "add s{servers} {weight}\nat {time} isolate s{servers} for {3s * length}"
      :add_doomed(weight, cut) => "add s{servers} {weight}\nat {time} cut s{cut % servers} for 4s"
        + "\nat {time + 600ms} crash s{servers}"
      :add_unconfirmed(weight, cut) =>
        "add s{servers} {weight}\nat {time + 201ms} cut s{cut % servers} for 8s"
      :weigh(server, weight) => "weigh s{server % servers} {weight}"
      :drain(server) => "drain s{server % servers}"
      :undrain => "undrain s{drained.pop() else continue}"
      :crash(server) => "crash s{server % servers}"
      :cut(node, length) => "cut {nodes[node]} for {4s * length}"
      :isolate(node, length) => "isolate {nodes[node]} for {2s * length}"
      :replace(server, weight) => "replace s{server % servers} with s{servers} {weight}"
    }

    longer = "{text}at {time} {change}\n"
    _ = parser.parse(longer) catch _ { continue }
    if incident is :undrain and is_too_late(longer, text, time, seed) { continue }
    text = longer
    if incident is :drain(server) { drained.push(server % servers) }
    if change.starts_with("add") or incident is :replace(_, _) { servers += 1 }
  }

  text
}

fn run_script(settings: Str, script: [(Pick, Incident)], seed: Int) -> Outcome {
  run_audited(scenario_for(settings, script, seed), seed).outcome
}

// An `undrain` line is only too late if, without it, its server leaves before that time.
fn is_too_late(text: Str, without: Str, time: Duration, seed: Int) -> Bool {
  _ = run_text(text, seed) catch TooLate(late) {
    expect run_text(without, seed).outcome.servers[late.server].fate is :left(_, at)
      and at == late.left_at
      and at < time
    return true
  }

  false
}

// Each client gives up if four packets in a row go unanswered, so this also catches a packet that's
// dropped or goes round in circles.
test "with nothing lost, every download finishes whatever is moved or cut off" (
  script: Script,
  history: Few,
  seed: u32,
) {
  planned = script.filter(((_, incident)) => incident.blocks_no_packet())
  settings = "buckets 5\nhistory {history}\nloss 0%\nduplicates 20%\ndelay 0s to 80ms\n"
    + "download 1s to 10s\npatience 1s"
  expect run_script(settings, planned, seed).count(:finished) == 30
}

test "with no outages, a crash breaks only the crashed server's own downloads" (
  script: Script,
  history: Few,
  seed: u32,
) {
  reachable = script.filter(((_, incident)) => incident.has_no_outage())
  settings =
    "buckets 5\nhistory {history}\nloss 0%\ndownload 10s to 15s\n" + "detection 300ms\npatience 6s"
  for download in run_script(settings, reachable, seed).downloads {
    expect download.verdict is some(:finished | :server_crashed)
  }
}

// Every script is over well within the clients' patience, so only `dark` could time them out.
test "while one server in service answers, a crash strands nothing behind one that never has" (
  script: Script,
  history: Few,
  weight: Few,
  seed: u32,
) {
  reachable = script.filter(((_, incident)) => incident.has_no_outage())
  settings = "buckets 5\nhistory {history}\nloss 0%\ndownload 10s to 15s\npatience 25s\n"
    + "server steady 1\nat 0s add dark {3 * weight}\nat 0s isolate dark for 50s"
  for download in run_script(settings, reachable, seed).downloads {
    expect download.verdict is some(:finished | :server_crashed)
  }
}

type Offset = Int where 0 <= it <= 8
type Crashes = List<(Pick, Pick)> where it.size <= 3

// The bucket has been a's and b's, and c is to give it to one of them or to d. The cuts come just
// after any step of that, from the call to the balancers' hearing of it.
test "whichever servers are cut during a move, crashes break only their own downloads" (
  to: Few,
  offset: Offset,
  stays_in_touch: [Bool; 4],
  crashes: Crashes,
  seed: u32,
) {
  names = ["d", "a", "b", "c"]
  var text = """
    buckets 1
    history 3
    server a 1
    clients 30 over 10s
    download 15s to 15s
    loss 0%
    delay 20ms to 50ms
    detection 300ms
    patience 8s
    at 2s add b 2
    at 4s add c 3
    at 5s add d 1
    at 6s weigh {names[to - 1]} 4
    """

  for id, name in names {
    if not stays_in_touch[id] { text.add("\nat {6001ms + 50ms * offset} cut {name} for 20s") }
  }

  var time = 6s, crashed = Set<Int>()
  for (pause, server) in crashes {
    time += 300ms * pause
    if crashed.add(server % 4) { text.add("\nat {time} crash {names[server % 4]}") }
  }

  for download in run_audited(text, seed).outcome.downloads {
    expect download.verdict is some(:finished | :server_crashed)
  }
}

// Histories are long here, and the audit allows the news of a crash just one tick to spread.
test "with nothing lost, a crash or an isolation accounts for every timeout" (
  script: Script,
  seed: u32,
) {
  busy: List<(Pick, Incident)> = [(5, :add(3)), (5, :add(3)), (1, :drain(2))]
  settings = "buckets 5\nhistory 3\nloss 0%\ndownload 10s to 15s\ndetection 1s\npatience 2s"
  outcome = run_script(settings, busy + script, seed)
  expect outcome.count(:broken_by_move) == 0
}

test "on a bad network with crashes, no move breaks a connection and the cluster settles" (
  script: Script,
  history: Few,
  patience: Few,
  seed: u32,
) {
  settings = "buckets 5\nhistory {history}\nloss 15%\nduplicates 20%\ndelay 0s to 700ms\n"
    + "download 1s to 3s\nvanish 10%\npatience {3s * patience}"
  expect run_script(settings, script, seed).count(:broken_by_move) == 0
}

// Each has the server to drain, what happens meanwhile, and the pause before it's called off.
type CalledOff = List<(Pick, Incident, Pick)> where it.size <= 5

fn calling_off(drains: [(Pick, Incident, Pick)]) -> List<(Pick, Incident)> {
  var script: List<(Pick, Incident)> = [(0, :add(1))]
  for (server, incident, pause) in drains {
    script += [(3, :drain(server)), (1, incident), (pause, :undrain)]
  }

  script
}

// With few buckets, some servers have none, so their drains are called off at the last stages.
test "with nothing lost, calling off drains breaks no download" (
  drains: CalledOff,
  buckets: Pick,
  history: Few,
  seed: u32,
) {
  planned = calling_off(drains).filter(((_, incident)) => incident.blocks_no_packet())
  settings = "buckets {buckets + 1}\nhistory {history}\nloss 0%\nduplicates 20%\n"
    + "delay 0s to 80ms\ndownload 1s to 4s\npatience 1s"
  expect run_script(settings, planned, seed).count(:finished) == 30
}

test "on a bad network with crashes, drains are called off safely and the cluster settles" (
  drains: CalledOff,
  buckets: Pick,
  history: Few,
  seed: u32,
) {
  settings = "buckets {buckets + 1}\nhistory {history}\nloss 15%\nduplicates 20%\n"
    + "delay 0s to 300ms\ndownload 1s to 3s\nvanish 10%\npatience 3s"
  outcome = run_script(settings, calling_off(drains), seed)
  expect outcome.count(:broken_by_move) == 0
}

// What goes wrong for one replacement.
type Mishap = nothing | new_is_cut | new_is_isolated | new_crashes | old_crashes | both_crash

// Each has the pause before its line, and then the pause before its mishap.
type Replacements = List<(Pick, Mishap, Offset)> where it.size <= 5

fn replacing(replacements: [(Pick, Mishap, Offset)]) -> Text {
  var text = "", time = 1s
  for id, (pause, mishap, later) in replacements {
    time += 300ms * pause
    at = "at {time + 100ms * later * later}"
    text.add("server old{id} {id + 1}\nat {time} replace old{id} with new{id} 2\n")
    text.add(match mishap {
      :nothing => ""
      :new_is_cut => "{at} cut new{id} for 3s\n"
      :new_is_isolated => "{at} isolate new{id} for 3s\n"
      :new_crashes => "{at} crash new{id}\n"
      :old_crashes => "{at} crash old{id}\n"
      :both_crash => "{at} crash new{id}\n{at} crash old{id}\n"
    })
  }

  text
}

test "with nothing lost, replacements break only the downloads of servers that crash" (
  replacements: Replacements,
  pace: Few,
  startup: Pick,
  seed: u32,
) {
  settings = "buckets 7\nloss 0%\ndownload 1s to 4s\ndetection 300ms\n"
    + "pace {pace}\nstartup {200ms * startup}\n{replacing(replacements)}"
  for download in run_script(settings, [], seed).downloads {
    expect download.verdict is some(:finished | :server_crashed)
  }
}

test "on a bad network with other changes, every replacement takes its steps and ends" (
  replacements: Replacements,
  script: Script,
  pace: Few,
  history: Few,
  seed: u32,
) {
  settings = "buckets 5\nhistory {history}\nloss 15%\nduplicates 20%\ndelay 0s to 300ms\n"
    + "download 1s to 3s\npatience 3s\npace {pace}\nstartup 1s\n{replacing(replacements)}"
  expect run_script(settings, script, seed).count(:broken_by_move) == 0
}
