// Whole runs of generated scenarios.
import ./audit { run_audited, run_text }
import ./outcome { Outcome }
import ./scripts { CalledOff, Few, Incident, Offset, Pick, Replacements, Script }

fn run_script(settings: Str, script: [(Pick, Incident)], seed: Int) -> Outcome {
  run_audited(scripts.scenario_for(settings, script, seed), seed).outcome
}

type Millis = Int where 0 <= it <= 2000

test "on a good network, all clients finish or all vanish, however long a download is" (
  shortest: Millis,
  spread: Millis,
  delay: Millis,
  seed: u32,
) {
  text = "server a 1\nclients 20 over 1s\nloss 0%\ndelay 0s to {delay}ms\n"
    + "download {shortest}ms to {shortest + spread}ms\n"
  expect run_text(text + "vanish 0%", seed).outcome.count(:finished) == 20
  expect run_text(text + "vanish 100%", seed).outcome.count(:vanished) == 20
}

// Each client gives up if four packets in a row go unanswered, so this also catches a packet that's
// dropped or goes round in circles.
test "with nothing lost, every download finishes whatever is moved or cut off" (
  script: Script,
  history: Few,
  seed: u32,
) {
  planned = script.filter(((_, incident)) => incident.blocks_no_packet())
  settings = "buckets 5\nhistory {history}\nloss 0%\nduplicates 20%\ndelay 0s to 80ms\n"
    + "download 1s to 10s\npatience 1s"
  expect run_script(settings, planned, seed).count(:finished) == 30
}

test "with no outages, a crash breaks only the crashed server's own downloads" (
  script: Script,
  history: Few,
  seed: u32,
) {
  reachable = script.filter(((_, incident)) => incident.has_no_outage())
  settings =
    "buckets 5\nhistory {history}\nloss 0%\ndownload 10s to 15s\n" + "detection 300ms\npatience 6s"
  for download in run_script(settings, reachable, seed).downloads {
    expect download.verdict is some(:finished | :server_crashed)
  }
}

// Every script is over well within the clients' patience, so only `dark` could time them out.
test "while one server in service answers, a crash strands nothing behind one that never has" (
  script: Script,
  history: Few,
  weight: Few,
  seed: u32,
) {
  reachable = script.filter(((_, incident)) => incident.has_no_outage())
  settings = "buckets 5\nhistory {history}\nloss 0%\ndownload 10s to 15s\npatience 25s\n"
    + "server steady 1\nat 0s add dark {3 * weight}\nat 0s isolate dark for 50s"
  for download in run_script(settings, reachable, seed).downloads {
    expect download.verdict is some(:finished | :server_crashed)
  }
}

type Crashes = List<(Pick, Pick)> where it.size <= 3

// The bucket has been a's and b's, and c is to give it to one of them or to d. The cuts come just
// after any step of that, from the call to the balancers' hearing of it.
test "whichever servers are cut during a move, crashes break only their own downloads" (
  to: Few,
  offset: Offset,
  stays_in_touch: [Bool; 4],
  crashes: Crashes,
  seed: u32,
) {
  names = ["d", "a", "b", "c"]
  var text = """
    buckets 1
    history 3
    server a 1
    clients 30 over 10s
    download 15s to 15s
    loss 0%
    delay 20ms to 50ms
    detection 300ms
    patience 8s
    at 2s add b 2
    at 4s add c 3
    at 5s add d 1
    at 6s weigh {names[to - 1]} 4
    """

  for id, name in names {
    if not stays_in_touch[id] { text.add("\nat {6001ms + 50ms * offset} cut {name} for 20s") }
  }

  var time = 6s, crashed = Set<Int>()
  for (pause, server) in crashes {
    time += 300ms * pause
    if crashed.add(server % 4) { text.add("\nat {time} crash {names[server % 4]}") }
  }

  for download in run_audited(text, seed).outcome.downloads {
    expect download.verdict is some(:finished | :server_crashed)
  }
}

// Histories are long here, and the audit allows the news of a crash just one tick to spread.
test "with nothing lost, a crash or an isolation accounts for every timeout" (
  script: Script,
  seed: u32,
) {
  busy: List<(Pick, Incident)> = [(5, :add(3)), (5, :add(3)), (1, :drain(2))]
  settings = "buckets 5\nhistory 3\nloss 0%\ndownload 10s to 15s\ndetection 1s\npatience 2s"
  outcome = run_script(settings, busy + script, seed)
  expect outcome.count(:broken_by_move) == 0
}

test "on a bad network with crashes, no move breaks a connection and the cluster settles" (
  script: Script,
  history: Few,
  patience: Few,
  seed: u32,
) {
  settings = "buckets 5\nhistory {history}\nloss 15%\nduplicates 20%\ndelay 0s to 700ms\n"
    + "download 1s to 3s\nvanish 10%\npatience {3s * patience}"
  expect run_script(settings, script, seed).count(:broken_by_move) == 0
}

// With few buckets, some servers have none, so their drains are called off at the last stages.
test "with nothing lost, calling off drains breaks no download" (
  drains: CalledOff,
  buckets: Pick,
  history: Few,
  seed: u32,
) {
  planned = scripts.calling_off(drains).filter(((_, incident)) => incident.blocks_no_packet())
  settings = "buckets {buckets + 1}\nhistory {history}\nloss 0%\nduplicates 20%\n"
    + "delay 0s to 80ms\ndownload 1s to 4s\npatience 1s"
  expect run_script(settings, planned, seed).count(:finished) == 30
}

test "on a bad network with crashes, drains are called off safely and the cluster settles" (
  drains: CalledOff,
  buckets: Pick,
  history: Few,
  seed: u32,
) {
  settings = "buckets {buckets + 1}\nhistory {history}\nloss 15%\nduplicates 20%\n"
    + "delay 0s to 300ms\ndownload 1s to 3s\nvanish 10%\npatience 3s"
  outcome = run_script(settings, scripts.calling_off(drains), seed)
  expect outcome.count(:broken_by_move) == 0
}

test "with nothing lost, replacements break only the downloads of servers that crash" (
  replacements: Replacements,
  pace: Few,
  startup: Pick,
  seed: u32,
) {
  settings = "buckets 7\nloss 0%\ndownload 1s to 4s\ndetection 300ms\n"
    + "pace {pace}\nstartup {200ms * startup}\n{scripts.replacing(replacements)}"
  for download in run_script(settings, [], seed).downloads {
    expect download.verdict is some(:finished | :server_crashed)
  }
}

test "on a bad network with other changes, every replacement takes its steps and ends" (
  replacements: Replacements,
  script: Script,
  pace: Few,
  history: Few,
  seed: u32,
) {
  settings = "buckets 5\nhistory {history}\nloss 15%\nduplicates 20%\ndelay 0s to 300ms\n"
    + "download 1s to 3s\npatience 3s\npace {pace}\nstartup 1s\n{scripts.replacing(replacements)}"
  expect run_script(settings, script, seed).count(:broken_by_move) == 0
}
