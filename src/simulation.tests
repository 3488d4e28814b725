// Examples of whole runs. ./generated_runs has the tests on generated scenarios.
import ./audit { result_of, run_audited, run_text }
import ./rollout { Replacement, Result }

const cluster = "buckets 8\nclients 40 over 10s\ndownload 5s to 10s\nserver a 1\nserver b 1\n"

test "a cluster that's left alone has no detours" {
  outcome = run_text(cluster, 1).outcome
  expect outcome.count(:finished) == 40
  expect outcome.served_after.size == 1 and outcome.timeline.is_empty()
}

test "downloads outlive the drain of their server, which then leaves" {
  simulation = run_text(cluster + "at 5s drain a", 1)
  expect simulation.outcome.count(:finished) == 40
  expect simulation.outcome.served_after[1] > 0
  expect simulation.outcome.servers[0].fate is :left(drained, at)
    and drained == 5s
    and 10s < at < 18s
  expect simulation.controller.owned() == [0, 8]
}

test "a full history holds the second drain back until the first server's connections end" {
  text = cluster + "history 1\nat 8s drain a\nat 9s add c 1\nat 9s drain b"
  outcome = run_text(text, 1).outcome
  expect outcome.count(:finished) == 40
  expect outcome.timeline.any(((_, milestone)) => milestone is :held_back(_))
  expect outcome.servers[..2].all(server => server.fate is :left(_, _))
}

test "a server can't leave while a balancer that's cut off may still send to it" {
  outcome = run_text(cluster + "at 1s cut lb2 for 99s\nat 2s drain a", 1).outcome
  expect outcome.count(:finished) == 40
  expect outcome.balancers[1].misdirected > 100 and outcome.balancers[1].longest_lag > 97s
  expect outcome.servers[0].fate is :left(_, at) and 100s < at < 102s
}

test "an owner that's cut off keeps its buckets until it can confirm their moves" {
  outcome = run_text(cluster + "at 1s cut a for 59s\nat 2s drain a", 1).outcome
  expect outcome.count(:finished) == 40 and outcome.served_after.size == 1
  expect outcome.servers[0].fate is :left(_, at) and 60s < at < 62s
}

test "vanished clients hold a server for as long as a live client could stay silent" {
  outcome = run_text(cluster + "vanish 100%\nat 10s drain a", 1).outcome
  expect outcome.count(:vanished) == 40
  expect outcome.servers[0].fate is :left(_, at) and 40s < at < 52s
}

test "a client that's to vanish does so before its download ends" {
  outcome = run_text("server a 1\nvanish 100%\ndownload 400ms to 400ms", 1).outcome
  expect outcome.count(:vanished) == 500
}

test "a draining server outwaits a silent client whose last reply was slow" {
  faults = "loss 0%\ndelay 500ms to 500ms\npatience 4s\nat 5s drain a\nat 9s isolate lb1 for 9s"
  outcome = run_audited("{cluster}balancers 1\n{faults}", 1).outcome
  expect outcome.count(:timed_out) > 0 and outcome.count(:broken_by_move) == 0
}

test "when a new owner crashes, only its own connections break" {
  outcome = run_text(cluster + "server c 1\nat 4s drain a\nat 6s crash b", 1).outcome
  expect outcome.count(:server_crashed) > 0
  for download in outcome.downloads {
    if download.server != 1 { expect download.verdict == :finished }
  }
}

test "a move that's waiting doesn't strand connections behind an earlier owner that crashes" {
  text = """
    buckets 1
    history 3
    server a 1
    clients 40 over 4s
    download 60s to 60s
    at 1s add b 2
    at 3s add c 3
    at 5s cut c for 50s
    at 6s add d 4
    at 7s crash b
    """

  outcome = run_text(text, 1).outcome
  expect outcome.downloads.any(download => download.server == 0)
  for download in outcome.downloads {
    expect download.verdict == if download.server == 1 { :server_crashed } else { :finished }
  }
}

test "a move that has waited doesn't bring back an earlier owner that crashed meanwhile" {
  text = """
    buckets 1
    balancers 1
    history 3
    server a 1
    clients 40 over 2s
    download 100s to 100s
    loss 0%
    at 1s add b 2
    at 3s add c 3
    at 5s cut c for 15s
    at 5s crash b
    at 6s add d 4
    at 10s cut lb1 for 60s
    """

  outcome = run_audited(text, 1).outcome
  expect outcome.count(:finished) == 26 and outcome.count(:server_crashed) == 14
}

// Server c hears that the bucket is to go to d at 6.25s, and is cut before it can confirm that.
const unconfirmed_move = """
  buckets 1
  history 3
  server a 1
  download 100s to 100s
  loss 0%
  delay 50ms to 50ms
  at 2s add b 2
  at 4s add c 3
  at 6s add d 4
  at 6210ms cut c for 50s

  """

test "an old owner that's cut stops passing packets back to an earlier one that has crashed" {
  (last_start, crash_at, finished) = each((5s, 7s, 24), (8s, 9s, 30))
  text = unconfirmed_move + "clients 40 over {last_start}\nat {crash_at} crash b"
  simulation = run_text(text, 1)
  expect simulation.outcome.count(:finished) == finished
  expect simulation.outcome.count(:server_crashed) == 40 - finished
  expect simulation.controller.owned() == [0, 0, 0, 1]
}

test "an old owner that's cut stops passing packets on to a new one that has crashed" {
  simulation = run_text(unconfirmed_move + "clients 40 over 5s\nat 7s crash d", 1)
  expect simulation.outcome.count(:finished) == 40
  expect simulation.controller.owned() == [0, 0, 1, 0]
}

test "news of a crash doesn't take a bucket from an owner that was cut before it heard the offer" {
  changes = "clients 40 over 5s\nat 6100ms cut c for 50s\nat 7s crash b\nat 7s isolate d for 40s"
  outcome = run_audited(unconfirmed_move + changes, 1).outcome
  expect outcome.count(:finished) == 24 and outcome.count(:server_crashed) == 16
}

// The controller calls d at 6s, and sends c the offer at 6.2s. Each takes 20ms to arrive.
test "a crash and a cut during a move only strand a download if the cut holds up the news" {
  (crashed, crash_at) = (each("a", "b", "c", "d"), each(6s, 6100ms))
  (cut, cut_at) = (each("a", "b", "c", "d", "lb1", "controller"), each(6s, 6210ms, 9s))
  text = """
    buckets 1
    balancers 1
    history 3
    server a 1
    clients 20 over 5s
    download 15s to 15s
    loss 0%
    delay 20ms to 20ms
    detection 1s
    patience 3s
    at 1s add b 2
    at 3s add c 3
    at 6s add d 4
    at {crash_at} crash {crashed}
    at {cut_at} cut {cut} for 6s
    """

  outcome = run_audited(text, 1).outcome
  expect every server in 0..3 { outcome.downloads.any(download => download.server == server) }

  // Nobody is behind a, and d is only on the route if it answered.
  is_in_the_way = crashed is "b" | "c"
    or (crashed == "d" and crash_at > 6s and (cut != "controller" or cut_at > 6s))

  // The offer tells c of b's crash, so there the balancer needn't know.
  is_news_late =
    (cut == "controller" and cut_at < 7s) or (cut == "lb1" and crashed != "b" and cut_at < 7s)

  expect (outcome.count(:timed_out) > 0) == (is_in_the_way and is_news_late)
}

test "a long isolation isn't blamed on a move" {
  outcome = run_text(cluster + "at 5s isolate a for 60s", 1).outcome
  expect outcome.count(:timed_out) > 0 and outcome.count(:never_connected) > 0
  expect outcome.count(:broken_by_move) == 0
}

test "a server that has left doesn't crash" {
  expect run_text(cluster + "at 0s drain a\nat 1h crash a", 1).outcome.servers[0].fate
    is :left(_, _)
}

fn times_of(outcome: Outcome, is_wanted: fn(Milestone) -> Bool) -> List<Duration> {
  outcome.timeline.filter(((_, milestone)) => is_wanted(milestone)).map(((time, _)) => time)
}

fn balanced_at(outcome: Outcome) -> Duration {
  times_of(outcome, milestone => milestone is :balanced).last() else panic("every run settles")
}

fn held_back_at(outcome: Outcome) -> List<Duration> {
  times_of(outcome, milestone => milestone is :held_back(_))
}

const long_downloads =
  "server a 1\nserver b 1\nclients 200 over 5s\ndownload 100s to 100s\nloss 0%\n"

test "a new server gets no buckets until it can be reached" {
  outage = each("isolate", "cut")
  simulation = run_text(long_downloads + "at 10s add c 2\nat 10s {outage} c for 60s", 1)
  expect simulation.outcome.count(:finished) == 200
  expect times_of(simulation.outcome, milestone => milestone is :balanced) is [at]
    and 70s < at < 72s
  expect simulation.controller.owned() == [16, 16, 32]
  expect held_back_at(simulation.outcome).is_empty()
}

test "a server keeps its buckets while the one that's to take them is isolated" {
  change = each("drain a", "weigh b 3")
  outcome = run_text(long_downloads + "at 8s isolate b for 60s\nat 10s {change}", 1).outcome
  expect outcome.count(:finished) == 105 and outcome.count(:timed_out) == 95
  if change == "drain a" { expect outcome.servers[0].fate is :left(_, at) and at > 100s }
}

test "no bucket moves to a server whose crash has yet to be noticed" {
  text = long_downloads + "server c 1\ndetection 60s\nat 8s crash b\nat 10s drain a"
  simulation = run_text(text, 1)
  expect simulation.outcome.count(:finished) == 140
  expect simulation.outcome.count(:server_crashed) == 60
  expect simulation.controller.owned() == [0, 0, 64]
}

test "a bucket whose new owner crashes before its move is confirmed stays with the old one" {
  changes = """
    at 6s add d 4
    at 6s isolate d for 90s
    at 8s cut a for 20s
    at 8s cut b for 20s
    at 10s add c 6
    at 12s crash c
    """

  simulation = run_text(long_downloads + changes, 1)
  expect simulation.outcome.count(:finished) == 200
  expect 96s < balanced_at(simulation.outcome) < 98s
  expect simulation.controller.owned() == [11, 11, 42, 0]
}

test "an old owner isn't told to pass packets to a server whose crash has been noticed" {
  text = """
    buckets 1
    balancers 1
    server a 1
    clients 40 over 2s
    download 100s to 100s
    loss 0%
    at 3s add b 2
    at 5s cut b for 15s
    at 6s add c 3
    at 7s crash c
    at 10s cut lb1 for 60s
    """

  expect run_audited(text, 1).outcome.count(:finished) == 40
}

// When e answers, the only bucket that's spare is on its way from a to d. Then c's goes back to b.
test "an answer from before a move was called off doesn't start one that this makes possible" {
  changes = """
    buckets 4
    at 8s cut a for 20s
    at 8s cut b for 20s
    at 10s add c 1
    at 10s add d 1
    at 12s add e 1
    at 12s drain d
    at 13s isolate e for 60s
    at 14s crash c
    """

  expect run_audited(long_downloads + changes, 1).outcome.count(:finished) == 200
}

test "an answer from before a history had room doesn't start the move" {
  text = """
    buckets 1
    history 1
    server a 1
    clients 100 over 10s
    download 40s to 40s
    loss 0%
    patience 3s
    at 2s add b 2
    at 11s add c 3
    at 20s isolate c for 100s
    """

  simulation = run_text(text, 1)
  expect simulation.outcome.count(:finished) == 100
  expect held_back_at(simulation.outcome) == [11s]
  expect 120s < balanced_at(simulation.outcome) < 122s
  expect simulation.controller.owned() == [0, 0, 1]
}

test "moves to a server that answers go ahead while others wait" {
  text = """
    server a 1
    server b 1
    clients 200 over 40s
    download 1s to 1s
    loss 0%
    at 10s add c 1
    at 10s add d 1
    """

  (silent, answering) = each((2, 3), (3, 2))
  name = if silent == 2 { "c" } else { "d" }
  outcome = run_text("{text}\nat 10s isolate {name} for 60s", 1).outcome
  expect outcome.count(:finished) == 200
  expect outcome.servers[silent].served == 0 and outcome.servers[answering].served > 0
  expect held_back_at(outcome).is_empty()
}

test "a crashed server's buckets don't go to a server that has never answered" {
  changes = "at 10s add c 2\nat 15s add d 10\nat 15s isolate d for 100s\nat 20s crash c"
  simulation = run_text(long_downloads + changes, 1)
  expect simulation.outcome.count(:finished) == 200
  expect simulation.controller.owned() == [6, 5, 0, 53]
  expect times_of(simulation.outcome, milestone => milestone is :balanced) is [before, after]
    and before < 15s
    and 115s < after < 117s
  expect held_back_at(simulation.outcome).is_empty()
}

test "a crashed server's buckets go to neither a silent server nor a draining one" {
  changes = "server d 1\nat 6s drain a\nat 10s add c 2\nat 10s isolate c for 60s\nat 12s crash b"
  simulation = run_text(long_downloads + changes, 1)
  expect simulation.outcome.count(:finished) == 140
  expect simulation.outcome.count(:server_crashed) == 60
  expect simulation.controller.owned() == [0, 0, 21, 43]
  expect simulation.outcome.servers[0].fate is :left(_, at) and at > 100s
}

test "a crashed server's buckets wait one round trip for servers that answer" {
  outcome = run_text(long_downloads + "at 10s add c 2\nat 20s crash c", 1).outcome
  expect outcome.count(:finished) == 200
  expect 22s < balanced_at(outcome) <= 22600ms
}

test "if nobody answers, a crashed server's buckets are handed on when the wait ends" {
  changes = "at 10s add c 2\nat 15s cut a for 60s\nat 15s cut b for 60s\nat 20s crash c"
  outcome = run_text(long_downloads + changes, 1).outcome
  expect outcome.count(:finished) == 200
  expect 23100ms <= balanced_at(outcome) <= 23600ms
}

test "the only server is replaced with no download broken" {
  text = "buckets 8\nclients 40 over 10s\nserver a 1\nat 5s replace a with b 1"
  outcome = run_audited(text, 1).outcome
  expect outcome.count(:finished) == 40
  expect outcome.servers[0].fate is :left(drained, _) and drained == 5200ms
}

test "an old server that's back in service has kept its connections" {
  text = long_downloads + "at 10s replace a with c 1\nat 20s crash c"
  outcome = run_audited(text, 1).outcome
  expect outcome.count(:finished) == 200 and outcome.servers[0].fate == :stays
}

test "a replacement's steps don't revive a server whose crash has yet to be noticed" {
  (crashes, ending) = each(
    ("at 1s crash a", Result.done),
    ("at 1150ms crash c", :crashed),
    ("at 2s crash c\nat 3s crash a", :crashed),
  )

  text = "{cluster}loss 0%\nat 1s replace a with c 1\n{crashes}"
  simulation = run_audited(text, 1)
  expect result_of(simulation, Replacement { outgoing: 0, incoming: 2, weight: 1 }) == ending
  expect simulation.has_crashed(0) == crashes.contains("crash a")
  expect simulation.has_crashed(2) == crashes.contains("crash c")
}

test "a server whose drain is called off gets no bucket back until it can be reached" {
  text = long_downloads + "at 0s drain a\nat 600ms isolate a for 60s\nat 700ms undrain a"
  outcome = run_audited(text, 1).outcome
  expect outcome.count(:broken_by_move) == 0 and 60600ms < balanced_at(outcome) < 62s
}

// Server a is offered the move at 10.2s, and can't confirm it until 20s.
test "calling off a drain doesn't stop a move that has begun" {
  text = long_downloads + "at 10s drain a\nat 10s cut a for 10s\nat 11s undrain a"
  outcome = run_audited(text, 1).outcome
  expect outcome.count(:finished) == 200 and outcome.servers[1].passed_on > 0
  expect 20s < balanced_at(outcome) < 22s
}

// These four show limits that README.md gives.

test "a move that has begun goes ahead though its new owner has been isolated since it answered" {
  changes = "clients 40 over 4s\nat 6100ms cut c for 50s\nat 7s isolate d for 200s"
  expect run_audited(unconfirmed_move + changes, 1).outcome.count(:timed_out) == 40
}

test "a detour's own delay can outlast a client's patience" {
  text = """
    buckets 1
    balancers 1
    server a 1
    clients 20 over 1s
    download 20s to 20s
    loss 0%
    delay 20ms to 20ms
    patience 260ms
    """

  expect run_text(text, 1).outcome.count(:finished) == 20
  expect run_text("{text}\nat 10s add b 2", 1).outcome.count(:timed_out) == 20
}

test "a drained server can't leave while a later owner of its bucket is holding up a move" {
  text = """
    buckets 1
    server a 1
    clients 10 over 1s
    download 5s to 5s
    at 2s add b 1
    at 2s drain a
    at 3s cut b for 60s
    at 4s add c 2
    """

  expect run_text(text, 1).outcome.servers[0].fate is :left(_, at) and 63s < at < 65s
}

// Server a accepts the client at 100ms, but its reply is lost, and so is the second try. By the
// third, the balancer has heard of the move.
test "a connection that its client never heard of holds a drained server for all of `patience`" {
  text = """
    buckets 1
    server a 1
    clients 1 over 0s
    download 1s to 1s
    loss 0%
    duplicates 0%
    delay 50ms to 50ms
    patience 1m
    at 0s add b 1
    at 0s drain a
    at 90ms isolate a for 20ms
    at 290ms isolate a for 20ms
    """

  outcome = run_audited(text, 1).outcome
  expect outcome.count(:finished) == 1 and outcome.downloads[0].server == 1
  expect outcome.servers[0].fate is :left(_, at) and 60150ms < at < 61500ms
}
