// These tests run the real main on a simulated machine.
import time
import server/scenarios { CommandResult, run_command, start_command }

const drain =
  "buckets 4\nclients 20 over 5s\ndownload 4s to 8s\nserver a 1\nserver b 1\nat 3s drain a"

fn with_tool(scene: fn()) {
  scenarios.run(main, autostart: false, files: [("in", drain)], scene)
}

// Every hop takes 10ms. The client connects at 0s, and asks for four chunks from 0.25s to 1s.
// Server b answers at 0.12s, so the move is offered at 0.3s. It's confirmed at 0.32s, and reaches
// the balancer at 0.51s, just behind the second request. The other two and the close take a detour.
// Server a reports at 1.31s that it's done. The controller publishes that at 1.5s, sees it
// confirmed at 1.7s, and waits one more tick for old packets.
test "a report that's been worked out by hand" with scenarios {
  input = """
    buckets 1
    balancers 1
    server a 1
    clients 1 over 0s
    download 1s to 1s
    loss 0%
    duplicates 0%
    delay 10ms to 10ms
    at 100ms add b 1
    at 100ms drain a
    """

  expected = """
    Timeline
      0.1s  b is added with weight 1
      0.1s  a starts to drain
      0.5s  every server owns its target
      1.5s  a has no buckets or connections left
      1.9s  a can leave

    Connections
      finished                        1
      abandoned by the client         0
      never connected                 0
      broken by their server's crash  0
      broken by a long silence        0
      broken by a planned move        0

    Detours
      packets served directly        3
      packets served after 1 detour  3
      connections with a detour      1

    Servers
      name  weight  target  buckets  served  passed on  can leave
      a          0       0        0       6          0  at 1.9s, after draining for 1.8s
      b          1       1        1       0          3  no, in service

    Balancers
      name  packets  to an old owner  longest lag
      lb1         6                1         0.1s

    Network
      messages sent  39
      lost            0
      duplicated      0

    """

  with_tool(() => expect run_command("", input: input) == CommandResult { stdout: expected })
}

test "no message is sent while nothing has to move" with scenarios {
  input = """
    buckets 4
    balancers 1
    server a 1
    server b 2
    clients 0 over 0s
    at 1s isolate b for 5s
    """

  expected = """
    Timeline
      1.0s  b is isolated for 5s

    Connections
      finished                        0
      abandoned by the client         0
      never connected                 0
      broken by their server's crash  0
      broken by a long silence        0
      broken by a planned move        0

    Detours
      packets served directly    0
      connections with a detour  0

    Servers
      name  weight  target  buckets  served  passed on  can leave
      a          1       1        1       0          0  no, in service
      b          2       3        3       0          0  no, in service

    Balancers
      name  packets  to an old owner  longest lag
      lb1         0                0         0.0s

    Network
      messages sent  0
      lost           0
      duplicated     0

    """

  with_tool(() => expect run_command("", input: input) == CommandResult { stdout: expected })
}

test "with no crash, a move that a cut holds up sends the balancers nothing extra" with scenarios {
  input = """
    buckets 1
    server a 1
    clients 10 over 1s
    download 5s to 5s
    at 2s add b 1
    at 2s drain a
    at 3s cut b for 60s
    at 4s add c 2
    """

  expected = """
    Timeline
       2.0s  b is added with weight 1
       2.0s  a starts to drain
       2.4s  every server owns its target
       3.0s  b loses its control link for 60s
       4.0s  c is added with weight 2
      63.2s  every server owns its target
      63.4s  a has no buckets or connections left
      64.0s  a can leave

    Connections
      finished                        10
      abandoned by the client          0
      never connected                  0
      broken by their server's crash   0
      broken by a long silence         0
      broken by a planned move         0

    Detours
      packets served directly         88
      packets served after 1 detour  139
      connections with a detour       10

    Servers
      name  weight  target  buckets  served  passed on  can leave
      a          0       0        0     227          0  at 64.0s, after draining for 62.0s
      b          1       0        0       0        142  no, in service
      c          2       1        1       0          0  no, in service

    Balancers
      name  packets  to an old owner  longest lag
      lb1        80                2         0.1s
      lb2        77                5         0.1s
      lb3        71                2         0.1s

    Network
      messages sent  1,163
      lost             300
      duplicated        10

    """

  with_tool(() => expect run_command("", input: input) == CommandResult { stdout: expected })
}

test "weights that come and go at one time call for a new answer" with scenarios {
  input = """
    server a 10
    server b 10
    clients 0 over 0s
    loss 0%
    duplicates 0%
    delay 50ms to 50ms
    at 10s add c 20
    at 10075ms weigh c 1
    at 10075ms weigh c 20
    """

  expected = """
    Timeline
      10.0s  c is added with weight 20
      10.1s  c is given weight 1
      10.1s  c is given weight 20
      10.6s  every server owns its target

    Connections
      finished                        0
      abandoned by the client         0
      never connected                 0
      broken by their server's crash  0
      broken by a long silence        0
      broken by a planned move        0

    Detours
      packets served directly    0
      connections with a detour  0

    Servers
      name  weight  target  buckets  served  passed on  can leave
      a         10      16       16       0          0  no, in service
      b         10      16       16       0          0  no, in service
      c         20      32       32       0          0  no, in service

    Balancers
      name  packets  to an old owner  longest lag
      lb1         0                0         0.1s
      lb2         0                0         0.1s
      lb3         0                0         0.1s

    Network
      messages sent  24
      lost            0
      duplicated      0

    """

  with_tool(() => expect run_command("", input: input) == CommandResult { stdout: expected })
}

test "with seed 34, a lost reply holds a drained server for all of `patience`" with scenarios {
  input = """
    server a 1
    server b 1
    patience 10m
    clients 2000 over 20s
    download 1s to 3s
    at 10s drain a
    """

  expected = """
    Timeline
       10.0s  a starts to drain
       10.4s  every server owns its target
      610.6s  a has no buckets or connections left
      611.2s  a can leave

    Connections
      finished                        2,000
      abandoned by the client             0
      never connected                     0
      broken by their server's crash      0
      broken by a long silence            0
      broken by a planned move            0

    Detours
      packets served directly        18,832
      packets served after 1 detour     528
      connections with a detour         116

    Servers
      name  weight  target  buckets  served  passed on  can leave
      a          0       0        0   5,117         13  at 611.2s, after draining for 601.2s
      b          1      64       64  14,243        521  no, in service

    Balancers
      name  packets  to an old owner  longest lag
      lb1     6,369               26         0.1s
      lb2     6,592               31         0.1s
      lb3     6,484               36         0.1s

    Network
      messages sent  64,929
      lost              624
      duplicated        628

    """

  with_tool(
    () => expect run_command("--seed 34", input: input) == CommandResult { stdout: expected }
  )
}

const known_reports = embed "../test/reports/"

fn known_report(name: Str) -> Text {
  (_, bytes) =
    known_reports.first_where(((file, _)) => file == name) else panic("it's in the folder")
  bytes.utf8() else panic("a report is text")
}

// On this network every hop takes 10ms, and nothing is lost or repeated.
const steady_network = "loss 0%\nduplicates 0%\ndelay 10ms to 10ms\n"

fn expect_report(name: Str, lines: Str) {
  expect run_command("", input: steady_network + lines)
    == CommandResult { stdout: known_report(name) }
}

test "with --naive, a drain breaks a download" with scenarios {
  lines = """
    buckets 1
    balancers 1
    server a 1
    clients 1 over 0s
    download 1s to 1s
    patience 2s
    at 100ms add b 1
    at 100ms drain a
    """

  expected = CommandResult { exit_code: 1, stdout: known_report("naive_drain.txt") }
  with_tool(() => expect run_command("--naive", input: steady_network + lines) == expected)
}

test "in a file with comments, vanished clients hold a drained server" with scenarios {
  lines = """
    # Changes may come first.
    at 11s drain a  # every client has gone by now

    server a 1
    server b 1
    buckets 2
    balancers 1
    clients 10 over 0s
    download 10s to 10s
    vanish 100%
    patience 20s

    """

  with_tool(() => {
    scenarios.write_file("plan.txt", lines + steady_network)
    expect run_command("plan.txt") == CommandResult { stdout: known_report("vanished_clients.txt") }
  })
}

test "a drained server takes new downloads while a full history holds its bucket" with scenarios {
  lines = """
    buckets 1
    balancers 1
    history 1
    server a 1
    clients 20 over 20s
    download 20s to 20s
    at 5s add b 1
    at 5s drain a
    at 10s add c 1
    at 10s drain b
    """

  with_tool(() => expect_report("full_history.txt", lines))
}

test "a controller that's cut fails a healthy new server" with scenarios {
  lines = """
    server a 1
    server b 1
    clients 0 over 0s
    startup 3s
    at 10s replace a with a2 1
    at 10s replace b with b2 1
    at 10s cut controller for 4s
    """

  with_tool(() => expect_report("cut_controller.txt", lines))
}

test "a server with no buckets leaves while a balancer is cut, and can't crash" with scenarios {
  lines = """
    buckets 1
    balancers 1
    server a 1
    server b 1
    clients 0 over 0s
    at 5s cut lb1 for 60s
    at 10s drain b
    at 20s crash b
    """

  with_tool(() => expect_report("idle_server.txt", lines))
}

test "a patience under 250ms breaks every download, with exit code 0" with scenarios {
  lines = "buckets 1\nbalancers 1\nserver a 1\nclients 5 over 0s\ndownload 1s to 1s\npatience 200ms"
  with_tool(() => expect_report("short_patience.txt", lines))
}

test "two servers crash together while the only short one is isolated" with scenarios {
  lines = """
    buckets 12
    balancers 1
    server a 1
    server b 1
    server c 1
    server d 2
    server e 1
    clients 0 over 0s
    at 1s add f 6
    at 1s isolate f for 20s
    at 5s crash a
    at 5s crash b
    """

  with_tool(() => expect_report("two_crashes.txt", lines))
}

test "in a fleet of 64, small changes move single targets, and the first win ties" with scenarios {
  servers = List.filled_by(64, id => "server s{id + 1} 1\n").join("")
  lines = """
    buckets 100
    balancers 1
    clients 0 over 0s
    at 1s weigh s64 2
    at 2s drain s1
    at 3s add n 1
    at 4s weigh s64 1
    at 5s weigh s50 2
    """

  with_tool(() => expect_report("fleet_of_64.txt", servers + lines))
}

test "the same seed gives the same report, and another seed another" with scenarios {
  with_tool(() => {
    first = run_command("in --seed 7")
    expect first.exit_code == 0 and first == run_command("--seed 7", input: drain)
    expect first.stdout != run_command("in --seed 8").stdout
  })
}

test "without detours the same drain breaks connections, and the exit code says so" with scenarios {
  with_tool(() => {
    careful = run_command("in")
    naive = run_command("in --naive")
    expect careful.exit_code == 0
      and Report { text: careful.stdout }.count("broken by a planned move") == 0
    expect naive.exit_code == 1
      and Report { text: naive.stdout }.count("broken by a planned move") > 0
  })
}

const fleet = """
  server a 1
  server b 1
  server c 2
  clients 300 over 100s
  download 10s to 10s
  loss 0%
  delay 50ms to 50ms
  at 10s replace a with a2 1
  at 10s replace b with b2 1

  """

const replace_c = "at 10s replace c with c2 2\n"

data Report { text: Text }

// Runs the fleet with these further lines.
fn replace_fleet(lines: Str) -> Report { run_unbroken(fleet + lines) }

fn run_unbroken(input: Str) -> Report {
  run = run_command("", input: input)
  report = Report { text: run.stdout }
  expect run.exit_code == 0 and report.count("broken by a planned move") == 0
  expect report.count("broken by a long silence") == 0
  report
}

// Returns a section's lines, with one space between their words.
fn Report.rows(self, title: Str) -> List<Text> {
  rest = @text.cut_text("{title}\n").1 else panic("the report has that section")
  rest.cut_text("\n\n").0.lines().map(line => line.words().list().join(" "))
}

// Returns the rest of the row that starts with these words.
fn Report.row(self, title: Str, start: Str) -> Text {
  row = @rows(title).first_where(row => row.starts_with("{start} ")) else panic("it has that row")
  row[start.size + 1..]
}

// Returns how many connections ended in that way.
fn Report.count(self, ending: Str) -> Int {
  @row("Connections", ending).to_int() else panic("a number follows")
}

// Returns the time of the timeline's first line with these words.
fn Report.when(self, words: Str) -> Duration? {
  row = try @rows("Timeline").first_where(row => row.ends_with("s {words}"))
  time.parse_duration(row.cut(' ').0)
}

fn Report.at(self, words: Str) -> Duration { @when(words) else panic("the timeline has that line") }

fn Report.buckets(self, names: [Str]) -> List<Int?> {
  names.map(name => @row("Servers", name).words().get(2)?.to_int())
}

fn Report.starts_soon_after(self, name: Str, moment: Duration) -> Bool {
  moment <= @at("{name}2 starts up to replace {name}") <= moment + 200ms
}

fn Report.has_replaced_all(self) -> Bool {
  ["a", "b", "c"].all(name => @row("Replacements", name).ends_with(" done"))
    and @buckets(["a2", "b2", "c2"]) == [16, 16, 32]
}

test "servers are replaced one at a time" with scenarios {
  with_tool(() => {
    report = replace_fleet(replace_c)
    expect report.rows("Timeline")[..3] == [
      "10.0s a2 starts up to replace a",
      "10.2s a2 is added with weight 1",
      "10.2s a starts to drain",
    ]
    expect 19s <= report.at("a can leave") <= 24s
    expect report.at("a2 has replaced a") == report.at("a can leave")
    expect report.starts_soon_after("b", report.at("a can leave"))
    expect report.starts_soon_after("c", report.at("b can leave"))
    expect report.has_replaced_all() and report.count("finished") == 300
  })
}

test "with a pace of 2, the third replacement waits for either of the others" with scenarios {
  with_tool(() => {
    report = replace_fleet(replace_c + "pace 2")
    expect report.at("a2 starts up to replace a") == 10s
    expect report.at("b2 starts up to replace b") == 10s
    first_done = min(report.at("a2 has replaced a"), report.at("b2 has replaced b"))
    expect report.starts_soon_after("c", first_done)
    expect report.has_replaced_all() and report.count("finished") == 300
  })
}

test "a new server that doesn't answer stops the replacements behind it" with scenarios {
  expected = """
    never in service

    Replacements
      old  new  started  ended  result
      a    a2     10.0s  21.4s  done
      b    b2     21.4s  31.6s  failed: no answer
      c    c2         -  31.6s  skipped

    Balancers
    """

  with_tool(() => {
    report = replace_fleet(replace_c + "at 10s isolate b2 for 100s")
    expect report.text.contains(expected)
    expect report.at("b2 fails to replace b: no answer") == 31600ms
    expect report.at("replacing c with c2 is skipped") == 31600ms
    for name in ["b", "c"] {
      expect report.when("{name} starts to drain") is none
      expect report.row("Servers", "{name}2") == "0 0 0 0 0 never in service"
    }

    expect report.count("finished") == 300
    expect report.buckets(["b", "c", "a2"]) == [16, 32, 16]
  })
}

test "a new server's crash brings the old one back, and a later replacement runs" with scenarios {
  with_tool(() => {
    report = replace_fleet("at 60s replace c with c2 2\nat 14s crash a2")
    failed = report.at("a2 fails to replace a: crashed")
    expect failed == 16s or failed == 16200ms
    expect report.at("a is back in service") == failed
    expect report.at("replacing b with b2 is skipped") == failed
    expect report.row("Replacements", "a").ends_with(" failed: crashed")
    expect report.at("c2 starts up to replace c") == 60s
    expect report.row("Replacements", "c").ends_with(" done")
    expect report.buckets(["a", "b", "c2"]) == [16, 16, 32]
    expect report.row("Servers", "a").ends_with(" no, in service")
  })
}

test "a server that crashes while it waits is replaced in its turn, with no drain" with scenarios {
  with_tool(() => {
    report = replace_fleet(replace_c + "at 12s crash b")
    expect report.starts_soon_after("b", report.at("a can leave"))
    expect report.at("b2 has replaced b") == report.at("b2 starts up to replace b") + 200ms
    expect report.at("b2 has replaced b") == report.at("b2 is added with weight 1")
    expect report.when("b starts to drain") is none and report.has_replaced_all()
  })
}

test "a balancer that's cut holds up the next replacement" with scenarios {
  with_tool(() => {
    report = replace_fleet(replace_c + "at 5s cut lb1 for 60s")
    expect 65s <= report.at("a can leave") <= 67s
    expect report.starts_soon_after("b", report.at("a can leave"))
    expect report.has_replaced_all() and report.count("finished") == 300
  })
}

// The one bucket is a's. The tie between c and d goes to c's line, though d is in service first.
test "an idle server is replaced, and its new one is listed by its line" with scenarios {
  input = """
    buckets 1
    server a 2
    server b 1
    clients 0 over 0s
    loss 0%
    at 1s replace b with c 3
    at 1s add d 3
    at 1s cut d for 1s
    """

  with_tool(() => {
    report = Report { text: run_command("", input: input).stdout }
    expect report.at("b has no buckets or connections left") == report.at("b starts to drain")
    expect report.rows("Servers")[1..].map(row => copy row.cut(' ').0) == ["a", "b", "c", "d"]
    expect report.buckets(["c", "d"]) == [1, 0]
  })
}

test "a replacement's start is listed first at its tick, unless a server leaves" with scenarios {
  input = """
    buckets 1
    server a 1
    server b 1
    server c 1
    clients 0 over 0s
    pace 2
    at 1s drain b
    at 1s replace a with a2 1
    at 1s cut a2 for 1m
    at 1400ms weigh c 1
    at 1400ms replace c with c2 1
    """

  with_tool(() => {
    timeline = run_unbroken(steady_network + input).rows("Timeline")
    expect timeline[2..9] == [
      "1.0s a2 starts up to replace a",
      "1.0s every server owns its target",
      "1.0s b has no buckets or connections left",
      "1.4s c is given weight 1",
      "1.4s every server owns its target",
      "1.4s b can leave",
      "1.4s c2 starts up to replace c",
    ]
  })
}

const maintenance = """
  server a 1
  server b 1
  server c 2
  clients 300 over 100s
  download 30s to 30s
  loss 0%
  delay 50ms to 50ms
  at 20s drain a
  at 25s undrain a

  """

// Runs the drain that's called off, with these further lines.
fn call_off(lines: Str) -> Report {
  report = run_unbroken(maintenance + lines)
  expect report.at("a is back in service") == 25s and report.count("finished") == 300
  report
}

test "a drain is called off, even with a short history and a balancer that's cut" with scenarios {
  lines = each("", "history 1\nat 15s cut lb1 for 30s")
  with_tool(() => {
    report = call_off(lines)
    expect report.buckets(["a", "b", "c"]) == [16, 16, 32]
    expect report.row("Servers", "a").ends_with(" no, in service")
  })
}

test "a server comes back with the weight that it had just before its drain" with scenarios {
  with_tool(() => {
    report = call_off("at 5s weigh a 2")
    expect report.row("Servers", "a").starts_with("2 ")
    expect report.buckets(["a", "b", "c"]) == [26, 13, 25]
  })
}

test "a second drain is timed from its own line" with scenarios {
  with_tool(() => {
    report = call_off("at 30s drain a")
    left = report.at("a can leave")
    expect 49s <= left <= 65s and report.buckets(["b", "c"]) == [21, 43]
    drained_for = report.row("Servers", "a").cut_text("after draining for ").1
    expect drained_for is some(length) and time.parse_duration(length) == left - 30s
  })
}

test "a server that's back may be the last one in service" with scenarios {
  with_tool(() => {
    report = call_off("at 26s drain b\nat 27s drain c")
    expect report.when("b can leave") is not none and report.when("c can leave") is not none
    expect report.buckets(["a"]) == [64]
  })
}

test "a server that's back may be replaced" with scenarios {
  with_tool(() => {
    report = call_off("at 25s replace a with a2 1")
    expect report.row("Replacements", "a").ends_with(" done")
    expect report.buckets(["a", "b", "c", "a2"]) == [0, 16, 32, 16]
  })
}

fn refusal(message: Str) -> CommandResult {
  CommandResult { exit_code: 2, stderr: "rebalance: {message}\n" }
}

test "a scenario that can't be used is refused" with scenarios {
  with_tool(() => {
    expect run_command("x") == refusal("\"x\": no such file or folder")
    expect run_command("", input: "") == refusal("there is no server line")
    expect run_command("", input: "server a 1\nat 1s drain a")
      == refusal("line 2: that would leave no server to take the buckets")
    expect run_command("", input: "server a 1\nat 1s replace a with a2 1\nat 500s crash a2\n")
      == refusal("line 3: that would leave no server to take the buckets")

    reweighed = "server a 1\nserver b 1\nat 1s replace a with a2 1\nat 500s weigh a2 3\n"
    expect run_command("", input: reweighed)
      == refusal("line 4: a2 is already part of a replacement")

    scenarios.write_file("binary", [0xff])
    expect run_command("binary") == refusal("the scenario isn't UTF-8")
  })
}

test "only a live server's own drain can be called off" with scenarios {
  (lines, message) = each(
    ("at 10s undrain a", "line 3: a is already in service"),
    ("at 10s drain a\nat 10s crash a\nat 10s undrain a", "line 5: a has already crashed"),
    (
      "at 10s replace a with a2 1\nat 10400ms undrain a",
      "line 4: a is already part of a replacement",
    ),
  )

  with_tool(() => {
    expect run_command("", input: "server a 1\nserver b 1\n{lines}\n") == refusal(message)
  })
}

// Server b has no bucket, so it's unlisted at 1s, lingers from 1.2s and can leave at 1.4s.
test "a drain can be called off until its server leaves, and no later" with scenarios {
  idle = "buckets 1\nserver a 1\nserver b 1\ndelay 10ms to 10ms\nat 1s drain b\n"
  with_tool(() => {
    expect run_unbroken(idle).at("b can leave") == 1400ms
    report = run_unbroken(idle + "at 1400ms undrain b")
    expect report.when("b can leave") is none
    expect report.row("Servers", "b") == "1 0 0 0 0 no, in service"
    expect run_command("", input: idle + "at 1401ms undrain b\nat 2s drain a")
      == refusal("line 6: b has already left, at 1.4s")
  })
}

test "an idle server has left long before its `undrain`" with scenarios {
  input = "server a 1\nserver b 1\nclients 0 over 0s\nat 10s drain a\nat 60s undrain a\n"
  with_tool(
    () => expect run_command("", input: input) == refusal("line 5: a has already left, at 11s")
  )
}

test "a reader that goes away ends the tool with 141" with scenarios {
  with_tool(() => {
    process = start_command("in")
    process.close_output()
    expect process.wait_for_exit(1m) == 141
  })
}
