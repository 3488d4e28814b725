// These tests run the real main on a simulated machine.
import server/scenarios { CommandResult, run_command, start_command }

const drain =
  "buckets 4\nclients 20 over 5s\ndownload 4s to 8s\nserver a 1\nserver b 1\nat 3s drain a"

fn with_tool(scene: fn()) {
  scenarios.run(main, autostart: false, files: [("in", drain)], scene)
}

// Every hop takes 10ms. The client connects at 0s, and asks for four chunks from 0.25s to 1s.
// Server b answers at 0.12s, so the move is offered at 0.3s. It's confirmed at 0.32s, and reaches
// the balancer at 0.51s, just behind the second request. The other two and the close take a detour.
// Server a reports at 1.31s that it's done. The controller publishes that at 1.5s, sees it
// confirmed at 1.7s, and waits one more tick for old packets.
test "a report that's been worked out by hand" with scenarios {
  input = """
    buckets 1
    balancers 1
    server a 1
    clients 1 over 0s
    download 1s to 1s
    loss 0%
    duplicates 0%
    delay 10ms to 10ms
    at 100ms add b 1
    at 100ms drain a
    """

  expected = """
    Timeline
      0.1s  b is added with weight 1
      0.1s  a starts to drain
      0.5s  every server owns its target
      1.5s  a has no buckets or connections left
      1.9s  a can leave

    Connections
      finished                        1
      abandoned by the client         0
      never connected                 0
      broken by their server's crash  0
      broken by a long silence        0
      broken by a planned move        0

    Detours
      packets served directly        3
      packets served after 1 detour  3
      connections with a detour      1

    Servers
      name  weight  target  buckets  served  passed on  can leave
      a          0       0        0       6          0  at 1.9s, after draining for 1.8s
      b          1       1        1       0          3  no, in service

    Balancers
      name  packets  to an old owner  longest lag
      lb1         6                1         0.1s

    Network
      messages sent  39
      lost            0
      duplicated      0

    """

  with_tool(() => expect run_command("", input: input) == CommandResult { stdout: expected })
}

test "no message is sent while nothing has to move" with scenarios {
  input = """
    buckets 4
    balancers 1
    server a 1
    server b 2
    clients 0 over 0s
    at 1s isolate b for 5s
    """

  expected = """
    Timeline
      1.0s  b is isolated for 5s

    Connections
      finished                        0
      abandoned by the client         0
      never connected                 0
      broken by their server's crash  0
      broken by a long silence        0
      broken by a planned move        0

    Detours
      packets served directly    0
      connections with a detour  0

    Servers
      name  weight  target  buckets  served  passed on  can leave
      a          1       1        1       0          0  no, in service
      b          2       3        3       0          0  no, in service

    Balancers
      name  packets  to an old owner  longest lag
      lb1         0                0         0.0s

    Network
      messages sent  0
      lost           0
      duplicated     0

    """

  with_tool(() => expect run_command("", input: input) == CommandResult { stdout: expected })
}

test "with no crash, a move that a cut holds up sends the balancers nothing extra" with scenarios {
  input = """
    buckets 1
    server a 1
    clients 10 over 1s
    download 5s to 5s
    at 2s add b 1
    at 2s drain a
    at 3s cut b for 60s
    at 4s add c 2
    """

  expected = """
    Timeline
       2.0s  b is added with weight 1
       2.0s  a starts to drain
       2.4s  every server owns its target
       3.0s  b loses its control link for 60s
       4.0s  c is added with weight 2
      63.2s  every server owns its target
      63.4s  a has no buckets or connections left
      64.0s  a can leave

    Connections
      finished                        10
      abandoned by the client          0
      never connected                  0
      broken by their server's crash   0
      broken by a long silence         0
      broken by a planned move         0

    Detours
      packets served directly         88
      packets served after 1 detour  139
      connections with a detour       10

    Servers
      name  weight  target  buckets  served  passed on  can leave
      a          0       0        0     227          0  at 64.0s, after draining for 62.0s
      b          1       0        0       0        142  no, in service
      c          2       1        1       0          0  no, in service

    Balancers
      name  packets  to an old owner  longest lag
      lb1        80                2         0.1s
      lb2        77                5         0.1s
      lb3        71                2         0.1s

    Network
      messages sent  1,163
      lost             300
      duplicated        10

    """

  with_tool(() => expect run_command("", input: input) == CommandResult { stdout: expected })
}

test "the same seed gives the same report, and another seed another" with scenarios {
  with_tool(() => {
    first = run_command("in --seed 7")
    expect first.exit_code == 0 and first == run_command("--seed 7", input: drain)
    expect first.stdout != run_command("in --seed 8").stdout
  })
}

test "without detours the same drain breaks connections, and the exit code says so" with scenarios {
  with_tool(() => {
    careful = run_command("in")
    naive = run_command("in --naive")
    expect careful.exit_code == 0 and moves_broke(careful) == 0
    expect naive.exit_code == 1 and moves_broke(naive) > 0
  })
}

fn moves_broke(run: CommandResult) -> Int {
  rest = run.stdout.cut_text("broken by a planned move").1 else panic("the report has that line")
  rest.words().first()?.to_int() else panic("a number follows")
}

fn refusal(message: Str) -> CommandResult {
  CommandResult { exit_code: 2, stderr: "rebalance: {message}\n" }
}

test "a scenario that can't be used is refused" with scenarios {
  with_tool(() => {
    expect run_command("x") == refusal("\"x\": no such file or folder")
    expect run_command("", input: "") == refusal("there is no server line")
    expect run_command("", input: "server a 1\nat 1s drain a")
      == refusal("line 2: that would leave no server to take the buckets")
    expect run_command("", input: "server a 1\nat 1s replace a with a2 1\nat 500s crash a2\n")
      == refusal("line 3: that would leave no server to take the buckets")

    reweighed = "server a 1\nserver b 1\nat 1s replace a with a2 1\nat 500s weigh a2 3\n"
    expect run_command("", input: reweighed)
      == refusal("line 4: a2 is already part of a replacement")

    scenarios.write_file("binary", [0xff])
    expect run_command("binary") == refusal("the scenario isn't UTF-8")
  })
}

test "a reader that goes away ends the tool with 141" with scenarios {
  with_tool(() => {
    process = start_command("in")
    process.close_output()
    expect process.wait_for_exit(1m) == 141
  })
}
