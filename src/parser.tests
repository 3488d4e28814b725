import ./network { Faults }
import ./rollout { Policy }

test "every kind of line, with the changes out of order" {
  text = """
    # A comment, and then a blank line.

    at 1m drain c
    server a 1
    server b 2  # twice as large
    buckets 8
    balancers 2
    history 1
    clients 10 over 5s
    download 1s to 2s
    vanish 100%
    patience 9s
    detection 0s
    loss 12.5%
    duplicates 0%
    pace 3
    startup 0s
    delay 1ms to 1ms
    at 10s add c 3
    at 10s weigh a 4
    at 2m crash c
    at 0s cut lb2 for 3s
    at 3m isolate b for 4s
    at 3m cut controller for 5s
    at 4m replace b with d 5
    at 5m drain a
    at 5m undrain a
    """

  expect parse(text) == Scenario {
    buckets: 8,
    balancers: 2,
    history: 1,
    names: ["a", "b", "c", "d"],
    weights: [1, 2],
    clients: 10,
    arrivals: 5s,
    min_download: 1s,
    max_download: 2s,
    vanish: 1.0,
    patience: 9s,
    detection: 0s,
    faults: Faults { loss: 0.125, duplicates: 0.0, min_delay: 1ms, max_delay: 1ms },
    policy: Policy { pace: 3, startup: 0s },
    steps: [
      Step { time: 0s, change: :outage(:balancer(1), :cut, 3s) },
      Step { time: 10s, change: :add(2, 3) },
      Step { time: 10s, change: :weigh(0, 4) },
      Step { time: 1m, change: :drain(2) },
      Step { time: 2m, change: :crash(2) },
      Step { time: 3m, change: :outage(:server(1), :isolate, 4s) },
      Step { time: 3m, change: :outage(:controller, :cut, 5s) },
      Step { time: 4m, change: :replace(Replacement { outgoing: 1, incoming: 3, weight: 5 }) },
      Step { time: 5m, change: :drain(0) },
      Step { time: 5m, change: :undrain(0, 4, 27) },
    ],
  }
}

// Returns the complaint about these lines, which follow those of the servers a and b.
fn complaint(lines: Str) -> Text {
  _ = parse("server a 1\nserver b 1\n{lines}") catch e { return "{e.line else 0}: {e.message}" }
  "accepted"
}

test complaint {
  "bukets 3"                       => "3: there is no setting called bukets"
  "buckets"                        => "3: expected buckets COUNT"
  "buckets 0"                      => "3: expected a whole number from 1 to 1,000,000,000, not 0"
  "pace 0"                         => "3: expected a whole number from 1 to 1,000,000,000, not 0"
  "pace"                           => "3: expected pace COUNT"
  "startup"                        => "3: expected startup TIME"
  "history 1\nhistory 2"           => "4: history is already set"
  "loss 100%"                      => "3: expected a chance from 0% to 99%, not 100%"
  "vanish nan%"                    => "3: expected a chance from 0% to 100%, not nan%"
  "delay 2s to 1s"                 => "3: 2s is longer than 1s"
  "at -1s drain a"                 => "3: expected a time from 0s to 365d, such as 250ms or 1m30s, not -1s"
  "server a 2"                     => "3: there is already a server called a"
  "server lb9 1"                   => "3: the name lb9 is reserved"
  "server a/b 1"                   => "3: a server's name may only have letters, digits and - _ ."
  "at 2s add c 1\nat 1s drain c"   => "4: there is no server called c at that time"
  "at 1s cut lb4 for 1s"           => "3: there is no server or balancer called lb4 at that time"
  "at 1s drain a\nat 2s weigh a 1" => "4: a is already drained"
  "at 1s crash a\nat 2s drain a"   => "4: a has already crashed"
  "at 1s drain a\nat 2s crash b"   => "4: that would leave no server to take the buckets"
}

// The same, for lines that follow a drain on line 3.
fn drained_complaint(lines: Str) -> Text { complaint("at 1s drain a\n{lines}") }

test drained_complaint {
  "at 1s undrain a"                  => "accepted"
  "at 0s undrain a"                  => "4: a is already in service"
  "at 2s undrain c\nat 3s add c 1"   => "4: there is no server called c at that time"
  "at 2s undrain a\nat 2s undrain a" => "5: a is already in service"
  "at 2s crash a\nat 2s undrain a"   => "5: a has already crashed"
  "at 2s undrain a\nat 2s drain b"   => "accepted"
  "at 2s drain b\nat 2s undrain a"   => "4: that would leave no server to take the buckets"
}

test "once its drain is called off, a server may be changed like any other" {
  change = each("weigh a 2", "drain a", "replace a with c 1", "crash a")
  expect drained_complaint("at 2s undrain a\nat 2s {change}") == "accepted"
}

// The same, for lines that follow a replacement on line 3.
fn later_complaint(lines: Str) -> Text { complaint("at 1s replace a with c 1\n{lines}") }

test later_complaint {
  "at 1s replace x with d 1"          => "4: there is no server called x at that time"
  "at 1s replace b with c 1"          => "4: there is already a server called c"
  "at 1s replace b with lb1 1"        => "4: the name lb1 is reserved"
  "at 1s replace b with d 0"          => "4: expected a whole number from 1 to 1,000,000,000, not 0"
  "at 0s drain a"                     => "3: a is already drained"
  "at 0s crash a"                     => "3: a has already crashed"
  "at 0s cut c for 1s"                => "4: there is no server or balancer called c at that time"
  "at 1s cut c for 1s\nat 1s crash a" => "accepted"
  "at 2s crash c\nat 3s crash a"      => "accepted"
  "at 2s crash c\nat 3s crash c"      => "5: c has already crashed"
  "at 2s drain b"                     => "accepted"
  "at 2s drain b\nat 1h crash a"      => "5: that would leave no server to take the buckets"
  "at 2s crash c\nat 1h drain b"      => "5: that would leave no server to take the buckets"
}

test "no later line may weigh, drain, undrain or replace either server of a replacement" {
  name = each("a", "c")
  change = each("weigh {name} 2", "drain {name}", "undrain {name}", "replace {name} with d 1")
  expect later_complaint("at 1h {change}") == "4: {name} is already part of a replacement"
}

expect complaint("at 1s").starts_with("3: expected at TIME, and then")
expect complaint("at 1s undrain a 2").contains("drain|undrain|crash NAME")
expect parse("") fails Invalid { line: none, .. }
