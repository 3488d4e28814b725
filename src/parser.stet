// Reads a scenario's text. README.md describes each kind of line.
import time
import ./network { Node, Outage }
import ./rollout { Replacement }
import ./route { ServerId }
import ./scenario { Change, Scenario, Step }
import ./shares { Count, Weight, max_number }

// `line` is none if the fault is in the scenario as a whole.
pub data Invalid { line: Int?, message: Text }

data Problem { message: Text }

// An `at` line. These are read last and in order of time, since what they may do depends on the
// servers that there are by then.
data TimedLine { number: Int, time: Duration, words: List<Text> }

// The two servers of a replacement stay paired, since how it ends depends on the seed.
type Status = serving | draining | crashed | paired(partner: ServerId)

type Parser {
  scenario: Scenario = Scenario {},
  ids: Map<Text, ServerId> = Map(),
  statuses: List<Status> = [],
  in_service: Set<ServerId> = Set(),
  weights: Map<ServerId, Weight> = Map(),  // The latest that a line has given each server.
  settings: Set<Text> = Set(),
}

pub fn parse(text: Str) -> Scenario {
  var parser = Parser {}, timed = List<TimedLine>()
  for index, line in text.lines() {
    number = index + 1
    words = line.cut('#').0.words().list()
    {
      match words {
        [] => {}
        ["at", when, ..] => timed.push(TimedLine {
          number,
          time: read_time(when),
          words: words[2..].map(word => copy word),
        })
        else => parser.read_setting(words)
      }
    } catch problem {
      fail Invalid { line: number, message: problem.message }
    }
  }

  if parser.statuses.is_empty() {
    fail Invalid { line: none, message: "there is no server line" }
  }

  for line in timed.sorted_by(each_line => each_line.time) {
    change = parser.read_change(line.number, line.words.map(word => word[..])) catch problem {
      fail Invalid { line: line.number, message: problem.message }
    }

    parser.scenario.steps.push(Step { time: line.time, change })
  }

  take parser.scenario
}

fn Parser.read_setting(edit self, words: [Str]) {
  match words {
    ["server", name, weight] => {
      server = @add_server(name)
      @scenario.weights.push(@read_weight(server, weight))
      return
    }
    ["buckets", count] => @scenario.buckets = read_count(count)
    ["balancers", count] => @scenario.balancers = read_count(count)
    ["history", count] => @scenario.history = read_count(count)
    ["clients", count, "over", length] =>
      (@scenario.clients, @scenario.arrivals) = (read_number(count, 0), read_time(length))
    ["download", low, "to", high] =>
      (@scenario.min_download, @scenario.max_download) = read_range(low, high)
    ["vanish", chance] => @scenario.vanish = read_chance(chance, 100)
    ["patience", length] => @scenario.patience = read_time(length)
    ["detection", length] => @scenario.detection = read_time(length)
    ["pace", count] => @scenario.policy.pace = read_count(count)
    ["startup", length] => @scenario.policy.startup = read_time(length)
    // If every message were lost, no move could finish and the run would never end.
    ["loss", chance] => @scenario.faults.loss = read_chance(chance, 99)
    ["duplicates", chance] => @scenario.faults.duplicates = read_chance(chance, 100)
    ["delay", low, "to", high] =>
      (@scenario.faults.min_delay, @scenario.faults.max_delay) = read_range(low, high)
    else => refuse(expected_form(words[0]))
  }

  if @settings.has(words[0]) { refuse("{words[0]} is already set") }
  @settings.add(words[0])
}

fn Parser.read_change(edit self, line: Int, words: [Str]) -> Change {
  match words {
    ["add", name, weight] => {
      server = @add_server(name)
      :add(server, @read_weight(server, weight))
    }
    ["weigh", name, weight] => {
      server = @change_status(name, :serving)
      :weigh(server, @read_weight(server, weight))
    }
    ["drain", name] => :drain(@change_status(name, :draining))
    ["undrain", name] => {
      server = @undrain(name)
      :undrain(server, @weights.get(server) else panic("a drained server had a weight"), line)
    }
    ["replace", name, "with", new_name, weight] => {
      outgoing = @change_status(name, :serving)
      incoming = @add_server(new_name)
      (@statuses[outgoing], @statuses[incoming]) = (:paired(incoming), :paired(outgoing))
      :replace(Replacement { outgoing, incoming, weight: read_count(weight) })
    }
    ["crash", name] => :crash(@change_status(name, :crashed))
    ["cut", name, "for", length] => :outage(@find_node(name), :cut, read_time(length))
    ["isolate", name, "for", length] => :outage(@find_node(name), :isolate, read_time(length))
    else => refuse(expected_form("at"))
  }
}

fn Parser.add_server(edit self, name: Str) -> ServerId {
  if not name.chars.all(c => c is 'a'..='z' | 'A'..='Z' | '0'..='9' | '-' | '_' | '.') {
    refuse("a server's name may only have letters, digits and - _ .")
  }

  if name == "controller" or balancer_number(name) is not none {
    refuse("the name {name} is reserved")
  }

  if @ids.has(name) { refuse("there is already a server called {name}") }

  server = @statuses.size
  @ids[name] = server
  @statuses.push(:serving)
  @in_service.add(server)
  @scenario.names.push(name)
  server
}

fn Parser.read_weight(edit self, server: ServerId, word: Str) -> Weight {
  weight = read_count(word)
  @weights[server] = weight
  weight
}

fn Parser.find_live_server(self, name: Str) -> ServerId {
  server = @ids.get(name) else refuse("there is no server called {name} at that time")
  if @statuses[server] is :crashed { refuse("{name} has already crashed") }
  server
}

fn Parser.undrain(edit self, name: Str) -> ServerId {
  server = @find_live_server(name)
  if @statuses[server] is :serving { refuse("{name} is already in service") }
  if @statuses[server] is :paired(_) { refuse("{name} is already part of a replacement") }

  @statuses[server] = :serving
  @in_service.add(server)
  server
}

fn Parser.change_status(edit self, name: Str, status: Status) -> ServerId {
  server = @find_live_server(name)
  if @statuses[server] is :draining and status is not :crashed {
    refuse("{name} is already drained")
  }

  if @statuses[server] is :paired(_) and status is not :crashed {
    refuse("{name} is already part of a replacement")
  }

  // One of a pair is always in service, so both count until either has crashed.
  if @statuses[server] is :paired(partner) { @in_service.swap_remove(partner) }
  if status is not :serving { @in_service.swap_remove(server) }
  if @in_service.is_empty() { refuse("that would leave no server to take the buckets") }

  @statuses[server] = status
  server
}

fn Parser.find_node(self, name: Str) -> Node {
  if name == "controller" { return :controller }
  if @ids.get(name) is some(server) { return :server(server) }
  if balancer_number(name) is some(number) and 1 <= number <= @scenario.balancers {
    return :balancer(Int(number) - 1)
  }

  refuse("there is no server or balancer called {name} at that time")
}

fn balancer_number(name: Str) -> u64? { (try name.strip_prefix("lb")).to_u64() }

fn read_number(word: Str, low: Int) -> Int {
  if word.to_int() is some(number) and low <= number <= max_number { return number }
  refuse("expected a whole number from {low} to {max_number.with_commas()}, not {word}")
}

fn read_count(word: Str) -> Count { Count(read_number(word, 1)) }

// The limit keeps every sum of times far inside a Duration's range.
fn read_time(word: Str) -> Duration {
  if time.parse_duration(word) is some(length) and 0s <= length <= 24h * 365 { return length }
  refuse("expected a time from 0s to 365d, such as 250ms or 1m30s, not {word}")
}

fn read_range(low: Str, high: Str) -> (Duration, Duration) {
  range = (read_time(low), read_time(high))
  if range.0 > range.1 { refuse("{low} is longer than {high}") }
  range
}

fn read_chance(word: Str, max_percent: Int) -> F64 {
  if word.strip_suffix("%")?.to_float() is some(percent) and 0.0 <= percent <= F64(max_percent) {
    return percent / 100.0
  }

  refuse("expected a chance from 0% to {max_percent}%, not {word}")
}

fn expected_form(keyword: Str) -> Text {
  form = match keyword {
    "server" => "NAME WEIGHT"
    "buckets" | "balancers" | "history" | "pace" => "COUNT"
    "clients" => "COUNT over TIME"
    "download" | "delay" => "TIME to TIME"
    "vanish" | "loss" | "duplicates" => "N%"
    "patience" | "detection" | "startup" => "TIME"
    "at" => "TIME, and then add|weigh NAME WEIGHT, drain|undrain|crash NAME, "
      + "replace OLD with NEW WEIGHT or cut|isolate NAME for TIME"
    else => return "there is no setting called {keyword}"
  }

  "expected {keyword} {form}"
}

fn refuse(message: Str) -> never { fail Problem { message } }
