// What a simulation saw. No node reads any of it.
import ./client { Ending }
import ./packet { ClientId }
import ./rollout { News }
import ./route { ServerId }
import ./scenario { Change }

pub table Verdict | label: Str {
  finished        | "finished"
  vanished        | "abandoned by the client"
  never_connected | "never connected"
  server_crashed  | "broken by their server's crash"
  timed_out       | "broken by a long silence"
  broken_by_move  | "broken by a planned move"
}

// Any reset of a connection whose server is alive is blamed on a move.
pub table judge(ending: Ending, has_server_crashed: Bool) -> Verdict {
  :finished            | _     => :finished
  :vanished            | _     => :vanished
  :never_connected     | _     => :never_connected
  :reset or :timed_out | true  => :server_crashed
  :reset               | false => :broken_by_move
  :timed_out           | false => :timed_out
}

pub data Download {
  server: ServerId? = none,  // Where its connection was established.
  verdict: Verdict? = none,
  had_detour: Bool = false,
}

pub type Fate =
  | stays
  | never_added
  | draining(since: Duration)
  | left(drained: Duration, at: Duration)
  | crashed(at: Duration)

pub data ServerRecord { fate: Fate = :stays, served: Int = 0, passed_on: Int = 0 }

pub data BalancerRecord {
  forwarded: Int = 0,
  misdirected: Int = 0,        // Sent to a server that the bucket had already left.
  longest_lag: Duration = 0s,  // From a table's publication until the balancer had it.
}

pub type Milestone =
  | changed(Change)
  | crash_noticed(ServerId)
  | held_back(moves: Int)
  | balanced
  | unlisted(ServerId)
  | can_leave(ServerId)
  | replacing(News)

pub data Outcome {
  timeline: List<(Duration, Milestone)> = [],
  downloads: List<Download>,  // By ClientId.
  servers: List<ServerRecord>,
  balancers: List<BalancerRecord>,
  served_after: List<Int> = [0],  // How many packets were served after each number of detours.
}

pub fn Outcome.count(self, verdict: Verdict) -> Int {
  @downloads.count(download => download.verdict == verdict)
}

pub fn Outcome.note_served(edit self, server: ServerId, client: ClientId, detours: Int) {
  @servers[server].served += 1
  @served_after.grow_to(detours + 1, 0)
  @served_after[detours] += 1
  if detours > 0 { @downloads[client].had_detour = true }
}
