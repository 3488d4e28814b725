// The controller's rules for replacing servers in turn. A new server is only added once it has
// answered, and the old one only starts to drain then. A failure stops those that are waiting.
import ./controller { Standing }
import ./roll_call { RollCall }
import ./route { ServerId }
import ./shares { Count, Weight }

pub data Policy {
  pace: Count = 1,          // How many replacements may be under way at once.
  startup: Duration = 10s,  // How long a new server has to answer.
}

pub data Replacement { outgoing: ServerId, incoming: ServerId, weight: Weight }

pub type Result = done | no_answer | crashed | skipped

pub type Stage =
  | waiting
  | starting(deadline: Duration)
  | swapped(former: Weight)  // The old server had this weight.
  | ended(at: Duration, Result)

// A replacement in the queue, and how far it has got.
pub data Turn { replacement: Replacement, started: Duration? = none, stage: Stage = :waiting }

// What the operator is told of a replacement.
pub type Progress = started | added | drained | restored | ended(Result)
pub data News { replacement: Replacement, progress: Progress }

pub type Rollout { pub readonly policy: Policy, pub readonly queue: List<Turn> = [] }

pub fn Rollout.new(policy: Policy) -> Rollout { Rollout { policy } }

pub fn Rollout.add(edit self, replacement: Replacement) { @queue.push(Turn { replacement }) }

// Fails or swaps the replacements that are under way. This opens a tick, so that a failure comes
// before anything else that the tick would do.
pub fn Rollout.review(
  edit self,
  edit servers: [Standing],
  roll_call: RollCall,
  now: Duration,
) -> List<News> {
  var news = List<News>()
  for edit turn in @queue { turn.review(edit servers, roll_call, now, edit news) }
  news
}

// Ends the replacements that are done, and then starts or skips those that are waiting. This comes
// after the tick's drains, so that a place is filled as soon as an old server can leave.
// `has_failed` says whether the tick's review had a failure.
pub fn Rollout.proceed(
  edit self,
  servers: [Standing],
  take has_failed: Bool,
  now: Duration,
) -> List<News> {
  var news = List<News>()
  for edit turn in @queue {
    is_gone = servers[turn.replacement.outgoing] is :released | :crashed(_)
    if turn.stage is :swapped(_) and is_gone { turn.end(:done, now, edit news) }
  }

  var under_way = @queue.count(turn => turn.is_under_way())
  for edit turn in @queue {
    if turn.stage is not :waiting { continue }
    if has_failed {
      turn.end(:skipped, now, edit news)
    } else if under_way < @policy.pace {
      turn.start(@policy.startup, now, edit news)
      has_failed = servers[turn.replacement.incoming] is :crashed(_)
      if has_failed { turn.end(:crashed, now, edit news) } else { under_way += 1 }
    }
  }

  news
}

// Returns the new servers that are to be called.
pub fn Rollout.starting(self) -> List<ServerId> {
  @queue.filter(turn => turn.stage is :starting(_)).map(turn => turn.replacement.incoming)
}

pub fn Rollout.has_ended(self) -> Bool { @queue.all(turn => turn.stage is :ended(_, _)) }

pub fn News.is_failure(self) -> Bool { @progress is :ended(:no_answer | :crashed) }

pub fn News.changes_weights(self) -> Bool { @progress is :added | :drained | :restored }

fn Turn.is_under_way(self) -> Bool { @stage is :starting(_) | :swapped(_) }

fn Turn.review(
  edit self,
  edit servers: [Standing],
  roll_call: RollCall,
  now: Duration,
  edit news: List<News>,
) {
  Replacement { outgoing, incoming, weight } = @replacement
  has_crashed = servers[incoming] is :crashed(_)
  match @stage {
    :starting(_) if has_crashed => @end(:crashed, now, edit news)
    :swapped(former) if has_crashed => {
      @end(:crashed, now, edit news)
      if servers[outgoing].is_draining() {
        servers[outgoing] = :serving(former)
        @tell(:restored, edit news)
      }
    }
    // A new server isn't called before its replacement starts, so any answer will do.
    :starting(_) if roll_call.last_answer(incoming) > 0 => {
      @stage = :swapped(servers[outgoing].weight())
      servers[incoming] = :serving(weight)
      @tell(:added, edit news)
      if servers[outgoing] is :serving(_) {
        servers[outgoing] = :draining
        @tell(:drained, edit news)
      }
    }
    :starting(deadline) if now > deadline => @end(:no_answer, now, edit news)
    else => {}
  }
}

fn Turn.start(edit self, startup: Duration, now: Duration, edit news: List<News>) {
  @started = now
  @stage = :starting(now + startup)
  @tell(:started, edit news)
}

fn Turn.end(edit self, outcome: Result, now: Duration, edit news: List<News>) {
  @stage = :ended(now, outcome)
  @tell(:ended(outcome), edit news)
}

fn Turn.tell(self, progress: Progress, edit news: List<News>) {
  news.push(News { replacement: @replacement, progress })
}
