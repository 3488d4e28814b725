// The controller's rules for replacing servers in turn. A new server is only added once it has
// answered, and the old one only starts to drain then. A failure stops those that are waiting.
import ./roll_call { RollCall }
import ./roster { Roster }
import ./route { ServerId }
import ./shares { Count, Weight }
import ./standing { Standing }

pub data Policy {
  pace: Count = 1,          // How many replacements may be under way at once.
  startup: Duration = 10s,  // How long a new server has to answer.
} where startup >= 0s

pub data Replacement { outgoing: ServerId, incoming: ServerId, weight: Weight }

spec fn Replacement.names(self, server: ServerId) -> Bool {
  server == @outgoing or server == @incoming
}

pub type Result = done | no_answer | crashed | skipped

pub type Stage =
  | waiting
  | starting(deadline: Duration)
  | swapped(former: Weight)  // The old server had this weight.
  | ended(at: Duration, Result)

// A replacement in the queue, and how far it has got.
pub data Turn { replacement: Replacement, started: Duration? = none, stage: Stage = :waiting }

// What the operator is told of a replacement.
pub type Progress = started | added | drained | restored | ended(Result)
pub data News { replacement: Replacement, progress: Progress }

pub type Rollout {
  pub readonly policy: Policy,
  pub readonly queue: List<Turn> = [],
  named: Set<ServerId> = Set(),
  // A tick only looks at these places in the queue.
  under_way: List<Size> = [],
  first_waiting: Size = 0,
}
  claim @first_waiting <= @queue.size and every at, turn in @queue {
    (turn.stage is :waiting) == (at >= @first_waiting) and turn.is_under_way() == @under_way.has(at)
  }
  claim @under_way.all_distinct(at => at) and every at in @under_way { at < @first_waiting }
  claim every server: ServerId {
    @named.has(server) == @queue.any(turn => turn.replacement.names(server))
  }
  claim @queue.count(turn => turn.is_under_way()) <= @policy.pace
  // None gets ahead of one that's waiting, and a skip is the only way not to start.
  claim every at, turn in @queue {
    turn.stage is :waiting or every ahead in 0..at { @queue[ahead].stage is not :waiting }
  }
  claim every turn in @queue {
    (turn.started is none) == (turn.stage is :waiting | :ended(_, :skipped))
  }
  // None is dropped from the queue, and one that has ended stays as it is.
  claim every pub method {
    @queue.size >= old @queue.size and every at, was in old @queue {
      @queue[at].replacement == was.replacement
        and (was.stage is not :ended(_, _) or @queue[at] == was)
    }
  }
  // No server has a part in two replacements.
  claim every at, turn in @queue {
    turn.replacement.outgoing != turn.replacement.incoming and every ahead in 0..at {
      not @queue[ahead].replacement.names(turn.replacement.outgoing)
        and not @queue[ahead].replacement.names(turn.replacement.incoming)
    }
  }

pub spec fn Rollout.fits(self, servers: [Standing], roll_call: RollCall) -> Bool {
  every turn in @queue { turn.fits(servers, roll_call) }
}

// The old server is only drained once the new one has answered and been added, and isn't left
// draining after a failure. Until then, or if it never comes to that, the new one isn't in service.
spec fn Turn.fits(self, servers: [Standing], roll_call: RollCall) -> Bool {
  outgoing = servers.get(@replacement.outgoing) else return false
  incoming = servers.get(@replacement.incoming) else return false
  is_added =
    incoming is :serving(_) | :crashed(_) and roll_call.last_answer(@replacement.incoming) > 0
  match @stage {
    :waiting | :starting(_) | :ended(_, :no_answer | :skipped) =>
      outgoing is :serving(_) | :crashed(_) and incoming is :standby | :crashed(_)
    :swapped(_) => is_added and outgoing is not :standby | :serving(_)
    :ended(_, :done) => is_added and outgoing is :released | :crashed(_)
    :ended(_, :crashed) =>
      incoming is :crashed(_) and outgoing is :serving(_) | :released | :crashed(_)
  }
}

// All that a replacement does to a server is to add it, drain it or bring it back from a drain.
pub spec fn may_change(was: Standing, next: Standing) -> Bool {
  match was {
    :serving(_) => next is :draining
    :standby | :draining | :unlisted(_) | :lingering(_) => next is :serving(_)
    :released | :crashed(_) => false
  }
}

// No step is left for a later tick: a replacement only waits for a place, for an answer until its
// deadline, or for its old server to be gone. None goes on with a new server that has crashed.
pub spec fn Rollout.is_up_to_date(self, servers: [Standing], now: Duration) -> Bool {
  every turn in @queue {
    turn.is_reviewed(servers, now) and match turn.stage {
      :waiting => @queue.count(other => other.is_under_way()) == @policy.pace
      :swapped(_) =>
        servers.get(turn.replacement.outgoing) is some(:draining | :unlisted(_) | :lingering(_))
      :starting(_) | :ended(_, _) => true
    }
  }
}

pub spec fn Turn.is_reviewed(self, servers: [Standing], now: Duration) -> Bool {
  not (@is_under_way() and servers.get(@replacement.incoming) is some(:crashed(_)))
    and not (@stage is :starting(deadline) and now > deadline)
}

pub fn Rollout.new(policy: Policy) -> Rollout { Rollout { policy } }

pub fn Rollout.names(self, server: ServerId) -> Bool { @named.has(server) }

pub fn Rollout.add(edit self, replacement: Replacement) {
  require replacement.outgoing != replacement.incoming
  require not @names(replacement.outgoing) and not @names(replacement.incoming)

  @queue.push(Turn { replacement })
  @named.add(replacement.outgoing)
  @named.add(replacement.incoming)
}

// Fails or swaps the replacements that are under way. This opens a tick, so that a failure comes
// before anything else that the tick would do.
pub fn Rollout.review(
  edit self,
  edit roster: Roster,
  roll_call: RollCall,
  now: Duration,
) -> List<News> {
  proved require @fits(roster.standings, roll_call)

  claim roster.standings.size == old roster.standings.size and @fits(roster.standings, roll_call)
  claim every turn in @queue { turn.is_reviewed(roster.standings, now) }
  claim every server, was in old roster.standings {
    roster.standings[server] == was
      or ((old self).names(server) and may_change(was, roster.standings[server]))
  }

  var news = List<News>()
  for step, at in @under_way {
    invariant @queue.size == old @queue.size and every place, turn in @queue {
      was = (old @queue)[place]
      turn.replacement == was.replacement
        and turn.started == was.started
        and (turn == was
          or (@under_way[..step].has(place) and turn.stage is not :waiting | :ended(_, :skipped)))
    }

    invariant @queue.count(turn => turn.is_under_way()) <= @policy.pace
    invariant roster.standings.size == old roster.standings.size
      and @fits(roster.standings, roll_call)
    invariant every place in @under_way[..step] { @queue[place].is_reviewed(roster.standings, now) }
    invariant every server, was in old roster.standings {
      roster.standings[server] == was
        or ((any place in @under_way[..step] { @queue[place].replacement.names(server) })
          and may_change(was, roster.standings[server]))
    }

    @queue[at].review(edit roster, roll_call, now, edit news)
  }

  drop_ended(edit @under_way, @queue)
  news
}

fn drop_ended(edit places: List<Size>, queue: [Turn]) {
  proved require places.all_distinct(at => at) and every at in places { at < queue.size }

  claim places.all_distinct(at => at)
  claim every at: Size {
    places.has(at) == ((old places).has(at) and queue[at].is_under_way())
  }

  places.retain(at => queue[at].is_under_way())
}

// Ends the replacements that are done, and then starts or skips those that are waiting. This comes
// after the tick's drains, so that a place is filled as soon as an old server can leave.
// `has_failed` says whether the tick's review had a failure.
pub fn Rollout.proceed(
  edit self,
  servers: [Standing],
  has_failed: Bool,
  now: Duration,
) -> List<News> {
  spec was_reviewed = every turn in old @queue { turn.is_reviewed(servers, now) }
  claim every roll_call: RollCall {
    if (old self).fits(servers, roll_call) {
      @fits(servers, roll_call) and if was_reviewed { @is_up_to_date(servers, now) }
    }
  }

  var news = List<News>()
  @finish(servers, now, edit news)
  @admit(servers, has_failed, now, edit news)
  news
}

fn Rollout.finish(edit self, servers: [Standing], now: Duration, edit news: List<News>) {
  claim @queue.size == old @queue.size
  claim every place, turn in @queue { turn.is_finished((old @queue)[place], servers, now) }

  for step, at in @under_way {
    invariant @queue.size == old @queue.size and every place, turn in @queue {
      was = (old @queue)[place]
      if @under_way[..step].has(place) { turn.is_finished(was, servers, now) } else { turn == was }
    }

    edit turn = @queue[at]
    is_gone = servers[turn.replacement.outgoing] is :released | :crashed(_)
    if turn.stage is :swapped(_) and is_gone { turn.end(:done, now, edit news) }
  }

  drop_ended(edit @under_way, @queue)
}

// The turn is as `finish` should leave it.
spec fn Turn.is_finished(self, was: Turn, servers: [Standing], now: Duration) -> Bool {
  is_done = was.stage is :swapped(_)
    and servers.get(was.replacement.outgoing) is some(:released | :crashed(_))
  if is_done { self == Turn { ..was, stage: :ended(now, :done) } } else { self == was }
}

// The turn is as `admit` may leave it.
spec fn Turn.is_admitted(self, was: Turn, servers: [Standing], now: Duration) -> Bool {
  has_crashed = servers.get(was.replacement.incoming) is some(:crashed(_))
  self == was
    or (was.stage is :waiting and @replacement == was.replacement and match @stage {
      :starting(deadline) => @started == now and deadline >= now and not has_crashed
      :ended(_, :crashed) => @started == now and has_crashed
      :ended(_, :skipped) => @started is none
      else => false
    })
}

fn Rollout.admit(
  edit self,
  servers: [Standing],
  take has_failed: Bool,
  now: Duration,
  edit news: List<News>,
) {
  claim @queue.size == old @queue.size
  claim every place, turn in @queue { turn.is_admitted((old @queue)[place], servers, now) }
  claim every turn in @queue {
    turn.stage is not :waiting or @queue.count(other => other.is_under_way()) == @policy.pace
  }

  claim if old has_failed {
    every place, was in old @queue {
      was.stage is not :waiting or @queue[place].stage == :ended(now, :skipped)
    }
  }

  proof counts_under_way(@under_way, @queue)
  while @first_waiting < @queue.size and (has_failed or @under_way.size < @policy.pace) {
    invariant @under_way.size == @queue.count(turn => turn.is_under_way())
    invariant if old has_failed {
      has_failed and every place in old @first_waiting..@first_waiting {
        @queue[place].stage == :ended(now, :skipped)
      }
    }

    edit turn = @queue[@first_waiting]
    if has_failed {
      turn.end(:skipped, now, edit news)
    } else {
      turn.start(@policy.startup, now, edit news)
      has_failed = servers[turn.replacement.incoming] is :crashed(_)
      if has_failed { turn.end(:crashed, now, edit news) } else { @under_way.push(@first_waiting) }
    }

    @first_waiting += 1
  }
}

proof fn counts_under_way(places: [Size], queue: [Turn]) {
  require places.all_distinct(at => at)
  require every at, turn in queue { turn.is_under_way() == places.has(at) }

  claim queue.count(turn => turn.is_under_way()) == places.count(at => at < queue.size)

  if queue.size == 0 { return }
  last = queue.size - 1
  counts_under_way(places, queue[..last])
}

// Returns the new servers that are to be called.
pub fn Rollout.starting(self) -> List<ServerId> {
  @under_way
    .filter(at => @queue[at].stage is :starting(_))
    .map(at => @queue[at].replacement.incoming)
}

// Returns the times by which those have to answer.
pub fn Rollout.deadlines(self) -> List<Duration> {
  claim every turn in @queue {
    if turn.stage is :starting(deadline) { result.has(deadline) }
  }

  @under_way.filter_map(at => if @queue[at].stage is :starting(deadline) { deadline } else { none })
}

pub fn Rollout.has_ended(self) -> Bool { @under_way.is_empty() and @first_waiting == @queue.size }

pub fn News.is_failure(self) -> Bool { @progress is :ended(:no_answer | :crashed) }

pub fn News.changes_weights(self) -> Bool { @progress is :added | :drained | :restored }

fn Turn.is_under_way(self) -> Bool {
  claim result == (@stage is not :waiting | :ended(_, _))

  @stage is :starting(_) | :swapped(_)
}

fn Turn.review(
  edit self,
  edit roster: Roster,
  roll_call: RollCall,
  now: Duration,
  edit news: List<News>,
) {
  proved require @fits(roster.standings, roll_call)
    and @replacement.outgoing != @replacement.incoming

  claim roster.standings.size == old roster.standings.size
    and @fits(roster.standings, roll_call)
    and @is_reviewed(roster.standings, now)
  claim @replacement == old @replacement and @started == old @started
  claim self == old self
    or ((old self).is_under_way() and @stage is not :waiting | :ended(_, :skipped))
  claim every server, was in old roster.standings {
    roster.standings[server] == was
      or (@replacement.names(server) and may_change(was, roster.standings[server]))
  }

  Replacement { outgoing, incoming, weight } = @replacement
  has_crashed = roster.standings[incoming] is :crashed(_)
  match @stage {
    :starting(_) if has_crashed => @end(:crashed, now, edit news)
    :swapped(former) if has_crashed => {
      @end(:crashed, now, edit news)
      if roster.standings[outgoing].is_draining() {
        roster.set(outgoing, :serving(former))
        @tell(:restored, edit news)
      }
    }
    // A new server isn't called before its replacement starts, so any answer will do.
    :starting(_) if roll_call.last_answer(incoming) > 0 => {
      @stage = :swapped(roster.standings[outgoing].weight())
      roster.set(incoming, :serving(weight))
      @tell(:added, edit news)
      if roster.standings[outgoing] is :serving(_) {
        roster.set(outgoing, :draining)
        @tell(:drained, edit news)
      }
    }
    :starting(deadline) if now > deadline => @end(:no_answer, now, edit news)
    else => {}
  }
}

fn Turn.start(edit self, startup: Duration, now: Duration, edit news: List<News>) {
  @started = now
  @stage = :starting(now + startup)
  @tell(:started, edit news)
}

fn Turn.end(edit self, outcome: Result, now: Duration, edit news: List<News>) {
  @stage = :ended(now, outcome)
  @tell(:ended(outcome), edit news)
}

fn Turn.tell(self, progress: Progress, edit news: List<News>) {
  news.push(News { replacement: @replacement, progress })
}
