// Checks each step of a replacement against a plain model.
import ./rollout { News, Progress, Replacement }
import ./route { ServerId }
import ./simulation { Event, Simulation }

// The model has its own record of what has reached the controller.
pub data ModelQueue {
  waiting: List<ModelTurn> = [],
  under_way: List<ModelTurn> = [],
  answered: Set<ServerId> = Set(),
  crashed: Set<ServerId> = Set(),
  weights: Map<ServerId, Int> = Map(),  // Of every server that a replacement has named.
  expected: List<News> = [],            // At this tick.
  lines_read: Int = 0,                  // Of the timeline.
}

pub data ModelTurn {
  replacement: Replacement,
  former: Int,
  start: Duration = 0s,
  is_added: Bool = false,
}

// Call this after the event. The timeline has to have just the steps that the model takes.
pub fn ModelQueue.audit(edit self, simulation: Simulation, event: Event) {
  controller = simulation.controller
  match event {
    :change(:replace(replacement)) => {
      former = controller.roster.standings[replacement.outgoing].weight()
      @waiting.push(ModelTurn { replacement, former })
      @weights[replacement.outgoing] = former
      @weights[replacement.incoming] = 0
    }
    :present(server, _) => _ = @answered.add(server)
    :notice_crash(server) => _ = @crashed.add(server)
    :tick_controller => @tick(simulation)
    else => return
  }

  told = simulation.outcome.timeline[@lines_read..].filter_map(((_, milestone)) => {
    if milestone is :replacing(news) { news } else { none }
  })

  expect told.sorted_by(news => news.replacement.incoming)
    == @expected.sorted_by(news => news.replacement.incoming)
  (@expected, @lines_read) = ([], simulation.outcome.timeline.size)

  for server, weight in @weights {
    expect controller.roster.standings[server].weight()
      == if @crashed.has(server) { 0 } else { weight }
    if controller.roster.standings[server] is :standby {
      expect not controller.table.buckets.any(bucket => bucket.planned().names(server))
    }
  }

  // The ticks go on until they've all ended.
  expect simulation.is_ticking or (@waiting.is_empty() and @under_way.is_empty())
}

fn ModelQueue.tick(edit self, simulation: Simulation) {
  for turn in replace(edit @under_way, []) { @step(turn, simulation) }
  while not @waiting.is_empty() {
    if @expected.any(news => news.progress is :ended(:no_answer | :crashed)) {
      @tell(@waiting.remove(0), :ended(:skipped))
    } else if @under_way.size < simulation.scenario.policy.pace {
      turn = ModelTurn { ..@waiting.remove(0), start: simulation.agenda.now }
      @tell(turn, :started)
      @step(turn, simulation)
    } else {
      break
    }
  }
}

// Puts the replacement back among those under way, unless it ends.
fn ModelQueue.step(edit self, take turn: ModelTurn, simulation: Simulation) {
  Replacement { outgoing, incoming, weight } = copy turn.replacement
  if @crashed.has(incoming) {
    @tell(turn, :ended(:crashed))
    if turn.is_added and not @crashed.has(outgoing) { @tell(turn, :restored) }
    @weights[outgoing] = turn.former
    return
  }

  if not turn.is_added and @answered.has(incoming) {
    turn.is_added = true
    @tell(turn, :added)
    if not @crashed.has(outgoing) { @tell(turn, :drained) }
    @weights[outgoing] = 0
    @weights[incoming] = weight
  }

  is_gone = @crashed.has(outgoing) or simulation.controller.roster.standings[outgoing] is :released
  is_late = simulation.agenda.now - turn.start > simulation.scenario.policy.startup
  if turn.is_added and is_gone {
    @tell(turn, :ended(:done))
  } else if not turn.is_added and is_late {
    @tell(turn, :ended(:no_answer))
  } else {
    @under_way.push(turn)
  }
}

fn ModelQueue.tell(edit self, turn: ModelTurn, progress: Progress) {
  @expected.push(News { replacement: turn.replacement, progress })
}
