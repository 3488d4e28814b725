// At each tick the controller takes the steps that it can, and repeats every message that hasn't
// had its effect yet, so that losing one only costs time.
part of controller

pub fn Controller.tick(edit self, now: Duration) -> List<Order> {
  claim @roster.standings.size == old @roster.standings.size
  claim every server, was in old @roster.standings {
    @may_become(was, @roster.standings[server], now)
      or ((old @rollout).names(server) and @may_be_replaced(was, @roster.standings[server], now))
  }

  claim @rollout.is_up_to_date(@roster.standings, now)
  claim every order in result {
    if order is :tell(:can_leave(server)) { @roster.standings.get(server) == :released }
  }

  // A server that's known to have crashed is left in no history, and has no part in any offer.
  claim every bucket in @table.buckets {
    every server, standing in old @roster.standings {
      if standing is :crashed(_) {
        not bucket.route.earlier.has(server)
          and not (bucket.offer is some(next) and next.names(server))
      }
    }
  }

  // A bucket only gets an owner that wasn't planned if the planned one has crashed, and then one
  // that has answered since, if any has.
  claim every id, bucket in @table.buckets {
    was = (old @table.buckets)[id]
    failover.may_own(bucket.route.owner, was, @roster.standings, old @roll_call, now)
  }

  // The table has every bucket's route and revised offer.
  claim @table.is_published()

  // A call's round is that of the scene in which it goes out.
  claim @has_added_scenes(old self) and @roll_call.next == old @roll_call.next + 1
  claim every order in result {
    if order is :call(_, round) {
      @roll_call.scenes.last()?.round == round and round == old @roll_call.next
    }
  }

  if @rest.lasts_to(now) { return @messages() }
  @rest = :awake

  // Swaps and failures come first, because they change the targets that the other steps go by. A
  // failure also has to bring its old server back before that could be let go.
  reviewed = @review_replacements(now)

  // A crashed server's buckets get the places at the servers that have answered, before any planned
  // move does.
  @handle_crashes(now)
  waiting = @start_moves()

  // A drain waits for the balancers to have a table that leaves its server out, so that table needs
  // its version first.
  has_changed_buckets = not @table.changed.is_empty()
  @table.publish(@roster.targets())
  drains = @advance_drains(now)

  // This comes last, so that the next replacement starts as soon as an old server can leave.
  proceeded = @rollout.proceed(@roster.standings, reviewed.any(news => news.is_failure()), now)

  has_news = reviewed.size + proceeded.size + drains.unlisted.size + drains.released.size > 0
  if has_changed_buckets or has_news {
    @note_change()
  } else {
    @rest = rest.until_next_deadline(@rollout, @table, @roster)
  }

  @called = @servers_to_call(waiting.short)
  tell_in_order(reviewed, @notices_of_moves(waiting.held_back), drains, proceeded) + @messages()
}

spec fn Controller.may_become(self, was: Standing, next: Standing, now: Duration) -> Bool {
  drain.may_become(was, next, @roster.standings.size, @table, @confirmed, @max_delay, now)
}

// An old server that has no buckets is unlisted at the very tick that drains it.
spec fn Controller.may_be_replaced(self, was: Standing, next: Standing, now: Duration) -> Bool {
  rollout.may_change(was, next) or (was is :serving(_) and @may_become(:draining, next, now))
}

// The tick's swaps and failures all change the targets together.
fn Controller.review_replacements(edit self, now: Duration) -> List<News> {
  proved require @rest is :awake

  claim @roster.standings.size == old @roster.standings.size
  claim every server, was in old @roster.standings {
    @roster.standings[server] == was
      or ((old @rollout).names(server) and rollout.may_change(was, @roster.standings[server]))
  }

  claim every turn in @rollout.queue { turn.is_reviewed(@roster.standings, now) }
  claim @roll_call.next == old @roll_call.next
  claim every server: ServerId {
    @roll_call.last_answer(server) == (old @roll_call).last_answer(server)
  }

  claim (@roster.targets() == (old @roster).targets()
      and @roll_call.scenes == old @roll_call.scenes)
    or (@roll_call.scenes.last() is some(scene)
      and scene.targets == @roster.targets()
      and @roll_call.scenes == old @roll_call.scenes + [scene])

  reviewed = @rollout.review(edit @roster, @roll_call, now)
  if reviewed.any(news => news.changes_weights()) { @has_told_balanced = false }
  retarget(edit @roster, edit @table, edit @roll_call)
  reviewed
}

fn Controller.handle_crashes(edit self, now: Duration) {
  proved require @rest is :awake

  claim @new_crashes.is_empty()
  claim planner.forgets_only(@roster.crashed, old @table.buckets, @table.buckets)
  claim every id, bucket in @table.buckets {
    was = (old @table.buckets)[id]
    failover.may_own(bucket.route.owner, was, @roster.standings, old @roll_call, now)
  }

  failover.give_up_on(replace(edit @new_crashes, Set()), edit @table, @roster.crashed)
  failover.hand_on(edit @table, @roster, edit @roll_call, now)
}

fn Controller.start_moves(edit self) -> Waiting {
  proved require @rest is :awake and @new_crashes.is_empty()

  claim planner.has_only_offered(
    old @table.buckets,
    @table.buckets,
    @roster.targets(),
    @roster.crashed,
    @roll_call,
  )
  claim planner.all_skip(@roster.crashed, @table.buckets)

  // An answer that's older than a bucket's route mustn't move it.
  @roll_call.note_routes(@table.buckets, @table.changed)
  prove planner.all_skip(@roster.crashed, @table.buckets)
  planner.start_moves(edit @table, @roster.targets(), @roster.crashed, @roll_call)
}

fn Controller.advance_drains(edit self, now: Duration) -> drain.Progress {
  proved require @rest is :awake and @table.is_published()

  claim @roster.standings.size == old @roster.standings.size
  claim every server, was in old @roster.standings {
    @may_become(was, @roster.standings[server], now)
  }

  claim every server in result.released { @roster.standings.get(server) == :released }

  drain.advance(edit @roster, @table, @confirmed, @max_delay, now)
}

// A crashed server's buckets may go to any server in service, and not just to one that's short.
fn Controller.servers_to_call(self, short: [ServerId]) -> List<ServerId> {
  if failover.is_waiting(@table, @roster) { return @roster.in_service() + @rollout.starting() }
  short + @rollout.starting()
}

// The operator is told when a hold begins and when the targets are met, and not at every tick.
fn Controller.notices_of_moves(edit self, held_back: Int) -> List<Notice> {
  claim every notice in result { notice is :held_back(_) | :balanced }

  var notices = List<Notice>()
  is_balanced = @is_balanced()
  if held_back > 0 and @held_back == 0 { notices.push(:held_back(held_back)) }
  if is_balanced and not @has_told_balanced { notices.push(:balanced) }
  (@held_back, @has_told_balanced) = (held_back, is_balanced)
  notices
}

// This is the timeline's order. The news of replacements comes first, but if a server can leave,
// what has `proceeded` may follow from that, so it comes last.
fn tell_in_order(
  reviewed: [News],
  moves: [Notice],
  drains: drain.Progress,
  proceeded: [News],
) -> List<Order> {
  claim every order in result {
    order is :tell(notice)
      and if notice is :can_leave(server) { drains.released.has(server) or moves.has(notice) }
  }

  var orders = List<Order>()
  tell_news(reviewed, edit orders)
  if drains.released.is_empty() { tell_news(proceeded, edit orders) }
  for notice in moves { orders.push(:tell(notice)) }
  for server in drains.unlisted { orders.push(:tell(:unlisted(server))) }
  for server in drains.released { orders.push(:tell(:can_leave(server))) }
  if not drains.released.is_empty() { tell_news(proceeded, edit orders) }
  orders
}

fn tell_news(all_news: [News], edit orders: List<Order>) {
  for news in all_news { orders.push(:tell(:replacing(news))) }
}

fn Controller.messages(edit self) -> List<Order> {
  spec round_called = old @roll_call.next
  claim @roll_call.next == round_called + 1
  claim @roll_call.scenes
    == old @roll_call.scenes
      + [Scene { round: round_called, buckets: @table.buckets, targets: @roster.targets() }]
  claim every order in result {
    order is :update(_) | :ask(_) or (order is :call(_, called) and called == round_called)
  }

  round = @roll_call.call()
  @roll_call.note_scene(@table.buckets, @roster.targets())
  @updates() + @questions() + @called.map(server => Order.call(server, round))
}

fn Controller.updates(self) -> List<Order> {
  claim every order in result { order is :update(_) }

  var orders = List<Order>()
  for balancer, confirmed in @confirmed {
    if confirmed != @table.version { orders.push(:update(balancer)) }
  }

  orders
}

fn Controller.questions(self) -> List<Order> {
  claim every order in result { order is :ask(_) }

  @table.awaited_servers().map(server => Order.ask(server))
}
