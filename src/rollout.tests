import ./standing { Wait }

const dead = Standing.crashed(Wait { round: 1, until: 0s })

// Servers 0, 1 and 2 have weight 5, and are to be replaced by 3, 4 and 5 with weight 7.
data Bench { rollout: Rollout, roster: Roster, roll_call: RollCall }

fn bench(pace: Count) -> Bench {
  var rollout = Rollout(Policy { pace })
  for outgoing in 0..3 {
    rollout.add(Replacement { outgoing, incoming: outgoing + 3, weight: 7 })
  }

  var roster = Roster([5, 5, 5], 3)
  for incoming in 3..6 { roster.set(incoming, :standby) }
  Bench { rollout, roster, roll_call: RollCall([]) }
}

// Returns the tick's news, by old server.
fn Bench.tick(edit self, now: Duration) -> List<(ServerId, Progress)> {
  reviewed = @rollout.review(edit @roster, @roll_call, now)
  news =
    reviewed + @rollout.proceed(@roster.standings, reviewed.any(item => item.is_failure()), now)
  news.map(item => (item.replacement.outgoing, item.progress))
}

// Starts as many as the pace allows, and swaps the first at 1s.
fn after_swap(pace: Count) -> Bench {
  var swapped = bench(pace)
  _ = swapped.tick(0s)
  swapped.roll_call.hear(3, 1)
  expect swapped.tick(1s) == [(0, :added), (0, :drained)]
  swapped
}

test "replacements start in order, as the pace allows" {
  var two = bench(2)
  expect two.tick(0s) == [(0, :started), (1, :started)] and two.rollout.starting() == [3, 4]
  expect two.tick(1s).is_empty() and two.roster.standings == bench(2).roster.standings
}

test "an answer swaps the servers, and the next starts when the old one can leave" {
  var one = after_swap(1)
  expect one.roster.standings[0] == :draining and one.roster.standings[3] == :serving(7)
  expect one.tick(1h).is_empty() and one.rollout.starting().is_empty()
  one.roster.set(0, each(Standing.released, dead))
  expect one.tick(2h) == [(0, :ended(:done)), (1, :started)]
}

test "a crashed old server takes its turn, and isn't drained" {
  var one = bench(1)
  one.roster.set(0, dead)
  expect one.tick(0s) == [(0, :started)] and one.tick(1s).is_empty()
  one.roll_call.hear(3, 1)
  expect one.tick(2s) == [(0, :added), (0, :ended(:done)), (1, :started)]
  expect one.roster.standings[0] == dead
}

test "a silent server has until the first tick that's more than `startup` after its start" {
  var one = bench(1)
  _ = one.tick(1s)
  expect one.tick(11s).is_empty()
  if each(true, false) {
    one.roll_call.hear(3, 1)
    expect one.tick(11001ms) == [(0, :added), (0, :drained)]
    return
  }

  expect one.tick(11001ms)
    == [(0, :ended(:no_answer)), (1, :ended(:skipped)), (2, :ended(:skipped))]
  one.roll_call.hear(3, 1)
  expect one.tick(12s).is_empty()
    and one.roster.standings == bench(1).roster.standings
    and one.rollout.has_ended()
}

test "a new server's crash outranks its answer and its deadline" {
  var all = bench(3)
  _ = all.tick(0s)
  if each(true, false) { all.roll_call.hear(3, 1) }
  all.roster.set(3, dead)
  expect all.tick(1h).first() == (0, :ended(:crashed)) and all.roster.standings[0] == :serving(5)
}

test "a crash brings the old server back from any stage of its drain, and others carry on" {
  var two = after_swap(2)
  two.roster.set(0, each(Standing.draining, :unlisted(1), :lingering(1s)))
  two.roster.set(3, dead)
  expect two.tick(2s) == [(0, :ended(:crashed)), (0, :restored), (2, :ended(:skipped))]
  expect two.roster.standings[0] == :serving(5) and two.rollout.starting() == [4]
}

test "if both servers have crashed, the replacement fails and neither comes back" {
  var all = after_swap(3)
  for server in [0, 3] { all.roster.set(server, dead) }
  expect all.tick(2s) == [(0, :ended(:crashed))] and all.roster.standings[0] == dead
}

test "a place that comes free at the tick of a failure isn't filled" {
  var two = after_swap(2)
  two.roster.set(0, :released)
  two.roster.set(4, dead)
  expect two.tick(2s) == [(1, :ended(:crashed)), (0, :ended(:done)), (2, :ended(:skipped))]
}

test "a new server that crashed while it waited fails as it starts, and a later one runs" {
  var all = bench(3)
  all.roster.set(4, dead)
  expect all.tick(0s)
    == [(0, :started), (1, :started), (1, :ended(:crashed)), (2, :ended(:skipped))]

  all.roster.set(6, :serving(1))
  all.roster.set(7, :standby)
  all.rollout.add(Replacement { outgoing: 6, incoming: 7, weight: 1 })
  expect all.tick(1s) == [(6, :started)]
}
