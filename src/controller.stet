// The controller's state, what the operator can have it do, and what it hears from the other nodes.
// It only acts on those at a tick, which is in ./controller_tick.
part controller_tick

import ./balancer { BalancerId, Update }
import ./bucket { Answer }
import ./bucket_table { BucketTable }
import ./drain
import ./failover
import ./planner { Waiting }
import ./rest { Rest }
import ./roll_call { RollCall, Round, Scene }
import ./rollout { News, Policy, Replacement, Rollout }
import ./roster { Roster }
import ./route { BucketId, ServerId }
import ./shares { Count, Weight, are_fair }
import ./standing { Standing }

// A tick's orders are to be carried out in turn. Its notices come in the timeline's order, and then
// its messages.
pub type Order =
  | tell(Notice)           // Tells the operator.
  | update(BalancerId)     // Sends it `update_for`, as that is until the controller next changes.
  | ask(ServerId)          // Sends it the table's `questions_for`, in the same way.
  | call(ServerId, Round)  // Asks a server that may be given buckets whether it's there.

pub type Notice =
  | replacing(News)
  | held_back(moves: Int)  // A full history has begun to hold these back.
  | balanced               // Every server has come to own its target.
  | unlisted(ServerId)     // No route names this drained server any more.
  | can_leave(ServerId)

pub type Controller {
  pub readonly table: BucketTable,
  pub readonly roster: Roster,
  pub readonly rollout: Rollout,
  // This goes up whenever anything changes. While it doesn't, each server is asked the same.
  pub readonly edition: Int = 0,
  new_crashes: Set<ServerId> = Set(),  // The next tick has to take these off the routes.
  roll_call: RollCall,
  confirmed: List<Int>,            // The newest version that each balancer is known to have.
  max_delay: Duration,             // The longest that the network can take over one hop.
  called: List<ServerId> = [],     // By the last tick.
  held_back: Int = 0,              // Moves that a full history held back at the last tick.
  has_told_balanced: Bool = true,  // Since the last change, other than a `replace`.
  rest: Rest = :awake,
  round_after_change: Round = 1,  // That of the first call since anything changed.
}
  claim @roster.reweighed.is_empty()
  claim @roster.targets().size == @roster.standings.size and @max_delay >= 0s
  claim every server, standing in @roster.standings {
    standing is :serving(_) or @roster.targets()[server] == 0
  }
  claim @roster.allotment.buckets == @table.buckets.size
  claim every server, standing in @roster.standings {
    @roster.allotment.weights[server] == standing.weight()
  }
  // The targets follow the weights that the servers have now.
  claim are_fair(
    @roster.targets(),
    @roster.standings.map(standing => standing.weight()),
    @table.buckets.size,
  )
  claim @roll_call.recalls_routes(@table.buckets)
  claim @roll_call.recalls_targets(@roster.targets())
  claim @rollout.fits(@roster.standings, @roll_call)
  claim every server in @new_crashes { @roster.crashed.has(server) }
  claim every server in @roster.crashed {
    @new_crashes.has(server) or every bucket in @table.buckets { not bucket.involves(server) }
  }
  // A rest puts off no step of a replacement, no crash and nothing that the balancers should hear.
  claim every now: Duration {
    if @rest.lasts_to(now) {
      @rollout.is_up_to_date(@roster.standings, now)
        and @new_crashes.is_empty()
        and @table.changed.is_empty()
    }
  }
  // The roll call's scenes leave out no change of targets, and none is ever dropped.
  claim every pub method {
    @has_added_scenes(old self)
      or (@roster.targets() == (old @roster).targets()
        and @roll_call.scenes == old @roll_call.scenes)
  }
  claim every pub method except [hear_present] {
    every server: ServerId {
      @roll_call.last_answer(server) == (old @roll_call).last_answer(server)
    }
  }
  claim every pub method except [tick] { @roll_call.next == old @roll_call.next }
  claim every pub method except [hear_balancer] { @confirmed == old @confirmed }
  // No route or offer names a server that's unlisted.
  claim every server, standing in @roster.standings {
    if standing.is_unlisted() {
      every bucket in @table.buckets { not bucket.planned().names(server) }
    }
  }
  claim every pub method except [tick] {
    every server, standing in @roster.standings {
      if standing.is_unlisted() { (old @roster.standings).get(server) == standing }
    }
  }
  // A server that has been told it can leave never comes back.
  claim every pub method {
    every server, was in old @roster.standings {
      was is not :released or @roster.standings.get(server) is some(:released | :crashed(_))
    }
  }
  // But for its own answer, a server is only forgotten if the controller was told of its crash.
  claim every pub method except [hear_server] {
    @table.buckets.size == old @table.buckets.size and every id, bucket in @table.buckets {
      every server: ServerId {
        if bucket.has_forgotten(server, (old @table.buckets)[id]) {
          (old @roster.standings).get(server) is some(:crashed(_))
        }
      }
    }
  }
  claim every pub method except [note_crash] {
    every server, standing in @roster.standings {
      standing is not :crashed(_) or (old @roster.standings).get(server) == standing
    }
  }

pub fn Controller.new(
  weights: [Weight],
  bucket_count: Count,
  history: Count,
  balancers: Count,
  max_delay: Duration,
  policy: Policy = Policy {},
) -> Controller {
  require max_delay >= 0s

  roster = Roster(weights, bucket_count)
  table = BucketTable(roster.targets(), history)
  Controller {
    roll_call: RollCall(table.buckets),
    table,
    roster,
    rollout: Rollout(policy),
    confirmed: List.filled(balancers, 0),
    max_delay,
  }
}

// Changes a server's weight, or adds the next server.
pub fn Controller.weigh(edit self, server: ServerId, weight: Weight) {
  require server == @roster.standings.size or @roster.standings[server] is :serving(_)

  @set_standing(server, :serving(weight))
}

// Some other server has to be left serving, here and in `note_crash`.
pub fn Controller.drain(edit self, server: ServerId) {
  require @roster.standings[server] is :serving(_) and not @rollout.names(server)

  @set_standing(server, :draining)
}

// Calls off a drain. Returns false if it's too late, since the server has been told it can leave.
pub fn Controller.undrain(edit self, server: ServerId, weight: Weight) -> Bool {
  require @roster.standings[server].is_draining() or @roster.standings[server] is :released
  require not @rollout.names(server)

  claim result == ((old @roster.standings)[server] is not :released)
  claim if result {
    @roster.standings == (old @roster.standings).with_item_at(server, :serving(weight))
  } else {
    @roster.standings == old @roster.standings
  }

  // Buckets only come back by planned moves, so no route forgets where a connection is.
  claim @table.buckets == old @table.buckets

  if @roster.standings[server] is :released { return false }
  @set_standing(server, :serving(weight))
  true
}

// Queues a replacement, whose new server is the next server. That changes no target.
pub fn Controller.replace(edit self, replacement: Replacement) {
  require @roster.standings[replacement.outgoing] is :serving(_)
    and replacement.incoming == @roster.standings.size

  @set_standing(replacement.incoming, :standby)
  @rollout.add(replacement)
}

pub fn Controller.note_crash(edit self, server: ServerId, now: Duration) {
  require server < @roster.standings.size

  // Only the calls that have yet to go out count for its buckets.
  claim @roster.standings[server] is :crashed(wait)
    and wait.round == old @roll_call.next
    and wait.until == now + (1s + @max_delay * 2)
  claim @roster.standings == (old @roster.standings).with_item_at(server, @roster.standings[server])

  wait = failover.begin_wait(server, @table, edit @roll_call, @max_delay, now)
  @set_standing(server, :crashed(wait))
}

pub fn Controller.hear_balancer(edit self, balancer: BalancerId, version: Int) {
  // Only a balancer's own word counts for it.
  claim every id, known in @confirmed {
    known == (old @confirmed)[id] or (id == balancer and known == version)
  }

  if version <= @confirmed[balancer] { return }
  @confirmed[balancer] = version
  @rest = :awake
}

pub fn Controller.hear_server(edit self, server: ServerId, answers: [(BucketId, Answer)]) {
  // Only this server is forgotten, and only by a bucket that it says it's done with.
  claim every id, bucket in @table.buckets {
    every other: ServerId {
      if bucket.has_forgotten(other, (old @table.buckets)[id]) {
        other == server and answers.any(((asked, answer)) => asked == id and answer.is_done)
      }
    }
  }

  for (id, answer) in answers {
    // An answer can only make a route newer, and never adds a server to a bucket.
    invariant @roll_call.recalls_routes(@table.buckets)
    invariant @table.buckets.size == old @table.buckets.size
      and every at, bucket in @table.buckets {
        was = (old @table.buckets)[at]
        every other: ServerId {
          (was.involves(other) or not bucket.involves(other))
            and (was.planned().names(other) or not bucket.planned().names(other))
        }
      }

    // Any news ends a rest.
    invariant @rest is :awake or (@rest == old @rest and identical(@table, old @table))

    if not @table.buckets[id].is_news(server, answer) { continue }
    @note_change()
    var bucket = @table.buckets[id]
    bucket.hear(server, answer)
    @table.put(id, bucket)
  }
}

pub fn Controller.hear_present(edit self, server: ServerId, round: Round) {
  // Only a server's own answer counts for it, and only for the round that it names.
  claim every id: ServerId {
    known = @roll_call.last_answer(id)
    known == (old @roll_call).last_answer(id) or (id == server and known == round)
  }

  // Once a server has answered for the latest change, its later answers allow nothing more.
  if @roll_call.last_answer(server) < min(round, @round_after_change) { @rest = :awake }
  @roll_call.hear(server, round)
}

// A tick whose replacements change the targets has a scene for that too, before its buckets change.
spec fn Controller.has_added_scenes(self, before: Controller) -> Bool {
  scene = @roll_call.scenes.last() else return false
  first = @roll_call.scenes.get(before.roll_call.scenes.size) else return false
  (@roll_call.scenes == before.roll_call.scenes + [scene]
      or @roll_call.scenes == before.roll_call.scenes + [first, scene])
    and scene == Scene { round: scene.round, buckets: @table.buckets, targets: @roster.targets() }
    and first.targets == @roster.targets()
}

// Returns all that the balancer isn't known to have.
pub fn Controller.update_for(self, balancer: BalancerId) -> Update {
  @table.update_since(@confirmed[balancer])
}

// Returns how many buckets each server should own.
pub fn Controller.targets(self) -> [Int] { @roster.targets() }

// Returns how many buckets each server owns in the published routes. The report goes by this, so it
// counts the buckets themselves.
pub fn Controller.owned(self) -> List<Int> {
  var owned = List.filled(@roster.standings.size, 0)
  for bucket in @table.buckets { owned[bucket.route.owner] += 1 }
  owned
}

pub fn Controller.is_balanced(self) -> Bool { @table.is_balanced(@roster.targets()) }

// Says whether further ticks would do nothing.
pub fn Controller.is_settled(self) -> Bool {
  @table.is_quiet()
    and @roster.draining.is_empty()
    and @is_balanced()
    and @confirmed.all(version => version == @table.version)
    and @rollout.has_ended()
}

fn Controller.note_change(edit self) {
  @rest = :awake
  @round_after_change = @roll_call.next
  @edition += 1
}

// Every change that the operator makes comes through here, and so does a crash. The targets follow
// at once.
fn Controller.set_standing(edit self, server: ServerId, standing: Standing) {
  proved require not standing.is_unlisted()
  proved require standing is :crashed(_) or @roster.standings.get(server) is not some(:crashed(_))
  proved require standing is :crashed(_)
    or not @rollout.names(server)
    or (standing is :serving(_) and @roster.standings.get(server) is some(:serving(_)))

  @note_change()
  if standing is not :standby { @has_told_balanced = false }
  if standing is :crashed(_) { @new_crashes.add(server) }
  @roster.set(server, standing)
  retarget(edit @roster, edit @table, edit @roll_call)
}

// Has the targets follow any new weights, and tells the table and the roll call what changed.
fn retarget(edit roster: Roster, edit table: BucketTable, edit roll_call: RollCall) {
  proved require roll_call.recalls_targets(roster.targets())
  proved require roll_call.recalls_routes(table.buckets)

  claim roster.reweighed.is_empty()
  claim roll_call.recalls_targets(roster.targets()) and roll_call.recalls_routes(table.buckets)
  claim if (old roster.reweighed).is_empty() {
    roster.targets() == (old roster).targets() and roll_call.scenes == old roll_call.scenes
  } else {
    roll_call.scenes.last() is some(scene)
      and scene == Scene { round: scene.round, buckets: table.buckets, targets: roster.targets() }
      and roll_call.scenes == old roll_call.scenes + [scene]
  }

  if roster.reweighed.is_empty() { return }
  former = roster.retarget()
  for server, _ in former { table.note_new_target(server) }
  roll_call.note_targets(former)
  roll_call.note_scene(table.buckets, roster.targets())
}
