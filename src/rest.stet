// After a tick that changes nothing, the next would change nothing either. So the controller rests,
// and its ticks only repeat its messages, until there's news or a deadline has passed.
import ./bucket_table { BucketTable }
import ./drain
import ./failover
import ./rollout { Rollout }
import ./roster { Roster }

pub type Rest = awake | resting(deadline: Duration?)

pub fn Rest.lasts_to(self, now: Duration) -> Bool {
  self is :resting(deadline) and not (deadline is some(last) and now > last)
}

// The rest ends at the earliest time after which a tick would do something, though there's no news.
// Any rule that goes by the time has to have its deadlines here.
pub fn until_next_deadline(rollout: Rollout, table: BucketTable, roster: Roster) -> Rest {
  claim every turn in rollout.queue {
    if turn.stage is :starting(deadline) { result is :resting(some(first)) and first <= deadline }
  }

  deadlines = rollout.deadlines() + drain.deadlines(roster) + failover.deadlines(table, roster)
  :resting(deadlines.min())
}
