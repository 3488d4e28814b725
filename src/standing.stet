// Where a server stands, as far as the controller knows.
import ./roll_call { Round }
import ./shares { Weight }

pub type Standing =
  | standby  // It's a replacement's new server, and hasn't been added.
  | serving(Weight)
  | draining             // Some route still names it.
  | unlisted(Int)        // None does from this version of the table, which a balancer may lack.
  | lingering(Duration)  // Until this time, a packet with an old route may still be on its way.
  | released
  | crashed(Wait)

// What a crashed server's buckets wait for.
pub data Wait {
  round: Round,  // That of the first call since the crash was noticed.
  until: Duration,
}

pub fn Standing.weight(self) -> Weight {
  if self is :serving(weight) { weight } else { 0 }
}

pub fn Standing.is_draining(self) -> Bool { self is :draining | :unlisted(_) | :lingering(_) }

pub spec fn Standing.is_unlisted(self) -> Bool { self is :unlisted(_) | :lingering(_) | :released }
