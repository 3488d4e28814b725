// Remembers the highest of the numbers that have held since each round of calls. A number is
// forgotten once a later one is as high, so a look-up stays quick however many there were.
import ./roll_call { Round }

// A number that held until just before this round was called.
data Peak { value: Int, until: Round }

pub type Peaks { peaks: List<Peak> = [] }
  claim every j, later in @peaks {
    every i in 0..j {
      @peaks[i].until < later.until and @peaks[i].value > later.value
    }
  }

pub fn Peaks.new() -> Peaks {
  claim every round: Round {
    every value: Int { not result.has_reached(value, round) }
  }

  Peaks {}
}

// Some number that's at least this high has held since that round.
pub spec fn Peaks.has_reached(self, value: Int, round: Round) -> Bool {
  any peak in @peaks { peak.until > round and peak.value >= value }
}

pub fn Peaks.add(edit self, value: Int, until: Round) {
  require not (@peaks.last() is some(last) and last.until > until)

  claim every round: Round {
    every height: Int {
      @has_reached(height, round)
        == ((old self).has_reached(height, round) or (until > round and value >= height))
    }
  }

  @peaks.truncate(@peaks.partition_point(peak => peak.value > value))
  if @peaks.last()?.until != until { @peaks.push(Peak { value, until }) }
}

pub fn Peaks.highest_since(self, round: Round) -> Int? {
  claim every value: Int {
    @has_reached(value, round) == (result is some(high) and high >= value)
  }

  @peaks.get(@peaks.partition_point(peak => peak.until <= round))?.value
}

// Returns the first round since which every number has been below this one, or none if all were.
pub fn Peaks.below_since(self, value: Int) -> Round? {
  claim every round: Round {
    @has_reached(value, round) == (result is some(first) and round < first)
  }

  @peaks.get(@peaks.partition_point(peak => peak.value >= value) - 1)?.until
}

test "the highest is that of all the numbers since the round" (steps: List<(i8, Bool)>) {
  var peaks = Peaks(), all = List<Peak>(), until = 1
  for (value, is_new_round) in steps {
    if is_new_round { until += 1 }
    peaks.add(value, until)
    all.push(Peak { value, until })
  }

  for round in 0..=until {
    expect peaks.highest_since(round)
      == all.filter(peak => peak.until > round).map(peak => peak.value).max()
  }
}
