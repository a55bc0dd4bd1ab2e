// The table of observed progress. It has a cell for each two kinds of task, and not for each two
// tasks, so its size is fixed, and a task that enters a new phase brings no stale row with it.
import ./hardware { Percent, Progress, RoundNumber, full_speed }

const levels = 4

// A kind is a level of the memory counter and a level of the vector counter, or one of these two.
pub const unmeasured = levels * levels  // A task that hasn't run yet.
pub const idle = unmeasured + 1         // A thread with no task.
pub const kind_count = idle + 1

pub type Kind = u8 where it < kind_count

pub fn kind_of(memory: Percent, vector: Percent) -> Kind {
  claim result < unmeasured

  u8(level_of(memory) * levels + level_of(vector))
}

fn level_of(share: Percent) -> Int { share * levels / 101 }

pub fn name_of(kind: Kind) -> Text {
  require kind < unmeasured

  "m{kind / levels}v{kind % levels}"
}

// Until it's observed, a pair is taken to be no better than two tasks that take turns.
const first_guess = full_speed / 2

// An estimate that has had no reading for more rounds than this gives way to a new one quickly.
const recent_rounds = 8

pub type Rates {
  progress: [[u16; kind_count]; kind_count],
  last_round: [[Int; kind_count]; kind_count],  // Rounds count from 1, and 0 means never.
}
  // A task that's alone runs at full speed, and an idle thread does nothing and meets nobody.
  claim every kind in 0..idle { @progress[kind][idle] == full_speed }
  claim every kind in 0..kind_count {
    @progress[idle][kind] == 0 and @last_round[idle][kind] == 0 and @last_round[kind][idle] == 0
  }

pub fn Rates.new() -> Rates {
  var progress = [[u16(first_guess); kind_count]; kind_count]
  for edit row in progress { row[idle] = full_speed }
  progress[idle] = [0; kind_count]
  Rates { progress, last_round: [[0; kind_count]; kind_count] }
}

// Estimates one task's progress in a round beside this partner.
pub fn Rates.beside(self, own: Kind, partner: Kind) -> Int { @progress[own][partner] }

// No two cells can add up to more than this.
pub const max_together = 2 * Int(u16.max_value())

// Estimates a whole core's progress in a round.
pub fn Rates.together(self, a: Kind, b: Kind) -> Int { @beside(a, b) + @beside(b, a) }

pub fn Rates.last_seen(self, own: Kind, partner: Kind) -> RoundNumber? {
  RoundNumber.of(@last_round[own][partner])
}

// Adds a reading to a moving average.
pub fn Rates.record(edit self, own: Kind, partner: Kind, progress: Progress, round: RoundNumber) {
  require own != idle and partner != idle
  claim min(progress, old @beside(own, partner)) <= @beside(own, partner)
  claim @beside(own, partner) <= max(progress, old @beside(own, partner))

  smoothing = match @last_seen(own, partner) {
    none => 1
    some(seen) if round - seen > recent_rounds => 2
    some(_) => 8
  }

  estimate = @beside(own, partner)
  @progress[own][partner] = u16(estimate + (progress - estimate) / smoothing)
  @last_round[own][partner] = round
}
