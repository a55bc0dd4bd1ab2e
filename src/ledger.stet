// Tracks unfair slowdown. Every ready task earns an equal share of each round's progress, whether
// or not it runs, and is owed the difference between what it has earned and what it has made.
import ./hardware { Count, Reading, Task, full_speed, made_by }

// Rounding errors are counted in this many parts of a unit of progress.
const parts = 1_000_000_000

// A debt stays within 0.04 rounds of work of the task's lag.
const max_error = 40 * parts

pub type Ledger {
  pub readonly owed: List<Int>,  // This is negative for a task that's ahead.
  pub readonly remainder: Int,   // What hasn't been credited, and is shared in the next round.
  errors: List<Int>,             // By how many parts each debt is above its task's lag.
}
  claim @owed.sum() + @remainder == 0
  claim @errors.size == @owed.size and every error in @errors { -max_error <= error <= max_error }

pub fn Ledger.new(tasks: Count) -> Ledger {
  Ledger { owed: List.filled(tasks, 0), remainder: 0, errors: List.filled(tasks, 0) }
}

pub fn Ledger.settle(edit self, ready: [Bool], readings: [Reading]) {
  require ready.size == @owed.size
  claim @is_settlement_of(old self, ready, readings)

  progress = readings.sum(reading => reading.progress)
  sharers = max(ready.count(is_ready => is_ready), 1)
  pot = @remainder + progress
  share = pot / sharers
  excess = share * parts - progress * parts / sharers
  @remainder = pot - credit(edit @owed, edit @errors, ready, share, excess)
  debit(edit @owed, readings)
}

// How far behind all of these tasks are. That much can't be made up among them.
pub fn Ledger.common_debt(self, tasks: [Task]) -> Int {
  claim result >= 0 and (tasks.is_empty() or any task in tasks { @owed[task] <= result })

  least = tasks.min_by(task => @owed[task]) else return 0
  max(@owed[least], 0)
}

// Credits each ready task with `share`, which is `excess` parts more than it has earned, and
// returns the total. The remainder in a share may come from other tasks' rounds, so those errors
// needn't cancel out. One that grows too large is taken back.
fn credit(edit owed: [Int], edit errors: [Int], ready: [Bool], share: Int, excess: Int) -> Int {
  require ready.size == owed.size and errors.size == owed.size
  proved require every error in errors { -max_error <= error <= max_error }
  claim every error in errors { -max_error <= error <= max_error }
  claim owed.sum() == old owed.sum() + result
  claim every task, now in owed {
    if ready[task] {
      (now - (old owed)[task] - share) * parts == errors[task] - (old errors)[task] - excess
    } else {
      now == (old owed)[task] and errors[task] == (old errors)[task]
    }
  }

  var total = 0
  for task, is_ready in ready {
    if not is_ready { continue }
    error = errors[task] + excess
    taken_back = if error.abs() > max_error { error / parts } else { 0 }
    errors[task] = error - taken_back * parts
    owed[task] += share - taken_back
    total += share - taken_back
  }

  total
}

fn debit(edit owed: [Int], readings: [Reading]) {
  claim owed.sum() == old owed.sum() - readings.sum(reading => reading.progress)
  claim every task, now in owed { now == (old owed)[task] - made_by(task, readings) }

  for reading in readings { owed[reading.task] -= reading.progress }
}

pub spec fn Ledger.is_settlement_of(
  self,
  before: Ledger,
  ready: [Bool],
  readings: [Reading],
) -> Bool {
  @owed.size == before.owed.size and @owed.size == ready.size and every task, owed in @owed {
    earned = if ready[task] { equal_share(ready, readings) } else { 0 }
    @lag(task) == before.lag(task) + earned - made_by(task, readings) * parts
      and 100 * (owed * parts - @lag(task)).abs() <= 4 * full_speed * parts
      and (ready[task] or owed == before.owed[task] - made_by(task, readings))
  }
}

// A task's lag and a round's equal share are in parts.
spec fn Ledger.lag(self, task: Int) -> Int {
  (@owed.get(task) else 0) * parts - (@errors.get(task) else 0)
}

spec fn equal_share(ready: [Bool], readings: [Reading]) -> Int {
  readings.sum(reading => reading.progress) * parts / max(ready.count(is_ready => is_ready), 1)
}
