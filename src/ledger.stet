// Tracks unfair slowdown. Every ready task earns an equal share of each round's progress, whether
// or not it runs, and is owed the difference between what it has earned and what it has made.
import ./hardware { Count, Reading, Task }

pub type Ledger {
  pub readonly owed: List<Int>,  // This is negative for a task that's ahead.
  pub readonly remainder: Int,   // What didn't divide evenly, and is shared in the next round.
}
  claim @owed.sum() + @remainder == 0

pub fn Ledger.new(tasks: Count) -> Ledger { Ledger { owed: List.filled(tasks, 0), remainder: 0 } }

pub fn Ledger.settle(edit self, ready: [Bool], readings: [Reading]) {
  require ready.size == @owed.size
  claim @is_settlement_of(old self, ready, readings)

  pot = @remainder + readings.sum(reading => reading.progress)
  ready_count = ready.count(is_ready => is_ready)
  share = if ready_count == 0 { 0 } else { pot / ready_count }
  @remainder = pot - share * ready_count
  credit(edit @owed, ready, share)
  debit(edit @owed, readings)
}

// How far behind all of these tasks are. That much can't be made up among them.
pub fn Ledger.common_debt(self, tasks: [Task]) -> Int {
  least = tasks.min_by(task => @owed[task]) else return 0
  max(@owed[least], 0)
}

fn credit(edit owed: [Int], ready: [Bool], share: Int) {
  require ready.size == owed.size
  claim owed.sum() == old owed.sum() + share * ready.count(is_ready => is_ready)
  claim every task, now in owed {
    now == (old owed)[task] + if ready[task] { share } else { 0 }
  }

  for at, is_ready in ready {
    if is_ready { owed[at] += share }
  }
}

fn debit(edit owed: [Int], readings: [Reading]) {
  claim owed.sum() == old owed.sum() - readings.sum(reading => reading.progress)
  claim every task, now in owed { now == (old owed)[task] - made_by(task, readings) }

  for reading in readings { owed[reading.task] -= reading.progress }
}

pub spec fn Ledger.is_settlement_of(
  self,
  before: Ledger,
  ready: [Bool],
  readings: [Reading],
) -> Bool {
  @owed.size == before.owed.size and @owed.size == ready.size and every task, owed in @owed {
    earned = if ready[task] { equal_share(before.remainder, ready, readings) } else { 0 }
    owed == before.owed[task] + earned - made_by(task, readings)
  }
}

spec fn equal_share(carried: Int, ready: [Bool], readings: [Reading]) -> Int {
  (carried + readings.sum(reading => reading.progress)) / max(ready.count(is_ready => is_ready), 1)
}

pub spec fn made_by(task: Int, readings: [Reading]) -> Int {
  readings.sum(reading => if reading.task == task { reading.progress } else { 0 })
}
