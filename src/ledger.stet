// Tracks unfair slowdown. Every ready task earns an equal share of each round's progress, whether
// or not it runs. Its lag is what it has earned, less what it has made.
//
// A share is seldom a whole number, so the ledger has two units:
// - A debt is what the scheduler goes by. It stands for the lag in whole thousandths of a round's
//   work, as progress is counted. What doesn't divide in one round is shared out in the next.
// - A drift is how far that rounding has put a debt above the lag, in parts of a thousandth.
//
// The next round may have other tasks ready, so drifts needn't cancel out. After a very wide round,
// one task could be credited all that didn't divide. So a debt that drifts too far is corrected.
//
// Crediting exact shares would be simpler. But near ties between debts decide who runs, so it would
// change what most seeds print. Leaving small drifts alone keeps those runs as they are.
import ./hardware { Count, Reading, Task, full_speed, made_by }

// How many parts a thousandth has.
const parts = 1_000_000_000

// A debt is corrected once it's more than 40 thousandths from its task's lag.
const max_drift = 40 * parts

pub type Ledger {
  pub readonly owed: List<Int>,  // Each task's debt, which is negative if it's ahead.
  drifts: List<Int>,
  uncredited: Int,  // The thousandths that didn't divide or were corrected, for the next round.
}
  claim @owed.sum() + @uncredited == 0
  claim @drifts.size == @owed.size and are_small(@drifts)

spec fn are_small(drifts: [Int]) -> Bool {
  every drift in drifts { -max_drift <= drift <= max_drift }
}

pub fn Ledger.new(tasks: Count) -> Ledger {
  Ledger { owed: List.filled(tasks, 0), drifts: List.filled(tasks, 0), uncredited: 0 }
}

// What each ready task gets for a round: whole thousandths, which are `drift` parts too many.
type Share { whole: Int, drift: Int }

pub fn Ledger.settle(edit self, ready: [Bool], readings: [Reading]) {
  require ready.size == @owed.size
  claim @is_settlement_of(old self, ready, readings)

  progress = readings.sum(reading => reading.progress)
  sharers = max(ready.count(is_ready => is_ready), 1)
  pot = @uncredited + progress
  whole = pot / sharers
  share = Share { whole, drift: whole * parts - progress * parts / sharers }
  @uncredited = pot - credit(edit @owed, edit @drifts, ready, share)
  debit(edit @owed, readings)
}

// How far behind all of these tasks are. That much can't be made up among them.
pub fn Ledger.common_debt(self, tasks: [Task]) -> Int {
  claim result >= 0 and (tasks.is_empty() or any task in tasks { @owed[task] <= result })

  least = tasks.min_by(task => @owed[task]) else return 0
  max(@owed[least], 0)
}

// Credits each ready task with the share, less any correction, and returns the total.
fn credit(edit owed: [Int], edit drifts: [Int], ready: [Bool], share: Share) -> Int {
  require ready.size == owed.size and drifts.size == owed.size
  proved require are_small(drifts)
  claim are_small(drifts)
  claim owed.sum() == old owed.sum() + result
  claim every task, now in owed {
    if ready[task] {
      (now - (old owed)[task] - share.whole) * parts
        == drifts[task] - (old drifts)[task] - share.drift
    } else {
      now == (old owed)[task] and drifts[task] == (old drifts)[task]
    }
  }

  var total = 0
  for task, is_ready in ready {
    if not is_ready { continue }
    drift = drifts[task] + share.drift
    correction = correction_for(drift)
    drifts[task] = drift - correction * parts
    owed[task] += share.whole - correction
    total += share.whole - correction
  }

  total
}

// How many thousandths to take off a debt that has drifted by this many parts.
fn correction_for(drift: Int) -> Int {
  if drift.abs() > max_drift { drift / parts } else { 0 }
}

fn debit(edit owed: [Int], readings: [Reading]) {
  claim owed.sum() == old owed.sum() - readings.sum(reading => reading.progress)
  claim every task, now in owed { now == (old owed)[task] - made_by(task, readings) }

  for reading in readings { owed[reading.task] -= reading.progress }
}

// Each lag has grown by what its task earned, less what it made, and each debt is near its lag.
pub spec fn Ledger.is_settlement_of(
  self,
  before: Ledger,
  ready: [Bool],
  readings: [Reading],
) -> Bool {
  @owed.size == before.owed.size and @owed.size == ready.size and every task, owed in @owed {
    earned = if ready[task] { equal_share(ready, readings) } else { 0 }
    @lag(task) == before.lag(task) + earned - made_by(task, readings) * parts
      and is_near_lag(owed, @lag(task))
      and (ready[task] or owed == before.owed[task] - made_by(task, readings))
  }
}

// README.md says that a debt is within 0.04 of a round's work of its lag. This doesn't use
// `max_drift`, so that raising that limit breaks the claim, and doesn't loosen it.
spec fn is_near_lag(owed: Int, lag: Int) -> Bool {
  100 * (owed * parts - lag).abs() <= 4 * full_speed * parts
}

// A task's lag and a round's equal share are in parts.
spec fn Ledger.lag(self, task: Int) -> Int {
  (@owed.get(task) else 0) * parts - (@drifts.get(task) else 0)
}

spec fn equal_share(ready: [Bool], readings: [Reading]) -> Int {
  readings.sum(reading => reading.progress) * parts / max(ready.count(is_ready => is_ready), 1)
}
