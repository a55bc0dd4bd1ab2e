// Lets two bad neighbors take turns, by leaving one thread of their core empty for a round.
part of scheduler

// Splits each core whose tasks are better apart, unless that would break the promise. `is_waiting`
// marks the tasks of the line that have no thread.
fn Scheduler.split_cores(self, line: [Task], edit pairs: [Pair], edit is_waiting: [Bool]) {
  var is_asked = List.filled(is_waiting.size, false)
  for pair in pairs {
    if @task_to_wait(pair) is some(task) { is_asked[task] = true }
  }

  may_wait = @turns.with_more_waiting(line, is_waiting, is_asked)
  for edit pair in pairs {
    task = @task_to_wait(pair) else continue
    if not may_wait[task] { continue }
    if pair.second == task { pair.second = none } else { pair.first = none }
    is_waiting[task] = true
  }
}

// Returns the task that's owed less, if the core is one to split.
fn Scheduler.task_to_wait(self, pair: Pair) -> Task? {
  (first, second) = (try pair.first, try pair.second)
  (a, b) = (@kinds[first], @kinds[second])
  if pair.purpose is :sampling or @rates.together(a, b) >= full_speed { return none }

  // An untried or stale pairing runs together, to get a reading.
  seen = try @rates.last_seen(a, b)
  if @rounds_observed - seen >= @settings.resample { return none }

  if @ledger.owed[first] >= @ledger.owed[second] { second } else { first }
}
