// Does what --take-turns asks: splits two bad neighbors, by leaving one of their threads empty.
part of scheduler

// Splits each core whose tasks are better apart, unless that would break the promise. `is_waiting`
// marks the tasks of the line that have no thread.
fn Scheduler.split_cores(self, line: [Task], edit pairs: [Pair], edit is_waiting: [Bool]) {
  proved require is_waiting.size == @keeper.waited.size and @keeper.can_wait(line, is_waiting)
  proved require @settings.take_turns and accounts_for(line, pairs, is_waiting)
  claim @keeper.can_wait(line, is_waiting) and accounts_for(line, pairs, is_waiting)
  claim @are_kept_or_split(pairs, old pairs)
  claim pairs == old pairs or estimate(pairs, @kinds, @rates) > estimate(old pairs, @kinds, @rates)

  var is_asked = List.filled(is_waiting.size, false)
  for pair in pairs {
    if @task_to_wait(pair) is some(task) { is_asked[task] = true }
  }

  may_wait = @keeper.with_more_waiting(line, is_waiting, is_asked)
  for core, edit pair in pairs {
    invariant accounts_for(line, pairs, is_waiting)
    invariant every task in line { may_wait[task] or not is_waiting[task] }
    invariant @are_kept_or_split(pairs, old pairs) and pairs[core..] == (old pairs)[core..]
    invariant pairs == old pairs
      or estimate(pairs, @kinds, @rates) > estimate(old pairs, @kinds, @rates)

    task = @task_to_wait(pair) else continue
    if not may_wait[task] { continue }
    if pair.second == task { pair.second = none } else { pair.first = none }
    is_waiting[task] = true
  }

  proof promise.fewer_can_wait(@keeper, line, may_wait, is_waiting)
}

// Returns the task that's owed less, if the core is one to split.
fn Scheduler.task_to_wait(self, pair: Pair) -> Task? {
  (first, second) = (try pair.first, try pair.second)
  (a, b) = (@kinds[first], @kinds[second])
  if pair.purpose is :sampling or @rates.together(a, b) >= full_speed { return none }

  // An untried or stale pairing runs together, to get a reading.
  seen = try @rates.last_seen(a, b)
  if @rounds_observed - seen >= @settings.resample { return none }

  if @ledger.owed[first] >= @ledger.owed[second] { second } else { first }
}
