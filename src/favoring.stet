// Says whom a core may be marked for fairness for. Only claims and proofs use this.
part of scheduler

spec fn Scheduler.marks_only_left_behind(self, pairs: [Pair], ready: [Bool]) -> Bool {
  every pair in pairs {
    pair.purpose is not :fairness
      or @is_left_behind(pair.first, ready)
      or @is_left_behind(pair.second, ready)
  }
}

// The thread's task is more than the tolerance behind both its equal share and another ready task.
spec fn Scheduler.is_left_behind(self, thread: Task?, ready: [Bool]) -> Bool {
  task = thread else return false
  owed = @ledger.owed.get(task) else return false
  limit = @settings.tolerance * full_speed
  owed > limit and any other: Task {
    is_ready(ready, other) and other < @ledger.owed.size and owed - @ledger.owed[other] > limit
  }
}

spec fn Scheduler.favors_only_left_behind(self, plan: Plan, ready: [Bool]) -> Bool {
  every core in 0..plan.cores {
    not plan.is_for_fairness(core) or @is_left_behind(plan.first_seat(core).task, ready)
  }
}

// A split takes a favored task off its core only for one that's owed even more.
proof fn splits_keep_the_left_behind(
  scheduler: Scheduler,
  plan: Plan,
  pairs: [Pair],
  ready: [Bool],
) {
  require scheduler.favors_only_left_behind(plan, ready)
  require scheduler.runs_plan(pairs, plan)
  claim scheduler.marks_only_left_behind(pairs, ready)
}
