// Defines what a round guarantees, and has the lemmas that prove it. None of this ever runs, and it
// stays apart from the code that it judges.
part of scheduler

// No task has two threads, and none that isn't ready has one.
spec fn runs_only_ready_tasks(pairs: [Pair], ready: [Bool]) -> Bool {
  every task: Task { threads_given(pairs, task) <= Int(is_ready(ready, task)) }
}

// The waits are counted truly, from the pairs that go out, and none reaches the promise.
spec fn Scheduler.keeps_promise(self, waited_before: [Size], pairs: [Pair], ready: [Bool]) -> Bool {
  waited_before.size == @settings.tasks
    and (every rounds in @keeper.waited { rounds < @settings.promise })
    and every task: Task {
      if task < @settings.tasks {
        is_waiting = is_ready(ready, task) and threads_given(pairs, task) == 0
        @keeper.waited[task] == if is_waiting { waited_before[task] + 1 } else { 0 }
      }
    }
}

// Every round looks for gentle partners, and for both kinds of swap for throughput.
spec fn Scheduler.makes_every_search(self) -> Bool {
  fairness.give_gentle_partners(rates: @rates, tolerance: @settings.tolerance) called
    and matching.swap_between_cores called
    and bench.bring_in_partners called
}

// Unless it samples, a round leaves the pairs that fairness chose only for a higher estimate.
spec fn Scheduler.swaps_only_to_gain(self, choice: Choice) -> Bool {
  any fairness.give_gentle_partners(fair, _, _) returned _ {
    choice.without_sample is not none
      or choice.pairs == fair.pairs()
      or estimate(choice.pairs, @kinds, @rates) > estimate(fair.pairs(), @kinds, @rates)
  }
}

// Fairness costs throughput, so it's only for a task that has another to catch up with.
spec fn Scheduler.marks_only_left_behind(self, pairs: [Pair], ready: [Bool]) -> Bool {
  every pair in pairs {
    pair.purpose is not :fairness
      or @is_left_behind(pair.first, ready)
      or @is_left_behind(pair.second, ready)
  }
}

// The thread's task is more than the tolerance behind both its equal share and another ready task.
spec fn Scheduler.is_left_behind(self, thread: Task?, ready: [Bool]) -> Bool {
  task = thread else return false
  owed = @ledger.owed.get(task) else return false
  limit = @settings.tolerance * full_speed
  owed > limit and any other: Task {
    is_ready(ready, other) and other < @ledger.owed.size and owed - @ledger.owed[other] > limit
  }
}

spec fn Scheduler.favors_only_left_behind(self, plan: Plan, ready: [Bool]) -> Bool {
  every core in 0..plan.cores {
    not plan.is_for_fairness(core) or @is_left_behind(plan.first_seat(core).task, ready)
  }
}

// The pairs that go out are the planned ones, apart from splits.
spec fn Scheduler.follows_plan(self, pairs: [Pair]) -> Bool {
  last Plan.pairs returned planned and @are_kept_or_split(pairs, planned)
}

spec fn Scheduler.are_kept_or_split(self, pairs: [Pair], before: [Pair]) -> Bool {
  pairs.size == before.size
    and every core, pair in pairs { pair == before[core] or @is_split_of(pair, before[core]) }
}

// With --take-turns, the task that's owed more is left alone on its thread, where the table says
// that it does more than the two together. Their kinds have met lately, and it isn't a sample.
spec fn Scheduler.is_split_of(self, pair: Pair, before: Pair) -> Bool {
  (some(first), some(second)) = (before.first, before.second) else return false
  (some(a), some(b)) = (@kinds.get(first), @kinds.get(second)) else return false
  (some(first_owed), some(second_owed)) =
    (@ledger.owed.get(first), @ledger.owed.get(second)) else return false
  round = @rounds_observed + 1
  @settings.take_turns
    and before.purpose is not :sampling
    and (@rates.last_seen(a, b) is some(met) and met >= round - @settings.resample)
    and @rates.beside(a, b) + @rates.beside(b, a) < full_speed
    and pair
      == if second_owed > first_owed {
        Pair { ..before, first: none }
      } else {
        Pair { ..before, second: none }
      }
}

// The rest is what a round's steps pass on to each other.

// Each task of the line is either on one thread or waiting, and no other task is either.
spec fn accounts_for(line: [Task], pairs: [Pair], is_waiting: [Bool]) -> Bool {
  every task: Task {
    line.count_of(task) <= 1
      and threads_given(pairs, task) + Int(promise.is_marked(is_waiting, task))
        == line.count_of(task)
  }
}

// Each task of the line has a seat, and the seats of those that are due say so.
spec fn seats_everyone(plan: Plan, line: [Task], due_count: Size) -> Bool {
  due_count <= line.size
    and (every task: Task { seats_held(plan.seats, task) == line.count_of(task) })
    and every seat in plan.seats {
      if seat.task is some(task) { seat.is_due or not line[..due_count].has(task) }
    }
}

spec fn Scheduler.have_net_debts(self, seats: [Seat], common_debt: Int) -> Bool {
  every seat in seats {
    match seat.task {
      some(task) => @ledger.owed.get(task) == seat.net_debt + common_debt
      none => seat.net_debt == 0
    }
  }
}

spec fn Scheduler.can_carry_out(self, plan: Plan, line: [Task]) -> Bool {
  @keeper.can_serve(line)
    and (every task: Task { line.count_of(task) <= 1 })
    and seats_everyone(plan, line, @keeper.due_count(line))
    and have_kinds(plan.seats, @kinds)
}

proof fn reseating_keeps_everyone(before: Plan, after: Plan, line: [Task], due_count: Size) {
  require seats_everyone(before, line, due_count), after.is_reseating_of(before)
  claim seats_everyone(after, line, due_count)
}

proof fn bench_has_the_rest(plan: Plan, line: [Task], due_count: Size) {
  require seats_everyone(plan, line, due_count)
  claim every task: Task {
    seats_held(plan.seats[..plan.threads()], task) + seats_held(plan.seats[plan.threads()..], task)
      == line.count_of(task)
  }

  claim every task in line[..due_count] { seats_held(plan.seats[plan.threads()..], task) == 0 }
}
