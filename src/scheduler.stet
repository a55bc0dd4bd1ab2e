// The learning scheduler. All that it knows of the tasks comes from the readings that it's given.
part favoring, splitting

import ./bench
import ./fairness
import ./hardware {
  Choice, Count, Pair, Policy, Reading, Rounds, Task, full_speed, is_ready, threads_given,
}
import ./ledger { Ledger }
import ./matching
import ./plan { Plan, Seat, estimate, have_kinds, seats_held, total_is_estimate }
import ./rates { Kind, Rates }
import ./sampling
import ./promise { PromiseKeeper, shortest_promise }

pub const default_resample = 400
pub const default_tolerance = 5

pub data Settings {
  tasks: Count,
  cores: Count,
  promise: Rounds,  // A task that stays ready runs at least once in any this many rounds.
  resample: Rounds = default_resample,  // A reading is stale after this many rounds.
  // How far behind a task may fall, in rounds at full speed.
  tolerance: Rounds = default_tolerance,
  take_turns: Bool = false,  // Split a core whose two tasks do less together than one does alone.
} where promise >= shortest_promise(tasks, cores)

pub type Scheduler {
  pub readonly settings: Settings,
  pub readonly rates: Rates,
  pub readonly kinds: List<Kind>,  // What each task looked like when it last ran.
  pub readonly keeper: PromiseKeeper,
  pub readonly ledger: Ledger,
  rounds_observed: Size = 0,
}
  // The promise that's kept is the one in the settings.
  claim @keeper.promise == @settings.promise
  claim @keeper.cores == @settings.cores and @keeper.waited.size == @settings.tasks

pub fn Scheduler.new(settings: Settings) -> Scheduler {
  claim result.settings == settings

  Scheduler {
    settings,
    rates: Rates(),
    kinds: List.filled(settings.tasks, Kind(rates.unmeasured)),
    keeper: PromiseKeeper(settings.tasks, settings.cores, settings.promise),
    ledger: Ledger(settings.tasks),
  }
}

pub Scheduler is Policy {
  fn choose(edit self, ready: [Bool]) -> Choice {
    claim result.pairs.size == @settings.cores and @settings == old @settings
    claim every task: Task {
      threads_given(result.pairs, task) <= Int(is_ready(ready, task))
    }

    // The waits are counted truly, from the pairs that go out, and none reaches the promise.
    claim every task: Task {
      if task < @settings.tasks {
        is_waiting = is_ready(ready, task) and threads_given(result.pairs, task) == 0
        @keeper.waited[task] == if is_waiting { (old @keeper.waited)[task] + 1 } else { 0 }
      }
    }

    claim every rounds in @keeper.waited { rounds < @settings.promise }
    claim identical(@ledger, old @ledger)

    // Fairness costs throughput, so it's only for a task that has another to catch up with.
    claim @marks_only_left_behind(result.pairs, ready)

    // Every round looks for both kinds of swap, and judges each by the learned table.
    claim matching.swap_between_cores called and bench.bring_in_partners called
    claim before Plan.swap_for_throughput(_, judged_by, _, _) { identical(judged_by, old @rates) }
    claim before bench.bring_in_partners(_, _, tolerance) { tolerance == old @settings.tolerance }

    // Unless it samples, a round leaves the pairs that fairness chose only for a higher estimate.
    claim any Scheduler.fair_plan returned fair {
      result.without_sample is not none
        or result.pairs == fair.pairs()
        or estimate(result.pairs, @kinds, @rates) > estimate(fair.pairs(), @kinds, @rates)
    }

    // The pairs that go out are the planned ones, apart from splits that --take-turns calls for.
    claim last Plan.pairs returned planned
      and if @settings.take_turns {
        @are_kept_or_split(result.pairs, planned)
      } else {
        result.pairs == planned
      }

    line = @keeper.line(ready)
    due_count = @keeper.due_count(line)
    var plan = @fair_plan(ready, line, due_count)
    spec fair = plan
    matching.swap_between_cores(edit plan, @rates)
    bench.bring_in_partners(edit plan, @rates, @settings.tolerance)
    proof reseating_keeps_everyone(fair, plan, line, due_count)

    // A sample can change which cores are split, even among those that it doesn't touch.
    var without_sample: List<Pair>? = none
    if @swap_to_sample(plan, line.size) is some((thread, other)) {
      without_sample = @carry_out(plan, line).0
      sampling.take_sample(edit plan, thread, other)
      proof reseating_keeps_everyone(fair, plan, line, due_count)
    }

    // The swaps compare plans' totals, and the claim compares the estimates of their pairs.
    proof total_is_estimate(fair, fair.pairs(), @kinds, @rates)

    (pairs, is_waiting) = @carry_out(plan, line)
    proof splits_keep_the_left_behind(self, plan, pairs, ready)
    @keeper.advance(line, is_waiting)
    Choice { pairs, without_sample }
  }

  fn observe(edit self, ready: [Bool], readings: [Reading]) {
    claim identical(@keeper, old @keeper)  // No reading can put off a task's turn.
    claim @settings == old @settings
    claim @ledger.is_settlement_of(old @ledger, ready, readings)

    @rounds_observed += 1
    @ledger.settle(ready, readings)

    // The kinds come first, so that the first round of a new phase isn't blamed on the old one.
    for reading in readings {
      @kinds[reading.task] = rates.kind_of(reading.memory, reading.vector)
    }

    for reading in readings {
      partner = reading.partner else continue
      @rates.record(@kinds[reading.task], @kinds[partner], reading.progress, @rounds_observed)
    }
  }
}

fn Scheduler.swap_to_sample(self, plan: Plan, ready_count: Size) -> (Size, Size)? {
  claim if result is some((thread, other)) { plan.can_swap(thread, other) }

  // While there's a core for every ready task, none is shared, even for a sample.
  if ready_count <= @settings.cores { return none }
  sampling.stalest_swap(plan, @rates, @rounds_observed + 1, @settings.resample)
}

// Returns the pairs that a plan runs after any splits, and marks the tasks that it leaves waiting.
fn Scheduler.carry_out(self, plan: Plan, line: [Task]) -> (List<Pair>, List<Bool>) {
  proved require @keeper.can_serve(line) and every task: Task { line.count_of(task) <= 1 }
  proved require seats_everyone(plan, line, @keeper.due_count(line))
    and have_kinds(plan.seats, @kinds)
  claim @keeper.can_wait(line, result.1) and accounts_for(line, result.0, result.1)
  claim @runs_plan(result.0, plan) and result.1.size == @settings.tasks
  claim estimate(result.0, @kinds, @rates) >= plan.total(@rates)
  claim result.0 == plan.pairs() or estimate(result.0, @kinds, @rates) > plan.total(@rates)
  claim last Plan.pairs returned planned
    and if @settings.take_turns {
      @are_kept_or_split(result.0, planned)
    } else {
      result.0 == planned
    }

  var pairs = plan.pairs(), is_waiting = plan.on_bench(@settings.tasks)
  proof total_is_estimate(plan, pairs, @kinds, @rates)
  proof bench_has_the_rest(plan, line, @keeper.due_count(line))
  proof promise.all_but_the_due_can_wait(@keeper, line, is_waiting)
  if @settings.take_turns { @split_cores(line, edit pairs, edit is_waiting) }
  (pairs, is_waiting)
}

spec fn Scheduler.runs_plan(self, pairs: [Pair], plan: Plan) -> Bool {
  pairs.size == plan.cores and every core, pair in pairs {
    pair == plan.pair(core) or @is_split_of(pair, plan.pair(core))
  }
}

// Each task of the line has a seat, and the seats of those that are due say so.
spec fn seats_everyone(plan: Plan, line: [Task], due_count: Size) -> Bool {
  due_count <= line.size
    and (every task: Task { seats_held(plan.seats, task) == line.count_of(task) })
    and every seat in plan.seats {
      if seat.task is some(task) { seat.is_due or not line[..due_count].has(task) }
    }
}

proof fn reseating_keeps_everyone(before: Plan, after: Plan, line: [Task], due_count: Size) {
  require seats_everyone(before, line, due_count), after.is_reseating_of(before)
  claim seats_everyone(after, line, due_count)
}

proof fn bench_has_the_rest(plan: Plan, line: [Task], due_count: Size) {
  require seats_everyone(plan, line, due_count)
  claim every task: Task {
    seats_held(plan.seats[..plan.threads()], task) + seats_held(plan.seats[plan.threads()..], task)
      == line.count_of(task)
  }

  claim every task in line[..due_count] { seats_held(plan.seats[plan.threads()..], task) == 0 }
}

// The seating that the promise and the debts call for, before any thought of throughput.
fn Scheduler.fair_plan(self, ready: [Bool], line: [Task], due_count: Size) -> Plan {
  proved require due_count <= 2 * @keeper.cores
  proved require every task: Task { line.count_of(task) == Int(is_ready(ready, task)) }
  claim result.cores == @keeper.cores and seats_everyone(result, line, due_count)
  claim have_kinds(result.seats, @kinds)
  claim @favors_only_left_behind(result, ready)
  claim fairness.give_gentle_partners(rates: @rates, tolerance: @settings.tolerance) called

  common_debt = @ledger.common_debt(line)
  due = @seats_for(line[..due_count], common_debt, is_due: true)
  others = @seats_for(line[due_count..], common_debt, is_due: false)
  var plan = fairness.line_up(@keeper.cores, @settings.tolerance, due, others)
  spec lined_up = plan
  fairness.give_gentle_partners(edit plan, @rates, @settings.tolerance)
  proof reseating_keeps_everyone(lined_up, plan, line, due_count)
  plan
}

fn Scheduler.seats_for(self, tasks: [Task], common_debt: Int, is_due: Bool) -> List<Seat> {
  claim result.size == tasks.size and have_kinds(result, @kinds)
  claim every seat in result {
    seat.is_due == is_due
      and seat.task is some(task)
      and tasks.has(task)
      and @ledger.owed.get(task) == seat.net_debt + common_debt
  }

  claim every task: Task { seats_held(result, task) == tasks.count_of(task) }

  tasks.map(task => Seat {
    task,
    kind: @kinds[task],
    is_due,
    net_debt: @ledger.owed[task] - common_debt,
  })
}
