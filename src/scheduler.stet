// The learning scheduler. All that it knows of the tasks comes from the readings that it's given.
part scheduler_spec, splitting

import ./bench
import ./fairness
import ./hardware {
  Choice, Count, Pair, Policy, Reading, Rounds, Task, full_speed, is_ready, threads_given,
}
import ./ledger { Ledger }
import ./matching
import ./plan { Plan, Seat, estimate, have_kinds, seats_held, total_is_estimate }
import ./rates { Kind, Rates }
import ./sampling
import ./promise { PromiseKeeper, shortest_promise }

pub const default_resample = 400
pub const default_tolerance = 5

pub data Settings {
  tasks: Count,
  cores: Count,
  promise: Rounds,  // A task that stays ready runs at least once in any this many rounds.
  resample: Rounds = default_resample,  // A reading is stale after this many rounds.
  // How far behind a task may fall, in rounds at full speed.
  tolerance: Rounds = default_tolerance,
  take_turns: Bool = false,  // Split a core whose two tasks do less together than one does alone.
} where promise >= shortest_promise(tasks, cores)

pub type Scheduler {
  pub readonly settings: Settings,
  pub readonly rates: Rates,
  pub readonly kinds: List<Kind>,  // What each task looked like when it last ran.
  pub readonly keeper: PromiseKeeper,
  pub readonly ledger: Ledger,
  rounds_observed: Size = 0,
}
  // The promise that's kept is the one in the settings.
  claim @keeper.promise == @settings.promise
  claim @keeper.cores == @settings.cores and @keeper.waited.size == @settings.tasks

pub fn Scheduler.new(settings: Settings) -> Scheduler {
  claim result.settings == settings

  Scheduler {
    settings,
    rates: Rates(),
    kinds: List.filled(settings.tasks, Kind(rates.unmeasured)),
    keeper: PromiseKeeper(settings.tasks, settings.cores, settings.promise),
    ledger: Ledger(settings.tasks),
  }
}

pub Scheduler is Policy {
  fn choose(edit self, ready: [Bool]) -> Choice {
    // scheduler_spec.stet defines each guarantee.
    claim result.pairs.size == @settings.cores and @settings == old @settings
    claim identical(@ledger, old @ledger)
    claim runs_only_ready_tasks(result.pairs, ready)
    claim @keeps_promise(old @keeper.waited, result.pairs, ready)
    claim @marks_only_left_behind(result.pairs, ready)
    claim @follows_plan(result.pairs)
    claim @swaps_only_to_gain(result)
    claim @makes_every_search()
    claim before Plan.swap_for_throughput(_, judged_by, _, _) { identical(judged_by, old @rates) }
    claim before bench.bring_in_partners(_, _, tolerance) { tolerance == old @settings.tolerance }

    // 1. Find the fewest tasks that have to run now, for the promise.
    line = @keeper.line(ready)
    due_count = @keeper.due_count(line)

    // 2. Give the other threads to the tasks that are owed the most.
    common_debt = @ledger.common_debt(line)
    var plan = @seat_by_debt(line, due_count, common_debt)
    spec seated = plan

    // 3. Give gentle partners to those that are far behind.
    fairness.give_gentle_partners(edit plan, @rates, @settings.tolerance)
    spec fair = plan

    // No later swap moves a favored task, and a split drops it only for one that's owed even more.
    prove @favors_only_left_behind(plan, ready)

    // 4. Swap partners between cores, for throughput.
    matching.swap_between_cores(edit plan, @rates)

    // 5. Swap in waiting tasks, for throughput.
    bench.bring_in_partners(edit plan, @rates, @settings.tolerance)
    proof reseating_keeps_everyone(seated, plan, line, due_count)

    // 6. Sample a pairing that's unknown or stale.
    without_sample = @sample(edit plan, line)

    // 7. Split the cores of bad neighbors.
    Outcome { pairs, is_waiting } = @carry_out(plan, line)

    // The swaps compare plans' totals, and the claim compares the estimates of their pairs.
    proof total_is_estimate(fair, fair.pairs(), @kinds, @rates)
    @keeper.advance(line, is_waiting)
    Choice { pairs, without_sample }
  }

  fn observe(edit self, ready: [Bool], readings: [Reading]) {
    claim identical(@keeper, old @keeper)  // No reading can put off a task's turn.
    claim @settings == old @settings
    claim @ledger.is_settlement_of(old @ledger, ready, readings)

    @rounds_observed += 1
    @ledger.settle(ready, readings)

    // The kinds come first, so that the first round of a new phase isn't blamed on the old one.
    for reading in readings {
      @kinds[reading.task] = rates.kind_of(reading.memory, reading.vector)
    }

    for reading in readings {
      partner = reading.partner else continue
      @rates.record(@kinds[reading.task], @kinds[partner], reading.progress, @rounds_observed)
    }
  }
}

// Seats the tasks that are due, and gives the other threads out by debt.
fn Scheduler.seat_by_debt(self, line: [Task], due_count: Size, common_debt: Int) -> Plan {
  proved require due_count <= 2 * @keeper.cores and every task: Task { line.count_of(task) <= 1 }
  claim result.cores == @keeper.cores and seats_everyone(result, line, due_count)
  claim have_kinds(result.seats, @kinds) and @have_net_debts(result.seats, common_debt)

  due = @seats_for(line[..due_count], common_debt, is_due: true)
  others = @seats_for(line[due_count..], common_debt, is_due: false)
  fairness.line_up(@keeper.cores, @settings.tolerance, due, others)
}

fn Scheduler.seats_for(self, tasks: [Task], common_debt: Int, is_due: Bool) -> List<Seat> {
  claim result.size == tasks.size
  claim have_kinds(result, @kinds) and @have_net_debts(result, common_debt)
  claim every seat in result {
    seat.is_due == is_due and seat.task is some(task) and tasks.has(task)
  }

  claim every task: Task { seats_held(result, task) == tasks.count_of(task) }

  tasks.map(task => Seat {
    task,
    kind: @kinds[task],
    is_due,
    net_debt: @ledger.owed[task] - common_debt,
  })
}

// Makes at most one swap for a sample. If it does, it returns what the round would have run without
// it, so that the sample can be priced. It can prevent a split even on a core that it leaves alone.
fn Scheduler.sample(self, edit plan: Plan, line: [Task]) -> List<Pair>? {
  proved require @can_carry_out(plan, line)
  claim plan.is_reseating_of(old plan) and plan.favors_no_more_than(old plan)
  claim result is not none or plan == old plan

  // While there's a core for every ready task, none is shared, even for a sample.
  if line.size <= @settings.cores { return none }

  (thread, other) =
    try sampling.stalest_swap(plan, @rates, @rounds_observed + 1, @settings.resample)
  without_sample = @carry_out(plan, line).pairs
  sampling.take_sample(edit plan, thread, other)
  without_sample
}

// What a plan runs, after any splits. `is_waiting` marks the ready tasks that have no thread.
data Outcome { pairs: List<Pair>, is_waiting: List<Bool> }

fn Scheduler.carry_out(self, plan: Plan, line: [Task]) -> Outcome {
  proved require @can_carry_out(plan, line)
  claim result.is_waiting.size == @keeper.waited.size and @keeper.can_wait(line, result.is_waiting)
  claim accounts_for(line, result.pairs, result.is_waiting)
  claim every task in @keeper.queue { not result.is_waiting[task] or line.count_of(task) == 1 }
  claim @are_kept_or_split(result.pairs, plan.pairs())
  claim estimate(result.pairs, @kinds, @rates) >= plan.total(@rates)
  claim result.pairs == plan.pairs() or estimate(result.pairs, @kinds, @rates) > plan.total(@rates)

  var pairs = plan.pairs(), is_waiting = plan.on_bench(@settings.tasks)
  proof total_is_estimate(plan, pairs, @kinds, @rates)
  proof bench_has_the_rest(plan, line, @keeper.due_count(line))
  proof promise.all_but_the_due_can_wait(@keeper, line, is_waiting)
  if @settings.take_turns { @split_cores(line, edit pairs, edit is_waiting) }
  Outcome { pairs, is_waiting }
}
