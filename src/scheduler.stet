// The learning scheduler. All that it knows of the tasks comes from the readings that it's given.
import ./bench
import ./fairness
import ./hardware { Choice, Count, Pair, Policy, Reading, Rounds, Task, threads_given }
import ./ledger { Ledger }
import ./matching
import ./plan { Plan, Seat, seats_held }
import ./rates { Kind, Rates }
import ./sampling
import ./turns { Turns }

pub const default_resample = 400
pub const default_tolerance = 5

pub data Settings {
  tasks: Count,
  cores: Count,
  promise: Rounds,  // A task that stays ready runs at least once in any this many rounds.
  resample: Rounds = default_resample,  // A reading is stale after this many rounds.
  // How far behind a task may fall, in rounds at full speed.
  tolerance: Rounds = default_tolerance,
} where promise >= turns.shortest_promise(tasks, cores)

pub type Scheduler {
  pub readonly settings: Settings,
  pub readonly rates: Rates,
  pub readonly kinds: List<Kind>,  // What each task looked like when it last ran.
  turns: Turns,
  ledger: Ledger,
  rounds_observed: Size = 0,
}

pub fn Scheduler.new(settings: Settings) -> Scheduler {
  claim result.turns.promise == settings.promise

  Scheduler {
    settings,
    rates: Rates(),
    kinds: List.filled(settings.tasks, Kind(rates.unmeasured)),
    turns: Turns(settings.tasks, settings.cores, settings.promise),
    ledger: Ledger(settings.tasks),
  }
}

pub Scheduler is Policy {
  fn choose(edit self, ready: [Bool]) -> Choice { @next_round(ready) }

  fn observe(edit self, ready: [Bool], readings: [Reading]) {
    claim identical(@turns, old @turns)  // No reading can put off a task's turn.

    @rounds_observed += 1
    @ledger.settle(ready, readings)

    // The kinds come first, so that the first round of a new phase isn't blamed on the old one.
    for reading in readings {
      @kinds[reading.task] = rates.kind_of(reading.memory, reading.vector)
    }

    for reading in readings {
      partner = reading.partner else continue
      @rates.record(@kinds[reading.task], @kinds[partner], reading.progress, @rounds_observed)
    }
  }
}

fn Scheduler.next_round(edit self, ready: [Bool]) -> Choice {
  require ready.size == @turns.waited.size
  claim result.pairs.size == @turns.cores
  claim every task: Task {
    threads_given(result.pairs, task) <= Int(is_ready(ready, task))
  }

  // The waits are counted truly, from the pairs that go out, and none reaches the promise.
  claim @turns.promise == old @turns.promise and @turns.waited.size == ready.size
  claim every task: Task {
    if task < ready.size {
      is_waiting = ready[task] and threads_given(result.pairs, task) == 0
      @turns.waited[task] == if is_waiting { (old @turns.waited)[task] + 1 } else { 0 }
    }
  }

  claim every rounds in @turns.waited { rounds < @turns.promise }

  var plan = @line_up(ready)
  spec lined_up = plan
  fairness.give_gentle_partners(edit plan, @rates, @settings.tolerance)
  matching.swap_between_cores(edit plan, @rates)
  bench.bring_in_partners(edit plan, @rates, @settings.tolerance)
  given_up = @sample(edit plan)
  proof reseating_keeps_everyone(lined_up, plan, @turns, ready)
  proof bench_has_the_rest(plan, @turns, ready)
  @turns.advance(plan.on_bench(ready.size))
  Choice { pairs: plan.pairs(), given_up }
}

fn Scheduler.sample(self, edit plan: Plan) -> List<Pair> {
  claim plan.is_reseating_of(old plan)

  // If no core will ever have to be shared, a sample can't repay its cost.
  if @settings.tasks <= @settings.cores { return [] }
  sampling.take_sample(edit plan, @rates, @rounds_observed + 1, @settings.resample)
}

spec fn is_ready(ready: [Bool], task: Task) -> Bool { task < ready.size and ready[task] }

// Each ready task has one seat, and the seats of those that are due say so.
spec fn seats_everyone(plan: Plan, queued: Turns, ready: [Bool]) -> Bool {
  (every task: Task { seats_held(plan.seats, task) == Int(is_ready(ready, task)) })
    and every seat in plan.seats {
      if seat.task is some(task) {
        seat.is_due or not queued.queue[..queued.due_count()].has(task)
      }
    }
}

proof fn reseating_keeps_everyone(before: Plan, after: Plan, queued: Turns, ready: [Bool]) {
  require seats_everyone(before, queued, ready), after.is_reseating_of(before)
  claim seats_everyone(after, queued, ready)
}

proof fn bench_has_the_rest(plan: Plan, queued: Turns, ready: [Bool]) {
  require seats_everyone(plan, queued, ready)
  claim every task: Task {
    seats_held(plan.seats[..plan.threads()], task) + seats_held(plan.seats[plan.threads()..], task)
      == Int(is_ready(ready, task))
  }

  claim every task in queued.queue[..queued.due_count()] {
    seats_held(plan.seats[plan.threads()..], task) == 0
  }
}

fn Scheduler.line_up(self, ready: [Bool]) -> Plan {
  require ready.size == @turns.waited.size
  claim result.cores == @turns.cores and seats_everyone(result, @turns, ready)

  due_count = @turns.due_count()
  due = @seats_for(@turns.queue[..due_count], ready, is_due: true)
  others = @seats_for(@turns.queue[due_count..], ready, is_due: false)
  fairness.line_up(@turns.cores, @settings.tolerance, due, others)
}

fn Scheduler.seats_for(self, tasks: [Task], ready: [Bool], is_due: Bool) -> List<Seat> {
  claim result.size <= tasks.size
  claim every seat in result {
    seat.is_due == is_due and seat.task is some(task) and tasks.has(task)
  }

  claim every task: Task {
    seats_held(result, task) == if is_ready(ready, task) { tasks.count_of(task) } else { 0 }
  }

  var seats = List<Seat>()
  seats.reserve(tasks.size)
  for task in tasks {
    if ready[task] { seats.push(@seat_for(task, is_due)) }
  }

  seats
}

fn Scheduler.seat_for(self, task: Task, is_due: Bool) -> Seat {
  Seat { task, kind: @kinds[task], is_due, owed: @ledger.owed[task] }
}
