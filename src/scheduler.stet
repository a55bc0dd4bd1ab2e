// The learning scheduler. All that it knows of the tasks comes from the readings that it's given.
import ./bench
import ./fairness
import ./hardware { Choice, Count, Policy, Reading, Rounds, Task }
import ./ledger { Ledger }
import ./matching
import ./plan { Plan, Seat }
import ./rates { Kind, Rates }
import ./sampling
import ./turns { Turns }

pub const default_resample = 400
pub const default_tolerance = 5

pub data Settings {
  tasks: Count,
  cores: Count,
  promise: Rounds,  // A task that stays ready runs at least once in any this many rounds.
  resample: Rounds = default_resample,  // A reading is stale after this many rounds.
  // How far behind a task may fall, in rounds at full speed.
  tolerance: Rounds = default_tolerance,
} where promise >= turns.shortest_promise(tasks, cores)

pub type Scheduler {
  pub readonly settings: Settings,
  pub readonly rates: Rates,
  pub readonly kinds: List<Kind>,  // What each task looked like when it last ran.
  turns: Turns,
  ledger: Ledger,
  rounds_observed: Size = 0,
}

pub fn Scheduler.new(settings: Settings) -> Scheduler {
  claim result.turns.promise == settings.promise

  Scheduler {
    settings,
    rates: Rates(),
    kinds: List.filled(settings.tasks, Kind(rates.unmeasured)),
    turns: Turns(settings.tasks, settings.cores, settings.promise),
    ledger: Ledger(settings.tasks),
  }
}

pub Scheduler is Policy {
  fn choose(edit self, ready: [Bool]) -> Choice { @next_round(ready) }

  fn observe(edit self, ready: [Bool], readings: [Reading]) {
    @rounds_observed += 1
    @ledger.settle(ready, readings)

    // The kinds come first, so that the first round of a new phase isn't blamed on the old one.
    for reading in readings {
      @kinds[reading.task] = rates.kind_of(reading.memory, reading.vector)
    }

    for reading in readings {
      partner = reading.partner else continue
      @rates.record(@kinds[reading.task], @kinds[partner], reading.progress, @rounds_observed)
    }
  }
}

fn Scheduler.next_round(edit self, ready: [Bool]) -> Choice {
  require ready.size == @turns.waited.size

  var plan = @line_up(ready)
  fairness.give_gentle_partners(edit plan, @rates, @settings.tolerance)
  matching.swap_between_cores(edit plan, @rates)
  bench.bring_in_partners(edit plan, @rates, @settings.tolerance)
  given_up = sampling.take_sample(edit plan, @rates, @rounds_observed + 1, @settings.resample)
  @turns.advance(plan.on_bench(ready.size))
  Choice { pairs: plan.pairs(), given_up }
}

fn Scheduler.line_up(self, ready: [Bool]) -> Plan {
  due_count = @turns.due_count()
  due = @seats_for(@turns.queue[..due_count], ready, is_due: true)
  others = @seats_for(@turns.queue[due_count..], ready, is_due: false)
  fairness.line_up(@turns.cores, @settings.tolerance, due, others)
}

fn Scheduler.seats_for(self, tasks: [Task], ready: [Bool], is_due: Bool) -> List<Seat> {
  var seats = List<Seat>()
  seats.reserve(tasks.size)
  for task in tasks {
    if ready[task] { seats.push(@seat_for(task, is_due)) }
  }

  seats
}

fn Scheduler.seat_for(self, task: Task, is_due: Bool) -> Seat {
  Seat { task, kind: @kinds[task], is_due, owed: @ledger.owed[task] }
}
