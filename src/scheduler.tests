import random
import ./arbitrary { Arbitrary }
import ./fixtures { calculating, fewest_to_run, known_rates, readings_for, memory_bound }
import ./hardware { Pair }
import ./machine
import ./trial { Score, Trial }

fn random_settings(edit rng: random.Rng) -> Settings {
  settings_of_size(edit rng, rng.between(1, 24), rng.between(1, 6))
}

fn settings_of_size(edit rng: random.Rng, tasks: Count, cores: Count) -> Settings {
  Settings {
    tasks,
    cores,
    promise: shortest_promise(tasks, cores) + rng.below(3),
    resample: rng.between(1, 20),
    tolerance: rng.between(1, 3),
  }
}

// Makes up counters for these pairs. Task 0 ruins every partner, and is never owed anything.
fn hostile_readings(edit rng: random.Rng, pairs: [Pair]) -> List<Reading> {
  readings_for(pairs, (task, partner) => {
    progress = if task == 0 { 1000 } else if partner == 0 { 0 } else { rng.below(1001) }
    memory = if task == 0 { 100 } else { rng.below(70) }
    Reading { task, partner, progress, memory, vector: rng.below(50) }
  })
}

fn expect_turns_kept(edit rng: random.Rng, settings: Settings) {
  block_chance = 0.2 * F64(rng.below(5))
  var scheduler = Scheduler(settings), last_served = List.filled(settings.tasks, 0)
  for round in 1..=40 {
    ready = List.filled_by(settings.tasks, _ => not rng.chance(block_chance))
    pairs = scheduler.choose(ready).pairs
    expect pairs.size == settings.cores
    readings = hostile_readings(edit rng, pairs)
    for task, is_ready in ready {
      threads = readings.count(reading => reading.task == task)
      expect threads <= Int(is_ready)
      if threads == 1 or not is_ready { last_served[task] = round }
      expect round - last_served[task] < settings.promise
    }

    scheduler.observe(ready, readings)
  }
}

test "whatever the counters say, ready tasks run in time, and each on one thread" (seed: Int) {
  var rng = random.new(seed)
  settings = Settings { ..random_settings(edit rng), take_turns: each(false, true) }
  expect_turns_kept(edit rng, settings)
}

test "ready tasks run in time on many cores too" {
  cores = each(7, 16, 31, 32, 33, 64)
  var rng = random.new(cores)
  settings = settings_of_size(edit rng, each(2, 5) * cores, cores)
  expect_turns_kept(edit rng, Settings { ..settings, take_turns: each(false, true) })
}

fn Scheduler.debts_of_ready(self, ready: [Bool]) -> List<Int> {
  List
    .filled_by(ready.size, task => task)
    .filter(task => ready[task])
    .map(task => @ledger.owed[task])
}

// If every ready task is behind, debts count from the one that's least behind.
fn Scheduler.debts_that_count(self, ready: [Bool]) -> List<Int> {
  of_ready = @debts_of_ready(ready)
  start = if of_ready.all(debt => debt > 0) { of_ready.min() else 0 } else { 0 }
  @ledger.owed.map(debt => debt - start)
}

test "whatever the promise, the threads that it leaves free are used to repay debts" (seed: Int) {
  var rng = random.new(seed)
  settings = Settings { ..random_settings(edit rng), tolerance: 1, resample: 100 }
  var scheduler = Scheduler(settings)
  for _ in 0..60 {
    ready = List.filled_by(settings.tasks, _ => not rng.chance(0.1))
    ready_tasks = List.filled_by(settings.tasks, at => u32(at)).filter(task => ready[task])
    forced = fewest_to_run(
      ready_tasks.map(task => settings.promise - 1 - scheduler.keeper.waited[task]),
      settings.cores,
    )

    owed = scheduler.debts_that_count(ready)
    choice = scheduler.choose(ready)
    readings = hostile_readings(edit rng, choice.pairs)

    // A task that's past the tolerance is never moved for throughput or for a sample.
    for pair in choice.pairs {
      if [pair.first, pair.second].any(thread => thread is some(task) and owed[task] > 1000) {
        expect pair.purpose is :fairness
      }
    }

    // A core that's free goes to one that's past twice the tolerance.
    if forced <= 2 * settings.cores - 2 and ready_tasks.any(task => owed[task] > 2000) {
      expect readings.any(reading => reading.partner is none and owed[reading.task] > 2000)
    }

    // A swap with the bench passes over less than two tolerances of debt. So apart from a sample,
    // only the promise lets a task run while another waits that's owed four more.
    if choice.without_sample is none {
      for task in ready_tasks {
        if readings.any(reading => reading.task == task) { continue }
        expect readings.count(reading => owed[reading.task] + 4000 <= owed[task]) <= forced
      }
    }

    scheduler.observe(ready, readings)
  }
}

test "while a task waits, a thread is idle only for one that's as far behind" (seed: Int) {
  var rng = random.new(seed)
  (cores, promise) = (rng.between(1, 3), rng.between(1, 5))

  // Only with few turns to spare are tasks both due and far behind.
  tasks = 2 * cores * promise - rng.below(2)
  var scheduler = Scheduler(Settings { tasks, cores, promise, tolerance: 1 })
  for _ in 0..150 {
    ready = List.filled_by(tasks, _ => not rng.chance(0.03))
    owed = scheduler.debts_that_count(ready)
    pairs = scheduler.choose(ready).pairs
    readings = hostile_readings(edit rng, pairs)
    for task, is_ready in ready {
      if not is_ready or readings.any(reading => reading.task == task) { continue }
      expect pairs.all(pair => pair is not Pair { first: none, second: none, .. })
      for reading in readings {
        if reading.partner is none { expect owed[reading.task] >= max(owed[task], 2001) }
      }
    }

    scheduler.observe(ready, readings)
  }
}

test "a task is favored only if it's behind both its share and another ready task" (seed: Int) {
  var rng = random.new(seed)
  settings = Settings { ..random_settings(edit rng), tolerance: 1 }
  var scheduler = Scheduler(settings)
  for round in 0..60 {
    // For ten rounds in each twenty, the tasks that are ahead stay away.
    owed = scheduler.ledger.owed
    ready = owed.map(debt => not rng.chance(0.1) and (round % 20 < 10 or debt > 0))
    debts = scheduler.debts_of_ready(ready)
    pairs = scheduler.choose(ready).pairs
    readings = hostile_readings(edit rng, pairs)
    for pair in pairs {
      is_behind = [pair.first, pair.second].any(thread => {
        thread is some(task) and owed[task] > 1000 and debts.any(debt => owed[task] - debt > 1000)
      })

      if pair.purpose is :fairness { expect is_behind }
    }

    // While any task waits, a whole core takes twice the tolerance.
    for reading in readings {
      if reading.partner is none and readings.size < debts.size {
        own = owed[reading.task]
        expect own > 2000 and debts.any(debt => own - debt > 2000)
      }
    }

    scheduler.observe(ready, readings)
  }
}

test "with a core for every ready task, each runs alone, whatever came before" (seed: Int) {
  var rng = random.new(seed)
  settings = random_settings(edit rng)
  var scheduler = Scheduler(settings)
  for _ in 0..60 {
    // The crowded rounds leave debts and stale readings for the others.
    ready_count = if rng.chance(0.6) { settings.tasks } else { rng.between(0, settings.cores) }
    var ready = List.filled_by(settings.tasks, task => task < ready_count)
    rng.shuffle(edit ready)
    choice = scheduler.choose(ready)
    readings = hostile_readings(edit rng, choice.pairs)
    if ready_count <= settings.cores {
      expect readings.size == min(ready_count, settings.tasks)
      expect readings.all(reading => reading.partner is none) and choice.without_sample is none
    }

    scheduler.observe(ready, readings)
  }
}

test "sampling starts with one more ready task than there are cores" {
  ready_count = each(2, 3)
  var scheduler = Scheduler(Settings { tasks: 4, cores: 2, promise: 2 })
  scheduler.kinds = [0, 1, 2, 3]
  pairs = scheduler.choose(List.filled_by(4, task => task < ready_count)).pairs
  expect pairs.any(pair => pair.purpose is :sampling) == (ready_count == 3)
}

fn Scheduler.core_estimate(self, a: Task?, b: Task?) -> Int {
  kinds = [a, b].map(thread => thread.map(task => @kinds[task]) else Kind(rates.idle))
  @rates.beside(kinds[0], kinds[1]) + @rates.beside(kinds[1], kinds[0])
}

test "a round that brings in no waiting task leaves no gain from swapping between cores" {
  cores = each(2, 3, 4, 5, 8, 17, 32, 40)

  // Either no task waits, or all that run are due.
  tasks = each(2 * cores - 1, 4 * cores)
  promise = shortest_promise(tasks, cores)
  var rng = random.new(tasks)
  var scheduler = Scheduler(Settings { tasks, cores, promise, resample: 2 })
  ready = List.filled(tasks, true)
  for _ in 0..15 {
    choice = scheduler.choose(ready)
    matched = (choice.without_sample else choice.pairs).filter(pair => pair.purpose is :throughput)
    for at, one in matched {
      for other in matched[..at] {
        for (a, b) in [(other.first, other.second), (other.second, other.first)] {
          expect scheduler.core_estimate(one.first, a) + scheduler.core_estimate(one.second, b)
            <= scheduler.core_estimate(one.first, one.second) + scheduler.core_estimate(a, b)
        }
      }
    }

    scheduler.observe(ready, hostile_readings(edit rng, choice.pairs))
  }
}

test "a round brings in waiting tasks that are better partners" {
  cores = each(1, 5, 32)
  var scheduler = Scheduler(Settings { tasks: 3 * cores, cores, promise: 4 })
  scheduler.rates = known_rates()
  scheduler.kinds = List.filled(2 * cores, calculating) + List.filled(cores, memory_bound)
  for pair in scheduler.choose(List.filled(3 * cores, true)).pairs {
    expect scheduler.core_estimate(pair.first, pair.second) == 800 + 850
  }
}

test "a pairing that the matching avoids is sampled as soon as its reading is stale" {
  (cores, resample) = (each(2, 6, 32), each(3, 10))
  var scheduler = Scheduler(Settings { tasks: 2 * cores, cores, promise: 1, resample })
  scheduler.rates = known_rates()  // Its readings are from round 1.
  scheduler.kinds = List.filled(cores, calculating) + List.filled(cores, memory_bound)
  ready = List.filled(2 * cores, true)
  for round in 1..=resample + 2 {
    pairs = scheduler.choose(ready).pairs
    expect pairs.any(pair => pair.purpose is :sampling) == (round - 1 > resample)
    scheduler.observe(ready, [])
  }
}

test "the counters so far, with no machine behind them, give the same decisions" (seed: Int) {
  var rng = random.new(seed)
  settings = Settings { ..random_settings(edit rng), take_turns: each(false, true) }
  var real = machine.Machine(settings.tasks, 4, seed), scheduler = Scheduler(settings)
  recording = List.filled_by(30, _ => {
    ready = real.ready()
    pairs = scheduler.choose(ready).pairs
    readings = real.run(pairs)
    scheduler.observe(ready, readings)
    (ready, pairs, readings)
  })

  var replayed = Scheduler(settings)
  for (ready, pairs, readings) in recording {
    expect replayed.choose(ready).pairs == pairs
    replayed.observe(ready, readings)
  }
}

test "a reading is filed under the phase that it shows" {
  var scheduler = Scheduler(Settings { tasks: 2, cores: 1, promise: 1 })
  for (memory, progress) in [(0, 900), (100, 400)] {
    _ = scheduler.choose([true; 2])
    scheduler.observe([true; 2], [
      Reading { task: 0, partner: 1, progress, memory: 0, vector: 100 },
      Reading { task: 1, partner: 0, progress: 700, memory, vector: 0 },
    ])
  }

  expect scheduler.kinds == [3, 12]
  expect (scheduler.rates.beside(3, 0), scheduler.rates.beside(3, 12)) == (900, 400)
}

test "learning and sampling go on however many rounds a run has" {
  settings = Settings { tasks: 9, cores: 2, promise: 6, resample: 5 }
  var rng = random.new(1), fresh = Scheduler(settings), aged = Scheduler(settings)
  aged.rounds_observed = each(hardware.max_rounds, 1 << 32) - 20
  fresh.rounds_observed = 20
  for _ in 0..40 {
    choice = fresh.choose([true; 9])
    expect aged.choose([true; 9]) == choice
    readings = hostile_readings(edit rng, choice.pairs)
    fresh.observe([true; 9], readings)
    aged.observe([true; 9], readings)
  }
}

fn score_of<P: Policy>(take policy: P, tasks: Count, seed: Int, rounds: Size = 1000) -> Score {
  var trial = Trial(tasks, 40, seed)
  for _ in 0..rounds { _ = trial.play(edit policy) }
  trial.score
}

test "learned pairing beats arbitrary pairing" {
  seed = each(1..=3)
  (tasks, cores, promise, least_percent) = each((7, 1, 8, 100), (14, 4, 4, 104), (8, 4, 2, 107))
  learned = score_of(Scheduler(Settings { tasks, cores, promise }), tasks, seed)
  baseline = score_of(Arbitrary(tasks, cores, promise, seed), tasks, seed)
  expect learned.progress * 100 > baseline.progress * least_percent
}

test "unfair slowdown is made up, even when there are threads for all" {
  (tasks, cores) = each((7, 1), (7, 4), (8, 4), (14, 4))
  promise = 2 * shortest_promise(tasks, cores)
  settings = Settings { tasks, cores, promise, tolerance: 3, take_turns: each(false, true) }
  expect score_of(Scheduler(settings), tasks, 1).worst_lag < 7000.0
  expect score_of(Arbitrary(tasks, cores, promise, 1), tasks, 1).worst_lag > 20_000.0
}

test "a promise with no slack still gives a blocked task's turns to those that are owed" {
  (tasks, cores, most_percent) = each((14, 1, 90.0), (8, 2, 60.0), (16, 4, 60.0))
  settings = Settings { tasks, cores, promise: tasks / (2 * cores) }
  learned = score_of(Scheduler(settings), tasks, 1, rounds: 2000)
  baseline = score_of(Arbitrary(tasks, cores, settings.promise, 1), tasks, 1, rounds: 2000)
  expect learned.worst_lag * 100.0 < baseline.worst_lag * most_percent
  expect learned.longest_wait < settings.promise
}

test "one or two spare turns in a promise are enough to make up a slowdown" {
  (tasks, cores, promise) = each((13, 1, 7), (14, 1, 8), (7, 2, 2), (14, 4, 2))
  scheduler = Scheduler(Settings { tasks, cores, promise, take_turns: each(false, true) })
  expect score_of(scheduler, tasks, each(1..=2), rounds: 2000).worst_lag < 11_000.0
}
