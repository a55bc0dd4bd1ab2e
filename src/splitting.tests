import random
import ./fixtures { bully, fewest_to_run, made, readings_for, memory_bound }
import ./hardware { Pair, Purpose, Reading, Task }
import ./machine { Machine }
import ./pipeline
import ./pipeline_model
import ./trial { Trial }

// Task 0 is a bully and task 1 waits for memory. They met in round 1, at these speeds.
fn after_meeting(first_speed: Int, second_speed: Int) -> Scheduler {
  var scheduler =
    Scheduler(Settings { tasks: 2, cores: 1, promise: 9, resample: 3, take_turns: true })
  scheduler.kinds = [bully, memory_bound]
  scheduler.rates.record(bully, memory_bound, first_speed, 1)
  scheduler.rates.record(memory_bound, bully, second_speed, 1)
  scheduler.rounds_observed = 1
  scheduler
}

fn Scheduler.split(self, pair: Pair) -> Pair {
  var pairs = [pair], is_waiting = [false; 2]
  @split_cores([0, 1], edit pairs, edit is_waiting)
  pairs[0]
}

const together = Pair { first: 0, second: 1 }

test "speeds that add up to 100% share, and any less take turns" {
  expect after_meeting(300, 700).split(together) == together
  expect after_meeting(300, 699).split(together) == Pair { first: 0, second: none }
}

test "a reading counts for just `resample` rounds" {
  var scheduler = after_meeting(300, 300)
  round = each(2..=6)
  scheduler.rounds_observed = round - 1
  expect (scheduler.split(together) == together) == (round > 4)
}

test "a core that's marked for fairness is split and keeps its mark, but a sample isn't" {
  purpose = each(Purpose.all)
  second: Task? = if purpose is :sampling { 1 } else { none }
  expect after_meeting(300, 300).split(Pair { ..together, purpose })
    == Pair { first: 0, second, purpose }
}

test "the task that's owed more keeps its own thread" {
  var scheduler = after_meeting(300, 300)
  scheduler.ledger.settle([true; 2], [made(0, 2)])
  expect scheduler.split(together) == Pair { first: none, second: 1 }
}

// Makes up counters for a few kinds, whose speeds often add up to nearly or exactly 100%.
fn borderline_readings(edit rng: random.Rng, pairs: [Pair]) -> List<Reading> {
  readings_for(pairs, (task, partner) => {
    progress = if partner is none { 1000 } else { [200, 499, 500, 500, 700][rng.below(5)] }
    memory = if rng.chance(0.1) { 90 } else { 30 * (Int(task) % 3) }
    Reading { task, partner, progress, memory, vector: 0 }
  })
}

// The rounds that each ready task would have left to run in, if it isn't in these pairs.
fn Scheduler.rounds_left(self, ready: [Bool], pairs: [Pair]) -> List<Int> {
  List
    .filled_by(ready.size, at => u32(at))
    .filter(
      task => ready[task] and not pairs.any(pair => pair.first == task or pair.second == task)
    )
    .map(task => @settings.promise - 1 - @keeper.waited[task])
}

test "a round is the usual one, with every split that's called for and keeps the promise" (
  seed: Int,
) {
  var rng = random.new(seed)
  (tasks, cores, resample) = (rng.between(2, 16), rng.between(1, 4), rng.between(1, 8))
  promise = shortest_promise(tasks, cores) + [0, 0, 1, 2, 100][rng.below(5)]
  settings = Settings { tasks, cores, promise, resample, tolerance: rng.between(1, 3) }
  var scheduler = Scheduler(Settings { ..settings, take_turns: true })
  var last_met = Map<(Kind, Kind), Int>()
  for round in 1..=40 {
    ready = List.filled_by(tasks, _ => not rng.chance(0.1))
    before = Scheduler { ..scheduler, settings }
    var without_turns = copy before
    usual = without_turns.choose(ready)
    choice = scheduler.choose(ready)
    rounds_left = before.rounds_left(ready, choice.pairs)
    expect (choice.without_sample is none) == (usual.without_sample is none)
    expect fewest_to_run(rounds_left, cores) == 0

    for core, pair in usual.pairs {
      var expected = pair
      if pair
          is Pair { first: some(first), second: some(second), purpose: :throughput | :fairness } {
        (a, b) = (before.kinds[first], before.kinds[second])
        have_met = last_met.get((a, b)) is some(met) and round - resample <= met
        if have_met and before.rates.beside(a, b) + before.rates.beside(b, a) < 1000 {
          if before.ledger.owed[second] > before.ledger.owed[first] {
            expected.first = none
          } else {
            expected.second = none
          }
        }
      }

      if choice.pairs[core] != expected {
        var with_split = copy choice.pairs
        with_split[core] = expected
        expect choice.pairs[core] == pair
        expect fewest_to_run(before.rounds_left(ready, with_split), cores) > 0
      }
    }

    readings = borderline_readings(edit rng, choice.pairs)
    scheduler.observe(ready, readings)
    for reading in readings {
      partner = reading.partner else continue
      last_met[(scheduler.kinds[reading.task], scheduler.kinds[partner])] = round
    }
  }
}

// What the coming round would run if it took no sample.
fn Scheduler.unsampled_pairs(self, ready: [Bool]) -> List<Pair> {
  // With the same estimates, all just confirmed, there's nothing to sample.
  var informed = Scheduler { ..self, settings: Settings { ..@settings, take_turns: false } }
  kinds = List.filled_by(rates.unmeasured, kind => Kind(kind))
  for own in kinds {
    for partner in kinds {
      informed.rates.record(own, partner, @rates.beside(own, partner), @rounds_observed + 1)
    }
  }

  var pairs = informed.choose(ready).pairs
  expect pairs.all(pair => pair.purpose is not :sampling)
  var is_waiting = informed.keeper.waited.map(rounds => rounds > 0)
  if @settings.take_turns {
    @split_cores(@keeper.line(ready), edit pairs, edit is_waiting)
  }

  pairs
}

test "a round is charged what it would have made with no sample, less what it makes" (seed: Int) {
  var rng = random.new(seed)
  drawn = Frozen.of(pipeline.parse(pipeline_model.draw(edit rng).file))
  (tasks, cores, resample) = (drawn.jobs.size, rng.between(1, 3), rng.between(1, 6))
  promise = shortest_promise(tasks, cores) + [0, 1, 100][rng.below(3)]
  var scheduler =
    Scheduler(Settings { tasks, cores, promise, resample, take_turns: each(false, true) })
  var trial = Trial.for_pipeline(drawn, seed), truth = Machine.for_pipeline(drawn, seed), cost = 0
  while not trial.is_finished() {
    unsampled = scheduler.unsampled_pairs(truth.ready())
    pairs = trial.play(edit scheduler).pairs
    cost += unsampled.sum(pair => truth.true_progress(pair))
    cost -= pairs.sum(pair => truth.true_progress(pair))
    expect trial.score.sampling_cost == cost
    _ = truth.run(pairs)
  }
}
