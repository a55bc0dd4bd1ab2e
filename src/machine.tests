import sim
import tasks

fn Machine.mix(self) -> edit Mix {
  if edit @load is :mix(mix) { mix } else { panic("this machine runs a pipeline") }
}

test "a task that has a core to itself runs at full speed" (seed: Int) {
  var machine = Machine(1, 50, seed)
  readings = machine.run([Pair { first: none, second: 0 }, Pair { first: none, second: none }])
  expect readings is [Reading { task: 0, partner: none, progress: 1000, .. }]
}

test "counters are close to the hidden demands" (seed: Int) {
  var machine = Machine(2, 50, seed)
  demands = machine.mix().workers.map(worker => worker.demand)
  readings = machine.run([Pair { first: 0, second: 1 }])
  expect readings
    is [Reading { task: 0, partner: some(1), .. }, Reading { task: 1, partner: some(0), .. }]
  for task, reading in readings {
    expect (reading.memory - demands[task].memory).abs() <= 3
    expect (reading.vector - demands[task].vector).abs() <= 3
    expect (reading.progress - workload.speed_beside(demands[task], demands[1 - task])).abs() <= 40
  }
}

test "a pair's true progress is the mean of what it makes" {
  (first, second) = (u32(each(0..7)), u32(each(7..14)))
  pair = each(Pair { first, second }, Pair { first, second: none }, Pair { first: none, second })
  var machine = Machine(14, 1_000_000, 1), made = 0
  for _ in 0..400 { made += machine.run([pair]).sum(reading => reading.progress) }
  expect (made / 400 - machine.true_progress(pair)).abs() <= 5
}

test "a phase has the work that was asked for on average, however slowly it's done" {
  (phase_rounds, is_shared) = (each(4, 10), each(false, true))
  var machine = Machine(2, phase_rounds, 1), made = 0
  last_phase = machine.mix().workers[0].phases_begun + 1000
  while machine.mix().workers[0].phases_begun < last_phase {
    for reading in machine.run([first_task_pair(machine, is_shared)]) {
      if reading.task == 0 { made += reading.progress }
    }
  }

  expected = 1000 * phase_rounds * full_speed
  expect (made - expected).abs() < expected / 25
}

// Task 0, alone or beside task 1, as far as they're ready.
fn first_task_pair(machine: Machine, is_shared: Bool) -> Pair {
  ready = machine.ready()
  first: Task? = if ready[0] { 0 } else { none }
  second: Task? = if ready[1] and is_shared { 1 } else { none }
  Pair { first, second }
}

// Runs task 0 whenever it's ready. Returns its first 12 demands, and how many rounds it was
// blocked.
fn life_of_first_task(seed: Int, is_shared: Bool) -> (List<Demand>, Int) {
  var machine = Machine(2, 6, seed), demands = List<Demand>(), blocked = 0
  while demands.size < 12 {
    if demands.last() != machine.mix().workers[0].demand {
      demands.push(machine.mix().workers[0].demand)
    }

    blocked += Int(not machine.ready()[0])
    _ = machine.run([first_task_pair(machine, is_shared)])
  }

  (demands, blocked)
}

test "a task has the same phases and waits for input, however it's paired" (seed: Int) {
  alone = life_of_first_task(seed, false)
  expect alone == life_of_first_task(seed, true)
  expect alone.1 >= 2
}

test "the machine refuses a task that's on two threads, or isn't ready" {
  sim.allow_panics(1)
  pair = each(Pair { first: 0, second: 0 }, Pair { first: 0, second: 1 })
  expect tasks.isolated(() => {
    var machine = Machine(2, 50, 1)
    machine.mix().workers[1].ready_at = 1
    machine.run([pair]).size
  }) fails tasks.StopReport { .. }
}

test "a pipeline's demands are exact, and its noise is the mix's" (seed: Int) {
  file = "phase p 80 5 30 70\ntask a p:100\ntask b find_seeds:100"
  var machine = Machine.for_pipeline(Frozen.of(pipeline.parse(file)), seed)
  pair = Pair { first: 0, second: 1 }
  expect machine.true_progress(pair) == 630 + 645

  readings = List.filled_by(50, _ => machine.run([pair])[0])
  expect readings.all(reading => 604 <= reading.progress <= 655 and 27 <= reading.memory <= 33)
  expect readings.any(reading => reading.progress != 630 and reading.memory != 30)
}
