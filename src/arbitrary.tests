import ./promise { shortest_promise }

fn running(pairs: [Pair]) -> List<Task> {
  (pairs.filter_map(pair => pair.first) + pairs.filter_map(pair => pair.second)).sorted()
}

test "ready tasks take turns" (seed: Int) {
  var policy = Arbitrary(6, 2, each(2, 4, 100), seed), turns_had = [0; 6]
  ready = [true, true, false, true, true, true]
  for round in 1..=20 {
    for task in running(policy.choose(ready).pairs) { turns_had[task] += 1 }
    for task in [0, 1, 3, 4, 5] {
      expect 4 * round / 5 <= turns_had[task] <= (4 * round).ceil_div(5)
    }
  }

  expect turns_had == [16, 16, 0, 16, 16, 16]
}

test "no core is shared while another is empty" (seed: Int) {
  var policy = Arbitrary(3, 3, 2, seed)
  expect policy.choose([true; 3]).pairs
    .all(pair => pair is Pair { first: some(_), second: none, .. })
}

test "the baseline wastes no thread or core, and keeps any promise, even the shortest" (seed: Int) {
  var rng = random.new(seed)
  (tasks, cores) = (rng.between(1, 100), rng.between(1, each(3, 40)))
  promise = shortest_promise(tasks, cores) + each(0, 1, 5)
  block_chance = each(0.0, 0.1)
  var policy = Arbitrary(tasks, cores, promise, seed), last_served = List.filled(tasks, 0)
  for round in 1..=30 {
    ready = List.filled_by(tasks, _ => not rng.chance(block_chance))
    ready_count = ready.count(is_ready => is_ready)
    pairs = policy.choose(ready).pairs
    ran = running(pairs)
    expect ran.size == min(ready_count, 2 * cores)
    expect pairs.count(pair => running([pair]).size > 0) == min(ready_count, cores)
    for task, is_ready in ready {
      threads = ran.count(other => other == task)
      expect threads <= Int(is_ready)
      if threads == 1 or not is_ready { last_served[task] = round }
      expect round - last_served[task] < promise
    }
  }
}

test "the baseline favors no partner" {
  var policy = Arbitrary(6, 3, 2, 1), met = Map<List<Task>, Int>()
  for _ in 0..1000 {
    for pair in policy.choose([true; 6]).pairs { met.increment(running([pair])) }
  }

  // Each of the 15 pairs is expected 200 times.
  expect met.size == 15 and met.values().all(count => 160 < count < 240)
}

test "the baseline favors no partner, however many tasks have to wait" {
  cores = each(1..=4)
  tasks = cores + each(1..=10)
  (possible, shared_cores) = (tasks * (tasks - 1) / 2, min(tasks - cores, cores))
  promise = 2 * shortest_promise(tasks, cores)
  var policy = Arbitrary(tasks, cores, promise, 1), met = Map<List<Task>, Int>()
  for _ in 0..500 * possible / shared_cores {
    for pair in policy.choose(List.filled(tasks, true)).pairs {
      partners = running([pair])
      if partners.size == 2 { met.increment(partners) }
    }
  }

  expect met.size == possible and met.values().all(count => 400 < count < 600)
}
