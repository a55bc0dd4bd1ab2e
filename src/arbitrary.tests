import ./turns

fn running(pairs: [Pair]) -> List<Task> {
  (pairs.filter_map(pair => pair.first) + pairs.filter_map(pair => pair.second)).sorted()
}

test "ready tasks take turns" (seed: Int) {
  var policy = Arbitrary(2, seed)
  ready = [true, true, false, true, true, true]
  expect running(policy.choose(ready).pairs) == [0, 1, 3, 4]
  expect running(policy.choose(ready).pairs) == [0, 1, 3, 5]
  expect running(policy.choose(ready).pairs) == [0, 1, 4, 5]
}

test "no core is shared while another is empty" (seed: Int) {
  var policy = Arbitrary(3, seed)
  expect policy.choose([true; 3]).pairs
    .all(pair => pair is Pair { first: some(_), second: none, .. })
}

test "the baseline wastes no thread or core, and keeps even the shortest promise" (seed: Int) {
  var rng = random.new(seed)
  (tasks, cores) = (rng.between(1, 100), rng.between(1, 40))
  var policy = Arbitrary(cores, seed), last_served = List.filled(tasks, 0)
  for round in 1..=30 {
    ready = List.filled_by(tasks, _ => not rng.chance(0.1))
    ready_count = ready.count(is_ready => is_ready)
    pairs = policy.choose(ready).pairs
    ran = running(pairs)
    expect ran.size == min(ready_count, 2 * cores)
    expect pairs.count(pair => running([pair]).size > 0) == min(ready_count, cores)
    for task, is_ready in ready {
      threads = ran.count(other => other == task)
      expect threads <= Int(is_ready)
      if threads == 1 or not is_ready { last_served[task] = round }
      expect round - last_served[task] < turns.shortest_promise(tasks, cores)
    }
  }
}

test "the baseline favors no partner" {
  var policy = Arbitrary(3, 1), met = Map<List<Task>, Int>()
  for _ in 0..1000 {
    for pair in policy.choose([true; 6]).pairs { met.increment(running([pair])) }
  }

  // Each of the 15 pairs is expected 200 times.
  expect met.size == 15 and met.values().all(count => 160 < count < 240)
}

test "the baseline favors no partner, however many tasks have to wait" {
  cores = each(1..=4)
  tasks = cores + each(1..=10)
  (possible, shared_cores) = (tasks * (tasks - 1) / 2, min(tasks - cores, cores))
  var policy = Arbitrary(cores, 1), met = Map<List<Task>, Int>()
  for _ in 0..500 * possible / shared_cores {
    for pair in policy.choose(List.filled(tasks, true)).pairs {
      partners = running([pair])
      if partners.size == 2 { met.increment(partners) }
    }
  }

  expect met.size == possible and met.values().all(count => 400 < count < 600)
}
