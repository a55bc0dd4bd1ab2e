fn running(pairs: [Pair]) -> List<Task> {
  (pairs.filter_map(pair => pair.first) + pairs.filter_map(pair => pair.second)).sorted()
}

test "ready tasks take turns" (seed: Int) {
  var policy = Arbitrary(2, seed)
  ready = [true, true, false, true, true, true]
  expect running(policy.choose(ready).pairs) == [0, 1, 3, 4]
  expect running(policy.choose(ready).pairs) == [0, 1, 3, 5]
  expect running(policy.choose(ready).pairs) == [0, 1, 4, 5]
}

test "no core is shared while another is empty" (seed: Int) {
  var policy = Arbitrary(3, seed)
  expect policy.choose([true; 3]).pairs
    .all(pair => pair is Pair { first: some(_), second: none, .. })
}
