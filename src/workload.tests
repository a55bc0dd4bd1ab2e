fn together(a: Phase, b: Phase) -> Int {
  speed_beside(typical(a), typical(b)) + speed_beside(typical(b), typical(a))
}

expect name_of(0) == "basecall-0"
expect name_of(8) == "align-8"

test "a task alternates between its program's phases" {
  expect List.filled_by(3, begun => typical_demand(8, begun))
    == [typical(:find_seeds), typical(:extend_seeds), typical(:find_seeds)]
}

test "calculating goes well with waiting for memory, and neither goes well with itself" {
  expect together(:run_network, :find_seeds) > 1500
  expect together(:run_network, :run_network) < 1000
  expect together(:find_seeds, :find_seeds) < 1000
}

test "kmers is a bad partner for everyone" {
  expect together(each(Program.kmers.opening, Program.kmers.closing), each(Phase.all)) < 1200
}

test "a partner always slows a task, and never stops it" (own: Demand, partner: Demand) {
  expect 180 <= speed_beside(own, partner) <= 952
}
