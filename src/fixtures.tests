// Readings, tables and plans for the tests of several modules.
import random
import ./hardware { Count, Pair, Progress, Reading, Task }
import ./plan { Plan, Seat, empty_seat }
import ./rates { Kind, Rates, unmeasured }

pub const calculating: Kind = 3
pub const memory_bound: Kind = 12
pub const bully: Kind = 13

// A reading in which only the task and its progress matter.
pub fn made(task: Task, progress: Progress) -> Reading {
  Reading { task, partner: none, progress, memory: 0, vector: 0 }
}

// Makes up a reading for each task in these pairs. `read_counters` is given the task and its
// partner.
pub fn readings_for(pairs: [Pair], read_counters: fn(Task, Task?) -> Reading) -> List<Reading> {
  var readings = List<Reading>()
  for pair in pairs {
    if pair.first is some(task) { readings.push(read_counters(task, pair.second)) }
    if pair.second is some(task) { readings.push(read_counters(task, pair.first)) }
  }

  readings
}

// Opposites go well together, and the bully goes well with nobody.
pub fn known_rates() -> Rates {
  var known = Rates()
  rows = [(calculating, [450, 800, 600]), (memory_bound, [850, 450, 300]), (bully, [550, 400, 250])]
  for (own, row) in rows {
    for at, partner in [calculating, memory_bound, bully] { known.record(own, partner, row[at], 1) }
  }

  known
}

pub fn random_rates(edit rng: random.Rng) -> Rates {
  var drawn = Rates()
  for own in 0..unmeasured {
    for partner in 0..unmeasured { drawn.record(u8(own), u8(partner), 100 * rng.below(11), 1) }
  }

  drawn
}

// Seat n has task n.
pub fn seats_of(kinds: [Kind]) -> List<Seat> {
  List.filled_by(kinds.size, at => Seat { task: u32(at), kind: kinds[at] })
}

pub fn random_plan(edit rng: random.Rng) -> Plan {
  cores: Count = rng.between(1, 24)
  kinds = rng.between(1, unmeasured + 1)
  var seats = seats_of(List.filled_by(2 * cores + rng.below(10), _ => u8(rng.below(kinds))))
  for edit seat in seats[..2 * cores] {
    if rng.chance(0.1) { seat = empty_seat } else { seat.is_due = rng.chance(0.3) }
  }

  Plan(cores, seats)
}

// Adds up each thread's estimate, in the slow and obvious way.
pub fn plain_total(seats: [Seat], cores: Count, estimates: Rates) -> Int {
  threads = seats[..2 * cores]
  var total = 0
  for at, partner in threads.reversed() {
    total += estimates.beside(threads[at].kind, partner.kind)
  }

  total
}

// How many of the ready tasks any scheduler has to run now, given how many more rounds each has.
pub fn fewest_to_run(rounds_left: [Int], cores: Count) -> Int {
  var fewest = 0
  for rounds in rounds_left {
    fewest = max(fewest, rounds_left.count(left => left <= rounds) - rounds * 2 * cores)
  }

  fewest
}
