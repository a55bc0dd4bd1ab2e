// The baseline: ready tasks take turns, and are paired at random.
import random
import ./hardware { Choice, Count, Pair, Policy, Reading, Task }

pub type Arbitrary { pub readonly cores: Count, rng: random.Rng, next_task: Size = 0 }

pub fn Arbitrary.new(cores: Count, seed: Int) -> Arbitrary {
  Arbitrary { cores, rng: random.stream(seed, -2) }  // The machine has the streams from -1 up.
}

pub Arbitrary is Policy {
  fn choose(edit self, ready: [Bool]) -> Choice {
    claim result.pairs.size == @cores and @cores == old @cores

    var chosen = List<Task>()
    for _ in 0..ready.size {
      if chosen.size == 2 * @cores { break }
      if ready[@next_task] { chosen.push(u32(@next_task)) }
      @next_task = (@next_task + 1) % ready.size
    }

    // Every core gets one task before any gets two, as it would from an ordinary scheduler.
    @rng.shuffle(edit chosen)
    pairs = List.filled_by(@cores, core => Pair {
      first: chosen.get(core),
      second: chosen.get(@cores + core),
    })

    Choice { pairs }
  }

  fn observe(edit self, _ready: [Bool], _readings: [Reading]) {}
}
