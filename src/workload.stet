// The programs of a sequencing pipeline, and how they get in each other's way on a core.
import ./hardware { Percent, Progress, Task, full_speed }

// How much a task would use, if it ran alone, of each thing that a core's threads share.
pub data Demand { scalar: Percent, vector: Percent, memory: Percent, cache: Percent }

// These tables are private, since the limits in package.stet can only hide functions.
table Phase     | scalar: Percent | vector: Percent | memory: Percent | cache: Percent {
  scale_signal  | 60              | 38              | 12              | 15
  run_network   | 20              | 88              | 12              | 25
  find_seeds    | 12              | 8               | 88              | 45
  extend_seeds  | 35              | 86              | 10              | 15
  sort_block    | 65              | 8               | 38              | 45
  merge_blocks  | 20              | 10              | 85              | 20
  build_graph   | 25              | 8               | 63              | 60
  score_alleles | 25              | 90              | 10              | 10
  find_matches  | 85              | 10              | 14              | 35
  write_codes   | 92              | 8               | 8               | 10
  hash_kmers    | 75              | 63              | 63              | 85
  count_kmers   | 55              | 38              | 88              | 92
}

// A program alternates between two phases. kmers is a bad partner for everyone in both of its.
table Program | opening: Phase | closing: Phase {
  basecall    | :scale_signal  | :run_network
  align       | :find_seeds    | :extend_seeds
  sort        | :sort_block    | :merge_blocks
  variants    | :build_graph   | :score_alleles
  compress    | :find_matches  | :write_codes
  index       | :merge_blocks  | :find_seeds
  kmers       | :hash_kmers    | :count_kmers
}

fn program_of(task: Task) -> Program { Program.all[Int(task) % Program.all.size] }

pub fn name_of(task: Task) -> Text { "{program_of(task).name}-{task}" }

pub fn typical_demand(task: Task, phases_begun: Int) -> Demand {
  program = program_of(task)
  typical(if phases_begun % 2 == 0 { program.opening } else { program.closing })
}

// The phases that a pipeline's file can use without defining them.
pub fn built_in_phases() -> Map<Text, Demand> {
  Map.of(Phase.all, phase => (Text(phase.name), typical(phase)))
}

fn typical(phase: Phase) -> Demand {
  Demand { scalar: phase.scalar, vector: phase.vector, memory: phase.memory, cache: phase.cache }
}

// Returns a task's mean progress in a round beside this partner.
pub fn speed_beside(own: Demand, partner: Demand) -> Progress {
  // Times are in ten-thousandths of the time that the work takes alone. A task waits for a unit as
  // often as both want it, and fetches its data again if the two don't fit in the cache together.
  alone = 10_000
  front_end = 500
  units = own.scalar * partner.scalar + own.vector * partner.vector * 5 / 4
  memory = own.memory * partner.memory * 5 / 4
  evictions = own.cache * max(own.cache + partner.cache - 100, 0)
  full_speed * alone / (alone + front_end + units + memory + evictions)
}
