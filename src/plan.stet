// One round's seating. After it's made, a task can move only by swapping seats.
import ./hardware { Count, Pair, Purpose, Task, threads_given }
import ./rates { Kind, Rates, idle, max_together }

pub data Seat {
  task: Task?,
  kind: Kind,
  is_due: Bool = false,  // It has to run in this round, to keep the promise.
  net_debt: Int = 0,     // What it's owed, less what every ready task is owed.
}

pub const empty_seat = Seat { task: none, kind: idle }

pub spec fn seats_held(seats: [Seat], task: Task) -> Int { seats.count(seat => seat.task == task) }

// The first 2 * cores seats are the threads, and the rest are the bench, where ready tasks wait.
// The threads are folded in half, so core 0 has the first and the last of them.
pub type Plan {
  pub readonly cores: Count,
  pub readonly seats: List<Seat>,
  pub readonly purposes: List<Purpose>,
}
  claim @seats.size >= 2 * @cores and @purposes.size == @cores
  claim every at in 2 * @cores..@seats.size { not @seats[at].is_due }

pub fn Plan.new(cores: Count, take seats: List<Seat>) -> Plan {
  proved require seats.size >= 2 * cores
  proved require every at in 2 * cores..seats.size { not seats[at].is_due }

  Plan { cores, seats, purposes: List.filled(cores, Purpose.throughput) }
}

pub fn Plan.threads(self) -> Size { 2 * @cores }

// Returns the other thread of the same core.
pub fn Plan.sibling(self, thread: Size) -> Size {
  require thread < @threads()

  @threads() - 1 - thread
}

pub fn Plan.core_of(self, thread: Size) -> Size { min(thread, @sibling(thread)) }

fn Plan.is_first_thread(self, at: Size) -> Bool { at < @cores }

pub spec fn Plan.first_seat(self, core: Int) -> Seat { @seats.get(core) else empty_seat }

pub fn Plan.partner_kind(self, thread: Size) -> Kind { @seats[@sibling(thread)].kind }

pub fn Plan.pair(self, core: Size) -> Pair {
  Pair { first: @seats[core].task, second: @seats[@sibling(core)].task, purpose: @purposes[core] }
}

pub fn Plan.pairs(self) -> List<Pair> {
  claim result.size == @cores and every core, pair in result { pair == @pair(core) }
  claim every task: Task {
    threads_given(result, task) == seats_held(@seats[..@threads()], task)
  }

  var pairs = List<Pair>()
  pairs.reserve(@cores)
  for core in 0..@cores {
    invariant every task: Task {
      threads_given(pairs, task)
        == seats_held(@seats[..core], task)
          + seats_held(@seats[@threads() - core..@threads()], task)
    }

    pairs.push(@pair(core))
  }

  pairs
}

// Says, for each of `task_count` tasks, whether it's left waiting.
pub fn Plan.on_bench(self, task_count: Size) -> List<Bool> {
  claim result.size == task_count
  claim every task: Task {
    task >= task_count or result[task] == (seats_held(@seats[@threads()..], task) > 0)
  }

  var is_waiting = List.filled(task_count, false)
  bench = @seats[@threads()..]
  for seat in bench {
    if seat.task is some(task) { is_waiting[task] = true }
  }

  is_waiting
}

// The estimated progress of all the cores together.
pub spec fn Plan.total(self, rates: Rates) -> Int { total_below(@seats, @cores, rates, @cores) }

spec fn total_below(seats: [Seat], cores: Int, rates: Rates, end: Int) -> Int {
  claim result <= max(end, 0) * max_together

  if not (0 < end <= cores and 2 * cores <= seats.size) { return 0 }
  total_below(seats, cores, rates, end - 1)
    + rates.together(seats[end - 1].kind, seats[2 * cores - end].kind)
}

// The same total, of pairs as the machine gets them. `kinds` has each task's kind.
pub spec fn estimate(pairs: [Pair], kinds: [Kind], rates: Rates) -> Int {
  pairs.sum(pair => {
    (first, second) = (kind_on(pair.first, kinds), kind_on(pair.second, kinds))
    rates.beside(first, second) + rates.beside(second, first)
  })
}

spec fn kind_on(thread: Task?, kinds: [Kind]) -> Kind {
  task = thread else return idle
  kinds.get(task) else idle
}

pub spec fn have_kinds(seats: [Seat], kinds: [Kind]) -> Bool {
  every seat in seats { seat.kind == kind_on(seat.task, kinds) }
}

pub proof fn total_is_estimate(plan: Plan, pairs: [Pair], kinds: [Kind], rates: Rates) {
  require have_kinds(plan.seats, kinds)
  require pairs.size <= plan.cores and every core, pair in pairs { pair == plan.pair(core) }
  claim estimate(pairs, kinds, rates) == total_below(plan.seats, plan.cores, rates, pairs.size)

  if pairs.size > 0 {
    total_is_estimate(plan, pairs[..pairs.size - 1], kinds, rates)
  }
}

// Says whether a thread may swap with another seat, which is on another core or on the bench.
pub fn Plan.can_swap(self, thread: Size, other: Size) -> Bool {
  thread < @threads()
    and other < @seats.size
    and other != thread
    and other != @sibling(thread)
    and (other < @threads() or not @seats[thread].is_due)
    and not @holds_favored_task(thread)
    and not @holds_favored_task(other)
}

// A core is marked for fairness for the sake of the task on its first thread, which stays there.
fn Plan.holds_favored_task(self, at: Size) -> Bool {
  @is_first_thread(at) and @is_for_fairness(@core_of(at))
}

pub fn Plan.is_for_fairness(self, core: Size) -> Bool { @purposes[core] is :fairness }

pub spec fn Plan.favors_no_more_than(self, before: Plan) -> Bool {
  @cores == before.cores and every core in 0..@cores {
    not @is_for_fairness(core)
      or (before.is_for_fairness(core) and @first_seat(core) == before.first_seat(core))
  }
}

// Returns how much a swap would add to the estimated total.
pub inline fn Plan.gain(self, rates: Rates, thread: Size, other: Size) -> Int {
  here = @gain_on(rates, thread, @seats[other].kind)
  if other < @threads() { here + @gain_on(rates, other, @seats[thread].kind) } else { here }
}

inline fn Plan.gain_on(self, rates: Rates, thread: Size, newcomer: Kind) -> Int {
  partner = @partner_kind(thread)
  rates.together(newcomer, partner) - rates.together(@seats[thread].kind, partner)
}

pub fn Plan.swap_for_throughput(edit self, rates: Rates, thread: Size, other: Size) {
  proved require @can_swap(thread, other) and @gain(rates, thread, other) > 0
  claim @total(rates) > (old self).total(rates)
  claim @is_reseating_of(old self) and @favors_no_more_than(old self)

  spec before = self
  @seats.swap(thread, other)
  proof swap_changes_two_cores(before, @seats, rates, thread, other, @cores)
}

// Sets this thread's core aside for something other than throughput.
pub fn Plan.reserve(edit self, thread: Size, purpose: Purpose) {
  @purposes[@core_of(thread)] = purpose
}

pub fn Plan.is_reserved(self, at: Size) -> Bool {
  at < @threads() and @purposes[@core_of(at)] is not :throughput
}

// This swap may lower the estimated total, so the core has to say what it's for.
pub fn Plan.swap_onto_reserved(edit self, thread: Size, other: Size) {
  proved require @can_swap(thread, other) and @is_reserved(thread)
  claim @is_reseating_of(old self) and @favors_no_more_than(old self)

  @seats.swap(thread, other)
}

pub spec fn Plan.is_reseating_of(self, before: Plan) -> Bool {
  @cores == before.cores and is_permutation(@seats, before.seats)
}

proof fn swap_changes_two_cores(
  plan: Plan,
  swapped: [Seat],
  rates: Rates,
  thread: Size,
  other: Size,
  end: Int,
) {
  require plan.can_swap(thread, other), 0 <= end <= plan.cores
  require swapped
    == plan.seats.with_item_at(thread, plan.seats[other]).with_item_at(other, plan.seats[thread])
  claim total_below(swapped, plan.cores, rates, end)
      - total_below(plan.seats, plan.cores, rates, end)
    == gain_below(plan, rates, thread, plan.seats[other].kind, end)
      + gain_below(plan, rates, other, plan.seats[thread].kind, end)

  if end > 0 {
    swap_changes_two_cores(plan, swapped, rates, thread, other, end - 1)
  }
}

// What a newcomer in this seat adds to the cores below `end`.
spec fn gain_below(plan: Plan, rates: Rates, at: Size, newcomer: Kind, end: Int) -> Int {
  is_below = at < plan.threads() and min(at, plan.sibling(at)) < end
  if is_below { plan.gain_on(rates, at, newcomer) } else { 0 }
}
