// Raises a plan's estimated total by swapping partners.
import ./plan { Plan }
import ./rates { Rates, kind_count, max_together }

// Swaps partners between unreserved cores until no such swap would raise the estimated total.
//
// No two settled cores can gain from a swap. Each unsettled core either joins them, or swaps with
// one and unsettles it. Cores with the same two kinds are interchangeable, so only one of each
// group is tried, and the work for a core doesn't grow with the number of cores.
pub fn swap_between_cores(edit plan: Plan, rates: Rates) {
  claim terminates
  claim plan.is_reseating_of(old plan) and plan.favors_no_more_than(old plan)
  claim plan == old plan or plan.total(rates) > (old plan).total(rates)

  var unsettled = List.filled_by(plan.cores, core => core), settled = Settled(plan.cores)
  unsettled.retain(core => not plan.is_reserved(core))
  while unsettled.pop() is some(core) {
    decreases (plan.cores * max_together - plan.total(rates), unsettled.size)

    if best_swap(plan, rates, core, settled.leaders) is some(other) {
      other_core = plan.core_of(other)
      settled.remove_leader(group_of(plan, other_core))
      plan.swap_for_throughput(rates, core, other)
      unsettled.extend([core, other_core])
    } else {
      settled.add(group_of(plan, core), core)
    }
  }
}

// Returns the thread that this core's first thread gains most by swapping with.
fn best_swap(plan: Plan, rates: Rates, core: Size, leaders: [Leader]) -> Size? {
  claim if result is some(other) {
    plan.can_swap(core, other) and plan.gain(rates, core, other) > 0
  }

  var best: Size? = none, best_gain = 0
  for leader in leaders {
    for other in [leader.core, plan.sibling(leader.core)] {
      gain = plan.gain(rates, core, other)
      if gain > best_gain and plan.can_swap(core, other) { (best, best_gain) = (other, gain) }
    }
  }

  best
}

const group_count = kind_count * kind_count

type Group = Int where 0 <= it < group_count

fn group_of(plan: Plan, core: Size) -> Group {
  (a, b) = (plan.seats[core].kind, plan.partner_kind(core))
  Int(min(a, b)) * kind_count + max(a, b)
}

// The core that was added to a group last.
type Leader { group: Group, core: Size }

// A linked stack of cores for each group.
type Settled {
  leaders: List<Leader> = [],
  leader_at: [u16?; group_count] = [none; group_count],
  below: List<u32?>,
}

fn Settled.new(cores: Size) -> Settled { Settled { below: List.filled(cores, none) } }

fn Settled.add(edit self, group: Group, core: Size) {
  if @leader_at[group] is some(at) {
    @below[core] = u32(replace(edit @leaders[at].core, core))
  } else {
    @below[core] = none
    @leader_at[group] = u16(@leaders.size)
    @leaders.push(Leader { group, core })
  }
}

fn Settled.remove_leader(edit self, group: Group) {
  at = @leader_at[group] else panic("a settled core's group has a leader")
  if @below[@leaders[at].core] is some(next) {
    @leaders[at].core = next
  } else {
    _ = @leaders.swap_remove(at)
    @leader_at[group] = none
    if @leaders.get(at) is some(moved) { @leader_at[moved.group] = at }
  }
}
