// Raises a plan's estimated total by bringing in better partners from among the waiting tasks.
import ./hardware { Rounds }
import ./plan { Plan }
import ./rates { Rates, kind_count }

// Offers each thread to the bench once, starting with the last, whose task was owed the least.
//
// Debt acts as a price. A bad partner is passed over at first, but it's owed more in each round
// that it waits, until no gain is worth keeping it out.
pub fn bring_in_partners(edit plan: Plan, rates: Rates, tolerance: Rounds) {
  claim plan.is_reseating_of(old plan) and plan.favors_no_more_than(old plan)
  claim plan == old plan or plan.total(rates) > (old plan).total(rates)

  var lines = Lines(plan)
  for thread in reverse 0..plan.threads() {
    if plan.is_reserved(thread) { continue }
    line = best_line(plan, rates, tolerance, thread, lines.heads) else continue
    plan.swap_for_throughput(rates, thread, lines.heads[line])
    lines.drop_head(line)
  }
}

fn best_line(plan: Plan, rates: Rates, tolerance: Rounds, thread: Size, heads: [Size]) -> Size? {
  claim if result is some(line) {
    line < heads.size
      and plan.can_swap(thread, heads[line])
      and plan.gain(rates, thread, heads[line]) > 0
  }

  var best: Size? = none, best_worth = 0
  for line, other in heads {
    gain = plan.gain(rates, thread, other)

    // A gain of one task's full speed is worth passing over a task that's owed a tolerance more.
    worth = gain * tolerance - (plan.seats[thread].net_debt - plan.seats[other].net_debt)
    if gain > 0 and worth > best_worth and plan.can_swap(thread, other) {
      (best, best_worth) = (line, worth)
    }
  }

  best
}

// A linked list of the bench's seats for each kind, starting with the most owed.
type Lines { heads: List<Size>, next: List<u32?> }

fn Lines.new(plan: Plan) -> Lines {
  var first: [u32?; kind_count] = [none; kind_count]
  var next: List<u32?> = List.filled(plan.seats.size, none)
  for at in reverse plan.threads()..plan.seats.size {
    next[at] = replace(edit first[plan.seats[at].kind], u32(at))
  }

  Lines { heads: first.filter_map(head => head.map(at => Size(at))), next }
}

fn Lines.drop_head(edit self, line: Size) {
  if @next[@heads[line]] is some(at) { @heads[line] = at } else { _ = @heads.swap_remove(line) }
}
