// Tries pairings that the matching wouldn't choose, so that the table doesn't stay wrong.
import ./hardware { RoundNumber, Rounds }
import ./plan { Plan }
import ./rates { Kind, Rates, kind_count, unmeasured }

// Makes a swap that `stalest_swap` found, and marks the cores that it changes.
pub fn take_sample(edit plan: Plan, thread: Size, other: Size) {
  proved require plan.can_swap(thread, other)
  claim plan.is_reseating_of(old plan) and plan.favors_no_more_than(old plan)

  plan.reserve(thread, :sampling)
  if other < plan.threads() { plan.reserve(other, :sampling) }
  plan.swap_onto_reserved(thread, other)
}

// Finds a swap that brings together the two kinds that have gone longest without a reading. Kinds
// that have met in the last `resample` rounds don't qualify.
pub fn stalest_swap(
  plan: Plan,
  rates: Rates,
  round: RoundNumber,
  resample: Rounds,
) -> (Size, Size)? {
  claim if result is some((thread, other)) { plan.can_swap(thread, other) }

  census = Census(plan)
  var best: (Size, Size)? = none, seen_before = max(round - resample, 1)
  for own in census.kinds {
    for partner in census.kinds {
      seen = rates.last_seen(own, partner) else 0
      if seen >= seen_before or census.are_paired[own][partner] { continue }
      if census.swap_to_pair(plan, own, partner) is some(found) {
        (best, seen_before) = (found, seen)
      }
    }
  }

  best
}

// Of any three seats, at least one is off any given core.
const examples_per_kind = 3

type Census {
  kinds: List<Kind> = [],  // The measured kinds that have a seat that's free to move.
  examples: [[Size; examples_per_kind]; kind_count] = [[0; examples_per_kind]; kind_count],
  example_count: [u8; kind_count] = [0; kind_count],
  are_paired: [[Bool; kind_count]; kind_count] = [[false; kind_count]; kind_count],
}

fn Census.new(plan: Plan) -> Census {
  var census = Census {}
  for at, seat in plan.seats {
    if at < plan.threads() { census.are_paired[seat.kind][plan.partner_kind(at)] = true }
    count = census.example_count[seat.kind]
    if count == examples_per_kind or seat.kind >= unmeasured or plan.is_reserved(at) { continue }
    if count == 0 { census.kinds.push(seat.kind) }
    census.examples[seat.kind][count] = at
    census.example_count[seat.kind] += 1
  }

  census
}

fn Census.seats_of(self, kind: Kind) -> [Size] { @examples[kind][..@example_count[kind]] }

fn Census.swap_to_pair(self, plan: Plan, own: Kind, partner: Kind) -> (Size, Size)? {
  claim if result is some((thread, other)) { plan.can_swap(thread, other) }

  for anchor in @seats_of(own) {
    if anchor >= plan.threads() { continue }
    thread = plan.sibling(anchor)
    for other in @seats_of(partner) {
      if plan.can_swap(thread, other) { return (thread, other) }
    }
  }

  none
}
