// Makes up unfair slowdown, by the cheapest remedy first. Tasks that are owed the most get the
// threads. One that's behind by more than the tolerance also gets a gentle partner, and at twice
// the tolerance, a core to itself. If every ready task is behind, both count from the least behind.
import ./hardware { Count, Rounds, Task, full_speed }
import ./plan { Plan, Seat, empty_seat, seats_held }
import ./rates { Kind, Rates, kind_count }

fn is_far_behind(seat: Seat, tolerance: Rounds) -> Bool { seat.net_debt > tolerance * full_speed }

fn deserves_core(seat: Seat, tolerance: Rounds) -> Bool {
  seat.net_debt > 2 * tolerance * full_speed
}

// Seats the tasks that are due, and then as many of the others as there's room for. The threads are
// in order of what's owed, so any empty seats are beside the tasks that are owed the most.
pub fn line_up(
  cores: Count,
  tolerance: Rounds,
  take due: List<Seat>,
  take others: List<Seat>,
) -> Plan {
  proved require due.size <= 2 * cores and every seat in others { not seat.is_due }
  claim result.cores == cores and every purpose in result.purposes { purpose is :throughput }
  claim every task: Task {
    seats_held(result.seats, task) == seats_held(old due, task) + seats_held(old others, task)
  }

  claim every seat in result.seats {
    seat == empty_seat or (old due).has(seat) or (old others).has(seat)
  }

  // A task that's due is sure of one thread. For a second, it competes with the others by debt.
  var wanting_core = due.filter(seat => deserves_core(seat, tolerance))
  wanting_core.sort_by_int(seat => seat.net_debt)
  others.sort_by_int(seat => -seat.net_debt)
  var room = 2 * cores - due.size, admitted = 0
  while room > 0 and admitted < others.size {
    if wanting_core.last() is some(seat) and seat.net_debt >= others[admitted].net_debt {
      _ = wanting_core.pop()
      room -= 1
    } else {
      room -= if deserves_core(others[admitted], tolerance) { 2 } else { 1 }
      admitted += 1
    }
  }

  var seats = due
  seats.extend(others[..admitted])
  seats.sort_by_int(seat => -seat.net_debt)
  seats.grow_to(2 * cores, empty_seat)
  seats.extend(others[admitted..])
  Plan(cores, seats)
}

// Gives each task that's far behind, starting with the furthest, the partner that slows it least.
// The plan is fresh from `line_up`, so the partners come from the half that's owed less.
pub fn give_gentle_partners(edit plan: Plan, rates: Rates, tolerance: Rounds) {
  proved require every purpose in plan.purposes { purpose is :throughput }
  claim plan.is_reseating_of(old plan)
  claim every core in 0..plan.cores {
    not plan.is_for_fairness(core) or plan.first_seat(core).net_debt > tolerance * full_speed
  }

  var available = [0; kind_count]
  for seat in plan.seats[plan.cores..plan.threads()] { available[seat.kind] += 1 }

  // Each kind's search resumes where it stopped, so all the searches together take linear time.
  var search_end = [plan.threads(); kind_count]
  for core in 0..plan.cores {
    if not is_far_behind(plan.seats[core], tolerance) { break }
    thread = plan.sibling(core)
    plan.reserve(thread, :fairness)

    kind = gentlest(rates, plan.seats[core].kind, plan.seats[thread].kind, available)
    found = plan.seats[..min(search_end[kind], thread + 1)].find_last_where(
      seat => seat.kind == kind
    ) else panic("an available kind is on some thread")
    available[kind] -= 1
    search_end[kind] = found
    if plan.can_swap(thread, found) { plan.swap_onto_reserved(thread, found) }
  }
}

fn gentlest(rates: Rates, own: Kind, current: Kind, available: [Int; kind_count]) -> Kind {
  var best = current
  for kind, count in available {
    if count > 0 and rates.beside(own, Kind(kind)) > rates.beside(own, best) { best = Kind(kind) }
  }

  best
}
