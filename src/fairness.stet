// Makes up unfair slowdown, by giving the threads to the tasks that are owed the most.
import ./hardware { Count }
import ./plan { Plan, Seat, empty_seat }

// Seats the tasks that are due, and then as many of the others as there's room for. The threads are
// in order of what's owed, so any empty seats are beside the tasks that are owed the most.
pub fn line_up(cores: Count, take due: List<Seat>, take others: List<Seat>) -> Plan {
  proved require due.size <= 2 * cores and every seat in others { not seat.is_due }
  claim result.cores == cores
  claim every seat: Seat {
    seat == empty_seat
      or result.seats.count_of(seat) == (old due).count_of(seat) + (old others).count_of(seat)
  }

  others.sort_by_int(seat => -seat.owed)
  admitted = min(others.size, 2 * cores - due.size)

  var seats = due
  seats.extend(others[..admitted])
  seats.sort_by_int(seat => -seat.owed)
  seats.grow_to(2 * cores, empty_seat)
  seats.extend(others[admitted..])
  Plan(cores, seats)
}
