// The local paper's reporter holds no voucher, and so only gets the lift that's left over.
import ./balloons { Balloon, is_in_launch_order }
import ./dates { Day }
import ./flights { FlightLog, Outing }
import ./records { is_log_right, is_right }
import ./vouchers { Voucher }
import ./weather { Morning }

pub const reporter_weight = 70

// The basket that the reporter was in, on some weekend.
pub data Ride { day: Day, balloon: Balloon }

// The basket had a passenger, and room for the reporter once they were all seated.
pub spec fn had_room(outing: Outing, morning: Morning, book: [Voucher]) -> Bool {
  not outing.passengers.is_empty()
    and outing.weight_seated(book) + 70 <= outing.balloon.lift(morning.temperature)
}

spec fn none_had_room(outings: [Outing], morning: Morning, book: [Voucher]) -> Bool {
  every outing in outings { not had_room(outing, morning, book) }
}

// The ride was in the first basket that had room, and there's no ride only if none had.
pub spec fn is_first_with_room(ride: Ride?, logs: [FlightLog], book: [Voucher]) -> Bool {
  opaque
  taken = ride else return every log in logs { none_had_room(log.outings, log.morning, book) }
  any day, log in logs {
    any turn, outing in log.outings {
      taken == Ride { day: log.morning.day, balloon: outing.balloon }
        and had_room(outing, log.morning, book)
        and none_had_room(log.outings[..turn], log.morning, book)
        and every earlier in logs[..day] { none_had_room(earlier.outings, earlier.morning, book) }
    }
  }
}

pub spec fn overloads_no_basket(ride: Ride?, logs: [FlightLog], book: [Voucher]) -> Bool {
  opaque
  every log in logs {
    every outing in log.outings {
      is_aboard = ride == Ride { day: log.morning.day, balloon: outing.balloon }
      outing.weight_seated(book) + (if is_aboard { 70 } else { 0 })
        <= outing.balloon.lift(log.morning.temperature)
    }
  }
}

pub fn find_ride(logs: [FlightLog], book: [Voucher]) -> Ride? {
  claim is_first_with_room(result, logs, book)

  for log in logs {
    for outing in log.outings {
      spare = outing.balloon.lift(log.morning.temperature) - outing.passenger_weight(book)
      if outing.outcome is :flew and reporter_weight <= spare {
        return Ride { day: log.morning.day, balloon: outing.balloon }
      }
    }
  }

  none
}

// Whoever was seated last fitted the lift left by all the others.
proof fn passengers_fit(outing: Outing, morning: Morning, book: [Voucher]) {
  require is_right(outing, morning, book)
  require outing.outcome is :flew or outing.passengers.is_empty()
  claim outing.weight_seated(book) <= outing.balloon.lift(morning.temperature)

  seated = outing.passengers
  if seated.size > 0 {
    last = seated[seated.size - 1]
    prove seated.has(last) and last < book.size
  }
}

// A day and a balloon name just one basket, so the reporter is in no other.
pub proof fn everyone_fits(
  ride: Ride?,
  logs: [FlightLog],
  book: [Voucher],
  herd: [Balloon],
  pilots: Int,
) {
  require logs.size == 2 and logs[0].morning.day != logs[1].morning.day
  require is_in_launch_order(herd)
  require every log in logs {
    is_log_right(log, book) and log.flew_all_it_could(herd, pilots)
  }

  require ride is none or is_first_with_room(ride, logs, book)
  claim overloads_no_basket(ride, logs, book)

  prove every log in logs {
    every outing in log.outings {
      outing.weight_seated(book) <= outing.balloon.lift(log.morning.temperature)
    }
  } by {
    passengers_fit(outing, log.morning, book)
  }
}
