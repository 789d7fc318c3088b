// What a flight log has to say about the voucher book, however much later the two are compared.
// None of this is run. It's the words of Game's claims, and the lemmas that carry them forward.
import ./balloons { Balloon, Launch }
import ./dates { opening_week }
import ./flights { FlightLog, Outing }
import ./ledger { keeps_its_word }
import ./reports { Report }
import ./seating { weight_ahead }
import ./vouchers { Voucher }
import ./weather { Morning }

// Time is counted in turns. A week has one for each balloon on Saturday, the same on Sunday, and a
// last one for its sales and refunds, and for the moves that come before the next weekend.
const turns_per_morning = Balloon.all.size
const turns_per_week = 2 * turns_per_morning + 1

pub spec fn first_turn(morning: Morning) -> Int {
  morning.week * turns_per_week + Int(morning.day) * turns_per_morning
}

pub spec fn turn_after(morning: Morning) -> Int { first_turn(morning) + turns_per_morning }

pub spec fn turn_of(morning: Morning, balloon: Balloon) -> Int {
  first_turn(morning) + Int(balloon)
}

pub spec fn last_turn(week: Int) -> Int { (week + 1) * turns_per_week - 1 }

// The voucher hadn't been flown or refunded when this turn came.
spec fn was_waiting_at(voucher: Voucher, turn: Int) -> Bool {
  match voucher.status {
    :waiting => true
    :flown(launch) => turn_of(launch.morning, launch.balloon) >= turn
    :expired(week) => last_turn(week) >= turn
    :bought_back(week) => last_turn(week - 1) >= turn
  }
}

pub spec fn flew_in(voucher: Voucher, morning: Morning, balloon: Balloon) -> Bool {
  voucher.status is :flown(launch) and launch.morning == morning and launch.balloon == balloon
}

// The outing lists exactly the vouchers that are marked as flown in it, once each.
pub spec fn lists_its_passengers(outing: Outing, morning: Morning, book: [Voucher]) -> Bool {
  seated = outing.passengers
  (every place in seated { place < book.size })
    and (every i in 1..seated.size { seated[i - 1] < seated[i] })
    and every place in 0..book.size {
      seated.has(place) == flew_in(book[place], morning, outing.balloon)
    }
}

// Its seats went to exactly those who were still waiting, could come, and fitted the lift left by
// those ahead of them.
pub spec fn was_seated_fairly(outing: Outing, morning: Morning, book: [Voucher]) -> Bool {
  turn = turn_of(morning, outing.balloon)
  lift = outing.balloon.lift(morning.temperature)
  every place in 0..book.size {
    could_come = was_waiting_at(book[place], turn) and book[place].is_good_in(morning.week)
    fitted = weight_ahead(book, outing.passengers, place) + book[place].weight <= lift
    outing.passengers.has(place) == (could_come and fitted)
  }
}

// An empty basket is held to the seating rule too, so it can't leave behind someone who could fly.
pub spec fn is_right(outing: Outing, morning: Morning, book: [Voucher]) -> Bool {
  opaque
  lists_its_passengers(outing, morning, book)
    and if outing.outcome is :flew | :no_passengers { was_seated_fairly(outing, morning, book) }
}

pub spec fn is_log_right(log: FlightLog, book: [Voucher]) -> Bool {
  every outing in log.outings { is_right(outing, log.morning, book) }
}

pub spec fn is_history_right(history: [Report], book: [Voucher]) -> Bool {
  every report in history {
    every log in report.logs { is_log_right(log, book) }
  }
}

// One of the logs is for this launch's morning, and has its balloon.
pub spec fn is_logged(launch: Launch, logs: [FlightLog]) -> Bool {
  any log in logs {
    log.morning == launch.morning and any outing in log.outings { outing.balloon == launch.balloon }
  }
}

// No voucher is marked as flown in a flight that its week's report doesn't have.
pub spec fn has_every_flight(history: [Report], book: [Voucher]) -> Bool {
  every voucher in book {
    if voucher.status is :flown(launch) {
      at = launch.morning.week - opening_week
      0 <= at < history.size and is_logged(launch, history[at].logs)
    }
  }
}

// Nothing in the book was flown or refunded at this turn or later.
pub spec fn ends_before(book: [Voucher], turn: Int) -> Bool {
  every i in 0..book.size {
    was_waiting_at(book[i], turn) == (book[i].status is :waiting)
  }
}

// The only difference is a later expiry for some whose last weekend hadn't been flown by this turn.
spec fn extends_from(before: [Voucher], after: [Voucher], turn: Int) -> Bool {
  after.size == before.size and every i in 0..before.size {
    after[i] == Voucher {
      ..before[i],
      expires_on: after[i].expires_on,
      is_extended: after[i].is_extended,
    }
      and (after[i].expires_on == before[i].expires_on
        or (after[i].expires_on > before[i].expires_on and last_turn(before[i].expires_on) >= turn))
  }
}

// Every difference between the books dates from this turn or later.
pub spec fn changes_from(before: [Voucher], after: [Voucher], turn: Int) -> Bool {
  (keeps_its_word(before, after) or extends_from(before, after, turn))
    and (every i in 0..before.size {
      if before[i].status is :waiting { was_waiting_at(after[i], turn) }
    })
    and every i in before.size..after.size {
      was_waiting_at(after[i], turn) and last_turn(after[i].sold_on) >= turn
    }
}

// Nothing that happens later can make a flight's record wrong.
pub proof fn stays_right(
  outing: Outing,
  morning: Morning,
  before: [Voucher],
  after: [Voucher],
  turn: Int,
) {
  require is_right(outing, morning, before), changes_from(before, after, turn)
  require turn_of(morning, outing.balloon) < turn
  claim is_right(outing, morning, after)
}

pub proof fn log_stays_right(log: FlightLog, before: [Voucher], after: [Voucher], turn: Int) {
  require is_log_right(log, before), changes_from(before, after, turn)
  require turn_after(log.morning) <= turn
  claim is_log_right(log, after)
}

pub proof fn history_stays_right(
  history: [Report],
  before: [Voucher],
  after: [Voucher],
  turn: Int,
) {
  require is_history_right(history, before), changes_from(before, after, turn)
  require every report in history {
    every log in report.logs { turn_after(log.morning) <= turn }
  }

  claim is_history_right(history, after)

  prove every report in history {
    every log in report.logs { is_log_right(log, after) }
  } by {
    log_stays_right(log, before, after, turn)
  }
}
