// One morning at the launch field.
import ./balloons { Balloon, is_in_launch_order, permit }
import ./ledger { Ledger, keeps_its_word, only_flew }
import ./records {
  changes_from, ends_before, first_turn, is_log_right, is_right, turn_after, turn_of,
}
import ./seating
import ./vouchers { Voucher }
import ./weather { Morning, is_weekend }

pub table Outcome | title: Str {
  flew            | "Flew"
  rain            | "Rained off"
  wind            | "Too windy"
  no_pilot        | "No pilot"
  no_passengers   | "Nobody free to fly"
}

// `passengers` are places in the ledger.
pub data Outing { key balloon: Balloon, outcome: Outcome, passengers: List<Size> = [] }

pub spec fn Outing.weight_seated(self, book: [Voucher]) -> Int {
  seating.weight_ahead(book, @passengers, book.size)
}

pub fn Outing.passenger_weight(self, book: [Voucher]) -> Int {
  claim result == @weight_seated(book)

  @passengers.sum(place => book[place].weight)
}

pub type FlightLog { pub readonly morning: Morning, pub readonly outings: List<Outing> }
  claim every outing in @outings {
    if outing.outcome is :flew or outing.passengers.size > 0 {
      @morning.wind <= outing.balloon.wind_limit and not @morning.is_wet
    }
  }
  claim every outing in @outings { (outing.outcome is :flew) == (outing.passengers.size > 0) }

pub fn FlightLog.flights(self) -> List<Outing> { @outings.filter(it => it.outcome is :flew) }

pub fn FlightLog.passenger_count(self) -> Int { @outings.sum(it => it.passengers.size) }

// Each balloon that flew burns its own gas, and one that stayed on the ground burns none.
pub spec fn FlightLog.gas_due(self) -> Int {
  @outings.sum(it => if it.outcome is :flew { it.balloon.flight_cost() } else { 0 })
}

pub fn gas_burnt(logs: [FlightLog]) -> Int {
  claim result == logs.sum(log => log.gas_due())

  logs.sum(log => log.flights().sum(it => it.balloon.flight_cost()))
}

// What has to become of a balloon, when `aloft` others have gone up before it.
spec fn due_outcome(outing: Outing, morning: Morning, aloft: Int, pilots: Int) -> Outcome {
  if morning.is_wet { return :rain }
  if morning.wind > outing.balloon.wind_limit { return :wind }
  if aloft >= pilots { return :no_pilot }
  if outing.passengers.is_empty() { :no_passengers } else { :flew }
}

// Every balloon had its turn, and flew unless it lacked the weather, a pilot or a passenger.
pub spec fn FlightLog.flew_all_it_could(self, herd: [Balloon], pilots: Int) -> Bool {
  @outings.size == herd.size and every turn in 0..herd.size {
    aloft = @outings[..turn].count(it => it.outcome is :flew)
    @outings[turn].balloon == herd[turn]
      and @outings[turn].outcome == due_outcome(@outings[turn], @morning, aloft, pilots)
  }
}

pub fn fly_weekend(
  edit book: Ledger,
  herd: [Balloon],
  pilots: Size,
  mornings: [Morning],
) -> List<FlightLog> {
  proved require mornings.size == 2 and is_weekend(mornings, mornings[0].week)
  proved require is_in_launch_order(herd) and ends_before(book.vouchers, first_turn(mornings[0]))
  claim result.map(log => log.morning) == mornings
  claim every place, voucher in book.vouchers {
    if voucher.status is :flown(launch) and old book.vouchers[place].status is :waiting {
      records.is_logged(launch, result)
    }
  }

  claim every log in result { is_log_right(log, book.vouchers) }
  claim every log in result { log.flew_all_it_could(herd, pilots) }
  claim only_flew(old book.vouchers, book.vouchers, mornings[0].week)
  claim keeps_its_word(old book.vouchers, book.vouchers)

  saturday = fly_morning(edit book, herd, pilots, mornings[0])
  spec overnight = book.vouchers
  sunday = fly_morning(edit book, herd, pilots, mornings[1])
  proof records.log_stays_right(saturday, overnight, book.vouchers, first_turn(mornings[1]))
  [saturday, sunday]
}

// The balloons take their turns in the herd's order, for as long as there are pilots.
pub fn fly_morning(
  edit book: Ledger,
  herd: [Balloon],
  pilots: Size,
  morning: Morning,
) -> FlightLog {
  proved require is_in_launch_order(herd) and ends_before(book.vouchers, first_turn(morning))
  claim ends_before(book.vouchers, turn_after(morning))
  claim changes_from(old book.vouchers, book.vouchers, first_turn(morning))
  claim is_log_right(result, book.vouchers)
  claim every place, voucher in book.vouchers {
    if voucher.status is :flown(launch) and old book.vouchers[place].status is :waiting {
      launch.morning == morning and herd.has(launch.balloon)
    }
  }

  claim result.morning == morning
  claim result.flew_all_it_could(herd, pilots)
  claim only_flew(old book.vouchers, book.vouchers, morning.week)
  claim result.outings.count(it => it.outcome is :flew) <= pilots

  var outings = List<Outing>()
  for at, balloon in herd {
    invariant ends_before(
      book.vouchers,
      if at == 0 { first_turn(morning) } else { turn_of(morning, herd[at - 1]) + 1 },
    )

    // Filling one basket leaves the records of those before it right.
    invariant every earlier in outings { is_right(earlier, morning, book.vouchers) }

    spec before = book.vouchers
    has_pilot = outings.count(it => it.outcome is :flew) < pilots
    outing = attempt(edit book, balloon, morning, has_pilot)
    prove every earlier in outings { is_right(earlier, morning, book.vouchers) } by {
      records.stays_right(earlier, morning, before, book.vouchers, turn_of(morning, balloon))
    }

    outings.push(outing)
  }

  FlightLog { morning, outings }
}

fn attempt(edit book: Ledger, balloon: Balloon, morning: Morning, has_pilot: Bool) -> Outing {
  spec turn = turn_of(morning, balloon)
  proved require ends_before(book.vouchers, turn)
  claim ends_before(book.vouchers, turn + 1)
    and changes_from(old book.vouchers, book.vouchers, turn)
  claim is_right(result, morning, book.vouchers)

  launch = permit(balloon, morning)
    else return Outing { balloon, outcome: if morning.is_wet { :rain } else { :wind } }
  if not has_pilot { return Outing { balloon, outcome: :no_pilot } }

  passengers = book.board(launch)
  prove every place in 0..book.vouchers.size {
    seating.weight_ahead(book.vouchers, passengers, place)
      == seating.weight_ahead(old book.vouchers, passengers, place)
  }

  Outing {
    balloon,
    outcome: if passengers.is_empty() { :no_passengers } else { :flew },
    passengers,
  }
}
