// One morning at the launch field.
import ./balloons { Balloon, permit }
import ./ledger { Ledger, keeps_its_word, only_flew }
import ./weather { Morning, is_weekend }

pub table Outcome | title: Str {
  flew            | "Flew"
  rain            | "Rained off"
  wind            | "Too windy"
  no_pilot        | "No pilot"
  no_passengers   | "Nobody free to fly"
}

// `passengers` are places in the ledger.
pub data Outing { key balloon: Balloon, outcome: Outcome, passengers: List<Size> = [] }

pub type FlightLog { pub readonly morning: Morning, pub readonly outings: List<Outing> }
  claim every outing in @outings {
    if outing.outcome is :flew or outing.passengers.size > 0 {
      @morning.wind <= outing.balloon.wind_limit and not @morning.is_wet
    }
  }
  claim every outing in @outings { (outing.outcome is :flew) == (outing.passengers.size > 0) }

pub fn FlightLog.flights(self) -> List<Outing> { @outings.filter(it => it.outcome is :flew) }

pub fn FlightLog.passenger_count(self) -> Int { @outings.sum(it => it.passengers.size) }

// What has to become of a balloon, when `aloft` others have gone up before it.
spec fn due_outcome(outing: Outing, morning: Morning, aloft: Int, pilots: Int) -> Outcome {
  if morning.is_wet { return :rain }
  if morning.wind > outing.balloon.wind_limit { return :wind }
  if aloft >= pilots { return :no_pilot }
  if outing.passengers.is_empty() { :no_passengers } else { :flew }
}

// Every balloon had its turn, and flew unless it lacked the weather, a pilot or a passenger.
pub spec fn FlightLog.flew_all_it_could(self, herd: [Balloon], pilots: Int) -> Bool {
  @outings.size == herd.size and every turn in 0..herd.size {
    aloft = @outings[..turn].count(it => it.outcome is :flew)
    @outings[turn].balloon == herd[turn]
      and @outings[turn].outcome == due_outcome(@outings[turn], @morning, aloft, pilots)
  }
}

pub fn fly_weekend(
  edit book: Ledger,
  herd: [Balloon],
  pilots: Size,
  mornings: [Morning],
) -> List<FlightLog> {
  proved require mornings.size == 2 and is_weekend(mornings, mornings[0].week)
  claim result.map(log => log.morning) == mornings
  claim every log in result { log.flew_all_it_could(herd, pilots) }
  claim only_flew(old book.vouchers, book.vouchers, mornings[0].week)
  claim keeps_its_word(old book.vouchers, book.vouchers)

  saturday = fly_morning(edit book, herd, pilots, mornings[0])
  sunday = fly_morning(edit book, herd, pilots, mornings[1])
  [saturday, sunday]
}

// The balloons take their turns in the herd's order, for as long as there are pilots.
pub fn fly_morning(
  edit book: Ledger,
  herd: [Balloon],
  pilots: Size,
  morning: Morning,
) -> FlightLog {
  claim result.morning == morning
  claim result.flew_all_it_could(herd, pilots)
  claim only_flew(old book.vouchers, book.vouchers, morning.week)
  claim result.outings.count(it => it.outcome is :flew) <= pilots

  var outings = List<Outing>()
  for balloon in herd {
    has_pilot = outings.count(it => it.outcome is :flew) < pilots
    outings.push(attempt(edit book, balloon, morning, has_pilot))
  }

  FlightLog { morning, outings }
}

fn attempt(edit book: Ledger, balloon: Balloon, morning: Morning, has_pilot: Bool) -> Outing {
  launch = permit(balloon, morning)
    else return Outing { balloon, outcome: if morning.is_wet { :rain } else { :wind } }
  if not has_pilot { return Outing { balloon, outcome: :no_pilot } }

  passengers = book.board(launch)
  Outing {
    balloon,
    outcome: if passengers.is_empty() { :no_passengers } else { :flew },
    passengers,
  }
}
