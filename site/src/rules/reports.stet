import ./balloons { Balloon }
import ./dates { Week }
import ./flights { FlightLog }
import ./reviews { Review }

// What happened in one week. `waiting` and `cash` are as they stood at its end.
pub data Report {
  key week: Week,
  herd: List<Balloon>,
  logs: List<FlightLog>,
  reviews: List<Review>,
  sold: Int,
  refunded: Int,
  waiting: Int,
  takings: Int,
  refund_costs: Int,
  running_costs: Int,
  cash: Int,
}

pub fn Report.flown(self) -> Int { @logs.sum(it => it.passenger_count()) }

pub fn Report.cash_flow(self) -> Int { @takings - @refund_costs - @running_costs }
