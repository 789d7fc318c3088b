// Vouchers, mornings and books for the tests of the rules.
import ./balloons { Balloon, Launch, permit }
import ./dates { Week, Weekend }
import ./ledger { Ledger }
import ./vouchers { Voucher, Weight }
import ./weather { Celsius, Knots, Morning }

pub fn voucher(
  weight: Weight,
  sold_on: Week = 0,
  expires_on: Week = 99,
  price: Int = 200,
) -> Voucher {
  Voucher { weight, free: Weekend.all, price, sold_on, expires_on }
}

pub fn morning(wind: Knots = 3, temperature: Celsius = 10, is_wet: Bool = false) -> Morning {
  Morning { week: 12, day: :saturday, wind, temperature, is_wet }
}

pub fn launch(balloon: Balloon, temperature: Celsius = 10) -> Launch {
  permit(balloon, morning(temperature: temperature)) else panic("the morning is calm")
}

pub fn ledger_of(sold: [Voucher]) -> Ledger {
  var ledger = Ledger()
  for one in sold { ledger.sell(one) }
  ledger
}
