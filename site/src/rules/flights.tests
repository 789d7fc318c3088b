import ./samples { ledger_of, morning, voucher }

const herd: List<Balloon> = [:cow, :duck, :humbug]

fn outcomes(waiting: Size, pilots: Size, today: Morning) -> List<Outcome> {
  var book = ledger_of(List.filled(waiting, voucher(80)))
  fly_morning(edit book, herd, pilots, today).outings.map(it => it.outcome)
}

test "each balloon goes by its own wind limit" {
  expect outcomes(50, 3, morning(7)) == [:flew, :flew, :flew]
  expect outcomes(50, 3, morning(8)) == [:wind, :flew, :flew]
  expect outcomes(50, 3, morning(14)) == [:wind, :wind, :flew]
  expect outcomes(50, 3, morning(2, is_wet: true)) == [:rain, :rain, :rain]
}

test "a pilot takes the first balloon that can fly" {
  expect outcomes(50, 1, morning(3)) == [:flew, :no_pilot, :no_pilot]
  expect outcomes(50, 1, morning(9)) == [:wind, :flew, :no_pilot]
  expect outcomes(50, 0, morning(3)) == [:no_pilot, :no_pilot, :no_pilot]
}

test "an empty basket stays on the ground" {
  expect outcomes(9, 3, morning(3)) == [:flew, :flew, :no_passengers]
}

test "the second basket takes up the queue where the first left off" {
  var book = ledger_of(List.filled(50, voucher(80)))
  log = fly_morning(edit book, herd, 2, morning())
  expect log.outings[1].passengers == [8, 9, 10, 11, 12]
  expect log.passenger_count() == 13 and log.flights().size == 2
}

test "every pilot flies, up to a whole herd of eight" {
  pilots = each(0..=9)
  var book = ledger_of(List.filled(100, voucher(80)))
  log = fly_morning(edit book, Balloon.all, pilots, morning())
  expect log.flights().map(it => it.balloon) == Balloon.all[..min(pilots, 8)]
}
