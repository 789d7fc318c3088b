const april = 12
const december = 44

test "a lower price, a longer date, a better rating and Christmas each sell more" {
  usual = demand(Offer {}, [:cow], 4.0, april)
  expect demand(Offer { price: 190 }, [:cow], 4.0, april) > usual
  expect demand(Offer { validity: :year_and_half }, [:cow], 4.0, april) > usual
  expect demand(Offer {}, [:cow], 4.5, april) > usual
  expect demand(Offer {}, [:cow], 4.0, december) > 3.0 * usual
}

test "of two balloons, the one that needs the gentler wind sells more" (a: Balloon, b: Balloon) {
  sells_more = demand(Offer {}, [a], 4.0, april) > demand(Offer {}, [b], 4.0, april)
  expect sells_more == (a.wind_limit < b.wind_limit)
}

test "a closed shop sells nothing" (seed: Int) {
  var rng = random.new(seed)
  expect draw_sales(edit rng, demand(Offer { is_on_sale: false }, [:cow], 5.0, december)) == 0
}

test "a voucher has the terms that were on offer" (seed: Int) {
  var rng = random.new(seed)
  voucher = draw_voucher(edit rng, Offer { price: 250, validity: :half_year }, april)
  expect (voucher.price, voucher.sold_on, voucher.expires_on) == (250, 12, 36)
  expect voucher.free.size == 3 and voucher.is_waiting()
}

expect Offer {}.expiry(closing_week - 1) == closing_week
