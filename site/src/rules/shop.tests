const april = 12
const december = 44

test "a lower price, a longer date, a better rating and Christmas each sell more" {
  usual = demand(Offer {}, [:cow], 4.0, april)
  expect demand(Offer { price: 190 }, [:cow], 4.0, april) > usual
  expect demand(Offer { validity: :year_and_half }, [:cow], 4.0, april) > usual
  expect demand(Offer {}, [:cow], 4.5, april) > usual
  expect demand(Offer {}, [:cow], 4.0, december) > 3.0 * usual
}

test "of two balloons, the one that needs the gentler wind sells more" (a: Balloon, b: Balloon) {
  sells_more = demand(Offer {}, [a], 4.0, april) > demand(Offer {}, [b], 4.0, april)
  expect sells_more == (a.wind_limit < b.wind_limit)
}

test "a closed shop sells nothing" (seed: Int) {
  var rng = random.new(seed)
  expect draw_sales(edit rng, demand(Offer { is_on_sale: false }, [:cow], 5.0, december)) == 0
}

test "a voucher has the terms that were on offer" (seed: Int) {
  var rng = random.new(seed)
  voucher = draw_voucher(edit rng, Offer { price: 250, validity: :half_year }, april)
  expect (voucher.price, voucher.sold_on, voucher.expires_on) == (250, 12, 36)
  expect voucher.free.size == 3 and voucher.is_waiting()
}

expect Offer {}.expiry(closing_week - 1) == closing_week

test "every balloon's appeal adds to sales, however large the herd" {
  // The eight have 47 between them, any company has 1.5, and April's draw is 0.9.
  expect (demand(Offer {}, Balloon.all, 4.0, april) - 48.5 * 0.9).abs() < 1e-9
}

test "luck moves sales by up to a fifth either way, and evens out" {
  var rng = random.new(1)
  busy = List.filled_by(5000, _ => draw_sales(edit rng, 200.0))
  expect (busy.min(), busy.max()) == (some(160), some(240))
  expect (busy.sum() - 1_000_000).abs() < 5000
  expect (List.filled_by(5000, _ => draw_sales(edit rng, 0.3)).sum() - 1500).abs() < 100
}

test "a longer date leaves its holder fewer weekends free" (seed: Int) {
  var rng = random.new(seed)
  sold = Validity.all.map(validity => draw_voucher(edit rng, Offer { validity }, april))
  expect sold.map(it => (it.expires_on - april, it.free.size))
    == [(12, 4), (24, 3), (48, 2), (72, 1)]
}

test "of the ways to be free, the share that's counted has a weekend before closing" {
  in_twelfths = Validity.all.map(validity => {
    [5, 4, 3, 2, 1, 0].map(left => {
      (12.0 * Offer { validity }.share_who_can_come(closing_week - left)).to_fixed(3)
    })
  })

  by_hand = [
    [12, 12, 12, 12, 12, 0],
    [12, 12, 12, 12, 9, 0],
    [12, 12, 12, 10, 6, 0],
    [12, 12, 9, 6, 3, 0],
  ]
  expect in_twelfths == by_hand.map(row => row.map(it => "{it}.000"))
}
