import ./game { Move, with_cash }
import ./moves { bunched_queue, idle, played, shut_shop, terms, weekends }
import ./shop { Offer }

fn advice_after(moves: List<Move>) -> Advice {
  company = played(moves)
  advise(company, estimates.estimate_for(company))
}

expect advice_after([]) == :welcome
expect advice_after([:buy(:duck)]) == :short_of_pilots
expect advice_after([:buy(:duck), :hire]) == :low_cash
expect advice_after([:buy(:duck), :hire, :sell(:duck)]) == :spare_pilots
expect advice_after(weekends(1)) == :can_grow
expect advice_after([:buy(:humbug), :hire] + weekends(1)) == :steady
expect advice_after(shut_shop + weekends(1)) == :shop_shut
expect advice_after(terms(price: 100) + weekends(40)) == :oversold
expect advice_after(terms(price: 300) + weekends(24)) == :christmas
expect advice_after(terms(price: 300) + weekends(104)) == :closing

// There are seats enough for this queue, but not on the weekends that it has free.
expect advice_after(bunched_queue) == :oversold

// An idle company starts with £12,000 and pays £90 a week. Four refunds of £344 fall due in each
// of its 45th to 48th weeks.
test "cash is short once it won't cover four weeks of bills and refunds, with their apologies" {
  hirings = each(0..=4)
  var company = played(idle)
  for _ in 0..hirings {
    company.play(:hire)
    company.play(:dismiss)
  }

  for flown in 0..=44 {
    cash = 12_000 - 1500 * hirings - 90 * flown
    expect is_short_of_cash(company) == (cash < 4 * 90 + max(0, flown - 40) * 4 * 344)
    company.play(:fly)
  }
}

// If nobody flew, the first would end £263 in the black, and the second £3,659 in the red with a
// £10,800 cow.
test "a company that's sure to retire isn't told that it's about to go bust" {
  offer = each(Offer { price: 190, validity: :year_and_half }, Offer { price: 170 })
  expect advice_after([:set_offer(offer)] + weekends(123)) == :oversold
}

fn least_cash_without_warning(company: Game) -> Int {
  var low = 0, high = 1_000_000
  while low < high {
    middle = (low + high) / 2
    if is_short_of_cash(with_cash(company, middle)) { low = middle + 1 } else { high = middle }
  }

  low
}

// Plays four weekends with no flights, in which someone else pays the bills.
fn survives_its_refunds(company: Game, cash: Size) -> Bool {
  var grounded = with_cash(company, cash)
  grounded.play(:dismiss)
  for _ in 0..4 {
    if grounded.stage is not :trading { break }
    grounded = with_cash(grounded, grounded.cash + grounded.weekly_overhead())
    grounded.play(:fly)
  }

  grounded.stage is not :bust
}

test "in every week, the warning asks for just what the game would, beyond a month's bills" {
  var open = Game(1)
  open.play(:set_offer(each(Offer {}, Offer { price: 300, validity: :season })))
  while open.stage is :trading {
    var shut = copy open
    shut.play(:set_offer(Offer { is_on_sale: false }))
    least = least_cash_without_warning(shut)
    spare = max(0, least - 4 * 350)
    expect survives_its_refunds(shut, spare)
    if spare > 0 { expect not survives_its_refunds(shut, spare - 1) }

    // Nor does a weekend's gas ever ruin a company that had no warning.
    var unwarned = with_cash(shut, least)
    unwarned.play(:fly)
    expect unwarned.stage is not :bust
    open.play(:fly)
  }

  expect open.stage is :retired
}

fn suggestions(company: Game) -> Text {
  text = Advice.oversold.in_full(company, estimates.estimate_for(company))
  text.strip_prefix("You've promised more than the mornings can deliver.")
    else panic("it begins so")
}

// Here extending costs £220, buying back £6,132, and Humbug £7,000.
test "the advice on overselling suggests only what the cash covers, and selling less if it's open" {
  short_dates = Offer { validity: :season }
  var company = played([:set_offer(short_dates)] + weekends(23))
  expect [7000, 6999, 6131, 219].map(cash => suggestions(with_cash(company, cash))) == [
    " You could extend, buy back, sell less or add a balloon.",
    " You could extend, buy back or sell less.",
    " You could extend or sell less.",
    " You could sell less.",
  ]

  company.play(:set_offer(Offer { ..short_dates, is_on_sale: false }))
  expect suggestions(with_cash(company, 219)) == ""
  company.play(:extend)
  expect suggestions(company) == " You could buy back or add a balloon."
}

test "in the last week the shop is shut, whatever its switch says, and no remedy applies" {
  company = played(weekends(123))
  expect suggestions(company) == " You could add a balloon."
}
