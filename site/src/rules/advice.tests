import ./game { Move, with_cash }
import ./journal { Journal }
import ./shop { Offer }

fn advice_after(moves: List<Move>, weeks: Size = 0) -> Advice {
  company = Journal { seed: 1, moves: moves + List.filled(weeks, Move.fly) }.replay()
  advise(company, outlook.look_ahead(company))
}

const dear = Move.set_offer(Offer { price: 300 })

expect advice_after([]) == :welcome
expect advice_after([:buy(:duck)]) == :short_of_pilots
expect advice_after([:buy(:duck), :hire]) == :low_cash
expect advice_after([:buy(:duck), :hire, :sell(:duck)]) == :spare_pilots
expect advice_after([], weeks: 1) == :can_grow
expect advice_after([:buy(:humbug), :hire], weeks: 1) == :steady
expect advice_after([:set_offer(Offer { is_on_sale: false })], weeks: 1) == :shop_shut
expect advice_after([:set_offer(Offer { price: 100 })], weeks: 40) == :oversold
expect advice_after([dear], weeks: 24) == :christmas
expect advice_after([dear], weeks: 104) == :closing

// There are seats enough for this queue, but too many in it can only come on a 2nd weekend.
expect advice_after([:set_offer(Offer { price: 300, validity: :year_and_half })], weeks: 104)
  == :oversold

// An idle company starts with £12,000 and pays £90 a week. Four refunds of £344 fall due in each
// of its 45th to 48th weeks.
test "cash is short once it won't cover four weeks of bills and refunds, with their apologies" {
  idle: List<Move> = [:dismiss, :set_offer(Offer { is_on_sale: false })]
  hirings = each(0..=4)
  var company = Journal { seed: 1, moves: idle }.replay()
  for _ in 0..hirings {
    company.play(:hire)
    company.play(:dismiss)
  }

  for played in 0..=44 {
    cash = 12_000 - 1500 * hirings - 90 * played
    expect is_short_of_cash(company) == (cash < 4 * 90 + max(0, played - 40) * 4 * 344)
    company.play(:fly)
  }
}

// If nobody flew, the first would end £263 in the black, and the second £3,659 in the red with a
// £10,800 cow.
test "a company that's sure to retire isn't told that it's about to go bust" {
  offer = each(Offer { price: 190, validity: :year_and_half }, Offer { price: 170 })
  expect advice_after([:set_offer(offer)], weeks: 123) == :oversold
}

fn least_cash_without_warning(company: Game) -> Int {
  var low = 0, high = 1_000_000
  while low < high {
    middle = (low + high) / 2
    if is_short_of_cash(with_cash(company, middle)) { low = middle + 1 } else { high = middle }
  }

  low
}

// Plays four weekends with no flights, in which someone else pays the bills.
fn survives_its_refunds(company: Game, cash: Size) -> Bool {
  var idle = with_cash(company, cash)
  idle.play(:dismiss)
  for _ in 0..4 {
    if idle.stage is not :trading { break }
    idle = with_cash(idle, idle.cash + idle.weekly_overhead())
    idle.play(:fly)
  }

  idle.stage is not :bust
}

test "in every week, the warning asks for just what the game would, beyond a month's bills" {
  var open = Game(1)
  open.play(:set_offer(each(Offer {}, Offer { price: 300, validity: :season })))
  while open.stage is :trading {
    var shut = copy open
    shut.play(:set_offer(Offer { is_on_sale: false }))
    least = least_cash_without_warning(shut)
    spare = max(0, least - 4 * 350)
    expect survives_its_refunds(shut, spare)
    if spare > 0 { expect not survives_its_refunds(shut, spare - 1) }

    // Nor does a weekend's gas ever ruin a company that had no warning.
    var unwarned = with_cash(shut, least)
    unwarned.play(:fly)
    expect unwarned.stage is not :bust
    open.play(:fly)
  }

  expect open.stage is :retired
}

fn suggestions(company: Game) -> Text {
  text = Advice.oversold.in_full(company, outlook.look_ahead(company))
  text.strip_prefix("You've promised more than the mornings can deliver.")
    else panic("it begins so")
}

// Here extending costs £220, buying back £6,132, and Humbug £7,000.
test "the advice on overselling suggests only what the cash covers, and selling less if it's open" {
  short_dates = Offer { validity: :season }
  var company =
    Journal { seed: 1, moves: [Move.set_offer(short_dates)] + List.filled(23, Move.fly) }.replay()
  expect [7000, 6999, 6131, 219].map(cash => suggestions(with_cash(company, cash))) == [
    " You could extend, buy back, sell less or add a balloon.",
    " You could extend, buy back or sell less.",
    " You could extend or sell less.",
    " You could sell less.",
  ]

  company.play(:set_offer(Offer { ..short_dates, is_on_sale: false }))
  expect suggestions(with_cash(company, 219)) == ""
  company.play(:extend)
  expect suggestions(company) == " You could buy back or add a balloon."
}

test "in the last week the shop is shut, whatever its switch says, and no remedy applies" {
  company = Journal { seed: 1, moves: List.filled(123, Move.fly) }.replay()
  expect suggestions(company) == " You could add a balloon."
}
