// Whole games by simple players, which check that the game rewards what it says it does.
import ./balloons { Balloon }
import ./estimates { estimate_for }
import ./game { Game }
import ./shop { Offer, Price }

// A player buys what's on the list whenever there's cash to spare, and shuts the shop while more
// than `promised_percent` of the likely seats are taken.
type Player { price: Price, wishes: List<Balloon>, promised_percent: Int }

fn Player.finish(self, seed: Int) -> Game {
  var company = Game(seed)
  while company.stage is :trading {
    has_room = company.book.tally().waiting * 100 < estimate_for(company).seats * @promised_percent
    company.play(:set_offer(Offer { price: @price, is_on_sale: has_room }))
    if @wishes.first_where(it => not company.herd.has(it)) is some(next)
        and company.cash > next.price + 3000
        and company.week < 112 {
      company.play(:buy(next))
      company.play(:hire)
    }

    company.play(:fly)
  }

  company
}

const novelties: List<Balloon> = [:duck, :pig, :elephant, :highland]

test "selling cheap vouchers without limit ends in ruin, and holding back doesn't" {
  seed = each(2, 3)
  expect Player { price: 150, wishes: novelties, promised_percent: 9999 }.finish(seed).stage
    == :bust
  expect Player { price: 150, wishes: novelties, promised_percent: 55 }.finish(seed).stage
    == :retired
}

test "a herd that's grown with care earns over twice as much as one cow" {
  seed = each(1, 2)
  grown = Player { price: 250, wishes: novelties, promised_percent: 55 }.finish(seed)
  alone = Player { price: 250, wishes: [], promised_percent: 55 }.finish(seed)
  expect grown.worth() > 2 * alone.worth()
}
