// What can be done about a promise before it's broken, and what that would cost.
import ./game { Game }
import ./outlook { Outlook }

pub const extension_fee = 20

// What a remedy's button says: how many vouchers it applies to, and the cost of them all.
pub data Quote { count: Size, cost: Int }

// It's all of them or none.
pub fn Quote.can_be_taken(self, cash: Int) -> Bool { @count > 0 and @cost <= cash }

pub fn extension_quote(company: Game) -> Quote {
  claim result.count == company.book.vouchers.count(it => it.can_be_extended(company.week))
  claim result.cost == 20 * result.count

  count = company.book.vouchers.count(it => it.can_be_extended(company.week))
  Quote { count, cost: count * extension_fee }
}

// The gauge is red when anyone is at risk. `ahead` is the company's own outlook.
pub fn places_to_buy_back(company: Game, ahead: Outlook) -> List<Size> {
  if ahead.at_risk <= 0 { return [] }
  ahead.unseated.filter(place => not company.book.vouchers[place].is_due_soon(company.week))
}

pub fn buy_back_quote(company: Game, ahead: Outlook) -> Quote {
  places = places_to_buy_back(company, ahead)
  cost = places.sum(place => company.book.vouchers[place].buy_back_cost(company.week))
  Quote { count: places.size, cost }
}
