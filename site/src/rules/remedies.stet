// What can be done about a promise before it's broken, and what that would cost.
import ./game { Game }

pub const extension_fee = 20

// What a remedy's button says: how many vouchers it applies to, and the cost of them all.
pub data Quote { count: Size, cost: Int }

// It's all of them or none.
pub fn Quote.can_be_taken(self, cash: Int) -> Bool {
  claim result == (@count > 0 and @cost <= cash)

  @count > 0 and @cost <= cash
}

pub fn extension_quote(company: Game) -> Quote {
  claim result.count == company.book.vouchers.count(it => it.can_be_extended(company.week))
  claim result.cost == 20 * result.count

  count = company.book.vouchers.count(it => it.can_be_extended(company.week))
  Quote { count, cost: count * extension_fee }
}
