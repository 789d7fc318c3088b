// The title that the player retires with.
import ./ledger { Ledger }

pub const percent_per_rank = 5

pub table Rank | title: Str              | least_worth: Int {
  tethered     | "Barely off the ground" | 0
  village      | "Talk of the village"   | 75_000
  county       | "Best in show"          | 200_000
  herd         | "Head of the herd"      | 400_000
  moon         | "Over the moon"         | 700_000
}

pub fn earned_rank(worth: Int) -> Rank {
  // It's the highest rank that the worth reaches.
  claim every rank: Rank { (Int(rank) <= Int(result)) == (rank.least_worth <= worth) }

  Rank.all.last_where(it => it.least_worth <= worth)
    else panic("a company that retires isn't in debt")
}

pub fn Rank.next(self) -> Rank? { Rank.all.get(Int(self) + 1) }

// A promise is broken when its voucher expires unflown.
pub data BrokenPromises { count: Size, sold: Size, percent: Size }

pub fn broken_promises(book: Ledger) -> BrokenPromises? {
  spec expired = book.vouchers.count(it => it.status is :expired(_))
  claim (result is none) == (expired == 0)
  claim if result is some(broken) {
    (broken.count, broken.sold) == (expired, book.vouchers.size)
      and broken.percent * broken.sold <= 100 * expired < (broken.percent + 1) * broken.sold
  }

  (count, sold) = (book.vouchers.count(it => it.status is :expired(_)), book.vouchers.size)
  if count == 0 { return none }
  BrokenPromises { count, sold, percent: 100 * count / sold }
}

// One rank lower than the worth has earned for each full 5% broken, down to the lowest.
pub fn final_rank(earned: Rank, book: Ledger) -> Rank {
  spec expired = book.vouchers.count(it => it.status is :expired(_))
  spec lost = Int(earned) - Int(result)
  claim lost >= 0 and lost * book.vouchers.size <= 20 * expired
  claim if expired == 0 {
    result == earned
  } else {
    result is :tethered or 20 * expired < (lost + 1) * book.vouchers.size
  }

  broken = broken_promises(book) else return earned
  Rank.all[max(0, Int(earned) - broken.percent / percent_per_rank)]
}
