// Every voucher that has been sold. Only the methods here can change one.
import ./balloons { Launch }
import ./dates { Week }
import ./seating { choose_seats, deserves_seat }
import ./vouchers { Voucher }

pub type Ledger { pub readonly vouchers: List<Voucher> }
  // The vouchers are in order of sale, so whoever is ahead has waited at least as long.
  claim every later in 0..@vouchers.size {
    every earlier in 0..later { @vouchers[earlier].sold_on <= @vouchers[later].sold_on }
  }
  claim every method except [extend] { keeps_its_word((old self).vouchers, @vouchers) }

// No voucher is lost or has its terms changed, and one that's been flown or refunded stays so.
pub spec fn keeps_its_word(before: [Voucher], after: [Voucher]) -> Bool {
  before.size <= after.size and every i in 0..before.size {
    after[i] == Voucher { ..before[i], status: after[i].status }
      and (before[i].status is :waiting or after[i].status == before[i].status)
  }
}

// Nothing has changed, except that some who were waiting and due soon have had their one extension.
pub spec fn only_extended(before: [Voucher], after: [Voucher], week: Week) -> Bool {
  after.size == before.size and every i in 0..before.size {
    if after[i] != before[i] {
      before[i].status is :waiting
        and before[i].expires_on <= week + 3
        and not before[i].is_extended
        and after[i] == Voucher { ..before[i], expires_on: after[i].expires_on, is_extended: true }
        and before[i].expires_on < after[i].expires_on <= before[i].expires_on + 12
    }
  }
}

pub spec fn extended_all_it_could(before: [Voucher], after: [Voucher], week: Week) -> Bool {
  after == before.map(it => if it.can_be_extended(week) { it.extended() } else { it })
}

// Nothing has changed, except that some who were available in this week have flown in it.
pub spec fn only_flew(before: [Voucher], after: [Voucher], week: Week) -> Bool {
  after.size == before.size and every i in 0..before.size {
    after[i] == Voucher { ..before[i], status: after[i].status }
      and if after[i].status != before[i].status {
        before[i].is_available(week)
          and after[i].status is :flown(launch)
          and launch.morning.week == week
      }
  }
}

// Nothing has changed, except that those at these places have been bought back.
pub spec fn bought_back_just(
  before: [Voucher],
  after: [Voucher],
  places: [Size],
  week: Week,
) -> Bool {
  after.size == before.size and every i in 0..before.size {
    after[i]
      == if places.has(i) { Voucher { ..before[i], status: :bought_back(week) } } else { before[i] }
  }
}

pub spec fn buys_none_back(before: [Voucher], after: [Voucher]) -> Bool {
  every i in 0..after.size {
    if after[i].status is :bought_back(_) {
      i < before.size and after[i].status == before[i].status
    }
  }
}

// The places go up, so none is there twice.
pub spec fn is_in_order(places: [Size]) -> Bool {
  every later in 0..places.size {
    every earlier in 0..later { places[earlier] < places[later] }
  }
}

pub fn Ledger.new() -> Ledger { Ledger { vouchers: [] } }

pub fn Ledger.sell(edit self, voucher: Voucher) {
  require voucher.is_waiting()
  require @vouchers.is_empty() or @vouchers[@vouchers.size - 1].sold_on <= voucher.sold_on
  claim @vouchers == old @vouchers + [voucher]

  @vouchers.push(voucher)
}

// Fills the basket, and returns the places of those who flew.
pub fn Ledger.board(edit self, launch: Launch) -> List<Size> {
  spec queue = old @vouchers
  spec room = launch.balloon.lift(launch.morning.temperature)
  claim @vouchers.size == queue.size
  claim every i in 0..queue.size {
    result.has(i) == deserves_seat(queue, result, launch.morning.week, room, i)
  }

  claim every i in 0..queue.size {
    @vouchers[i].status == if result.has(i) { :flown(launch) } else { queue[i].status }
  }

  claim result.sum(place => queue[place].weight) <= room
  claim every place in result { place < queue.size }
  claim every i in 1..result.size { result[i - 1] < result[i] }

  lift = launch.balloon.lift(launch.morning.temperature)
  seated = choose_seats(@vouchers, launch.morning.week, lift)
  for place in seated { @vouchers[place].status = :flown(launch) }
  seated
}

// Refunds each waiting voucher that has had its last weekend, and returns their places.
pub fn Ledger.refund_expiring(edit self, today: Week) -> List<Size> {
  spec before = old @vouchers
  claim @vouchers.size == before.size
  claim every place in result { place < before.size }
  claim every i in 0..before.size {
    result.has(i) == (before[i].status is :waiting and before[i].expires_on <= today)
  }

  claim every i in 0..before.size {
    @vouchers[i].status == if result.has(i) { :expired(today) } else { before[i].status }
  }

  // Whoever counts and pays the places that are returned does so once for each new refund.
  claim refunds_in(@vouchers, today) == refunds_in(before, today) + result.size
  claim paid_back_in(@vouchers, today)
    == paid_back_in(before, today) + result.sum(place => @vouchers[place].due_back())

  var due = List<Size>()
  for place, voucher in @vouchers {
    invariant every later in 0..due.size {
      every earlier in 0..later { due[earlier] < due[later] }
    }

    if voucher.is_waiting() and voucher.expires_on <= today { due.push(place) }
  }

  for done, place in due {
    invariant every i in done..due.size { @vouchers[due[i]].status is :waiting }
    invariant refunds_in(@vouchers, today) == refunds_in(before, today) + done
    invariant paid_back_in(@vouchers, today)
      == paid_back_in(before, today) + due[..done].sum(it => before[it].due_back())

    @vouchers[place].status = :expired(today)
  }

  due
}

pub spec fn refunds_in(book: [Voucher], week: Week) -> Int {
  book.count(it => it.status == :expired(week))
}

pub spec fn paid_back_in(book: [Voucher], week: Week) -> Int {
  book.sum(it => if it.status == :expired(week) { it.due_back() } else { 0 })
}

pub fn Ledger.refund_total(self, places: [Size]) -> Int {
  proved require every place in places { place < @vouchers.size }
  claim result == places.sum(place => @vouchers[place].due_back())

  places.sum(place => @vouchers[place].refund())
}

pub fn Ledger.extend(edit self, today: Week) {
  claim extended_all_it_could(old @vouchers, @vouchers, today)
  claim only_extended(old @vouchers, @vouchers, today)
  claim spent_on_remedies(@vouchers)
    == spent_on_remedies(old @vouchers) + 20 * old @vouchers.count(it => it.can_be_extended(today))

  for edit voucher in @vouchers {
    if voucher.can_be_extended(today) { voucher = voucher.extended() }
  }
}

pub fn Ledger.buy_back(edit self, places: [Size], today: Week) {
  proved require every place in places { place < @vouchers.size and @vouchers[place].is_waiting() }
  proved require is_in_order(places)
  spec before = old @vouchers
  claim bought_back_just(before, @vouchers, places, today)
  claim spent_on_remedies(@vouchers)
    == spent_on_remedies(before) + places.sum(place => before[place].due_if_bought_back(today))

  for place in places { @vouchers[place].status = :bought_back(today) }
}

// What the book's extensions and buy-backs have cost, going by the vouchers alone.
pub spec fn spent_on_remedies(book: [Voucher]) -> Int {
  book.sum(it => {
    refund = if it.status is :bought_back(week) { it.due_if_bought_back(week) } else { 0 }
    refund + if it.is_extended { 20 } else { 0 }
  })
}

pub fn Ledger.waiting(self) -> List<Voucher> { @vouchers.filter(it => it.is_waiting()) }

pub data Tally { waiting: Int, flown: Int, refunded: Int }

pub fn Ledger.tally(self) -> Tally {
  claim result.waiting + result.flown + result.refunded == @vouchers.size
  claim result.waiting == @vouchers.count(it => it.status is :waiting)
  claim result.flown == @vouchers.count(it => it.status is :flown(_))

  Tally {
    waiting: @vouchers.count(it => it.is_waiting()),
    flown: @vouchers.count(it => it.is_flown()),
    refunded: @vouchers.count(it => it.is_refunded()),
  }
}
