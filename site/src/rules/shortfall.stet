// How much of each waiting voucher the estimate seats. None of this is run. It's the words of the
// estimate's claims, and all the lemmas about them.
part of estimates

// The estimate begins in `first_week`, and `seats` has a weekend's likely seats for each month.
pub spec data Supply { first_week: Week, seats: List<Size> } where seats.size == 12

pub spec fn wants_seat(voucher: Voucher, week: Week) -> Bool {
  voucher.status is :waiting and week <= voucher.expires_on and voucher.free.has(weekend_of(week))
}

// The parts of this passenger that have no seat yet, as `week` begins. Each weekend that they can
// come, they get what's left by those ahead of them.
pub spec fn unseated_parts(book: [Voucher], supply: Supply, week: Week, place: Size) -> Int {
  claim result >= 0
  decreases week + place

  if week <= supply.first_week or place >= book.size { return parts_per_seat }
  before = unseated_parts(book, supply, week - 1, place)
  if not wants_seat(book[place], week - 1) { return before }
  seats = supply.seats[Int(month_of(week - 1))]
  max(0, before - max(0, seats - wanted_ahead(book, supply, week - 1, place)))
}

// The parts of a seat that those ahead of `place` would like in this week.
pub spec fn wanted_ahead(book: [Voucher], supply: Supply, week: Week, place: Size) -> Int {
  claim result >= 0
  decreases week + place

  if place == 0 or place > book.size { return 0 }
  wanted = if wants_seat(book[place - 1], week) {
    unseated_parts(book, supply, week, place - 1)
  } else {
    0
  }

  wanted_ahead(book, supply, week, place - 1) + wanted
}

// The voucher is waiting, and some of it still has no seat after closing.
pub spec fn falls_short(book: [Voucher], supply: Supply, place: Size) -> Bool {
  book[place].status is :waiting and unseated_parts(book, supply, closing_week + 1, place) > 0
}

// When some leave the queue, nobody who stays in it is any worse off.
pub proof fn leaving_harms_nobody(
  before: [Voucher],
  after: [Voucher],
  supply: Supply,
  week: Week,
  place: Size,
) {
  require after.size == before.size, place < after.size
  require every i in 0..after.size { after[i] == before[i] or after[i].status is not :waiting }
  claim wanted_ahead(after, supply, week, place) <= wanted_ahead(before, supply, week, place)
  claim if after[place].status is :waiting {
    unseated_parts(after, supply, week, place) <= unseated_parts(before, supply, week, place)
  }

  decreases week + place

  if week > 0 { leaving_harms_nobody(before, after, supply, week - 1, place) }
  if place > 0 { leaving_harms_nobody(before, after, supply, week, place - 1) }
}

// Those who aren't waiting can be left out of the book.
pub proof fn only_the_waiting_count(book: [Voucher], supply: Supply, week: Week, place: Size) {
  require place < book.size

  spec queue = book.filter(it => it.is_waiting())
  spec in_queue = book[..place].count(it => it.is_waiting())
  claim wanted_ahead(book, supply, week, place) == wanted_ahead(queue, supply, week, in_queue)
  claim if book[place].is_waiting() {
    in_queue < queue.size
      and unseated_parts(book, supply, week, place) == unseated_parts(queue, supply, week, in_queue)
  }

  decreases week + place

  prove if book[place].is_waiting() {
    in_queue < queue.size and queue[in_queue] == book[place]
  } by {
    place_in_queue(book, place)
  }

  if place > 0 { place_in_queue(book, place - 1) }
  if week > 0 { only_the_waiting_count(book, supply, week - 1, place) }
  if place > 0 { only_the_waiting_count(book, supply, week, place - 1) }
}

// A waiting voucher's place in the queue is the count of those who wait ahead of it in the book.
proof fn place_in_queue(book: [Voucher], place: Size) {
  require place < book.size

  spec queue = book.filter(it => it.is_waiting())
  spec in_queue = book[..place].count(it => it.is_waiting())
  claim book[..place + 1].count(it => it.is_waiting())
    == in_queue + if book[place].is_waiting() { 1 } else { 0 }
  claim if book[place].is_waiting() {
    in_queue < queue.size and identical(queue[in_queue], book[place])
  }
}

// The parts of a seat that these batches would like in this week.
spec fn parts_wanted(queue: [Batch], week: Week) -> Int {
  queue.sum(it => if it.can_come(week) { it.parts } else { 0 })
}

// The batches want just what their vouchers do, which ties the running queue to `wanted_ahead`.
proof fn queue_wants_as_the_book_does(
  waiting: [Voucher],
  queue: [Batch],
  supply: Supply,
  week: Week,
  place: Size,
) {
  require place <= waiting.size <= queue.size
  require every i, voucher in waiting {
    voucher.is_waiting()
      and (queue[i].free, queue[i].expires_on) == (voucher.free, voucher.expires_on)
      and queue[i].parts == unseated_parts(waiting, supply, week, i)
  }

  claim parts_wanted(queue[..place], week) == wanted_ahead(waiting, supply, week, place)

  if place > 0 {
    queue_wants_as_the_book_does(waiting, queue, supply, week, place - 1)
  }
}

// Each passenger who could never be served still counts for one in what's left of the queue.
proof fn stranded_stay_whole(waiting: [Voucher], queue: [Batch], week: Week) {
  require queue.size == waiting.size
  require every i, voucher in waiting {
    voucher.is_good_from(week) or queue[i].parts == parts_per_seat
  }

  claim queue.sum(it => it.parts) >= parts_per_seat * waiting.count(it => not it.is_good_from(week))

  if waiting.size > 0 { stranded_stay_whole(waiting[1..], queue[1..], week) }
}
