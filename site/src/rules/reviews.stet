// The company's rating is a running average of what its passengers say.
import ./dates { Week, weeks_per_month }
import ./vouchers { Voucher }

pub const opening_rating = 4.2

// A passenger's patience runs out after this many weeks.
pub const patience = 6 * weeks_per_month

// The rating so far counts for as much as this many new reviews.
const memory = 160.0

// The local paper's story counts for as much as this many reviews.
pub const reviews_per_story = 40

pub table Review | stars: Int | quote: Str {
  story          | 5          | "Worth getting up for."
  delighted      | 5          | "We waved at the real cows, and they looked so proud."
  worth_the_wait | 4          | "Glorious. I'd forgotten who gave me the voucher."
  plain          | 4          | "Lovely views, but the brochure had a cow on it."
  late_and_plain | 3          | "All that waiting, and it didn't even have a face."
  still_waiting  | 2          | "My voucher has been on the fridge so long that it's faded."
  refunded       | 1          | "I got my money back and an apology. I wanted a flying cow."
}

// What a voucher's holder has to say in this week, if anything.
pub fn review(voucher: Voucher, week: Week) -> Review? {
  waited = week - voucher.sold_on
  match voucher.status {
    :flown(launch) if launch.morning.week == week =>
      flight_review(launch.balloon.is_animal(), waited > patience)
    :expired(when) if when == week => :refunded
    :waiting if waited > 0 and waited % patience == 0 => :still_waiting
    else => none
  }
}

pub fn written_in(week: Week, book: [Voucher], has_story: Bool) -> List<Review> {
  claim result.count(it => it is :story) == if has_story { 40 } else { 0 }

  var written = book.filter_map(it => review(it, week))
  if has_story { written += List.filled(reviews_per_story, Review.story) }
  written
}

table flight_review(is_animal: Bool, is_late: Bool) -> Review {
  true  | false => :delighted
  true  | true  => :worth_the_wait
  false | false => :plain
  false | true  => :late_and_plain
}

pub fn rating_after(rating: F64, written: [Review]) -> F64 {
  (rating * memory + F64(written.sum(it => it.stars))) / (memory + F64(written.size))
}
