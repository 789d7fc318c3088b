// How hard it will be to keep the promises that have already been made.
import ./dates { Week, closing_week, month_of }
import ./estimates { Estimate }
import ./game { Game }
import ./odds { parts_per_seat, seat_parts_by_month }
import ./shop { Offer }
import ./vouchers { Voucher }

// Past this share of the likely seats, one bad season means refunds.
const amber_above_percent = 60

// A waiting voucher. `count` is it and all those waiting ahead of it, and `seat_parts` is the
// likely seats from the coming weekend to its last.
pub data Promise { count: Int, seat_parts: Int, expires_on: Week }
  where count > 0 and seat_parts >= 0

pub fn Promise.seats(self) -> F64 { F64(@seat_parts) / F64(parts_per_seat) }

pub fn Promise.percent_full(self) -> F64 { 100.0 * F64(@count) / max(F64(@count), @seats()) }

// Compares the shares without dividing, so that no seats at all is the highest.
fn Promise.is_tighter_than(self, other: Promise) -> Bool {
  @count * other.seat_parts > other.count * @seat_parts
}

// For each week, the likely seats from the coming weekend up to and including that one.
fn seat_parts_by_week(company: Game) -> List<Int> {
  claim result.size == closing_week + 1

  monthly = seat_parts_by_month(company)
  var totals = List<Int>(), total = 0
  for week in 0..=closing_week {
    if week >= company.week { total += monthly[Int(month_of(week))] }
    totals.push(total)
  }

  totals
}

fn promises(waiting: [Voucher], seat_parts: [Int]) -> List<Promise> {
  List.filled_by(waiting.size, place => {
    expires_on = waiting[place].expires_on
    Promise { count: place + 1, seat_parts: seat_parts[expires_on], expires_on }
  })
}

fn tightest_of(queue: [Promise]) -> Promise? {
  proved require every i in 0..queue.size { queue[i].count == i + 1 }
  claim (result is none) == queue.is_empty()

  // No promise is tighter than the one that's chosen, and all those behind it are looser.
  claim if result is some(chosen) {
    queue.has(chosen) and every other in queue {
      lead = chosen.count * other.seat_parts - other.count * chosen.seat_parts
      if other.count > chosen.count { lead > 0 } else { lead >= 0 }
    }
  }

  var tightest = try queue.first()
  for promise in queue {
    if not tightest.is_tighter_than(promise) { tightest = promise }
  }

  tightest
}

pub fn tightest_promise(company: Game) -> Promise? {
  claim (result is none) == company.book.vouchers.all(it => it.status is not :waiting)

  // It's a waiting voucher's own promise. No other has a higher share, or ties it from behind.
  spec waiting = company.book.vouchers.filter(it => it.status is :waiting)
  spec seat_parts = seat_parts_by_week(company)
  claim if result is some(chosen) {
    chosen.count <= waiting.size
      and chosen.expires_on == waiting[chosen.count - 1].expires_on
      and chosen.seat_parts == seat_parts[chosen.expires_on]
      and every place, other in waiting {
        lead = chosen.count * seat_parts[other.expires_on] - (place + 1) * chosen.seat_parts
        if place >= chosen.count { lead > 0 } else { lead >= 0 }
      }
  }

  tightest_of(promises(company.book.waiting(), seat_parts_by_week(company)))
}

spec fn with_offer(company: Game, offer: Offer) -> Game {
  var changed = company
  changed.play(:set_offer(offer))
  changed
}

pub proof fn no_offer_moves_the_tightest_promise(company: Game, offer: Offer) {
  claim tightest_promise(with_offer(company, offer)) == tightest_promise(company)
}

pub type Color = green | amber | red

// The panel, the advice, Buy back and Run all ask here. It goes by the estimate and not the share,
// since a share just above 100% may leave under half a passenger behind, which rounds to nobody.
pub fn is_red(estimate: Estimate) -> Bool { estimate.at_risk > 0 }

pub fn color_of(tightest: Promise?, estimate: Estimate) -> Color {
  claim (result is :red) == (estimate.at_risk > 0)
  claim if result is not :red {
    (result is :amber)
      == (tightest is some(it) and 5 * it.count * parts_per_seat > 3 * it.seat_parts)
  }

  if is_red(estimate) { return :red }
  promise = tightest else return :green
  is_amber = 100 * promise.count * parts_per_seat > amber_above_percent * promise.seat_parts
  if is_amber { :amber } else { :green }
}
