// Who gets into the basket. A queue has the longest wait first, and a passenger is known by their
// place in it.
import ./balloons { Kilograms }
import ./dates { Week }
import ./vouchers { Voucher }

// The weight of the seated passengers who are ahead of `place`.
pub spec fn weight_ahead(queue: [Voucher], seated: [Size], place: Int) -> Int {
  seated.sum(other => if other < place { queue[other].weight } else { 0 })
}

// A seat is owed to anyone who's available, and fits the lift that those ahead of them have left.
pub spec fn deserves_seat(
  queue: [Voucher],
  seated: [Size],
  week: Week,
  lift: Int,
  place: Int,
) -> Bool {
  queue[place].is_available(week)
    and weight_ahead(queue, seated, place) + queue[place].weight <= lift
}

pub fn choose_seats(queue: [Voucher], week: Week, lift: Kilograms) -> List<Size> {
  claim every place in result { place < queue.size }
  claim every place in 0..queue.size {
    result.has(place) == deserves_seat(queue, result, week, lift, place)
  }

  // The basket is never overloaded, and nobody is given two seats.
  claim result.sum(place => queue[place].weight) <= lift
  claim every i in 1..result.size { result[i - 1] < result[i] }

  // Nobody who could have come is passed over, except for someone lighter.
  claim every later in result {
    every earlier in 0..later {
      if queue[earlier].is_available(week) and not result.has(earlier) {
        queue[later].weight < queue[earlier].weight
      }
    }
  }

  var seated = List<Size>(), load = 0
  for place, voucher in queue {
    invariant every other in seated { other < place }
    invariant load == seated.sum(other => queue[other].weight) and 0 <= load <= lift
    invariant every earlier in 0..place {
      seated.has(earlier) == deserves_seat(queue, seated, week, lift, earlier)
    }

    if voucher.is_available(week) and voucher.weight <= lift - load {
      load += voucher.weight
      seated.push(place)
    }
  }

  seated
}
