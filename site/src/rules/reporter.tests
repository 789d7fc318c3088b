import ./game { Game, Move, with_book, with_cash }
import ./moves { played, weekends }
import ./samples { ledger_of, voucher }
import ./vouchers { Weight }

// On opening weekend, Buttercup lifts 678 kg on Saturday and 601 on Sunday, and Humbug 508 and 451.
fn opening_weekend(weights: [Weight], moves: [Move]) -> Game {
  queue = ledger_of(weights.map(it => voucher(it)))
  var company = with_book(with_cash(Game(1), 20_000), queue)
  for move in moves + [Move.fly] { company.play(move) }
  company
}

fn ride_with(weights: [Weight], moves: [Move] = []) -> Ride? {
  opening_weekend(weights, moves + [Move.invite_reporter]).history[0].reporter_ride
}

test "the reporter takes a basket's last 70 kg, but never overloads it" {
  expect ride_with([122, 122, 122, 122, 120]) == Ride { day: :saturday, balloon: :cow }
  expect ride_with([122, 122, 122, 122, 121]) is none
}

test "no balloon launches for the reporter alone" {
  expect ride_with([]) is none
  expect ride_with([122, 122, 122, 122, 121], moves: [:buy(:humbug), :hire]) is none
}

test "the reporter rides in the first basket with room, whichever morning or balloon that is" {
  six = List.filled(6, Weight(130))
  expect ride_with(six) == Ride { day: :sunday, balloon: :cow }
  expect ride_with(six, moves: [:buy(:humbug), :hire]) == Ride { day: :saturday, balloon: :humbug }
}

test "the reporter takes nobody's seat, and stays invited while the baskets are full" {
  crowd = List.filled(30, Weight(80))
  (invited, usual) = (opening_weekend(crowd, [:invite_reporter]), opening_weekend(crowd, []))
  expect invited.history == usual.history and invited.book == usual.book
  expect invited.is_reporter_invited
}

test "an invitation that stands into a new year neither uses that year's, nor is doubled by it" {
  company = played([:dismiss, :invite_reporter] + weekends(40))
  expect company.is_reporter_invited and not company.allows(:invite_reporter)
  expect company.has_invitation_left()
}

test "the story counts as 40 five-star reviews, in the weekend of the ride alone" {
  var company = opening_weekend([80], [:invite_reporter])
  rating = (160.0 * 4.2 + 205.0) / 201.0
  expect company.rating == rating
  company.play(:fly)
  expect company.history[1].reviews == [] and (company.rating - rating).abs() < 1e-12
}
