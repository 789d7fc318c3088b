test "the gauge is amber above 60%, however slightly, and not at it" {
  all_fly = Estimate {
    backlog: [],
    seats: 0,
    at_risk: 0,
    unseated: [],
    stranded: 0,
    at_risk_later: 0,
  }

  three_in_five = Promise { count: 3, seat_parts: 5 * parts_per_seat, expires_on: 20 }
  expect color_of(three_in_five, all_fly) == :green
  expect color_of(Promise { ..three_in_five, seat_parts: 5 * parts_per_seat - 1 }, all_fly)
    == :amber
}
