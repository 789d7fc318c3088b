import ./samples { morning }

test "a balloon may fly at its own wind limit, but not a knot above it" {
  expect permit(:cow, morning(7)) is not none
  expect permit(:cow, morning(8)) is none
  expect permit(:pig, morning(8)) is not none
}

test "nothing flies in the rain" (balloon: Balloon) {
  expect permit(balloon, morning(0, is_wet: true)) is none
}

test "the cow lifts less on a summer morning than in a frost" {
  expect Balloon.cow.lift(0) == 768
  expect Balloon.cow.lift(10) == 640
  expect Balloon.cow.lift(25) == 448
}
