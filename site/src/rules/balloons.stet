import ./weather { Celsius, Knots, Morning }

pub type Kilograms = Int where it >= 0

// The rows run from the most appealing to the least, which is also the order of launching.
// `basket` is the lift for passengers at 10°C, and `upkeep` is paid each week.
pub table Balloon | title: Str | kind: Str | appeal: Int | wind_limit: Knots | basket: Kilograms
    | price: Int | upkeep: Int {
  highland | "Morag"     | "Highland cow"  | 14 | 5  | 1200 | 36_000 | 190
  elephant | "Nellie"    | "Elephant"      | 11 | 6  | 1000 | 28_000 | 150
  cow      | "Buttercup" | "Dairy cow"     | 8  | 7  | 640  | 18_000 | 90
  pig      | "Truffle"   | "Pig"           | 6  | 8  | 640  | 16_000 | 90
  sheep    | "Cardigan"  | "Sheep"         | 4  | 9  | 560  | 13_000 | 80
  duck     | "Puddle"    | "Duck"          | 3  | 10 | 400  | 8_000  | 60
  striped  | "Deckchair" | "Plain balloon" | 1  | 12 | 800  | 15_000 | 90
  humbug   | "Humbug"    | "Plain balloon" | 0  | 14 | 480  | 7_000  | 50
}

pub fn Balloon.is_animal(self) -> Bool { self is not (:striped | :humbug) }

// Whatever sells better needs a gentler wind, and every animal outsells every plain balloon.
claim every a: Balloon {
  every b: Balloon {
    (a.appeal > b.appeal) == (a.wind_limit < b.wind_limit)
      and (if a.is_animal() and not b.is_animal() { a.appeal > b.appeal })
  }
}

pub spec fn is_in_launch_order(herd: [Balloon]) -> Bool {
  every later in 0..herd.size {
    every earlier in 0..later { herd[earlier].appeal > herd[later].appeal }
  }
}

// A balloon loses 2% of its rated lift for each degree above 10°C, and gains as much below it.
pub fn Balloon.lift(self, temperature: Celsius) -> Kilograms {
  spec hundredths = 100 * @basket - 2 * (temperature - 10) * @basket
  claim 100 * result <= hundredths < 100 * (result + 1)

  @basket * (120 - 2 * temperature) / 100
}

pub proof fn warmer_air_lifts_less(balloon: Balloon, cooler: Celsius, warmer: Celsius) {
  claim if cooler < warmer { balloon.lift(warmer) < balloon.lift(cooler) }
}

pub fn Balloon.resale(self) -> Int {
  claim 5 * result == 3 * @price

  @price * 60 / 100
}

// The gas and the ground crew for one flight.
pub fn Balloon.flight_cost(self) -> Int { 100 + @basket / 4 }

// Permission for a balloon to fly on a morning. Nobody can board without one, and only this module
// can make one.
pub type Launch { pub readonly balloon: Balloon, pub readonly morning: Morning }
  claim @morning.wind <= @balloon.wind_limit and not @morning.is_wet

pub fn permit(balloon: Balloon, morning: Morning) -> Launch? {
  claim (result is none) == (morning.is_wet or morning.wind > balloon.wind_limit)
  claim if result is some(launch) { launch.balloon == balloon and launch.morning == morning }

  if morning.is_wet or morning.wind > balloon.wind_limit { return none }
  Launch { balloon, morning }
}
