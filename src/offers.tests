const spot = Offer { tier: :cheap, price: 30, speed: 100 }

expect spot.time_needed(100) == 3_605
expect spot.time_allowed(100) == 4_025
expect spot.max_charge(100) == 34
expect [0, 1, 120, 121].map(seconds => spot.charge(seconds)) == [0, 1, 1, 2]

test "the largest job has a price on the slowest and dearest machine" {
  worst = Offer { tier: :reliable, price: 1_000_000, speed: 1 }
  expect worst.max_charge(units.max_work) == 1_100_000_000_018_056
}
