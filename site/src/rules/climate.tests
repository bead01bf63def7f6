test "a pull fades away on each side, and stops at the present" {
  var climate = Climate(:steady)
  climate.pull(900, 1000, -40_000)
  expect [899, 900, 1000, 1200, 1400].map(century => Int(climate.levels[century]))
    == [0, -33_750, -40_000, -20_000, 0]
}

test "an ice age takes the sea down slowly, and gives it back" {
  var climate = Climate(:steady)
  climate.follow(100, :ice_ages)
  expect climate.levels[850] < -60_000 and climate.levels[1100] > -5000
}

test "a sea that's dropped and later put back stays where it's put" {
  var climate = Climate(:steady)
  climate.pull(0, 0, -100_000)
  climate.pull(200, 200, 0)
  expect climate.levels[200..].max() == 0
}
