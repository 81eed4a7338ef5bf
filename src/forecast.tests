import ./tally { Tally }

const two_lines = [
  SizeRange { min_count: 20, max_count: 40 },
  SizeRange { min_count: 41, max_count: 100 },
]

// The kilograms that are left. The forecast and the loads are given as counts and kilograms.
fn left_of(forecast: [(Int, Int)], received: [(Int, Int)]) -> List<Int> {
  weights = forecast.map(((count_per_kg, kg)) => Weight { count_per_kg, kg })
  loads = received.map(((count_per_kg, kg)) => WeighedLoad {
    count_per_kg,
    arrived: 0,
    tally: Tally.all_waiting(kg),
  })

  to_come(weights, loads, two_lines).map(remainder => Int(remainder.kg))
}

test "a load comes off its own size first, and then off its line's others in order" {
  forecast = [(40, 100), (60, 100), (20, 100), (30, 100)]
  expect left_of(forecast, []) == [100, 100, 100, 100]
  expect left_of(forecast, [(30, 99)]) == [100, 100, 100, 1]
  expect left_of(forecast, [(30, 250)]) == [0, 100, 50, 0]
  expect left_of(forecast, [(25, 150)]) == [0, 100, 50, 100]
}

test "nothing goes below 0, or comes off another line" {
  expect left_of([(40, 100), (41, 100)], [(40, 1_000_000)]) == [0, 100]
  expect left_of([], [(40, 100)]).is_empty()
}

test "a size that's in the forecast twice comes off both before any other" {
  expect left_of([(20, 100), (30, 100), (30, 100)], [(30, 150)]) == [100, 0, 50]
}

test "a size that no line takes comes off only itself" {
  expect left_of([(30, 100), (110, 100), (120, 100)], [(120, 500)]) == [100, 100, 0]
}
