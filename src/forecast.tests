import ./parade { Halt }

// The fiddles have just passed A, the mayor is 14 paces short of it, and the whale is on B.
test "the forecast finds the first gap that's long enough" {
  forecast = Forecast(Parade())
  expect forecast.first_gap(:b, 0, 3) == 3
  expect forecast.first_gap(:b, 4, 3) == 9
  expect forecast.first_gap(:b, 0, 4) == 9
  expect forecast.first_gap(:a, 0, 12) == 2
  expect forecast.first_gap(:a, 3, 12) == 2 + town.lap
  expect forecast.first_gap(:a, 0, 13) is none
  expect forecast.first_gap(:a, horizon + 1, 1) is none
}

test "the forecast knows of planned halts and turns" {
  halting = Parade().with_order(:fiddles, :halt(Halt { after_paces: 5, beats: 5 }))
  expect Forecast(halting).first_gap(:b, 0, 8) == 3

  expect Forecast(Parade()).first_gap(:c, 0, 100) == 0
  turning = Parade().with_order(:whale, :turn(:outer))
  expect Forecast(turning).first_gap(:c, 0, 100) is none
}

test "a short forecast has just the gaps that end within it" {
  expect Forecast(Parade(), 13).first_gap(:b, 0, 4) == 9
  expect Forecast(Parade(), 12).first_gap(:b, 0, 4) is none
}
