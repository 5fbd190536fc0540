import ./samples { aurora }

test "she rises a centimetre for each 60 tonnes, as far as her ballast draft" {
  ship = aurora()
  expect ship.draft(60_000) == 13
  expect ship.draft(59_941) == 13
  expect ship.draft(59_940) == 12.99
  expect ship.draft(54_000) == 12
  expect ship.draft(0) == 7
}

test "shallow water limits her load, and deep water doesn't raise it" {
  ship = aurora()
  expect ship.max_load_at(1200) == 54_000
  expect ship.max_load_at(700) == 24_000
  expect ship.max_load_at(699) < 0
  expect ship.max_load_at(2000) == 60_000
}
