import ./samples { aurora, example_with_durban, with_typical_rates }

test "without rates, all that her holds take is one band" {
  cargo = Cargo { ..example_with_durban().cargo, stowage_factor: 1.36 }
  expect all_bands(cargo, Ship { ..aurora(), hold_capacity: 76_160 })
    == [Band { least: 50_000, most: 56_000, load_hours: 96, discharge_hours: 72 }]
  expect all_bands(cargo, Ship { ..aurora(), hold_capacity: 67_999 }) == []
}

test "a band ends where one more tonne would take another hour at either port" {
  cargo = Cargo { ..with_typical_rates(example_with_durban()).cargo, max_tonnes: 50_700 }
  expect all_bands(cargo, aurora()) == [
    Band { least: 50_000, most: 50_000, load_hours: 162, discharge_hours: 120 },
    Band { least: 50_001, most: 50_333, load_hours: 163, discharge_hours: 121 },
    Band { least: 50_334, most: 50_416, load_hours: 164, discharge_hours: 121 },
    Band { least: 50_417, most: 50_666, load_hours: 164, discharge_hours: 122 },
    Band { least: 50_667, most: 50_700, load_hours: 165, discharge_hours: 122 },
  ]
}

test "at under a tonne an hour, each tonne is a band" {
  cargo = Cargo {
    ..example_with_durban().cargo,
    min_tonnes: 1,
    max_tonnes: 3,
    discharge_tonnes_per_day: 1,
  }

  expect all_bands(cargo, aurora()).map(band => "{band.least} {band.most} {band.discharge_hours}")
    == ["1 1 96", "2 2 120", "3 3 144"]
}
