import ./inquiry { Inquiry }
import ./route { all_routes }
import ./samples { aurora, example_with_durban, fast, february, slow }

// Aurora's timetable for the direct route, with a window between two times in February.
fn direct(pace: Pace, opens: Str, closes: Str) -> List<Visit>? {
  route = all_routes(Inquiry.new(example_with_durban()), aurora())[0]
  band = Band { least: 50_000, most: 65_000, load_hours: 96, discharge_hours: 72 }
  timetable(aurora(), route, pace, band, Window {
    opens: february(opens),
    closes: february(closes),
  })
}

const slow_then_fast: Pace = Pace { ballast: slow, laden: fast }

test sailing_minutes {
  0, 10   => 0
  240, 10 => 1440
  1, 12.5 => 5
  100, 7  => 858
}

test fuel_burned {
  20, 0      => 0
  20, 1      => 1
  20, 1440   => 20
  28.5, 1440 => 29
}

test "each passage has its own speed and consumption" {
  visits = direct(slow_then_fast, "10T00:00", "15T00:00") else panic("she's in time")
  expect visits.map(visit => "{visit.arrives} {visit.departs} {visit.sea_fuel} {visit.port_fuel}")
    == [
      "2027-02-01T00:00:00Z 2027-02-01T00:00:00Z 0 0",
      "2027-02-11T00:00:00Z 2027-02-15T00:00:00Z 150 12",
      "2027-03-27T00:00:00Z 2027-03-30T00:00:00Z 1600 9",
    ]
}

test "a fuel stop takes the port's hours, and the other stays take the band's" {
  request = example_with_durban()
  route = all_routes(Inquiry.new(request), aurora())[1]
  band = Band { least: 1, most: 1, load_hours: 96, discharge_hours: 72 }
  visits = timetable(aurora(), route, slow_then_fast, band, request.cargo.loading_window)
    else panic("she's in time")
  expect visits.map(visit => (visit.departs.minutes - visit.starts.minutes) / 60) == [0, 96, 24, 72]
}

test "an early ship waits for the window, and burns fuel while she does" {
  visits = direct(slow_then_fast, "13T00:00", "15T00:00") else panic("she's in time")
  expect visits[1].arrives == february("11T00:00")
  expect visits[1].starts == february("13T00:00")
  expect visits[1].port_fuel == 18
}

test "she may arrive as the window closes, but not a minute later" {
  expect direct(slow_then_fast, "05T00:00", "11T00:00") is not none
  expect direct(slow_then_fast, "05T00:00", "10T23:59") is none
  expect direct(Pace { ballast: fast, laden: slow }, "05T00:00", "10T23:59") is not none
}
