test "a time is read in any zone, and written in UTC" {
  expect Time.read("2027-02-01T06:30:00-03:00")?.text() == "2027-02-01T09:30:00Z"
}

test "a time has to be in whole minutes" {
  expect Time.read(each("2027-02-01T06:30:01Z", "2027-02-01T06:30:00.5Z", "2027-02-01", "")) is none
}

test "a time reads back" (given: GivenTime) { expect Time.read(given.text()) == given }

expect Time { minutes: start_of_year_3000 }.text() == "3000-01-01T00:00:00Z"
