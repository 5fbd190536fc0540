// The quantities that a broker supplies. Their ranges are far beyond any real ship's, and are
// checked as a request is read.
import time

pub type Name = Text where 1 <= it.size <= 100
pub type Tonnes = Int where 0 <= it <= 1_000_000
pub type Miles = Int where 0 <= it <= 50_000  // nautical miles
pub const max_hours = 10_000
pub type Hours = Int where 1 <= it <= max_hours
pub type HoursOrZero = Int where 0 <= it <= max_hours
pub type WorkRate = Int where 1 <= it <= 1_000_000  // tonnes of cargo per day
pub type CubicMetres = Int where 1 <= it <= 1_000_000

pub type Hundredths = Decimal(2)
pub type Metres = Hundredths where 0 <= it <= 1_000  // `units` counts centimetres.
pub type Knots = Hundredths where 1 <= it <= 100
pub type TonnesPerDay = Hundredths where 0 <= it <= 1_000
pub type TonnesPerCm = Hundredths where 1 <= it <= 1_000
pub type StowageFactor = Hundredths where 0.1 <= it <= 10  // cubic metres per tonne
pub type Percent = Hundredths where 0 <= it <= 100

pub type Usd = Decimal(2)
pub type Price = Usd where 0 <= it <= 100_000  // for one tonne
pub type Dues = Usd where 0 <= it <= 100_000_000

pub const minutes_per_day = 24 * 60

// A time in whole minutes since 1970 began in UTC. It's written as RFC 3339.
pub data Time { minutes: Int }

pub const start_of_year_3000 = 541_728_000

// The times that a broker may give, which leave room for any voyage before the year 9999.
pub type GivenTime = Time
  where 0 <= it.minutes < start_of_year_3000, "must be in the years 1970 to 2999"

pub fn Time.plus(self, minutes: Int) -> Time { Time { minutes: @minutes + minutes } }

pub Time is Shown, FromText {
  misfit = "must be a time in whole minutes, such as 2027-02-01T06:00:00Z"

  fn text(self) -> Text { "{time.Timestamp.of(Moment.from_seconds(@minutes * 60))}" }

  fn read(text: Str) -> Time? {
    moment = try time.parse(text)
    if moment.round_down(1m) == moment { Time { minutes: moment.seconds() / 60 } } else { none }
  }
}
