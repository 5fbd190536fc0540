// Round-numbered inputs that the tests share, and vary.
import ./ship { Ship, Speed }
import ./units { GivenTime, Time }

// A time in February 2027, such as "01T06:00".
pub fn february(day_and_time: Str) -> GivenTime {
  Time.read("2027-02-{day_and_time}:00Z") else panic("that's a time")
}

pub const slow: Speed = Speed { knots: 10, ballast_fuel_per_day: 15, laden_fuel_per_day: 20 }
pub const fast: Speed = Speed { knots: 12.5, ballast_fuel_per_day: 30, laden_fuel_per_day: 40 }

// She can carry 60,000 tonnes of cargo and fuel, and then draws 13 metres.
pub fn aurora() -> Ship {
  Ship {
    name: "Aurora",
    open_port: "Dakar",
    open_at: february("01T00:00"),
    deadweight: 60_500,
    stores: 500,
    summer_draft: 13,
    ballast_draft: 7,
    tonnes_per_cm: 60,
    fuel_capacity: 2_000,
    fuel_reserve: 100,
    fuel_aboard: 500,
    fuel_aboard_price: 550,
    port_fuel_per_day: 3,
    speeds: [slow, fast],
  }
}
