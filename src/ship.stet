// A ship's particulars, and how deep she sits. Her "load" is her cargo and fuel together.
import ./units {
  CubicMetres, GivenTime, Knots, Metres, Name, Price, Tonnes, TonnesPerCm, TonnesPerDay,
}

pub const max_speeds = 12

pub data Speed {
  knots: Knots,
  ballast_fuel_per_day: TonnesPerDay,
  laden_fuel_per_day: TonnesPerDay,
}

pub type Speeds = List<Speed> where 1 <= it.size <= max_speeds

pub data Ship {
  name: Name,
  open_port: Name,  // where she's free of her last cargo
  open_at: GivenTime,
  deadweight: Tonnes,  // all that she can carry, which brings her down to `summer_draft`
  stores: Tonnes,      // the part of that which water, stores and crew take up
  summer_draft: Metres,
  ballast_draft: Metres,  // the least that she sails at, with water for ballast
  tonnes_per_cm: TonnesPerCm,
  hold_capacity: CubicMetres? = none,
  fuel_capacity: Tonnes,
  fuel_reserve: Tonnes,
  fuel_aboard: Tonnes,
  fuel_aboard_price: Price,
  port_fuel_per_day: TonnesPerDay,
  speeds: Speeds,
}
  where stores <= deadweight, "can't have more stores than deadweight",
    ballast_draft <= summer_draft, "can't have a ballast_draft over her summer_draft",
    fuel_aboard <= fuel_capacity, "can't have more fuel_aboard than fuel_capacity"

pub fn Ship.max_load(self) -> Tonnes { @deadweight - @stores }

// Whether she draws `limit_cm` or less. She rises a centimetre from her summer draft for every
// `tonnes_per_cm` that she's short of her deadweight.
pub spec fn Ship.draws_at_most(self, load: Int, limit_cm: Int) -> Bool {
  @ballast_draft.units <= limit_cm
    and (@summer_draft.units - limit_cm) * @tonnes_per_cm.units
      <= (@deadweight - @stores - load) * 100
}

// Her draft, rounded up to a whole centimetre.
pub fn Ship.draft(self, load: Int) -> Metres {
  require 0 <= load <= @max_load()
  claim @draws_at_most(load, result.units) and not @draws_at_most(load, result.units - 1)

  rise_cm = (@max_load() - load) * 100 / @tonnes_per_cm.units
  Metres.units(max(@summer_draft.units - rise_cm, @ballast_draft.units))
}

// The heaviest load with which she draws `limit_cm` or less. It's negative if she's too deep even
// when she's empty.
pub fn Ship.max_load_at(self, limit_cm: Int) -> Int {
  claim result <= @max_load()
  claim every load in 0..=@max_load() { (load <= result) == @draws_at_most(load, limit_cm) }

  if limit_cm < @ballast_draft.units { return -1 }
  rise_cm = max(@summer_draft.units - limit_cm, 0)
  @max_load() - (rise_cm * @tonnes_per_cm.units).ceil_div(100)
}
