// The cargoes that a ship could load, divided by how long they keep her in port. All the cargoes of
// a band share one timetable, so the best of them is just the most profitable.
import ./inquiry { stay_hours, Cargo }
import ./rules
import ./ship { Ship }
import ./units { Hours, Tonnes, WorkRate }

// Every cargo from `least` to `most` tonnes takes these hours.
pub data Band { least: Tonnes, most: Tonnes, load_hours: Hours, discharge_hours: Hours }
  where 1 <= least <= most

// Lightest first. There's one band if the cargo has no rates, and never more than 20,000.
pub fn all_bands(cargo: Cargo, ship: Ship) -> List<Band> {
  claim are_her_bands(cargo, ship, result)
  claim result.is_empty() == not rules.holds_take(cargo, ship, cargo.min_tonnes)
  claim never panics

  var bands = List<Band>(), least: Int = cargo.min_tonnes
  while least <= cargo.most_for(ship) {
    invariant every done in bands { done.most < least and done.is_for(cargo, ship) }
    invariant are_in_order(bands)
    invariant cargo.has_a_rate()
      or bands.is_empty()
      or (bands.size == 1 and least > cargo.most_for(ship))

    band = band_from(cargo, Tonnes(least), cargo.most_for(ship))
    bands.push(band)
    least = band.most + 1
  }

  bands
}

fn band_from(cargo: Cargo, least: Tonnes, limit: Tonnes) -> Band {
  proved require cargo.min_tonnes <= least <= limit <= cargo.max_tonnes
  claim result.least == least and result.most <= limit and result.has_right_hours(cargo)
  claim cargo.has_a_rate() or result.most == limit
  claim never panics

  most = min(
    most_in_same_hours(least, cargo.load_tonnes_per_day, limit),
    most_in_same_hours(least, cargo.discharge_tonnes_per_day, limit),
  )

  Band {
    least,
    most,
    load_hours: stay_hours(least, cargo.load_tonnes_per_day, cargo.load_hours),
    discharge_hours: stay_hours(least, cargo.discharge_tonnes_per_day, cargo.discharge_hours),
  }
}

fn most_in_same_hours(tonnes: Tonnes, per_day: WorkRate?, limit: Tonnes) -> Tonnes {
  rate = per_day else return limit
  min(stay_hours(tonnes, rate, 0) * rate / 24, limit)
}

// They have every cargo that the charter allows and her holds take, and no other.
pub spec fn are_her_bands(cargo: Cargo, ship: Ship, bands: [Band]) -> Bool {
  (every band in bands { band.is_for(cargo, ship) })
    and (every tonnes in cargo.min_tonnes..=cargo.max_tonnes {
      if rules.holds_take(cargo, ship, tonnes) {
        any band in bands { band.least <= tonnes <= band.most }
      }
    })
    and are_in_order(bands)
    and (cargo.has_a_rate() or bands.size <= 1)
}

spec fn are_in_order(bands: [Band]) -> Bool {
  every i, band in bands {
    every later in bands[i..] {
      band.most <= later.most and band.load_hours <= later.load_hours
    }
  }
}

pub spec fn Band.is_for(self, cargo: Cargo, ship: Ship) -> Bool {
  cargo.min_tonnes <= @least
    and @most <= cargo.max_tonnes
    and rules.holds_take(cargo, ship, @most)
    and @has_right_hours(cargo)
}

spec fn Band.has_right_hours(self, cargo: Cargo) -> Bool {
  every tonnes in @least..=@most {
    rules.load_hours(cargo, tonnes) == @load_hours
      and rules.discharge_hours(cargo, tonnes) == @discharge_hours
  }
}
