// Random inquiries with one tiny ship, scaled so that every rule often decides the answer.
import random
import ./chart { Distance, Port }
import ./inquiry { Cargo, Request, Window }
import ./samples { coastal, example_with_durban, february, with_rates }
import ./ship { Ship, Speed }
import ./units { Hundredths, Price, Time, Usd }

pub fn tiny_world(seed: u64) -> Request {
  var dice = Dice { rng: random.new(seed) }
  names = ["Load", "Discharge", "Open", "East", "West"]
  ports = names.map(name => dice.port(name))

  var distances = List<Distance>()
  for i, from in names {
    for to in names[..i] {
      if not dice.one_in(6) {
        distances.push(Distance { from, to, miles: dice.roll(0, 400) })
      }
    }
  }

  open_port = if dice.one_in(4) { names[dice.roll(0, 4)] } else { "Open" }
  Request { cargo: dice.cargo(), ports, distances, ships: [dice.ship(open_port)] }
}

data Dice { rng: random.Rng }

fn Dice.roll(edit self, low: Int, high: Int) -> Int { low + @rng.below(high - low + 1) }
fn Dice.one_in(edit self, n: Int) -> Bool { @roll(1, n) == 1 }

fn Dice.hundredths(edit self, low: Int, high: Int) -> Hundredths {
  Hundredths.units(@roll(low, high))
}

fn Dice.cents(edit self, low: Int, high: Int) -> Usd { Usd.units(@roll(low, high)) }

fn Dice.port(edit self, name: Str) -> Port {
  sells_fuel = not @one_in(4)
  Port {
    name,
    depth: @hundredths(92, 115),
    keel_clearance: @hundredths(0, 2),
    dues: @cents(0, 100),
    fuel_price: if sells_fuel { @cents(0, 2_000) } else { none },
    fuel_stop_hours: if sells_fuel and (name is "East" | "West" or @one_in(4)) {
      @roll(1, 3)
    } else {
      none
    },
  }
}

fn Dice.cargo(edit self) -> Cargo {
  min_tonnes = @roll(8, 18)
  opens = Time { minutes: @roll(0, 2_000) }
  Cargo {
    min_tonnes,
    max_tonnes: min_tonnes + @roll(0, 9),
    freight_per_tonne: @cents(0, 1_500),
    commission_percent: @hundredths(0, 1_000),
    load_port: "Load",
    loading_window: Window { opens, closes: opens.plus(@roll(0, 3_000)) },
    load_hours: @roll(1, 24),
    discharge_port: "Discharge",
    discharge_hours: @roll(1, 24),
  }
}

fn Dice.ship(edit self, open_port: Str) -> Ship {
  fuel_capacity = @roll(6, 12)
  Ship {
    name: "Tiny",
    open_port,
    open_at: Time { minutes: @roll(0, 500) },
    deadweight: @roll(20, 30),
    stores: @roll(0, 2),
    summer_draft: 1,
    ballast_draft: @hundredths(80, 92),
    tonnes_per_cm: @hundredths(100, 200),
    fuel_capacity,
    fuel_reserve: @roll(0, 2),
    fuel_aboard: @roll(1, fuel_capacity),
    fuel_aboard_price: @cents(0, 1_000),
    port_fuel_per_day: @hundredths(0, 100),
    speeds: List.filled_by(@roll(1, 2), _ => Speed {
      knots: @hundredths(800, 1_600),
      ballast_fuel_per_day: @hundredths(100, 600),
      laden_fuel_per_day: @hundredths(200, 900),
    }),
  }
}

// A world where the ship always fills up, and a tonne of cargo earns about what a tonne of cheaper
// fuel saves, so that the two compete for her capacity.
pub fn close_call(seed: u64) -> Request {
  var request = tiny_world(seed), dice = Dice { rng: random.new(seed +% 1) }
  request.cargo.min_tonnes = 6
  request.cargo.max_tonnes = 30
  request.cargo.freight_per_tonne = dice.cents(400, 600)
  request.cargo.loading_window.closes = Time { minutes: 10_000 }
  request.distances.retain(distance => distance.from != "Discharge" or distance.to != "Load")
  for edit port in request.ports {
    port.fuel_price = if port.name == "Load" { dice.cents(0, 100) } else { dice.cents(450, 650) }
  }

  request
}

// A world where only fuel costs anything, and it's the same everywhere, so that many plans tie.
pub fn dead_heat(seed: u64) -> Request {
  var request = tiny_world(seed)
  request.cargo.freight_per_tonne = 0
  price = Price.units(Int(seed % 2))
  request.ships[0].fuel_aboard_price = price
  for edit port in request.ports {
    port.dues = 0
    port.fuel_price = price
  }

  request
}

// A world where any port may be too shallow for her, or only just deep enough.
pub fn shallow_anywhere(seed: u64) -> Request {
  var request = tiny_world(seed), dice = Dice { rng: random.new(seed +% 1) }
  for edit port in request.ports { port.depth = dice.hundredths(86, 100) }
  request
}

// The same world, with its ports in any order. The least cargo and her reserve alone only just fit
// the load and discharge ports, and any other port may be too shallow.
pub fn with_ends_barely_deep(take request: Request, seed: u64) -> Request {
  var dice = Dice { rng: random.new(seed +% 4) }
  ship = request.ships[0]
  least = ship.draft(min(request.cargo.min_tonnes + ship.fuel_reserve, ship.max_load()))
  dice.rng.shuffle(edit request.ports)
  for edit port in request.ports {
    lowest = if port.name is "Load" | "Discharge" { 0 } else { -12 }
    port.depth = least + port.keel_clearance + dice.hundredths(lowest, 4)
  }

  request
}

// The same world, with her speeds and the distances in another order.
pub fn reordered(take request: Request, seed: u64) -> Request {
  var rng = random.new(seed +% 5)
  request.ships[0].speeds.reverse()
  rng.shuffle(edit request.distances)
  request
}

// The same world, where the cargo has any mix of the charter's terms.
pub fn with_terms(take request: Request, seed: u64) -> Request {
  var dice = Dice { rng: random.new(seed +% 2) }
  request.ships[0].hold_capacity = dice.roll(12, 40)
  if dice.one_in(2) { request.cargo.stowage_factor = dice.hundredths(100, 170) }
  if dice.one_in(2) { request.cargo.load_cost_per_tonne = dice.cents(0, 200) }
  if dice.one_in(2) { request.cargo.discharge_cost_per_tonne = dice.cents(0, 200) }
  if not dice.one_in(3) {
    request.cargo.load_tonnes_per_day = dice.roll(5, 100)
    request.cargo.load_hours = dice.roll(0, 3)
  }

  if not dice.one_in(3) {
    request.cargo.discharge_tonnes_per_day = dice.roll(5, 100)
    request.cargo.discharge_hours = dice.roll(0, 3)
  }

  request
}

// The same world, where fuel comes first in most of the ports that sell it. Stays burn more, so
// that it often matters.
pub fn with_fuel_first(take request: Request, seed: u64) -> Request {
  var dice = Dice { rng: random.new(seed +% 3) }
  request.ships[0].port_fuel_per_day += dice.hundredths(0, if dice.one_in(2) { 300 } else { 1_500 })
  for edit port in request.ports {
    port.fuel_first = port.fuel_price is not none and not dice.one_in(3)
    if port.fuel_stop_hours is not none { port.fuel_stop_hours = dice.roll(1, 12) }
  }

  request
}

// A world where she comes with more fuel than she needs, and may burn it faster than she loads, so
// that a larger cargo may fit where a smaller one doesn't.
pub fn burning_off(seed: u64) -> Request {
  var request = tiny_world(seed), dice = Dice { rng: random.new(seed +% 1) }
  request.cargo = Cargo {
    ..request.cargo,
    min_tonnes: 3,
    max_tonnes: 12,
    loading_window: Window { opens: Time { minutes: 0 }, closes: Time { minutes: 10_000 } },
    load_tonnes_per_day: dice.roll(15, 50),
    load_hours: 0,
    discharge_hours: 1,
  }

  request.ships[0] = Ship {
    ..request.ships[0],
    open_port: if dice.one_in(2) { "Load" } else { "Open" },
    deadweight: 30,
    stores: 0,
    ballast_draft: 0.5,
    fuel_capacity: 30,
    fuel_aboard: dice.roll(26, 30),
    port_fuel_per_day: dice.hundredths(3_000, 7_000),
  }

  for edit distance in request.distances { distance.miles /= 4 }
  for edit port in request.ports {
    port.depth = if port.name == "Discharge" { dice.hundredths(91, 98) } else { 2 }
  }

  request
}

// Each kind of tiny world, with fuel that comes first.
pub fn worlds_with_fuel_first(seed: u64) -> List<Request> {
  worlds = [tiny_world(seed), close_call(seed), dead_heat(seed), shallow_anywhere(seed)]
  (worlds + worlds.map(world => with_terms(world, seed)) + [burning_off(seed)]).map(
    world => with_fuel_first(world, seed)
  )
}

// The sample's Panamax, with too much cargo for the model, and terms that make her best hard to
// guess.
pub fn full_size(seed: u64) -> Request {
  var request = example_with_durban(), dice = Dice { rng: random.new(seed) }
  min_tonnes = dice.roll(45_000, 60_000)
  request.cargo = Cargo {
    ..request.cargo,
    min_tonnes,
    max_tonnes: min_tonnes + dice.roll(0, 8_000),
    freight_per_tonne: dice.cents(500, 6_000),
    load_tonnes_per_day: dice.roll(2_000, 20_000),
    load_hours: dice.roll(0, 24),
    load_cost_per_tonne: if dice.one_in(4) { dice.cents(0, 4_000) } else { 0 },
    discharge_tonnes_per_day: dice.roll(2_000, 20_000),
  }

  request.ships[0].fuel_aboard = dice.roll(250, 2_000)
  request.ships[0].port_fuel_per_day = dice.hundredths(0, if dice.one_in(2) { 500 } else { 15_000 })
  for edit port in request.ports[1..] {
    port.depth = dice.hundredths(1_150, 1_500)
    if port.fuel_price is not none { port.fuel_price = dice.cents(44_000, 56_000) }
  }

  request
}

// A voyage of 65 to 1,950 miles with twelve fuel stops, where the stays may be most of it. Her
// tanks, the price of her own fuel or a shallow stop may each decide her cargo.
pub fn short_voyage(seed: u64) -> Request {
  var dice = Dice { rng: random.new(seed) }
  var request = with_rates(coastal(), dice.rate(), dice.rate())
  request.cargo.min_tonnes = dice.roll(1, 50_000)
  request.cargo.freight_per_tonne = dice.cents(1_000, 10_000)
  tenths = dice.roll(1, 30)
  for edit distance in request.distances { distance.miles = distance.miles * tenths / 10 }

  fuel_capacity = dice.roll(300, if dice.one_in(2) { 600 } else { 2_000 })
  request.ships[0] = Ship {
    ..request.ships[0],
    open_at: february("01T00:00").plus(dice.roll(0, 8 * 24 * 60)),
    fuel_capacity,
    fuel_aboard: dice.roll(200, fuel_capacity),
    fuel_aboard_price: if dice.one_in(5) { 0 } else { dice.cents(30_000, 80_000) },
    port_fuel_per_day: dice.hundredths(0, 800),
    speeds: dice.rng.sample(request.ships[0].speeds, 3),
  }

  for edit port in request.ports[3..] {
    port.depth = if dice.one_in(4) { 12 } else { 20 }
    port.dues = dice.cents(0, 500_000)
    port.fuel_price = dice.cents(45_000, 70_000)
    port.fuel_stop_hours = dice.roll(1, 24)
    port.fuel_first = dice.one_in(4)
  }

  request
}

fn Dice.rate(edit self) -> Int {
  @roll(500, if @one_in(2) { 1_500 } else { 10_000 })
}
