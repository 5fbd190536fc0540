// Inquiries that are too large for the model, each built around one plan that has to be the best.
import random
import ./chart { max_fuel_ports, Distance, Port }
import ./inquiry { Request }
import ./route { max_fuel_stops }
import ./samples { example_with_durban }
import ./ship { max_speeds, Speed }
import ./units { Knots }

// The best plan's speeds and fuel stops, by their places in the request. No port is used twice.
pub data Needle { ballast: Int, laden: Int, ballast_stops: List<Int>, laden_stops: List<Int> }

// The last of the 898,704 plans that she tries.
pub const last_needle: Needle = Needle {
  ballast: 11,
  laden: 11,
  ballast_stops: [11, 10, 9],
  laden_stops: [],
}

// Any speeds, and any route that makes this many stops.
pub fn draw_needle(seed: u64, stops: Int) -> Needle {
  require 0 <= stops <= max_fuel_stops

  var rng = random.new(seed)
  ports = rng.sample(List.filled_by(max_fuel_ports, i => i), stops)
  in_ballast = rng.between(0, stops)
  Needle {
    ballast: rng.below(max_speeds),
    laden: rng.below(max_speeds),
    ballast_stops: copy ports[..in_ballast],
    laden_stops: copy ports[in_ballast..],
  }
}

pub fn Needle.ports(self) -> List<Text> {
  [Text("Dakar")]
    + @ballast_stops.map(i => "F{i}")
    + [Text("Santos")]
    + @laden_stops.map(i => "F{i}")
    + [Text("Qingdao")]
}

// The largest ship and chart, with a distance between every two ports. Other plans work too, but
// every other leg is longer than her whole route, and every other speed burns half as much again.
pub fn Needle.in_haystack(self) -> Request {
  var request = example_with_durban()
  request.cargo.loading_window.opens = request.ships[0].open_at
  request.cargo.loading_window.closes = request.ships[0].open_at.plus(200 * 24 * 60)
  request.ships[0].speeds = List.filled_by(max_speeds, i => Speed {
    knots: Knots.units(1_000 + i * 5 % max_speeds),  // These are all different, and in no order.
    ballast_fuel_per_day: if i == @ballast { 10 } else { 15 },
    laden_fuel_per_day: if i == @laden { 20 } else { 30 },
  })

  singapore = request.ports[4]
  request.ports =
    request.ports[..3] + List.filled_by(max_fuel_ports, i => Port { ..singapore, name: "F{i}" })
  request.distances = []
  for i, from in request.ports {
    for to in request.ports[..i] {
      miles = if @sails_between(from.name, to.name) { 1_200 } else { 9_000 }
      request.distances.push(Distance { from: from.name, to: to.name, miles })
    }
  }

  request
}

pub fn Needle.without_other_speeds(self, take request: Request) -> Request {
  speeds = request.ships[0].speeds
  request.ships[0].speeds = [speeds[@ballast], speeds[@laden]]
  request
}

pub fn Needle.without_other_routes(self, take request: Request) -> Request {
  request.distances.retain(distance => @sails_between(distance.from, distance.to))
  request
}

fn Needle.sails_between(self, a: Str, b: Str) -> Bool {
  ports = @ports()
  ports.find(a) is some(i) and ports.find(b) is some(j) and (i - j).abs() == 1
}
