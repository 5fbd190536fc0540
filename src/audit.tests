import ./accounts { Accounts }
import ./answers { estimate_for }
import ./inquiry { Request }
import ./samples { aurora, change_port, example_with_durban, fast, february }
import ./units { CubicMetres }

// Aurora arrives in Santos on the 11th, leaves it with 903 tonnes of fuel and a draft of 13 metres,
// and is down to her reserve in Singapore, where she arrives drawing 12.87 and leaves at 12.91.
fn sample_estimate() -> Estimate { estimate_for(example_with_durban()) }

// Whether that estimate would still be sound if the broker had supplied something else.
fn holds_if(change: fn(edit Request)) -> Bool {
  var request = example_with_durban()
  change(edit request)
  is_sound(Inquiry.new(request), request.ships[0], sample_estimate())
}

fn holds_if_doctored(change: fn(edit Estimate)) -> Bool {
  var estimate = sample_estimate()
  change(edit estimate)
  is_sound(Inquiry.new(example_with_durban()), aurora(), estimate)
}

test "the audit catches a missed window" {
  expect holds_if(request => request.cargo.loading_window.closes = february("11T00:00"))
  expect not holds_if(request => request.cargo.loading_window.closes = february("10T23:59"))
  expect not holds_if(request => request.cargo.loading_window.opens = february("11T00:01"))
  expect not holds_if(request => request.ships[0].open_at = february("01T00:01"))
  expect not holds_if(request => request.distances[0].miles = 2_401)
  expect not holds_if(request => request.cargo.load_hours = 97)
  expect not holds_if(request => request.ships[0].speeds = [fast])
  expect not holds_if_doctored(estimate => estimate.calls[1].arrives = february("10T23:59"))
}

// Her 59,097 tonnes take 96 hours at 14,775 a day, and 72 at 19,699.
test "the audit catches a stay that isn't for her cargo at the charter's rate" {
  (load_rate, discharge_rate, is_right) = each<(WorkRate, WorkRate, Bool)>(
    (14_775, 19_699, true),
    (14_774, 19_699, false),
    (14_930, 19_699, false),
    (14_775, 19_698, false),
    (14_775, 19_977, false),
  )
  holds = holds_if(request => request.cargo = Cargo {
    ..request.cargo,
    load_tonnes_per_day: load_rate,
    load_hours: 0,
    discharge_tonnes_per_day: discharge_rate,
    discharge_hours: 0,
  })

  expect holds == is_right
}

test "the audit catches a shortage of fuel" {
  expect not holds_if(request => request.ships[0].fuel_reserve = 101)
  expect not holds_if(request => request.ships[0].fuel_aboard = 499)
  expect not holds_if(request => request.ships[0].speeds[0].laden_fuel_per_day = 20.01)
  expect not holds_if(request => request.ships[0].speeds[0].ballast_fuel_per_day = 15.01)
  expect not holds_if(request => request.ships[0].port_fuel_per_day = 3.01)
  expect not holds_if(request => request.ports[1].fuel_price = none)
  expect holds_if(request => request.ships[0].fuel_capacity = 903)
  expect not holds_if(request => request.ships[0].fuel_capacity = 902)
  expect not holds_if_doctored(estimate => estimate.calls[2].fuel_bought = 208)
  expect not holds_if_doctored(estimate => estimate.calls[3].fuel_on_arrival = 110)
}

test "the audit catches a ship that's too deep or too heavy" {
  (name, deepest) =
    each(("Dakar", Metres(7)), ("Santos", 13), ("Singapore", 12.91), ("Qingdao", 12.87))
  expect holds_if(request => change_port(edit request, name, port => port.depth = deepest))
  expect not holds_if(
    request => change_port(edit request, name, port => port.depth = deepest - 0.01)
  )
  expect not holds_if(request => request.ports[1].keel_clearance = 2.01)
  expect not holds_if(request => request.ships[0].stores = 501)
  expect not holds_if_doctored(estimate => estimate.calls[1].draft_on_departure = 12)
}

// In this estimate she arrives in Singapore with just her reserve.
test "the audit counts fuel toward a stay only where it comes first" {
  (fuel_first, reserve) = (each(true, false), each(Tonnes(100), 101))
  var request = example_with_durban()
  request.ports[4].fuel_first = true
  estimate = estimate_for(request)
  request.ports[4].fuel_first = fuel_first
  request.ships[0].fuel_reserve = reserve
  expect is_sound(Inquiry.new(request), request.ships[0], estimate)
    == (fuel_first and reserve == 100)
}

// If fuel came first in Santos, she'd have 915 tonnes there.
test "the audit catches fuel that comes first and overfills her tanks" {
  capacity = each(Tonnes(914), 915)
  holds = holds_if(request => {
    request.ports[1].fuel_first = true
    request.ships[0].fuel_capacity = capacity
  })

  expect holds == (capacity == 915)
}

// She leaves Singapore as deep as it allows, after burning 3 tonnes there.
test "the audit catches fuel that comes first and makes her too deep" {
  var request = example_with_durban()
  request.distances.remove(1)
  request.ports[4].depth = 12.9
  estimate = estimate_for(request)
  request.ports[4].fuel_first = true
  expect not is_sound(Inquiry.new(request), aurora(), estimate)

  request.ports[4].depth = 12.91
  expect is_sound(Inquiry.new(request), aurora(), estimate)
}

// With so far to go from Singapore, she leaves it as heavy as she can be.
test "the audit catches fuel that comes first and makes her too heavy" {
  var request = example_with_durban()
  request.distances.remove(1)
  request.distances[4].miles = 12_000
  estimate = estimate_for(request)
  expect is_sound(Inquiry.new(request), aurora(), estimate)

  request.ports[4].fuel_first = true
  expect not is_sound(Inquiry.new(request), aurora(), estimate)
}

// At 2 cubic metres a tonne, her 59,097 tonnes fill 118,194.
test "the audit catches a cargo that overfills her holds, or holds that are misstated" {
  (capacity, hold_tonnes, is_right) = each<(CubicMetres, Int?, Bool)>(
    (118_194, 59_097, true),
    (118_193, 59_096, false),
    (118_193, 59_097, false),
    (118_196, 59_097, false),
    (118_194, none, false),
  )
  var request = example_with_durban()
  request.cargo.stowage_factor = 2
  request.ships[0].hold_capacity = capacity
  estimate = Estimate { ..sample_estimate(), hold_tonnes }
  expect is_sound(Inquiry.new(request), request.ships[0], estimate) == is_right
  expect not holds_if_doctored(doctored => doctored.hold_tonnes = 59_097)
}

test "the audit catches an estimate for some other voyage" {
  expect not holds_if(request => request.cargo.min_tonnes = 59_098)
  expect not holds_if(request => request.cargo.max_tonnes = 59_096)
  expect not holds_if(request => request.cargo.discharge_port = "Durban")
  expect not holds_if(request => request.cargo.load_port = "Durban")
  expect not holds_if(request => request.ships[0].open_port = "Durban")
  expect not holds_if_doctored(estimate => estimate.calls = [])
  expect not holds_if_doctored(estimate => estimate.calls[1].purpose = :fuel)
  expect not holds_if_doctored(estimate => estimate.calls[0].miles = 1)
  expect not holds_if_doctored(estimate => estimate.calls[0].sea_fuel = 1)
}

// Each of these is wrong in just one way, so no other part of the audit would catch it.
test "the audit catches figures that don't follow from the ones before" {
  expect not holds_if_doctored(estimate => {
    estimate.calls[2].fuel_on_arrival += 1
    estimate.calls[2].fuel_on_departure += 1
  })

  expect not holds_if_doctored(estimate => {
    // She starts loading a minute before she arrives, and stays a minute ahead.
    for edit call in estimate.calls[1..] {
      if call.purpose is not :load { call.arrives.minutes -= 1 }
      call.starts.minutes -= 1
      call.departs.minutes -= 1
    }

    estimate.accounts = Accounts.new(estimate.accounts.items, estimate.accounts.minutes - 1)
  })

  expect not holds_if(request => request.ports[4].fuel_stop_hours = 23)
  expect not holds_if(request => request.ports[4].fuel_stop_hours = 25)
  expect not holds_if(request => request.ports[4].fuel_stop_hours = none)
}

// The items are freight, commission, dues and fuel at Santos, dues and fuel at Singapore, dues at
// Qingdao, and fuel from her tanks. However they're changed here, they still add up.
fn holds_if_charged(change: fn(edit List<Item>)) -> Bool {
  holds_if_doctored(estimate => {
    var items = estimate.accounts.items
    change(edit items)
    estimate.accounts = Accounts.new(items, estimate.accounts.minutes)
  })
}

test "the audit catches an item that's missing, repeated or a cent out" {
  at = each(0..8)
  expect holds_if_charged(_ => {})
  expect not holds_if_charged(items => { items.remove(at) })
  expect not holds_if_charged(items => items.insert(at, items[at]))
  expect not holds_if_charged(items => items[at].amount += 0.01)
  expect not holds_if_charged(items => items[at].tonnes = 1)
  expect not holds_if_charged(items => items[at].port = "Durban")
}

test "the audit catches accounts that are for other prices, or some other plan" {
  expect not holds_if(request => request.cargo.freight_per_tonne = 40.01)
  expect not holds_if(request => request.cargo.commission_percent = 2.51)
  expect not holds_if(request => request.cargo.load_cost_per_tonne = 0.01)
  expect not holds_if(request => request.cargo.discharge_cost_per_tonne = 0.01)
  expect not holds_if(request => request.ports[2].dues = 80_000.01)
  expect not holds_if(request => request.ports[4].fuel_price = 500.01)
  expect not holds_if(request => request.ships[0].fuel_aboard_price = 550.01)
  expect holds_if(request => request.ports[0].dues = 1_000)  // She's open there.
  expect not holds_if_doctored(estimate => estimate.cargo_tonnes -= 1)
  expect not holds_if_doctored(estimate => {
    estimate.accounts = Accounts.new(estimate.accounts.items, estimate.accounts.minutes - 1)
  })
}

// She buys her last tonne in Qingdao and not in Singapore. With a lower reserve, that's all that's
// wrong.
test "the audit catches fuel that's bought where she discharges" {
  var request = example_with_durban(), estimate = sample_estimate()
  request.ships[0].fuel_reserve = 99
  request.ports[2].fuel_price = 500
  expect is_sound(Inquiry.new(request), request.ships[0], estimate)

  estimate.calls[2].fuel_bought -= 1
  estimate.calls[2].fuel_on_departure -= 1
  estimate.calls[3].fuel_on_arrival -= 1
  estimate.calls[3].fuel_bought = 1
  var items = estimate.accounts.items
  items[5] = Item { ..items[5], tonnes: 208, amount: -104_000 }
  items.insert(7, Item { ..items[5], port: "Qingdao", tonnes: 1, amount: -500 })
  estimate.accounts = Accounts.new(items, estimate.accounts.minutes)
  expect not is_sound(Inquiry.new(request), request.ships[0], estimate)
}
