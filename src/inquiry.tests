import ./samples { aurora, example_with_durban }

// Why the sample request is refused after this change.
fn mistake_after(change: fn(edit Request)) -> Text? {
  var request = example_with_durban()
  change(edit request)
  _ = Inquiry.new(request) catch e { return e.reason }
  none
}

test "a distance holds in both directions, and a missing one isn't guessed" {
  chart = Inquiry.new(example_with_durban()).chart
  expect chart.miles_between("Dakar", "Santos") == 2_400
  expect chart.miles_between("Santos", "Dakar") == 2_400
  expect chart.miles_between("Santos", "Santos") == 0
  expect chart.miles_between("Dakar", "Qingdao") is none
}

test "every port that's named has to be described" {
  unknown = "Oslo isn't among the ports"
  expect mistake_after(request => request.cargo.load_port = "Oslo") == unknown
  expect mistake_after(request => request.cargo.discharge_port = "Oslo") == unknown
  expect mistake_after(request => request.ships = [Ship { ..aurora(), open_port: "Oslo" }])
    == unknown
  expect mistake_after(request => request.distances[0].from = "Oslo") == unknown
  expect mistake_after(request => request.distances[0].to = "Oslo") == unknown
}

test "names can't be shared" {
  expect mistake_after(request => request.ships.push(aurora())) == "two ships are named Aurora"
  expect mistake_after(request => request.ports[1].name = "Dakar") == "two ports are named Dakar"
}

test "a stowage factor needs every ship's holds, and the first ship without them is named" {
  reason = mistake_after(request => {
    request.cargo.stowage_factor = 1.36
    request.ships[0].hold_capacity = 76_160
    request.ships += ["Borealis", "Calypso"].map(name => Ship { ..aurora(), name })
  })

  expect reason == "Borealis needs a hold_capacity, as the cargo has a stowage_factor"
}

test "a distance may be repeated, but not contradicted" {
  back = Distance { from: "Santos", to: "Dakar", miles: 2_400 }
  expect mistake_after(request => request.distances.push(back)) is none
  expect mistake_after(request => request.distances.push(Distance { ..back, miles: 2_500 }))
    == "Santos to Dakar is given as both 2400 and 2500 miles"
}

fn fuel_ports(count: Size) -> List<Port> {
  List.filled_by(count, i => Port { name: "P{i}", depth: 20, fuel_price: 500, fuel_stop_hours: 9 })
}

test "twelve ports can be fuel stops" {
  expect mistake_after(request => request.ports += fuel_ports(10)) is none
  expect mistake_after(request => request.ports += fuel_ports(11))
    == "at most 12 ports can have fuel_stop_hours"
}
