import ./samples { example_with_durban }

// Why the sample request is refused after this change to its text.
fn mistake_after(right: Str, wrong: Str) -> Text? {
  line = json.encode(Command.estimate(example_with_durban()))
  expect line.contains(right)
  _ = parse_command(line.replace(right, wrong)) catch BadLine { reason, is_json: true } {
    return reason
  }

  none
}

// The text of the sample's list that has this name, without its brackets.
fn listed(name: Str, end: Str) -> Text {
  line = json.encode(Command.estimate(example_with_durban()))
  rest = line.cut_text("\"{name}\":[").1 else panic("the sample has that list")
  rest.strip_suffix(end) else panic("that list comes last")
}

fn copies(items: Str, count: Size) -> Text { List.filled(count, items).join(",") }

test "a request has 1 to 200 ships" {
  ship = listed("ships", "]}")
  expect mistake_after(ship, copies(ship, 200)) is none
  expect mistake_after(ship, copies(ship, each(0, 201))) == `"ships": must have 1 to 200 ships`
}

test "a ship has 1 to 12 speeds" {
  both = listed("speeds", "]}]}")
  speed = `{"knots":10,"ballast_fuel_per_day":15,"laden_fuel_per_day":20}`
  expect mistake_after(both, copies(speed, each(1, 12))) is none
  expect mistake_after(both, copies(speed, each(0, 13)))
    == `"ships[0].speeds": must have 1 to 12 items`
}

test "commission, dues and keel clearance are 0 if they're left out" {
  var request = example_with_durban()
  request.cargo.commission_percent = 0
  for edit port in request.ports {
    port.dues = 0
    port.keel_clearance = 0
  }

  field = ",\"{each("commission_percent", "dues", "keel_clearance")}\":0.00"
  line = json.encode(Command.estimate(request))
  expect line.contains(field)
  expect parse_command(line.replace(field, "")) == :estimate(request)
}
