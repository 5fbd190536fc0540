import ./inquiry { Inquiry }
import ./route { all_routes }
import ./samples { aurora, example_with_durban }

fn items_by_singapore(cargo: Cargo, tonnes: Tonnes) -> List<Item> {
  route = all_routes(Inquiry.new(example_with_durban()), aurora())[1]
  itemize(cargo, aurora(), route, Loading { cargo: tonnes, bought: [0, 565, 209, 0] }, 400)
}

test "a voyage is itemized in the order that she sails it" {
  accounts =
    Accounts.new(items_by_singapore(example_with_durban().cargo, 59_097), 68 * minutes_per_day)
  expect accounts.items == [
    Item { kind: :freight, tonnes: 59_097, price: 40, amount: 2_363_880 },
    Item { kind: :commission, amount: -59_097 },
    Item { kind: :port_dues, port: "Santos", amount: -60_000 },
    Item { kind: :fuel_bought, port: "Santos", tonnes: 565, price: 600, amount: -339_000 },
    Item { kind: :port_dues, port: "Singapore", amount: -4_000 },
    Item { kind: :fuel_bought, port: "Singapore", tonnes: 209, price: 500, amount: -104_500 },
    Item { kind: :port_dues, port: "Qingdao", amount: -80_000 },
    Item { kind: :fuel_from_tanks, tonnes: 400, price: 550, amount: -220_000 },
  ]
  expect accounts.profit == 1_497_283
  expect accounts.daily_earnings == 22_018.87
}

test "half a cent of commission is rounded up" {
  cargo = Cargo { ..example_with_durban().cargo, freight_per_tonne: 0.2 }
  expect items_by_singapore(cargo, 1)[1].amount == -0.01
}

test "a loss gives negative daily earnings" {
  expect Accounts.new([Item { kind: :port_dues, amount: -100 }], 3 * minutes_per_day).daily_earnings
    == -33.33
}

test "half a cent of daily earnings goes to the even cent" {
  (amount, daily) = each((Usd(0.05), Usd(0.02)), (0.07, 0.04), (-0.05, -0.02), (-0.07, -0.04))
  accounts = Accounts.new([Item { kind: :freight, amount }], 2 * minutes_per_day)
  expect accounts.daily_earnings == daily
}
