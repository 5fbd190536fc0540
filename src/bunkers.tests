fn leg(price: Price?, least: Int, most: Int = 1000) -> Leg { Leg { price, least, most } }

fn bought(legs: [Leg]) -> List<Int> { purchases(cheapest_totals(legs)) }

test "in a dear port she buys just enough to reach a cheaper one" {
  expect bought([leg(600, 100), leg(500, 300)]) == [100, 200]
  expect least_cost([leg(600, 100), leg(500, 300)]) == 160_000
}

test "in a cheap port she buys for the dearer ones ahead" {
  expect bought([leg(500, 100), leg(600, 300), leg(550, 400), leg(450, 700)]) == [400, 0, 0, 300]
}

test "a later leg with little room limits what she buys now" {
  expect bought([leg(500, 100), leg(none, 100, most: 150), leg(600, 300)]) == [150, 0, 150]
}

test "at the same price she buys later, and sails lighter" {
  expect bought([leg(500, 100), leg(500, 300)]) == [100, 200]
}

test "with enough aboard she buys nothing" { expect bought([leg(none, 0), leg(1, 0)]) == [0, 0] }
