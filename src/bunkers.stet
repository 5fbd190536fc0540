// Where to buy a voyage's fuel. Every amount here is a running total: the tonnes bought from the
// start of the voyage until the ship sails on a leg.
import ./units { Price, Usd }

// No voyage comes near these, which only serve to prove that the sums can't overflow.
pub const max_legs = 10
pub const max_total = 20_000_000_000
const max_leg_cents = max_total * 10_000_000

pub data Leg {
  price: Price?,  // in the port where the leg begins, if that sells fuel
  least: Int,     // With less, she'd be below her reserve before she could buy more.
  most: Int,      // With more, she'd overflow, or be too heavy or too deep.
}

// Whether buying just the least for each leg would work.
pub fn can_be_fueled(legs: [Leg]) -> Bool {
  every i, leg in legs {
    before = if i == 0 { 0 } else { legs[i - 1].least }
    before <= leg.least <= leg.most
      and (leg.price is not none or leg.least == before)
      and legs[i..].all(later => leg.least <= later.least)
  }
}

// The running totals that cost least. In each port she buys enough to reach the next one that's
// as cheap, or as much of that as she has room for on the way there.
pub fn cheapest_totals(legs: [Leg]) -> List<Int> {
  require can_be_fueled(legs)
  claim result.size == legs.size
  claim every i, leg in legs { leg.least <= result[i] <= leg.most }
  claim never panics

  // She never sells fuel, buys it only where it's sold, and buys none for the next voyage.
  claim every i, leg in legs { is_purchase(leg, bought_for(result, i)) }
  claim every total in result { 0 <= total <= legs[legs.size - 1].least }

  var totals = List<Int>(), bought = 0
  for i, leg in legs {
    invariant every k in i..legs.size { bought <= legs[k].most }
    invariant bought == if i == 0 { 0 } else { totals[i - 1] }
    invariant every k in 0..i { is_purchase(legs[k], bought_for(totals, k)) }

    if leg.price is some(price) { bought = max(bought, worth_buying(legs, i, price)) }
    totals.push(bought)
  }

  totals
}

pub spec fn bought_for(totals: [Int], leg: Int) -> Int {
  (totals.get(leg) else 0) - (totals.get(leg - 1) else 0)
}

spec fn is_purchase(leg: Leg, tonnes: Int) -> Bool {
  tonnes == 0 or (tonnes > 0 and leg.price is not none)
}

fn worth_buying(legs: [Leg], at: Size, price: Price) -> Int {
  require can_be_fueled(legs), at < legs.size
  claim legs[at].least <= result <= legs[legs.size - 1].least
  claim every k in at..legs.size { result <= legs[k].most }

  var wanted = legs[at].least, room = legs[at].most
  for next in at + 1..legs.size {
    invariant every k in at..next { room <= legs[k].most }

    if legs[next].price is some(later_price) and later_price <= price { break }
    wanted = legs[next].least
    room = min(room, legs[next].most)
  }

  min(wanted, room)
}

// The tonnes bought at the start of each leg.
pub fn purchases(totals: [Int]) -> List<Int> {
  proved require every total in totals { total >= 0 }
  claim result.size == totals.size
  claim every i, tonnes in result { tonnes == bought_for(totals, i) }
  claim every i, total in totals { result[..i + 1].sum() == total }

  List.filled_by(totals.size, i => purchase(totals, i))
}

fn purchase(totals: [Int], leg: Size) -> Int {
  if leg == 0 { totals[leg] } else { totals[leg] - totals[leg - 1] }
}

pub fn least_cost(legs: [Leg]) -> Usd {
  proved require can_be_fueled(legs) and legs.size <= max_legs
  proved require every leg in legs { leg.least <= max_total }
  claim 0 <= result.units <= max_leg_cents * max_legs
  claim never panics

  // This runs for every cargo that's tried, so it makes no list of purchases.
  totals = cheapest_totals(legs)
  var cost = Usd(0)
  for i in 0..totals.size {
    invariant 0 <= cost.units <= max_leg_cents * i

    tonnes = purchase(totals, i)
    if tonnes > 0 {
      cost += (legs[i].price else panic("fuel is bought only where it's sold")) * tonnes
    }
  }

  cost
}
