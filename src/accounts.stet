// A voyage's money, item by item. Income is positive, and costs are negative.
import json { Json }
import ./inquiry { Cargo }
import ./loading { Loading }
import ./route { is_whole, Stop }
import ./rules
import ./ship { Ship }
import ./units { minutes_per_day, Name, Price, Tonnes, Usd }

pub type ItemKind =
  | freight
  | commission
  | port_dues
  | cargo_handling
  | fuel_bought
  | fuel_from_tanks

pub data Item {
  kind: ItemKind,
  port: Name? = none,
  tonnes: Tonnes? = none,
  price: Price? = none,
  amount: Usd,
}

pub type Accounts {
  pub readonly items: List<Item>,
  pub readonly profit: Usd,
  pub readonly minutes: Int,  // from when the ship is open until she has discharged
  pub readonly daily_earnings: Usd,
}
  claim @profit == @items.sum(item => item.amount)
  claim @minutes >= 1
  claim -100 * max_amount <= @profit <= 100 * max_amount

  // The daily earnings are within half a cent of the profit divided by the days.
  claim -@minutes
    <= 2 * (@daily_earnings.units * @minutes - @profit.units * minutes_per_day)
    <= @minutes

  // When they're a whole half cent away, they've been rounded to the even cent.
  claim @daily_earnings.units % 2 == 0
    or -@minutes
      < 2 * (@daily_earnings.units * @minutes - @profit.units * minutes_per_day)
      < @minutes

pub Accounts is Json

pub fn Accounts.new(take items: List<Item>, minutes: Int) -> Accounts {
  require minutes >= 1
  proved require can_be_summed(items)
  claim result.items == items and result.minutes == minutes
  claim never panics

  profit = items.sum(item => item.amount)
  daily_earnings = (profit * minutes_per_day).div(minutes, :half_even)
  Accounts { items, profit, minutes, daily_earnings }
}

// What both a ship's plans and a batch's ships are compared by. A loss is judged as a whole, since
// a slower or longer voyage would make it look smaller per day.
pub fn merit(profit: Usd, daily_earnings: Usd) -> Usd {
  if profit >= 0 { daily_earnings } else { profit }
}

pub fn Accounts.merit(self) -> Usd { merit(@profit, @daily_earnings) }

// `from_tanks` is how much the voyage uses of the fuel that was aboard when the ship was open.
pub fn itemize(
  cargo: Cargo,
  ship: Ship,
  route: [Stop],
  loading: Loading,
  from_tanks: Tonnes,
) -> List<Item> {
  proved require is_whole(route) and loading.bought.size == route.size
  proved require every i, stop in route {
    loading.bought[i] == 0 or stop.port.fuel_price is not none
  }

  claim every item in result { is_worked_right(item) }
  claim result
    == rules.cargo_items(cargo, loading.cargo)
      + stop_items(cargo, route, loading, route.size)
      + rules.tank_items(ship, from_tanks)
  claim can_be_summed(result)
  claim never panics

  freight = cargo.freight_per_tonne * loading.cargo
  commission = (freight * cargo.commission_percent.units).div(100 * 100, :half_up)
  var items = List<Item>()
  items.reserve(2 * route.size + 3)  // the most that a voyage can have
  items.push(Item {
    kind: :freight,
    tonnes: loading.cargo,
    price: cargo.freight_per_tonne,
    amount: freight,
  })

  items.push(Item { kind: :commission, amount: -commission })

  for i, stop in route {
    invariant items
      == rules.cargo_items(cargo, loading.cargo) + stop_items(cargo, route, loading, i)

    port = stop.port

    // Her last voyage paid for the call at the port where she's open.
    if stop.purpose is not :open {
      items.push(Item { kind: :port_dues, port: port.name, amount: -port.dues })
    }

    handling: Price = match stop.purpose {
      :load => cargo.load_cost_per_tonne
      :discharge => cargo.discharge_cost_per_tonne
      :open | :fuel => 0
    }

    if handling > 0 {
      items.push(cost_item(:cargo_handling, port.name, loading.cargo, handling))
    }

    if loading.bought[i] > 0 {
      price = port.fuel_price else panic("fuel is bought only where it's sold")
      items.push(cost_item(:fuel_bought, port.name, loading.bought[i], price))
    }
  }

  if from_tanks > 0 {
    items.push(cost_item(:fuel_from_tanks, none, from_tanks, ship.fuel_aboard_price))
  }

  items
}

// What's paid at the first `stops` stops.
pub spec fn stop_items(cargo: Cargo, route: [Stop], loading: Loading, stops: Int) -> [Item] {
  if not (1 <= stops <= min(route.size, loading.bought.size)) { return [] }
  last = route[stops - 1]
  stop_items(cargo, route, loading, stops - 1) + rules.port_items(
    cargo,
    loading.cargo,
    last.port.value,
    last.purpose,
    loading.bought[stops - 1],
  )
}

fn cost_item(kind: ItemKind, take port: Name?, tonnes: Tonnes, price: Price) -> Item {
  Item { kind, port, tonnes, price, amount: -(price * tonnes) }
}

// Only freight is income, and an item that shows tonnes and a price comes to exactly their product.
spec fn is_worked_right(item: Item) -> Bool {
  size = if item.kind is :freight { item.amount.units } else { -item.amount.units }
  size >= 0
    and if item.tonnes is some(tonnes) and item.price is some(price) {
      size == tonnes * price.units
    }
}

// These are few and small enough that the profit and the daily earnings can't overflow.
spec fn can_be_summed(items: [Item]) -> Bool {
  items.size <= 100 and every item in items { item.is_in_range() }
}

spec fn Item.is_in_range(self) -> Bool { -max_amount <= @amount <= max_amount }

const max_amount: Usd = 100_000_000_000  // the most tonnes at the highest price
