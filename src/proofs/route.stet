// Why every route that's allowed is a way to the load port, and then a way to the discharge port.
part of route

spec fn until_loaded(route: [Stop]) -> [Stop] {
  at = route.find_where(stop => stop.purpose is :load) else return route
  route[..at + 1]
}

proof fn is_two_passages(inquiry: Inquiry, ship: Ship, route: [Stop]) {
  require is_allowed(inquiry, ship, route)

  spec ballast = until_loaded(route)
  claim 2 <= ballast.size < route.size and ballast[ballast.size - 1].purpose is :load
  claim every i in 1..route.size - 1 { i == ballast.size - 1 or route[i].purpose is :fuel }
  claim is_under_way(inquiry, ballast) and never_doubles_back(inquiry, ballast)
  claim is_under_way(inquiry, route)

  prove route.any(stop => stop.purpose is :load) by { cases route.size }
  prove every i in 1..route.size - 1 { i == ballast.size - 1 or route[i].purpose is :fuel } by {
    cases route.size
  }

  prove fuel_stops(route) <= max_fuel_stops by { cases route.size }
}
