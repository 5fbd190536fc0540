{
  "type": "estimate",
  "cargo": {
    "min_tonnes": 50000, "max_tonnes": 65000, "freight_per_tonne": 40, "commission_percent": 2.5,
    "load_port": "Santos", "load_hours": 96,
    "loading_window": {"opens": "2027-02-10T00:00:00Z", "closes": "2027-02-15T00:00:00Z"},
    "discharge_port": "Qingdao", "discharge_hours": 72
  },
  "ports": [
    {"name": "Dakar", "depth": 12},
    {"name": "Santos", "depth": 15, "keel_clearance": 1, "dues": 60000, "fuel_price": 600},
    {"name": "Qingdao", "depth": 15, "dues": 80000},
    {"name": "Singapore", "depth": 20, "dues": 4000, "fuel_price": 500, "fuel_stop_hours": 24}
  ],
  "distances": [
    {"from": "Dakar", "to": "Santos", "miles": 2400},
    {"from": "Santos", "to": "Qingdao", "miles": 12000},
    {"from": "Santos", "to": "Singapore", "miles": 9600},
    {"from": "Singapore", "to": "Qingdao", "miles": 2400}
  ],
  "ships": [
    {
      "name": "Aurora", "open_port": "Dakar", "open_at": "2027-02-01T00:00:00Z",
      "deadweight": 60500, "stores": 500, "summer_draft": 13, "ballast_draft": 7, "tonnes_per_cm": 60,
      "fuel_capacity": 2000, "fuel_reserve": 100, "fuel_aboard": 500, "fuel_aboard_price": 550,
      "port_fuel_per_day": 3,
      "speeds": [
        {"knots": 10, "ballast_fuel_per_day": 15, "laden_fuel_per_day": 20},
        {"knots": 12.5, "ballast_fuel_per_day": 30, "laden_fuel_per_day": 40}
      ]
    },
    {
      "name": "Borealis", "open_port": "Dakar", "open_at": "2027-02-09T00:00:00Z",
      "deadweight": 76000, "stores": 600, "summer_draft": 14.2, "ballast_draft": 7.5, "tonnes_per_cm": 67,
      "fuel_capacity": 2600, "fuel_reserve": 150, "fuel_aboard": 700, "fuel_aboard_price": 570,
      "port_fuel_per_day": 3.5,
      "speeds": [{"knots": 13, "ballast_fuel_per_day": 27, "laden_fuel_per_day": 30.5}]
    }
  ]
}
