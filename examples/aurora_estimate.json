{"type":"estimated","ship":"Aurora","cargo_tonnes":59097,
  "accounts":{
    "items":[
      {"kind":"freight","tonnes":59097,"price":40.00,"amount":2363880.00},
      {"kind":"commission","amount":-59097.00},
      {"kind":"port_dues","port":"Santos","amount":-60000.00},
      {"kind":"fuel_bought","port":"Santos","tonnes":565,"price":600.00,"amount":-339000.00},
      {"kind":"port_dues","port":"Singapore","amount":-4000.00},
      {"kind":"fuel_bought","port":"Singapore","tonnes":209,"price":500.00,"amount":-104500.00},
      {"kind":"port_dues","port":"Qingdao","amount":-80000.00},
      {"kind":"fuel_from_tanks","tonnes":400,"price":550.00,"amount":-220000.00}],
    "profit":1497283.00,"minutes":97920,"daily_earnings":22018.87},
  "calls":[
    {"port":"Dakar","purpose":"open","miles":0,"knots":10.00,
      "arrives":"2027-02-01T00:00:00Z","starts":"2027-02-01T00:00:00Z","departs":"2027-02-01T00:00:00Z",
      "sea_fuel":0,"fuel_on_arrival":500,"port_fuel":0,"fuel_bought":0,"fuel_on_departure":500,
      "draft_on_arrival":7.00,"draft_on_departure":7.00},
    {"port":"Santos","purpose":"load","miles":2400,"knots":10.00,
      "arrives":"2027-02-11T00:00:00Z","starts":"2027-02-11T00:00:00Z","departs":"2027-02-15T00:00:00Z",
      "sea_fuel":150,"fuel_on_arrival":350,"port_fuel":12,"fuel_bought":565,"fuel_on_departure":903,
      "draft_on_arrival":7.00,"draft_on_departure":13.00},
    {"port":"Singapore","purpose":"fuel","miles":9600,"knots":10.00,
      "arrives":"2027-03-27T00:00:00Z","starts":"2027-03-27T00:00:00Z","departs":"2027-03-28T00:00:00Z",
      "sea_fuel":800,"fuel_on_arrival":103,"port_fuel":3,"fuel_bought":209,"fuel_on_departure":309,
      "draft_on_arrival":12.87,"draft_on_departure":12.91},
    {"port":"Qingdao","purpose":"discharge","miles":2400,"knots":10.00,
      "arrives":"2027-04-07T00:00:00Z","starts":"2027-04-07T00:00:00Z","departs":"2027-04-10T00:00:00Z",
      "sea_fuel":200,"fuel_on_arrival":109,"port_fuel":9,"fuel_bought":0,"fuel_on_departure":100,
      "draft_on_arrival":12.87,"draft_on_departure":7.00}]}
