import ./accounts { Accounts, Item }

fn earning(profit: Usd, days: Int = 1) -> Outcome {
  accounts = Accounts.new([Item { kind: :freight, amount: profit }], days * 24 * 60)
  :estimated(Estimate { cargo_tonnes: 1, accounts, calls: [] })
}

const too_heavy: Outcome = :unsuitable(Unsuitable { reason: :too_heavy })

test "a batch closes only after its last report has been handed out" {
  var batch = Batch.new(["A", "B"])
  expect batch.next_news() is none

  expect batch.settle("B", too_heavy)
  expect batch.next_news() == :report(Report { ship: "B", outcome: too_heavy })
  expect batch.next_news() is none

  expect batch.settle("A", :canceled)
  expect batch.next_news() == :report(Report { ship: "A", outcome: :canceled })
  expect batch.next_news() == :closed(Summary { ranking: [], unsuitable: ["B"], canceled: ["A"] })
}

test "a ship's first outcome stands" {
  var batch = Batch.new(["A", "B", "C"])
  expect batch.settle("A", earning(5)) and not batch.settle("A", :canceled)
  expect batch.settle("B", :canceled) and not batch.settle("B", earning(9))
  expect not batch.settle("Z", :canceled)

  batch.cancel_all()
  expect batch.reports.map(report => report.outcome) == [earning(5), :canceled, :canceled]
}

test "the ranking goes by daily earnings, and then by name" {
  var batch = Batch.new(["A", "B", "C", "D"])
  for (ship, daily) in [("D", Usd(7)), ("A", -3), ("C", 7.01), ("B", 7)] {
    expect batch.settle(ship, earning(daily))
  }

  expect summarize(batch.reports).ranking.map(ranked => "{ranked.ship} {ranked.daily_earnings}")
    == ["C 7.01", "B 7.00", "D 7.00", "A -3.00"]
}

test "ships that lose money come last, by their whole loss and then by name" {
  ships: List<(Str, Usd, Int)> = [
    ("A", -20, 100),
    ("C", -10, 100),
    ("B", -10, 1),
    ("D", -0.01, 100),
    ("E", 0, 1),
    ("F", 0.01, 100),
    ("G", 50, 100),
    ("H", 1, 1),
  ]
  reports = ships.map(((ship, profit, days)) => Report { ship, outcome: earning(profit, days) })
  expect summarize(reports).ranking.map(ranked => ranked.ship).join("") == "HGEFDBCA"
}
