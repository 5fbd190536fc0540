// Keeps count of a batch's ships, from when it starts until the broker has been told of them all.
// Several tasks share a batch, and a panic while one of them changed it would end the server.

import ./accounts { merit }
import ./estimate { Estimate }
import ./units { Name, Usd }
import ./unsuitable { Unsuitable }

pub type Outcome = estimated(Estimate) | unsuitable(Unsuitable) | canceled | broke_down
pub data Report { ship: Name, outcome: Outcome }

pub data Ranked { ship: Name, daily_earnings: Usd, profit: Usd }
pub data Summary { ranking: List<Ranked>, unsuitable: List<Name>, canceled: List<Name> }

pub type News = report(Report) | closed(Summary)

pub type Batch {
  ships: List<Name>,
  waiting: List<Name>,
  reports: List<Report> = [],  // in the order that the ships were settled
  told: Size = 0,              // how many of those have been handed out as news
}
  claim @told <= @reports.size

  // No ship is lost, made up or settled twice.
  claim every name: Name {
    times_in(@waiting, name) + reports_on(@reports, name) == times_in(@ships, name)
  }

spec fn times_in(names: [Name], name: Name) -> Int { names.count(each => each == name) }

spec fn reports_on(reports: [Report], name: Name) -> Int {
  reports.count(report => report.ship == name)
}

pub fn Batch.new(ships: [Name]) -> Batch {
  claim result.ships == ships and result.waiting == ships and result.told == 0

  Batch { ships: copy ships, waiting: copy ships }
}

pub fn Batch.has_ship(self, ship: Name) -> Bool { @ships.has(ship) }
pub fn Batch.is_waiting(self, ship: Name) -> Bool { @waiting.has(ship) }

// The first outcome stands, so an estimate and a cancel can race. The loser gets false.
pub fn Batch.settle(edit self, ship: Name, take outcome: Outcome) -> Bool {
  claim never panics
  claim result == (old @waiting).has(ship)
  claim @reports
    == if result { old @reports + [Report { ship, outcome: old outcome }] } else { old @reports }
  claim @ships == old @ships and @told == old @told

  at = @waiting.find(ship) else return false
  @reports.push(Report { ship: @waiting.remove(at), outcome })
  true
}

pub fn Batch.cancel_all(edit self) {
  claim never panics
  claim @waiting.is_empty()
  claim @reports == old @reports + (old @waiting).map(ship => Report { ship, outcome: :canceled })
  claim @ships == old @ships and @told == old @told

  @reports.append(@waiting.map(ship => Report { ship, outcome: :canceled }))
  @waiting.clear()
}

pub fn Batch.has_news(self) -> Bool { @told < @reports.size or @waiting.is_empty() }

// Hands out each report once, and after the last of them, the summary that closes the batch.
pub fn Batch.next_news(edit self) -> News? {
  claim never panics
  claim (result is not none) == (old self).has_news()
  claim @ships == old @ships and @waiting == old @waiting and @reports == old @reports
  claim if result is some(:report(report)) {
    report == @reports[old @told] and @told == old @told + 1
  } else {
    @told == old @told
  }

  claim if result is some(:closed(summary)) {
    every name: Name {
      reports_on(@reports[..@told], name) == times_in(@ships, name)
        and summary.mentions(name) == times_in(@ships, name)
    }
  }

  claim if result is some(:closed(summary)) {
    summary.is_best_first()
      and summary.never_favors_a_loss()
      and summary.is_otherwise_by_name()
      and every report in @reports { summary.lists(report) }
  }

  if @told < @reports.size {
    @told += 1
    return :report(@reports[@told - 1])
  }

  if @waiting.is_empty() { :closed(summarize(@reports)) } else { none }
}

spec fn Summary.mentions(self, name: Name) -> Int {
  @ranking.count(ranked => ranked.ship == name)
    + times_in(@unsuitable, name)
    + times_in(@canceled, name)
}

spec fn Summary.lists(self, report: Report) -> Bool {
  match report.outcome {
    :estimated(estimate) => @ranking.has(Ranked {
      ship: report.ship,
      daily_earnings: estimate.accounts.daily_earnings,
      profit: estimate.accounts.profit,
    })
    :unsuitable(_) => @unsuitable.has(report.ship)
    :canceled | :broke_down => @canceled.has(report.ship)
  }
}

// Ships that lose nothing go by daily earnings. Those that lose money follow, by their whole loss.
spec fn Ranked.outranks(self, other: Ranked) -> Bool {
  if @profit >= 0 and other.profit >= 0 {
    @daily_earnings > other.daily_earnings
  } else {
    @profit > other.profit
  }
}

spec fn Summary.is_best_first(self) -> Bool {
  every i in 1..@ranking.size { not @ranking[i].outranks(@ranking[i - 1]) }
}

// A ship that loses money is never above one that loses less, or that loses nothing.
spec fn Summary.never_favors_a_loss(self) -> Bool {
  every i, ranked in @ranking {
    every above in @ranking[..i] { above.profit >= 0 or above.profit >= ranked.profit }
  }
}

spec fn Summary.is_otherwise_by_name(self) -> Bool {
  @unsuitable.is_sorted() and @canceled.is_sorted() and every i in 1..@ranking.size {
    @ranking[i - 1].outranks(@ranking[i]) or @ranking[i - 1].ship <= @ranking[i].ship
  }
}

// Ties and the unranked go by name, so that the summary doesn't depend on which estimate was
// faster.
fn summarize(reports: [Report]) -> Summary {
  claim every name: Name { result.mentions(name) == reports_on(reports, name) }
  claim every report in reports { result.lists(report) }
  claim result.is_best_first() and result.is_otherwise_by_name()
  claim result.never_favors_a_loss()

  var summary = Summary { ranking: [], unsuitable: [], canceled: [] }
  for i, Report { ship, outcome } in reports {
    invariant every name: Name { summary.mentions(name) == reports_on(reports[..i], name) }
    invariant every report in reports[..i] { summary.lists(report) }
    invariant every ranked in summary.ranking { ranked.profit < 0 or ranked.daily_earnings >= 0 }

    match outcome {
      :estimated(Estimate { accounts, .. }) => summary.ranking.push(Ranked {
        ship,
        daily_earnings: accounts.daily_earnings,
        profit: accounts.profit,
      })
      :unsuitable(_) => summary.unsuitable.push(ship)
      :canceled | :broke_down => summary.canceled.push(ship)
    }
  }

  summary.ranking.sort_by(
    ranked => (-i128(merit(ranked.profit, ranked.daily_earnings).units), ranked.ship[..])
  )
  summary.unsuitable.sort()
  summary.canceled.sort()
  summary
}
