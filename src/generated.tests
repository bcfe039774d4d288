// Small grants for generated tests, built from plain values that a model can read too.
import random
import ./budgets { Budget, Id, Line }
import ./grants { Conversion, Expense, Grant, Installment, Plan, Quote, Report }
import ./ledger { Account }
import ./limits { Limit, Limits, LineLimits, Percent }
import ./money { Currency, Euros, Fraction, Money, euro }
import ./samples { agree, convert, day }

// The amounts are tiny and the days are few, so that rounding, ties and shortfalls are common.
pub type Coins = Int where 1 <= it <= 20
pub type Day = Int where 1 <= it <= 6
pub type Cents = Int where 0 <= it <= 60
pub type Price = Int where 1 <= it <= 8  // One euro buys 30 times this many coins.
pub type Head = staff | travel | drones

pub table Kind | code: Currency | coins_in_one: Int {
  eur          | "EUR"          | 100
  usd          | "USD"          | 100
  ugx          | "UGX"          | 1
  jod          | "JOD"          | 1000
}

pub const foreign = [Kind.usd, Kind.ugx, Kind.jod]

pub type Act = receive(Coins) | convert(Kind, Coins, Kind, Coins) | spend(Head, Kind, Coins)
pub data Event { on: Day, act: Act }

// One budget or draft, with an amount for each Head and a price for each foreign Kind, or none.
pub data Version { approved: Day?, amounts: [Cents?; 3], prices: [Price?; 3] }
pub type Revisions = List<Version> where it.size <= 3

// A limit, in whole percents and in cents, and those that one line has of its own.
pub data Cap { percent: Cents?, cents: Cents? }
pub data OwnCaps { into: Cap?, out_of: Cap? }

// A report, with the cents that it gave for each Head, if it gave figures at all.
pub data Sent { through: Day, figures: [Cents?; 3]? }
pub type Reports = List<Sent> where it.size <= 4

// A consent. It's to the next Head, or to the one after that.
pub data Accord { on: Day, from: Head, is_to_next: Bool, cents: Coins }
pub type Accords = List<Accord> where it.size <= 5

pub fn Accord.to(self) -> Head {
  Head.all[(Int(@from) + if @is_to_next { 1 } else { 2 }) % 3]
}

// Consents that are spread evenly, so that they often compete for a line.
pub fn accords(edit rng: random.Rng) -> Accords {
  List.filled_by(5, _ => Accord {
    on: 1 + rng.below(6),
    from: Head.all[rng.below(3)],
    is_to_next: rng.below(2) == 0,
    cents: 1 + rng.below(12),
  })
}

pub data Terms {
  approved: Day,
  staff: Cents,
  travel: Cents,
  prices: [Price; 3],
  revisions: Revisions,
  into: Cap,
  out_of: Cap,
  total: Cap,
  own_caps: [OwnCaps?; 3],  // for each Head
  reports: Reports,
  accords: Accords,
}

// The budgets in the file's order, which needn't be that of their dates. So that the grant is
// valid, one is approved and has every rate, and a last draft has every line.
pub fn Terms.versions(self) -> List<Version> {
  agreed = Version {
    approved: @approved,
    amounts: [@staff, @travel, none],
    prices: [@prices[0], @prices[1], @prices[2]],
  }

  draft = Version { approved: none, amounts: [60, 60, 60], prices: [none, none, none] }
  [agreed] + @revisions + [draft]
}

// The reports in the file's order, without any that ends on the same day as one before it.
pub fn Terms.sent(self) -> List<Sent> {
  var kept = List<Sent>()
  for report in @reports {
    if not kept.any(earlier => earlier.through == report.through) { kept.push(report) }
  }

  kept
}

pub fn is_possible(event: Event) -> Bool { not (event.act is :convert(a, _, b, _) and a == b) }

// A conversion between two currencies other than euros. Many together make tangled circles.
pub type Column = Int where 0 <= it <= 2
pub data Swap { on: Day, from: Column, is_onward: Bool, sold: Coins, bought: Coins }

pub fn with_swaps(drawn: [Event], swaps: [Swap]) -> List<Event> {
  drawn.filter(is_possible) + swaps.map(swap => {
    to = (swap.from + if swap.is_onward { 1 } else { 2 }) % 3
    Event { on: swap.on, act: :convert(foreign[swap.from], swap.sold, foreign[to], swap.bought) }
  })
}

// Swaps whose days and amounts are spread evenly, so that their circles often overlap.
pub fn tangle(edit rng: random.Rng) -> List<Swap> {
  List.filled_by(7, _ => Swap {
    on: 1 + rng.below(6),
    from: rng.below(3),
    is_onward: rng.below(2) == 0,
    sold: 1 + rng.below(20),
    bought: 1 + rng.below(20),
  })
}

// Each event's id is its position, and a consent's is k and its position.
pub fn grant_of(terms: Terms, events: [Event]) -> Grant {
  var grant = Grant {
    name: "Model",
    budgets: terms.versions().map(budget_of),
    limits: limits_of(terms),
    reports: terms.sent().map(report_of),
  }

  for at, event in events { record(edit grant, "{at}", event.on, event.act) }
  for at, accord in terms.accords {
    agree(
      edit grant,
      "k{at}",
      accord.on,
      accord.from.name,
      accord.to().name,
      Euros.units(accord.cents),
    )
  }

  grant
}

// A plan. `pays` is what each expense toward it spent, and on which day.
pub data Intent { due: Day, head: Head, kind: Kind, coins: Coins, pays: Pays, closed: Day? }
pub type Pays = List<(Day, Coins)> where it.size <= 2
pub type Intents = List<Intent> where it.size <= 8

// A quote. One for dollars always sells euros.
pub data Bid { is_in_dollars: Bool, cents: Coins, coins: Coins }

// What's expected, with a quote for each foreign Kind, or none.
pub data Outlook { intents: Intents, bids: [Bid?; 3] }

pub fn Outlook.quote_for(self, kind: Kind) -> Act? {
  bid = try @bids[try foreign.find(kind)]
  :convert(if bid.is_in_dollars and kind != :usd { :usd } else { :eur }, bid.cents, kind, bid.coins)
}

// The events, and then the expenses toward the plans.
pub fn Outlook.after(self, events: [Event]) -> List<Event> {
  events + @intents.flat_map(intent => intent.pays.map(((on, coins)) => {
    Event { on, act: :spend(intent.head, intent.kind, coins) }
  }))
}

// The grant of `outlook.after(events)`, with its plans and quotes. A plan's id is p and its
// position.
pub fn planned_grant_of(terms: Terms, events: [Event], outlook: Outlook) -> Grant {
  var grant = grant_of(terms, events), next = events.size
  for at, intent in outlook.intents {
    (id, line, currency) = ("p{at}", intent.head.name, intent.kind.code)
    amount = Money { currency, units: intent.coins }
    closed = intent.closed.map(on => day(on))
    grant.plans.push(Plan { id, date: day(intent.due), line, amount, closed })
    for (on, units) in intent.pays {
      paid = Money { currency, units }
      grant.expenses.push(Expense { id: "{next}", date: day(on), line, amount: paid, plan: id })
      next += 1
    }
  }

  for kind in foreign {
    some(:convert(from, cents, _, coins)) = outlook.quote_for(kind) else continue
    sold = Money { currency: from.code, units: cents }
    grant.quotes.push(Quote { sold, bought: Money { currency: kind.code, units: coins } })
  }

  grant
}

// After the last day, pays these cents for all that's owed in each currency other than euros.
pub fn buy_what_is_owed(edit grant: Grant, accounts: [Account], cents: Coins) {
  for account in accounts {
    owed = Money { ..account.balance, units: -account.balance.units }
    if owed.currency != euro and owed.units > 0 {
      convert(edit grant, "buy {owed}", 7, "EUR {Euros.units(cents)}", "{owed}")
    }
  }
}

fn budget_of(version: Version) -> Budget {
  var budget = Budget { approved: version.approved.map(on => day(on)), lines: [] }
  for head in Head.all {
    cents = version.amounts[Int(head)] else continue
    budget.lines.push(Line { id: head.name, amount: Euros.units(cents) })
  }

  for at, kind in foreign {
    price = version.prices[at] else continue
    budget.rates[kind.code] = Fraction.units(30 * price * 100_000_000 / kind.coins_in_one)
  }

  budget
}

fn limits_of(terms: Terms) -> Limits {
  var lines = Map<Id, LineLimits>()
  for head in Head.all {
    own = terms.own_caps[Int(head)] else continue
    lines[head.name] = LineLimits {
      into_line: own.into.map(limit_of),
      out_of_line: own.out_of.map(limit_of),
    }
  }

  Limits {
    into_line: limit_of(terms.into),
    out_of_line: limit_of(terms.out_of),
    total: limit_of(terms.total),
    lines,
  }
}

fn limit_of(cap: Cap) -> Limit {
  Limit {
    percent: cap.percent.map(percent => Percent(percent)),
    amount: cap.cents.map(cents => Euros.units(cents)),
  }
}

fn report_of(sent: Sent) -> Report {
  var report = Report { id: "r{sent.through}", through: day(sent.through) }
  figures = sent.figures else return report
  var lines = Map<Id, Euros>()
  for head in Head.all {
    if figures[Int(head)] is some(cents) { lines[head.name] = Euros.units(cents) }
  }

  report.lines = lines
  report
}

fn record(edit grant: Grant, id: Id, on: Int, act: Act) {
  date = day(on)
  match act {
    :receive(units) => grant.installments.push(Installment { id, date, amount: Euros.units(units) })
    :convert(from, sold, to, bought) => grant.conversions.push(Conversion {
      id,
      date,
      sold: Money { currency: from.code, units: sold },
      bought: Money { currency: to.code, units: bought },
    })
    :spend(head, kind, units) => grant.expenses.push(Expense {
      id,
      date,
      line: head.name,
      amount: Money { currency: kind.code, units },
    })
  }
}
