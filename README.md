# grantfx

A nonprofit agrees a budget in euros with its donor, and then spends the money in other currencies,
at rates that nobody could foresee. This library and its command work out what each expense really
cost, by following it back through the conversions that paid for it, oldest first. They tell the
trustees which budget lines now need the donor's consent, what exchange gains to return and losses
to absorb, and how to correct earlier reports.

## Settle a grant

This grant is in [examples/small.json](examples/small.json). Its budget expected one euro to buy 100
shillings, but it bought only 80.

```json
{
  "name": "Village maps",
  "budgets": [{
    "approved": "2026-01-01",
    "rates": {"KES": 100},
    "lines": [{"id": "field", "amount": 1000}, {"id": "staff", "amount": 1500}]
  }],
  "limits": {"into_line": {"percent": 10}},
  "installments": [{"id": "i1", "date": "2026-01-01", "amount": 2500}],
  "conversions": [{"id": "c1", "date": "2026-01-10", "sold": "EUR 1250", "bought": "KES 100000"}],
  "expenses": [{"id": "e1", "date": "2026-02-01", "line": "field", "amount": "KES 100000"}]
}
```

Build the command, and settle the grant:

```sh
stet build
tmp/main settle examples/small.json
```

```text
Village maps
Amounts are in euros unless marked.

## Against the budget approved on 2026-01-01
Line   Approved     Spent  Gain held back    Over   Limit  Consent
field  1,000.00  1,250.00            0.00  250.00  100.00  NEEDED at the real rates: over its limit
staff  1,500.00      0.00            0.00    0.00  150.00  not needed
Total  2,500.00  1,250.00            0.00  250.00    none

## Proposed transfers
From   To     Amount  Approval
staff  field  250.00  NEEDED

## Exchange gains and losses
Line   At budget rates  Real cost  To return  To absorb  Unsettled
field         1,000.00   1,250.00       0.00     250.00       0.00
staff             0.00       0.00       0.00       0.00       0.00
Total         1,000.00   1,250.00       0.00     250.00       0.00

## Each currency, in its own units
Currency    Received       Spent  Converted   Balance
EUR         2,500.00        0.00   1,250.00  1,250.00
KES       100,000.00  100,000.00       0.00      0.00

## Where the euros are
  Installments                       2,500.00
+ Advanced in other currencies           0.00
+ Gained by changing back                0.00
- Spent                              1,250.00
- Held in other currencies, at cost      0.00
= Held in euros                      1,250.00
```

The donor lets a line go 10 percent over without asking. `field` is 25 percent over, so the trustees
have to ask, and `staff` has the money to cover it. Larger grants bring a few more words:

- A line is **flagged** when it needs the donor's consent, and it then says NEEDED.
- An **advance** is money that was paid out before the grant had bought or received it, so the
  nonprofit lent it. The next money in that currency repays it.
- A figure is **provisional** while it could still change, usually because an advance in another
  currency than euros is valued at the budgeted rate until it's repaid. No gain or loss on it is
  settled yet.
- A **gain held back** is a line's exchange gain that has to go back to the donor, or may yet. It
  counts against the line's approved amount, as spending does.
- A **borrowed rate** values money that repays the advance which it came from, as when the
  nonprofit's own dollars buy shillings and the leftovers are changed back. It's the real rate of a
  nearby conversion of euros. Any gain or loss is in the row "Changed back", and not on a line.

## The other commands

    tmp/main expenses examples/flood-maps.json
    tmp/main trace examples/flood-maps.json e6
    tmp/main forecast examples/flood-maps.json --as-of 2026-04-30

`expenses` lists each expense's real cost, and `trace` follows one back to the installments.
`forecast` shows the settlement that you'd get by buying what each currency is short of and then
spending what's left of each plan. It also says when to ask the donor about each line. You can read
that grant's [settlement](examples/flood-maps.txt) and [forecast](examples/flood-maps-forecast.txt).

Every command takes `--json`, and `--as-of` to leave out what's dated after a day. It exits with 0
whether or not consent is needed, with 1 for a mistake in the grant, an unknown id or a forecast
that can't be made, with 2 for a bad option or an unreadable file, and with 3 if output was lost.

## The grant's file

[examples/flood-maps.json](examples/flood-maps.json) is a fuller one. Conversions, expenses, plans
and quotes name their currency, as in `"KES 1300.50"`, and every other amount is a number of euros.
An amount has at most the decimals that ISO 4217 gives its currency, so `25.000` euros is refused.

| Field | What it holds |
|-|-|
| `name` | This is the grant's name. |
| `budgets` | Each version has its `lines`, its `rates` (what one euro buys) and the date it was `approved`. One with no date is a draft. |
| `limits` | These say what may move without asking: `into_line`, `out_of_line` and in `total`. Each is a `percent` (of the line, or of the whole budget), an `amount`, or both for the lower. One that's left out is no limit. `lines` gives a line limits of its own. |
| `installments` | These are the euros that the donor paid. |
| `conversions` | `sold` is what left one account and `bought` is what reached the other, so fees are in the rate. |
| `expenses` | Each is on a `line`, and may name the `plan` that it pays toward. |
| `reports` | Each has its last day (`through`), and in `lines` the euros that it gave for that period alone. Without `lines`, it's taken to have used the budgeted rates, and its rows say "assumed". |
| `plans` | Each is written like an expense, with the day it's due as `date`. One with a `closed` date has nothing more to spend. |
| `quotes` | Each is an expected rate, such as `{"sold": "USD 1", "bought": "KES 130"}`. It sells euros or dollars, and a currency has one at most. |
| `consents` | Each is the donor's agreement, on a `date`, to move up to an `amount` `from` one line `to` another. What it moves counts toward no limit, and both lines say "given" unless they're still flagged. |

A conversion may only use euros, dollars or a currency with a rate in a budget or a draft. To admit
one that money only passes through, add a draft such as `{"rates": {"GBP": 0.85}, "lines": []}`. A
draft's rate values nothing.

## What a trustee should watch for

[NOTES.md](NOTES.md) has the finer rules. Check those and these limits against your grant agreement.

**In a settlement**
- A grant can be over budget with no line flagged, so look for OVER BUDGET too.
- The order of one day's expenses can decide a flag, since the first in the file gets the oldest
  money.
- A gain can't be waived or recorded as paid back, even by a revised budget.
- Each expense is rounded to cents, so part of a gain or a loss can come from rounding alone.
- Mistaking one budgeted currency for another can't be caught, so check the balances under "Each
  currency" against the bank's.
- A report without `lines` hides a late receipt, which is assumed to have been in it. Type in the
  report's figures, and the receipt shows as an adjustment.
- `--as-of` is refused if an expense's only rate was approved later.

**With consents**
- A consent never moves more than its `from` line has unused, so spending there can bring a line
  back to NEEDED.
- "Over" is still the whole overrun, so it can be above "Limit" on a line that says "given".
- Only consents dated after the last approved budget count, and the others are listed as "replaced".
  A wrong date can't be caught, and one of 2062 for 2026 outlives every revised budget. So check the
  printed dates against the donor's letters.

**With a borrowed rate**
- The conversion that lends the rate may be small or old, and may have paid for none of this money.
- One cent of an advance's own proceeds gives the whole repayment the borrowed rate, even if euros
  paid for all the rest. That can move a loss off a line and clear its flag.
- If euros never bought the currency directly, there's no rate to borrow. The money has the budgeted
  rate and stays provisional, with all that it paid for, even when every balance is zero.
- Where advances repay each other and one is still unpaid, a cost stays provisional for as long as a
  later conversion could give it a borrowed rate.

**In a forecast**
- Every figure is an estimate, and one rate stands in for all future ones. That's the currency's
  quote, or else the last conversion of euros or dollars into it, or else its last approved rate.
  The conversion may be small or old, so give a quote if you can.
- A quote has only its currencies' decimals, so write a finer one with larger amounts, such as
  `EUR 10000` for `USD 10850`.
- Only an expense that names a plan lowers it. Close a plan that cost less than expected.
- The plan to ask before may be another line's, and may be overdue. A line that gives too much only
  partway through the plans has a time too, since you'd need consent in between.
- "Cost so far" can differ from the settlement's, since the forecast repays every advance.
- The euros left don't count installments that are yet to come.
- `--as-of` keeps every plan and quote, and ignores a later closing.

## The library

In your own project, run `stet add DIR local/grantfx`, where DIR is this folder, and write
`import local/grantfx { Grant }`. [grantfx.stet](grantfx.stet) lists its types. `settle` and
`forecast` each take a `Grant`, and fail with a `Problem` if they refuse it. This is the body of
[examples/consent.stet](examples/consent.stet):

```stet
settled = grantfx.settle(Grant.from_json(file))
for verdict in settled.consent.verdicts {
  if verdict.needs_consent() {
    Console.print("ask about {verdict.line}: {verdict.overrun} over")
  }
}

// A grant can be over budget even if no line needs consent.
if settled.consent.uncovered > 0 { Console.print("over budget by {settled.consent.uncovered}") }

Console.print("return {settled.exchange.to_return}, absorb {settled.exchange.to_absorb}")
if settled.consent.is_provisional or settled.exchange.is_provisional {
  Console.print("some of that is provisional")
}
```

`settled.trace(id)` follows an expense back, and `grant.as_of(day)` goes back in time. Save a grant
with `json.encode`. Every JSON reader refuses what `Grant.from_json` does, though only that one says
why. A type of your own that holds just parts of a grant, such as `Limits`, gets no such checks.

Check a figure's `is_provisional`, and a report's `is_assumed`, before you pass it on as a fact.
While `consent.is_provisional` is true, any verdict may change. A verdict's `overrun` and `gives`
include what the donor agreed to, so go by its `reasons`, and don't compare those with its limits.

## What's proved

The compiler proves these of every answer, by the claims on `settle` in src/settlement.stet and on
`forecast` in src/forecasting.stet. Each item also names what it leaves to the tests.

- **No money appears or vanishes.** Each currency's receipts equal its spending, onward conversions
  and balance. The installments, advances and gains on changing back equal the euros spent and held,
  to the cent. The separate figures for what's advanced, gained and held are only tested.
- **The oldest money is spent first,** and none twice. An expense in euros costs its face. Any other
  costs its share of each conversion behind it, plus the budgeted value of any advance. Money that
  repays its own advance has the borrowed rate. Finding which money does, or still could, is only
  tested.
- **Every expense counts once,** on its own line, and in one report's period or as not yet reported.
  A report is assumed exactly when it has no `lines`. Its rows for each line, what it reported and
  its adjustments are only tested.
- **No estimate passes for final.** An expense is provisional while an estimate is behind it, and a
  total is exactly when something that it counts is. Each line returns its net final gain or absorbs
  its net final loss, and no line's loss offsets another's gain.
- **A line is flagged exactly when the limits say so,** against the last approved budget and leaving
  out what the donor agreed to. The reasons, limits and total overrun that are shown, and whether
  the real rates are why, are only tested.
- **No euro is promised twice.** Transfers never take money that's spent or held back, and they
  cover all but the amount over budget. Which lines are chosen to give is only tested, and that
  choice decides which are flagged for giving too much.
- **A consent moves at most its amount,** once, between its own lines, and only if no budget
  replaced it. It's used in full, unless its `to` line is covered or its `from` line has no more to
  give. Which of two consents goes first is only tested.
- **A forecast is the settlement** that you'd get by buying exactly each shortfall, at the rate that
  it names, and spending each open plan. It's always provisional. The order of its conversions, that
  a currency has only one, each plan's cost and the split between "Cost so far" and "Planned" are
  only tested.
- **A line that's flagged today is told to ask now.** That each line which the forecast flags has a
  time to ask is checked on every call. That the time is early enough, and that a line which is
  flagged only partway has one, are only tested.
- **The command's forecast is the library's,** of the grant that it read, whether printed or in
  JSON. It's made and printed with that grant's own settlement as today's. These claims are in
  src/main.stet. Turning a forecast into tables or JSON is only tested.

It's also proved that no conversion in an unknown currency is accepted, that the right budgeted rate
is picked for each date, and that `as_of` leaves out just what's dated later.

## What's only tested

Which grants are refused is otherwise only tested, so the proofs don't say that a valid one gets an
answer. Reading the options and the file, applying `--as-of` to it, the trail that `trace` gives and
the printed output are only tested too. So are two things that the claims share with the code:
valuing an amount at its budgeted rate, and reading a record's date and amounts. Only tests show
that the commands other than `forecast` pass on the library's settlement, that a grant which owes
nothing can close, that later records never change a final cost, that plans and quotes never change
a settlement, and that a grant without consents prints no trace of them.

The tests compare generated grants and forecasts with slow models, one of which follows every coin.
Run them with `stet test --scripts`, and the proofs with `stet prove`.

The program checks as it runs that each payment is costed once, after its sources, and that nothing
overflows. A grant that's too large to add up is refused first. A million expenses take about 3
seconds and 1.4 GB. A forecast's time grows with its plans times its lines and consents: 100,000
plans on 200 lines take about 2 seconds, or 4 with 1,000 consents.
