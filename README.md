# grantfx

A library, with a small command, that replaces a grant's budgeted exchange rates with the rates
really obtained. It traces each expense back through the conversions that funded it, oldest first.
Then it shows which budget lines need the donor's consent, which transfers would cover them, the
gains to return and losses to absorb, and the earlier reports restated. Given the spending that's
planned, it forecasts which lines will need consent, and when to ask. Record the donor's answer, and
the line says that consent was given.

## The command

    stet build
    tmp/main settle examples/flood-maps.json
    tmp/main settle examples/flood-maps.json --as-of 2026-03-31
    tmp/main expenses examples/flood-maps.json
    tmp/main trace examples/flood-maps.json e6 --json
    tmp/main forecast examples/flood-maps.json --as-of 2026-04-30

The first prints [examples/flood-maps.txt](examples/flood-maps.txt). There "Gain held back" is a
line's exchange gain that has to go back to the donor, or may yet. It counts against the line's
approved amount, as spending does.

Each command takes `--as-of` and `--json`. It exits with 0 whether or not consent is needed, with 1
for a mistake in the grant, an unknown id or a forecast that can't be made, with 2 for a bad option
or a file that can't be read, and with 3 if output was lost.

## The library

In your own project, run `stet add DIR local/grantfx`, where DIR is this folder, and write
`import local/grantfx { Grant }`. The library is pure, and [grantfx.stet](grantfx.stet) lists its
types. Build a `Grant` or read one from JSON, and pass it to `settle`, which returns a `Settlement`
or fails with a `Problem`. This is the body of [examples/consent.stet](examples/consent.stet):

```stet
settled = grantfx.settle(Grant.from_json(file))
for verdict in settled.consent.verdicts {
  if verdict.needs_consent() {
    Console.print("ask about {verdict.line}: {verdict.overrun} over")
  }
}

Console.print("return {settled.exchange.to_return}, absorb {settled.exchange.to_absorb}")
if settled.consent.is_provisional or settled.exchange.is_provisional {
  Console.print("some of that is provisional")
}
```

`settled.trace(id)` follows one expense back, and `grant.as_of(day)` goes back in time.
src/settlement.stet lists all that a `Settlement` holds. `grantfx.forecast(grant)` returns a
`Forecast`, which src/forecasting.stet lists, or fails with a `Problem`.

To save a grant, write `json.encode(grant)`, and read it back with `Grant.from_json(text)`, which
says where and why if it refuses. [test/library.sh](test/library.sh) builds one by hand and does
both. `json.decode<Grant>` and the other standard readers refuse all that it does, with a vaguer
message, and so does one for your own type that holds a `Grant`. Keep the grant whole there: a type
of yours that holds just parts, such as `Limits`, is your own format, and gets none of these checks.

Check `is_provisional` before you pass a figure on as a fact. `consent` has one for its totals,
transfers and amount over budget, and while it's true any verdict may yet change. So do `funds`,
`exchange`, `converted_back`, each line's `exchange`, and each expense, payment and total of
spending. Each is true just when the summary marks that part. JSON that lacks one is refused.
The same goes for each restated report's `is_assumed`, which is true if it had no `lines`. Its
`reported` figures and adjustments are then only assumed.

## The grant's file

[examples/flood-maps.json](examples/flood-maps.json) is a whole one. Conversions, expenses, plans
and quotes name their currency, as in `"KES 1300.50"` or `"EUR 4800"`. Every other amount is a bare
number of euros. An amount has at most the decimals that ISO 4217 gives its currency, so `25.000`
euros is refused.

| Field | What it holds |
|-|-|
| `name` | The grant's name. |
| `budgets` | Each version: its `lines`, its `rates` (what one euro buys) and the date it was `approved`. One with no date is a draft. |
| `limits` | What may move without asking: `into_line` and `out_of_line` for each line, and in `total`. Each is a `percent` (of the line, or of the whole budget), an `amount`, or both for the lower. One that's left out is no limit. `lines` gives a line limits of its own. |
| `installments` | The euros that the donor paid. |
| `conversions` | What was `sold` and `bought`. Give what left one account and what reached the other, so that fees are in the rate. |
| `expenses` | What was spent, and on which `line`. One may name the `plan` that it pays toward. |
| `reports` | Each earlier report's last day (`through`), and the euros that its `lines` gave for that period alone. Without `lines`, it's taken to have given each expense at the budgeted rate, and its rows say "assumed". |
| `plans` | Spending that's expected, written like expenses, with the day it's due as `date`. One with a `closed` date has nothing more to spend. |
| `quotes` | Expected rates, such as `{"sold": "USD 1", "bought": "KES 130"}`. Each sells euros or dollars, and a currency has one at most. |
| `consents` | Transfers that the donor has agreed to without revising the budget, each `from` one line `to` another, for up to an `amount`. |

A conversion may only sell or buy euros, dollars or a currency with a rate in a budget or a draft.
Any other is refused as a misspelling. To admit a currency that money only passes through, add a
draft with no lines to `budgets`, such as `{"rates": {"GBP": 0.85}, "lines": []}`. A draft's rate
values nothing. **Mistaking one budgeted currency for another can't be caught,** so check the
balances under "Each currency" against the bank's.

**A late receipt can't be seen without `lines`.** An expense that's entered after its report was
sent is assumed to have been in it. Type in the report's figures, and it shows as an adjustment.

[NOTES.md](NOTES.md) has the choices that were made where the specification is silent. Check its
rules against your grant agreement.

## When the donor agrees

Add the answer to the grant's `consents`:

    {"id": "k1", "date": "2026-05-04", "from": "equipment", "to": "travel", "amount": 1000}

In the example, both lines then say "given", and the transfers are these:

    From       To        Amount  Approval
    equipment  travel  1,000.00  given by k1
    mappers    travel    200.00  not needed

After them, the printed settlement and forecast list every consent, with what it moved there:

    Consent  Date        From       To        Amount     Moved
    k1       2026-05-04  equipment  travel  1,000.00  1,000.00

- A consent moves its amount, or what its `to` line is still over if that's less. **It never moves
  more than its `from` line has unused,** so spending there can bring a line back to NEEDED.
- Agreed transfers count toward no limit, and the rest is tested as usual, in the forecast too.
  "Over" is still the whole overrun, so it can be above "Limit" on a line that says "given".
- Only consents dated after the last approved budget count, since that replaces the earlier ones.
  Those are listed as "replaced".
- **A wrong date can't be caught.** A consent that's dated 2062 for 2026 outlives every revised
  budget, and still says "given". So check the dates in that list against the donor's letters.

In the library and JSON, an agreed transfer has its consent's id in `consent`, and `needs_consent`
is false. A proposed one has no `consent`. A verdict's `overrun` and `gives` include what's agreed,
so go by its `reasons`, and don't compare those with its limits.

## The forecast

It's the settlement that you'd get by buying what each currency is short of, and then spending
what's open of each plan, all on one day after your last record.
[examples/flood-maps-forecast.txt](examples/flood-maps-forecast.txt) has the example's as of 30
April, which flags `travel` while its money is still unspent. Its transfers leave each line what it
plans to spend. Plans and quotes change nothing that the other commands answer.

- **Every figure is an estimate, and one recent rate stands in for all future ones.** That's the
  currency's quote, or else the last conversion of euros or dollars into it, or else its last
  approved rate. The conversion may be small or from long before, so give a quote if you can.
- "Cost so far" can differ from the settlement's, since the forecast repays every advance. "Gain or
  loss" is on a line's expenses and plans together, and a loss is negative.
- The plan to ask before may be another line's, and may be overdue.
- A line can give too much partway through the plans, and stop once its own plans use that room.
  You'd need consent in between, so it has a time to ask too. Unless today's settlement flags it,
  that time ends ", though not flagged in the end".
- Only an expense that names a plan lowers it. Close a plan that cost less than expected.
- The euros left don't count installments that are yet to come.
- `--as-of` keeps every plan and quote, and ignores a later closing.

In JSON, each of `lines` has its verdict at the same place in `consent.verdicts`. A line's `ask` is
`"now"` or `{"before":{"plan":"p1","date":"2026-05-08"}}`, and is left out if there's no need. A
conversion's `rate` is `"quote"`, `{"conversion":"c5"}` or `"budgeted"`. The forecast and its
`consent` have `is_provisional`, which is always true.

## Advances that are changed back

Say that the nonprofit changes its own dollars into shillings, and changes the leftovers back. Those
dollars repay the advance in their turn, but no euros are behind them. So they're valued at the real
rate of a nearby conversion of euros into dollars. The difference from what they cost is a gain or a
loss in the row "Changed back", and not on a line. The trail gives the conversion that brought the
money back as that part's source, and names the one whose rate was used. In JSON the source has
`"rate":{"conversion":"c3"}` or `"rate":"budgeted"`. This has limits:

- The rate is borrowed, and not traced. The conversion that lends it may not have paid for any of
  this money, and may be small or from long before.
- In a currency that euros never bought directly there's no rate to borrow. The part has the
  budgeted rate and stays provisional, with all that it paid for, even when every balance is zero.
- Where advances repay each other and one is still unpaid, a later conversion could widen the
  circle. A cost that this could change stays provisional until it can't. NOTES.md has an example.

## What's proved

These hold of every settlement that `settle` returns, and its claims in src/settlement.stet state
them. The next section has the gaps that they share.

- **Accounts.** Euros and each currency that the grant pays or receives have exactly one account.
  Its receipts, spending and onward conversions are the totals of the grant's records, and the
  first equals the other two plus its balance. Every conversion is between euros, dollars or
  currencies with a rate in a budget or a draft.
- **Oldest first.** Records are taken in order of date. Within a day, installments come first and
  expenses last, and each kind keeps the file's order. Each payment takes the oldest money that's
  left in its currency, and every unit received funds exactly one payment or is held.
- **Costs.** An expense in euros costs its face and is final. Any other costs its share of each
  conversion behind it, within a cent of exact for each, plus the budgeted value of what's unfunded.
  It's provisional exactly when part of it is unfunded, or is funded by a provisional conversion.
- **Money that came back.** A conversion is costed like an expense, unless it sold foreign money
  that the nonprofit advanced, and its own proceeds repaid that. The part so repaid takes the rate
  of the last conversion of euros into its currency before the money came back, or else the first
  after. With no such conversion, it takes the budgeted rate and is provisional. A conversion is
  also provisional while its repayment could still turn out that way. Finding which repayments came
  from their own proceeds, or still could, is only tested.
- **The euros add up.** The installments, advances and gains on changing back equal what's spent and
  held, to the cent. The installments are the grant's, and what's spent is its expenses' cost. The
  separate figures for what's advanced, gained, held abroad and held in euros are only tested.
- **Lines.** The expenses are the grant's, with none dropped, repeated or moved to another line.
  Each line's totals are those of just its own expenses.
- **Gains and losses.** A line returns the net gain on its final expenses, or absorbs their net
  loss, and the same goes for changing money back, into euros or to repay its own advance. Nothing
  provisional is settled. The grant's totals add those up, and no line's loss offsets another's
  gain. Each expense is rounded to cents first, so part of a gain or a loss can come from rounding
  and not from the rates.
- **Marks.** A total is provisional exactly when something that it counts is. That goes for the
  gains and losses of each line, of changing back and of the whole grant. The verdicts and transfers
  count every expense, and "Where the euros are" counts every expense and conversion.
- **The budget.** Each line's approved amount is from the last approved budget, never a draft, and
  none of that budget's lines is left out. Of two approved on one day, the later in the file counts.
- **Overruns.** A line holds back its gain to return, or its net gain on all its expenses if that's
  more. It uses its real cost plus that gain, and its overrun is what it uses above its approved
  amount. The amount over budget is what all the lines use above the whole budget, or zero.
- **Consent.** Leaving out agreed transfers, a line is flagged exactly when it's over by more than
  its limit, gives more than it may, is over while the total limit is broken, or is over and isn't
  in the budget. The reasons, limits and total overrun that are shown, and whether the real rates
  are why, are only tested.
- **Agreed transfers.** They come first, and each is from a different consent, dated after the last
  approved budget. It's between that consent's lines and within its amount, so it covers no other
  line's overrun. It does lower the total, which can clear a line that only the total limit flagged.
  Each consent after that budget is used in full, unless agreed transfers cover its `to` line or
  take all that its `from` line has unused. Which of two consents goes first is only tested.
- **Transfers.** They never take money that a line has spent or holds back, or bring a line more
  than its overrun, and they cover all but the amount over budget. One needs approval exactly when
  it isn't agreed and the line at either end needs consent. Which lines are chosen to give is only
  tested, and that choice decides which are flagged for giving too much.
- **Reports.** Each is restated once, at the cost of just the expenses in its period, and the rest
  are not yet reported. It's marked as assumed exactly when it has no `lines`. Its rows for each
  line, what it reported and its adjustments are only tested.

Two more are proved of their own functions.

- **Budgeted rates.** A currency's rate on a date is the last one approved by then, or the first one
  approved if there was none yet.
- **Going back.** `as_of` drops just the records that are dated later, and makes a budget that was
  approved later a draft. It keeps every quote and plan, and reopens a plan that was closed later.

These hold of every forecast that `forecast` returns, by the claims on `with_today`, which makes it,
in src/forecasting.stet.

- **Open plans.** They're just the plans that aren't closed or paid, each with its amount less its
  expenses, by due date and then the file's order.
- **Conversions.** They buy exactly each currency's shortfall, and no euros. Each takes its rate
  from the quote, or else the last conversion of euros or dollars into that currency, or else the
  budget, and says which. What it sells is rounded to the nearest cent, and is at least one cent.
  Their order, and that a currency has only one, are only tested.
- **It's a settlement.** Record just those conversions and open amounts, after every other payment
  and approval. Then `settle` gives the forecast's verdicts, transfers, amount over budget and euros
  left, and each line's whole cost and expected gain. Each plan's cost, and the split between "Cost
  so far" and "Planned", are only tested.
- **Asking.** A line is flagged exactly when the limits say so once every open plan is spent. One
  that today's settlement flags is told to ask "now". That each line which the forecast flags
  has a time is checked on every call. That no step flags a line before its time, and that a line
  which is flagged only partway has one, are only tested.
- **Marks.** The forecast, its verdicts and its transfers are always provisional.

## What's only tested, or checked as it runs

Which grants and forecasts are refused is only tested, so the proofs don't say that a valid one gets
an answer. Reading the file, by the command or any other JSON reader, the trail that `trace` gives
and the printed output are only tested too. So are two things that the claims share with the code:
valuing an amount at its budgeted rate, and reading a record's date and amounts when it's matched
and costed.

That a grant which owes nothing can close, that later records never change a final cost, and that
plans and quotes never change a settlement are only tested too. So is that a grant without consents
prints no trace of them.

The tests compare generated grants with a model that follows every coin. Those have revised budgets,
drafts, every kind of limit, consents, reports with and without figures, and currencies with 0, 2
and 3 decimals. A grant of 100,000 expenses is compared with exact fractions. Generated forecasts
are compared with a model that makes each record by hand, and settles again after each plan.

Some things are checked on every call, and stop the program if they fail: that no cost depends on
itself, that each payment is costed once and after its sources, and that nothing overflows. A grant
that's too large to add up is refused first. A million expenses take about 3 seconds and 1.4 GB. A
forecast settles twice, and may test every line's limits after each plan, so that part grows with
plans times lines and consents. It takes about 2 seconds for 100,000 plans on 200 lines, and 4 with
1,000 consents.
