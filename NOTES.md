# Notes

## Rules that must always hold
1. **No money appears or vanishes.** Each currency's receipts equal its spending, onward
   conversions and balance, in its smallest unit.
2. **The oldest money is spent first,** with no exception, and no part of a conversion is spent
   twice.
3. **Rounding never makes or loses a cent.** What a conversion cost in euros is shared out exactly
   among what it paid for and what's left of it.
4. **An estimate is never shown as final, or an assumed figure as one that we reported.** An expense
   stays provisional until conversions lead all of it back to euros, and no gain or loss on it is
   settled until then. A missing mark is never read as final, or as reported.
5. **We never miss a line that needs the donor's consent.** Limits are tested on all spending and
   gains held back since the grant began, against the last approved budget, and never a draft. Only
   agreed transfers are left out.
6. **No euro is promised twice.** A transfer never takes money that's spent or held back, even if
   the donor agreed to it. The amount over budget is exactly what real costs and gains held back
   together exceed the approved budget by, or zero.
7. **Restating loses no expense.** Each is in exactly one report's period, or not yet reported.
8. **A grant that owes nothing can close.** If no balance abroad is negative, nothing is advanced in
   other currencies. If euros have also bought each currency that was ever overdrawn, nothing is
   provisional.
9. **A final cost stays.** It never changes when records are added that are dated after all others.
10. **The forecast is a settlement.** If just its conversions and spending are recorded, on one day
    after every record and approval, the settlement has its costs, verdicts, transfers and euros
    left, to the cent. Nothing is counted as both spent and planned.
11. **Plans aren't facts.** Valid plans and quotes never change what `settle`, `expenses` or `trace`
    answers.
12. **A consent never excuses more than its amount,** or an overrun on any line but its `to` line.
    A grant without consents has no trace of them, in text or JSON.
13. **We're never told to ask too late.** No step of a forecast flags a line before its time to ask,
    and every line so flagged has a time.

## Other rules
These are the ones that neither SPEC.md nor README.md gives.

### Costs
- Within a day, installments come first and expenses last, and each kind keeps the file's order.
- An advance makes its currency's balance negative until it's repaid.
- A conversion has one cost, however many earlier ones funded it. If any of it is provisional, so is
  all that it paid for. An expense in euros is never provisional, and a trail stops at a payment in
  euros, even if they had been changed back.
- Euros are rounded to the nearest cent, with a half going up. A draw on a conversion costs the fall
  in the rounded worth of what's left, so equal expenses can differ by a cent.
- A borrowed rate is that of the last conversion of euros into the currency before the money came
  back, or else the first after. The part that it values is final, and is no longer advanced or
  held. With none to borrow, the budgeted rate is that of the advance's date. Each part is rounded
  by itself.
- A conversion that a later one repaid could still get a borrowed rate while an advance behind the
  later one is unpaid, and some of its own proceeds are held abroad.

### Budgets, gains and losses
- An expense is compared with the rate in force on its date, so revised rates don't reach back,
  though revised amounts do. A budget that leaves a rate out keeps the old one, and before any was
  approved, the first applies. Of two budgets approved on one day, the later in the file counts.
- A gain is an expense's value at the budgeted rate, less its real cost. Money that's still held has
  none. A line holds back its gain to return, or its net gain with provisional expenses counted if
  that's more.
- "Changed back" compares the euros bought back, or the value at a borrowed rate, with what that
  money cost. Those gains and losses are netted, and one is unsettled while either figure is
  provisional.

### Limits, transfers and consents
- A line's overrun is its real cost and gain held back, above its approved amount. So losses and
  provisional figures count. A loss is absorbed inside the budget while there's room, and by the
  nonprofit after that.
- Reaching a limit exactly needs no consent. Any overrun that agreed transfers don't cover needs it
  if the total limit is broken, or if the line is only in a draft or a replaced budget.
- Proposed transfers take from the lines with the most room, and go past what a line may give only
  if there's no other way. Only the forecast's know what a line has yet to spend. One needs approval
  if the line at either end is flagged, and an agreed one never does.
- Consents are taken by date and then in the file's order, and cover earlier spending as well as
  later. Each moves the least of its amount, what its `to` line is still over and what its `from`
  line still has unused. One that moves nothing has no transfer, but is still printed.
- What consents don't cover is tested against the whole allowances. What they move is worked out
  afresh at the real rates, at the budgeted ones and at each step of a forecast. A line that gives
  too much is told the amount that counts toward its limit, with what's agreed beside it.
- A settlement's transfers and consents are marked provisional whenever any expense is.

### Forecasts
- A plan's open amount is its amount less its expenses, and never below zero.
- The forecast buys each shortfall in one conversion, alphabetically with dollars last, and never
  buys euros. What it sells is at least one cent, and is euros if the rate is the budget's. Then it
  spends each open amount, by due date and then the file's order.
- It does all that on the day after the last record or approval, so plans are compared with the last
  approved rate, whenever they're due. No day follows 9999-12-31, so that one is reused.
- If today's settlement doesn't flag a line, the limits are tested at the forecast's costs with no
  plan, and again as each is added. The time to ask is before the first plan with which the line is
  flagged, or now if it takes none. A line that no step flags has no time.
- A line's "Gain or loss" is on its expenses and plans together, and a loss is negative. No figure
  in a forecast is called "to return" or "to absorb".

### Reading the file
- A field that the format doesn't have is refused when it's read. Records that contradict each other
  are left to `settle`. A point is always a decimal point, so `"JOD 4.000"` is 4 dinars.
- Installments, conversions, expenses, plans and consents share one set of ids, and their amounts
  are above zero, so record a refund by lowering its expense.
- Reports have their own ids, and two can't end on one day. A line that a report's `lines` leave out
  was reported as 0, even if they're empty.
- Every line that's named has to be in a budget or a draft. A consent's two lines differ, even if it
  was replaced. An expense that names a plan has its line and currency.
- A quote buys dollars or a currency with a rate in a budget or a draft, and never what it sells.
- In another currency than euros, an expense, an open plan or an unpaid advance needs an approved
  rate, even if there's a quote. If only the forecast lacks a rate or is too large, only it is
  refused.
- The clock is never read, so a future date counts. `--as-of` leaves later records unchecked, and
  makes a budget that was approved later a draft.

### JSON answers
- Verdicts are in the order of `lines`. Agreed transfers come first, and only they have a `consent`.
- A line's `ask` is `"now"`, `{"before":{"plan":"p1","date":"2026-05-08"}}` or left out.
- A forecast conversion's `rate` is `"quote"`, `{"conversion":"c5"}` or `"budgeted"`. A trail's
  source has one of the last two if it's money that came back.
