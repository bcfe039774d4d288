# Notes

## Rules that must always hold
1. **No money appears or vanishes.** Each currency's receipts equal its spending, onward
   conversions and balance, in its smallest unit.
2. **The oldest money is spent first,** with no exception, and no part of a conversion is spent
   twice.
3. **Rounding never makes or loses a cent.** What a conversion cost in euros is shared out exactly
   among what it paid for and what's left of it.
4. **An estimate is never shown as final.** An expense stays provisional until conversions lead
   all of it back to euros, and no gain or loss on it is settled until then. A missing mark is never
   read as final.
5. **We never miss a line that needs the donor's consent.** Limits are tested on all spending and
   gains held back since the grant began, against the last approved budget, and never a draft. Only
   agreed transfers are left out.
6. **No euro is promised twice.** A transfer never takes money that's spent or held back, even if
   the donor agreed to it. The amount over budget is exactly what real costs and gains held back
   together exceed the approved budget by, or zero.
7. **Restating loses no expense.** Each is in exactly one report's period, or not yet reported.
8. **A grant that owes nothing can close.** If no balance abroad is negative, nothing is advanced in
   other currencies. If euros have also bought each currency that was ever overdrawn, nothing is
   provisional.
9. **A final cost stays.** It never changes when records are added that are dated after all others.
10. **The forecast is a settlement.** If just its conversions and spending are recorded, on one day
    after every record and approval, the settlement has its costs, verdicts, transfers and euros
    left, to the cent. Nothing is counted as both spent and planned.
11. **Plans aren't facts.** Valid plans and quotes never change what `settle`, `expenses` or `trace`
    answers.
12. **A consent never excuses more than its amount,** or an overrun on any line but its `to` line.
13. **Without consents, nothing is agreed.** Such a grant's answers, in text and JSON, have no trace
    of them.
14. **We're never told to ask too late.** No step of a forecast flags a line before its time to ask,
    and every line so flagged has a time.
15. **An assumed figure is never shown as one that we reported.** A missing mark is never read as
    reported.

## Other rules
- A later conversion repays an earlier expense. Money spent before it was bought counts as advanced
  by the nonprofit, and the expense is provisional until a conversion into that currency repays it.
- Gains offset losses only within a line. One line's gain is returned in full, even if another line
  has a loss.
- Losses count toward the limits, since they're part of what the expenses really cost. So a loss is
  absorbed inside the budget while there's room, and by the nonprofit after that.
- Revised rates don't reach back. An expense is compared with the rate in force on its date. The
  revised amounts do apply to the whole grant.
- Within a day, conversions are paid before expenses, and each kind keeps the file's order.
- A conversion has one cost, however many earlier ones funded it. If any of it is provisional, so is
  all that it paid for.
- The unfunded part of a payment is estimated at the budgeted rate, and its currency's balance goes
  negative. An expense in euros needs no conversion, so it's never provisional.
- Money that comes back from an advance's own proceeds repays that advance in its turn, like any
  other receipt. That match is a circle. The part so repaid is no longer advanced, and the money
  that repaid it is no longer held.
- That part is valued at the real rate of one conversion of euros into its currency: the last before
  the conversion that brought the money back, or else the first after it. It then counts as led back
  to euros, and is final. If euros haven't bought that currency, it's valued at the budgeted rate on
  the advance's date, and is provisional. Each such part is rounded by itself.
- That value, less the money's share of what the conversion that brought it back cost, is a gain or
  loss on changing back. It's netted with those on changing back into euros, and is unsettled while
  either figure is provisional.
- A conversion that a later one repaid is provisional while that match could still become a circle:
  while an advance behind the later one is unpaid, and some of its own proceeds are held abroad.
  Say that c1 changes the nonprofit's USD 100 into shillings, and 90% are spent. c2 changes its own
  UGX 400,000 into USD 110, which repays c1, and c3 changes USD 20 back into UGX 400,000. USD 10 is
  still owed, and repaying it from c1's shillings would make c1's repayment a circle too. So c1 and
  its expense stay provisional until that USD 10 is repaid, or the shillings are spent.
- Euros are rounded to the nearest cent, with a half going up. A draw on a conversion costs the fall
  in the rounded worth of what's left, so equal expenses can differ by a cent.
- Each expense's value at the budgeted rate is rounded by itself, since an auditor checks each row
  alone. So a line can show a gain or a loss that no rate caused, of up to half a cent for each
  expense.
- A gain is an expense's value at the budgeted rate, less its real cost. Money that's still held has
  none. Changing money back into euros gains or loses against what it cost, apart from any line.
- A line's gain held back is the larger of its gain to return, and all its expenses' value at
  budgeted rates less their real cost, provisional ones included. Holding it back settles nothing.
- A line uses its real cost plus its gain held back. Its overrun is what it uses above its approved
  amount, and it can give only what it doesn't use.
- A revised budget that leaves a rate out keeps the old one. Before any rate was approved, the first
  one applies. An expense in a currency with no approved rate is refused.
- Of two budgets approved on one day, the later in the file counts. The clock is never read, so a
  date in the future counts unless `--as-of` leaves it out.
- A transfer is implied by a line's overrun. Reaching a limit exactly needs no consent. If the total
  limit is broken, every line with an overrun that agreed transfers don't cover needs it.
- Provisional costs and gains count toward the limits, and their lines are marked. So are the
  totals, transfers and amount over budget that count them, in the summary, the library's result and
  its JSON.
- Proposed transfers take from the lines with the most room, and go past what a line may give only
  if there's no other way. Only the forecast's know what a line has yet to spend.
- An overrun that no line can cover is reported as over budget. That alone doesn't flag a line.
- Using even a cent on a line that's only in a draft, or in a replaced budget, needs consent, unless
  an agreed transfer covers it. A line that's in no budget at all is refused as a likely typo.
- Installments, conversions, expenses, plans and consents share one set of ids, and reports have
  their own. Their amounts are above zero, so record a refund by lowering its expense.
- Only consents dated after the last approved budget count, and not those of its own day. One covers
  spending from before its date as well as after. `--as-of` leaves out later ones, unchecked.
- Consents are taken by date, and then in the file's order. Each moves the least of its amount, what
  its `to` line is still over, and what its `from` line still has unused, since the donor agreed to
  just those two lines. One that moves nothing has no transfer, and the others' come first.
- A settlement's table of consents is marked provisional whenever its verdicts are, since an
  estimate can change what they move. A forecast already says that all its figures are estimates.
- An agreed transfer needs no approval, even if its line is flagged, and counts toward no limit. The
  rest is tested against the same allowances as without it, at the real rates, at the budgeted ones
  and at each step of a forecast. The amounts that are agreed are worked out afresh for each test.
- A line at either end of an agreed transfer says "given", unless it's flagged. One that gives too
  much is told the amount that counts toward its limit, with what's agreed beside it.
- A consent's two lines differ, and each is in a budget or a draft, even if it no longer counts.
- Two reports can't end on the same day. A line that a report's `lines` leave out was reported as 0,
  so `lines` that are empty say that nothing was reported, and aren't assumed.
- A trail stops at a payment in euros, even if those euros had been changed back.
- A point is always a decimal point, so a rate of `4.000` is 4, and `"JOD 4.000"` is 4 dinars.
- A field that the file format doesn't have is refused, by the command and by every JSON reader of a
  `Grant`. Like the command, they leave records that contradict each other to `settle`.
- `--as-of` leaves a later conversion's currencies unchecked. A budget that's approved later still
  admits its currencies, as a draft.
- A plan's line is in a budget or a draft. An expense that names a plan has its line and currency.
- A quote sells euros or dollars. It buys another currency, never euros, which is dollars or has a
  rate in a budget or a draft. No two quotes buy the same one.
- A plan's open amount is its amount less its expenses, never below zero, and zero once it's closed.
  `--as-of` keeps every plan and quote, and ignores a later closing.
- The forecast buys each currency's shortfall in one conversion: its open plans less its balance. It
  goes alphabetically, with dollars last, and never buys euros. Then it spends each open amount, by
  due date and then the file's order, overdue or not.
- What that conversion sells, and its rate, come from the currency's quote, or else the last
  conversion of euros or dollars into it, or else it sells euros at the last approved rate. What's
  sold is rounded to the nearest cent, with a half going up, and is at least one cent.
- The forecast's day is the one after the last record or approval, so planned spending is compared
  with the last approved rate, whenever it's due. No day follows 9999-12-31, so that one is reused.
- If only the forecast lacks a rate, or only its amounts are too large, only it is refused. An open
  plan needs an approved rate, as an expense does, even if there's a quote. A closed one doesn't.
- The time to ask about a line is now if today's settlement flags it, even if the forecast doesn't.
  Otherwise the limits are tested in steps: at the forecast's costs with no plan, and then adding
  the open plans one by one. It's before the first plan with which the line is flagged, which may be
  another line's, or now if it takes none. A line that no step flags has no time.
- Every figure in a forecast is marked as an estimate, and none is called "to return" or
  "to absorb".
