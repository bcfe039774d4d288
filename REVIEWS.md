# Reviews

## 2027-01-07, after consents were added (da5a4ed)

**No bug found.**

### What was tried
- 20,000 random grants went through the built command, with revised budgets, drafts, every kind of
  limit, consents, plans, ties of date, and advances that are changed back. A separate model agreed
  on the flags, the agreed transfers, "at the real rates" and the times to ask. It took each
  expense's cost from the program. No cost that was final `--as-of` a day changed afterward, and
  each forecast matched the settlement with its steps recorded. Where nothing was over budget,
  recording the proposed transfers as consents cleared every flag.
- Odd files: commas, signs and exponents in amounts, repeated keys, nulls, bad dates, a byte-order
  mark, other encodings, and a file that's empty, doubled or cut short. Also ids with control
  characters, lines named `Total` and `amount`, 52 currencies' decimals, 9999-12-31 and a full disk.
- A chain, a circle and a fan of 100,000 conversions, 1,000 reports, and 12,000 plans with 1,000
  lines and consents. None took much over a second.
- Another project called the library, and read its grant, settlement and forecast back from JSON.

### For the owner to decide
These follow README.md or NOTES.md, so they aren't bugs, but each could hurt. The likeliest to cost
money or miss a consent are first. Unless it says otherwise, each has one euro buying KES 100 or
USD 1.10, lines `field` of 1,000, `staff` of 1,500 and `kit` of 500, and a limit of 10 percent into
a line. "The overrun" is EUR 2,500 changed into KES 200,000, with half spent on `field`, which is
then 250.00 over. k1 is a consent for 250 from `kit` to `field`.

1. **The forecast's only time to ask can be too late.** Let the only limit be 10 percent out of a
   line. p1 is EUR 1,250 on `field`, due 1 March, and p2 is EUR 1,400 on `staff`, due 1 May. The
   forecast says only to ask about `kit`, before p2. But once p1 is spent, `settle` flags `staff`,
   and no choice of lines avoids asking. You settled that it needn't warn of a line that's flagged
   only partway. Here that means asking two months after the limit is broken.
2. **One small conversion can set a final cost, and a gain to return.** In order, change EUR 20 into
   USD 11 (half of it a fee) and USD 1,111 into KES 101,000, spend KES 51,000 on `field`, change
   KES 50,000 back into USD 550, and change EUR 500 into USD 550. `field` costs 767.52, with 257.52
   to absorb, and "Changed back" has 247.52 to return. Nothing is provisional. Without the fee of 10
   euros, it costs 510.00, with nothing to return or absorb.
3. **A consent with a mistyped year outlives a revised budget.** With the overrun, date k1
   2062-02-10 for 2026-02-10, and approve a second budget on 2026-04-01. `field` says "given" where
   the right date gives NEEDED. The summary shows no consent's date, so nothing looks wrong.
4. **A grant can be over budget with no line flagged.** Spend EUR 1,100, 1,650 and 550. The summary
   says OVER BUDGET by 300.00, but every line says "not needed". README.md's sample caller doesn't
   look at `consent.uncovered`, so it would say nothing of this.
5. **A consent that does less than it says isn't explained.** With the overrun and k1, spend EUR 400
   on `kit`. k1 moves 100.00, and `field` says NEEDED again, which is NOTES.md's open question. Or
   date k1 on the day that the budget was approved, and it isn't mentioned at all. Either way,
   trustees can't tell that they've already asked.
6. **A grant that owes nothing can stay provisional for good.** Change the nonprofit's KES 10,000
   into UGX 400,000, spend 90%, and change the rest back into KES 1,000. Then buy KES 9,000 through
   dollars. Every balance abroad is zero, but the expense is provisional, since euros never bought
   shillings directly. A nonprofit that always goes through dollars never will.
7. **The forecast can be far out, with no warning beyond "estimates".** After EUR 500 buys KES 50,000
   and then EUR 10 buys KES 500, a plan of KES 100,000 costs 1,500.00 and is flagged. And an expense
   that doesn't name its plan is counted twice: the overrun, also planned, is 1,500.00 over.
8. **Rounding alone can make a gain to return.** 1,000 expenses of KES 50.50, at exactly the
   budgeted rate, have 5.00 to return. You settled this one.

## 2027-01-07, a second look at the same code (b6723b2)

**No bug found.** This one looked where the review above didn't: at the costs, which it took from
the program, and at the trail, the restated reports and the printed tables.

### What was tried
- 12,000 random grants, of which 1,771 had a circle, went through the built command. They had
  revised rates, many ties of date, and currencies with 0, 2, 3 and 4 decimals. A separate model
  agreed on every cost, mark and source, the trail, what's advanced, held and gained by changing
  back, and the printed reports and expenses. The printed accounts and gains matched the JSON.
- A quarter of those were built with every rate as budgeted, and none showed a gain or a loss.
  Sorting the records newest first changed no answer. Shuffling the budget's lines changed the flags
  in six, each time only by which of two equal lines gives too much.
- 15,000 grants with amounts and rates near overflow were each answered or refused, with no panic.
- 161 currencies' decimals, and odd ways to write an amount, a percent, a rate or a date. Also a
  file reached through a link or a pipe, a loop of links, and a folder.
- 200,000 expenses and 50,000 tangled conversions, in 158 currencies, with 120 budgets and 120
  reports. Each command took about 5 seconds, and the forecast 7. One conversion that repays 100,000
  advances took under a second.

### For the owner to decide
These are besides the eight above, and have the same budget, limit and "overrun". The worst are
first.

1. **One cent of an advance's proceeds can reprice all of it, and clear a flag.** In order, change
   the nonprofit's USD 1,100 into KES 100,000, spend KES 100,000 on `field`, change EUR 1,250 into
   KES 100,000, change those into USD 1,100, and change EUR 100 into USD 110. `field` costs 1,250.00
   and says NEEDED. Now spend KES 99,999.99 instead. `field` costs 1,000.00, final, and says "not
   needed", and the 250.00 moves to "Changed back", which no limit tests. The cent left over is
   among the shillings changed back, so the whole match is a circle and takes the borrowed rate,
   though the trail leads the other KES 99,999.99 back to euros. Your ticket on advances chose these
   matches, so it isn't counted as a bug. But README.md says of such dollars that "no euros are
   behind them", and neither it nor NOTES.md says that any trace of the proceeds is enough.
2. **A report without `lines` hides a late receipt.** With the overrun, send a report through 31
   March, and afterward enter EUR 400 on `kit`, dated 20 March. It shows as 400.00 reported, with no
   adjustment and nothing "Not yet reported", so the donor is never told of it. If the report gives
   its `lines`, the adjustment is 400.00.
3. **A gain is still owed after the donor has moved it to another line.** EUR 800 buys KES 100,000,
   all spent on `field`. The donor then approves a budget at the real rate of KES 125, with `field`
   at 800 and `staff` at 1,700. `field` has spent exactly its 800, but has 200.00 to return, is
   200.00 over and says NEEDED, since revised rates don't reach back. The file has no way to say
   that a gain was waived or already paid back.
4. **A misspelled currency in a conversion is accepted, and hides a flag.** In the overrun, write
   `KSH 200000` for what's bought. `field` costs 1,000.00 and says "not needed". It's marked
   provisional, and the accounts list both codes, but the forecast flags nothing and says to buy
   KES 100,000 more. A quote with that slip is refused.
5. **The order of two expenses on one day can decide consent.** EUR 800 and then EUR 1,200 each buy
   KES 100,000. On one later day, `field` and `staff` each spend KES 100,000. With `field` first in
   the file, nothing is flagged. With `staff` first, `field` says NEEDED. Either way there's 200.00
   to return and 200.00 to absorb, though the shillings together cost just what was budgeted.
6. **A library caller can lose a limit.** README.md says to read a `Grant` from JSON, and
   `json.decode<Grant>` compiles. It skips a misspelled `in_line`, so a line that's 25% over isn't
   flagged. Only `Grant.from_json`, which the sample uses, refuses that.
7. **A missing rate can stop a grant that otherwise settles.** Buy and spend UGX in February, and
   first give UGX a rate in a budget of 1 April. It settles today, but `--as-of 2026-03-31` is
   refused. And if the budget has no rate for dollars, selling one cent more of them than was bought
   has the whole grant refused. Both messages name the record and the currency.
