# Notes

## Open questions for the owner
SPEC.md is silent on these. Each says what the program does today.

1. **Can a later conversion fund an earlier expense?** Yes. Money spent before it was bought counts
   as advanced by the nonprofit, and the next conversion into that currency repays it. Until then
   the expense is provisional. Otherwise it could never be settled.
2. **May gains offset losses?** Only inside one budget line. One line's gain is returned in full,
   even if another line has a loss.
3. **Does a loss count toward a transfer limit?** Yes. Limits are tested on what the expenses
   really cost, so a loss is absorbed inside the budget while there's room, and by the nonprofit
   after that.
4. **Do a revised budget's rates apply to earlier expenses?** No. An expense is compared with the
   rate in force on its date. The revised amounts do apply to the whole grant.

## Rules that must always hold
1. **No money appears or vanishes.** Each currency's receipts equal its spending, onward
   conversions and balance, in its smallest unit.
2. **The oldest money is spent first,** and no part of a conversion is spent twice.
3. **Rounding never makes or loses a cent.** What a conversion cost in euros is shared out exactly
   among what it paid for and what's left of it.
4. **An estimate is never shown as final.** An expense stays provisional until conversions lead
   all of it back to euros, and no gain or loss on it is settled until then.
5. **We never miss a line that needs the donor's consent.** Limits are tested on all spending since
   the grant began, against the last approved budget, and never against a draft.
6. **No euro is promised twice.** A transfer never takes money that's spent, or that has to go back
   to the donor as a gain.
7. **Restating loses no expense.** Each is in exactly one report's period, or not yet reported.
