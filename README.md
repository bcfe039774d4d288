# grantfx

A library, with a small command, that replaces a grant's budgeted exchange rates with the rates
really obtained. It traces each expense back through the conversions that funded it, oldest first.
Then it shows which budget lines need the donor's consent, which transfers would cover them, the
gains to return and losses to absorb, and the earlier reports restated.

## The command

    stet build
    tmp/main settle examples/flood-maps.json
    tmp/main settle examples/flood-maps.json --as-of 2026-03-31
    tmp/main expenses examples/flood-maps.json
    tmp/main trace examples/flood-maps.json e6 --json

The first prints [examples/flood-maps.txt](examples/flood-maps.txt). There "Gain held back" is a
line's exchange gain that has to go back to the donor, or may yet. It counts against the line's
approved amount, as spending does.

Each command takes `--as-of` and `--json`. It exits with 0 whether or not consent is needed, with 1
for a mistake in the grant or an unknown id, with 2 for a bad option or a file that can't be read,
and with 3 if output was lost.

## The library

Everything in src/ apart from main.stet is pure. Build a `Grant` or read one from JSON, and pass it
to `settle`, which returns a `Settlement` or fails with a `Problem`. This is the body of
[examples/consent.stet](examples/consent.stet):

```stet
settled = settlement.settle(Grant.from_json(file))
for verdict in settled.consent.verdicts {
  if verdict.needs_consent() {
    Console.print("ask about {verdict.line}: {verdict.overrun} over")
  }
}

Console.print("return {settled.exchange.to_return}, absorb {settled.exchange.to_absorb}")
```

`settled.trace(id)` follows one expense back, and `grant.as_of(day)` goes back in time.
src/settlement.stet lists all that a `Settlement` holds.

## The grant's file

[examples/flood-maps.json](examples/flood-maps.json) is a whole one. A bare amount is in euros.
Others are written as `"KES 1300.50"`, with at most the decimals that ISO 4217 gives the currency.

| Field | What it holds |
|-|-|
| `name` | The grant's name. |
| `budgets` | Each version: its `lines`, its `rates` (what one euro buys) and the date it was `approved`. One with no date is a draft. |
| `limits` | What may move without asking: `into_line` and `out_of_line` for each line, and in `total`. Each is a `percent` (of the line, or of the whole budget), an `amount`, or both for the lower. One that's left out is no limit. `lines` gives a line limits of its own. |
| `installments` | The euros that the donor paid. |
| `conversions` | What was `sold` and `bought`. Give what left one account and what reached the other, so that fees are in the rate. |
| `expenses` | What was spent, and on which `line`. |
| `reports` | Each earlier report's last day (`through`), and the euros that its `lines` gave for that period alone. Without `lines`, it's taken to have used the budgeted rates. |

[NOTES.md](NOTES.md) has the choices that were made where the specification is silent. Check its
rules against your grant agreement.

## What's proved

- In each currency's account, receipts equal spending, onward conversions and balance, and the first
  three are the totals of its entries. That every currency gets an account is only tested.
- Entries are put in order of date. A queue of receipts pays from the oldest first, never gives more
  than a receipt has left, and leaves nothing unfunded while it has money. Feeding the entries
  through it, and undoing a circular match, are only tested.
- Each part of a conversion costs within a cent of its exact share, and takes just that from the
  worth of what's left, which runs from the whole cost down to zero. That the euros then add up
  across a whole grant is only tested.
- A payment in another currency is marked provisional exactly when part of it is unfunded, or is
  funded by a provisional conversion. Netting leaves whatever is so marked out of the gain to
  return and the loss to absorb. Working out each gain is only tested.
- The budget that's chosen is approved, and none was approved later.
- A line holds back its gain to return, or its net gain on all its expenses if that's more. Its
  overrun is what its real cost and that gain exceed its approved amount by. No line gives money
  that it has spent or holds back, and all overruns are given by other lines or reported as over
  budget. The amount over budget is exactly what all real costs and gains held back exceed the
  lines' approved amounts by, or zero. Adding up a line's expenses, looking up its approved amount
  and pairing lines into transfers are only tested.
- Given each line's approved amount, spending, gain held back and limits, it's flagged exactly when
  it breaks its own limit, has overrun while the total limit is broken, or has overrun without being
  in the budget. Finding its limits, and telling whether the real rates are why, are only tested.
- The restated reports and what's not yet reported add up to the cost of all expenses. Which report
  an expense falls in is only tested.

Reading the file, budgeted rates and the printed output are only tested too. The tests compare
generated grants with a model that follows every coin, and a grant of 100,000 expenses with exact
fractions. Overflow is checked at run time, and a grant that's too large to add up is refused. A
million expenses take about 3 seconds and 1.3 GB.
