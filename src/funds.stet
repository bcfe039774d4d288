// Where a grant's euros came from, and where they are.
import ./changing_back
import ./costing { Value, cents_of }
import ./grants { Grant }
import ./journal
import ./ledger { Ledger }
import ./money { Cost, Euros, euro }
import ./proofs/euros { advanced_at, held_at, spent_at }

// The first three add up to the last three.
pub data Funds {
  installments: Cost,
  advanced: Cost,  // other currencies that were paid but not yet bought, at budgeted rates
  gain_converting_back: Euros,
  spent: Cost,
  held_abroad: Cost,  // what the balances in other currencies cost
  held_in_euros: Euros,
  is_provisional: Bool,  // whether any expense or conversion is
}

pub spec fn is_balanced(funds: Funds) -> Bool {
  funds.installments.units + funds.advanced.units + funds.gain_converting_back.units
    == funds.spent.units + funds.held_abroad.units + funds.held_in_euros.units
}

internal fn Funds.of(grant: Grant, books: Ledger, values: [Value]) -> Funds {
  proved require is_permutation(books.entries, journal.recorded(grant))
  proved require ledger.account_for(books.accounts, books.entries) and ledger.is_sound(books)
  proved require costing.are_values_of(values, books, grant.budgets)
  spec costs = cents_of(values)

  claim if succeeds { is_balanced(result) }
  claim if succeeds {
    result.is_provisional == values.any(value => value.is_provisional)
  }

  claim if succeeds {
    result.installments == grant.installments.sum(installment => installment.amount)
      and result.spent.units
        == range_list(0, books.entries.size).sum(at => spent_at(books.entries, costs, at))
  }

  var advanced: Cost = 0, spent: Cost = 0, held_abroad: Cost = 0
  for at, entry in books.entries {
    invariant advanced.units
      == range_list(0, at).sum(done => advanced_at(books, grant.budgets, done))
    invariant spent.units == range_list(0, at).sum(done => spent_at(books.entries, costs, done))
    invariant held_abroad.units == range_list(0, at).sum(done => held_at(books, costs, done))

    if entry is :expense(_) { spent += values[at].cost }
    advanced += costing.estimate(entry, books.fundings[at].unfunded, grant.budgets)
    if entry.receipt() is some(receipt) and receipt.currency != euro {
      held_abroad += costing.held_cost(entry, values[at], books.left[at])
    }
  }

  in_euros = books.accounts.first_where(account => account.balance.currency == euro)
    else panic("a ledger always has an account in euros")
  proof euros.euros_add_up(books, grant.budgets, values)
  proof euros.installments_add_up(books.entries, grant)
  prove in_euros.balance.units
    == books.entries.sum(entry => entry.received_in(euro))
      - books.entries.sum(entry => entry.spent_in(euro))
      - books.entries.sum(entry => entry.converted_from(euro))
  Funds {
    installments: grant.installments.sum(installment => installment.amount),
    advanced,
    gain_converting_back: changing_back.differences(books, grant.budgets, values)
      .sum(back => back.gain),
    spent,
    held_abroad,
    held_in_euros: Euros.units(in_euros.balance.units),
    is_provisional: values.any(value => value.is_provisional),
  }
}
