// Works out how much of each plan is still to be spent.
import ./budgets { Id }
import ./grants { Expense, Plan }
import ./money { Money }

spec fn paid_toward(id: Id, expenses: [Expense]) -> Int {
  expenses.sum(expense => if expense.plan == id { expense.amount.units } else { 0 })
}

// A plan with its amount less its expenses, or nothing if it's closed or they've paid it all.
spec fn what_is_open(plan: Plan, expenses: [Expense]) -> [Plan] {
  paid = paid_toward(plan.id, expenses)
  if plan.closed is none and 0 <= paid < plan.amount.units {
    [Plan { ..plan, amount: Money { ..plan.amount, units: plan.amount.units - paid } }]
  } else {
    []
  }
}

// Whether these are just the plans' open parts, by due date and then the file's order.
pub spec fn are_open(open: [Plan], plans: [Plan], expenses: [Expense]) -> Bool {
  opaque
  parts = plans.flat_map(plan => what_is_open(plan, expenses))
  is_permutation(open, parts)
    and (every at in 1..open.size { open[at - 1].date <= open[at].date })
    and keeps_ties(open, parts, (a, b) => a.date < b.date)
}

// The plans that have something open, with just that amount, by due date and then the file's order.
pub fn still_open(plans: [Plan], expenses: [Expense]) -> List<Plan> {
  claim are_open(result, plans, expenses)

  var paid = Map<Id, Int>()
  for at, expense in expenses {
    invariant every id: Id { (paid.get(id) else 0) == paid_toward(id, expenses[..at]) }

    if expense.plan is some(id) { paid.get_or_insert(id, 0) += expense.amount.units }
  }

  var open = List<Plan>()
  for at, plan in plans {
    invariant open == plans[..at].flat_map(done => what_is_open(done, expenses))

    units = plan.amount.units - (paid.get(plan.id) else 0)
    if plan.closed is none and units > 0 {
      open.push(Plan { ..plan, amount: Money { ..plan.amount, units } })
    }
  }

  open.sorted_by(plan => plan.date)
}
