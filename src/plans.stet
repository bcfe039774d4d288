// Works out how much of each plan is still to be spent.
import ./budgets { Id }
import ./grants { Expense, Plan }
import ./money { Money }

// The plans that have something open, with just that amount, by due date and then the file's order.
pub fn still_open(plans: [Plan], expenses: [Expense]) -> List<Plan> {
  var paid = Map<Id, Int>()
  for expense in expenses {
    if expense.plan is some(id) { paid.get_or_insert(id, 0) += expense.amount.units }
  }

  plans.filter_map(plan => open_part(plan, paid.get(plan.id) else 0)).sorted_by(plan => plan.date)
}

fn open_part(plan: Plan, paid: Int) -> Plan? {
  if plan.closed is not none or paid >= plan.amount.units { return none }
  Plan { ..plan, amount: Money { ..plan.amount, units: plan.amount.units - paid } }
}
