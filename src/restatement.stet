// Restates the reports that were already sent to the donor, at what their expenses really cost.
import time { Date }
import ./budgets { Id }
import ./grants { Report }
import ./money { Euros }
import ./spending { CostedExpense, Spending, is_total_of }

// `adjustment` is what has to be added to the reported amount to get the real cost.
pub data Figures { reported: Euros, spending: Spending, adjustment: Euros }

pub data RestatedReport {
  id: Id,
  through: Date,
  lines: Map<Id, Figures>,
  total: Figures,
  // Whether the report had no `lines`, so that what it reported is only taken to be the budgeted
  // value. It has no default, since JSON that lacked it would then be read as really reported.
  is_assumed: Bool,
}

pub data Restatement { reports: List<RestatedReport>, unreported: Spending }

// The expenses after the period of the report before `at`, through its own last day. If `at` is
// past the last report, they're those not yet reported.
spec fn period(expenses: [CostedExpense], ends: [Date], at: Int) -> [CostedExpense] {
  expenses.filter(expense => is_in_period(expense.date, ends, at))
}

spec fn is_in_period(date: Date, ends: [Date], at: Int) -> Bool {
  0 <= at <= ends.size
    and (at == 0 or ends[at - 1] < date)
    and (at == ends.size or date <= ends[at])
}

// Whether each report is restated once, in order of date, with the totals of just its own period,
// and is marked as assumed exactly if it has no `lines`.
pub spec fn restates(done: Restatement, reports: [Report], expenses: [CostedExpense]) -> Bool {
  opaque
  ends = done.reports.map(report => report.through)
  is_permutation(
    done.reports.map(report => (report.id, report.through, report.is_assumed)),
    reports.map(report => (report.id, report.through, report.lines is none)),
  )
    and (every at in 1..ends.size { ends[at - 1] <= ends[at] })
    and (every at, report in done.reports {
      is_total_of(report.total.spending, period(expenses, ends, at))
    })
    and is_total_of(done.unreported, period(expenses, ends, ends.size))
}

pub fn restate(reports: [Report], expenses: [CostedExpense], lines: Set<Id>) -> Restatement {
  require every at in 1..expenses.size { expenses[at - 1].date <= expenses[at].date }
  claim restates(result, reports, expenses)
  claim result.reports.sum(report => report.total.spending.cost) + result.unreported.cost
    == expenses.sum(expense => expense.cost)

  var restated = List<RestatedReport>(), start: Size = 0
  in_order = reports.sorted_by(report => report.through)
  spec ends = in_order.map(report => report.through)
  for at, report in in_order {
    invariant restated.sum(done => done.total.spending.cost)
      == expenses[..start].sum(expense => expense.cost)
    invariant restated.size == at and every i, done in restated {
      done.id == in_order[i].id
        and done.through == ends[i]
        and done.is_assumed == (in_order[i].lines is none)
        and is_total_of(done.total.spending, period(expenses, ends, i))
    }

    invariant start <= expenses.size
      and every i, expense in expenses { (i < start) == (at > 0 and expense.date <= ends[at - 1]) }

    end = start + expenses[start..].partition_point(expense => expense.date <= report.through)
    prove every i, expense in expenses { (i < end) == (expense.date <= report.through) }
    proof period_is_run(expenses, ends, at, start, end)
    restated.push(restate_one(report, expenses[start..end], lines))
    start = end
  }

  proof period_is_run(expenses, ends, ends.size, start, expenses.size)
  proof permutation_map(
    in_order,
    reports,
    report => (report.id, report.through, report.lines is none),
  )
  prove restated.map(report => report.through) == ends
  prove restated.map(report => (report.id, report.through, report.is_assumed))
    == in_order.map(report => (report.id, report.through, report.lines is none))
  Restatement { reports: restated, unreported: Spending.of(expenses[start..]) }
}

proof fn period_is_run(expenses: [CostedExpense], ends: [Date], at: Int, start: Int, end: Int) {
  require 0 <= start <= end <= expenses.size
  require every i, expense in expenses {
    is_in_period(expense.date, ends, at) == (start <= i < end)
  }

  claim period(expenses, ends, at) == expenses[start..end]
  decreases expenses.size

  last = expenses.size - 1
  if last >= 0 {
    period_is_run(expenses[..last], ends, at, min(start, last), min(end, last))
  }
}

fn restate_one(report: Report, expenses: [CostedExpense], lines: Set<Id>) -> RestatedReport {
  claim result.id == report.id and result.through == report.through
  claim result.is_assumed == (report.lines is none)
  claim is_total_of(result.total.spending, expenses)

  var restated = Map<Id, Figures>(), total_reported: Euros = 0
  for line, own in spending.by_line(lines, expenses) {
    spent = Spending.of(own)
    reported = reported_on(report, line, spent)
    if reported == 0 and own.is_empty() { continue }
    restated[line] = figures(reported, spent)
    total_reported += reported
  }

  total = figures(total_reported, Spending.of(expenses))
  is_assumed = report.lines is none
  RestatedReport { id: report.id, through: report.through, lines: restated, total, is_assumed }
}

fn reported_on(report: Report, line: Id, spent: Spending) -> Euros {
  amounts = report.lines else return spent.at_budget_rates
  amounts.get(line) else 0
}

fn figures(reported: Euros, spent: Spending) -> Figures {
  Figures { reported, spending: spent, adjustment: spent.cost - reported }
}
