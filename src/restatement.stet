// Restates the reports that were already sent to the donor, at what their expenses really cost.
import time { Date }
import ./budgets { Id }
import ./grants { Report }
import ./money { Euros }
import ./spending { CostedExpense, Spending }

// `adjustment` is what has to be added to the reported amount to get the real cost.
pub data Figures { reported: Euros, spending: Spending, adjustment: Euros }

pub data RestatedReport { id: Id, through: Date, lines: Map<Id, Figures>, total: Figures }

pub data Restatement { reports: List<RestatedReport>, unreported: Spending }

pub fn restate(reports: [Report], expenses: [CostedExpense], lines: Set<Id>) -> Restatement {
  require every at in 1..expenses.size { expenses[at - 1].date <= expenses[at].date }
  claim result.reports.sum(report => report.total.spending.cost) + result.unreported.cost
    == expenses.sum(expense => expense.cost)

  var restated = List<RestatedReport>(), start: Size = 0
  for report in reports.sorted_by(report => report.through) {
    invariant restated.sum(done => done.total.spending.cost)
      == expenses[..start].sum(expense => expense.cost)

    end = start + expenses[start..].partition_point(expense => expense.date <= report.through)
    restated.push(restate_one(report, expenses[start..end], lines))
    start = end
  }

  Restatement { reports: restated, unreported: Spending.of(expenses[start..]) }
}

fn restate_one(report: Report, expenses: [CostedExpense], lines: Set<Id>) -> RestatedReport {
  claim result.total.spending.cost == expenses.sum(expense => expense.cost)

  var restated = Map<Id, Figures>(), total_reported: Euros = 0
  for line, own in spending.by_line(lines, expenses) {
    spent = Spending.of(own)
    reported = reported_on(report, line, spent)
    if reported == 0 and own.is_empty() { continue }
    restated[line] = figures(reported, spent)
    total_reported += reported
  }

  total = figures(total_reported, Spending.of(expenses))
  RestatedReport { id: report.id, through: report.through, lines: restated, total }
}

fn reported_on(report: Report, line: Id, spent: Spending) -> Euros {
  amounts = report.lines else return spent.at_budget_rates
  amounts.get(line) else 0
}

fn figures(reported: Euros, spent: Spending) -> Figures {
  Figures { reported, spending: spent, adjustment: spent.cost - reported }
}
