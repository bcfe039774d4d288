// Settles a grant at the exchange rates that were really obtained. This is all that another project
// imports.
pub module

import ./src/asking
import ./src/budgets
import ./src/exchange
import ./src/forecasting
import ./src/funds
import ./src/grants
import ./src/ledger
import ./src/limits
import ./src/line_totals
import ./src/money
import ./src/problems
import ./src/restatement
import ./src/reviews
import ./src/settlement
import ./src/shortfalls
import ./src/spending
import ./src/tracing
import ./src/transfers
import ./src/verdicts

// Fails if the grant's records can't be settled. Its claims are in src/settlement.stet.
pub fn settle(grant: Grant) -> Settlement fails Problem { settlement.settle(grant) }

// The settlement to expect once the open plans are carried out. It also fails if only that lacks a
// rate or is too large. Its claims are in src/forecasting.stet.
pub fn forecast(grant: Grant) -> Forecast fails Problem { forecasting.forecast(grant) }

pub type Problem = problems.Problem

// Amounts.
pub type Euros = money.Euros
pub type Cost = money.Cost
pub type Currency = money.Currency
pub type Money = money.Money
pub type Rate = money.Rate
pub type Fraction = money.Fraction

// What the trustees supply.
pub type Grant = grants.Grant
pub type Id = budgets.Id
pub type Budget = budgets.Budget
pub type Line = budgets.Line
pub type Limits = limits.Limits
pub type LineLimits = limits.LineLimits
pub type Limit = limits.Limit
pub type Percent = limits.Percent
pub type Installment = grants.Installment
pub type Payout = grants.Payout
pub type Conversion = grants.Conversion
pub type Expense = grants.Expense
pub type Amount = grants.Amount
pub type Plan = grants.Plan
pub type Quote = grants.Quote
pub type Consent = grants.Consent
pub type Report = grants.Report

// What they get back.
pub type Settlement = settlement.Settlement
pub type Account = ledger.Account
pub type Funds = funds.Funds
pub type CostedExpense = spending.CostedExpense
pub type SettledLine = line_totals.SettledLine
pub type Spending = spending.Spending
pub type Difference = exchange.Difference
pub type Outcome = exchange.Outcome
pub type Review = reviews.Review
pub type Verdict = verdicts.Verdict
pub type Reason = verdicts.Reason
pub type Transfer = transfers.Transfer
pub type Restatement = restatement.Restatement
pub type RestatedReport = restatement.RestatedReport
pub type Figures = restatement.Figures
pub type Payment = tracing.Payment
pub type Source = tracing.Source
pub type BorrowedRate = tracing.BorrowedRate
pub type Advance = tracing.Advance

// What they can expect.
pub type Forecast = forecasting.Forecast
pub type ForecastLine = forecasting.ForecastLine
pub type Ask = asking.Ask
pub type Deadline = asking.Deadline
pub type OpenPlan = forecasting.OpenPlan
pub type PlannedConversion = shortfalls.PlannedConversion
pub type RateSource = shortfalls.RateSource
