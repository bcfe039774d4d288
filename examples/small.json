{
  "name": "Village maps",
  "budgets": [{
    "approved": "2026-01-01",
    "rates": {"KES": 100},
    "lines": [{"id": "field", "amount": 1000}, {"id": "staff", "amount": 1500}]
  }],
  "limits": {"into_line": {"percent": 10}},
  "installments": [{"id": "i1", "date": "2026-01-01", "amount": 2500}],
  "conversions": [{"id": "c1", "date": "2026-01-10", "sold": "EUR 1250", "bought": "KES 100000"}],
  "expenses": [{"id": "e1", "date": "2026-02-01", "line": "field", "amount": "KES 100000"}]
}
