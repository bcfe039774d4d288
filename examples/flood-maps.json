{
  "name": "Flood maps for the Lake Victoria basin",
  "budgets": [
    {
      "approved": "2026-01-05",
      "rates": {"USD": 1.10, "KES": 140, "UGX": 4000},
      "lines": [
        {"id": "mappers", "amount": 20000},
        {"id": "travel", "amount": 10000},
        {"id": "equipment", "amount": 12000},
        {"id": "training", "amount": 8000}
      ]
    }
  ],
  "limits": {
    "into_line": {"percent": 10},
    "out_of_line": {"percent": 25},
    "total": {"percent": 5},
    "lines": {"training": {"out_of_line": {"amount": 0}}}
  },
  "installments": [
    {"id": "i1", "date": "2026-01-15", "amount": 25000},
    {"id": "i2", "date": "2026-04-15", "amount": 20000}
  ],
  "conversions": [
    {"id": "c1", "date": "2026-01-16", "sold": "EUR 20000", "bought": "USD 22000"},
    {"id": "c2", "date": "2026-01-20", "sold": "USD 11000", "bought": "KES 1450000"},
    {"id": "c3", "date": "2026-01-20", "sold": "USD 6600", "bought": "UGX 22800000"},
    {"id": "c4", "date": "2026-04-16", "sold": "EUR 15000", "bought": "USD 15750"},
    {"id": "c5", "date": "2026-04-20", "sold": "USD 5660", "bought": "UGX 19000000"},
    {"id": "c6", "date": "2026-04-20", "sold": "USD 8400", "bought": "KES 1130000"}
  ],
  "expenses": [
    {"id": "e1", "date": "2026-02-02", "line": "equipment", "amount": "EUR 4800"},
    {"id": "e2", "date": "2026-02-27", "line": "mappers", "amount": "KES 1260000"},
    {"id": "e3", "date": "2026-03-12", "line": "travel", "amount": "UGX 20000000"},
    {"id": "e4", "date": "2026-05-08", "line": "travel", "amount": "UGX 21800000", "plan": "p1"},
    {"id": "e5", "date": "2026-05-29", "line": "mappers", "amount": "KES 1120000", "plan": "p2"},
    {"id": "e6", "date": "2026-07-03", "line": "training", "amount": "KES 420000", "plan": "p3"}
  ],
  "reports": [
    {"id": "Q1", "through": "2026-03-31", "lines": {"mappers": 9000, "travel": 5000, "equipment": 4800}},
    {"id": "Q2", "through": "2026-06-30"}
  ],
  "plans": [
    {"id": "p1", "date": "2026-05-08", "line": "travel", "amount": "UGX 22000000", "closed": "2026-05-11"},
    {"id": "p2", "date": "2026-05-29", "line": "mappers", "amount": "KES 1400000"},
    {"id": "p3", "date": "2026-07-03", "line": "training", "amount": "KES 980000"},
    {"id": "p4", "date": "2026-08-14", "line": "equipment", "amount": "EUR 6000"}
  ],
  "quotes": [{"sold": "USD 1", "bought": "KES 130"}]
}
