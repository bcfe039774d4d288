#!/bin/sh
# Runs the built program, $PROGRAM, on a small grant. It starts in an empty folder.
set -eu

cat > grant.json <<'END'
{"name": "Small",
 "budgets": [{"approved": "2026-01-01", "rates": {"KES": 100}, "lines": [{"id": "travel", "amount": 100}]}],
 "limits": {"into_line": {"percent": 10}},
 "conversions": [{"id": "c1", "date": "2026-01-02", "sold": "EUR 111", "bought": "KES 10000"}],
 "expenses": [{"id": "e1", "date": "2026-01-03", "line": "travel", "amount": "KES 10000"}]}
END

"$PROGRAM" settle grant.json > out
grep -q 'travel .* 111.00 .* NEEDED at the real rates: over its limit' out

code=0
"$PROGRAM" settle missing.json 2> err || code=$?
[ "$code" = 2 ]
grep -q 'no such file or folder' err

# Every write to this device fails as on a full disk. Some systems don't have it.
if [ -c /dev/full ]; then
  code=0
  "$PROGRAM" settle grant.json > /dev/full 2> err || code=$?
  [ "$code" = 3 ]
  grep -q 'the output is incomplete' err
fi
