// Short ways to write the parts of a grant in tests.
import time { Date }

// A day of 2026, where 1 is the first of January.
pub fn day(number: Int) -> Date {
  Date.of(2025, 12, 31)?.plus_days(number) else panic("day {number} is out of range")
}
