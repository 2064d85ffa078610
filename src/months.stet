// Words for claims about months.
import time { YearMonth }

// Consecutive months have consecutive ordinals.
pub spec fn ordinal(month: YearMonth) -> Int { month.year * 12 + month.month - 1 }

// It's none for the calendar's first month.
pub spec fn month_before(month: YearMonth) -> YearMonth? {
  if month.month > 1 {
    return YearMonth { year: month.year, month: month.month - 1 }
  }

  if month.year > 0 { YearMonth { year: month.year - 1, month: 12 } } else { none }
}
