// Runs of months, and words for claims about them.
import time { YearMonth }

// Consecutive months have consecutive ordinals.
pub spec fn ordinal(month: YearMonth) -> Int { month.year * 12 + month.month - 1 }

// It's none for the calendar's first month.
pub spec fn month_before(month: YearMonth) -> YearMonth? {
  if month.month > 1 {
    return YearMonth { year: month.year, month: month.month - 1 }
  }

  if month.year > 0 { YearMonth { year: month.year - 1, month: 12 } } else { none }
}

// The list has each month from its first to `last`, once and in order.
pub spec fn runs_to(months: [YearMonth], last: YearMonth) -> Bool {
  every i in 0..months.size { ordinal(months[i]) == ordinal(last) + 1 - months.size + i }
}

// This is `through`, with the claims that std doesn't give it.
pub fn from_to(first: YearMonth, last: YearMonth) -> List<YearMonth> {
  claim result.size == max(ordinal(last) - ordinal(first) + 1, 0)
  claim runs_to(result, last)
  claim every month: YearMonth { result.has(month) == (first <= month <= last) } by {
    prove if first <= month <= last { result[ordinal(month) - ordinal(first)] == month }
  }

  first.through(last)
}
