// Lemmas about what's in force in a month, and why a change can't reach an earlier one.
part of terms

proof fn latest_skips_gap<T: Copy>(
  schedule: Map<YearMonth, T>,
  month: YearMonth,
  from: YearMonth?,
) {
  decreases ordinal(month)
  require if from is some(start) { start <= month and schedule.has(start) }
  require every other, _ in schedule { other > month or (from is some(start) and other <= start) }
  claim identical(
    latest(schedule, month),
    if from is some(start) { schedule.get(start) } else { none },
  )

  if not schedule.has(month) and month_before(month) is some(earlier) {
    latest_skips_gap(schedule, earlier, from)
  }
}

spec fn same_until<T: Copy>(a: Map<YearMonth, T>, b: Map<YearMonth, T>, month: YearMonth) -> Bool {
  every other: YearMonth { other > month or identical(a.get(other), b.get(other)) }
}

proof fn latest_ignores_later<T: Copy>(
  a: Map<YearMonth, T>,
  b: Map<YearMonth, T>,
  month: YearMonth,
) {
  decreases ordinal(month)
  claim if same_until(a, b, month) { identical(latest(a, month), latest(b, month)) }

  if month_before(month) is some(earlier) { latest_ignores_later(a, b, earlier) }
}

// `b` may have more names than `a`, if none of their rules has begun.
proof fn deductions_ignore_later(a: [Schedule], b: [Schedule], month: YearMonth) {
  decreases b.size
  require a.size <= b.size
  require every i in 0..a.size {
    a[i].key == b[i].key and same_until(a[i].value, b[i].value, month)
  }

  require every i in a.size..b.size {
    every from, _ in b[i].value { from > month }
  }

  claim deductions_among(a, month) == deductions_among(b, month)

  if b.size > a.size {
    latest_skips_gap(b[b.size - 1].value, month, none)
    deductions_ignore_later(a, b[..b.size - 1], month)
  } else {
    if b.size > 0 {
      latest_ignores_later(a[a.size - 1].value, b[b.size - 1].value, month)
      deductions_ignore_later(a[..a.size - 1], b[..b.size - 1], month)
    }
  }
}

pub spec fn Terms.employee(self, id: Str) -> Employee {
  @employees.get(id) else Employee { name: "" }
}

// Nobody is removed, and all that's recorded for this month and earlier ones is the same.
spec fn differ_after(a: Terms, b: Terms, month: YearMonth) -> Bool {
  (before, after) = (a.rules.entry_list(), b.rules.entry_list())
  before.size <= after.size
    and (every i in 0..before.size {
      before[i].key == after[i].key and same_until(before[i].value, after[i].value, month)
    })
    and (every i in before.size..after.size {
      every from, _ in after[i].value { from > month }
    })
    and every id: Text {
      same_until(a.employee(id).salaries, b.employee(id).salaries, month)
        and a.employee(id).bonuses.get(month) == b.employee(id).bonuses.get(month)
    }
}

proof fn earlier_months_agree(a: Terms, b: Terms, month: YearMonth) {
  require differ_after(a, b, month)
  claim agree_on(a, b, month)

  deductions_ignore_later(a.rules.entry_list(), b.rules.entry_list(), month)
  prove every id: Text { a.gross_cents(id, month) == b.gross_cents(id, month) } by {
    latest_ignores_later(a.employee(id).salaries, b.employee(id).salaries, month)
    latest_skips_gap(Employee { name: "" }.salaries, month, none)
  }
}
