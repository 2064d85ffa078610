// Why checking a file's lines covers every month whose pay it stops.
part of leavers

// Pay that's stopped in a month was stopped by a line for that month or an earlier one.
proof fn stop_has_a_line(
  before: Terms,
  after: Terms,
  changes: [Change],
  id: Str,
  stop: YearMonth,
  restart: YearMonth,
) {
  decreases ordinal(stop)
  require carries_out(before, after, changes)
  require every change in changes { is_answered(change, before, after, changes) }
  require stops_pay(salaries_of(before, id), salaries_of(after, id), stop)
  require restarts(salaries_of(after, id), stop, restart)
  claim sets_salary(changes, id, restart)

  if salaries_of(before, id).has(stop) or salaries_of(after, id).has(stop) {
    prove after.setting(:salary(id, stop)) == before.setting_after(changes, :salary(id, stop))
  } else if month_before(stop) is some(earlier) {
    stop_has_a_line(before, after, changes, id, earlier, restart)
  }
}
