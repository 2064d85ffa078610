// Keeps a salary that's already in the books from restarting pay that a file stops.
part proofs/leavers

import time { YearMonth }
import ./amounts { Amount }
import ./failures { Refused }
import ./months { month_before, ordinal }
import ./terms { Change, Terms, carries_out, in_force, latest }

type Salaries = Map<YearMonth, Amount>

spec fn salaries_of(terms: Terms, id: Str) -> Salaries { terms.employee(id).salaries }

// The salary for this month was above 0, and now it's 0.
spec fn stops_pay(was: Salaries, now: Salaries, month: YearMonth) -> Bool {
  (latest(was, month) else 0) > 0 and latest(now, month) is some(amount) and amount == 0
}

// The first salary above 0 after `stop` begins in `restart`.
spec fn restarts(salaries: Salaries, stop: YearMonth, restart: YearMonth) -> Bool {
  stop < restart and (salaries.get(restart) else 0) > 0 and every from, amount in salaries {
    if stop < from < restart { amount == 0 }
  }
}

spec fn sets_salary(changes: [Change], id: Str, month: YearMonth) -> Bool {
  any change in changes {
    change is :salary(who, from, _) and who == id and from == month
  }
}

// Wherever the changes stop someone's pay, only a salary of their own starts it again.
pub spec fn leaves_pay_stopped(before: Terms, after: Terms, changes: [Change]) -> Bool {
  every id: Text {
    every stop: YearMonth {
      every restart: YearMonth {
        if stops_pay(salaries_of(before, id), salaries_of(after, id), stop)
            and restarts(salaries_of(after, id), stop, restart) {
          sets_salary(changes, id, restart)
        }
      }
    }
  }
}

// The employee and the month of a line that may stop their pay. It either sets a salary to 0, or
// cancels one above 0 so that an earlier 0 carries on.
fn stop_in(change: Change, before: Terms, after: Terms) -> (Text, YearMonth)? {
  match change {
    :salary(id, from, amount) if amount == 0 => (id, from)
    :cancel_salary(id, from) => {
      was = try (try before.employees.get(id)).salaries.get(from)
      now = try in_force((try after.employees.get(id)).salaries, from)
      if was > 0 and now == 0 { (id, from) } else { none }
    }
    else => none
  }
}

fn restart_after(salaries: Salaries, stop: YearMonth) -> YearMonth? {
  claim every restart: YearMonth { restarts(salaries, stop, restart) == (result == restart) }

  salaries.keys().filter(from => from > stop and salaries[from] > 0).min()
}

// If the line stops someone's pay, the file sets the salary that would restart it.
spec fn is_answered(change: Change, before: Terms, after: Terms, changes: [Change]) -> Bool {
  every restart: YearMonth {
    if stop_in(change, before, after) is some((id, stop))
        and restarts(salaries_of(after, id), stop, restart) {
      sets_salary(changes, id, restart)
    }
  }
}

// A 0 may mean that someone has left, or is on unpaid leave, so the file has to say which.
pub fn refuse_restart(before: Terms, after: Terms, changes: [Change]) {
  proved require carries_out(before, after, changes)
  claim succeeds == every change in changes { is_answered(change, before, after, changes) }
  claim if succeeds { leaves_pay_stopped(before, after, changes) }

  var entered = Set<(Text, YearMonth)>()
  for index, change in changes {
    invariant every id: Text {
      every month: YearMonth {
        entered.has((id, month)) == sets_salary(changes[..index], id, month)
      }
    }

    if change is :salary(id, from, _) { entered.add((id, from)) }
  }

  for change in changes {
    (id, stop) = stop_in(change, before, after) else continue
    restart = restart_after(after.employees[id].salaries, stop) else continue
    if not entered.has((id, restart)) {
      fail Refused {
        message: "the salary of {id} from {restart} would restart their pay: cancel it or repeat it",
      }
    }
  }

  prove every id: Text {
    every stop: YearMonth {
      every restart: YearMonth {
        if stops_pay(salaries_of(before, id), salaries_of(after, id), stop)
            and restarts(salaries_of(after, id), stop, restart) {
          sets_salary(changes, id, restart)
        }
      }
    }
  } by {
    stop_has_a_line(before, after, changes, id, stop, restart)
  }
}
