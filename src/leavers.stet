// Keeps a salary that's already in the books from restarting pay that a file stops.
import time { YearMonth }
import ./amounts { Amount }
import ./terms { Change, Terms, latest }

type Salaries = Map<YearMonth, Amount>

spec fn salaries_of(terms: Terms, id: Str) -> Salaries {
  if terms.employees.get(id) is some(employee) { employee.salaries } else { Map() }
}

// The salary for this month was above 0, and now it's 0.
spec fn stops_pay(was: Salaries, now: Salaries, month: YearMonth) -> Bool {
  (latest(was, month) else 0) > 0 and latest(now, month) is some(amount) and amount == 0
}

// The first salary above 0 after `stop` begins in `restart`.
spec fn restarts(salaries: Salaries, stop: YearMonth, restart: YearMonth) -> Bool {
  stop < restart
    and (salaries.get(restart) else 0) > 0
    and every from, amount in salaries { if stop < from < restart { amount == 0 } }
}

spec fn sets_salary(changes: [Change], id: Str, month: YearMonth) -> Bool {
  any change in changes { change is :salary(who, from, _) and who == id and from == month }
}

// Wherever the changes stop someone's pay, only a salary of their own starts it again.
pub spec fn leaves_pay_stopped(before: Terms, after: Terms, changes: [Change]) -> Bool {
  every id: Text {
    every stop: YearMonth {
      every restart: YearMonth {
        if stops_pay(salaries_of(before, id), salaries_of(after, id), stop)
            and restarts(salaries_of(after, id), stop, restart) {
          sets_salary(changes, id, restart)
        }
      }
    }
  }
}
