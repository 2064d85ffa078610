// What each employee should be paid in each month, and which deductions apply, as known today.
import time { YearMonth }
import ./amounts { Amount, Money }
import ./deductions { Rule }
import ./failures { Refused }

pub type Change =
  | employee(id: Text, name: Text)
  | rename(id: Text, name: Text)
  | salary(id: Text, from: YearMonth, amount: Amount)
  | cancel_salary(id: Text, from: YearMonth)
  | bonus(id: Text, month: YearMonth, amount: Amount)
  | deduction(name: Text, from: YearMonth, rule: Rule)
  | cancel_deduction(name: Text, from: YearMonth)

// The first month whose pay the change can affect, if it affects any.
pub fn Change.first_month(self) -> YearMonth? {
  match self {
    :employee(_, _) | :rename(_, _) => none
    :salary(_, month, _) | :bonus(_, month, _) | :deduction(_, month, _) => month
    :cancel_salary(_, month) | :cancel_deduction(_, month) => month
  }
}

// A salary or a rule holds from its month until the next one in its Map begins.
pub data Employee {
  name: Text,
  salaries: Map<YearMonth, Amount> = Map(),
  bonuses: Map<YearMonth, Amount> = Map(),
}

pub type Terms {
  pub readonly employees: Map<Text, Employee> = Map(),
  rules: Map<Text, Map<YearMonth, Rule>> = Map(),
}

pub fn Terms.new() -> Terms { Terms {} }

fn in_force<T: Copy>(schedule: Map<YearMonth, T>, month: YearMonth) -> T? {
  schedule.get(try schedule.keys().filter(from => from <= month).max())
}

pub fn Employee.gross(self, month: YearMonth) -> Money {
  claim result >= 0

  salary: Money = in_force(@salaries, month) else 0
  salary + (@bonuses.get(month) else 0)
}

// The month's deductions, in the order in which their names were first recorded.
pub fn Terms.deductions(self, month: YearMonth) -> Map<Text, Rule> {
  Map.of_pairs(@rules.filter_map((name, schedule) => (copy name, try in_force(schedule, month))))
}

fn unknown(id: Str) -> Refused { Refused { message: "there's no employee {id}" } }

pub fn Terms.apply(edit self, change: Change) {
  match change {
    :employee(id, name) => {
      if @employees.has(id) { fail Refused { message: "there's already an employee {id}" } }
      @employees[id] = Employee { name }
    }
    :rename(id, name) => {
      edit employee = @employees.get(id) else fail unknown(id)
      employee.name = name
    }
    :salary(id, from, amount) => {
      edit employee = @employees.get(id) else fail unknown(id)
      employee.salaries[from] = amount
    }
    :cancel_salary(id, from) => {
      edit employee = @employees.get(id) else fail unknown(id)
      if employee.salaries.swap_remove(from) is none {
        fail Refused { message: "no salary of {id} begins in {from}" }
      }
    }
    :bonus(id, month, amount) => {
      edit employee = @employees.get(id) else fail unknown(id)
      employee.bonuses[month] = amount
    }
    :deduction(name, from, rule) => @rules.get_or_insert(name, Map())[from] = rule
    :cancel_deduction(name, from) => {
      if edit @rules.get(name) is some(schedule) and schedule.swap_remove(from) is not none {
        return
      }

      fail Refused { message: "no rule for {name} begins in {from}" }
    }
  }
}
