// What each employee should be paid in each month, and which deductions apply, as known today.
part proofs/terms

import time { YearMonth }
import ./amounts { Amount, Money, SignedAmount, Unit }
import ./deductions { Percent, Rule }
import ./failures { Refused }
import ./months { month_before, ordinal }
import ./recovery { Limits }

pub type Change =
  | employee(id: Text, name: Text)
  | rename(id: Text, name: Text)
  | salary(id: Text, from: YearMonth, amount: Amount)
  | cancel_salary(id: Text, from: YearMonth)
  | bonus(id: Text, month: YearMonth, amount: Amount)
  | deduction(name: Text, from: YearMonth, rule: Rule)
  | cancel_deduction(name: Text, from: YearMonth)
  | new_deduction(name: Text, from: YearMonth, rule: Rule)
  | protect(share: Percent)
  | installment(id: Text, amount: Amount)
  | cancel_installment(id: Text)
  | repayment(id: Text, amount: SignedAmount)
  | write_off(id: Text, amount: SignedAmount)
  | round(unit: Unit)

// The first month whose pay the change can affect, if it affects any.
pub fn Change.first_month(self) -> YearMonth? {
  match self {
    :employee(_, _) | :rename(_, _) => none
    :protect(_) | :installment(_, _) | :cancel_installment(_) => none
    :repayment(_, _) | :write_off(_, _) | :round(_) => none
    :salary(_, month, _) | :bonus(_, month, _) => month
    :deduction(_, month, _) | :new_deduction(_, month, _) => month
    :cancel_salary(_, month) | :cancel_deduction(_, month) => month
  }
}

// A salary or a rule holds from its month until the next one in its Map begins.
pub data Employee {
  name: Text,
  salaries: Map<YearMonth, Amount> = Map(),
  bonuses: Map<YearMonth, Amount> = Map(),
  installment: Amount? = none,
}

pub type Terms {
  pub readonly employees: Map<Text, Employee> = Map(),
  rules: Map<Text, Map<YearMonth, Rule>> = Map(),
  protected: Percent = 0,
  pub readonly unit: Unit = 0.01,
}

pub fn Terms.new() -> Terms { Terms {} }

// Goes back a month at a time, until it finds one in which something begins.
pub spec fn latest<T: Copy>(schedule: Map<YearMonth, T>, month: YearMonth) -> T? {
  decreases ordinal(month)

  if schedule.has(month) { schedule.get(month) } else { latest(schedule, try month_before(month)) }
}

pub fn in_force<T: Copy>(schedule: Map<YearMonth, T>, month: YearMonth) -> T? {
  claim identical(result, latest(schedule, month))

  start = schedule.keys().filter(from => from <= month).max()
  proof latest_skips_gap(schedule, month, start)
  schedule.get(try start)
}

spec fn Employee.gross_cents(self, month: YearMonth) -> Int {
  (latest(@salaries, month) else 0).units + (@bonuses.get(month) else 0).units
}

// Someone who isn't an employee earns nothing.
pub spec fn Terms.gross_cents(self, id: Str, month: YearMonth) -> Int {
  if @employees.get(id) is some(employee) { employee.gross_cents(month) } else { 0 }
}

pub fn Employee.gross(self, month: YearMonth) -> Money {
  claim result >= 0
  claim result.units == @gross_cents(month)

  salary: Money = in_force(@salaries, month) else 0
  salary + (@bonuses.get(month) else 0)
}

// What the employee's next payslip may take back.
pub fn Terms.limits(self, id: Str) -> Limits {
  claim @setting(:protected) == Setting.share(result.protected)
  claim @setting(:installment(id))
    == if result.installment is some(amount) { Setting.amount(amount) } else { none }

  Limits { protected: @protected, installment: @employees.get(id)?.installment }
}

pub data Deduction { name: Text, rule: Rule }

type Schedule = MapEntry<Text, Map<YearMonth, Rule>>

spec fn deductions_among(schedules: [Schedule], month: YearMonth) -> [Deduction] {
  claim every deduction in result {
    any schedule in schedules { schedule.key == deduction.name }
  }

  last = schedules.last() else return []
  earlier = deductions_among(schedules[..schedules.size - 1], month)
  rule = latest(last.value, month) else return earlier
  earlier + [Deduction { name: last.key, rule }]
}

pub spec fn Terms.deductions_in(self, month: YearMonth) -> [Deduction] {
  claim every deduction in result { @has_deduction(deduction.name) }

  deductions_among(@rules.entry_list(), month)
}

// A name stays when all of its rules have been canceled.
pub fn Terms.has_deduction(self, name: Str) -> Bool { @rules.has(name) }

// The deductions that have a rule for any month.
pub fn Terms.deduction_names(self) -> List<Text> {
  @rules.keys().filter(name => not @rules[name].is_empty())
}

// The month's deductions, in the order in which their names were first recorded.
pub fn Terms.deductions(self, month: YearMonth) -> List<Deduction> {
  claim result == @deductions_in(month)
  claim result.all_distinct(deduction => deduction.name)

  var found = List<Deduction>()
  schedules = @rules.entry_list()
  for index, schedule in schedules {
    invariant every deduction in found {
      any i in 0..index { schedules[i].key == deduction.name }
    }

    if in_force(schedule.value, month) is some(rule) {
      found.push(Deduction { name: schedule.key, rule })
    }
  }

  found
}

// Both give everyone the same gross pay and the same deductions in this month.
pub spec fn agree_on(a: Terms, b: Terms, month: YearMonth) -> Bool {
  a.deductions_in(month) == b.deductions_in(month)
    and every id: Text { a.gross_cents(id, month) == b.gross_cents(id, month) }
}

pub spec fn Change.may_reach(self, month: YearMonth) -> Bool {
  @first_month() is some(first) and first <= month
}

pub spec fn Change.gives_rule_to(self, name: Str) -> Bool {
  self is :deduction(named, _, _) | :new_deduction(named, _, _) and named == name
}

// Each repayment and write-off is an employee's.
pub spec fn Terms.knows_all_in(self, changes: [Change]) -> Bool {
  every change in changes {
    if change is :repayment(id, _) | :write_off(id, _) { @employees.has(id) }
  }
}

// The deductions in `after` are those in `before`, and those that the changes give a rule to.
pub spec fn adds_names(before: Terms, after: Terms, changes: [Change]) -> Bool {
  every name: Text {
    after.has_deduction(name)
      == (before.has_deduction(name) or any change in changes { change.gives_rule_to(name) })
  }
}

// Each thing that a change can set, and what it can be set to.
pub type Subject =
  | name(id: Text)
  | salary(id: Text, from: YearMonth)
  | bonus(id: Text, month: YearMonth)
  | rule(name: Text, from: YearMonth)
  | protected
  | installment(id: Text)
  | unit

pub type Setting = name(Text) | amount(Amount) | rule(Rule) | share(Percent) | unit(Unit)

pub spec fn Terms.setting(self, subject: Subject) -> Setting? {
  match subject {
    :name(id) => Setting.name((try @employees.get(id)).name)
    :salary(id, from) => Setting.amount(try (try @employees.get(id)).salaries.get(from))
    :bonus(id, month) => Setting.amount(try (try @employees.get(id)).bonuses.get(month))
    :rule(name, from) => Setting.rule(try (try @rules.get(name)).get(from))
    :protected => Setting.share(@protected)
    :installment(id) => Setting.amount(try (try @employees.get(id)).installment)
    :unit => Setting.unit(@unit)
  }
}

// A repayment or a write-off sets nothing.
spec fn Change.sets(self) -> (Subject, Setting?)? {
  match self {
    :employee(id, name) | :rename(id, name) => (:name(id), Setting.name(name))
    :salary(id, from, amount) => (:salary(id, from), Setting.amount(amount))
    :cancel_salary(id, from) => (:salary(id, from), none)
    :bonus(id, month, amount) => (:bonus(id, month), Setting.amount(amount))
    :deduction(name, from, rule) | :new_deduction(name, from, rule) =>
      (:rule(name, from), Setting.rule(rule))
    :cancel_deduction(name, from) => (:rule(name, from), none)
    :protect(share) => (:protected, Setting.share(share))
    :installment(id, amount) => (:installment(id), Setting.amount(amount))
    :cancel_installment(id) => (:installment(id), none)
    :round(unit) => (:unit, Setting.unit(unit))
    :repayment(_, _) | :write_off(_, _) => none
  }
}

// What the last of these changes to name the subject says. If none does, it's as it was.
pub spec fn Terms.setting_after(self, changes: [Change], subject: Subject) -> Setting? {
  claim result == @setting(subject) or any change in changes { change.sets() == (subject, result) }

  last = changes.last() else return @setting(subject)
  if last.sets() is some((named, setting)) and named == subject { return setting }
  @setting_after(changes[..changes.size - 1], subject)
}

// Every change has taken effect, and no other name, salary, bonus or rule has changed.
pub spec fn carries_out(before: Terms, after: Terms, changes: [Change]) -> Bool {
  opaque

  every subject: Subject {
    after.setting(subject) == before.setting_after(changes, subject)
  }
}

fn unknown(id: Str) -> Refused { Refused { message: "there's no employee {id}" } }

pub fn Terms.apply(edit self, change: Change) {
  claim every subject: Subject {
    if succeeds {
      @setting(subject) == (old self).setting_after([change], subject)
    }
  }

  claim if succeeds { adds_names(old self, self, [change]) }
  claim if succeeds { @knows_all_in([change]) }
  claim every id, _ in old @employees { @employees.has(id) }
  claim every month: YearMonth {
    if succeeds and not change.may_reach(month) { agree_on(old self, self, month) }
  } by {
    earlier_months_agree(old self, self, month)
  }

  match change {
    :employee(id, name) => {
      if @employees.has(id) { fail Refused { message: "there's already an employee {id}" } }
      @employees[id] = Employee { name }
    }
    :rename(id, name) => {
      edit employee = @employees.get(id) else fail unknown(id)
      employee.name = name
    }
    :salary(id, from, amount) => {
      edit employee = @employees.get(id) else fail unknown(id)
      employee.salaries[from] = amount
    }
    :cancel_salary(id, from) => {
      edit employee = @employees.get(id) else fail unknown(id)
      if employee.salaries.swap_remove(from) is none {
        fail Refused { message: "no salary of {id} begins in {from}" }
      }
    }
    :bonus(id, month, amount) => {
      edit employee = @employees.get(id) else fail unknown(id)
      employee.bonuses[month] = amount
    }
    :deduction(name, from, rule) | :new_deduction(name, from, rule) => {
      @rules.get_or_insert(name, Map())[from] = rule
    }
    :cancel_deduction(name, from) => {
      if edit @rules.get(name) is some(schedule) and schedule.swap_remove(from) is not none {
        return
      }

      fail Refused { message: "no rule for {name} begins in {from}" }
    }
    :protect(share) => @protected = share
    :installment(id, amount) => {
      edit employee = @employees.get(id) else fail unknown(id)
      employee.installment = amount
    }
    :cancel_installment(id) => {
      edit employee = @employees.get(id) else fail unknown(id)
      if employee.installment is none { fail Refused { message: "{id} has no installment" } }
      employee.installment = none
    }
    :repayment(id, _) | :write_off(id, _) => if not @employees.has(id) { fail unknown(id) }
    :round(unit) => @unit = unit
  }
}
