// Runs generated histories through the real commands and through the model, and compares every
// line of every report.
import server/scenarios
import ./bureau { apply, payroll, with_machine }
import ./model { Model, Person, Scheme, ids, money, months, names }

type Month = Int where 0 <= it < 6
type Who = Int where 0 <= it < 2
type Name = Int where 0 <= it < 2
type OddCents = Int where 0 <= it < 100

table Level | cents: Int {
  nothing   | 0
  low       | 90_000
  middle    | 333_300
  high      | 1_200_000
}

type Edit =
  | hire(Who)
  | salary(Who, Month, Level, OddCents)
  | bonus(Who, Month, Level)
  | rule(Name, Month, Scheme)

type Step = change(Edit) | close
type Steps = List<Step> where it.size <= 20  // Each step runs several commands.

fn rule_text(scheme: Scheme) -> Text {
  basis = if scheme.is_yearly { "yearly" } else { "monthly" }
  cap = if scheme.cap is some(cents) { "cap {money(cents)}" } else { "" }
  "{basis} 500:{scheme.low}% 6000:{scheme.high}% {cap}"
}

// Makes the edit in the model, and returns its line for a file of changes.
fn make(edit model: Model, change: Edit) -> Text {
  match change {
    :hire(who) => {
      if model.people.has(who) { return "" }
      model.people[who] = Person { name: "Person {who}" }
      "employee {ids[who]} Person {who}"
    }
    :salary(who, month, level, odd) => {
      model.people[who].salaries[month] = level.cents + odd
      "salary {ids[who]} {months[month]} {money(level.cents + odd)}"
    }
    :bonus(who, month, level) => {
      model.people[who].bonuses[month] = level.cents
      "bonus {ids[who]} {months[month]} {money(level.cents)}"
    }
    :rule(name, month, scheme) => {
      model.schemes.get_or_insert(name, Map())[month] = scheme
      "deduction {names[name]} {months[month]} {rule_text(scheme)}"
    }
  }
}

// What a command prints, without the spaces and blank lines that lay it out.
fn report(command: Str, input: Str = "") -> Text {
  lines = payroll(command, input).lines().filter(line => not line.is_blank())
  lines.map(line => "{line.words().list().join(" ")}\n").join("")
}

fn take_step(edit model: Model, step: Step) {
  match step {
    :change(change) => {
      file = make(edit model, change)
      if file.is_empty() { return }
      label = "Step{model.entries}"
      preview = model.correct(label)
      expect report("apply - --label {label} --dry-run", file) == preview
      _ = apply(label, file)
    }
    :close => if model.closed() < months.size {
      month = model.closed()
      model.close()
      _ = payroll("close {months[month]}")
      expect report("payslips {months[month]}") == model.payslips[month]
    }
  }
}

fn expect_same_reports(model: Model) {
  expect report("outstanding") == model.outstanding()
  for year in 0..model.closed().ceil_div(3) {
    expect report("totals {2026 + year}") == model.totals(year)
  }

  balances = report("verify")
  for who, person in model.people {
    (paid, earned) = (person.paid, model.earned(person))
    line = "\n{ids[who]} {money(paid)} {money(earned - paid)} {money(earned)}\n"
    expect balances.contains(line)
      or (not balances.contains("\n{ids[who]} ") and paid == 0 and earned == 0)
  }
}

fn expect_agreement(steps: [Step]) {
  opening: List<Step> = [
    :change(:hire(0)),
    :change(:hire(1)),
    :change(:rule(0, 0, :flat)),
    :change(:rule(1, 0, :progressive)),
    :change(:salary(0, 0, :middle, 33)),
    :close,
    :close,
  ]

  with_machine(() => {
    _ = payroll("init {months[0]}")
    var model = Model {}, issued = List<Text>()
    for step in opening + steps + [Step.close] {
      take_step(edit model, step)
      if issued.size < model.closed() { issued.push(payroll("payslips {months[issued.size]}")) }
      expect_same_reports(model)
    }

    for month, payslips in issued { expect payroll("payslips {months[month]}") == payslips }
  })
}

test "any mix of corrections and closes agrees with the model" (steps: Steps) with scenarios {
  set_time_limit(120s)
  expect_agreement(steps)
}

test "each line of a correction that crosses the year's end names its own month" with scenarios {
  expect_agreement([:close, :close, :close, :change(:salary(0, 1, :high, 0))])
}
