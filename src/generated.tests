// Runs generated histories through the real commands and through the model, and compares every
// line of every report.
import server/scenarios
import ./bureau { apply, payroll, with_machine }
import ./model { Model, Person, Scheme, ids, money, months, names }

type Month = Int where 0 <= it < 6
type Who = Int where 0 <= it < 3
type Name = Int where 0 <= it < 3
type OddCents = Int where 0 <= it < 100

table Level | cents: Int {
  nothing   | 0
  low       | 90_000
  middle    | 333_300
  high      | 1_200_000
}

type Edit =
  | name(Who)  // hires them, or renames them if they're hired already
  | salary(Who, Month, Level, OddCents)
  | cancel_salary(Who, Month)
  | bonus(Who, Month, Level)
  | rule(Name, Month, Scheme)
  | cancel_rule(Name, Month)

type Edits = List<Edit> where 1 <= it.size <= 3
type Step = change(Edits) | close
type Steps = List<Step> where it.size <= 20  // Each step runs several commands.

fn rule_text(scheme: Scheme) -> Text {
  basis = if scheme.is_yearly { "yearly" } else { "monthly" }
  cap = if scheme.cap is some(cents) { "cap {money(cents)}" } else { "" }
  "{basis} 500:{scheme.low}% 6000:{scheme.high}% {cap}"
}

// The lines of a file of changes, by what each one sets.
type Changes { lines: Map<Text, Text> = Map() }

// Returns false, and adds nothing, if the file sets that already. The program would refuse it.
fn Changes.add(edit self, subject: Str, line: Str) -> Bool {
  if @lines.has(subject) { return false }
  @lines[subject] = line
  true
}

// The month of something to cancel: this one if it's there, or else any that is.
fn recorded_month<T>(schedule: Map<Int, T>, month: Int) -> Int? {
  if schedule.has(month) { month } else { schedule.keys().get(month % max(schedule.size, 1)) }
}

// Makes the edit in the model and in the file. Someone who's given pay is hired first if need be.
fn make(edit model: Model, edit file: Changes, change: Edit) {
  if change is :salary(who, _, _, _) | :bonus(who, _, _) and not model.people.has(who) {
    make(edit model, edit file, :name(who))
  }

  match change {
    :name(who) => {
      name = "Name {model.entries}"
      verb = if model.people.has(who) { "rename" } else { "employee" }
      if file.add(ids[who], "{verb} {ids[who]} {name}") {
        model.people.get_or_insert(who, Person { name }).name = name
      }
    }
    :salary(who, month, level, odd) => {
      subject = "salary {ids[who]} {months[month]}"
      if file.add(subject, "{subject} {money(level.cents + odd)}") {
        model.people[who].salaries[month] = level.cents + odd
      }
    }
    :cancel_salary(who, wanted) => {
      edit person = model.people.get(who) else return
      month = recorded_month(person.salaries, wanted) else return
      subject = "salary {ids[who]} {months[month]}"
      if file.add(subject, "cancel {subject}") { _ = person.salaries.swap_remove(month) }
    }
    :bonus(who, month, level) => {
      subject = "bonus {ids[who]} {months[month]}"
      if file.add(subject, "{subject} {money(level.cents)}") {
        model.people[who].bonuses[month] = level.cents
      }
    }
    :rule(name, month, scheme) => {
      subject = "deduction {names[name]} {months[month]}"
      if file.add(subject, "{subject} {rule_text(scheme)}") {
        model.schemes.get_or_insert(name, Map())[month] = scheme
      }
    }
    :cancel_rule(name, wanted) => {
      edit schedule = model.schemes.get(name) else return
      month = recorded_month(schedule, wanted) else return
      subject = "deduction {names[name]} {months[month]}"
      if file.add(subject, "cancel {subject}") { _ = schedule.swap_remove(month) }
    }
  }
}

// What a command prints, without the spaces and blank lines that lay it out.
fn report(command: Str, input: Str = "") -> Text {
  lines = payroll(command, input).lines().filter(line => not line.is_blank())
  lines.map(line => "{line.words().list().join(" ")}\n").join("")
}

fn take_step(edit model: Model, step: Step) {
  match step {
    :change(edits) => {
      var changes = Changes {}
      for change in edits { make(edit model, edit changes, change) }
      if changes.lines.is_empty() { return }

      file = changes.lines.values().join("\n")
      label = "Step{model.entries}"
      preview = model.correct(label)
      expect report("apply - --label {label} --dry-run", file) == preview
      _ = apply(label, file)
    }
    :close => if model.closed() < months.size {
      month = model.closed()
      model.close()
      _ = payroll("close {months[month]}")
      expect report("payslips {months[month]}") == model.payslips[month]
    }
  }
}

fn expect_same_reports(model: Model) {
  expect report("outstanding") == model.outstanding()
  for year in 0..model.closed().ceil_div(3) {
    expect report("totals {2026 + year}") == model.totals(year)
  }

  balances = report("verify")
  for who, person in model.people {
    (paid, earned) = (person.paid, model.earned(person))
    line = "\n{ids[who]} {money(paid)} {money(earned - paid)} {money(earned)}\n"
    expect balances.contains(line)
      or (not balances.contains("\n{ids[who]} ") and paid == 0 and earned == 0)
  }
}

fn expect_agreement(steps: [Step]) {
  // Cy and the union's dues aren't here, so they can only be added after a close.
  opening: List<Step> = [
    :change([:rule(1, 0, :progressive), :rule(0, 0, :flat)]),
    :change([:salary(0, 0, :middle, 33), :name(1)]),
    :close,
    :close,
  ]

  with_machine(() => {
    _ = payroll("init {months[0]}")
    var model = Model {}, issued = List<Text>()
    for step in opening + steps + [Step.close] {
      take_step(edit model, step)
      if issued.size < model.closed() { issued.push(payroll("payslips {months[issued.size]}")) }
      expect_same_reports(model)
    }

    for month, payslips in issued { expect payroll("payslips {months[month]}") == payslips }
  })
}

test "any mix of corrections and closes agrees with the model" (steps: Steps) with scenarios {
  set_time_limit(120s)
  expect_agreement(steps)
}

test "each line of a correction that crosses the year's end names its own month" with scenarios {
  expect_agreement([:close, :close, :close, :change([:salary(0, 1, :high, 0)])])
}

test "late hires, new deductions and cancellations overlap" with scenarios {
  expect_agreement([
    :change([:salary(2, 1, :high, 1), :bonus(1, 0, :low)]),
    :close,
    :change([:rule(2, 1, :harsh), :salary(0, 2, :high, 0)]),
    :close,
    :change([:cancel_rule(1, 0), :name(2)]),
    :change([:cancel_salary(2, 1), :cancel_salary(0, 2)]),
    :close,
    :change([:rule(1, 0, :capped), :cancel_rule(2, 1)]),
  ])
}
