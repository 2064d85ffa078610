// Runs generated histories through the real commands and through the model, and compares every
// line of every report.
import server/scenarios {
  main_host, power_loss, read_file, run_command, set_disk_fault, start_command, wait,
}
import ./bureau { failure, payroll, with_machine }
import ./model { Entered, Model, Person, Scheme, ids, money, months, names }

type Month = Int where 0 <= it < 6
type Who = Int where 0 <= it < 3
type Name = Int where 0 <= it < 3
type OddCents = Int where 0 <= it < 100

table Level | cents: Int {
  nothing   | 0
  low       | 90_000
  middle    | 333_300
  high      | 1_200_000
}

table Share | percent: Int {
  nothing   | 0
  third     | 33
  most      | 97
  all       | 100
}

table Unit | cents: Int {
  cent     | 1
  odd      | 7
  note     | 500
  largest  | 10_000
}

// An amount to settle or undo, measured by the most that could be.
type Portion = half | all | too_much

fn Portion.out_of(self, most: Int) -> Int {
  cents = match self {
    :half => most / 2
    :all => most
    :too_much => most + 1
  }

  max(cents, 1)
}

type Way = repayment | write_off

type Edit =
  | name(Who)  // hires them, or renames them if they're hired already
  | salary(Who, Month, Level, OddCents)
  | cancel_salary(Who, Month)
  | bonus(Who, Month, Level)
  | rule(Name, Month, Scheme)
  | cancel_rule(Name, Month)
  | protect(Share)
  | installment(Who, Level)
  | cancel_installment(Who)
  | round(Unit)
  | settle(Way, Portion, Who)  // They're picked from those who owe something, if anyone does.
  | undo(Way, Portion, Who)    // They're picked from those who have something to undo.

type Edits = List<Edit> where 1 <= it.size <= 3
type Syncs = Int where 0 <= it <= 20  // That's enough for the longest correction to finish.
type Fault = killed | power_cut | failing_disk
type Recovery = resume | repeat | discard
data Interruption { fault: Fault, after: Syncs, recovery: Recovery }

type Step =
  | change(Edits)
  | close
  | interrupted_change(Edits, Interruption)
  | interrupted_close(Interruption)

type Steps = List<Step> where it.size <= 20  // Each step runs several commands.

fn rule_text(scheme: Scheme) -> Text {
  basis = if scheme.is_yearly { "yearly" } else { "monthly" }
  cap = if scheme.cap is some(cents) { "cap {money(cents)}" } else { "" }
  "{basis} 500:{scheme.low}% 6000:{scheme.high}% {cap}"
}

// The lines of a file of changes, by what each one sets.
type Changes {
  lines: Map<Text, Text> = Map(),
  entered: Map<Int, Entered> = Map(),
  salaries: List<(Int, Int)> = [],
  stops: List<(Int, Int)> = [],
}

// Returns false, and adds nothing, if the file sets that already. The program would refuse it.
fn Changes.add(edit self, subject: Str, line: Str) -> Bool {
  if @lines.has(subject) { return false }
  @lines[subject] = line
  true
}

fn Changes.add_amount(edit self, way: Way, who: Int, cents: Int) {
  subject = "{way.name.replace("_", "-")} {ids[who]}"
  if not @add(subject, "{subject} {money(cents)}") { return }
  edit entered = @entered.get_or_insert(who, Entered {})
  if way == :repayment { entered.repaid = cents } else { entered.written_off = cents }
}

fn standing(person: Person, way: Way) -> Int {
  if way == :repayment { person.repaid } else { person.written_off }
}

// Someone who suits, or else anyone who has been hired.
fn pick(model: Model, wanted: Who, suits: fn(Person) -> Bool) -> Int {
  var found = model.people.keys().filter(who => suits(model.people[who]))
  if found.is_empty() { found = model.people.keys() }
  found[wanted % found.size]
}

// The month of something to cancel: this one if it's there, or else any that is.
fn recorded_month<T>(schedule: Map<Int, T>, month: Int) -> Int? {
  if schedule.has(month) { month } else { schedule.keys().get(month % max(schedule.size, 1)) }
}

// Makes the edit in the model and in the file. Someone who's given pay is hired first if need be.
fn make(edit model: Model, edit file: Changes, item: Edit) {
  if item is :salary(who, _, _, _) | :bonus(who, _, _) | :installment(who, _)
      and not model.people.has(who) {
    make(edit model, edit file, :name(who))
  }

  match item {
    :name(who) => {
      name = "Name {model.entries}"
      verb = if model.people.has(who) { "rename" } else { "employee" }
      if file.add(ids[who], "{verb} {ids[who]} {name}") {
        model.people.get_or_insert(who, Person { name }).name = name
      }
    }
    :salary(who, month, level, odd) => {
      subject = "salary {ids[who]} {months[month]}"
      if file.add(subject, "{subject} {money(level.cents + odd)}") {
        model.people[who].salaries[month] = level.cents + odd
        file.salaries.push((who, month))
        if level.cents + odd == 0 { file.stops.push((who, month)) }
      }
    }
    :cancel_salary(who, wanted) => {
      edit person = model.people.get(who) else return
      month = recorded_month(person.salaries, wanted) else return
      subject = "salary {ids[who]} {months[month]}"
      if file.add(subject, "cancel {subject}") and person.salaries.swap_remove(month) != 0 {
        file.stops.push((who, month))
      }
    }
    :bonus(who, month, level) => {
      subject = "bonus {ids[who]} {months[month]}"
      if file.add(subject, "{subject} {money(level.cents)}") {
        model.people[who].bonuses[month] = level.cents
      }
    }
    :rule(name, month, scheme) => {
      subject = "deduction {names[name]} {months[month]}"
      start = if model.schemes.has(name) { "" } else { "new " }
      if file.add(subject, "{start}{subject} {rule_text(scheme)}") {
        model.schemes.get_or_insert(name, Map())[month] = scheme
      }
    }
    :cancel_rule(name, wanted) => {
      edit schedule = model.schemes.get(name) else return
      month = recorded_month(schedule, wanted) else return
      subject = "deduction {names[name]} {months[month]}"
      if file.add(subject, "cancel {subject}") { _ = schedule.swap_remove(month) }
    }
    :protect(share) => {
      if file.add("protect", "protect {share.percent}%") { model.protected = share.percent }
    }
    :installment(who, level) => {
      subject = "installment {ids[who]}"
      if file.add(subject, "{subject} {money(level.cents / 9)}") {
        model.people[who].installment = level.cents / 9
      }
    }
    :cancel_installment(wanted) => {
      who = pick(model, wanted, person => person.installment is not none)
      subject = "installment {ids[who]}"
      if model.people[who].installment is not none and file.add(subject, "cancel {subject}") {
        model.people[who].installment = none
      }
    }
    :round(unit) => {
      if file.add("round", "round {money(unit.cents)}") { model.unit = unit.cents }
    }
    :settle(way, portion, wanted) => {
      who = pick(model, wanted, person => model.unpaid(person) < 0)
      file.add_amount(way, who, portion.out_of(-model.unpaid(model.people[who])))
    }
    :undo(way, portion, wanted) => {
      who = pick(model, wanted, person => standing(person, way) > 0)
      file.add_amount(way, who, -portion.out_of(standing(model.people[who], way)))
    }
  }
}

// What a command prints, without the spaces and blank lines that lay it out. `notice` is all that
// it may say on standard error.
fn report(command: Str, input: Str = "", notice: Str = "") -> Text {
  result = run_command("books {command}", input: input)
  expect result.exit_code == 0 and result.stderr == notice
  lines = result.stdout.lines().filter(line => not line.is_blank())
  lines.map(line => "{line.words().list().join(" ")}\n").join("")
}

fn expect_same_reports(model: Model, notice: Str = "") {
  expect report("outstanding", notice: notice) == model.outstanding()
  for year in 0..model.closed().ceil_div(3) {
    expect report("totals {2026 + year}", notice: notice) == model.totals(year)
  }

  balances = report("verify", notice: notice)
  for who, person in model.people {
    (paid, earned) = (person.paid, model.earned(person))
    var cells: List<Int> = [paid]
    if model.has_settlements { cells.append([person.repaid, person.written_off]) }
    cells.append([model.unpaid(person), earned])
    line = "\n{ids[who]} {cells.map(cents => money(cents)).join(" ")}\n"
    expect balances.contains(line)
      or (not balances.contains("\n{ids[who]} ") and paid == 0 and earned == 0)
  }
}

// Runs a command, and stops it once it has made some of its syncs.
fn interrupt(command: Str, input: Str, fault: Fault, after: Syncs) {
  set_disk_fault(
    if fault == :failing_disk { :error_after(after) } else { :slow(1s) },
    optional: true,
  )
  process = start_command("books {command}")
  process.type_text(input)
  process.close_input()
  if fault != :failing_disk { wait(1s * after + 500ms) }
  match fault {
    :killed => process.signal(:kill)
    :power_cut => power_loss()
    :failing_disk => {}
  }

  _ = process.wait_for_exit(1m)
  set_disk_fault(:ok)
}

fn has_staging_folder() -> Bool {
  main_host().edit_disk(disk => disk.is_folder("books/staged-entry"))
}

// Every report names the entry that's staged, and none names one that isn't.
fn expect_notice(model: Model, command: Str, is_staged: Bool) {
  title = if command.strip_prefix("close ") is some(month) {
    "closing {month}"
  } else {
    "applying \"{command.trim_prefix("apply - --label ")}\""
  }

  notice = if is_staged { "payroll: {title} is unfinished and isn't counted\n" } else { "" }
  expect_same_reports(model, notice)
  expect report("history", notice: notice).count("Entry ") == model.entries
  expect report("apply - --label Other --dry-run", "rename ann Ann\n", notice)
    == "No closed month's pay would change.\n"
}

// Runs the command that takes the books from `model` to `next`, unless it ends up discarded.
fn enter(edit model: Model, next: Model, command: Str, input: Str, interruption: Interruption?) {
  Interruption { fault, after, recovery } = interruption else {
    _ = payroll(command, input)
    model = next
    return
  }

  interrupt(command, input, fault, after)
  is_committed = read_file("books/{next.entries.zero_pad(6)}/entry.jsonl") is not none
  is_staged = read_file("books/staged-entry/entry.jsonl") is not none
  has_leftover = has_staging_folder()
  if is_committed { model = next }
  expect_notice(model, command, is_staged)

  match recovery {
    :resume => {
      expect (payroll("resume") != "Nothing is staged.\n") == is_staged
      if is_staged { model = next }
    }
    :repeat => {
      expect payroll(command, input).starts_with("Nothing to do") == is_committed
      model = next
    }
    :discard => {
      latest =
        payroll("history").lines().filter(line => line.starts_with("Entry "))[model.entries - 1]
      nothing = "Nothing was dropped. {latest}\n"
      expected = if has_leftover { "Dropped the interrupted entry.\n" } else { nothing }
      expect payroll("discard") == expected
      expect not (is_committed and has_leftover)
      expect payroll("discard") == nothing
    }
  }
}

fn change(edit model: Model, edits: Edits, interruption: Interruption?) {
  var next = copy model, changes = Changes {}
  for each in edits { make(edit next, edit changes, each) }
  if changes.lines.is_empty() { return }

  (label, file) = ("Step{model.entries}", changes.lines.values().join("\n") + "\n")
  refusal = next.restart(changes.stops, changes.salaries) else next.excess(changes.entered)
  if refusal is some(message) {
    // An interruption before anything was staged may leave one.
    had_leftover = has_staging_folder()
    for option in ["--dry-run", ""] {
      expect failure(1, "apply - --label {label} {option}", file) == message
    }

    expect has_staging_folder() == had_leftover and payroll("resume") == "Nothing is staged.\n"
    return
  }

  preview = next.correct(label, changes.entered)
  expect report("apply - --label {label} --dry-run", file) == preview
  enter(edit model, next, "apply - --label {label}", file, interruption)
}

fn close(edit model: Model, interruption: Interruption?) {
  month = months.get(model.closed()) else return
  var next = copy model
  next.close()
  enter(edit model, next, "close {month}", "", interruption)
  if model == next { expect report("payslips {month}") == model.payslips.last() }
}

fn expect_agreement(steps: [Step]) {
  // Cy and the union's dues aren't here, so they can only be added after a close.
  opening: List<Step> = [
    :change([:rule(1, 0, :progressive), :rule(0, 0, :flat)]),
    :change([:salary(0, 0, :middle, 33), :name(1)]),
    :close,
    :close,
  ]

  with_machine(() => {
    _ = payroll("init {months[0]}")
    var model = Model {}, issued = List<Text>()
    for step in opening + steps + [Step.close] {
      match step {
        :change(edits) => change(edit model, edits, none)
        :close => close(edit model, none)
        :interrupted_change(edits, interruption) => change(edit model, edits, interruption)
        :interrupted_close(interruption) => close(edit model, interruption)
      }

      if issued.size < model.closed() { issued.push(payroll("payslips {months[issued.size]}")) }
      expect_same_reports(model)
    }

    for month, payslips in issued { expect payroll("payslips {months[month]}") == payslips }
  })
}

test "any mix of corrections and closes agrees with the model" (steps: Steps) with scenarios {
  set_time_limit(120s)
  expect_agreement(steps)
}

// Few histories get this far by themselves. Ann still works, and Bob has left.
const in_debt: List<Step> = [
  :change([:salary(1, 0, :high, 7), :protect(:third)]),
  :close,
  :change([:salary(0, 0, :low, 1), :salary(1, 1, :nothing, 0), :settle(:write_off, :half, 0)]),
  :change([:settle(:repayment, :half, 0), :settle(:write_off, :all, 1)]),
]

test "any mix agrees with the model when people are in debt" (steps: Steps) with scenarios {
  set_time_limit(120s)
  expect_agreement(in_debt + steps)
}

// Ann and Bob both have odd change outstanding, and Ann has been overpaid.
const in_cash: List<Step> = [
  :change([:round(:largest), :salary(1, 0, :low, 7), :protect(:third)]),
  :close,
  :change([:salary(0, 2, :low, 1), :salary(0, 3, :middle, 1)]),
]

test "any mix agrees with the model when pay is rounded" (steps: Steps) with scenarios {
  set_time_limit(120s)
  expect_agreement(in_cash + steps)
}

test "rounding meets each limit and each way to settle a debt" with scenarios {
  run_as_written()
  limit = each(Edit.protect(:nothing), Edit.protect(:most), Edit.installment(0, :low))
  settlement = Edit.settle(each(Way.all), each(:half, :all, :too_much), 0)
  expect_agreement(
    in_cash + [
      Step.change([limit]),
      :change([settlement]),
      :close,
      :change([:bonus(0, 0, :high), :salary(1, 4, :nothing, 0), :round(:odd)]),
      :close,
    ]
  )
}

test "a new deduction and its refund reach several write-offs at once" with scenarios {
  expect_agreement(
    in_debt + [
      Step.close,
      :change([:rule(2, 0, :flat), :installment(0, :low)]),
      :close,
      :change([:cancel_rule(2, 0), :cancel_rule(1, 0), :undo(:repayment, :half, 0)]),
    ]
  )
}

test "reversals, restorations and the lines that end them agree with the model" with scenarios {
  run_as_written()
  between = each(
    Step.close,
    Step.change([:bonus(0, 0, :low), :bonus(1, 0, :low)]),
    Step.change([:undo(each(Way.all), :half, 0)]),
  )
  expect_agreement(
    in_debt + [
      Step.change([:bonus(0, 0, :high), :bonus(1, 0, :high)]),
      between,
      :change([:bonus(0, 0, :nothing), :bonus(1, 0, :nothing)]),
      :change([:bonus(0, 0, :high), :undo(:write_off, :half, 1)]),
      :change([:salary(0, 0, :nothing, 0), :bonus(0, 0, :nothing)]),
    ]
  )
}

test "unpaid leave that's refused, repeated and extended agrees with the model" with scenarios {
  expect_agreement([
    :change([:salary(0, 3, :high, 0), :salary(0, 5, :low, 0)]),
    :change([:salary(0, 1, :nothing, 0)]),
    :change([:salary(0, 1, :nothing, 0), :salary(0, 3, :high, 0)]),
    :close,
    :change([:cancel_salary(0, 3)]),
    :change([:cancel_salary(0, 3), :salary(0, 4, :low, 0)]),
    :close,
  ])
}

test "each line of a correction that crosses the year's end names its own month" with scenarios {
  expect_agreement([:close, :close, :close, :change([:salary(0, 1, :high, 0)])])
}

test "money that moves between deductions has its lines" with scenarios {
  // These two take all the pay that the pension leaves, so canceling it changes no net pay.
  expect_agreement([
    :change([:rule(1, 0, :harsh), :rule(2, 0, :harsh)]),
    :close,
    :change([:cancel_rule(0, 0)]),
  ])
}

test "late hires, new deductions and cancellations overlap" with scenarios {
  expect_agreement([
    :change([:salary(2, 1, :high, 1), :bonus(1, 0, :low)]),
    :close,
    :change([:rule(2, 1, :harsh), :salary(0, 2, :high, 0)]),
    :close,
    :change([:cancel_rule(1, 0), :name(2)]),
    :change([:cancel_salary(2, 1), :cancel_salary(0, 2)]),
    :close,
    :change([:rule(1, 0, :capped), :cancel_rule(2, 1)]),
  ])
}

test "a correction that's stopped anywhere doesn't upset one that overlaps it" with scenarios {
  run_as_written()  // The shorter histories are the ones that are rerun with damaged input.
  set_time_limit(120s)
  interruption = Interruption {
    fault: each(Fault.all),
    after: each(0..=20),
    recovery: each(Recovery.all),
  }

  expect_agreement([
    :close,
    :close,
    :interrupted_change([:salary(0, 0, :high, 0)], interruption),
    :change([:salary(0, 1, :low, 0)]),
  ])
}
