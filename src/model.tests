// Runs generated histories through the real commands, and through a plain model in whole cents that
// shares no code with them. The model keeps no adjustments: it just pays what hasn't been paid.
import server/scenarios
import ./bureau { apply, payroll, with_machine }

// The books begin in October, so that corrections cross the end of a year.
const months: List<Text> = ["2026-10", "2026-11", "2026-12", "2027-01", "2027-02", "2027-03"]
const ids: List<Text> = ["ann", "bob"]
const names: List<Text> = ["pension", "tax"]

type Month = Int where 0 <= it < 6
type Person = Int where 0 <= it < 2
type Name = Int where 0 <= it < 2
type OddCents = Int where 0 <= it < 100

table Level | cents: Int {
  nothing   | 0
  low       | 90_000
  middle    | 333_300
  high      | 1_200_000
}

// `low` percent applies above 500.00, and `high` percent above 6000.00.
table Scheme  | is_yearly: Bool | low: Int | high: Int | cap: Int? {
  free        | false           | 0        | 0         | none
  progressive | true            | 21       | 43        | none
  capped      | true            | 7        | 3         | 40_001
  flat        | false           | 5        | 5         | 25_000
  harsh       | false           | 90       | 100       | none
}

type Step =
  | salary(Person, Month, Level, OddCents)
  | bonus(Person, Month, Level)
  | rule(Name, Month, Scheme)
  | close

type Steps = List<Step> where it.size <= 20  // Each step runs several commands.

data Figures { gross: Int = 0, taken: [Int; 2] = [0; 2] }

fn Figures.net(self) -> Int { @gross - @taken[0] - @taken[1] }

data Model {
  salaries: Map<(Int, Int), Int> = Map(),
  bonuses: Map<(Int, Int), Int> = Map(),
  schemes: Map<(Int, Int), Scheme> = Map(),
  closed: Int = 0,
  paid: [Int; 2] = [0; 2],
}

fn money(cents: Int) -> Text {
  "{if cents < 0 { "-" } else { "" }}{cents.abs() / 100}.{(cents.abs() % 100).zero_pad(2)}"
}

fn Scheme.on(self, cents: Int) -> Int {
  (max(cents - 50_000, 0) * @low + max(cents - 600_000, 0) * (@high - @low) + 50) / 100
}

// One person's totals for 2026 and for 2027, calculated from the beginning.
fn Model.years(self, person: Int) -> List<Figures> {
  var years = List.filled(2, Figures {}), salary = 0, schemes = [Scheme.free, Scheme.free]
  for month in 0..@closed {
    edit year = years[month / 3]
    salary = @salaries.get((person, month)) else salary
    gross = salary + (@bonuses.get((person, month)) else 0)
    var left = gross
    for name in 0..2 {
      schemes[name] = @schemes.get((name, month)) else schemes[name]
      scheme = schemes[name]
      var due = scheme.on(gross)
      if scheme.is_yearly { due = scheme.on(year.gross + gross) - scheme.on(year.gross) }
      if scheme.cap is some(cap) { due = min(due, max(cap - year.taken[name], 0)) }
      due = min(due, left)
      left -= due
      year.taken[name] += due
    }

    year.gross += gross
  }

  years
}

fn Model.earned(self, person: Int) -> Int { @years(person).sum(year => year.net()) }

// Takes the step in the model and in the books.
fn Model.take_step(edit self, label: Str, step: Step) {
  match step {
    :salary(person, month, level, odd) => {
      @salaries[(person, month)] = level.cents + odd
      _ = apply(label, "salary {ids[person]} {months[month]} {money(level.cents + odd)}")
    }
    :bonus(person, month, level) => {
      @bonuses[(person, month)] = level.cents
      _ = apply(label, "bonus {ids[person]} {months[month]} {money(level.cents)}")
    }
    :rule(name, month, scheme) => {
      @schemes[(name, month)] = scheme
      basis = if scheme.is_yearly { "yearly" } else { "monthly" }
      cap = if scheme.cap is some(cents) { "cap {money(cents)}" } else { "" }
      bands = "500:{scheme.low}% 6000:{scheme.high}%"
      _ = apply(label, "deduction {names[name]} {months[month]} {basis} {bands} {cap}")
    }
    :close => if @closed < months.size {
      _ = payroll("close {months[@closed]}")
      @closed += 1
      for person in 0..2 { @paid[person] = max(@paid[person], @earned(person)) }
    }
  }
}

// The words of the table's line that begins with `start`.
fn line_of(report: Str, start: Str) -> List<Text> {
  line = report.lines().first_where(each => each.starts_with(start)) else return []
  line.words().map(word => Text(word))
}

fn Model.expect_same_balances(self) {
  report = payroll("verify")
  for person, id in ids {
    (paid, earned) = (@paid[person], @earned(person))
    line = line_of(report, "{id} ")
    expect line == [id, money(paid), money(earned - paid), money(earned)]
      or (line.is_empty() and paid == 0 and earned == 0)
  }
}

fn Model.expect_same_totals(self, year: Int) {
  report = payroll("totals {2026 + year}")
  totals = [@years(0)[year], @years(1)[year]]
  var expected: List<Text> = ["TOTAL", money(totals.sum(each => each.gross))]
  for name in 0..2 {
    taken = totals.sum(each => each.taken[name])
    if taken != 0 { expected.push(money(taken)) }
  }

  expected.push(money(totals.sum(each => each.net())))
  expect line_of(report, "TOTAL") == expected
}

test "any mix of corrections and closes agrees with the model" (steps: Steps) with scenarios {
  set_time_limit(120s)
  opening: List<Step> = [
    :rule(0, 0, :flat),
    :rule(1, 0, :progressive),
    :salary(0, 0, :middle, 33),
    :close,
    :close,
  ]

  with_machine(() => {
    _ = payroll("init {months[0]}")
    _ = apply("Staff", "employee ann Ann\nemployee bob Bob")
    var model = Model {}, issued = List<Text>()
    for index, step in opening + steps + [Step.close] {
      model.take_step("Step {index}", step)
      if issued.size < model.closed { issued.push(payroll("payslips {months[issued.size]}")) }
      model.expect_same_balances()
      for year in 0..model.closed.ceil_div(3) { model.expect_same_totals(year) }
    }

    for month, payslips in issued { expect payroll("payslips {months[month]}") == payslips }
  })
}
