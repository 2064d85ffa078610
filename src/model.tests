// A plain model of the books in whole cents, which shares no code with the program. It keeps no
// revisions: it recalculates each month from the beginning, and remembers what it has told people.

// The books begin in October, so that corrections cross the end of a year.
pub const months: List<Text> = ["2026-10", "2026-11", "2026-12", "2027-01", "2027-02", "2027-03"]
pub const ids: List<Text> = ["ann", "bob", "cy"]
pub const names: List<Text> = ["pension", "tax", "union"]

// `low` percent applies above 500.00, and `high` percent above 6000.00.
pub table Scheme | is_yearly: Bool | low: Int | high: Int | cap: Int? {
  free           | false           | 0        | 0         | none
  progressive    | true            | 21       | 43        | none
  capped         | true            | 7        | 3         | 40_001
  flat           | false           | 5        | 5         | 25_000
  harsh          | false           | 90       | 100       | none
}

fn Scheme.on(self, cents: Int) -> Int {
  (max(cents - 50_000, 0) * @low + max(cents - 600_000, 0) * (@high - @low) + 50) / 100
}

data Figures { gross: Int = 0, taken: [Int; 3] = [0; 3] }

fn Figures.net(self) -> Int { @gross - @taken.sum() }

fn Figures.plus(self, other: Figures, times: Int = 1) -> Figures {
  var sum = Figures { gross: @gross + times * other.gross }
  for name in 0..3 { sum.taken[name] = @taken[name] + times * other.taken[name] }
  sum
}

// A row of a report. One with no figures has only a net amount.
data Row { title: Text, figures: Figures? = none, net: Int }

fn row(title: Str, figures: Figures) -> Row { Row { title, figures, net: figures.net() } }

pub data Person {
  name: Text,
  salaries: Map<Int, Int> = Map(),
  bonuses: Map<Int, Int> = Map(),
  told: List<Figures> = [],  // each closed month's pay, with the lines for it so far
  lines: List<Row> = [],     // the adjustment lines for the next payslip
  rows: List<Row> = [],      // the rows that follow them
  paid: Int = 0,
  repaid: Int = 0,
  written_off: Int = 0,
  forgiven: Int = 0,  // what stood written off at the last close, or with their last line
  installment: Int? = none,
  odd_change: Int = 0,
}

// What the person has had from the employer, and isn't expected to give back.
fn Person.counted(self) -> Int { @paid - @repaid - @written_off }

// A file's repayment and write-off for one person. It has none where the amount is 0.
pub data Entered { repaid: Int = 0, written_off: Int = 0 }

// People and deductions are numbered as in `ids` and `names`, and kept in the order of recording.
pub data Model {
  people: Map<Int, Person> = Map(),
  schemes: Map<Int, Map<Int, Scheme>> = Map(),
  protected: Int = 0,  // in percent
  unit: Int = 1,
  has_settlements: Bool = false,
  entries: Int = 1,
  payslips: List<Text> = [],  // for each closed month
}

pub fn Model.closed(self) -> Int { @payslips.size }

// One person's pay in each of the first `count` months.
fn Model.pay(self, person: Person, count: Int) -> List<Figures> {
  var pay = List<Figures>(), year = Figures {}, salary = 0, schemes = [Scheme.free; 3]
  for month in 0..count {
    if month == 3 { year = Figures {} }
    salary = person.salaries.get(month) else salary
    var earned = Figures { gross: salary + (person.bonuses.get(month) else 0) }
    for name, schedule in @schemes {
      schemes[name] = schedule.get(month) else schemes[name]
      scheme = schemes[name]
      var due = scheme.on(earned.gross)
      if scheme.is_yearly {
        due = scheme.on(year.gross + earned.gross) - scheme.on(year.gross)
      }

      if scheme.cap is some(cap) { due = min(due, max(cap - year.taken[name], 0)) }
      earned.taken[name] = min(due, earned.net())
    }

    year = year.plus(earned)
    pay.push(earned)
  }

  pay
}

fn year_to_date(pay: [Figures], month: Int) -> Figures {
  var sum = Figures {}
  for each in pay[month / 3 * 3..=month] { sum = sum.plus(each) }
  sum
}

// What the person has been paid beyond what their payslips so far have shown.
fn Person.overpaid(self) -> Int {
  @counted()
    + @odd_change
    + (@lines + @rows).sum(line => line.net)
    - @told.sum(month => month.net())
}

fn Person.owed_rows(self) -> List<Row> {
  brought_forward = [
    Row { title: "Rounding brought forward", net: @odd_change },
    Row { title: "Overpayment brought forward", net: -@overpaid() },
  ]

  brought_forward.filter(each => each.net != 0) + @lines + @rows
}

pub fn money(cents: Int) -> Text {
  "{if cents < 0 { "-" } else { "" }}{cents.abs() / 100}.{(cents.abs() % 100).zero_pad(2)}"
}

// The reports are written with one space between cells, and no blank lines.
fn layout(heading: Str, rows: [Row]) -> Text {
  var columns = List<Int>()
  for name in 0..3 {
    if rows.any(each => (each.figures else Figures {}).taken[name] != 0) { columns.push(name) }
  }

  var text = "{heading} gross {columns.map(name => "{names[name]} ").join("")}net\n"
  for each in rows {
    text.add(each.title)
    if each.figures is some(figures) {
      text.add(" {money(figures.gross)}")
      for name in columns { text.add(" {money(figures.taken[name])}") }
    }

    text.add(" {money(each.net)}\n")
  }

  text
}

// Why a file is refused, once its changes have been made. `stops` has the person and the month of
// each salary that it sets to 0, or that was above 0 and is canceled. `set` has all that it sets.
pub fn Model.restart(self, stops: [(Int, Int)], set: [(Int, Int)]) -> Text? {
  for (number, stop) in stops {
    var salary: Int? = none
    for month in 0..months.size {
      salary = @people[number].salaries.get(month) else salary
      if month < stop or salary == 0 { continue }
      if month == stop or set.has((number, month)) { break }
      return "the salary of {ids[number]} from {months[month]} would restart their pay: cancel it or repeat it"
    }
  }

  none
}

// Why these amounts are refused, once the file's other changes have been made.
pub fn Model.excess(self, entered: Map<Int, Entered>) -> Text? {
  for number, Entered { repaid, written_off } in entered {
    (id, person) = (ids[number], @people[number])
    if person.repaid + repaid < 0 { return "{id} has only {money(person.repaid)} repaid" }
    if person.written_off + written_off < 0 {
      return "{id} has only {money(person.written_off)} written off"
    }

    var debt = -@unpaid(person), settled = 0
    for amount in [repaid, written_off] {
      if amount < 0 { debt -= amount } else { settled += amount }
    }

    if settled > 0 and settled > debt { return "{id} owes only {money(max(debt, 0))}" }
  }

  none
}

// Returns the rows that an entry gives someone whose closed months come to `earned`.
fn Person.settle(edit self, label: Str, entered: Entered, earned: Int) -> List<Row> {
  @repaid += entered.repaid
  @written_off += entered.written_off

  if entered != Entered {} { @forgiven = @written_off }

  // No more stays written off than the person has been overpaid and hasn't sent back.
  stays = min(@forgiven, max(@paid - @repaid - earned, 0))
  rows = [
    Row { title: "Repaid: {label}", net: entered.repaid },
    Row { title: "Written off: {label}", net: entered.written_off },
    Row { title: "Write-off reversed: {label}", net: min(stays - @written_off, 0) },
    Row { title: "Write-off restored: {label}", net: max(stays - @written_off, 0) },
  ].filter(each => each.net != 0)

  @written_off = stays
  @rows.extend(rows)
  rows
}

// Records these amounts, and the changes that have been made to the model. Returns their preview.
pub fn Model.correct(edit self, label: Str, entered: Map<Int, Entered>) -> Text {
  var preview = ""
  for number in @people.keys() {
    pay = @pay(@people[number], @closed())
    edit person = @people[number]
    person.told.grow_to(pay.size, Figures {})

    var added = List<Row>()
    for month, earned in pay {
      if earned == person.told[month] { continue }
      difference = earned.plus(person.told[month], times: -1)
      added.push(row("Adjustment for {months[month]}: {label}", difference))
    }

    person.told = pay
    person.lines.extend(added)
    amounts = entered.get(number) else Entered {}
    added.append(person.settle(label, amounts, pay.sum(each => each.net())))
    if added.is_empty() { continue }
    added.push(Row { title: "WOULD ADD", net: added.sum(line => line.net) })
    preview.add(layout("{person.name} ({ids[number]})", added))
  }

  if not entered.is_empty() { @has_settlements = true }
  @entries += 1
  if preview.is_empty() { "No closed month's pay would change.\n" } else { preview }
}

pub fn Model.close(edit self) {
  month = @closed()
  var payslips = ""
  for number in @people.keys() {
    pay = @pay(@people[number], month + 1)
    edit person = @people[number]
    var rows: List<Row> = [row("Pay for {months[month]}", pay[month])]
    rows.extend(person.owed_rows())

    // It pays whatever hasn't been paid, without adding up any lines, or what the limits leave if
    // that's more.
    (unpaid, net) = (pay.sum(each => each.net()) - person.counted(), pay[month].net())
    var least = (net * @protected).ceil_div(100)
    if person.installment is some(most) { least = max(least, net - most) }
    due = max(unpaid, least)

    // That's rounded down, unless it would break a limit or leave them owed money over a write-off.
    rounded = due / @unit * @unit
    breaks_rule = rounded < least or (rounded < unpaid and person.written_off > 0)
    paid = if pay[month].gross > 0 and not breaks_rule { rounded } else { due }
    person.odd_change = due - paid
    person.paid += paid
    person.forgiven = person.written_off
    person.told.push(pay[month])
    person.lines.clear()
    person.rows.clear()
    if rows.size == 1 and pay[month].gross == 0 { continue }

    if unpaid < due {
      rows.push(Row { title: "Overpayment carried forward", net: due - unpaid })
    }

    if paid < due {
      rows.push(Row { title: "Rounding carried forward", net: paid - due })
    }

    rows.push(Row { title: "PAID", net: paid })
    rows.push(row("Year to date", year_to_date(pay, month)))
    payslips.add(layout("{person.name} ({ids[number]})", rows))
  }

  @payslips.push(payslips)
  @entries += 1
}

pub fn Model.outstanding(self) -> Text {
  var text = ""
  for number, person in @people {
    var rows = person.owed_rows()
    if rows.is_empty() { continue }
    rows.push(Row { title: "OUTSTANDING", net: @unpaid(person) })
    text.add(layout("{person.name} ({ids[number]})", rows))
  }

  if text.is_empty() { "Nothing is outstanding.\n" } else { text }
}

pub fn Model.earned(self, person: Person) -> Int { @pay(person, @closed()).sum(each => each.net()) }

// It's negative if they owe the employer.
pub fn Model.unpaid(self, person: Person) -> Int { @earned(person) - person.counted() }

// Year 0 is 2026.
pub fn Model.totals(self, year: Int) -> Text {
  month = min(year * 3 + 2, @closed() - 1)
  var rows = List<Row>(), total = Figures {}
  for number, person in @people {
    so_far = year_to_date(@pay(person, @closed()), month)
    if so_far.gross > 0 { rows.push(row("{person.name} ({ids[number]})", so_far)) }
    total = total.plus(so_far)
  }

  rows.push(row("TOTAL", total))
  layout("To {months[month]}, as of entry {@entries}", rows)
}
