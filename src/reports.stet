// What the commands print.
import time { Year, YearMonth }
import unicode
import ./amounts { Amounts, Money }
import ./audit { Balance }
import ./books { Books }
import ./change_file
import ./failures { Refused }
import ./history { History, Record }
import ./payslips { Outstanding, PayRun, Payslip }
import ./posting { Discarded, Outcome, Preview }
import ./terms { Terms }

fn describe(record: Record) -> Text {
  match record.entry {
    :open(month) => "opens the books from {month}"
    :apply(label, _) => match record.months {
      [] => "records \"{label}\""
      [month] => "corrects {month} for \"{label}\""
      [first, .., last] => "corrects {first} to {last} for \"{label}\""
    }
    :close(month) => "closes {month}"
  }
}

fn first_line(record: Record) -> Text { "Entry {record.number} {describe(record)}.\n" }

pub fn outcome(posted: Outcome) -> Text {
  match posted {
    :committed(record) => first_line(record)
    :repeated(record) => "Nothing to do: entry {record.number} already {describe(record)}.\n"
  }
}

pub fn discarded(found: Discarded) -> Text {
  match found {
    :dropped => "Dropped the interrupted entry.\n"
    :nothing(latest) => "Nothing was dropped. {first_line(latest)}"
  }
}

pub fn entries(history: History) -> Text {
  var text = ""
  for record in history.records {
    text.add(first_line(record))
    if record.entry is :apply(_, changes) {
      for change in changes { text.add("  {change_file.format(change)}\n") }
    }
  }

  text
}

// A row of a table. One with no figures has only a net amount.
data Row { title: Text, figures: Amounts? = none, net: Money }

fn row(title: Str, figures: Amounts) -> Row { Row { title, figures, net: figures.net() } }

// The first column has titles, and the others have amounts.
fn lay_out(cells: [List<Text>]) -> Text {
  var alignments = List.filled(cells[0].size, unicode.Align.right)
  alignments[0] = :left
  unicode.format_table(cells, alignments)
}

// Lays out gross pay, each deduction that any row has, and net pay.
fn figures_table(heading: Str, rows: [Row]) -> Text {
  var found = Set<Text>()
  for each in rows {
    if each.figures is some(figures) { found.extend(figures.deductions.keys()) }
  }

  names = found.keys().sorted()
  var header: List<Text> = [heading, "gross"]
  header.extend(names)
  header.push("net")

  var cells: List<List<Text>> = [header]
  for each in rows {
    var line: List<Text> = [each.title]
    if each.figures is some(figures) {
      line.push(figures.gross.text())
      for name in names { line.push(figures.deducted(name).text()) }
    }

    line.grow_to(header.size - 1, "")
    line.push(each.net.text())
    cells.push(line)
  }

  lay_out(cells)
}

fn person(id: Str, name: Str) -> Text { "{name} ({id})" }

fn outstanding_rows(owed: Outstanding) -> List<Row> {
  var rows = List<Row>()
  if owed.odd_change > 0 {
    rows.push(Row { title: "Rounding brought forward", net: owed.odd_change })
  }

  if owed.overpaid > 0 {
    rows.push(Row { title: "Overpayment brought forward", net: -owed.overpaid })
  }

  for line in owed.adjustments {
    rows.push(row("Adjustment for {line.month}: {line.label}", line.difference))
  }

  for each in owed.settlements {
    rows.push(Row { title: "{each.kind.title}: {each.label}", net: each.amount })
  }

  rows
}

fn payslip_table(id: Str, month: YearMonth, payslip: Payslip) -> Text {
  var rows: List<Row> = [row("Pay for {month}", payslip.pay.earned)]
  rows.append(outstanding_rows(payslip.brought_forward))
  if payslip.still_overpaid > 0 {
    rows.push(Row { title: "Overpayment carried forward", net: payslip.still_overpaid })
  }

  if payslip.held_back > 0 {
    rows.push(Row { title: "Rounding carried forward", net: -payslip.held_back })
  }

  rows.push(Row { title: "PAID", net: payslip.paid })
  rows.push(row("Year to date", payslip.pay.year_to_date))
  figures_table(person(id, payslip.name), rows)
}

pub fn payslip_tables(run: PayRun, month: YearMonth, employee: Text?) -> Text {
  id = employee
    else return run.payslips.map((each, slip) => payslip_table(each, month, slip)).join("\n")
  payslip = run.payslips.get(id) else fail Refused { message: "{id} has no payslip for {month}" }
  payslip_table(id, month, payslip)
}

fn adjustment_tables(terms: Terms, outstanding: Map<Text, Outstanding>, total_title: Str) -> Text {
  var tables = List<Text>()
  for id, employee in terms.employees {
    owed = outstanding.get(id) else continue
    var rows = outstanding_rows(owed)
    rows.push(Row { title: total_title, net: owed.total() })
    tables.push(figures_table(person(id, employee.name), rows))
  }

  tables.join("\n")
}

pub fn outstanding_tables(books: Books) -> Text {
  outstanding = books.accounts().owed
  if outstanding.is_empty() { return "Nothing is outstanding.\n" }
  adjustment_tables(books.history.terms, outstanding, "OUTSTANDING")
}

pub fn preview_tables(preview: Preview) -> Text {
  if preview.added.is_empty() { return "No closed month's pay would change.\n" }
  adjustment_tables(preview.after.terms, preview.added, "WOULD ADD")
}

pub fn yearly_totals(books: Books, year: Year) -> Text {
  (month, sheet) = books.year_end(year)
  var rows = List<Row>(), total = Amounts {}
  for id, employee in books.history.terms.employees {
    so_far = sheet.pay(id).year_to_date
    if so_far.is_zero() { continue }
    rows.push(row(person(id, employee.name), so_far))
    total = total.plus(so_far)
  }

  rows.push(row("TOTAL", total))
  figures_table("To {month}, as of entry {books.history.latest().number}", rows)
}

pub fn balance_table(balances: Map<Text, Balance>, has_settlements: Bool) -> Text {
  var header: List<Text> = ["employee", "paid"]
  if has_settlements { header.append(["repaid", "written off"]) }
  header.append(["outstanding", "recalculated"])

  var cells: List<List<Text>> = [header]
  for id, each in balances {
    var line: List<Text> = [id, each.paid.text()]
    if has_settlements {
      line.append([each.standing.repaid.text(), each.standing.written_off.text()])
    }

    line.append([each.outstanding.text(), each.recalculated.text()])
    cells.push(line)
  }

  lay_out(cells) + "The books balance.\n"
}
