// Helpers for tests that run the real main on a simulated machine.
import time { YearMonth }
import server/scenarios { run_command, write_file }
import ./main
import ./samples { january }

pub const staff = """
  new deduction tax 2026-01 yearly 5000:20% 12000:40%
  new deduction pension 2026-01 monthly 0:5% cap 700
  employee ann Ann Lee
  salary ann 2026-01 3000
  employee bob Bob Ray
  salary bob 2026-01 2000
  """

pub const raise = "salary ann 2026-01 5000\n"

// This takes 47.50 of Bob's March pay as pension in place of tax, so his net pay is the same.
pub const pension_for_tax = """
  deduction pension 2026-03 monthly 0:5% 1950:100% cap 700
  deduction tax 2026-03 yearly 5000:15.25%
  """

// Runs a command that has to succeed, and returns what it prints.
pub fn payroll(command: Str, input: Str = "") -> Text {
  result = run_command("books {command}", input: input)
  if result.exit_code != 0 { panic("{command}: {result.stderr}") }
  result.stdout
}

// Ends the last line, and applies the changes.
pub fn apply(label: Str, changes: Str) -> Text {
  payroll("apply - --label '{label}'", "{changes}\n")
}

// Runs a command that has to fail with this exit code, and returns its message.
pub fn failure(exit_code: Int, command: Str, input: Str = "") -> Text {
  result = run_command("books {command}", input: input)
  expect result.exit_code == exit_code and result.stdout == ""
  result.stderr.trim_prefix("payroll: ").trim_end()
}

// Both a dry run and a real one have to refuse the changes alike, and leave no trace.
pub fn refusal(changes: Str) -> Text {
  (history, nothing_dropped) = (payroll("history"), payroll("discard"))
  message = failure(1, "apply - --label Refused", "{changes}\n")
  expect failure(1, "apply - --label Refused --dry-run", "{changes}\n") == message
  expect payroll("history") == history and payroll("discard") == nothing_dropped
  message
}

// Closes the month, and returns what it pays Ann.
pub fn close_and_pay_ann(month: Str) -> Text {
  _ = payroll("close {month}")
  lines = payroll("payslips {month} ann").lines().map(line => Text(line))
  line = lines.first_where(each => each.starts_with("PAID")) else panic("a payslip has that row")
  line.trim_prefix("PAID").trim()
}

pub fn with_machine(scene: fn()) { scenarios.run(main.main, autostart: false, scene) }

// Opens books, applies `changes` under the label "Staff", and closes that many months.
pub fn with_books(first_month: YearMonth, changes: Str, months_closed: Int, scene: fn()) {
  with_machine(() => {
    _ = payroll("init {first_month}")
    _ = apply("Staff", changes)
    for index in 0..months_closed {
      month = first_month.plus_months(index) else panic("the calendar has room")
      _ = payroll("close {month}")
    }

    scene()
  })
}

pub fn with_staff(scene: fn()) { with_books(january, staff, months_closed: 0, scene) }

pub fn with_closed_quarter(scene: fn()) { with_books(january, staff, months_closed: 3, scene) }

// Ann earns 3000.00 a month, and 2400.00 after tax. January is closed.
pub fn with_ann(scene: fn()) {
  ann = "new deduction tax 2026-01 monthly 0:20%\nemployee ann Ann Lee\nsalary ann 2026-01 3000"
  with_books(january, ann, months_closed: 1, scene)
}

// Two months are closed, and one correction is outstanding. The files `raise` and `cut` hold two
// more.
pub fn with_outstanding_bonus(scene: fn()) {
  with_books(january, staff, months_closed: 2, () => {
    _ = apply("Bonus", "bonus ann 2026-02 4000")
    write_file("raise", raise)
    write_file("cut", "salary ann 2026-02 1000\n")
    scene()
  })
}

// The reports by which a test of faults tells one state of the books from another.
pub const reads: List<Text> = [
  "books totals 2026", "books outstanding", "books verify", "books history",
]
