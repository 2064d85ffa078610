import server/scenarios { CommandResult, run_command, write_file }
import ./bureau { apply, failure, payroll, raise, with_closed_quarter, with_staff }
import ./samples { march }

const every_kind = """
  employee ann Ann O'Lée
  rename bob Bob Ray
  salary ann 2026-03 4500.00
  bonus ann 2026-03 0.50
  deduction tax 2026-01 yearly 12000.00:20% 50000.00:40.125%
  new deduction pension 2026-01 monthly 0.00:5% cap 900.00
  cancel salary ann 2026-04
  cancel deduction tax 2026-02
  protect 62.5%
  installment ann 0.00
  cancel installment bob
  repayment ann 9999999999.99
  write-off ann -0.01
  round 5.00

  """

fn file_of(changes: [Change]) -> Text { changes.map(change => "{format(change)}\n").join("") }

// Ends the last line, and says what's wrong with the text.
fn parse_error(text: Str) -> Text {
  _ = parse("{text}\n") catch e { return e.message }
  "accepted"
}

test "every kind of change prints as it was read" {
  expect file_of(parse(every_kind)) == every_kind
}

test "comments, blank lines and extra spaces are skipped" {
  expect parse("# A raise\r\n\r\n  salary\tann  2026-03 4500\r\n")
    == [Change.salary("ann", march, 4500)]
}

test "a break or an odd space that hides nothing is skipped" {
  expect parse("\u{c}\n\u{a0}\n\rsalary ann 2026-03 4500\r\r\n")
    == [Change.salary("ann", march, 4500)]
}

test "an amount is plain, in range and in whole cents" {
  amount = each("-1", "1e3", "4,500", "4.500", "0.001", ".", "10000000000", "99999999999999999999")
  expect parse_error("\nsalary ann 2026-03 {amount}") == "line 2: {Mistake.amount.message}"
}

test "a repayment or a write-off may have a minus sign, and isn't zero" {
  start = each("repayment ann", "write-off ann")
  for amount in ["--1", "+1", "-", "1-", "-1e3", "-4.500", "-10000000000"] {
    expect parse_error("{start} {amount}") == "line 1: {Mistake.amount.message}"
  }

  expect parse_error("{start} {each("0", "-0.00")}") == "line 1: {Mistake.zero.message}"
  expect parse_error("{start} 2026-03 1") == "line 1: {Mistake.settlement.message}"
  expect parse_error("{start} 5\n{start} -5").ends_with(" of ann is set twice")
}

test "a band has a start and a rate of at most 100%" {
  band = each("20%", "0:20", "0:100.01%", "0:-1%", "0:0.00001%", "cap")
  expect parse_error("deduction tax 2026-01 yearly {band}") == "line 1: {Mistake.band.message}"
}

test "the protected share is one rate of at most 100%" {
  rate = each("", "60", "60 %", "100.01%", "-1%", "1e1%", "0.00001%", "ann 60%", "60% 2026-03")
  expect parse_error("protect {rate}") == "line 1: {Mistake.protect.message}"
}

test "the rounding unit is one amount from 0.01 to 100.00" {
  expect parse("round 0.01\n") == [Change.round(0.01)]
  expect parse("round 100\n") == [Change.round(100)]
  unit = each("", "0", "100.01", "-5", "0.001", "1.000", "1e1", "10000000000", "ann 5", "2026-03 5")
  expect parse_error("round {unit}") == "line 1: {Mistake.round.message}"
}

test "other mistakes are named" {
  (line, mistake) = each(
    ("raise ann 2026-03 1", Mistake.unknown),
    ("employee ann", Mistake.employee),
    ("employee ann \u{1b}[2J", Mistake.unprintable),
    ("salary ann 2026-03 4 500", Mistake.pay),
    ("bonus ann 2026-13 1", Mistake.month),
    ("cancel bonus ann 2026-03", Mistake.cancel),
    ("installment ann 2026-03 1", Mistake.installment),
    ("installment ann -1", Mistake.amount),
    ("cancel installment ann 2026-03", Mistake.cancel),
    ("new tax 2026-01 yearly 0:1%", Mistake.new),
    ("new deduction tax 2026-01", Mistake.deduction),
    ("deduction tax 2026-01 weekly 0:1%", Mistake.deduction),
    ("deduction tax 2026-01 yearly cap 5", Mistake.deduction),
    ("deduction tax 2026-01 yearly 5:1% 5:2%", Mistake.band_order),
  )
  expect parse_error(line) == "line 1: {mistake.message}"
}

expect parse_error("# nothing") == "there are no changes to apply"

expect parse_error("bonus ann 2026-03 1\nbonus ann 2026-03 2")
  == "line 2: the bonus of ann for 2026-03 is set twice"

expect parse_error("new deduction tax 2026-03 yearly 0:1%\ndeduction tax 2026-03 yearly 0:2%")
  == "line 2: the rule for tax from 2026-03 is set twice"

expect parse_error("protect 1%\nprotect 1%") == "line 2: the protected share is set twice"

expect parse_error("round 5\nround 5") == "line 2: the rounding unit is set twice"

expect parse_error("installment ann 1\ninstallment bob 1\ncancel installment ann")
  == "line 3: the installment of ann is set twice"

expect parse("") fails Refused { message: "there are no changes to apply" }
expect parse([0xff, '\n']) fails Refused { message: "the changes aren't UTF-8 text" }

test "a last line with no line break is the first complaint" {
  earlier = each("", "raise ann 2026-03 1", "bonus ann 2026-03 1")
  last = each("bonus ann 2026-03 2", "# A note", " ", "\r", "employee cy Cy\rbonus cy 2026-03 1\r")
  expect parse("{earlier}\n\r\n{last}") fails Refused {
    message: "line 3: {Mistake.cut_short.message}",
  }
}

test "damaged text is read or refused, and what's read prints back" (position: u16, byte: u8) {
  var damaged = copy every_kind.bytes
  damaged[Int(position) % damaged.size] = byte
  changes = parse(damaged.utf8_lossy()) catch Refused(_) { return }
  expect parse(file_of(changes)) == changes
}

// These are all the line breaks that Unicode has, so an editor may show any of them as one.
table Ending          | text: Str {
  lf                  | "\n"
  cr_lf               | "\r\n"
  cr                  | "\r"
  vertical_tab        | "\u{b}"
  form_feed           | "\u{c}"
  next_line           | "\u{85}"
  line_separator      | "\u{2028}"
  paragraph_separator | "\u{2029}"
}

type Line = blank | comment | hire | rename | raise

test "every line that a person sees is read, or the file is refused" (lines: List<(Line, Ending)>) {
  var text = "", expected = List<Change>()
  for index, (line, ending) in lines {
    id = "e{index}"
    (written, change): (Text, Change?) = match line {
      :blank => ("", none)
      :comment => ("# A note", none)
      :hire => ("employee {id} Ann Lee", Change.employee(id, "Ann Lee"))
      :rename => ("rename {id} Ann Ray", Change.rename(id, "Ann Ray"))
      :raise => ("salary {id} 2026-03 4500", Change.salary(id, march, 4500))
    }

    text.add("{written}{ending.text}")
    if change is some(made) { expected.push(made) }
  }

  // One more LF keeps an odd break at the end from hiding those before it.
  changes = parse(text + each("", "\n")) catch Refused(_) {
    expect expected.is_empty() or lines.any(((_, ending)) => ending is not :lf | :cr_lf)
    return
  }

  expect changes == expected
}

test "a raise after a lone carriage return isn't lost in a name or a comment" with scenarios {
  with_staff(() => {
    file = each(
      "employee cy Cy Day\rsalary ann 2026-03 5000\r\n",
      "# March\rsalary ann 2026-03 5000\nbonus bob 2026-03 1\n",
    )
    expect failure(1, "apply - --label Raise", file)
      == "line 1: it has a line break that isn't LF or CR LF"
  })
}

test "a raise that's cut short isn't taken for a smaller salary" with scenarios {
  with_closed_quarter(() => {
    before = payroll("history")
    cut = "deduction tax 2026-04 yearly 5000:21%\nsalary ann 2026-01 50"
    write_file("copy", cut)
    expect failure(1, "apply {each("copy", "-")} --label Raise {each("", "--dry-run")}", cut)
      == "line 2: it has no line break at its end, so the file may be cut short"
    expect payroll("history") == before
    expect apply("Raise", "{cut}00") == "Entry 6 corrects 2026-01 to 2026-03 for \"Raise\".\n"
  })
}

// Most of these lines still make sense when they're cut. The changes are as `history` prints them.
const whole_lines: List<Text> = [
  "employee cy Cy O'L\u{e9}e",
  "# A note",
  "rename bob Bob Ray Lee",
  "  ",
  "salary cy 2026-03 4500.25",
  "bonus ann 2026-03 100.50",
  "new deduction union 2026-01 yearly 0.00:1% 50.00:2% cap 900.00",
  "cancel deduction tax 2026-01",
]

test "wherever a file is cut, only whole lines are applied" with scenarios {
  run_as_written()  // The cut is the damage.
  (ending, number) = (each("\n", "\r\n"), each(1..=whole_lines.size))
  line = whole_lines[number - 1] + ending
  kept = each(1..=line.size)
  file = concat([whole_lines[..number - 1].map(text => text + ending).join(""), line.bytes[..kept]])
  with_staff(() => {
    var expected = payroll("history")
    result = run_command("books apply - --label Copy", input: file)
    if kept == line.size {
      expected.add("Entry 3 records \"Copy\".\n")
      for text in whole_lines[..number] {
        if not text.is_blank() and not text.starts_with("#") { expected.add("  {text}\n") }
      }
    }

    expect payroll("history") == expected
    if kept < line.size {
      message = "line {number}: it has no line break at its end, so the file may be cut short"
      expect result == CommandResult { exit_code: 1, stderr: "payroll: {message}\n" }
    }
  })
}
