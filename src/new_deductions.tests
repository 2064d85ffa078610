// A deduction is started by a `new deduction` line, and only once.
import server/scenarios
import ./admission { admit_to_history }
import ./bureau { apply, failure, payroll, with_closed_quarter, with_staff }
import ./samples { closed_to_march, entry_of, new_rule_line, rule_line }

test "a deduction's name that's mistyped doesn't charge it twice" with scenarios {
  with_closed_quarter(() => {
    before = payroll("history")
    command = each("apply - --label Rate", "apply - --label Rate --dry-run")
    expect failure(1, command, "salary ann 2026-01 5000\ndeduction taxx 2026-04 yearly 5000:21%\n")
      == `there's no deduction taxx: write "new deduction" to start one`
    expect payroll("history") == before
    expect apply("Rate", "deduction tax 2026-04 yearly 5000:21%") == "Entry 6 records \"Rate\".\n"
  })
}

test "a deduction can't be started twice" with scenarios {
  with_staff(() => {
    command = each("apply - --label Rate", "apply - --label Rate --dry-run")
    expect failure(1, command, "new deduction tax 2026-02 monthly 1000:21%\n")
      == "there's already a deduction tax"
    expect apply("Rate", "deduction tax 2026-02 monthly 1000:21%") == "Entry 3 records \"Rate\".\n"
  })
}

test "a name stays when all of its rules have been canceled" {
  var books = admit_to_history(closed_to_march(), entry_of("Tax", new_rule_line("tax")))
  books = admit_to_history(books, entry_of("Refund", "cancel deduction tax 2026-02"))
  expect admit_to_history(books, entry_of("Again", new_rule_line("tax"))) fails Refused {
    message: "there's already a deduction tax",
  }

  expect admit_to_history(books, entry_of("Again", rule_line("tax"))).terms.deduction_names()
    == ["tax"]
}

type Name = tax | taxx | union
data Line { is_new: Bool, name: Name }
type File = List<Line> where 1 <= it.size <= 4

test "a file is accepted just if each deduction's first rule, and no other, says new" (
  files: List<File>,
) {
  var books = closed_to_march(), known = List<Name>()
  for number, file in files {
    var text = "", seen = copy known, complaints = List<Text>()
    for index, Line { is_new, name } in file {
      text.add(
        "{if is_new { "new " } else { "" }}deduction {name.name} 2026-0{index + 2} monthly 0:1%\n"
      )
      if is_new and seen.has(name) { complaints.push("there's already a deduction {name.name}") }
      if not is_new and not seen.has(name) { complaints.push("there's no deduction {name.name}:") }
      seen.push(name)
    }

    books = admit_to_history(books, entry_of("File {number}", text)) catch e {
      expect complaints.first() is some(first) and e.message.starts_with(first)
      continue
    }

    expect complaints.is_empty()
    known = seen
  }
}
