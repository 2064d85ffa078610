// No one is paid or charged twice under a second spelling of an ID or a deduction.
import server/scenarios { run_command }
import ./admission { admit_to_history }
import ./bureau {
  apply, close_and_pay_ann, failure, payroll, refusal, with_ann, with_closed_quarter, with_machine,
}
import ./by_hand { stage_unchecked }
import ./samples { april, closed_to_march, entry_of, new_rule_line, rule_line }

test "an ID that's pasted with a zero-width space doesn't pay someone twice" with scenarios {
  with_ann(() => {
    file = "employee ann\u{200b} Ann Lee\nsalary ann\u{200b} 2026-01 3000\n"
    _ = run_command("books apply - --label Twice", input: file)
    _ = payroll("close 2026-02")
    expect payroll("payslips 2026-02").count("PAID") == 1
  })
}

fn second(name: Str, first: Str) -> Text {
  "\"{name}\" would be a second \"{first}\": check capitals, accents and hidden characters"
}

test "a second spelling of an ID is refused, in the books or in the same file" with scenarios {
  with_ann(() => {
    expect refusal("employee Ann Ann Lee") == second("Ann", "ann")
    expect refusal("employee bob Bob Ray\nemployee BOB Bob Roy") == second("BOB", "bob")
    expect refusal("employee ann Ann Lee") == "there's already an employee ann"
  })
}

test "two people can have one name, and an ID can be a deduction's name" with scenarios {
  with_ann(() => {
    expect apply("Hires", "employee ann2 Ann Lee\nemployee TAX Tom Ax").starts_with("Entry 4")
  })
}

test "older books with two spellings of an ID finish their entry, and take more" with scenarios {
  with_ann(() => {
    twice = "employee Ann Ann Lee\nsalary Ann 2026-01 3000"
    stage_unchecked("Twice", twice)
    expect payroll(each("resume", "apply - --label Twice"), "{twice}\n").starts_with("Entry 4")
    _ = apply("Put right", "cancel salary Ann 2026-01\nrename Ann Nobody\nemployee bob Bob Ray")
    _ = payroll("close 2026-02")
    _ = payroll("verify")
    expect refusal("employee ANN Ann Lee") == second("ANN", "ann")
  })
}

test "a Turkish deduction isn't charged again in capitals" with scenarios {
  (name, capitals) = each(("sağlık", "SAĞLIK"), ("işsizlik", "İŞSİZLİK"))
  with_ann(() => {
    _ = apply("First", "new deduction {name} 2026-02 monthly 0:10%")
    again = "new deduction {capitals} 2026-02 monthly 0:10%\n"
    _ = run_command("books apply - --label Again", input: again)
    expect close_and_pay_ann("2026-02") == "2100.00"
  })
}

test "every letter is the same in capitals and in any encoding, whatever accent it has" {
  for code in 0..0x20000 {
    letter = Char.of(u32(code)) else continue
    if not unicode.is_lower(letter) { continue }
    for accent in ["", "\u{301}", "\u{307}", "\u{323}", "\u{323}\u{302}"] {
      small = unicode.nfd("a{letter}{accent}z")

      // The second is in Turkish capitals.
      for large in [unicode.upper(small), unicode.upper(small.replace("i", "İ"))] {
        for written in [large, unicode.nfc(large), unicode.nfd(large), unicode.lower(large)] {
          expect look_alike(small, written)
        }
      }
    }
  }
}

test "i, ı, I and İ are one letter, in an ID or a deduction" with scenarios {
  (first, other) = (each("i", "ı", "I", "İ"), each("i", "ı", "I", "İ", "I\u{307}"))
  if first == other { return }
  (start, rest) = each(("employee", "Ali Kaya"), ("new deduction", "2026-02 monthly 0:1%"))
  with_ann(() => {
    _ = apply("First", "{start} al{first} {rest}")
    expect refusal("{start} al{other} {rest}") == second("al{other}", "al{first}")
  })
}

test "other accents and other alphabets still make another name" {
  (a, b) = each(("φόρος", "ΦΟΡΟΣ"), ("tax", "t\u{430}x"), ("iz", "iż"), ("i", "í"), ("iş", "is"))
  expect not look_alike(a, b)
}

test "older books with a Turkish deduction twice finish their entry, and can refund it"
    with scenarios {
  with_ann(() => {
    _ = apply("Health", "new deduction sağlık 2026-02 monthly 0:10%")
    stage_unchecked("Again", "new deduction SAĞLIK 2026-02 monthly 0:10%")
    _ = payroll("resume")
    expect close_and_pay_ann("2026-02") == "1800.00"
    _ = payroll("verify")
    _ = apply("Refund", "cancel deduction SAĞLIK 2026-02")
    expect close_and_pay_ann("2026-03") == "2400.00"
  })
}

test "a deduction's name that's pasted with a no-break space doesn't charge it twice"
    with scenarios {
  with_closed_quarter(() => {
    command = each("apply - --label Rate", "apply - --label Rate --dry-run")
    expect failure(1, command, "{each("", "new ")}deduction tax\u{a0} 2026-02 yearly 5000:21%\n")
      == "\"tax\u{a0}\" would be a second \"tax\": check capitals, accents and hidden characters"
    expect payroll("outstanding") == "Nothing is outstanding.\n"
  })
}

// Ways to write one name: in capitals, with the accent apart, in wide letters, with odd spaces and
// with characters that don't show.
const spellings: List<Text> = [
  "imp\u{f4}t",
  "IMP\u{d4}T",
  "impo\u{302}t",
  "\u{ff49}mp\u{f4}t",
  "\u{a0}imp\u{f4}t\u{3000}",
  "imp\u{f4}t\u{200b}",
  "im\u{ad}po\u{2060}\u{302}t",
]

test "a deduction is taken once, however its name is written" with scenarios {
  run_as_written()  // Damage to a name would make it another name.
  (first, second, start) = (each(spellings), each(spellings), each("", "new "))
  lines = [
    "new deduction {first} 2026-01 monthly 0:10%",
    "{start}deduction {second} 2026-02 monthly 0:10%",
  ]
  files: List<Text> = if each(true, false) { [lines.join("\n")] } else { copy lines }
  with_machine(() => {
    _ = payroll("init 2026-01")
    _ = apply("Staff", "employee ann Ann Lee\nsalary ann 2026-01 1000")
    var exit_code = 0
    for index, file in files {
      exit_code = run_command("books apply - --label Rule{index}", input: "{file}\n").exit_code
    }

    for month in ["01", "02"] { _ = payroll("close 2026-{month}") }
    expect not payroll("payslips 2026-02").contains(" 800.00")
    expect exit_code == if first == second and start == "" { 0 } else { 1 }
  })
}

test "a person is paid once, however their ID is written" with scenarios {
  run_as_written()  // Damage to an ID would make it another ID.
  (first, second) = (each(spellings), each(spellings))
  hires = [first, second].map(id => "employee {id} Ann Lee\nsalary {id} 2026-01 1000\n")
  files: List<Text> = if each(true, false) { [hires.join("")] } else { copy hires }
  with_machine(() => {
    _ = payroll("init 2026-01")
    var exit_code = 0
    for index, file in files {
      exit_code = run_command("books apply - --label Hire{index}", input: file).exit_code
    }

    _ = payroll("close 2026-01")
    expect payroll("payslips 2026-01").count("PAID") == files.size - 1
    expect exit_code == 1
  })
}

test "a deduction that's canceled can start again under another spelling" {
  var after = admit_to_history(closed_to_march(), entry_of("Tax", new_rule_line("Tax")))
  after = admit_to_history(
    after,
    entry_of("Respell", "cancel deduction Tax 2026-02\n" + new_rule_line("tax")),
  )
  expect after.terms.deduction_names() == ["tax"]
  expect admit_to_history(after, entry_of("Again", rule_line("Tax"))) fails Refused { .. }
}

test "books that already have two spellings can be read, closed and put right" {
  books = closed_to_march().followed_by(entry_of("Both", rule_line("tax") + rule_line("Tax")))
  var after = admit_to_history(books, :close(april))
  after = admit_to_history(after, entry_of("Rate", rule_line("tax")))
  after = admit_to_history(after, entry_of("Refund", "cancel deduction Tax 2026-02"))
  expect after.terms.deduction_names() == ["tax"]
}
