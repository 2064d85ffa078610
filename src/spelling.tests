import server/scenarios { run_command }
import ./bureau { apply, close_and_pay_ann, payroll, refusal, stage_unchecked, with_ann }

test "an ID that's pasted with a zero-width space doesn't pay someone twice" with scenarios {
  with_ann(() => {
    file = "employee ann\u{200b} Ann Lee\nsalary ann\u{200b} 2026-01 3000\n"
    _ = run_command("books apply - --label Twice", input: file)
    _ = payroll("close 2026-02")
    expect payroll("payslips 2026-02").count("PAID") == 1
  })
}

fn second(name: Str, first: Str) -> Text {
  "\"{name}\" would be a second \"{first}\": check capitals, accents and hidden characters"
}

test "a second spelling of an ID is refused, in the books or in the same file" with scenarios {
  with_ann(() => {
    expect refusal("employee Ann Ann Lee") == second("Ann", "ann")
    expect refusal("employee bob Bob Ray\nemployee BOB Bob Roy") == second("BOB", "bob")
    expect refusal("employee ann Ann Lee") == "there's already an employee ann"
  })
}

test "two people can have one name, and an ID can be a deduction's name" with scenarios {
  with_ann(() => {
    expect apply("Hires", "employee ann2 Ann Lee\nemployee TAX Tom Ax").starts_with("Entry 4")
  })
}

test "older books with two spellings of an ID finish their entry, and take more" with scenarios {
  with_ann(() => {
    twice = "employee Ann Ann Lee\nsalary Ann 2026-01 3000"
    stage_unchecked("Twice", twice)
    expect payroll(each("resume", "apply - --label Twice"), "{twice}\n").starts_with("Entry 4")
    _ = apply("Put right", "cancel salary Ann 2026-01\nrename Ann Nobody\nemployee bob Bob Ray")
    _ = payroll("close 2026-02")
    _ = payroll("verify")
    expect refusal("employee ANN Ann Lee") == second("ANN", "ann")
  })
}

test "a Turkish deduction isn't charged again in capitals" with scenarios {
  (name, capitals) = each(("sağlık", "SAĞLIK"), ("işsizlik", "İŞSİZLİK"))
  with_ann(() => {
    _ = apply("First", "new deduction {name} 2026-02 monthly 0:10%")
    again = "new deduction {capitals} 2026-02 monthly 0:10%\n"
    _ = run_command("books apply - --label Again", input: again)
    expect close_and_pay_ann("2026-02") == "2100.00"
  })
}

test "every letter is the same in capitals and in any encoding, whatever accent it has" {
  for code in 0..0x20000 {
    letter = Char.of(u32(code)) else continue
    if not unicode.is_lower(letter) { continue }
    for accent in ["", "\u{301}", "\u{307}", "\u{323}", "\u{323}\u{302}"] {
      small = unicode.nfd("a{letter}{accent}z")

      // The second is in Turkish capitals.
      for large in [unicode.upper(small), unicode.upper(small.replace("i", "İ"))] {
        for written in [large, unicode.nfc(large), unicode.nfd(large), unicode.lower(large)] {
          expect look_alike(small, written)
        }
      }
    }
  }
}

test "i, ı, I and İ are one letter, in an ID or a deduction" with scenarios {
  (first, other) = (each("i", "ı", "I", "İ"), each("i", "ı", "I", "İ", "I\u{307}"))
  if first == other { return }
  (start, rest) = each(("employee", "Ali Kaya"), ("new deduction", "2026-02 monthly 0:1%"))
  with_ann(() => {
    _ = apply("First", "{start} al{first} {rest}")
    expect refusal("{start} al{other} {rest}") == second("al{other}", "al{first}")
  })
}

test "other accents and other alphabets still make another name" {
  (a, b) = each(("φόρος", "ΦΟΡΟΣ"), ("tax", "t\u{430}x"), ("iz", "iż"), ("i", "í"), ("iş", "is"))
  expect not look_alike(a, b)
}

test "older books with a Turkish deduction twice finish their entry, and can refund it"
    with scenarios {
  with_ann(() => {
    _ = apply("Health", "new deduction sağlık 2026-02 monthly 0:10%")
    stage_unchecked("Again", "new deduction SAĞLIK 2026-02 monthly 0:10%")
    _ = payroll("resume")
    expect close_and_pay_ann("2026-02") == "1800.00"
    _ = payroll("verify")
    _ = apply("Refund", "cancel deduction SAĞLIK 2026-02")
    expect close_and_pay_ann("2026-03") == "2400.00"
  })
}
