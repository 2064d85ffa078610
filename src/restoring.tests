// Restores a write-off that a correction has reversed, through the real commands.
import server/scenarios
import ./bureau { apply, close_and_pay_ann, payroll, with_ann }
import ./by_hand { stage_unchecked }

// February is closed, and Ann has 800.00 written off.
fn with_write_off(scene: fn()) {
  with_ann(() => {
    _ = apply("Cut", "salary ann 2026-01 2000\nsalary ann 2026-02 3000\nwrite-off ann 800")
    _ = payroll("close 2026-02")
    scene()
  })
}

test "a bonus that's put right before the close doesn't cancel a write-off" with scenarios {
  with_write_off(() => {
    _ = apply("Oops", "bonus ann 2026-02 1000")
    _ = apply("Fix", "bonus ann 2026-02 0")
    expect close_and_pay_ann("2026-03") == "2400.00"
    expect payroll("verify").contains("\nann       7200.00    0.00       800.00         0.00 ")
  })
}

// Ann's figures in `verify`: what stands written off, and what's outstanding.
fn standing() -> Text { payroll("verify").lines()[1].words().list()[3..5].join(" ") }

test "a write-off is restored by what's owed, up to what's reversed and not restored"
    with scenarios {
  with_write_off(() => {
    _ = apply("Oops", "bonus ann 2026-02 500")
    _ = apply("Worse", "bonus ann 2026-02 1500")
    _ = apply("Less", "bonus ann 2026-02 1250")
    expect standing() == "0.00 200.00"
    expect payroll("apply - --label Fix --dry-run", "bonus ann 2026-02 625\n") == """
      Ann Lee (ann)                  gross      tax      net
      Adjustment for 2026-02: Fix  -625.00  -125.00  -500.00
      Write-off restored: Fix                         300.00
      WOULD ADD                                      -200.00

      """
    _ = apply("Fix", "bonus ann 2026-02 625")
    expect standing() == "300.00 0.00"
    _ = apply("Too far", "bonus ann 2026-02 0\nsalary ann 2026-01 1500")
    expect standing() == "800.00 -400.00"
    _ = apply("Further", "salary ann 2026-01 1000")
    expect standing() == "800.00 -800.00"
    expect close_and_pay_ann("2026-03") == "1600.00"
    expect payroll("payslips 2026-03").contains("\nWrite-off restored: Too far ")
  })
}

test "a close, or a line of the employee's own, makes a reversal final" with scenarios {
  with_write_off(() => {
    _ = apply("Oops", "bonus ann 2026-02 500")
    (line, expected) = each(
      ("", "400.00 -400.00"),
      ("write-off ann -100", "300.00 -500.00"),
      ("salary ann 2026-01 1875\nwrite-off ann 100", "500.00 -400.00"),
      ("salary ann 2026-01 1875\nrepayment ann 100", "400.00 -400.00"),
    )
    if line == "" {
      _ = payroll("close 2026-03")
      _ = apply("Fix", "bonus ann 2026-02 0")
    } else if each(true, false) {
      _ = apply("Line", line)
      _ = apply("Fix", "bonus ann 2026-02 0")
    } else {
      _ = apply("Fix", "bonus ann 2026-02 0\n{line}")
    }

    expect standing() == expected
  })
}

test "someone else's line doesn't make a reversal final" with scenarios {
  with_write_off(() => {
    _ = apply("Hire", "employee bob Bob Ray\nsalary bob 2026-03 1000")
    _ = payroll("close 2026-03")
    _ = apply("Oops", "bonus ann 2026-02 1000")
    _ = apply("Fix", "bonus ann 2026-02 0\nsalary bob 2026-03 0\nwrite-off bob 800")
    expect standing() == "800.00 0.00"
  })
}

test "a debt that older books settled again isn't written off twice" with scenarios {
  with_write_off(() => {
    _ = apply("Oops", "bonus ann 2026-02 1000")
    _ = apply("Fix", "bonus ann 2026-02 0")
    (line, written_off) = each(("write-off ann 800", "800.00"), ("repayment ann 800", "0.00"))
    stage_unchecked("Again", line)
    _ = payroll("resume")
    expect standing() == "{written_off} 0.00"
    _ = apply("Another cut", "salary ann 2026-01 1500")
    expect standing() == "{written_off} -400.00"
  })
}

table Size | amount: Int {
  nothing  | 0
  small    | 250
  even     | 1000
  large    | 5000
}

type Mistake = bonus(Size) | salary(Size) | no_tax | levy

// Returns the mistake's line, and the line that takes it back.
fn Mistake.lines(self) -> (Text, Text) {
  match self {
    :bonus(size) => ("bonus ann 2026-02 {size.amount}", "bonus ann 2026-02 0")
    :salary(size) => ("salary ann 2026-02 {size.amount}", "salary ann 2026-02 3000")
    :no_tax => ("cancel deduction tax 2026-01", "deduction tax 2026-01 monthly 0:20%")
    :levy => ("deduction tax 2026-02 monthly 0:30%", "cancel deduction tax 2026-02")
  }
}

// What has happened since the close. Each leaves Ann in another place.
const lead_ups: List<Text> = [
  "rename ann Ann Ray",
  "write-off ann -300",
  "bonus ann 2026-01 250",
  "bonus ann 2026-01 5000",
  "salary ann 2026-01 1000",
  "salary ann 2026-01 1000\nrepayment ann 100\nwrite-off ann 200",
  "bonus ann 2026-01 500\nwrite-off ann -100",
]

type Mistakes = List<Mistake> where it.size <= 4

// Returns what March pays Ann, and how she then stands.
fn outcome(lead_up: Str, mistakes: [Mistake]) -> Text {
  var found = ""
  with_write_off(() => {
    _ = apply("Before", lead_up)
    for index, mistake in mistakes {
      (wrong, right) = mistake.lines()
      _ = apply("Oops {index}", wrong)
      _ = apply("Fix {index}", right)
    }

    found = close_and_pay_ann("2026-03") + "\n" + payroll("verify")
  })

  found
}

test "any correction that's taken back leaves pay and write-offs as if it had never been made" (
  mistakes: Mistakes,
) with scenarios {
  set_time_limit(120s)
  lead_up = each(lead_ups)
  expect outcome(lead_up, mistakes) == outcome(lead_up, [])
}
