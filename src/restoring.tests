// Restores a write-off that a correction has reversed, through the real commands.
import server/scenarios
import ./bureau { apply, close_and_pay_ann, payroll, with_ann }

// February is closed, and Ann has 800.00 written off.
fn with_write_off(scene: fn()) {
  with_ann(() => {
    _ = apply("Cut", "salary ann 2026-01 2000\nsalary ann 2026-02 3000\nwrite-off ann 800")
    _ = payroll("close 2026-02")
    scene()
  })
}

test "a bonus that's put right before the close doesn't cancel a write-off" with scenarios {
  with_write_off(() => {
    _ = apply("Oops", "bonus ann 2026-02 1000")
    _ = apply("Fix", "bonus ann 2026-02 0")
    expect close_and_pay_ann("2026-03") == "2400.00"
    expect payroll("verify").contains("\nann       7200.00    0.00       800.00         0.00 ")
  })
}

table Size | amount: Int {
  nothing  | 0
  small    | 250
  even     | 1000
  large    | 5000
}

type Mistake = bonus(Size) | salary(Size) | no_tax | levy

// Returns the mistake's line, and the line that takes it back.
fn Mistake.lines(self) -> (Text, Text) {
  match self {
    :bonus(size) => ("bonus ann 2026-02 {size.amount}", "bonus ann 2026-02 0")
    :salary(size) => ("salary ann 2026-02 {size.amount}", "salary ann 2026-02 3000")
    :no_tax => ("cancel deduction tax 2026-01", "deduction tax 2026-01 monthly 0:20%")
    :levy => ("deduction tax 2026-02 monthly 0:30%", "cancel deduction tax 2026-02")
  }
}

// What has happened since the close. Each leaves Ann in another place.
const lead_ups: List<Text> = [
  "rename ann Ann Ray",
  "write-off ann -300",
  "bonus ann 2026-01 250",
  "bonus ann 2026-01 5000",
  "salary ann 2026-01 1000",
  "salary ann 2026-01 1000\nrepayment ann 100\nwrite-off ann 200",
  "bonus ann 2026-01 500\nwrite-off ann -100",
]

type Mistakes = List<Mistake> where it.size <= 4

// Returns what March pays Ann, and how she then stands.
fn outcome(lead_up: Str, mistakes: [Mistake]) -> Text {
  var found = ""
  with_write_off(() => {
    _ = apply("Before", lead_up)
    for index, mistake in mistakes {
      (wrong, right) = mistake.lines()
      _ = apply("Oops {index}", wrong)
      _ = apply("Fix {index}", right)
    }

    found = close_and_pay_ann("2026-03") + "\n" + payroll("verify")
  })

  found
}

test "any correction that's taken back leaves pay and write-offs as if it had never been made" (
  mistakes: Mistakes,
) with scenarios {
  lead_up = each(lead_ups)
  expect outcome(lead_up, mistakes) == outcome(lead_up, [])
}
