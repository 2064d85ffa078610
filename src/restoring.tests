// Restores a write-off that a correction has reversed, through the real commands.
import server/scenarios
import ./bureau { apply, close_and_pay_ann, payroll, with_ann }

// February is closed, and Ann has 800.00 written off.
fn with_write_off(scene: fn()) {
  with_ann(() => {
    _ = apply("Cut", "salary ann 2026-01 2000\nsalary ann 2026-02 3000\nwrite-off ann 800")
    _ = payroll("close 2026-02")
    scene()
  })
}

test "a bonus that's put right before the close doesn't cancel a write-off" with scenarios {
  with_write_off(() => {
    _ = apply("Oops", "bonus ann 2026-02 1000")
    _ = apply("Fix", "bonus ann 2026-02 0")
    expect close_and_pay_ann("2026-03") == "2400.00"
    expect payroll("verify").contains("\nann       7200.00    0.00       800.00         0.00 ")
  })
}
