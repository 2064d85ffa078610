// Stops someone's pay while a later salary is recorded for them, through the real commands.
import server/scenarios { run_command }
import ./bureau { apply, payroll, with_ann }

test "a leaver isn't paid a raise that was entered ahead of time" with scenarios {
  with_ann(() => {
    _ = apply("Raise", "salary ann 2026-06 3500")
    left = run_command("books apply - --label Left", input: "salary ann 2026-04 0\n")
    if left.exit_code == 1 {
      _ = apply("Left", "salary ann 2026-04 0\ncancel salary ann 2026-06")
    }

    for month in 2..=6 { _ = payroll("close 2026-0{month}") }
    expect payroll("payslips 2026-06") == ""
  })
}
