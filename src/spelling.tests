import server/scenarios { run_command }
import ./bureau { payroll, with_ann }

test "an ID that's pasted with a zero-width space doesn't pay someone twice" with scenarios {
  with_ann(() => {
    file = "employee ann\u{200b} Ann Lee\nsalary ann\u{200b} 2026-01 3000\n"
    _ = run_command("books apply - --label Twice", input: file)
    _ = payroll("close 2026-02")
    expect payroll("payslips 2026-02").count("PAID") == 1
  })
}
