import server/scenarios { run_command, start_command, write_file }
import ./bureau {
  apply, failure, payroll, pension_for_tax, raise, staff, with_closed_quarter, with_machine,
  with_staff,
}

test "changes are recorded from a file or standard input" with scenarios {
  with_machine(() => {
    expect payroll("init 2026-01") == "Entry 1 opens the books from 2026-01.\n"
    write_file("hire.txt", "employee ann Ann Lee\n")
    expect payroll("apply hire.txt --label Hire") == "Entry 2 records \"Hire\".\n"
    _ = apply("Pay", "salary ann 2026-01 3000")
    expect payroll("history") == """
      Entry 1 opens the books from 2026-01.
      Entry 2 records "Hire".
        employee ann Ann Lee
      Entry 3 records "Pay".
        salary ann 2026-01 3000.00

      """
  })
}

test "history shows which line started a deduction" with scenarios {
  with_staff(() => {
    _ = apply(
      "Dues",
      "new deduction union 2026-01 monthly 0:1%\ndeduction union 2026-07 yearly 0:2%",
    )
    expect payroll("history").ends_with("""
      Entry 3 records "Dues".
        new deduction union 2026-01 monthly 0.00:1%
        deduction union 2026-07 yearly 0.00:2%

      """)
  })
}

test "repeating the latest command does nothing" with scenarios {
  with_staff(() => {
    expect apply("Staff", staff) == "Nothing to do: entry 2 already records \"Staff\".\n"
  })
}

test "a command that's refused records nothing" with scenarios {
  with_staff(() => {
    before = payroll("history")
    expect failure(1, "init 2025-01") == "these books are open already, from 2026-01"
    expect failure(1, "apply - --label Raise", "salary ann 2026-03 1\nsalary anne 2026-03 1\n")
      == "there's no employee anne"
    expect failure(1, "apply - --label Raise", "salary ann March 1\n")
      == "line 1: a month is written like 2026-03"
    expect failure(3, "apply missing --label Raise") == "missing: no such file or folder"
    expect run_command("books init March").exit_code == 2
    expect payroll("history") == before
  })
}

test "closing a month issues its payslips" with scenarios {
  with_staff(() => {
    expect payroll("close 2026-01") == "Entry 3 closes 2026-01.\n"
    _ = payroll("close 2026-02")
    expect payroll("payslips 2026-02") == """
      Ann Lee (ann)      gross  pension     tax      net
      Pay for 2026-02  3000.00   150.00  200.00  2650.00
      PAID                                       2650.00
      Year to date     6000.00   300.00  200.00  5500.00

      Bob Ray (bob)      gross  pension      net
      Pay for 2026-02  2000.00   100.00  1900.00
      PAID                               1900.00
      Year to date     4000.00   200.00  3800.00

      """
    expect payroll("payslips 2026-02").ends_with(payroll("payslips 2026-02 bob"))
    expect failure(1, "payslips 2026-03") == "2026-03 isn't closed"
    expect failure(1, "payslips 2026-02 cy") == "cy has no payslip for 2026-02"
    expect failure(1, "close 2026-01") == "2026-01 is closed already"
  })
}

test "a backdated raise is paid on the next payslip, and on that one alone" with scenarios {
  with_closed_quarter(() => {
    issued = payroll("payslips 2026-02")
    expect apply("Raise", "salary ann 2026-02 5000")
      == "Entry 6 corrects 2026-02 to 2026-03 for \"Raise\".\n"
    _ = payroll("close 2026-04")

    // The raise brings the 40% band forward to March, and the pension's cap to April.
    expect payroll("payslips 2026-04 ann") == """
      Ann Lee (ann)                     gross  pension      tax       net
      Pay for 2026-04                 5000.00    50.00  2000.00   2950.00
      Adjustment for 2026-02: Raise   2000.00   100.00   400.00   1500.00
      Adjustment for 2026-03: Raise   2000.00   100.00   600.00   1300.00
      PAID                                                        5750.00
      Year to date                   18000.00   700.00  3800.00  13500.00

      """
    expect payroll("payslips 2026-02") == issued
    expect not payroll("payslips 2026-04 bob").contains("Adjustment")
    _ = payroll("close 2026-05")
    expect not payroll("payslips 2026-05").contains("Adjustment")
  })
}

test "overlapping corrections each have their own lines" with scenarios {
  with_closed_quarter(() => {
    _ = apply("Raise", "salary bob 2026-02 2500")
    _ = apply("Too soon", "cancel salary bob 2026-02\nsalary bob 2026-03 2400")
    _ = payroll("close 2026-04")
    expect payroll("payslips 2026-04 bob") == """
      Bob Ray (bob)                       gross  pension      tax      net
      Pay for 2026-04                   2400.00   120.00   480.00  1800.00
      Adjustment for 2026-02: Raise      500.00    25.00     0.00   475.00
      Adjustment for 2026-03: Raise      500.00    25.00   200.00   275.00
      Adjustment for 2026-02: Too soon  -500.00   -25.00     0.00  -475.00
      Adjustment for 2026-03: Too soon  -100.00    -5.00  -120.00    25.00
      PAID                                                         2100.00
      Year to date                      8800.00   440.00   760.00  7600.00

      """
  })
}

test "an overpayment is recovered over as many payslips as it takes" with scenarios {
  with_closed_quarter(() => {
    _ = apply("Unpaid leave", "salary bob 2026-02 0\nsalary bob 2026-04 2000")
    for month in ["04", "05"] { _ = payroll("close 2026-{month}") }
    expect payroll("payslips 2026-04 bob") == """
      Bob Ray (bob)                            gross  pension      tax       net
      Pay for 2026-04                        2000.00   100.00     0.00   1900.00
      Adjustment for 2026-02: Unpaid leave  -2000.00  -100.00     0.00  -1900.00
      Adjustment for 2026-03: Unpaid leave  -2000.00  -100.00  -200.00  -1700.00
      Overpayment carried forward                                        1700.00
      PAID                                                                  0.00
      Year to date                           4000.00   200.00     0.00   3800.00

      """
    expect payroll("payslips 2026-05 bob") == """
      Bob Ray (bob)                  gross  pension     tax       net
      Pay for 2026-05              2000.00   100.00  200.00   1700.00
      Overpayment brought forward                            -1700.00
      PAID                                                       0.00
      Year to date                 6000.00   300.00  200.00   5500.00

      """
  })
}

test "totals and what's outstanding show a correction before it's paid" with scenarios {
  with_closed_quarter(() => {
    expect payroll("outstanding") == "Nothing is outstanding.\n"
    _ = apply("Bonus", "bonus ann 2026-02 4000")

    // March's gross pay is the same, but the bonus moves some of it into the 40% band.
    expect payroll("outstanding") == """
      Ann Lee (ann)                    gross  pension     tax      net
      Adjustment for 2026-02: Bonus  4000.00   200.00  800.00  3000.00
      Adjustment for 2026-03: Bonus     0.00     0.00  200.00  -200.00
      OUTSTANDING                                              2800.00

      """
    expect payroll("totals 2026") == """
      To 2026-03, as of entry 6     gross  pension      tax       net
      Ann Lee (ann)              13000.00   650.00  1800.00  10550.00
      Bob Ray (bob)               6000.00   300.00   200.00   5500.00
      TOTAL                      19000.00   950.00  2000.00  16050.00

      """
    expect failure(1, "totals 2027") == "no month of 2027 is closed"
  })
}

test "a correction that leaves net pay the same still has its line" with scenarios {
  with_closed_quarter(() => {
    _ = apply("Swap", pension_for_tax)
    _ = payroll("close 2026-04")
    expect payroll("payslips 2026-04 bob") == """
      Bob Ray (bob)                   gross  pension     tax      net
      Pay for 2026-04               2000.00   147.50  305.00  1547.50
      Adjustment for 2026-03: Swap     0.00    47.50  -47.50     0.00
      PAID                                                    1547.50
      Year to date                  8000.00   495.00  457.50  7047.50

      """
  })
}

test "a dry run shows the lines that a correction would add, and records nothing" with scenarios {
  with_closed_quarter(() => {
    before = payroll("history")
    preview = payroll("apply - --label Raise --dry-run", raise)
    expect payroll("apply - --label Raise --dry-run", "salary ann 2026-04 1\n")
      == "No closed month's pay would change.\n"
    expect payroll("history") == before

    _ = apply("Raise", raise)
    expect preview.replace("WOULD ADD  ", "OUTSTANDING") == payroll("outstanding")
  })
}

test "a reader that goes away ends a report quietly" with scenarios {
  with_closed_quarter(() => {
    process = start_command("books payslips 2026-01")
    process.close_output()
    expect process.wait_for_exit(1m) == 141
  })
}

test "a new name is on later payslips only" with scenarios {
  with_closed_quarter(() => {
    _ = apply("Married", "rename ann Ann Ray")
    _ = payroll("close 2026-04")
    expect payroll("payslips 2026-03 ann").starts_with("Ann Lee (ann)")
    expect payroll("payslips 2026-04 ann").starts_with("Ann Ray (ann)")
  })
}

test "a label that has been refused three ways is still free for the right file" with scenarios {
  with_machine(() => {
    _ = payroll("init 2026-01")
    expect apply(
      "Staff",
      """
        new deduction tax 2026-01 monthly 1000:20%
        deduction tax 2026-07 monthly 1000:22%
        employee ann Ann Lee
        salary ann 2026-01 3000
        """,
    ) == "Entry 2 records \"Staff\".\n"
    _ = payroll("close 2026-01")

    (command, rate) = ("apply - --label Raise", "deduction tax 2026-02 monthly 1000:21%")
    expect failure(1, command, "{raise}{rate.replace("tax", "taxx")}\n")
      .contains("no deduction taxx")
    expect failure(1, "{command} --dry-run", "new {rate}\n").contains("already a deduction tax")
    expect failure(1, command, "{rate}\nsalary ann 2026-01 50").contains("cut short")

    corrected = "Entry 4 corrects 2026-01 for \"Raise\".\n"
    expect payroll(command, "{rate}\r\nsalary ann 2026-01 5000\r\n") == corrected
    expect payroll("discard") == "Nothing was dropped. {corrected}"
    expect payroll("outstanding").ends_with(" 1600.00\n")
  })
}

test "someone who has left is refunded a deduction that's canceled" with scenarios {
  with_closed_quarter(() => {
    _ = apply("Leaves", "salary bob 2026-04 0")
    _ = apply("No tax", "cancel deduction tax 2026-01")
    _ = payroll("close 2026-04")
    expect payroll("payslips 2026-04 bob") == """
      Bob Ray (bob)                     gross  pension      tax      net
      Pay for 2026-04                    0.00     0.00     0.00     0.00
      Adjustment for 2026-03: No tax     0.00     0.00  -200.00   200.00
      PAID                                                        200.00
      Year to date                    6000.00   300.00     0.00  5700.00

      """
    _ = payroll("close 2026-05")
    expect failure(1, "payslips 2026-05 bob") == "bob has no payslip for 2026-05"
  })
}
