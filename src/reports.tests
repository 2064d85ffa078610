// What `history`, `payslips`, `outstanding`, `totals` and a dry run print.
import server/scenarios
import ./bureau { apply, failure, payroll, raise, with_closed_quarter, with_staff }

test "history shows which line started a deduction" with scenarios {
  with_staff(() => {
    _ = apply(
      "Dues",
      "new deduction union 2026-01 monthly 0:1%\ndeduction union 2026-07 yearly 0:2%",
    )
    expect payroll("history").ends_with("""
      Entry 3 records "Dues".
        new deduction union 2026-01 monthly 0.00:1%
        deduction union 2026-07 yearly 0.00:2%

      """)
  })
}

test "closing a month issues its payslips" with scenarios {
  with_staff(() => {
    expect payroll("close 2026-01") == "Entry 3 closes 2026-01.\n"
    _ = payroll("close 2026-02")
    expect payroll("payslips 2026-02") == """
      Ann Lee (ann)      gross  pension     tax      net
      Pay for 2026-02  3000.00   150.00  200.00  2650.00
      PAID                                       2650.00
      Year to date     6000.00   300.00  200.00  5500.00

      Bob Ray (bob)      gross  pension      net
      Pay for 2026-02  2000.00   100.00  1900.00
      PAID                               1900.00
      Year to date     4000.00   200.00  3800.00

      """
    expect payroll("payslips 2026-02").ends_with(payroll("payslips 2026-02 bob"))
    expect failure(1, "payslips 2026-03") == "2026-03 isn't closed"
    expect failure(1, "payslips 2026-02 cy") == "cy has no payslip for 2026-02"
    expect failure(1, "close 2026-01") == "2026-01 is closed already"
  })
}

test "a new name is on later payslips only" with scenarios {
  with_closed_quarter(() => {
    _ = apply("Married", "rename ann Ann Ray")
    _ = payroll("close 2026-04")
    expect payroll("payslips 2026-03 ann").starts_with("Ann Lee (ann)")
    expect payroll("payslips 2026-04 ann").starts_with("Ann Ray (ann)")
  })
}

test "totals and what's outstanding show a correction before it's paid" with scenarios {
  with_closed_quarter(() => {
    expect payroll("outstanding") == "Nothing is outstanding.\n"
    _ = apply("Bonus", "bonus ann 2026-02 4000")

    // March's gross pay is the same, but the bonus moves some of it into the 40% band.
    expect payroll("outstanding") == """
      Ann Lee (ann)                    gross  pension     tax      net
      Adjustment for 2026-02: Bonus  4000.00   200.00  800.00  3000.00
      Adjustment for 2026-03: Bonus     0.00     0.00  200.00  -200.00
      OUTSTANDING                                              2800.00

      """
    expect payroll("totals 2026") == """
      To 2026-03, as of entry 6     gross  pension      tax       net
      Ann Lee (ann)              13000.00   650.00  1800.00  10550.00
      Bob Ray (bob)               6000.00   300.00   200.00   5500.00
      TOTAL                      19000.00   950.00  2000.00  16050.00

      """
    expect failure(1, "totals 2027") == "no month of 2027 is closed"
  })
}

test "a dry run shows the lines that a correction would add, and records nothing" with scenarios {
  with_closed_quarter(() => {
    before = payroll("history")
    preview = payroll("apply - --label Raise --dry-run", raise)
    expect payroll("apply - --label Raise --dry-run", "salary ann 2026-04 1\n")
      == "No closed month's pay would change.\n"
    expect payroll("history") == before

    _ = apply("Raise", raise)
    expect preview.replace("WOULD ADD  ", "OUTSTANDING") == payroll("outstanding")
  })
}
