// A backdated change becomes adjustment lines on the next payslip.
import time { YearMonth }
import server/scenarios
import ./bureau {
  apply, failure, payroll, pension_for_tax, refusal, with_books, with_closed_quarter,
}
import ./by_hand { parts_of }

test "a backdated raise is paid on the next payslip, and on that one alone" with scenarios {
  with_closed_quarter(() => {
    issued = payroll("payslips 2026-02")
    expect apply("Raise", "salary ann 2026-02 5000")
      == "Entry 6 corrects 2026-02 to 2026-03 for \"Raise\".\n"
    _ = payroll("close 2026-04")

    // The raise brings the 40% band forward to March, and the pension's cap to April.
    expect payroll("payslips 2026-04 ann") == """
      Ann Lee (ann)                     gross  pension      tax       net
      Pay for 2026-04                 5000.00    50.00  2000.00   2950.00
      Adjustment for 2026-02: Raise   2000.00   100.00   400.00   1500.00
      Adjustment for 2026-03: Raise   2000.00   100.00   600.00   1300.00
      PAID                                                        5750.00
      Year to date                   18000.00   700.00  3800.00  13500.00

      """
    expect payroll("payslips 2026-02") == issued
    expect not payroll("payslips 2026-04 bob").contains("Adjustment")
    _ = payroll("close 2026-05")
    expect not payroll("payslips 2026-05").contains("Adjustment")
  })
}

test "overlapping corrections each have their own lines" with scenarios {
  with_closed_quarter(() => {
    _ = apply("Raise", "salary bob 2026-02 2500")
    _ = apply("Too soon", "cancel salary bob 2026-02\nsalary bob 2026-03 2400")
    _ = payroll("close 2026-04")
    expect payroll("payslips 2026-04 bob") == """
      Bob Ray (bob)                       gross  pension      tax      net
      Pay for 2026-04                   2400.00   120.00   480.00  1800.00
      Adjustment for 2026-02: Raise      500.00    25.00     0.00   475.00
      Adjustment for 2026-03: Raise      500.00    25.00   200.00   275.00
      Adjustment for 2026-02: Too soon  -500.00   -25.00     0.00  -475.00
      Adjustment for 2026-03: Too soon  -100.00    -5.00  -120.00    25.00
      PAID                                                         2100.00
      Year to date                      8800.00   440.00   760.00  7600.00

      """
  })
}

test "a correction that leaves net pay the same still has its line" with scenarios {
  with_closed_quarter(() => {
    _ = apply("Swap", pension_for_tax)
    _ = payroll("close 2026-04")
    expect payroll("payslips 2026-04 bob") == """
      Bob Ray (bob)                   gross  pension     tax      net
      Pay for 2026-04               2000.00   147.50  305.00  1547.50
      Adjustment for 2026-03: Swap     0.00    47.50  -47.50     0.00
      PAID                                                    1547.50
      Year to date                  8000.00   495.00  457.50  7047.50

      """
  })
}

test "someone who has left is refunded a deduction that's canceled" with scenarios {
  with_closed_quarter(() => {
    _ = apply("Leaves", "salary bob 2026-04 0")
    _ = apply("No tax", "cancel deduction tax 2026-01")
    _ = payroll("close 2026-04")
    expect payroll("payslips 2026-04 bob") == """
      Bob Ray (bob)                     gross  pension      tax      net
      Pay for 2026-04                    0.00     0.00     0.00     0.00
      Adjustment for 2026-03: No tax     0.00     0.00  -200.00   200.00
      PAID                                                        200.00
      Year to date                    6000.00   300.00     0.00  5700.00

      """
    _ = payroll("close 2026-05")
    expect failure(1, "payslips 2026-05 bob") == "bob has no payslip for 2026-05"
  })
}

const november = YearMonth { year: 2026, month: 11 }

// Bob will be on unpaid leave from March until May.
const staff_from_november = """
  new deduction tax 2026-11 yearly 5000:20%
  new deduction pension 2026-11 monthly 0:5% cap 320
  employee ann Ann Lee
  salary ann 2026-11 3000
  employee bob Bob Roy
  salary bob 2026-11 2000
  salary bob 2027-03 0
  salary bob 2027-05 2000
  salary bob 2027-09 2500
  """

test "a raise that crosses the year's end meets each year's own bands and cap" with scenarios {
  with_books(november, staff_from_november, months_closed: 3, () => {
    changes = "# Agreed in December\nsalary ann 2026-12 4000\nrename ann Ann Ray"
    expect payroll("apply - --label Raise --dry-run", "{changes}\n") == """
      Ann Ray (ann)                    gross  pension     tax      net
      Adjustment for 2026-12: Raise  1000.00    20.00  200.00   780.00
      Adjustment for 2027-01: Raise  1000.00    50.00    0.00   950.00
      WOULD ADD                                                1730.00

      """
    expect apply("Raise", changes) == "Entry 6 corrects 2026-12 to 2027-01 for \"Raise\".\n"
    expect apply("Raise", changes)
      == "Nothing to do: entry 6 already corrects 2026-12 to 2027-01 for \"Raise\".\n"
    expect payroll("totals 2026") == """
      To 2026-12, as of entry 6     gross  pension     tax       net
      Ann Ray (ann)               7000.00   320.00  400.00   6280.00
      Bob Roy (bob)               4000.00   200.00    0.00   3800.00
      TOTAL                      11000.00   520.00  400.00  10080.00

      """
    expect payroll("close 2027-02") == "Entry 7 closes 2027-02.\n"
    expect payroll("payslips 2027-02 ann") == """
      Ann Ray (ann)                    gross  pension     tax      net
      Pay for 2027-02                4000.00   120.00  600.00  3280.00
      Adjustment for 2026-12: Raise  1000.00    20.00  200.00   780.00
      Adjustment for 2027-01: Raise  1000.00    50.00    0.00   950.00
      PAID                                                     5010.00
      Year to date                   8000.00   320.00  600.00  7080.00

      """
    expect refusal("cancel salary bob 2027-05").contains("2027-09")
    expect payroll("history") == """
      Entry 1 opens the books from 2026-11.
      Entry 2 records "Staff".
        new deduction tax 2026-11 yearly 5000.00:20%
        new deduction pension 2026-11 monthly 0.00:5% cap 320.00
        employee ann Ann Lee
        salary ann 2026-11 3000.00
        employee bob Bob Roy
        salary bob 2026-11 2000.00
        salary bob 2027-03 0.00
        salary bob 2027-05 2000.00
        salary bob 2027-09 2500.00
      Entry 3 closes 2026-11.
      Entry 4 closes 2026-12.
      Entry 5 closes 2027-01.
      Entry 6 corrects 2026-12 to 2027-01 for "Raise".
        salary ann 2026-12 4000.00
        rename ann Ann Ray
      Entry 7 closes 2027-02.

      """
  })
}

// These are from books that an earlier version wrote, and each covers all of its file's bytes.
const checksums: List<(Text, Text)> = [
  ("000001/entry.jsonl", "678ab907f457cf96eaaf047240e8bf5e3da6d5b155050e69848541a598ca0e2d"),
  ("000002/entry.jsonl", "da48187ba33612183cea5df074bc2131e29dc7d9691db54a872ecfcd37c5e190"),
  ("000003/2026-11.jsonl", "302de2aee73e8eafa0fec17271dadbdd81e65d8f465750ec424429e1b7b1a813"),
  ("000003/entry.jsonl", "1430e266e6621975b6f1db0d4e465731a19dea2218ec70f130205fdfccabc73e"),
  ("000003/payslips.jsonl", "f814b07ab28c9741239b2bf87a1ba02e28dcfed3514b048bc73cc0a9af5dc98d"),
  ("000004/2026-12.jsonl", "f4418b691d3aa9dcadc78b73f9ca7ec472fb714238f171da6fe48d8d6f92eadf"),
  ("000004/entry.jsonl", "773eb94a1025939a9e4e7a0dd79b8b58189317be89130cd879afb3a2241e505d"),
  ("000004/payslips.jsonl", "79b809b45c7686b63706e342d454d5e4b5d8e4a26c5b941a57c60ce4720a1785"),
  ("000005/2027-01.jsonl", "d628124a998574eb68748e5fcc6058ca687ef5d92efb12eb47b01038861930b0"),
  ("000005/entry.jsonl", "932e7f5f346fbb63c11effa2d428b36bc9df672f1d82f356072072802003bb3f"),
  ("000005/payslips.jsonl", "1e593bc08f22cb3535333d43e8643d12012536c73980ef6eb3f05bc307538e02"),
]

test "the same entries are still written as the same bytes" with scenarios {
  with_books(november, staff_from_november, months_closed: 3, () => {
    for (path, checksum) in checksums { expect parts_of(path).checksum == checksum }
    _ = payroll("verify")
  })
}
