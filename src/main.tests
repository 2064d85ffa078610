import server/scenarios { read_file, run_command, write_file }
import ./bureau { apply, failure, payroll, staff }

fn with_machine(scene: fn()) { scenarios.run(main, autostart: false, scene) }

fn with_staff(scene: fn()) {
  with_machine(() => {
    _ = payroll("init 2026-01")
    _ = apply("Staff", staff)
    scene()
  })
}

test "changes are recorded from a file or standard input" with scenarios {
  with_machine(() => {
    expect payroll("init 2026-01") == "Entry 1 opens the books from 2026-01.\n"
    write_file("hire.txt", "employee ann Ann Lee\n")
    expect payroll("apply hire.txt --label Hire") == "Entry 2 records \"Hire\".\n"
    _ = apply("Pay", "salary ann 2026-01 3000")
    expect payroll("history") == """
      Entry 1 opens the books from 2026-01.
      Entry 2 records "Hire".
        employee ann Ann Lee
      Entry 3 records "Pay".
        salary ann 2026-01 3000.00

      """
  })
}

test "repeating the latest command does nothing" with scenarios {
  with_staff(() => {
    expect apply("Staff", staff) == "Nothing to do: entry 2 already records \"Staff\".\n"
  })
}

test "a command that's refused records nothing" with scenarios {
  with_staff(() => {
    before = payroll("history")
    expect failure(1, "init 2025-01") == "these books are open already, from 2026-01"
    expect failure(1, "apply - --label Raise", "salary ann 2026-03 1\nsalary anne 2026-03 1")
      == "there's no employee anne"
    expect failure(1, "apply - --label Raise", "salary ann March 1")
      == "line 1: a month is written like 2026-03"
    expect failure(3, "apply missing --label Raise") == "missing: no such file or folder"
    expect run_command("books init March").exit_code == 2
    expect payroll("history") == before
  })
}

test "an entry that has been edited is noticed" with scenarios {
  with_staff(() => {
    path = "books/000002/entry.jsonl"
    write_file(path, (read_file(path) else "").replace("3000", "9000"))
    expect failure(4, "history")
      == "the books are damaged: 000002/entry.jsonl doesn't match its checksum"
  })
}

test "closing a month issues its payslips" with scenarios {
  with_staff(() => {
    expect payroll("close 2026-01") == "Entry 3 closes 2026-01.\n"
    _ = payroll("close 2026-02")
    expect payroll("payslips 2026-02") == """
      Ann Lee (ann)      gross  pension     tax      net
      Pay for 2026-02  3000.00   150.00  200.00  2650.00
      PAID                                       2650.00
      Year to date     6000.00   300.00  200.00  5500.00

      Bob Ray (bob)      gross  pension      net
      Pay for 2026-02  2000.00   100.00  1900.00
      PAID                               1900.00
      Year to date     4000.00   200.00  3800.00

      """
    expect payroll("payslips 2026-02").ends_with(payroll("payslips 2026-02 bob"))
    expect failure(1, "payslips 2026-03") == "2026-03 isn't closed"
    expect failure(1, "payslips 2026-02 cy") == "cy has no payslip for 2026-02"
    expect failure(1, "close 2026-01") == "2026-01 is closed already"
  })
}
