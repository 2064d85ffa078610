// The command line: its input, its exit codes, and repeating a command.
import server/scenarios { run_command, start_command, write_file }
import ./bureau {
  apply, failure, payroll, raise, staff, with_closed_quarter, with_machine, with_staff,
}

test "changes are recorded from a file or standard input" with scenarios {
  with_machine(() => {
    expect payroll("init 2026-01") == "Entry 1 opens the books from 2026-01.\n"
    write_file("hire.txt", "employee ann Ann Lee\n")
    expect payroll("apply hire.txt --label Hire") == "Entry 2 records \"Hire\".\n"
    _ = apply("Pay", "salary ann 2026-01 3000")
    expect payroll("history") == """
      Entry 1 opens the books from 2026-01.
      Entry 2 records "Hire".
        employee ann Ann Lee
      Entry 3 records "Pay".
        salary ann 2026-01 3000.00

      """
  })
}

test "repeating the latest command does nothing" with scenarios {
  with_staff(() => {
    expect apply("Staff", staff) == "Nothing to do: entry 2 already records \"Staff\".\n"
  })
}

test "a command that's refused records nothing" with scenarios {
  with_staff(() => {
    before = payroll("history")
    expect failure(1, "init 2025-01") == "these books are open already, from 2026-01"
    expect failure(1, "apply - --label Raise", "salary ann 2026-03 1\nsalary anne 2026-03 1\n")
      == "there's no employee anne"
    expect failure(1, "apply - --label Raise", "salary ann March 1\n")
      == "line 1: a month is written like 2026-03"
    expect failure(3, "apply missing --label Raise") == "missing: no such file or folder"
    expect run_command("books init March").exit_code == 2
    expect payroll("history") == before
  })
}

test "a reader that goes away ends a report quietly" with scenarios {
  with_closed_quarter(() => {
    process = start_command("books payslips 2026-01")
    process.close_output()
    expect process.wait_for_exit(1m) == 141
  })
}

test "a label that has been refused three ways is still free for the right file" with scenarios {
  with_machine(() => {
    _ = payroll("init 2026-01")
    expect apply(
      "Staff",
      """
        new deduction tax 2026-01 monthly 1000:20%
        deduction tax 2026-07 monthly 1000:22%
        employee ann Ann Lee
        salary ann 2026-01 3000
        """,
    ) == "Entry 2 records \"Staff\".\n"
    _ = payroll("close 2026-01")

    (command, rate) = ("apply - --label Raise", "deduction tax 2026-02 monthly 1000:21%")
    expect failure(1, command, "{raise}{rate.replace("tax", "taxx")}\n")
      .contains("no deduction taxx")
    expect failure(1, "{command} --dry-run", "new {rate}\n").contains("already a deduction tax")
    expect failure(1, command, "{rate}\nsalary ann 2026-01 50").contains("cut short")

    corrected = "Entry 4 corrects 2026-01 for \"Raise\".\n"
    expect payroll(command, "{rate}\r\nsalary ann 2026-01 5000\r\n") == corrected
    expect payroll("discard") == "Nothing was dropped. {corrected}"
    expect payroll("outstanding").ends_with(" 1600.00\n")
  })
}
