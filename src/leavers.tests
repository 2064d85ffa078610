// Stops someone's pay while a later salary is recorded for them.
import server/scenarios { run_command }
import ./admission { admit_to_history }
import ./bureau { apply, close_and_pay_ann, payroll, refusal, with_ann }
import ./by_hand { stage_unchecked }
import ./history { Entry, History }
import ./samples { closed_to_march, entry_of }

test "a leaver isn't paid a raise that was entered ahead of time" with scenarios {
  with_ann(() => {
    _ = apply("Raise", "salary ann 2026-06 3500")
    left = run_command("books apply - --label Left", input: "salary ann 2026-04 0\n")
    if left.exit_code == 1 {
      _ = apply("Left", "salary ann 2026-04 0\ncancel salary ann 2026-06")
    }

    for month in 2..=6 { _ = payroll("close 2026-0{month}") }
    expect payroll("payslips 2026-06") == ""
  })
}

fn restart_in(month: Str) -> Text {
  "the salary of ann from 2026-{month} would restart their pay: cancel it or repeat it"
}

// Ann has raises in June and September.
fn with_raises(scene: fn()) {
  with_ann(() => {
    _ = apply("Raises", "salary ann 2026-09 4000\nsalary ann 2026-06 3500")
    scene()
  })
}

test "a 0 is refused unless its file sets the first later salary above 0" with scenarios {
  with_raises(() => {
    (other, month) = each(
      ("# Nothing else", "06"),
      ("salary ann 2026-09 4000", "06"),
      ("salary ann 2026-05 0", "06"),
      ("bonus ann 2026-06 3500", "06"),
      ("employee bob Bob Ray\nsalary bob 2026-06 3500", "06"),
      ("cancel salary ann 2026-06", "09"),
      ("salary ann 2026-06 0", "09"),
      ("salary ann 2026-06 3500\nsalary ann 2026-07 0", "09"),
    )
    (before, after) = each(("{other}\n", ""), ("", "\n{other}"))
    expect refusal("{before}salary ann 2026-04 0{after}") == restart_in(month)
  })
}

test "a file says whether a 0 is leaving or unpaid leave" with scenarios {
  with_raises(() => {
    (other, paid) = each(
      ("cancel salary ann 2026-06\ncancel salary ann 2026-09", "0.00"),
      ("salary ann 2026-06 0\nsalary ann 2026-09 0", "0.00"),
      ("salary ann 2026-06 3500", "2800.00"),
      ("salary ann 2026-06 1000", "800.00"),
      ("salary ann 2026-05 3000", "2800.00"),
    )
    (before, after) = each(("{other}\n", ""), ("", "\n{other}"))
    _ = apply("Stop", "{before}salary ann 2026-04 0{after}")
    for month in 2..=6 { _ = payroll("close 2026-0{month}") }
    june = payroll("payslips 2026-06")
    expect if paid == "0.00" { june == "" } else { june.contains(" {paid}\nYear to date") }
  })
}

test "a salary that's entered after the 0 is accepted, until the 0 is set again" with scenarios {
  with_ann(() => {
    _ = apply("Leave", "salary ann 2026-02 0")
    _ = apply("Back", "salary ann 2026-03 3500")
    expect refusal("salary ann 2026-02 0") == restart_in("03")
    _ = payroll("close 2026-02")
    expect close_and_pay_ann("2026-03") == "2800.00"
  })
}

test "canceling a return from leave doesn't leave a later raise to restart pay" with scenarios {
  with_raises(() => {
    _ = apply("Leave", "salary ann 2026-04 0\nsalary ann 2026-06 3500")
    expect refusal("cancel salary ann 2026-06") == restart_in("09")
    _ = apply(
      "Not back",
      "cancel salary ann 2026-06\n{each("cancel salary ann 2026-09", "salary ann 2026-09 4000")}",
    )
  })
}

test "a salary can be canceled if that leaves no 0 in its place" with scenarios {
  with_raises(() => {
    month = each("01", "06", "09")
    expect apply("Withdrawn", "cancel salary ann 2026-{month}").starts_with("Entry 5")
  })
}

test "older books with such a 0 finish their entry, verify and take more" with scenarios {
  with_raises(() => {
    stage_unchecked("Left", "salary ann 2026-04 0")
    expect payroll(each("resume", "apply - --label Left"), "salary ann 2026-04 0\n")
      == "Entry 5 records \"Left\".\n"
    _ = apply("Back pay", "salary ann 2026-01 3100")
    expect close_and_pay_ann("2026-02") == "2560.00"
    _ = payroll("verify")
  })
}

type Slot = unset | zero | paid
type SalaryEdit = keep | cancel | zero | pay

fn salary_line(index: Int, amount: Int) -> Text { "salary ann 2026-0{index + 2} {amount}\n" }

// Ann's salary in each month from February to May. It's none until her first one begins.
fn salaries_in(books: History) -> List<Int?> {
  var found = List<Int?>(), salary: Int? = none
  for month in 2..=5 {
    if books.terms.employees["ann"].salaries.get(YearMonth { year: 2026, month }) is some(amount) {
      salary = amount.units
    }

    found.push(salary)
  }

  found
}

// Tries every file for these four months, on every way that they can stand in the books.
fn for_each_salary_file(check: fn(History, [SalaryEdit], Entry)) {
  for number in 0..81 {
    var recorded = "rename ann Ann\n"
    slots = List.filled_by(4, index => Slot.all[number / 3.pow(index) % 3])
    for index, slot in slots {
      if slot != :unset {
        recorded.add(salary_line(index, if slot == :paid { 3000 } else { 0 }))
      }
    }

    books = closed_to_march().followed_by(entry_of("Before", recorded))
    for choice in 0..256 {
      edits = List.filled_by(4, index => SalaryEdit.all[choice / 4.pow(index) % 4])
      var file = "rename ann Ann\n"
      for index, item in edits {
        match item {
          :keep => {}
          :cancel => if slots[index] != :unset { file.add("cancel salary ann 2026-0{index + 2}\n") }
          :zero => file.add(salary_line(index, 0))
          :pay => file.add(salary_line(index, 3000))
        }
      }

      check(books, edits, entry_of("File", file))
    }
  }
}

test "pay that a file stops is only restarted by a salary in that file" {
  for_each_salary_file((books, edits, entry) => {
    after = admit_to_history(books, entry) catch Refused(_) { return }
    was = salaries_in(books)
    var is_stopped = false
    for index, salary in salaries_in(after) {
      if salary == 0 and (was[index] else 0) > 0 { is_stopped = true }
      if is_stopped and salary != 0 {
        expect edits[index] == :pay
        is_stopped = false
      }
    }
  })
}
