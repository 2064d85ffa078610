import ./admission { admit_to_history }
import ./samples { april, february, january, march }

fn changes(label: Str, text: Str) -> Entry { :apply(label, change_file.parse("{text}\n")) }

// Books that begin in February, and are closed to March.
fn closed_to_march() -> History {
  History(february)
    .followed_by(changes("Staff", "employee ann Ann"))
    .followed_by(:close(february))
    .followed_by(:close(march))
}

fn months_of(entry: Entry) -> List<YearMonth> {
  closed_to_march().followed_by(entry).latest().months
}

fn refusal(entry: Entry) -> Text {
  _ = months_of(entry) catch e { return e.message }
  "accepted"
}

test "a correction covers every closed month from its earliest change" {
  expect months_of(changes("Raise", "salary ann 2026-03 1\nbonus ann 2026-02 1"))
    == [february, march]
  expect months_of(changes("Raise", "salary ann 2026-03 1")) == [march]
  expect months_of(changes("Raise", "salary ann 2026-04 1")) == []
  expect months_of(changes("Married", "rename ann Ann Ray")) == []
  expect months_of(changes("Cash", "round 5")) == []
}

test "months are closed in order, and once" {
  expect months_of(:close(april)) == [april]
  expect refusal(:close(march)) == "2026-03 is closed already"
  expect refusal(:close(YearMonth { year: 2026, month: 5 }))
    == "2026-04 has to be closed before 2026-05"
}

test "nothing happens before the books begin" {
  expect refusal(each(Entry.close(january), changes("Raise", "salary ann 2026-01 1")))
    == "2026-01 is before the books begin, in 2026-02"
}

test "a label is one line, and is used once" {
  expect refusal(changes("Staff", "employee bob Bob")) == `entry 2 already has the label "Staff"`
  expect refusal(changes(each(" ", "a\nb"), "employee bob Bob"))
    == "a label has to be one line of text"
}

test "the calendar's last month can be closed" {
  last = YearMonth { year: 9999, month: 12 }
  expect History(last).followed_by(:close(last)).closed_months() == [last]
}

fn History.admit(self, entry: Entry) -> History { admit_to_history(self, entry) }

fn rule(name: Str) -> Text { "deduction {name} 2026-02 monthly 0:10%\n" }

fn new_rule(name: Str) -> Text { "new {rule(name)}" }

test "a deduction that's canceled can start again under another spelling" {
  after = closed_to_march()
    .admit(changes("Tax", new_rule("Tax")))
    .admit(changes("Respell", "cancel deduction Tax 2026-02\n" + new_rule("tax")))
  expect after.terms.deduction_names() == ["tax"]
  expect after.admit(changes("Again", rule("Tax"))) fails Refused { .. }
}

test "books that already have two spellings can be read, closed and put right" {
  books = closed_to_march().followed_by(changes("Both", rule("tax") + rule("Tax")))
  after = books
    .admit(:close(april))
    .admit(changes("Rate", rule("tax")))
    .admit(changes("Refund", "cancel deduction Tax 2026-02"))
  expect after.terms.deduction_names() == ["tax"]
}

test "a name stays when all of its rules have been canceled" {
  books = closed_to_march()
    .admit(changes("Tax", new_rule("tax")))
    .admit(changes("Refund", "cancel deduction tax 2026-02"))
  expect books.admit(changes("Again", new_rule("tax"))) fails Refused {
    message: "there's already a deduction tax",
  }

  expect books.admit(changes("Again", rule("tax"))).terms.deduction_names() == ["tax"]
}

type Name = tax | taxx | union
data Line { is_new: Bool, name: Name }
type File = List<Line> where 1 <= it.size <= 4

test "a file is accepted just if each deduction's first rule, and no other, says new" (
  files: List<File>,
) {
  var books = closed_to_march(), known = List<Name>()
  for number, file in files {
    var text = "", seen = copy known, complaints = List<Text>()
    for index, Line { is_new, name } in file {
      text.add(
        "{if is_new { "new " } else { "" }}deduction {name.name} 2026-0{index + 2} monthly 0:1%\n"
      )
      if is_new and seen.has(name) { complaints.push("there's already a deduction {name.name}") }
      if not is_new and not seen.has(name) { complaints.push("there's no deduction {name.name}:") }
      seen.push(name)
    }

    books = books.admit(changes("File {number}", text)) catch e {
      expect complaints.first() is some(first) and e.message.starts_with(first)
      continue
    }

    expect complaints.is_empty()
    known = seen
  }
}

type Slot = unset | zero | paid
type SalaryEdit = keep | cancel | zero | pay

fn salary_line(index: Int, amount: Int) -> Text { "salary ann 2026-0{index + 2} {amount}\n" }

// Ann's salary in each month from February to May. It's none until her first one begins.
fn salaries_in(books: History) -> List<Int?> {
  var found = List<Int?>(), salary: Int? = none
  for month in 2..=5 {
    if books.terms.employees["ann"].salaries.get(YearMonth { year: 2026, month }) is some(amount) {
      salary = amount.units
    }

    found.push(salary)
  }

  found
}

// Tries every file for these four months, on every way that they can stand in the books.
fn for_each_salary_file(check: fn(History, [SalaryEdit], Entry)) {
  for number in 0..81 {
    var recorded = "rename ann Ann\n"
    slots = List.filled_by(4, index => Slot.all[number / 3.pow(index) % 3])
    for index, slot in slots {
      if slot != :unset {
        recorded.add(salary_line(index, if slot == :paid { 3000 } else { 0 }))
      }
    }

    books = closed_to_march().followed_by(changes("Before", recorded))
    for choice in 0..256 {
      edits = List.filled_by(4, index => SalaryEdit.all[choice / 4.pow(index) % 4])
      var file = "rename ann Ann\n"
      for index, item in edits {
        match item {
          :keep => {}
          :cancel => if slots[index] != :unset { file.add("cancel salary ann 2026-0{index + 2}\n") }
          :zero => file.add(salary_line(index, 0))
          :pay => file.add(salary_line(index, 3000))
        }
      }

      check(books, edits, changes("File", file))
    }
  }
}

test "pay that a file stops is only restarted by a salary in that file" {
  for_each_salary_file((books, edits, entry) => {
    after = books.admit(entry) catch Refused(_) { return }
    was = salaries_in(books)
    var is_stopped = false
    for index, salary in salaries_in(after) {
      if salary == 0 and (was[index] else 0) > 0 { is_stopped = true }
      if is_stopped and salary != 0 {
        expect edits[index] == :pay
        is_stopped = false
      }
    }
  })
}
