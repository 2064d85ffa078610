import ./samples { april, february, january, march }

fn changes(label: Str, text: Str) -> Entry { :apply(label, change_file.parse("{text}\n")) }

// Books that begin in February, and are closed to March.
fn closed_to_march() -> History {
  History(february)
    .followed_by(changes("Staff", "employee ann Ann"))
    .followed_by(:close(february))
    .followed_by(:close(march))
}

fn months_of(entry: Entry) -> List<YearMonth> {
  closed_to_march().followed_by(entry).latest().months
}

fn refusal(entry: Entry) -> Text {
  _ = months_of(entry) catch e { return e.message }
  "accepted"
}

test "a correction covers every closed month from its earliest change" {
  expect months_of(changes("Raise", "salary ann 2026-03 1\nbonus ann 2026-02 1"))
    == [february, march]
  expect months_of(changes("Raise", "salary ann 2026-03 1")) == [march]
  expect months_of(changes("Raise", "salary ann 2026-04 1")) == []
  expect months_of(changes("Married", "rename ann Ann Ray")) == []
  expect months_of(changes("Cash", "round 5")) == []
}

test "months are closed in order, and once" {
  expect months_of(:close(april)) == [april]
  expect refusal(:close(march)) == "2026-03 is closed already"
  expect refusal(:close(YearMonth { year: 2026, month: 5 }))
    == "2026-04 has to be closed before 2026-05"
}

test "nothing happens before the books begin" {
  expect refusal(each(Entry.close(january), changes("Raise", "salary ann 2026-01 1")))
    == "2026-01 is before the books begin, in 2026-02"
}

test "a label is one line, and is used once" {
  expect refusal(changes("Staff", "employee bob Bob")) == `entry 2 already has the label "Staff"`
  expect refusal(changes(each(" ", "a\nb"), "employee bob Bob"))
    == "a label has to be one line of text"
}

test "the calendar's last month can be closed" {
  last = YearMonth { year: 9999, month: 12 }
  expect History(last).followed_by(:close(last)).closed_months() == [last]
}

fn rule(name: Str) -> Text { "deduction {name} 2026-02 monthly 0:10%\n" }

fn new_rule(name: Str) -> Text { "new {rule(name)}" }

test "a deduction that's canceled can start again under another spelling" {
  after = closed_to_march()
    .admit(changes("Tax", new_rule("Tax")))
    .admit(changes("Respell", "cancel deduction Tax 2026-02\n" + new_rule("tax")))
  expect after.terms.deduction_names() == ["tax"]
  expect after.admit(changes("Again", rule("Tax"))) fails Refused { .. }
}

test "books that already have two spellings can be read, closed and put right" {
  books = closed_to_march().followed_by(changes("Both", rule("tax") + rule("Tax")))
  after = books
    .admit(:close(april))
    .admit(changes("Rate", rule("tax")))
    .admit(changes("Refund", "cancel deduction Tax 2026-02"))
  expect after.terms.deduction_names() == ["tax"]
}

test "a name stays when all of its rules have been canceled" {
  books = closed_to_march()
    .admit(changes("Tax", new_rule("tax")))
    .admit(changes("Refund", "cancel deduction tax 2026-02"))
  expect books.admit(changes("Again", new_rule("tax"))) fails Refused {
    message: "there's already a deduction tax",
  }

  expect books.admit(changes("Again", rule("tax"))).terms.deduction_names() == ["tax"]
}

type Name = tax | taxx | union
data Line { is_new: Bool, name: Name }
type File = List<Line> where 1 <= it.size <= 4

test "a file is accepted just if each deduction's first rule, and no other, says new" (
  files: List<File>,
) {
  var books = closed_to_march(), known = List<Name>()
  for number, file in files {
    var text = "", seen = copy known, complaints = List<Text>()
    for index, Line { is_new, name } in file {
      text.add(
        "{if is_new { "new " } else { "" }}deduction {name.name} 2026-0{index + 2} monthly 0:1%\n"
      )
      if is_new and seen.has(name) { complaints.push("there's already a deduction {name.name}") }
      if not is_new and not seen.has(name) { complaints.push("there's no deduction {name.name}:") }
      seen.push(name)
    }

    books = books.admit(changes("File {number}", text)) catch e {
      expect complaints.first() is some(first) and e.message.starts_with(first)
      continue
    }

    expect complaints.is_empty()
    known = seen
  }
}
