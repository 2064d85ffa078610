// What the commands print.
import ./change_file
import ./history { History, Record }
import ./posting { Outcome }

fn describe(record: Record) -> Text {
  match record.entry {
    :open(month) => "opens the books from {month}"
    :apply(label, _) => "records \"{label}\""
    :close(month) => "closes {month}"
  }
}

pub fn outcome(posted: Outcome) -> Text {
  match posted {
    :committed(record) => "Entry {record.number} {describe(record)}.\n"
    :repeated(record) => "Nothing to do: entry {record.number} already {describe(record)}.\n"
  }
}

pub fn entries(history: History) -> Text {
  var text = ""
  for record in history.records {
    text.add("Entry {record.number} {describe(record)}.\n")
    if record.entry is :apply(_, changes) {
      for change in changes { text.add("  {change_file.format(change)}\n") }
    }
  }

  text
}
