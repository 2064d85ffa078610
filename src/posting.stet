// Adds an entry to the books: stages its files, and then commits them together.
import json
import time { YearMonth }
import ./books { entry_file }
import ./history { Entry, Record }
import ./store { Writer }

// A run can be killed just after its commit, so repeating the latest entry succeeds, and does
// nothing.
pub type Outcome = committed(Record) | repeated(Record)

pub fn open_books(writer: Writer, first_month: YearMonth) -> Outcome {
  entry = Entry.open(first_month)
  if writer.store.entry_count() > 0 { return post(writer, entry) }

  writer.begin()
  writer.stage(books.entry_place(""), json.encode(entry))
  writer.commit(1, [entry_file])
  :committed(Record { number: 1, entry, months: [] })
}

pub fn post(writer: Writer, entry: Entry) -> Outcome {
  before = books.load(writer.store)
  if before.history.latest().entry == entry { return :repeated(before.history.latest()) }
  after = before.history.followed_by(entry)
  record = after.latest()

  writer.begin()
  writer.stage(before.next_entry_place(), json.encode(entry))
  writer.commit(record.number, [entry_file])
  :committed(record)
}
