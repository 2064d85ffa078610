// Adds an entry to the books: stages its files, and then commits them together.
import json
import time { YearMonth }
import ./books { Books, entry_file, month_file, payslips_file }
import ./history { Entry, History, Record }
import ./payslips
import ./revisions { Revision }
import ./sheets { Sheet }
import ./store { Place, Writer }

// A run can be killed just after its commit, so repeating the latest entry succeeds, and does
// nothing.
pub type Outcome = committed(Record) | repeated(Record)

pub fn open_books(writer: Writer, first_month: YearMonth) -> Outcome {
  entry = Entry.open(first_month)
  if writer.store.entry_count() > 0 { return post(writer, entry) }

  writer.begin()
  writer.stage(books.entry_place(""), json.encode(entry))
  writer.commit(1, [entry_file])
  :committed(Record { number: 1, entry, months: [] })
}

pub fn post(writer: Writer, entry: Entry) -> Outcome {
  before = books.load(writer.store)
  if before.history.latest().entry == entry { return :repeated(before.history.latest()) }
  after = before.history.followed_by(entry)
  record = after.latest()

  place = before.next_entry_place()
  body = json.encode(entry)
  writer.begin()
  writer.stage(place, body)

  draft = Draft { writer, before, after, checksum: place.checksum(body) }
  match entry {
    :open(_) => {}
    :apply(_, _) => draft.stage_correction(record.months)
    :close(month) => draft.stage_close(month)
  }

  writer.commit(record.number, file_names(record))
  :committed(record)
}

fn file_names(record: Record) -> List<Text> {
  var names = record.months.map(month => month_file(month))
  names.push(entry_file)
  if record.entry is :close(_) { names.push(payslips_file) }
  names
}

// An entry that's being staged: the books without it, the history with it, and its checksum.
type Draft { writer: read Writer, before: read Books, after: read History, checksum: Text }

fn Draft.place(self, name: Str) -> Place { Place { parent: @checksum, name } }

fn Draft.sheet_before(self, month: YearMonth) -> Sheet {
  @before.sheet(month.plus_months(-1) else return Sheet {})
}

fn Draft.stage_close(self, month: YearMonth) {
  sheet = sheets.calculate(@after.terms, month, @sheet_before(month))
  run = payslips.issue(@after.terms, sheet, @before.outstanding())
  @writer.stage(@place(month_file(month)), json.encode(Revision { lines: sheet.lines }))
  @writer.stage(@place(payslips_file), json.encode(run))
}

// Each month starts from the running totals of the revised month before it.
fn Draft.stage_correction(self, months: [YearMonth]) {
  var previous = @sheet_before(months.first() else return)
  for month in months {
    now = sheets.calculate(@after.terms, month, previous)
    revision = revisions.between(@before.sheet(month), now)
    @writer.stage(@place(month_file(month)), json.encode(revision))
    previous = now
  }
}
