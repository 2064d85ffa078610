// Reads the books as they stood at one moment, whatever is committed afterward.
import json { Json }
import time { YearMonth }
import ./failures { Damaged, Refused }
import ./history { Entry, History, Record }
import ./payslips { Outstanding, PayRun }
import ./revisions { Revision }
import ./sheets { Sheet }
import ./store { Place, Store, no_books }

pub const entry_file = "entry.jsonl"
pub const payslips_file = "payslips.jsonl"

pub fn month_file(month: YearMonth) -> Text { "{month}.jsonl" }

// `checksums` has one for each entry, and the entry's other files are sealed with it.
pub type Books { store: read Store, pub readonly history: History, checksums: List<Text> }

pub fn decode<T: Json + Owned>(body: [u8], place: Place) -> T {
  json.decode_saved<T>(body) catch e { fail Damaged { message: "{place.name} can't be read: {e}" } }
}

// Each entry is sealed with the checksum of the one before it.
pub fn entry_place(previous_checksum: Str) -> Place {
  Place { parent: previous_checksum, name: entry_file }
}

fn read_entry(store: Store, number: Int, edit checksums: List<Text>) -> Entry {
  place = entry_place(checksums.last() else "")
  body = store.read(number, place)
  checksums.push(place.checksum(body))
  decode<Entry>(body, place)
}

pub fn load(store: Store) -> Books {
  count = store.entry_count()
  if count == 0 { fail no_books() }

  var checksums = List<Text>()
  :open(first_month) = read_entry(store, 1, edit checksums)
    else fail Damaged { message: "entry 1 doesn't open the books" }

  var history = History(first_month)
  for number in 2..=count {
    entry = read_entry(store, number, edit checksums)
    history = history.followed_by(entry) catch e {
      fail Damaged { message: "entry {number} can't be replayed: {e.message}" }
    }
  }

  Books { store, history, checksums }
}

pub fn Books.next_entry_place(self) -> Place { entry_place(@checksums[@checksums.size - 1]) }

fn Books.read<T: Json + Owned>(self, record: Record, name: Str) -> T {
  place = Place { parent: @checksums[record.number - 1], name }
  decode<T>(@store.read(record.number, place), place)
}

// The month as it stands now. It's empty if the month isn't closed.
pub fn Books.sheet(self, month: YearMonth) -> Sheet {
  var sheet = Sheet {}
  for record in @history.records {
    if record.months.has(month) {
      @read<Revision>(record, month_file(month)).apply_to(edit sheet)
    }
  }

  sheet
}

pub fn Books.sheet_before(self, month: YearMonth) -> Sheet {
  @sheet(month.plus_months(-1) else return Sheet {})
}

// The month's payslips, as they were issued.
pub fn Books.pay_run(self, month: YearMonth) -> PayRun {
  record = @history.records.first_where(each => each.entry == :close(month))
    else fail Refused { message: "{month} isn't closed" }
  @read<PayRun>(record, payslips_file)
}

// What each employee's next payslip has to settle. A close settles every correction before it, so
// nothing is ever marked as paid, and nothing can be paid twice.
pub fn Books.outstanding(self) -> Map<Text, Outstanding> {
  var owed = Map<Text, Outstanding>()
  for record in @history.since_last_close() {
    match record.entry {
      :open(_) => {}
      :close(_) => for id, payslip in @read<PayRun>(record, payslips_file).payslips {
        if payslip.still_overpaid > 0 {
          owed[id] = Outstanding { overpaid: payslip.still_overpaid }
        }
      }
      :apply(label, _) => for month in record.months {
        payslips.add_adjustments(
          edit owed,
          label,
          month,
          @read<Revision>(record, month_file(month)),
        )
      }
    }
  }

  owed
}

// The entry that a run began to stage and didn't commit. Only a lock's holder can rely on it.
pub fn Books.unfinished(self) -> Entry? {
  place = @next_entry_place()
  decode<Entry>(try @store.read_staged(place), place)
}
