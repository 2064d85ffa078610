// Reads the books as they stood at one moment, whatever is committed afterward.
import json { Json }
import time { Year, YearMonth }
import ./accounts { Accounts }
import ./amounts { Figure }
import ./balance { is_balanced, paid_since_opening, recalculated, repaid_since_opening }
import ./failures { Damaged, Refused }
import ./history { Entry, History, Record }
import ./ledger { Saved }
import ./payslips { Outstanding, PayRun, differ_only_in_adjustments, owed_to }
import ./revisions { Revision }
import ./sheets { Sheet }
import ./store { Place, SealedFile, Store, no_books }
import ./unmixed { is_current, year_sum }

pub const entry_file = "entry.jsonl"
pub const payslips_file = "payslips.jsonl"

pub fn month_file(month: YearMonth) -> Text { "{month}.jsonl" }

// `checksums` has one for each entry, and the entry's other files are sealed with it.
pub type Books { store: read Store, pub readonly history: History, checksums: List<Text> }

pub fn decode<T: Json + Owned>(body: [u8], place: Place) -> T {
  json.decode_saved<T>(body) catch e { fail Damaged { message: "{place.name} can't be read: {e}" } }
}

// Each entry is sealed with the checksum of the one before it.
pub fn entry_place(previous_checksum: Str) -> Place {
  Place { parent: previous_checksum, name: entry_file }
}

fn read_entry(store: Store, number: Int, edit checksums: List<Text>) -> Entry {
  place = entry_place(checksums.last() else "")
  body = store.read(number, place)
  checksums.push(place.checksum(body))
  decode<Entry>(body, place)
}

pub fn load(store: Store) -> Books {
  count = store.entry_count()
  if count == 0 { fail no_books() }

  var checksums = List<Text>()
  :open(first_month) = read_entry(store, 1, edit checksums)
    else fail Damaged { message: "entry 1 doesn't open the books" }

  var history = History(first_month)
  for number in 2..=count {
    entry = read_entry(store, number, edit checksums)
    history = history.followed_by(entry) catch e {
      fail Damaged { message: "entry {number} can't be replayed: {e.message}" }
    }
  }

  Books { store, history, checksums }
}

pub fn Books.next_entry_place(self) -> Place { entry_place(@checksums[@checksums.size - 1]) }

fn Books.read<T: Json + Owned>(self, record: Record, name: Str) -> T {
  place = Place { parent: @checksums[record.number - 1], name }
  decode<T>(@store.read(record.number, place), place)
}

fn Books.read_revision(self, record: Record, month: YearMonth) -> Revision {
  @read<Revision>(record, month_file(month))
}

fn Books.read_run(self, record: Record) -> PayRun { @read<PayRun>(record, payslips_file) }

// Each file that has been read so far held what `saved` has for it.
pub spec fn reads_agree(saved: Saved) -> Bool {
  (every Books.read_revision(_, record, month) returned revision {
    identical(revision, saved.revision(record, month))
  }) and every Books.read_run(_, record) returned run { identical(run, saved.run(record)) }
}

// The month as it stands now. It's empty if the month isn't closed.
pub fn Books.sheet(self, month: YearMonth) -> Sheet {
  claim every saved: Saved {
    if succeeds and reads_agree(saved) {
      every id: Text {
        identical(result.pay(id), saved.pay(@history.records, id, month))
      }
    }
  }

  var sheet = Sheet {}
  for record in @history.records {
    if record.months.has(month) { @read_revision(record, month).apply_to(edit sheet) }
  }

  sheet
}

pub fn Books.sheet_before(self, month: YearMonth) -> Sheet {
  claim every saved: Saved {
    if succeeds and reads_agree(saved) {
      every id: Text {
        identical(result.pay(id), saved.pay_before(@history.records, id, month))
      }
    }
  }

  @sheet(month.plus_months(-1) else return Sheet {})
}

// The year's last closed month, whose running totals are the year's.
pub fn Books.year_end(self, year: Year) -> (YearMonth, Sheet) {
  claim if succeeds {
    result.0.year == year and @history.is_closed(result.0) and every month: YearMonth {
      if month.year == year and @history.is_closed(month) { month <= result.0 }
    }
  }

  // Each total is the sum of the year's months, and they're all right under the same terms.
  claim every saved: Saved {
    every id: Text {
      every figure: Figure {
        if succeeds and reads_agree(saved) and is_current(saved, @history) {
          result.1.pay(id).year_to_date.cents(figure)
            == year_sum(saved, @history.records, id, result.0, figure)
        }
      }
    }
  } by {
    unmixed.totals_are_unmixed(saved, @history, id, result.0, figure)
  }

  month = @history.closed_months().filter(each => each.year == year).max()
    else fail Refused { message: "no month of {year} is closed" }
  (month, @sheet(month))
}

// The month's payslips, as they were issued.
pub fn Books.pay_run(self, month: YearMonth) -> PayRun {
  record = @history.records.first_where(each => each.entry == :close(month))
    else fail Refused { message: "{month} isn't closed" }
  @read_run(record)
}

spec fn is_outstanding(accounts: Accounts, saved: Saved, records: [Record]) -> Bool {
  every id: Text {
    saved.leaves(records, id, owed_to(accounts.owed, id), accounts.stands(id))
      and accounts.restorable_for(id).units == saved.write_offs_since_close(records, id).restorable
  }
}

// What each employee's next payslip has to settle. A close settles every correction before it, so
// nothing is ever marked as paid, and nothing can be paid twice.
pub fn Books.accounts(self) -> Accounts {
  claim every saved: Saved {
    if succeeds and reads_agree(saved) { is_outstanding(result, saved, @history.records) }
  }

  // No one is owed money while a write-off stands for them.
  claim if succeeds {
    every id: Text {
      owed_to(result.owed, id).cents() <= 0 or result.stands(id).written_off <= 0
    }
  }

  // What was paid, less what stands repaid and written off, plus what's outstanding, equals the
  // recalculated pay. What stands repaid is the sum of all the repayment lines.
  claim every saved: Saved {
    every id: Text {
      if succeeds and reads_agree(saved) and is_balanced(saved, @history) {
        paid_since_opening(saved, @history.records, id)
              - result.stands(id).repaid.units
              - result.stands(id).written_off.units
              + owed_to(result.owed, id).cents()
            == recalculated(saved, @history.records, id)
          and result.stands(id).repaid.units == repaid_since_opening(@history.records, id)
      }
    }
  } by {
    balance.paid_plus_outstanding_is_recalculated(saved, @history, id)
  }

  var accounts = Accounts {}
  records = @history.since_last_close()
  spec start = @history.records.size - records.size
  prove every saved: Saved {
    every id: Text { saved.leave_alike(@history.records, records, id) }
  } by {
    ledger.close_settles_all(saved, @history.records, start, id)
  }

  for index, record in records {
    invariant every saved: Saved {
      if reads_agree(saved) { is_outstanding(accounts, saved, records[..index]) }
    }

    invariant every id: Text {
      owed_to(accounts.owed, id).cents() <= 0 or accounts.stands(id).written_off <= 0
    }

    match record.entry {
      :open(_) => {}
      :close(_) => {
        run = @read_run(record)
        accounts = Accounts { owed: run.carried_forward(), standing: run.standing }
      }
      :apply(label, changes) => {
        @add_correction(edit accounts.owed, record, label)
        accounts.settle(label, changes)
      }
    }
  }

  accounts
}

fn Books.add_correction(self, edit owed: Map<Text, Outstanding>, record: Record, label: Str) {
  claim every id: Text {
    differ_only_in_adjustments(owed_to(owed, id), owed_to(old owed, id))
  }

  claim every saved: Saved {
    if succeeds and reads_agree(saved) {
      every id: Text {
        identical(
          owed_to(owed, id).adjustments,
          owed_to(old owed, id).adjustments + saved.lines(record, label, record.months, id),
        )
      }
    }
  }

  for month in record.months {
    payslips.add_adjustments(edit owed, label, month, @read_revision(record, month))
  }
}

// The entry in a staged file, which has to be sealed to come next. The three functions below give
// each command its answer where it isn't:
//
//   The staged entry.jsonl is      A report      apply, close, resume   discard says
//   missing from its folder        ignores it    ignore it              that it dropped it
//   unreadable                     ignores it    fail with that error   that it dropped it
//   damaged                        ignores it    fail with Damaged      that it dropped it
//   a committed entry's copy       ignores it    fail with Damaged      that it dropped nothing
fn Books.next_entry_in(self, take staged: SealedFile) -> Entry? {
  place = @next_entry_place()
  decode<Entry>(try staged.unseal(place), place)
}

// This is `load`, along with the unfinished entry that a report should name. A reader has no lock,
// so it reads that file first, and an entry that's committed meanwhile is either counted or named.
pub fn load_with_entry_to_name(store: Store) -> (Books, Entry?) {
  staged = store.staged_file(entry_file)
  books = load(store)
  entry = books.next_entry_in(staged) catch _ { none }
  (books, entry)
}

// The entry that a run began to stage and didn't commit. Only a lock's holder can rely on it.
pub fn Books.entry_to_finish(self) -> Entry? { @next_entry_in(@store.staged_file(entry_file)) }

// Whether anything is left of an entry that was never committed, even if it's too little to finish.
// A backup can bring back the staged copy of one that was committed, and that doesn't count.
pub fn Books.has_leftover_to_drop(self) -> Bool {
  @store.has_staging_folder() and not @store.staged_file(entry_file).has_checksum_among(@checksums)
}
