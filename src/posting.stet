// Adds an entry to the books: stages its files, and then commits them together.
import io
import json
import time { YearMonth }
import ./accounts { Accounts }
import ./admission { Admitted, admit, admit_to_history }
import ./balance { is_balanced }
import ./books { Books, entry_file, month_file, payslips_file, reads_agree }
import ./corrections
import ./failures { Damaged, Refused }
import ./history { Entry, History, Record }
import ./ledger { Saved }
import ./months { month_before }
import ./payslips { Outstanding, PayRun }
import ./revisions { Revision }
import ./sheets
import ./store { Place, Writer }
import ./unmixed { is_current }

// A run can be killed just after its commit, so repeating the latest entry succeeds, and does
// nothing.
pub type Outcome = committed(Record) | repeated(Record)

pub fn open_books(writer: Writer, first_month: YearMonth) -> Outcome {
  entry = Entry.open(first_month)
  if writer.store.entry_count() > 0 { return post(writer, entry) }

  writer.begin()
  writer.stage(books.entry_place(""), json.encode(entry))
  writer.commit(1, [entry_file])
  :committed(Record { number: 1, entry, months: [] })
}

pub fn post(writer: Writer, entry: Entry) -> Outcome {
  // Only an entry that was staged already gets by without being admitted.
  claim before store.Writer.begin(_) { admit_to_history(_, entry) returned _ }
  claim before store.Writer.begin(_) {
    if entry is :apply(_, changes) and entry.has_settlements() {
      Accounts.refuse_excess(_, changes) returned _
    }
  }

  claim before finish(_, _, after) {
    after.newest().entry == entry
      and (admit_to_history(_, entry) returned _
        or any Books.entry_to_finish(_) returned staged { staged == entry })
  }

  before = books.load(writer.store)
  if before.history.latest().entry == entry { return :repeated(before.history.latest()) }

  // A staged entry comes first, or a month could be closed without a correction meant for it.
  if before.entry_to_finish() is some(staged) {
    if staged != entry {
      fail Refused { message: "{staged.title()} was interrupted: resume or discard it first" }
    }

    // It was admitted when it was staged, under the rules of that day.
    return :committed(finish(writer, before, before.history.followed_by(staged)))
  }

  after = admit(before, entry).after
  writer.begin()
  writer.stage(before.next_entry_place(), json.encode(entry))
  :committed(finish(writer, before, after))
}

// Finishes the entry that was interrupted, if there is one.
pub fn resume(writer: Writer) -> Record? {
  before = books.load(writer.store)
  after = before.history.followed_by(try before.entry_to_finish())
  finish(writer, before, after)
}

pub type Discarded = dropped | nothing(latest: Record)

pub fn discard(writer: Writer) -> Discarded {
  current = books.load(writer.store)  // Nothing is removed from a folder that doesn't hold books.
  is_interrupted = current.has_leftover_to_drop()
  writer.discard()
  if is_interrupted { :dropped } else { :nothing(current.history.latest()) }
}

// `saved` has what was read and staged so far. A month that's kept from an earlier run is taken to
// be one that it staged for the same entry, as the checksum says, and `stage_correction` claims
// that those are right.
spec fn disk_agrees(saved: Saved, before: History, after: History) -> Bool {
  record = after.newest()
  reads_agree(saved)
    and (every Draft.stage_revision(_, month, revision) returned _ {
      identical(revision, saved.revision(record, month))
    })
    and (every Draft.stage_run(_, run) returned _ { identical(run, saved.run(record)) })
    and every Draft.staged(_, month) returned found {
      if found is some(kept) {
        identical(kept, saved.revision(record, month)) and saved.revises(before, after, month)
      }
    }
}

// Stages the rest of the latest entry in `after`, whose own file is staged already, and commits it.
fn finish(writer: Writer, before: Books, after: History) -> Record {
  proved require after.follows(before.history)
  claim before store.Writer.commit(_, number, _) {
    number == after.records.size and every saved: Saved {
      if disk_agrees(saved, before.history, after) { saved.completes(before.history, after) }
    }
  }

  // Every entry leaves all the closed months right under the terms that it leaves.
  claim before store.Writer.commit(_, _, _) {
    every saved: Saved {
      if disk_agrees(saved, before.history, after) and is_current(saved, before.history) {
        is_current(saved, after)
      }
    }
  }

  // And it leaves what was paid, with what's outstanding, equal to those months.
  claim before store.Writer.commit(_, _, _) {
    every saved: Saved {
      if disk_agrees(saved, before.history, after) and is_balanced(saved, before.history) {
        is_balanced(saved, after)
      }
    }
  }

  record = after.latest()
  place = before.next_entry_place()
  body = writer.store.read_staged(place) else fail Damaged { message: "the staged entry has gone" }
  draft = Draft { writer, before, after, checksum: place.checksum(body) }
  match record.entry {
    :open(_) => {}
    :apply(_, _) => draft.stage_correction(record.months)
    :close(month) => draft.stage_close(month)
  }

  prove every saved: Saved {
    if saved.completes(before.history, after) and is_current(saved, before.history) {
      is_current(saved, after)
    }
  } by {
    unmixed.entry_keeps_current(saved, before.history, after)
  }

  prove every saved: Saved {
    if saved.completes(before.history, after) and is_balanced(saved, before.history) {
      is_balanced(saved, after)
    }
  } by {
    balance.entry_keeps_balance(saved, before.history, after)
  }

  writer.commit(record.number, file_names(record))
  record
}

fn file_names(record: Record) -> List<Text> {
  var names = record.months.map(month => month_file(month))
  names.push(entry_file)
  if record.entry is :close(_) { names.push(payslips_file) }
  names
}

// An entry that's being staged: the books without it, the history with it, and its checksum.
type Draft { writer: read Writer, before: read Books, after: read History, checksum: Text }

fn Draft.place(self, name: Str) -> Place { Place { parent: @checksum, name } }

fn Draft.stage_revision(self, month: YearMonth, revision: Revision) {
  @writer.stage(@place(month_file(month)), json.encode(revision))
}

fn Draft.stage_run(self, run: PayRun) { @writer.stage(@place(payslips_file), json.encode(run)) }

fn Draft.stage_close(self, month: YearMonth) {
  proved require @after.follows(@before.history)
  claim every saved: Saved {
    if succeeds and disk_agrees(saved, @before.history, @after) {
      saved.issues(@before.history, @after, month)
    }
  }

  sheet = sheets.calculate(@after.terms, month, @before.sheet_before(month))
  accounts = @before.accounts()
  run = payslips.issue(@after.terms, sheet, accounts.owed, accounts.standing)
  @stage_revision(month, Revision { lines: sheet.lines })
  @stage_run(run)
}

// A staged month that's damaged can be calculated again, so it counts as missing.
fn Draft.staged(self, month: YearMonth) -> Revision? {
  place = @place(month_file(month))
  body = @writer.store.read_staged(place) catch Damaged(_) { return none }
  books.decode<Revision>(try body, place)
}

fn Draft.stage_correction(self, months: [YearMonth]) {
  proved require @after.follows(@before.history)
  proved require @after.newest().entry is :apply(_, _), @after.newest().months == months
  claim every saved: Saved {
    if succeeds and disk_agrees(saved, @before.history, @after) {
      every month in months { saved.revises(@before.history, @after, month) }
    }
  }

  // Each month is right as soon as it's staged, since this run may be killed and another keep it.
  claim before Draft.stage_revision(_, month, revision) {
    every saved: Saved {
      if disk_agrees(saved, @before.history, @after)
          and identical(revision, saved.revision(@after.newest(), month)) {
        saved.revises(@before.history, @after, month)
      }
    }
  }

  var previous = @before.sheet_before(months.first() else return)
  for index, month in months {
    invariant every saved: Saved {
      if disk_agrees(saved, @before.history, @after) {
        every i in 0..index { saved.revises(@before.history, @after, months[i]) }
      }
    }

    invariant every saved: Saved {
      if disk_agrees(saved, @before.history, @after) and index < months.size {
        every id: Text {
          identical(previous.pay(id), saved.pay_before(@after.records, id, months[index]))
        }
      }
    }

    kept = @staged(month)
    is_new = kept is none
    revision = corrections.revise(@before, @after, month, edit previous, kept)
    if is_new {
      @stage_revision(month, revision)
    } else {
      io.print_error("{month} was already staged")
    }

    prove if index + 1 < months.size { month_before(months[index + 1]) == month }
    prove every saved: Saved {
      if disk_agrees(saved, @before.history, @after) {
        identical(revision, saved.revision(@after.newest(), month))
      }
    }

    prove every saved: Saved {
      if disk_agrees(saved, @before.history, @after) {
        every id: Text {
          identical(previous.pay(id), saved.pay(@after.records, id, month))
        }
      }
    }

    prove every saved: Saved {
      if disk_agrees(saved, @before.history, @after) {
        saved.revises(@before.history, @after, month)
      }
    }
  }
}

pub data Preview { after: History, added: Map<Text, Outstanding> }

// The adjustment lines and the rows that the entry would add.
pub fn preview(before: Books, entry: Entry) -> Preview {
  claim never uses files except [files.read]

  Admitted { after, adjusted } = admit(before, entry)
  :apply(label, changes) = entry else return Preview { after, added: Map() }
  var accounts = adjusted else corrections.adjusted_accounts(before, after, label)
  accounts.settle(label, changes)
  Preview { after, added: accounts.added_by(label) }
}
