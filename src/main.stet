// The command line. README.md describes each command.
import cli
import io
import system
import time { Year, YearMonth }
import ./audit
import ./books { Books }
import ./change_file
import ./failures { Damaged, Refused }
import ./history { Entry }
import ./posting
import ./reports
import ./store
import ./terms { Change }

// Nothing that has been committed is ever written, moved or removed. Files change only in the
// staging folder, and leave it by a rename that can't replace anything.
claim before io.Folder.save_new(_, path) { store.is_staged(path) }
claim before io.Folder.make_folders(_, path) { store.is_staged(path) }
claim before io.Folder.remove(_, path) { store.is_staged(path) }
claim before io.Folder.remove_tree(_, path) { store.is_staged(path) }
claim before io.Folder.rename_new(_, from, _) { store.is_staged(from) }

claim never uses files except [
  files.read,
  io.make_private_folders,
  io.Folder.open_to_edit,
  io.Folder.lock,
  io.Folder.sync,
  io.Folder.save_new,
  io.Folder.make_folders,
  io.Folder.remove,
  io.Folder.remove_tree,
  io.Folder.rename_new,
]

// An entry joins the books only by way of `finish`, whose claims say what it has to hold. The first
// has no pay in it.
claim never uses io.Folder.rename_new except [store.Writer.commit]
claim never uses store.Writer.commit except [posting.finish, posting.open_books]

// Keeps a payroll's books in a folder, and corrects closed months without changing their payslips.
data Options {
  books: cli.File,  // the folder that holds the books
  command: Command,
}

type Command =
  | init(first_month: YearMonth)                 // start new books
  | apply(changes: cli.FileOrDash, Apply)        // record changes, and correct closed months
  | close(month: YearMonth)                      // issue the next month's payslips
  | resume                                       // finish an entry that was interrupted
  | discard                                      // drop an entry that was interrupted
  | payslips(month: YearMonth, employee: Text?)  // print payslips as they were issued
  | outstanding                                  // print what the next payslips will settle
  | totals(year: Year)                           // print a year's corrected totals
  | verify                                       // recalculate everything, and check it
  | history                                      // list the entries and their changes

data Apply {
  label: Text,    // names the changes, and their adjustment lines
  dry_run: Bool,  // print the lines that they would add, and record nothing
}

Options is cli.Cli { books as "BOOKS", command as "COMMAND" }
Apply is cli.Cli { label as "--label TEXT" }

fn read_changes(file: cli.FileOrDash) -> List<Change> {
  // No changes are taken from input that stops in the middle of a line.
  claim if succeeds {
    every io.Reader.read_all(_, _) returned bytes { bytes.last() == '\n' }
  }

  change_file.parse(io.reader_or_stdin(file.path()).read_all())
}

// For the reports that a staged entry could change. Issued payslips aren't among them.
fn report<E>(path: Path, render: fn(Books) -> Text fails E) -> Text {
  reader = store.open_to_read(path)
  (current, unfinished) = books.load_with_entry_to_name(reader)
  if unfinished is some(entry) {
    io.print_error("payroll: {entry.title()} is unfinished and isn't counted")
  }

  render(current)
}

// Returns what to print. So no lock is held while a slow reader takes the output.
fn run(path: Path, command: Command) -> Text {
  match command {
    :init(first_month) => {
      reports.outcome(posting.open_books(store.create(path, books.entry_place("")), first_month))
    }
    :apply(file, Apply { label, dry_run }) => {
      // This comes first, so that a slow pipe doesn't hold the lock.
      entry = Entry.apply(label, read_changes(file))
      if dry_run {
        report(path, current => reports.preview_tables(posting.preview(current, entry)))
      } else {
        reports.outcome(posting.post(store.open_to_write(path), entry))
      }
    }
    :close(month) => reports.outcome(posting.post(store.open_to_write(path), :close(month)))
    :resume => {
      record = posting.resume(store.open_to_write(path)) else return "Nothing is staged.\n"
      reports.outcome(:committed(record))
    }
    :discard => reports.discarded(posting.discard(store.open_to_write(path)))
    :payslips(month, employee) => {
      reports.payslip_tables(books.load(store.open_to_read(path)).pay_run(month), month, employee)
    }
    :outstanding => report(path, current => reports.outstanding_tables(current))
    :totals(year) => report(path, current => reports.yearly_totals(current, year))
    :verify => report(
      path,
      current => reports.balance_table(audit.verify(current), current.history.has_settlements()),
    )
    :history => report(path, current => reports.entries(current.history))
  }
}

fn complain(exit_code: u8, message: Str) -> u8 {
  io.report(exit_code, "payroll: {system.unquoted_line(message)}")
}

pub fn main() -> u8 {
  options = cli.read<Options>("payroll") catch e { return cli.report(e) }
  output = run(options.books.path(), options.command) catch failure {
    return match failure {
      Refused(e) => complain(1, e.message)
      io.Error(e) => complain(3, e.unquoted())
      Damaged(e) => complain(4, "the books are damaged: {e.message}")
    }
  }

  io.write_stdout(output) catch e {
    if e.reason is :closed { return 141 }  // The reader has had enough, as `head` does.
    return complain(3, "the command succeeded, but its output was lost: {e}")
  }

  0
}
