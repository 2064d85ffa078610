// The command line. README.md describes each command.
import cli
import io
import system
import time { Year, YearMonth }
import ./audit
import ./books
import ./change_file
import ./failures { Damaged, Refused }
import ./posting
import ./reports
import ./store

// Keeps a payroll's books in a folder, and corrects closed months without changing their payslips.
data Options {
  books: cli.File,  // the folder that holds the books
  command: Command,
}

type Command =
  | init(first_month: YearMonth)  // start new books
  // record changes, and correct the closed months they reach
  | apply(changes: cli.FileOrDash, Apply)
  | close(month: YearMonth)  // issue the next month's payslips
  | payslips(month: YearMonth, employee: Text?)  // print payslips as they were issued
  | resume  // finish an entry that was interrupted
  | discard  // drop an entry that was interrupted
  | outstanding  // print what the next payslips will settle
  | totals(year: Year)  // print a year's totals, with every correction
  | verify  // recalculate everything, and check it against the payslips
  | history  // list the entries and their changes

data Apply {
  label: Text,  // names the changes, and their adjustment lines
}

Options is cli.Cli { books as "BOOKS", command as "COMMAND" }
Apply is cli.Cli { label as "--label TEXT" }

// Returns what to print.
fn run(path: Path, command: Command) -> Text {
  match command {
    :init(first_month) => reports.outcome(posting.open_books(store.create(path), first_month))
    :apply(file, options) => {
      // The input is read first, so that a slow pipe doesn't hold the lock.
      input = io.reader_or_stdin(file.path()).read_all()
      text = input.utf8() else fail Refused { message: "the changes aren't UTF-8 text" }
      changes = change_file.parse(text)
      reports.outcome(posting.post(store.open_to_write(path), :apply(options.label, changes)))
    }
    :close(month) => reports.outcome(posting.post(store.open_to_write(path), :close(month)))
    :payslips(month, employee) => {
      reports.payslip_tables(books.load(store.open_to_read(path)).pay_run(month), month, employee)
    }
    :resume => {
      record = posting.resume(store.open_to_write(path)) else return "Nothing is staged.\n"
      reports.outcome(:committed(record))
    }
    :discard => {
      posting.discard(store.open_to_write(path))
      "Nothing is staged now.\n"
    }
    :outstanding => {
      folder = store.open_to_read(path)
      current = books.load(folder)
      reports.outstanding_tables(current.history.terms, current.outstanding())
    }
    :totals(year) => reports.yearly_totals(books.load(store.open_to_read(path)), year)
    :verify => reports.balance_table(audit.verify(books.load(store.open_to_read(path))))
    :history => reports.entries(books.load(store.open_to_read(path)).history)
  }
}

fn complain(exit_code: u8, message: Str) -> u8 {
  io.report(exit_code, "payroll: {system.unquoted_line(message)}")
}

fn main() -> u8 {
  options = cli.read<Options>("payroll") catch e { return cli.report(e) }
  output = run(options.books.path(), options.command) catch failure {
    return match failure {
      Refused(e) => complain(1, e.message)
      io.Error(e) => complain(3, e.unquoted())
      Damaged(e) => complain(4, "the books are damaged: {e.message}")
    }
  }

  io.write_stdout(output) catch e {
    return complain(3, "it's done, but the output was lost: {e}")
  }

  0
}
