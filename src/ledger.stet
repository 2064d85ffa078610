// What the books' files mean. Nothing here runs: these are the words of the claims in books.stet
// and posting.stet.
import time { YearMonth }
import ./history { History, Record }
import ./months { month_before }
import ./payslips { Adjustment, Outstanding, PayRun, lines_for, net_cents, no_payslips, unit_for }
import ./revisions { Revision, bridges }
import ./settlements {
  Position, Standing, WriteOffs, adds_rows, repaid_in_file, repaid_in_rows, standing_for,
  write_offs_in_entry, written_off_in_file, written_off_in_rows,
}
import ./sheets { Pay, is_right }

// What the entries' files hold, by entry number. A proof can't see the disk, so each claim is about
// every Saved that agrees with what was read and written.
pub data Saved { revisions: Map<(Int, YearMonth), Revision>, runs: Map<Int, PayRun> }

pub spec fn Saved.revision(self, record: Record, month: YearMonth) -> Revision {
  @revisions.get((record.number, month)) else Revision {}
}

pub spec fn Saved.run(self, record: Record) -> PayRun {
  @runs.get(record.number) else no_payslips()
}

// An employee's month as it stands after these entries.
pub spec fn Saved.pay(self, records: [Record], id: Str, month: YearMonth) -> Pay {
  last = records.last() else return Pay {}
  earlier = @pay(records[..records.size - 1], id, month)
  if last.months.has(month) { @revision(last, month).lines.get(id) else earlier } else { earlier }
}

pub spec fn Saved.pay_before(self, records: [Record], id: Str, month: YearMonth) -> Pay {
  earlier = month_before(month) else return Pay {}
  @pay(records, id, earlier)
}

// A correction's lines for these months. Each has the month whose file it comes from.
pub spec fn Saved.lines(
  self,
  record: Record,
  label: Str,
  months: [YearMonth],
  id: Str,
) -> [Adjustment] {
  month = months.last() else return []
  @lines(record, label, months[..months.size - 1], id)
    + lines_for(@revision(record, month), id, label, month)
}

// The lines of every correction since the last close.
pub spec fn Saved.outstanding(self, records: [Record], id: Str) -> [Adjustment] {
  last = records.last() else return []
  earlier = @outstanding(records[..records.size - 1], id)
  match last.entry {
    :open(_) => earlier
    :apply(label, _) => earlier + @lines(last, label, last.months, id)
    :close(_) => []
  }
}

// The cents that the last close couldn't recover.
pub spec fn Saved.overpaid(self, records: [Record], id: Str) -> Int {
  last = records.last() else return 0
  if last.entry is :close(_) { return @run(last).payslip(id).still_overpaid.units }
  @overpaid(records[..records.size - 1], id)
}

// The cents that the last close held back by rounding.
pub spec fn Saved.odd_change(self, records: [Record], id: Str) -> Int {
  last = records.last() else return 0
  if last.entry is :close(_) { return @run(last).payslip(id).held_back.units }
  @odd_change(records[..records.size - 1], id)
}

// What stood repaid and written off at the last close.
pub spec fn Saved.standing_at_close(self, records: [Record], id: Str) -> Standing {
  last = records.last() else return Standing {}
  if last.entry is :close(_) { return standing_for(@run(last).standing, id) }
  @standing_at_close(records[..records.size - 1], id)
}

// The cents that have been repaid since the last close.
pub spec fn Saved.repaid_since_close(self, records: [Record], id: Str) -> Int {
  last = records.last() else return 0
  earlier = @repaid_since_close(records[..records.size - 1], id)
  match last.entry {
    :open(_) => earlier
    :apply(_, changes) => earlier + repaid_in_file(changes, id)
    :close(_) => 0
  }
}

pub spec fn Saved.write_offs_since_close(self, records: [Record], id: Str) -> WriteOffs {
  last = records.last() else return WriteOffs {}
  earlier = @write_offs_since_close(records[..records.size - 1], id)
  match last.entry {
    :open(_) => earlier
    :apply(_, changes) => {
      position = Position {
        owed: net_cents(@outstanding(records, id))
          - @overpaid(records, id)
          + @odd_change(records, id)
          + @repaid_since_close(records[..records.size - 1], id)
          + earlier.net,
        written_off: @standing_at_close(records, id).written_off.units + earlier.net,
        restorable: earlier.restorable,
      }

      own = write_offs_in_entry(
        position,
        repaid_in_file(changes, id),
        written_off_in_file(changes, id),
      )
      WriteOffs { ..own, net: earlier.net + own.net }
    }
    :close(_) => WriteOffs {}
  }
}

// The cents that the next payslip has to settle. They're negative if the employee owes them.
pub spec fn Saved.owed(self, records: [Record], id: Str) -> Int {
  net_cents(@outstanding(records, id))
    - @overpaid(records, id)
    + @odd_change(records, id)
    + @repaid_since_close(records, id)
    + @write_offs_since_close(records, id).net
}

// The cents that stand written off, from before the last close or since.
pub spec fn Saved.stands_written_off(self, records: [Record], id: Str) -> Int {
  @standing_at_close(records, id).written_off.units + @write_offs_since_close(records, id).net
}

// `owed` has exactly what these entries leave outstanding, with its adjustments line for line. And
// `standing` has all that they leave repaid and written off.
pub spec fn Saved.leaves(
  self,
  records: [Record],
  id: Str,
  owed: Outstanding,
  standing: Standing,
) -> Bool {
  identical(owed.adjustments, @outstanding(records, id))
    and owed.overpaid.units == @overpaid(records, id)
    and owed.odd_change.units == @odd_change(records, id)
    and repaid_in_rows(owed.settlements) == @repaid_since_close(records, id)
    and written_off_in_rows(owed.settlements) == @write_offs_since_close(records, id).net
    and adds_rows(@standing_at_close(records, id), owed.settlements, standing)
}

// Both leave the employee in the same place.
pub spec fn Saved.leave_alike(self, a: [Record], b: [Record], id: Str) -> Bool {
  identical(@outstanding(a, id), @outstanding(b, id))
    and @overpaid(a, id) == @overpaid(b, id)
    and @odd_change(a, id) == @odd_change(b, id)
    and @standing_at_close(a, id) == @standing_at_close(b, id)
    and @repaid_since_close(a, id) == @repaid_since_close(b, id)
    and @write_offs_since_close(a, id) == @write_offs_since_close(b, id)
}

// Nothing from before a close is outstanding after it.
pub proof fn close_settles_all(saved: Saved, records: [Record], start: Int, id: Str) {
  decreases records.size
  require start == 0 or (0 < start < records.size and records[start].entry is :close(_))
  claim saved.leave_alike(records, records[start..], id)

  if 0 < start < records.size - 1 {
    close_settles_all(saved, records[..records.size - 1], start, id)
  }
}

// The correction's file for this month makes it right under the new terms, on the running totals of
// the revised month before, and has the difference from how it stood.
pub spec fn Saved.revises(self, before: History, after: History, month: YearMonth) -> Bool {
  record = after.newest()
  revision = @revision(record, month)
  every id: Text {
    was = @pay(before.records, id, month)
    now = revision.lines.get(id) else was
    is_right(now, after.terms, id, month, @pay_before(after.records, id, month))
      and bridges(was.earned, revision.difference(id), now.earned)
  }
}

// The close's files have the month's pay, and payslips that settle all that was outstanding.
pub spec fn Saved.issues(self, before: History, after: History, month: YearMonth) -> Bool {
  record = after.newest()
  every id: Text {
    pay = @revision(record, month).lines.get(id) else Pay {}
    (payslip, standing) = (@run(record).payslip(id), standing_for(@run(record).standing, id))
    is_right(pay, after.terms, id, month, @pay_before(before.records, id, month))
      and standing.repaid.units
        == @standing_at_close(before.records, id).repaid.units
          + @repaid_since_close(before.records, id)
      and standing.written_off.units
        == @standing_at_close(before.records, id).written_off.units
          + @write_offs_since_close(before.records, id).net
      and if after.terms.employees.has(id) {
        payslip.is_right_for(pay, after.terms.limits(id), unit_for(after.terms, standing))
          and @leaves(before.records, id, payslip.brought_forward, standing)
      } else {
        not @run(record).payslips.has(id)
      }
  }
}

// The latest entry in `after` has all of its files, and they're right.
pub spec fn Saved.completes(self, before: History, after: History) -> Bool {
  record = after.newest()
  match record.entry {
    :open(_) => false
    :apply(_, _) => every month in record.months { @revises(before, after, month) }
    :close(month) => @issues(before, after, month)
  }
}
