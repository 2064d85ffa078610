// What the books' files mean. Nothing here runs: these are the words of the claims in books.stet.
import time { YearMonth }
import ./history { Record }
import ./months { month_before }
import ./payslips { Adjustment, PayRun, lines_for }
import ./revisions { Revision }
import ./sheets { Pay }

// What the entries' files hold, by entry number. A proof can't see the disk, so each claim is about
// every Saved that agrees with what was read and written.
pub data Saved { revisions: Map<(Int, YearMonth), Revision>, runs: Map<Int, PayRun> }

pub spec fn Saved.revision(self, record: Record, month: YearMonth) -> Revision {
  @revisions.get((record.number, month)) else Revision {}
}

pub spec fn Saved.run(self, record: Record) -> PayRun { @runs.get(record.number) else PayRun {} }

// An employee's month as it stands after these entries.
pub spec fn Saved.pay(self, records: [Record], id: Str, month: YearMonth) -> Pay {
  last = records.last() else return Pay {}
  earlier = @pay(records[..records.size - 1], id, month)
  if last.months.has(month) { @revision(last, month).lines.get(id) else earlier } else { earlier }
}

pub spec fn Saved.pay_before(self, records: [Record], id: Str, month: YearMonth) -> Pay {
  earlier = month_before(month) else return Pay {}
  @pay(records, id, earlier)
}

// A correction's lines for these months. Each has the month whose file it comes from.
pub spec fn Saved.lines(
  self,
  record: Record,
  label: Str,
  months: [YearMonth],
  id: Str,
) -> [Adjustment] {
  month = months.last() else return []
  @lines(record, label, months[..months.size - 1], id)
    + lines_for(@revision(record, month), id, label, month)
}

// The lines of every correction since the last close.
pub spec fn Saved.outstanding(self, records: [Record], id: Str) -> [Adjustment] {
  last = records.last() else return []
  earlier = @outstanding(records[..records.size - 1], id)
  match last.entry {
    :open(_) => earlier
    :apply(label, _) => earlier + @lines(last, label, last.months, id)
    :close(_) => []
  }
}

// The cents that the last close couldn't recover.
pub spec fn Saved.overpaid(self, records: [Record], id: Str) -> Int {
  last = records.last() else return 0
  if last.entry is :close(_) { return @run(last).payslip(id).still_overpaid.units }
  @overpaid(records[..records.size - 1], id)
}

// Nothing from before a close is outstanding after it.
pub proof fn close_settles_all(saved: Saved, records: [Record], start: Int, id: Str) {
  decreases records.size
  require start == 0 or (0 < start < records.size and records[start].entry is :close(_))
  claim identical(saved.outstanding(records, id), saved.outstanding(records[start..], id))
  claim saved.overpaid(records, id) == saved.overpaid(records[start..], id)

  if 0 < start < records.size - 1 {
    close_settles_all(saved, records[..records.size - 1], start, id)
  }
}
