// What the bureau has done to the books, in order, and what it may do next.
import json { Json }
import time { YearMonth }
import ./change_file
import ./failures { Refused }
import ./months { from_to, ordinal, runs_to }
import ./terms { Change, Terms, adds_names, agree_on, carries_out }

// An entry of changes is a correction if any of them reaches back into a closed month.
pub type Entry =
  | open(first_month: YearMonth)
  | apply(label: Text, changes: List<Change>)
  | close(month: YearMonth)

pub Entry is Json { is_saved = true }

pub fn Entry.title(self) -> Text {
  match self {
    :open(_) => "opening the books"
    :apply(label, _) => "applying \"{label}\""
    :close(month) => "closing {month}"
  }
}

// Whether it has a repayment or a write-off line.
pub fn Entry.has_settlements(self) -> Bool {
  self is :apply(_, changes)
    and changes.any(change => change is :repayment(_, _) | :write_off(_, _))
}

// `months` are those that the entry calculates: the one that it closes, or those that it corrects.
pub data Record { number: Int, entry: Entry, months: List<YearMonth> }

pub type History {
  pub readonly records: List<Record>,
  pub readonly first_month: YearMonth,
  pub readonly last_closed: YearMonth? = none,
  pub readonly terms: Terms = Terms.new(),
  labels: Map<Text, Int> = Map(),
}

pub fn History.new(first_month: YearMonth) -> History {
  History { records: [Record { number: 1, entry: :open(first_month), months: [] }], first_month }
}

pub fn History.latest(self) -> read Record { @records[@records.size - 1] }

pub fn History.has_settlements(self) -> Bool {
  @records.any(record => record.entry.has_settlements())
}

pub fn History.closed_months(self) -> List<YearMonth> {
  claim every month: YearMonth { result.has(month) == @is_closed(month) }

  from_to(@first_month, @last_closed else return [])
}

// This is `latest`, for claims. The records are never empty, so it never makes one up.
pub spec fn History.newest(self) -> Record {
  @records.last() else Record { number: 1, entry: :open(@first_month), months: [] }
}

pub spec fn History.is_closed(self, month: YearMonth) -> Bool {
  @last_closed is some(last) and @first_month <= month <= last
}

// The month is the first that isn't closed, and closing it changes no terms.
pub spec fn closes(before: History, after: History, month: YearMonth) -> Bool {
  (if before.last_closed is some(last) {
    ordinal(month) == ordinal(last) + 1
  } else {
    month == before.first_month
  })
    and month >= before.first_month
    and after.last_closed == month
    and identical(after.terms, before.terms)
}

// `months` are the latest closed months, and the terms haven't changed for any closed month before.
pub spec fn corrects(before: History, after: History, months: [YearMonth]) -> Bool {
  after.last_closed == before.last_closed
    and (every month in months { before.is_closed(month) })
    and (if before.last_closed is some(last) { runs_to(months, last) })
    and (every id, _ in before.terms.employees { after.terms.employees.has(id) })
    and every month: YearMonth {
      if before.is_closed(month) and not months.has(month) {
        agree_on(before.terms, after.terms, month)
      }
    }
}

// This history is `before` with one more entry, whose record has the months to calculate.
pub spec fn History.follows(self, before: History) -> Bool {
  record = @newest()
  @records == before.records + [record]
    and record.number == @records.size
    and @first_month == before.first_month
    and match record.entry {
      :open(_) => false
      :apply(_, changes) => {
        carries_out(before.terms, @terms, changes)
          and @terms.knows_all_in(changes)
          and corrects(before, self, record.months)
      }
      :close(month) => record.months == [month] and closes(before, self, month)
    }
}

// Returns the history with one more entry, or refuses an entry that can't come next. Older books
// are replayed through this, so what refuses only a new entry is in admission.stet.
pub fn History.followed_by(take self, entry: Entry) -> History {
  claim if succeeds { result.follows(self) and result.newest().entry == entry }
  claim if succeeds and entry is :apply(_, changes) { adds_names(@terms, result.terms, changes) }

  months = match entry {
    :open(_) => fail Refused { message: "these books are open already, from {@first_month}" }
    :apply(label, changes) => @apply(label, changes)
    :close(month) => @close(month)
  }

  @records.push(Record { number: @records.size + 1, entry, months })
  self
}

fn History.apply(edit self, label: Str, changes: [Change]) -> List<YearMonth> {
  claim if succeeds { carries_out((old self).terms, @terms, changes) }
  claim if succeeds { adds_names((old self).terms, @terms, changes) }
  claim if succeeds { @terms.knows_all_in(changes) }
  claim if succeeds { corrects(old self, self, result) }
  claim @records == old @records and @first_month == old @first_month

  if label.is_blank() or not change_file.is_printable(label) {
    fail Refused { message: "a label has to be one line of text" }
  }

  // A label is used once, so that a repeated command can't undo a correction that came after it.
  if @labels.get(label) is some(number) {
    fail Refused { message: "entry {number} already has the label \"{label}\"" }
  }

  @labels[label] = @records.size + 1
  for index, change in changes {
    invariant carries_out((old self).terms, @terms, changes[..index])
    invariant every id, _ in (old self).terms.employees { @terms.employees.has(id) }
    invariant every month: YearMonth {
      (any i in 0..index { changes[i].may_reach(month) })
        or agree_on((old self).terms, @terms, month)
    }

    @terms.apply(change)
  }

  earliest = changes.filter_map(change => change.first_month()).min() else return []
  if earliest < @first_month {
    fail Refused { message: "{earliest} is before the books begin, in {@first_month}" }
  }

  from_to(earliest, @last_closed else return [])
}

fn History.close(edit self, month: YearMonth) -> List<YearMonth> {
  if month < @first_month {
    fail Refused { message: "{month} is before the books begin, in {@first_month}" }
  }

  var next = @first_month
  if @last_closed is some(last) {
    if month <= last { fail Refused { message: "{month} is closed already" } }
    next = last.plus_months(1) else panic("the month that's being closed is later")
  }

  if month != next {
    fail Refused { message: "{next} has to be closed before {month}" }
  }

  @last_closed = month
  [month]
}

// The latest close and the corrections since, which between them hold all that's outstanding.
// Until a month is closed, it's all the entries, and none of them has any months.
pub fn History.since_last_close(self) -> [Record] {
  @records[(@records.find_last_where(record => record.entry is :close(_)) else 0)..]
}
