// What the bureau has done to the books, in order, and what it may do next.
import json { Json }
import time { YearMonth }
import ./change_file
import ./failures { Refused }
import ./terms { Change, Terms }

// An entry of changes is a correction if any of them reaches back into a closed month.
pub type Entry =
  | open(first_month: YearMonth)
  | apply(label: Text, changes: List<Change>)
  | close(month: YearMonth)

pub Entry is Json { is_saved = true }

pub fn Entry.title(self) -> Text {
  match self {
    :open(_) => "opening the books"
    :apply(label, _) => "applying \"{label}\""
    :close(month) => "closing {month}"
  }
}

// `months` are those that the entry calculates: the one that it closes, or those that it corrects.
pub data Record { number: Int, entry: Entry, months: List<YearMonth> }

pub type History {
  pub readonly records: List<Record>,
  pub readonly first_month: YearMonth,
  pub readonly last_closed: YearMonth? = none,
  pub readonly terms: Terms = Terms.new(),
  labels: Map<Text, Int> = Map(),
}

pub fn History.new(first_month: YearMonth) -> History {
  History { records: [Record { number: 1, entry: :open(first_month), months: [] }], first_month }
}

pub fn History.latest(self) -> read Record { @records[@records.size - 1] }

pub fn History.closed_months(self) -> List<YearMonth> {
  @first_month.through(@last_closed else return [])
}

// Returns the history with one more entry, or refuses an entry that can't come next.
pub fn History.followed_by(take self, entry: Entry) -> History {
  months = match entry {
    :open(_) => fail Refused { message: "these books are open already, from {@first_month}" }
    :apply(label, changes) => @apply(label, changes)
    :close(month) => @close(month)
  }

  @records.push(Record { number: @records.size + 1, entry, months })
  self
}

fn History.apply(edit self, label: Str, changes: [Change]) -> List<YearMonth> {
  if label.is_blank() or not change_file.is_printable(label) {
    fail Refused { message: "a label has to be one line of text" }
  }

  // A label is used once, so that a repeated command can't undo a correction that came after it.
  if @labels.get(label) is some(number) {
    fail Refused { message: "entry {number} already has the label \"{label}\"" }
  }

  @labels[label] = @records.size + 1
  for change in changes { @terms.apply(change) }

  earliest = changes.filter_map(change => change.first_month()).min() else return []
  if earliest < @first_month {
    fail Refused { message: "{earliest} is before the books begin, in {@first_month}" }
  }

  earliest.through(@last_closed else return [])
}

fn History.close(edit self, month: YearMonth) -> List<YearMonth> {
  if month < @first_month {
    fail Refused { message: "{month} is before the books begin, in {@first_month}" }
  }

  var next = @first_month
  if @last_closed is some(last) {
    if month <= last { fail Refused { message: "{month} is closed already" } }
    next = last.plus_months(1) else panic("the month that's being closed is later")
  }

  if month != next {
    fail Refused { message: "{next} has to be closed before {month}" }
  }

  @last_closed = month
  [month]
}

// The latest close and the corrections since, which between them hold all that's outstanding.
pub fn History.since_last_close(self) -> [Record] {
  @records[(@records.find_last_where(record => record.entry is :close(_)) else return [])..]
}
