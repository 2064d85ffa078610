import ./samples { april, closed_to_march, entry_of, february, january, march }

fn months_of(entry: Entry) -> List<YearMonth> {
  closed_to_march().followed_by(entry).latest().months
}

fn why_not_next(entry: Entry) -> Text {
  _ = months_of(entry) catch e { return e.message }
  "accepted"
}

test "a correction covers every closed month from its earliest change" {
  expect months_of(entry_of("Raise", "salary ann 2026-03 1\nbonus ann 2026-02 1"))
    == [february, march]
  expect months_of(entry_of("Raise", "salary ann 2026-03 1")) == [march]
  expect months_of(entry_of("Raise", "salary ann 2026-04 1")) == []
  expect months_of(entry_of("Married", "rename ann Ann Ray")) == []
  expect months_of(entry_of("Cash", "round 5")) == []
}

test "months are closed in order, and once" {
  expect months_of(:close(april)) == [april]
  expect why_not_next(:close(march)) == "2026-03 is closed already"
  expect why_not_next(:close(YearMonth { year: 2026, month: 5 }))
    == "2026-04 has to be closed before 2026-05"
}

test "nothing happens before the books begin" {
  expect why_not_next(each(Entry.close(january), entry_of("Raise", "salary ann 2026-01 1")))
    == "2026-01 is before the books begin, in 2026-02"
}

test "a label is one line, and is used once" {
  expect why_not_next(entry_of("Staff", "employee bob Bob"))
    == `entry 2 already has the label "Staff"`
  expect why_not_next(entry_of(each(" ", "a\nb"), "employee bob Bob"))
    == "a label has to be one line of text"
}

test "the calendar's last month can be closed" {
  last = YearMonth { year: 9999, month: 12 }
  expect History(last).followed_by(:close(last)).closed_months() == [last]
}
