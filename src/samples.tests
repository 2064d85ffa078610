// Helpers that several modules' tests share.
import time { YearMonth }
import ./amounts { Amounts, Money }
import ./change_file
import ./history { Entry, History }
import ./terms { Terms }

pub const january = YearMonth { year: 2026, month: 1 }
pub const february = YearMonth { year: 2026, month: 2 }
pub const march = YearMonth { year: 2026, month: 3 }
pub const april = YearMonth { year: 2026, month: 4 }

pub fn terms_of(text: Str) -> Terms {
  var terms = Terms.new()
  for change in change_file.parse("{text}\n") { terms.apply(change) }
  terms
}

// Figures with one deduction, which is called tax.
pub fn taxed(gross: Money, tax: Money) -> Amounts {
  var amounts = Amounts { gross }
  amounts.deduct("tax", tax)
  amounts
}

pub fn entry_of(label: Str, text: Str) -> Entry { :apply(label, change_file.parse("{text}\n")) }

// Books that begin in February, and are closed to March.
pub fn closed_to_march() -> History {
  History(february)
    .followed_by(entry_of("Staff", "employee ann Ann"))
    .followed_by(:close(february))
    .followed_by(:close(march))
}

pub fn rule_line(name: Str) -> Text { "deduction {name} 2026-02 monthly 0:10%\n" }

pub fn new_rule_line(name: Str) -> Text { "new {rule_line(name)}" }
