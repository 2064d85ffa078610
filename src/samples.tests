// Helpers that several modules' tests share.
import time { YearMonth }
import ./amounts { Amounts, Money }
import ./change_file
import ./terms { Terms }

pub const january = YearMonth { year: 2026, month: 1 }
pub const february = YearMonth { year: 2026, month: 2 }
pub const march = YearMonth { year: 2026, month: 3 }
pub const april = YearMonth { year: 2026, month: 4 }

pub fn terms_of(text: Str) -> Terms {
  var terms = Terms.new()
  for change in change_file.parse("{text}\n") { terms.apply(change) }
  terms
}

// Figures with one deduction, which is called tax.
pub fn taxed(gross: Money, tax: Money) -> Amounts {
  var amounts = Amounts { gross }
  amounts.deduct("tax", tax)
  amounts
}
