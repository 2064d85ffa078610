// The text form of changes, one to a line. README.md describes it.
import time { YearMonth }
import ./amounts { Amount, Money, SignedAmount, Unit }
import ./deductions { Band, Bands, Basis, FourPlaces, Percent, Rule }
import ./failures { Refused }
import ./terms { Change }

table Mistake | message: Str {
  unknown     | "expected employee, rename, salary, bonus, deduction, protect, installment, repayment, write-off, round or cancel"
  employee    | "expected employee ID NAME, or rename ID NAME"
  pay         | "expected salary ID MONTH AMOUNT, or bonus ID MONTH AMOUNT"
  deduction   | "expected deduction NAME MONTH monthly|yearly FROM:RATE% ... [cap AMOUNT]"
  new         | "expected new deduction NAME MONTH monthly|yearly FROM:RATE% ... [cap AMOUNT]"
  protect     | "expected protect RATE%, with a rate from 0 to 100 in up to 4 places"
  installment | "expected installment ID AMOUNT, or cancel installment ID"
  settlement  | "expected repayment ID AMOUNT, or write-off ID AMOUNT"
  round       | "expected round AMOUNT, with an amount from 0.01 to 100.00 in whole cents"
  cancel      | "expected cancel salary ID MONTH, cancel deduction NAME MONTH, or cancel installment ID"
  unprintable | "it has a control character"
  line_break  | "it has a line break that isn't LF or CR LF"
  cut_short   | "it has no line break at its end, so the file may be cut short"
  month       | "a month is written like 2026-03"
  amount      | "an amount is from 0 to 9999999999.99, in whole cents"
  zero        | "a repayment or a write-off can't be zero"
  band        | "a band is written like 12000:20%, with a rate from 0 to 100 in up to 4 places"
  band_order  | "each band has to begin above the one before"
}

pub fn is_printable(text: Str) -> Bool { not text.chars.any(c => c.is_unsafe_to_print()) }

// A Decimal can also be read with a sign or an exponent, which in a payroll is a slip of the hand.
fn is_plain_number(word: Str) -> Bool { word.bytes.all(b => b.is_digit() or b == '.') }

fn parse_month(word: Str) -> YearMonth { YearMonth.parse(word) else fail Mistake.month }

fn parse_amount(word: Str) -> Amount {
  // 4.500 may mean 4,500, so it isn't taken for 4.50.
  if not is_plain_number(word) or (word.cut('.').1 else "").size > 2 { fail Mistake.amount }
  money = Money.read(word) else fail Mistake.amount
  Amount.of(money) else fail Mistake.amount
}

fn parse_signed_amount(word: Str) -> SignedAmount {
  size: Money = parse_amount(word.trim_prefix("-"))
  SignedAmount.of(if word.starts_with("-") { -size } else { size }) else fail Mistake.zero
}

fn parse_unit(word: Str) -> Unit {
  amount = parse_amount(word) catch _ { fail Mistake.round }
  Unit.of(amount) else fail Mistake.round
}

fn parse_rate(word: Str) -> Percent? {
  digits = try word.strip_suffix("%")
  if not is_plain_number(digits) { return none }
  Percent.of(try FourPlaces.read(digits))
}

fn parse_band(word: Str) -> Band {
  (from, some(percent)) = word.cut(':') else fail Mistake.band
  rate = parse_rate(percent) else fail Mistake.band
  Band { from: parse_amount(from), rate }
}

fn parse_rule(basis: Str, words: [Str]) -> Rule {
  has_cap = words.size >= 2 and words[words.size - 2] == "cap"
  band_words = if has_cap { words[..words.size - 2] } else { words }
  if band_words.is_empty() { fail Mistake.deduction }

  var bands = List<Band>()
  for word in band_words { bands.push(parse_band(word)) }

  Rule {
    basis: Basis.from_name(basis) else fail Mistake.deduction,
    bands: Bands.of(bands) else fail Mistake.band_order,
    cap: if has_cap { parse_amount(words[words.size - 1]) } else { none },
  }
}

// An editor may start a new line at one of these, so a name or a comment mustn't run on past it.
fn is_line_break(c: Char) -> Bool {
  c is '\r' | '\u{b}' | '\u{c}' | '\u{85}' | '\u{2028}' | '\u{2029}'
}

// Returns none for a comment or a blank line.
fn parse_line(line: Str) -> Change? {
  if line.is_blank() { return none }
  content = line.trim()
  if content.chars.any(c => is_line_break(c)) { fail Mistake.line_break }
  if content.starts_with("#") { none } else { parse_change(content) }
}

fn parse_change(line: Str) -> Change {
  words = line.words().list()
  if not words.all(word => is_printable(word)) { fail Mistake.unprintable }

  match words {
    ["employee", id, _, ..] => :employee(id, words[2..].join(" "))
    ["rename", id, _, ..] => :rename(id, words[2..].join(" "))
    ["salary", id, month, amount] => :salary(id, parse_month(month), parse_amount(amount))
    ["bonus", id, month, amount] => :bonus(id, parse_month(month), parse_amount(amount))
    ["deduction", name, month, basis, ..] => {
      :deduction(name, parse_month(month), parse_rule(basis, words[4..]))
    }
    ["new", "deduction", name, month, basis, ..] => {
      :new_deduction(name, parse_month(month), parse_rule(basis, words[5..]))
    }
    ["cancel", "salary", id, month] => :cancel_salary(id, parse_month(month))
    ["cancel", "deduction", name, month] => :cancel_deduction(name, parse_month(month))
    ["protect", rate] => :protect(parse_rate(rate) else fail Mistake.protect)
    ["installment", id, amount] => :installment(id, parse_amount(amount))
    ["cancel", "installment", id] => :cancel_installment(id)
    ["repayment", id, amount] => :repayment(id, parse_signed_amount(amount))
    ["write-off", id, amount] => :write_off(id, parse_signed_amount(amount))
    ["round", unit] => :round(parse_unit(unit))
    ["employee" | "rename", ..] => fail Mistake.employee
    ["salary" | "bonus", ..] => fail Mistake.pay
    ["deduction", ..] | ["new", "deduction", ..] => fail Mistake.deduction
    ["new", ..] => fail Mistake.new
    ["protect", ..] => fail Mistake.protect
    ["installment", ..] => fail Mistake.installment
    ["repayment" | "write-off", ..] => fail Mistake.settlement
    ["round", ..] => fail Mistake.round
    ["cancel", ..] => fail Mistake.cancel
    else => fail Mistake.unknown
  }
}

// What a change sets. Of two changes with the same subject, the second would hide the first.
fn subject(change: Change) -> Text {
  match change {
    :employee(id, _) | :rename(id, _) => "the name of {id}"
    :salary(id, from, _) | :cancel_salary(id, from) => "the salary of {id} from {from}"
    :bonus(id, month, _) => "the bonus of {id} for {month}"
    :deduction(name, from, _) | :new_deduction(name, from, _) | :cancel_deduction(name, from) => {
      "the rule for {name} from {from}"
    }
    :protect(_) => "the protected share"
    :installment(id, _) | :cancel_installment(id) => "the installment of {id}"
    :repayment(id, _) => "the repayment of {id}"
    :write_off(id, _) => "the write-off of {id}"
    :round(_) => "the rounding unit"
  }
}

pub fn parse(file: [u8]) -> List<Change> {
  // This looks at the bytes, since a cut can fall inside a letter.
  if not file.is_empty() and file.last() != '\n' {
    last_line = file.count(byte => byte == '\n') + 1
    fail Refused { message: "line {last_line}: {Mistake.cut_short.message}" }
  }

  text = file.utf8() else fail Refused { message: "the changes aren't UTF-8 text" }
  var changes = List<Change>(), subjects = Set<Text>()
  for index, line in text.lines() {
    parsed = parse_line(line) catch mistake {
      fail Refused { message: "line {index + 1}: {mistake.message}" }
    }

    change = parsed else continue
    if subjects.has(subject(change)) {
      fail Refused { message: "line {index + 1}: {subject(change)} is set twice" }
    }

    subjects.add(subject(change))
    changes.push(change)
  }

  if changes.is_empty() { fail Refused { message: "there are no changes to apply" } }
  changes
}

fn format_rate(rate: Percent) -> Text { "{rate.text().without_trailing_zeros()}%" }

fn format_rule(rule: Rule) -> Text {
  var text = "{rule.basis.name}"
  for band in rule.bands { text.add(" {band.from}:{format_rate(band.rate)}") }

  if rule.cap is some(cap) { text.add(" cap {cap}") }
  text
}

pub fn format(change: Change) -> Text {
  match change {
    :employee(id, name) => "employee {id} {name}"
    :rename(id, name) => "rename {id} {name}"
    :salary(id, from, amount) => "salary {id} {from} {amount}"
    :cancel_salary(id, from) => "cancel salary {id} {from}"
    :bonus(id, month, amount) => "bonus {id} {month} {amount}"
    :deduction(name, from, rule) => "deduction {name} {from} {format_rule(rule)}"
    :new_deduction(name, from, rule) => "new deduction {name} {from} {format_rule(rule)}"
    :cancel_deduction(name, from) => "cancel deduction {name} {from}"
    :protect(share) => "protect {format_rate(share)}"
    :installment(id, amount) => "installment {id} {amount}"
    :cancel_installment(id) => "cancel installment {id}"
    :repayment(id, amount) => "repayment {id} {amount}"
    :write_off(id, amount) => "write-off {id} {amount}"
    :round(unit) => "round {unit}"
  }
}
