// The bureau's deductions: bands of pay with a rate for each, and a yearly cap.
import ./amounts { Amount, Money }

pub type FourPlaces = Decimal(4)
pub type Percent = FourPlaces where 0 <= it <= 100

// The rate applies to the pay above `from`, up to where the next band begins.
pub data Band { from: Amount, rate: Percent }

pub type Bands = List<Band> where every i in 1..it.size { it[i - 1].from < it[i].from }

// What the bands measure: each month's pay by itself, or the year's pay so far.
pub type Basis = monthly | yearly

pub data Rule { basis: Basis, bands: Bands, cap: Amount? = none }

// An employee's running totals for the year before this month: gross pay, and one deduction.
pub data SoFar { gross: Money, deducted: Money }

pub const whole_rate = 1_000_000  // 100%, in a Percent's units

// What the first `count` bands take from this many cents, in millionths of a cent.
spec fn exact_charge(bands: [Band], count: Int, cents: Int) -> Int {
  if count <= 0 or count > bands.size { return 0 }
  band = bands[count - 1]
  top = if count < bands.size { min(cents, bands[count].from.units) } else { cents }
  exact_charge(bands, count - 1, cents) + max(top - band.from.units, 0) * band.rate.units
}

// This is why the rise in a charge, which is what a month deducts, is never negative.
proof fn more_pay_is_never_charged_less(bands: [Band], count: Int, less: Int, more: Int) {
  require less <= more
  claim 0 <= exact_charge(bands, count, less) <= exact_charge(bands, count, more)

  if count > 0 { more_pay_is_never_charged_less(bands, count - 1, less, more) }
}

// The bands don't overlap and no rate is above 100%, so they take no more than the extra pay.
proof fn extra_pay_covers_its_charge(bands: Bands, count: Int, less: Int, more: Int) {
  require less <= more, 0 <= count <= bands.size

  spec end = if count < bands.size { bands[count].from.units } else { more }
  claim exact_charge(bands, count, more) - exact_charge(bands, count, less)
    <= (min(more, end) - min(less, end)) * 1_000_000

  if count > 0 { extra_pay_covers_its_charge(bands, count - 1, less, more) }
}

spec fn rounded_charge(bands: [Band], cents: Int) -> Int {
  (exact_charge(bands, bands.size, cents) + 500_000) / 1_000_000
}

// The cents that a rule takes from `gross`, after the year's `earned` and `taken` so far.
pub spec fn Rule.cents_due(self, earned: Int, taken: Int, gross: Int) -> Int {
  by_bands = match @basis {
    :monthly => rounded_charge(@bands, gross)
    :yearly => rounded_charge(@bands, earned + gross) - rounded_charge(@bands, earned)
  }

  if @cap is some(cap) { min(by_bands, max(cap.units - taken, 0)) } else { by_bands }
}

// The part of the pay that falls in one band.
fn part_in_band(bands: [Band], index: Size, pay: Money) -> Money {
  require index < bands.size

  top = if bands.get(index + 1) is some(next) { min(pay, next.from) } else { pay }
  if top > bands[index].from { top - bands[index].from } else { 0 }
}

// What the bands take from this much pay. It's rounded once, to the nearest cent, and a half up.
fn charge(bands: [Band], pay: Money) -> Money {
  claim result.units == rounded_charge(bands, pay.units)

  var exact: i128 = 0
  for index, band in bands {
    exact += i128(part_in_band(bands, index, pay).units) * band.rate.units
  }

  Money.units(Int((exact + whole_rate / 2) / whole_rate))
}

// What the rule takes from a month's gross pay. Yearly bands take the rise in their charge on the
// running total, so that rounding doesn't build up over the year.
pub fn Rule.due(self, so_far: SoFar, gross: Money) -> Money {
  require gross >= 0
  claim result.units == @cents_due(so_far.gross.units, so_far.deducted.units, gross.units)
  claim result >= 0
  claim result <= gross
  claim if @cap is some(cap) { result == 0 or so_far.deducted + result <= cap }

  start: Money = match @basis {
    :monthly => 0
    :yearly => so_far.gross
  }

  proof more_pay_is_never_charged_less(@bands, @bands.size, start.units, start.units + gross.units)
  proof extra_pay_covers_its_charge(@bands, @bands.size, start.units, start.units + gross.units)
  uncapped = charge(@bands, start + gross) - charge(@bands, start)
  cap = @cap else return uncapped

  // A cap that's lowered during the year may have been passed already, and nothing is given back.
  if so_far.deducted >= cap { 0 } else { min(uncapped, cap - so_far.deducted) }
}
