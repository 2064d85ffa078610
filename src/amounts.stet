// Money, and the figures that a month's pay, a running total and an adjustment all have.
import json { Json }

pub type Money = Decimal(2)

// An amount that a person enters. The bound lets 64 bits hold a year's total for 380,000 employees
// who all have the largest salary and bonus.
pub type Amount = Money where 0 <= it <= 9_999_999_999.99

// An amount that's repaid or written off. A negative one undoes a mistake.
pub type SignedAmount = Money where it != 0 and -9_999_999_999.99 <= it <= 9_999_999_999.99

// What a payslip's total is rounded to a multiple of.
pub type Unit = Money where 0.01 <= it <= 100

// Gross pay, and what each deduction takes from it. In a difference, any of them may be negative.
pub data Amounts { gross: Money = 0, deductions: Map<Text, Money> = Map() }

pub Amounts is Json

// A claim about every Figure is about gross pay, net pay and each deduction.
pub type Figure = gross | net | deduction(Text)

pub spec fn Amounts.cents(self, figure: Figure) -> Int {
  match figure {
    :gross => @gross.units
    :net => @gross.units - @deductions.values().sum().units
    :deduction(name) => (@deductions.get(name) else 0).units
  }
}

// Equal Maps may list their entries in different orders.
pub proof fn equal_figures(a: Amounts, b: Amounts) {
  claim if a == b {
    every figure: Figure { a.cents(figure) == b.cents(figure) }
  }

  if a == b { permutation_of_equal_maps(a.deductions, b.deductions) }
}

pub fn Amounts.deducted(self, name: Str) -> Money { @deductions.get(name) else 0 }

pub fn Amounts.net(self) -> Money { @gross - @deductions.values().sum() }

pub fn Amounts.is_zero(self) -> Bool { @gross == 0 and @deductions.is_empty() }

// A deduction that comes to zero is left out, so that equal figures compare as equal.
pub fn Amounts.deduct(edit self, name: Str, amount: Money) {
  claim @gross == old @gross
  claim @cents(:net) == (old self).cents(:net) - amount.units
  claim @deducted(name) == (old self).deducted(name) + amount
  claim every other: Text {
    other == name or @deducted(other) == (old self).deducted(other)
  }

  total = @deducted(name) + amount
  if total == 0 { _ = @deductions.swap_remove(name) } else { @deductions[name] = total }
}

pub fn Amounts.plus(self, other: Amounts) -> Amounts {
  claim every figure: Figure { result.cents(figure) == @cents(figure) + other.cents(figure) }

  var sum = Amounts { ..copy self, gross: @gross + other.gross }
  for name, amount in other.deductions {
    invariant sum.deductions.values().sum() + _rest.entry_list().sum(entry => entry.value)
      == @deductions.values().sum() + other.deductions.values().sum()
    invariant every each: Text {
      sum.deducted(each)
        == @deducted(each) + (if _rest.has(each) { 0 } else { other.deducted(each) })
    }

    sum.deduct(name, amount)
  }

  sum
}

pub fn Amounts.minus(self, other: Amounts) -> Amounts {
  claim every figure: Figure { result.cents(figure) == @cents(figure) - other.cents(figure) }

  var difference = Amounts { ..copy self, gross: @gross - other.gross }
  for name, amount in other.deductions {
    invariant difference.deductions.values().sum() - _rest.entry_list().sum(entry => entry.value)
      == @deductions.values().sum() - other.deductions.values().sum()
    invariant every each: Text {
      difference.deducted(each)
        == @deducted(each) - (if _rest.has(each) { 0 } else { other.deducted(each) })
    }

    difference.deduct(name, -amount)
  }

  difference
}
