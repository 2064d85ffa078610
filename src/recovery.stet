// How much of a debt one payslip takes back from the month's own net pay.
import ./amounts { Amount, Money }
import ./deductions { Percent, whole_rate }

// `protected` is the share of the net pay that's always paid, and `installment` is the most that's
// taken.
pub data Limits { protected: Percent = 0, installment: Amount? = none }

// It's rounded up to the cent.
spec fn Limits.cents_protected(self, net: Int) -> Int {
  (net * @protected.units + 999_999) / 1_000_000
}

pub spec fn Limits.cents_recovered(self, debt: Int, net: Int) -> Int {
  most = min(debt, net - @cents_protected(net))
  if @installment is some(installment) { min(most, installment.units) } else { most }
}

// Paying this many cents, in a month with this net pay, is within the limits.
pub spec fn Limits.allow(self, paid: Int, net: Int) -> Bool {
  paid * 1_000_000 >= net * @protected.units
    and if @installment is some(installment) { net - paid <= installment.units }
}

// The most of a month's net pay that can be kept from the employee.
pub fn Limits.most_taken(self, net: Money) -> Money {
  require net >= 0
  claim 0 <= result <= net
  claim every paid: Int {
    @allow(paid, net.units) == (paid >= net.units - result.units)
  }

  exact = i128(net.units) * @protected.units
  most = net - Money.units(Int((exact + whole_rate - 1) / whole_rate))
  if @installment is some(installment) { min(most, Money(installment)) } else { most }
}

pub fn Limits.recover(self, debt: Money, net: Money) -> Money {
  require debt >= 0, net >= 0
  claim result.units == @cents_recovered(debt.units, net.units)
  claim 0 <= result <= debt and result <= net
  claim @allow(net.units - result.units, net.units)

  min(debt, @most_taken(net))
}
