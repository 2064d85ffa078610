// Recalculates the books from their first month, and checks them against the payslips.
import time { YearMonth }
import ./amounts { Amounts, Money }
import ./books { Books }
import ./failures { Damaged }
import ./payslips { Outstanding }
import ./revisions { Revision }
import ./settlements { Standing }
import ./sheets { Sheet }

// One employee's net pay since the books began.
pub data Balance {
  paid: Money = 0,
  standing: Standing = Standing {},
  outstanding: Money = 0,
  recalculated: Money = 0,
}

// What the payslips and the outstanding lines show for a month of an employee's pay, less what's
// recalculated for it. One that comes to zero is dropped, so only corrected months take up memory.
type Gaps { by_month: Map<(YearMonth, Text), Amounts> = Map() }

fn Gaps.add(edit self, month: YearMonth, id: Str, figures: Amounts) {
  if figures.is_zero() { return }
  key = (month, Text(id))
  gap = if @by_month.swap_remove(key) is some(earlier) { earlier.plus(figures) } else { figures }
  if not gap.is_zero() { @by_month[key] = gap }
}

fn Gaps.add_lines(edit self, id: Str, owed: Outstanding) {
  for line in owed.adjustments { @add(line.month, id, line.difference) }
}

// This reads every file in the books, so it tests every checksum too.
pub fn verify(books: Books) -> Map<Text, Balance> {
  claim if succeeds {
    every _, balance in result {
      balance.paid - balance.standing.repaid - balance.standing.written_off + balance.outstanding
        == balance.recalculated
    }
  }

  var balances = Map<Text, Balance>(), gaps = Gaps {}, sheet = Sheet {}
  for month in books.history.closed_months() {
    sheet = sheets.calculate(books.history.terms, month, sheet)
    if revisions.between(books.sheet(month), sheet) != Revision {} {
      fail Damaged { message: "{month} differs from its recalculation" }
    }

    run = books.pay_run(month)
    for id, pay in sheet.lines {
      balances.get_or_insert(id, Balance {}).recalculated += pay.earned.net()
      if not run.payslips.has(id) { gaps.add(month, id, Amounts {}.minus(pay.earned)) }
    }

    for id, payslip in run.payslips {
      edit balance = balances.get_or_insert(id, Balance {})
      balance.paid += payslip.paid
      for row in payslip.brought_forward.settlements { balance.standing.add(row) }
      gaps.add(month, id, payslip.pay.earned.minus(sheet.pay(id).earned))
      gaps.add_lines(id, payslip.brought_forward)
    }
  }

  accounts = books.accounts()
  for id, owed in accounts.owed {
    edit balance = balances.get_or_insert(id, Balance {})
    balance.outstanding = owed.total()
    for row in owed.settlements { balance.standing.add(row) }
    gaps.add_lines(id, owed)
  }

  for id, balance in balances {
    kept = balance.paid - balance.standing.repaid - balance.standing.written_off
    gap = kept + balance.outstanding - balance.recalculated
    if gap != 0 { fail Damaged { message: "the pay of {id} is out by {gap}" } }
    if balance.standing != accounts.stands(id) {
      fail Damaged {
        message: "the rows of {id} don't add up to what stands repaid and written off",
      }
    }
  }

  // The net can balance though a line is missing, names the wrong month or has the wrong deduction.
  if gaps.by_month.keys().min() is some((month, id)) {
    fail Damaged { message: "the lines of {id} for {month} don't add up to its recalculation" }
  }

  balances
}
