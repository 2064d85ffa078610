// Recalculates the books from their first month, and checks them against the payslips.
import ./amounts { Money }
import ./books { Books }
import ./failures { Damaged }
import ./revisions { Revision }
import ./sheets { Sheet }

// One employee's net pay since the books began.
pub data Balance { paid: Money = 0, outstanding: Money = 0, recalculated: Money = 0 }

// This reads every file in the books, so it tests every checksum too.
pub fn verify(books: Books) -> Map<Text, Balance> {
  claim if succeeds {
    every _, balance in result { balance.paid + balance.outstanding == balance.recalculated }
  }

  var balances = Map<Text, Balance>(), sheet = Sheet {}
  for month in books.history.closed_months() {
    sheet = sheets.calculate(books.history.terms, month, sheet)
    if revisions.between(books.sheet(month), sheet) != Revision {} {
      fail Damaged { message: "{month} differs from its recalculation" }
    }

    for id, pay in sheet.lines {
      balances.get_or_insert(id, Balance {}).recalculated += pay.earned.net()
    }

    for id, payslip in books.pay_run(month).payslips {
      balances.get_or_insert(id, Balance {}).paid += payslip.paid
    }
  }

  for id, owed in books.outstanding() {
    balances.get_or_insert(id, Balance {}).outstanding = owed.total()
  }

  for id, balance in balances {
    gap = balance.paid + balance.outstanding - balance.recalculated
    if gap != 0 { fail Damaged { message: "the pay of {id} is out by {gap}" } }
  }

  balances
}
