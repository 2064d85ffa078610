// Books that earlier versions of the program wrote, byte for byte.
import server/scenarios { CommandResult, run_command }
import ./bureau { apply, failure, payroll, refusal, with_machine }
import ./by_hand { put }

// All of these books open in January 2026.
fn put_opening() {
  put(
    "000001/entry.jsonl",
    `{"open":"2026-01"}`,
    "4a08853dd625ee8fe52a6a73de4f7496b612174d4361381674ddbc1d4bf787f0",
  )
}

// A plain `deduction` line has started Ann's tax, and January is closed.
fn put_books() {
  put_opening()
  put(
    "000002/entry.jsonl",
    `{"apply":["Staff",[{"deduction":["tax","2026-01",{"basis":"monthly","bands":[{"from":1000.00,"rate":20.0000}]}]},{"employee":["ann","Ann Lee"]},{"salary":["ann","2026-01",3000.00]}]]}`,
    "2da8fb2958b3d2f8c2c8c5266b22b64c05d6cd252deca3dc8399dabea999e426",
  )
  put(
    "000003/entry.jsonl",
    `{"close":"2026-01"}`,
    "140e5172a0f4cf002f23dc9c9b1175c0afe1478c5dcf05d7e522fa892bfd012c",
  )
  put(
    "000003/2026-01.jsonl",
    `{"lines":{"ann":{"earned":{"gross":3000.00,"deductions":{"tax":400.00}},"year_to_date":{"gross":3000.00,"deductions":{"tax":400.00}}}},"differences":{}}`,
    "453955bbd5f4f3f3d9f14222c8222a31356d995872523d42984d024566609f77",
  )
  put(
    "000003/payslips.jsonl",
    `{"payslips":{"ann":{"name":"Ann Lee","pay":{"earned":{"gross":3000.00,"deductions":{"tax":400.00}},"year_to_date":{"gross":3000.00,"deductions":{"tax":400.00}}},"brought_forward":{"adjustments":[],"overpaid":0.00},"paid":2600.00,"still_overpaid":0.00}}}`,
    "5253079d6b50192ea06e670425d4c262777100f497221d794a0be00d3f79a647",
  )
}

const dues = "deduction union 2026-01 monthly 0:1%\n"

fn put_interrupted_dues() {
  put(
    "staged-entry/entry.jsonl",
    `{"apply":["Dues",[{"deduction":["union","2026-01",{"basis":"monthly","bands":[{"from":0.00,"rate":1.0000}]}]}]]}`,
    "095c56e857a5528de543399fbde75ad836356b588f72d88f33abba8548b6c4f0",
  )
}

test "old books print and verify as they did, and their deductions can be changed" with scenarios {
  with_machine(() => {
    put_books()
    expect payroll("history") == """
      Entry 1 opens the books from 2026-01.
      Entry 2 records "Staff".
        deduction tax 2026-01 monthly 1000.00:20%
        employee ann Ann Lee
        salary ann 2026-01 3000.00
      Entry 3 closes 2026-01.

      """
    expect payroll("verify") == """
      employee     paid  outstanding  recalculated
      ann       2600.00         0.00       2600.00
      The books balance.

      """
    expect failure(1, "apply - --label Rate", "new deduction tax 2026-02 monthly 1000:21%\n")
      == "there's already a deduction tax"
    _ = apply("Rate", "deduction tax 2026-02 monthly 1000:21%")
    _ = payroll("close 2026-02")
    expect payroll("payslips 2026-02").contains("Pay for 2026-02  3000.00  420.00  2580.00\n")
  })
}

test "a deduction that was being started in old books can be finished" with scenarios {
  with_machine(() => {
    put_books()
    put_interrupted_dues()
    expect payroll(each("resume", "apply - --label Dues"), dues)
      == "Entry 4 corrects 2026-01 for \"Dues\".\n"
    expect payroll("apply - --label Dues", dues).starts_with("Nothing to do")
    expect payroll("outstanding") == """
      Ann Lee (ann)                 gross  union     net
      Adjustment for 2026-01: Dues   0.00  30.00  -30.00
      OUTSTANDING                                 -30.00

      """
  })
}

// Two months are closed, and their payslips have no field for repayments or write-offs.
fn put_two_months() {
  put_opening()
  put(
    "000002/entry.jsonl",
    `{"apply":["Staff",[{"new_deduction":["tax","2026-01",{"basis":"monthly","bands":[{"from":1000.00,"rate":20.0000}]}]},{"employee":["ann","Ann Lee"]},{"salary":["ann","2026-01",3000.00]},{"employee":["bob","Bob Roy"]},{"salary":["bob","2026-01",2000.00]},{"employee":["cy","Cy Dunn"]},{"salary":["cy","2026-01",2000.00]}]]}`,
    "ea4b526f64c7cddc47c5e4a094bd762ffcc5beb036d0b60a38abace33b709024",
  )
  put(
    "000003/2026-01.jsonl",
    `{"lines":{"ann":{"earned":{"gross":3000.00,"deductions":{"tax":400.00}},"year_to_date":{"gross":3000.00,"deductions":{"tax":400.00}}},"bob":{"earned":{"gross":2000.00,"deductions":{"tax":200.00}},"year_to_date":{"gross":2000.00,"deductions":{"tax":200.00}}},"cy":{"earned":{"gross":2000.00,"deductions":{"tax":200.00}},"year_to_date":{"gross":2000.00,"deductions":{"tax":200.00}}}},"differences":{}}`,
    "452d1c1fc172ffc0d63627e4bf3cd50c3c6dce9ae09ee2a30661a16e9335fd19",
  )
  put(
    "000003/entry.jsonl",
    `{"close":"2026-01"}`,
    "ca1c25edc119265dd0b4aa95d4e42d04b51717317b51a50ec37a7674e93a9833",
  )
  put(
    "000003/payslips.jsonl",
    `{"payslips":{"ann":{"name":"Ann Lee","pay":{"earned":{"gross":3000.00,"deductions":{"tax":400.00}},"year_to_date":{"gross":3000.00,"deductions":{"tax":400.00}}},"brought_forward":{"adjustments":[],"overpaid":0.00},"paid":2600.00,"still_overpaid":0.00},"bob":{"name":"Bob Roy","pay":{"earned":{"gross":2000.00,"deductions":{"tax":200.00}},"year_to_date":{"gross":2000.00,"deductions":{"tax":200.00}}},"brought_forward":{"adjustments":[],"overpaid":0.00},"paid":1800.00,"still_overpaid":0.00},"cy":{"name":"Cy Dunn","pay":{"earned":{"gross":2000.00,"deductions":{"tax":200.00}},"year_to_date":{"gross":2000.00,"deductions":{"tax":200.00}}},"brought_forward":{"adjustments":[],"overpaid":0.00},"paid":1800.00,"still_overpaid":0.00}}}`,
    "4317bec85643fc72d76a7d6f80ca0974433ae72c047f85a770237fa6d8d0ef0a",
  )
  put(
    "000004/2026-02.jsonl",
    `{"lines":{"ann":{"earned":{"gross":3000.00,"deductions":{"tax":400.00}},"year_to_date":{"gross":6000.00,"deductions":{"tax":800.00}}},"bob":{"earned":{"gross":2000.00,"deductions":{"tax":200.00}},"year_to_date":{"gross":4000.00,"deductions":{"tax":400.00}}},"cy":{"earned":{"gross":2000.00,"deductions":{"tax":200.00}},"year_to_date":{"gross":4000.00,"deductions":{"tax":400.00}}}},"differences":{}}`,
    "60dfc7b8277b9d36151e7d2300036f03266eb6d621cc523fd0253b57d36e477b",
  )
  put(
    "000004/entry.jsonl",
    `{"close":"2026-02"}`,
    "f4ef9e2c48fad68e05f063fa4571371c5a7ae2e18704570477c8c651f9a78faf",
  )
  put(
    "000004/payslips.jsonl",
    `{"payslips":{"ann":{"name":"Ann Lee","pay":{"earned":{"gross":3000.00,"deductions":{"tax":400.00}},"year_to_date":{"gross":6000.00,"deductions":{"tax":800.00}}},"brought_forward":{"adjustments":[],"overpaid":0.00},"paid":2600.00,"still_overpaid":0.00},"bob":{"name":"Bob Roy","pay":{"earned":{"gross":2000.00,"deductions":{"tax":200.00}},"year_to_date":{"gross":4000.00,"deductions":{"tax":400.00}}},"brought_forward":{"adjustments":[],"overpaid":0.00},"paid":1800.00,"still_overpaid":0.00},"cy":{"name":"Cy Dunn","pay":{"earned":{"gross":2000.00,"deductions":{"tax":200.00}},"year_to_date":{"gross":4000.00,"deductions":{"tax":400.00}}},"brought_forward":{"adjustments":[],"overpaid":0.00},"paid":1800.00,"still_overpaid":0.00}}}`,
    "c631478dccb359998a31485c21646c8163d5d2a67949203d571e3829409ce3c9",
  )
}

test "overpayments in old books are limited, repaid, written off and reversed" with scenarios {
  with_machine(() => {
    put_two_months()
    expect apply(
      "Cuts",
      """
        repayment bob 1000
        salary ann 2026-01 1500.02
        salary bob 2026-02 0
        salary cy 2026-01 1500
        protect 60%
        installment ann 600
        installment cy 250
        """,
    ) == "Entry 5 corrects 2026-01 to 2026-02 for \"Cuts\".\n"
    expect payroll("close 2026-03") == "Entry 6 closes 2026-03.\n"
    expect payroll("payslips 2026-03") == """
      Ann Lee (ann)                    gross      tax       net
      Pay for 2026-03                1500.02   100.00   1400.02
      Adjustment for 2026-01: Cuts  -1499.98  -300.00  -1199.98
      Adjustment for 2026-02: Cuts  -1499.98  -300.00  -1199.98
      Overpayment carried forward                       1839.96
      PAID                                               840.02
      Year to date                   4500.06   300.00   4200.06

      Bob Roy (bob)                    gross      tax       net
      Pay for 2026-03                   0.00     0.00      0.00
      Adjustment for 2026-02: Cuts  -2000.00  -200.00  -1800.00
      Repaid: Cuts                                      1000.00
      Overpayment carried forward                        800.00
      PAID                                                 0.00
      Year to date                   2000.00   200.00   1800.00

      Cy Dunn (cy)                    gross      tax      net
      Pay for 2026-03               1500.00   100.00  1400.00
      Adjustment for 2026-01: Cuts  -500.00  -100.00  -400.00
      Adjustment for 2026-02: Cuts  -500.00  -100.00  -400.00
      Overpayment carried forward                      550.00
      PAID                                            1150.00
      Year to date                  4500.00   300.00  4200.00

      """
    expect failure(1, "apply - --label Settle", "repayment bob 500\nwrite-off bob 300.01\n")
      == "bob owes only 800.00"
    expect apply("Settle", "write-off bob 900\nrepayment bob -100\nwrite-off cy 50")
      == "Entry 7 records \"Settle\".\n"
    expect apply("Last days", "salary bob 2026-02 1200\nsalary bob 2026-03 0")
      == "Entry 8 corrects 2026-02 to 2026-03 for \"Last days\".\n"
    expect payroll("outstanding") == """
      Ann Lee (ann)                gross       net
      Overpayment brought forward         -1839.96
      OUTSTANDING                         -1839.96

      Bob Roy (bob)                        gross    tax      net
      Overpayment brought forward                        -800.00
      Adjustment for 2026-02: Last days  1200.00  40.00  1160.00
      Repaid: Settle                                     -100.00
      Written off: Settle                                 900.00
      Write-off reversed: Last days                      -900.00
      OUTSTANDING                                         260.00

      Cy Dunn (cy)                 gross      net
      Overpayment brought forward         -550.00
      Written off: Settle                   50.00
      OUTSTANDING                         -500.00

      """
    expect payroll("verify") == """
      employee     paid  repaid  written off  outstanding  recalculated
      ann       6040.02    0.00         0.00     -1839.96       4200.06
      bob       3600.00  900.00         0.00       260.00       2960.00
      cy        4750.00    0.00        50.00      -500.00       4200.00
      The books balance.

      """
  })
}

// January is closed, and its payslips have no field for odd change.
fn put_unrounded_month() {
  put_opening()
  put(
    "000002/entry.jsonl",
    `{"apply":["Staff",[{"new_deduction":["tax","2026-01",{"basis":"monthly","bands":[{"from":0.00,"rate":20.0000}]}]},{"employee":["ann","Ann Lee"]},{"salary":["ann","2026-01",2344.26]},{"employee":["bob","Bob Ray"]},{"salary":["bob","2026-01",1250.00]},{"employee":["cy","Cy Ng"]},{"salary":["cy","2026-01",904.50]},{"employee":["di","Di Fox"]},{"salary":["di","2026-01",2003.00]}]]}`,
    "bb3ee3e7044da2200c24e7a78aa64d130ba4ae3c56599bc51b2ee159dd6a4c98",
  )
  put(
    "000003/2026-01.jsonl",
    `{"lines":{"ann":{"earned":{"gross":2344.26,"deductions":{"tax":468.85}},"year_to_date":{"gross":2344.26,"deductions":{"tax":468.85}}},"bob":{"earned":{"gross":1250.00,"deductions":{"tax":250.00}},"year_to_date":{"gross":1250.00,"deductions":{"tax":250.00}}},"cy":{"earned":{"gross":904.50,"deductions":{"tax":180.90}},"year_to_date":{"gross":904.50,"deductions":{"tax":180.90}}},"di":{"earned":{"gross":2003.00,"deductions":{"tax":400.60}},"year_to_date":{"gross":2003.00,"deductions":{"tax":400.60}}}},"differences":{}}`,
    "fcfec34335c4fd859251eed9cc631cfe9424d55ae1f86f39f229926c53f8fec7",
  )
  put(
    "000003/entry.jsonl",
    `{"close":"2026-01"}`,
    "6772b1a531129690337df49f15f5c661260746b4df126a09a4811b8cd38221ba",
  )
  put(
    "000003/payslips.jsonl",
    `{"payslips":{"ann":{"name":"Ann Lee","pay":{"earned":{"gross":2344.26,"deductions":{"tax":468.85}},"year_to_date":{"gross":2344.26,"deductions":{"tax":468.85}}},"brought_forward":{"adjustments":[],"overpaid":0.00,"settlements":[]},"paid":1875.41,"still_overpaid":0.00},"bob":{"name":"Bob Ray","pay":{"earned":{"gross":1250.00,"deductions":{"tax":250.00}},"year_to_date":{"gross":1250.00,"deductions":{"tax":250.00}}},"brought_forward":{"adjustments":[],"overpaid":0.00,"settlements":[]},"paid":1000.00,"still_overpaid":0.00},"cy":{"name":"Cy Ng","pay":{"earned":{"gross":904.50,"deductions":{"tax":180.90}},"year_to_date":{"gross":904.50,"deductions":{"tax":180.90}}},"brought_forward":{"adjustments":[],"overpaid":0.00,"settlements":[]},"paid":723.60,"still_overpaid":0.00},"di":{"name":"Di Fox","pay":{"earned":{"gross":2003.00,"deductions":{"tax":400.60}},"year_to_date":{"gross":2003.00,"deductions":{"tax":400.60}}},"brought_forward":{"adjustments":[],"overpaid":0.00,"settlements":[]},"paid":1602.40,"still_overpaid":0.00}},"standing":{}}`,
    "9d69fd83a5e87116b1926f8974558eed7de8159ea566f1dd0eda33d888666f7c",
  )
}

test "old books start to pay in round amounts" with scenarios {
  with_machine(() => {
    put_unrounded_month()
    expect apply("Cash", "round 5") == "Entry 4 records \"Cash\".\n"
    expect payroll("close 2026-02") == "Entry 5 closes 2026-02.\n"
    expect apply("Review", "bonus ann 2026-02 101\nsalary cy 2026-03 0\nsalary di 2026-02 1900")
      == "Entry 6 corrects 2026-02 for \"Review\".\n"
    expect payroll("outstanding") == """
      Ann Lee (ann)                    gross    tax    net
      Rounding brought forward                        0.41
      Adjustment for 2026-02: Review  101.00  20.20  80.80
      OUTSTANDING                                    81.21

      Cy Ng (cy)                gross   net
      Rounding brought forward         3.60
      OUTSTANDING                      3.60

      Di Fox (di)                       gross     tax     net
      Rounding brought forward                           2.40
      Adjustment for 2026-02: Review  -103.00  -20.60  -82.40
      OUTSTANDING                                      -80.00

      """
    expect payroll("close 2026-03") == "Entry 7 closes 2026-03.\n"
    expect payroll("payslips 2026-03") == """
      Ann Lee (ann)                     gross      tax      net
      Pay for 2026-03                 2344.26   468.85  1875.41
      Rounding brought forward                             0.41
      Adjustment for 2026-02: Review   101.00    20.20    80.80
      Rounding carried forward                            -1.62
      PAID                                              1955.00
      Year to date                    7133.78  1426.75  5707.03

      Bob Ray (bob)      gross     tax      net
      Pay for 2026-03  1250.00  250.00  1000.00
      PAID                              1000.00
      Year to date     3750.00  750.00  3000.00

      Cy Ng (cy)                  gross     tax      net
      Pay for 2026-03              0.00    0.00     0.00
      Rounding brought forward                      3.60
      PAID                                          3.60
      Year to date              1809.00  361.80  1447.20

      Di Fox (di)                       gross      tax      net
      Pay for 2026-03                 1900.00   380.00  1520.00
      Rounding brought forward                             2.40
      Adjustment for 2026-02: Review  -103.00   -20.60   -82.40
      PAID                                              1440.00
      Year to date                    5803.00  1160.60  4642.40

      """
    expect payroll("verify") == """
      employee     paid  outstanding  recalculated
      ann       5705.41         1.62       5707.03
      bob       3000.00         0.00       3000.00
      cy        1447.20         0.00       1447.20
      di        4642.40         0.00       4642.40
      The books balance.

      """
    expect failure(1, "apply - --label Notes", "round 100.01\n")
      == "line 1: expected round AMOUNT, with an amount from 0.01 to 100.00 in whole cents"
  })
}

// Ann, Bob and Cy each have a raise in June, and a write-off that a mistaken bonus has reversed.
fn put_reversed_write_offs() {
  put_opening()
  put(
    "000002/entry.jsonl",
    `{"apply":["Staff",[{"new_deduction":["tax","2026-01",{"basis":"monthly","bands":[{"from":0.00,"rate":20.0000}]}]},{"employee":["ann","Ann Lee"]},{"salary":["ann","2026-01",3000.00]},{"salary":["ann","2026-06",3500.00]},{"employee":["bob","Bob Ray"]},{"salary":["bob","2026-01",3000.00]},{"salary":["bob","2026-06",3500.00]},{"employee":["cy","Cy Ng"]},{"salary":["cy","2026-01",3000.00]},{"salary":["cy","2026-06",3500.00]}]]}`,
    "0399de22cb59f55034b519d4c4ef4131f2eb0a15a45e77e0ffd292298faaa748",
  )
  put(
    "000003/2026-01.jsonl",
    `{"lines":{"ann":{"earned":{"gross":3000.00,"deductions":{"tax":600.00}},"year_to_date":{"gross":3000.00,"deductions":{"tax":600.00}}},"bob":{"earned":{"gross":3000.00,"deductions":{"tax":600.00}},"year_to_date":{"gross":3000.00,"deductions":{"tax":600.00}}},"cy":{"earned":{"gross":3000.00,"deductions":{"tax":600.00}},"year_to_date":{"gross":3000.00,"deductions":{"tax":600.00}}}},"differences":{}}`,
    "b1f57b377433250733eaee4f6f3e2b0648494d74b78657d38b50a62490876db0",
  )
  put(
    "000003/entry.jsonl",
    `{"close":"2026-01"}`,
    "2e57291d99e1f6ec85b8aba0b9108349d7de1d96b1b16196370a27fc13125366",
  )
  put(
    "000003/payslips.jsonl",
    `{"payslips":{"ann":{"name":"Ann Lee","pay":{"earned":{"gross":3000.00,"deductions":{"tax":600.00}},"year_to_date":{"gross":3000.00,"deductions":{"tax":600.00}}},"brought_forward":{"adjustments":[],"overpaid":0.00,"settlements":[],"odd_change":0.00},"paid":2400.00,"still_overpaid":0.00,"odd_change":0.00},"bob":{"name":"Bob Ray","pay":{"earned":{"gross":3000.00,"deductions":{"tax":600.00}},"year_to_date":{"gross":3000.00,"deductions":{"tax":600.00}}},"brought_forward":{"adjustments":[],"overpaid":0.00,"settlements":[],"odd_change":0.00},"paid":2400.00,"still_overpaid":0.00,"odd_change":0.00},"cy":{"name":"Cy Ng","pay":{"earned":{"gross":3000.00,"deductions":{"tax":600.00}},"year_to_date":{"gross":3000.00,"deductions":{"tax":600.00}}},"brought_forward":{"adjustments":[],"overpaid":0.00,"settlements":[],"odd_change":0.00},"paid":2400.00,"still_overpaid":0.00,"odd_change":0.00}},"standing":{}}`,
    "ea4e0bdb5bcbef7ce39ad37ebc50660197bd3a39afe1a24aca31d674182994f9",
  )
  put(
    "000004/2026-01.jsonl",
    `{"lines":{"ann":{"earned":{"gross":2000.00,"deductions":{"tax":400.00}},"year_to_date":{"gross":2000.00,"deductions":{"tax":400.00}}},"bob":{"earned":{"gross":2625.00,"deductions":{"tax":525.00}},"year_to_date":{"gross":2625.00,"deductions":{"tax":525.00}}},"cy":{"earned":{"gross":2750.00,"deductions":{"tax":550.00}},"year_to_date":{"gross":2750.00,"deductions":{"tax":550.00}}}},"differences":{"ann":{"gross":-1000.00,"deductions":{"tax":-200.00}},"bob":{"gross":-375.00,"deductions":{"tax":-75.00}},"cy":{"gross":-250.00,"deductions":{"tax":-50.00}}}}`,
    "57c1a2e57cba3404359041bd7fb465be834ab29052e0021d0623b183ee05dd01",
  )
  put(
    "000004/entry.jsonl",
    `{"apply":["Cut",[{"salary":["ann","2026-01",2000.00]},{"salary":["ann","2026-02",3000.00]},{"write_off":["ann",800.00]},{"salary":["bob","2026-01",2625.00]},{"salary":["bob","2026-02",3000.00]},{"write_off":["bob",300.00]},{"salary":["cy","2026-01",2750.00]},{"salary":["cy","2026-02",3000.00]},{"write_off":["cy",200.00]}]]}`,
    "c05b680e67d6af92094dd36d989c97d907e1c3a6c48158abba21e3b0fe3c6976",
  )
  put(
    "000005/2026-02.jsonl",
    `{"lines":{"ann":{"earned":{"gross":3000.00,"deductions":{"tax":600.00}},"year_to_date":{"gross":5000.00,"deductions":{"tax":1000.00}}},"bob":{"earned":{"gross":3000.00,"deductions":{"tax":600.00}},"year_to_date":{"gross":5625.00,"deductions":{"tax":1125.00}}},"cy":{"earned":{"gross":3000.00,"deductions":{"tax":600.00}},"year_to_date":{"gross":5750.00,"deductions":{"tax":1150.00}}}},"differences":{}}`,
    "c6fc8c2f8aaf594bd7e1ed2cea67137c81531c189c2f063d25edf7d5b4ac6142",
  )
  put(
    "000005/entry.jsonl",
    `{"close":"2026-02"}`,
    "8f9ce87fe1b54b3b377addd5486006791c18be8abc1fa8cf1576cae5b281619f",
  )
  put(
    "000005/payslips.jsonl",
    `{"payslips":{"ann":{"name":"Ann Lee","pay":{"earned":{"gross":3000.00,"deductions":{"tax":600.00}},"year_to_date":{"gross":5000.00,"deductions":{"tax":1000.00}}},"brought_forward":{"adjustments":[{"label":"Cut","month":"2026-01","difference":{"gross":-1000.00,"deductions":{"tax":-200.00}}}],"overpaid":0.00,"settlements":[{"kind":"written_off","label":"Cut","amount":800.00}],"odd_change":0.00},"paid":2400.00,"still_overpaid":0.00,"odd_change":0.00},"bob":{"name":"Bob Ray","pay":{"earned":{"gross":3000.00,"deductions":{"tax":600.00}},"year_to_date":{"gross":5625.00,"deductions":{"tax":1125.00}}},"brought_forward":{"adjustments":[{"label":"Cut","month":"2026-01","difference":{"gross":-375.00,"deductions":{"tax":-75.00}}}],"overpaid":0.00,"settlements":[{"kind":"written_off","label":"Cut","amount":300.00}],"odd_change":0.00},"paid":2400.00,"still_overpaid":0.00,"odd_change":0.00},"cy":{"name":"Cy Ng","pay":{"earned":{"gross":3000.00,"deductions":{"tax":600.00}},"year_to_date":{"gross":5750.00,"deductions":{"tax":1150.00}}},"brought_forward":{"adjustments":[{"label":"Cut","month":"2026-01","difference":{"gross":-250.00,"deductions":{"tax":-50.00}}}],"overpaid":0.00,"settlements":[{"kind":"written_off","label":"Cut","amount":200.00}],"odd_change":0.00},"paid":2400.00,"still_overpaid":0.00,"odd_change":0.00}},"standing":{"ann":{"repaid":0.00,"written_off":800.00},"bob":{"repaid":0.00,"written_off":300.00},"cy":{"repaid":0.00,"written_off":200.00}}}`,
    "2d523029ff116fbd3867425603c181e2e433906caa5c06c0fbd9a8abfe27980e",
  )
  put(
    "000006/2026-02.jsonl",
    `{"lines":{"ann":{"earned":{"gross":4000.00,"deductions":{"tax":800.00}},"year_to_date":{"gross":6000.00,"deductions":{"tax":1200.00}}},"bob":{"earned":{"gross":4000.00,"deductions":{"tax":800.00}},"year_to_date":{"gross":6625.00,"deductions":{"tax":1325.00}}},"cy":{"earned":{"gross":4000.00,"deductions":{"tax":800.00}},"year_to_date":{"gross":6750.00,"deductions":{"tax":1350.00}}}},"differences":{"ann":{"gross":1000.00,"deductions":{"tax":200.00}},"bob":{"gross":1000.00,"deductions":{"tax":200.00}},"cy":{"gross":1000.00,"deductions":{"tax":200.00}}}}`,
    "b4adf37f411918862b168e0355829abab550b28f2230527e7f09ae90dfe5342a",
  )
  put(
    "000006/entry.jsonl",
    `{"apply":["Oops",[{"bonus":["ann","2026-02",1000.00]},{"bonus":["bob","2026-02",1000.00]},{"bonus":["cy","2026-02",1000.00]}]]}`,
    "2f57e03e8995ef0c56c71425791c46c705f5882e598c0f700edd76fea68095dc",
  )
}

test "old books restore a write-off, and refuse a paid leaver or a second spelling" with scenarios {
  with_machine(() => {
    put_reversed_write_offs()
    expect apply(
      "Fix",
      "bonus ann 2026-02 0\nbonus bob 2026-02 250\nbonus cy 2026-02 0\nsalary cy 2026-02 2500",
    ) == "Entry 7 corrects 2026-02 for \"Fix\".\n"
    expect payroll("outstanding") == """
      Ann Lee (ann)                    gross      tax      net
      Adjustment for 2026-02: Oops   1000.00   200.00   800.00
      Adjustment for 2026-02: Fix   -1000.00  -200.00  -800.00
      Write-off reversed: Oops                         -800.00
      Write-off restored: Fix                           800.00
      OUTSTANDING                                         0.00

      Bob Ray (bob)                   gross      tax      net
      Adjustment for 2026-02: Oops  1000.00   200.00   800.00
      Adjustment for 2026-02: Fix   -750.00  -150.00  -600.00
      Write-off reversed: Oops                        -300.00
      Write-off restored: Fix                          100.00
      OUTSTANDING                                        0.00

      Cy Ng (cy)                       gross      tax       net
      Adjustment for 2026-02: Oops   1000.00   200.00    800.00
      Adjustment for 2026-02: Fix   -1500.00  -300.00  -1200.00
      Write-off reversed: Oops                          -200.00
      Write-off restored: Fix                            200.00
      OUTSTANDING                                       -400.00

      """
    expect refusal("salary ann 2026-04 0").contains("2026-06")
    expect refusal("employee ann\u{200b} Ann Lee\nsalary ann\u{200b} 2026-01 3000")
      .contains("second")
    expect refusal(
      "new deduction sağlık 2026-03 monthly 0:10%\nnew deduction SAĞLIK 2026-03 monthly 0:10%"
    ).contains("second")
    expect apply(
      "Leaving",
      """
        salary ann 2026-04 0
        cancel salary ann 2026-06
        salary cy 2026-04 0
        salary cy 2026-06 3500
        write-off bob -100
        """,
    ) == "Entry 8 records \"Leaving\".\n"
    expect payroll("verify") == """
      employee     paid  repaid  written off  outstanding  recalculated
      ann       4800.00    0.00       800.00         0.00       4000.00
      bob       4800.00    0.00         0.00      -100.00       4700.00
      cy        4800.00    0.00       200.00      -400.00       4200.00
      The books balance.

      """
  })
}

// January is closed, and a raise for it was interrupted.
fn put_interrupted_raise() {
  put_opening()
  put(
    "000002/entry.jsonl",
    `{"apply":["Staff",[{"new_deduction":["tax","2026-01",{"basis":"monthly","bands":[{"from":0.00,"rate":20.0000}]}]},{"employee":["ann","Ann Lee"]},{"salary":["ann","2026-01",3000.00]}]]}`,
    "c8a20a92d97b4111c568b2f7d6645cdfe7f50dcf3be129fae47a914d225fee11",
  )
  put(
    "000003/2026-01.jsonl",
    `{"lines":{"ann":{"earned":{"gross":3000.00,"deductions":{"tax":600.00}},"year_to_date":{"gross":3000.00,"deductions":{"tax":600.00}}}},"differences":{}}`,
    "e27bbaebac0ed1c05a49ff6cb4b496967c688be9062a8c51d7deef5531bcfe37",
  )
  put(
    "000003/entry.jsonl",
    `{"close":"2026-01"}`,
    "59769db0f1d3108314a4809fbb7a1527e24bce4132b234eeab64c5dc9c2dfc9f",
  )
  put(
    "000003/payslips.jsonl",
    `{"payslips":{"ann":{"name":"Ann Lee","pay":{"earned":{"gross":3000.00,"deductions":{"tax":600.00}},"year_to_date":{"gross":3000.00,"deductions":{"tax":600.00}}},"brought_forward":{"adjustments":[],"overpaid":0.00,"settlements":[],"odd_change":0.00},"paid":2400.00,"still_overpaid":0.00,"odd_change":0.00}},"standing":{}}`,
    "d7b4a28cfffa9c69970f57892364856c37b6c3f63b86d5745d233c0052427cd5",
  )
  put(
    "staged-entry/2026-01.jsonl",
    `{"lines":{"ann":{"earned":{"gross":5000.00,"deductions":{"tax":1000.00}},"year_to_date":{"gross":5000.00,"deductions":{"tax":1000.00}}}},"differences":{"ann":{"gross":2000.00,"deductions":{"tax":400.00}}}}`,
    "c00284a79e3c6ad28abfe25e225d4079d655c001d56050a168ad802e8ba2f5fb",
  )
  put(
    "staged-entry/entry.jsonl",
    `{"apply":["Raise",[{"salary":["ann","2026-01",5000.00]}]]}`,
    "c94fb84db11009fc8ead362d2f5feb0134e1c3f7f69b1ff2aa4ad163c5059f1f",
  )
}

test "a raise that was interrupted in old books is named until it's finished" with scenarios {
  with_machine(() => {
    put_interrupted_raise()
    expect run_command("books outstanding") == CommandResult {
      stdout: "Nothing is outstanding.\n",
      stderr: "payroll: applying \"Raise\" is unfinished and isn't counted\n",
    }

    _ = payroll("resume")
    after = run_command("books outstanding")
    expect after.stdout.ends_with(" 1600.00\n") and after.stderr == ""
  })
}
