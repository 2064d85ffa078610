// Books that were written when a plain `deduction` line could start a deduction, byte for byte.
import server/scenarios { write_file }
import ./bureau { apply, failure, payroll, with_machine }

fn put(path: Str, body: Str, checksum: Str) {
  write_file("books/{path}", "{body}\n\{\"sha256\":\"{checksum}\"}\n")
}

// Ann pays tax, and January is closed.
fn put_books() {
  put(
    "000001/entry.jsonl",
    `{"open":"2026-01"}`,
    "4a08853dd625ee8fe52a6a73de4f7496b612174d4361381674ddbc1d4bf787f0",
  )
  put(
    "000002/entry.jsonl",
    `{"apply":["Staff",[{"deduction":["tax","2026-01",{"basis":"monthly","bands":[{"from":1000.00,"rate":20.0000}]}]},{"employee":["ann","Ann Lee"]},{"salary":["ann","2026-01",3000.00]}]]}`,
    "2da8fb2958b3d2f8c2c8c5266b22b64c05d6cd252deca3dc8399dabea999e426",
  )
  put(
    "000003/entry.jsonl",
    `{"close":"2026-01"}`,
    "140e5172a0f4cf002f23dc9c9b1175c0afe1478c5dcf05d7e522fa892bfd012c",
  )
  put(
    "000003/2026-01.jsonl",
    `{"lines":{"ann":{"earned":{"gross":3000.00,"deductions":{"tax":400.00}},"year_to_date":{"gross":3000.00,"deductions":{"tax":400.00}}}},"differences":{}}`,
    "453955bbd5f4f3f3d9f14222c8222a31356d995872523d42984d024566609f77",
  )
  put(
    "000003/payslips.jsonl",
    `{"payslips":{"ann":{"name":"Ann Lee","pay":{"earned":{"gross":3000.00,"deductions":{"tax":400.00}},"year_to_date":{"gross":3000.00,"deductions":{"tax":400.00}}},"brought_forward":{"adjustments":[],"overpaid":0.00},"paid":2600.00,"still_overpaid":0.00}}}`,
    "5253079d6b50192ea06e670425d4c262777100f497221d794a0be00d3f79a647",
  )
}

const dues = "deduction union 2026-01 monthly 0:1%\n"

fn put_interrupted_dues() {
  put(
    "staged-entry/entry.jsonl",
    `{"apply":["Dues",[{"deduction":["union","2026-01",{"basis":"monthly","bands":[{"from":0.00,"rate":1.0000}]}]}]]}`,
    "095c56e857a5528de543399fbde75ad836356b588f72d88f33abba8548b6c4f0",
  )
}

test "old books print and verify as they did, and their deductions can be changed" with scenarios {
  with_machine(() => {
    put_books()
    expect payroll("history") == """
      Entry 1 opens the books from 2026-01.
      Entry 2 records "Staff".
        deduction tax 2026-01 monthly 1000.00:20%
        employee ann Ann Lee
        salary ann 2026-01 3000.00
      Entry 3 closes 2026-01.

      """
    expect payroll("verify") == """
      employee     paid  outstanding  recalculated
      ann       2600.00         0.00       2600.00
      The books balance.

      """
    expect failure(1, "apply - --label Rate", "new deduction tax 2026-02 monthly 1000:21%\n")
      == "there's already a deduction tax"
    _ = apply("Rate", "deduction tax 2026-02 monthly 1000:21%")
    _ = payroll("close 2026-02")
    expect payroll("payslips 2026-02").contains("Pay for 2026-02  3000.00  420.00  2580.00\n")
  })
}

test "a deduction that was being started in old books can be finished" with scenarios {
  with_machine(() => {
    put_books()
    put_interrupted_dues()
    expect payroll(each("resume", "apply - --label Dues"), dues)
      == "Entry 4 corrects 2026-01 for \"Dues\".\n"
    expect payroll("apply - --label Dues", dues).starts_with("Nothing to do")
    expect payroll("outstanding") == """
      Ann Lee (ann)                 gross  union     net
      Adjustment for 2026-01: Dues   0.00  30.00  -30.00
      OUTSTANDING                                 -30.00

      """
  })
}
