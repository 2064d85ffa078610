// What `verify` shows, and the damage to the books that's noticed.
import server/scenarios { read_file, remove_file, write_file }
import ./bureau { apply, failure, payroll, pension_for_tax, with_closed_quarter, with_staff }
import ./by_hand { rewrite }

test "verify sets what was paid beside the recalculation" with scenarios {
  with_closed_quarter(() => {
    _ = apply("Bonus", "bonus ann 2026-02 4000")
    expect payroll("verify") == """
      employee     paid  outstanding  recalculated
      ann       7750.00      2800.00      10550.00
      bob       5500.00         0.00       5500.00
      The books balance.

      """
  })
}

test "an entry that has been edited is noticed" with scenarios {
  with_staff(() => {
    path = "books/000002/entry.jsonl"
    write_file(path, (read_file(path) else "").replace("3000", "9000"))
    expect failure(4, "history")
      == "the books are damaged: 000002/entry.jsonl doesn't match its checksum"
  })
}

test "verify notices any file that's changed or missing" with scenarios {
  with_closed_quarter(() => {
    _ = apply("Bonus", "bonus ann 2026-02 4000")
    name = each(
      "000003/payslips.jsonl",
      "000004/2026-02.jsonl",
      "000005/entry.jsonl",
      "000006/2026-03.jsonl",
    )
    write_file("books/{name}", (read_file("books/{name}") else "").replace("0", "1"))
    expect failure(4, "verify") == "the books are damaged: {name} doesn't match its checksum"
    remove_file("books/{name}")
    expect failure(4, "verify") == "the books are damaged: {name} is missing"
  })
}

test "verify notices a payment or a month that's a cent out" with scenarios {
  with_closed_quarter(() => {
    rewrite("000003", "payslips.jsonl", `"paid":1900.00`, `"paid":1900.01`)
    expect failure(4, "verify") == "the books are damaged: the pay of bob is out by 0.01"
    rewrite("000004", "2026-02.jsonl", "4000.00", "4000.01")
    expect failure(4, "verify") == "the books are damaged: 2026-02 differs from its recalculation"
  })
}

test "verify notices a write-off that's carried forward wrongly" with scenarios {
  with_closed_quarter(() => {
    _ = apply("Left", "salary bob 2026-03 0\nwrite-off bob 1700")
    _ = payroll("close 2026-04")
    _ = payroll("verify")
    rewrite("000007", "payslips.jsonl", `"written_off":1700.00`, `"written_off":1700.01`)
    expect failure(4, "verify")
      == "the books are damaged: the rows of bob don't add up to what stands repaid and written off"
  })
}

test "verify notices odd change that's a cent out, or is owed over a write-off" with scenarios {
  with_closed_quarter(() => {
    _ = apply("Left", "salary bob 2026-03 0\nwrite-off bob 1700\nround 100")
    _ = payroll("close 2026-04")
    _ = payroll("verify")
    rewrite("000007", "payslips.jsonl", `"odd_change":50.00`, `"odd_change":50.01`)
    expect failure(4, "verify") == "the books are damaged: the pay of ann is out by 0.01"
    rewrite("000007", "payslips.jsonl", `"standing":{"bob"`, `"standing":{"ann"`)
    expect failure(4, "verify").starts_with("the books are damaged: payslips.jsonl can't be read")
  })
}

test "verify notices a line that's wrong though the net balances" with scenarios {
  with_closed_quarter(() => {
    _ = apply("Swap", pension_for_tax)
    _ = payroll("close 2026-04")
    _ = payroll("verify")
    moved = `"deductions":{"tax":-47.50,"pension":47.50}`
    (from, to, line) = each(
      (moved, `"deductions":{}`, "bob for 2026-03"),
      (moved, moved.replace("pension", "union"), "bob for 2026-03"),
      (`"gross":0.00,` + moved, `"gross":47.50,"deductions":{"pension":47.50}`, "bob for 2026-03"),
      (`"month":"2026-03"`, `"month":"2026-02"`, "ann for 2026-02"),
      (`"tax":305.00,"pension":147.50`, `"tax":147.50,"pension":305.00`, "bob for 2026-04"),
    )
    rewrite("000007", "payslips.jsonl", from, to)
    expect failure(4, "verify")
      == "the books are damaged: the lines of {line} don't add up to its recalculation"
  })
}

test "verify notices an outstanding line that's missing" with scenarios {
  with_closed_quarter(() => {
    _ = apply("Swap", pension_for_tax)
    _ = payroll("verify")
    rewrite("000006", "2026-03.jsonl", `{"tax":-47.50,"pension":47.50}`, `{}`)
    expect failure(4, "verify")
      == "the books are damaged: the lines of bob for 2026-03 don't add up to its recalculation"
  })
}
