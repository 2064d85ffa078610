// An entry is whole or absent, despite kills, power cuts, failing disks and commands that run at
// the same time. What becomes of one that's left staged is in interruptions.tests.
import tasks
import server/scenarios { check_all_or_nothing, check_concurrent, run_command, write_file }
import ./bureau { apply, payroll, reads, staff, with_books, with_machine, with_outstanding_bonus }
import ./samples { january }

test "whatever fails, a correction happens completely or not at all" with scenarios {
  set_time_limit(120s)
  with_outstanding_bonus(
    () => check_all_or_nothing("books apply raise --label Raise", reads: reads)
  )
}

test "whatever fails, a close happens completely or not at all" with scenarios {
  set_time_limit(120s)
  with_outstanding_bonus(() => {
    check_all_or_nothing("books close 2026-03", reads: reads + ["books payslips 2026-03"])
  })
}

test "whatever fails, new books can be opened" with scenarios {
  with_machine(() => check_all_or_nothing("books init 2026-01", reads: ["books verify"]))
}

test "a reader sees a correction whole or not at all" with scenarios {
  set_time_limit(120s)
  reader = each("books totals 2026", "books outstanding", "books verify")
  writer = "books apply raise --label Raise"
  (first, second) = each((reader, writer), (writer, reader))
  with_outstanding_bonus(() => check_concurrent(first, second, reads: ["books verify"]))
}

test "two writers act as if one ran after the other" with scenarios {
  set_time_limit(120s)
  other =
    each("books apply cut --label Cut", "books close 2026-03", "books resume", "books discard")
  with_outstanding_bonus(
    () => check_concurrent("books apply raise --label Raise", other, reads: reads)
  )
}

test "several commands that fail together leave balanced books and the same payslips"
    with scenarios {
  set_time_limit(120s)
  commands = ["apply raise --label Raise", "apply cut --label Cut", "close 2026-03"]
  with_outstanding_bonus(() => {
    issued = payroll("payslips 2026-02")
    results = simulate(() => tasks.map_index(3, index => run_command("books {commands[index]}")))
    _ = payroll("resume")
    _ = payroll("verify")
    expect payroll("payslips 2026-02") == issued

    entries = payroll("history")
    for index, sign in ["\"Raise\"", "\"Cut\"", "closes 2026-03"] {
      expect entries.count(sign) <= 1
      if results[index].exit_code == 0 { expect entries.contains(sign) }
    }
  })
}

// Bob has left, and was overpaid 1900.00. Of that, 900.00 is written off.
fn with_debt(scene: fn()) {
  with_books(january, staff, months_closed: 2, () => {
    _ = apply("Left", "salary bob 2026-02 0\nwrite-off bob 900")
    write_file("check", "repayment bob 600\n")
    write_file("days", "bonus bob 2026-02 1500\nwrite-off bob -100\n")
    scene()
  })
}

test "whatever fails, back pay and the write-off that it reverses go together" with scenarios {
  set_time_limit(120s)
  with_debt(() => check_all_or_nothing("books apply days --label Days", reads: reads))
}

test "a repayment acts as if it came before or after another entry" with scenarios {
  set_time_limit(120s)
  other =
    each("books apply check --label Again", "books apply days --label Days", "books close 2026-03")
  with_debt(() => check_concurrent("books apply check --label Check", other, reads: reads))
}

test "a restoration acts as if it came before or after a close or a repayment" with scenarios {
  set_time_limit(120s)
  other = each("books close 2026-03", "books apply check --label Check")
  with_debt(() => {
    _ = apply("Oops", "bonus bob 2026-02 1500")
    write_file("fix", "bonus bob 2026-02 0\n")
    check_concurrent("books apply fix --label Fix", other, reads: reads)
  })
}

test "of two repayments at once, only the one that the debt covers is recorded" with scenarios {
  with_debt(() => {
    results = tasks.map_index(2, index => run_command("books apply check --label Check{index}"))
    expect results.map(result => result.stderr).sorted() == ["", "payroll: bob owes only 400.00\n"]
    expect payroll("outstanding").ends_with(" -400.00\n")
  })
}

// March has held back 50.00 of Ann's pay.
fn with_odd_change(scene: fn()) {
  with_outstanding_bonus(() => {
    _ = apply("Cash", "round 100")
    _ = payroll("close 2026-03")
    expect payroll("outstanding").ends_with(" 50.00\n")
    write_file("bank", "round 0.01\n")
    scene()
  })
}

test "whatever fails in a close, odd change is settled once or stays outstanding" with scenarios {
  set_time_limit(120s)
  with_odd_change(() => check_all_or_nothing("books close 2026-04", reads: reads))
}

test "a new unit acts as if it came before or after a close" with scenarios {
  set_time_limit(120s)
  with_odd_change(() => {
    check_concurrent("books apply bank --label Bank", "books close 2026-04", reads: reads)
  })
}
