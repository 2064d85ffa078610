// Kills, power cuts, failing disks and commands that run at the same time.
import tasks
import server/scenarios {
  check_all_or_nothing, check_concurrent, read_file, run_command, set_disk_fault, write_file,
}
import ./bureau { apply, payroll, with_machine, with_staff }

const reads: List<Text> = [
  "books totals 2026", "books outstanding", "books verify", "books history",
]

// Two months are closed, and one correction is outstanding.
fn with_books(scene: fn()) {
  with_staff(() => {
    for month in ["01", "02"] { _ = payroll("close 2026-{month}") }
    _ = apply("Bonus", "bonus ann 2026-02 4000")
    write_file("raise", "salary ann 2026-01 5000\n")
    write_file("cut", "salary ann 2026-02 1000\n")
    scene()
  })
}

test "whatever fails, a correction happens completely or not at all" with scenarios {
  set_time_limit(120s)
  with_books(() => check_all_or_nothing("books apply raise --label Raise", reads: reads))
}

test "whatever fails, a close happens completely or not at all" with scenarios {
  set_time_limit(120s)
  with_books(() => {
    check_all_or_nothing("books close 2026-03", reads: reads + ["books payslips 2026-03"])
  })
}

// The raise has staged January, but not February.
fn with_interrupted_raise(scene: fn()) {
  with_books(() => {
    set_disk_fault(:error_after(7))
    expect run_command("books apply raise --label Raise").exit_code == 3
    set_disk_fault(:ok)
    expect read_file("books/staged-entry/2026-01.jsonl") is not none
    expect read_file("books/staged-entry/2026-02.jsonl") is none
    scene()
  })
}

test "whatever fails, a resumed correction happens completely or not at all" with scenarios {
  set_time_limit(120s)
  with_interrupted_raise(() => check_all_or_nothing("books resume", reads: reads))
}

test "whatever fails in a discard, none of its months gets into the next correction"
    with scenarios {
  set_time_limit(120s)
  with_interrupted_raise(() => {
    discarded = simulate(() => run_command("books discard"))
    if discarded.exit_code != 0 { _ = payroll("discard") }
    expect run_command("books apply - --label Raise", input: "salary ann 2026-01 4000\n").stderr
      == ""
    expect payroll("totals 2026").contains(" 12000.00 ")
    _ = payroll("verify")
  })
}

test "whatever stops a correction, discard never says that it dropped one that's committed"
    with scenarios {
  set_time_limit(120s)
  with_books(() => {
    _ = simulate(() => run_command("books apply raise --label Raise"))
    said = payroll("discard")
    if payroll("history").contains("\"Raise\"") {
      expect said == "Nothing was dropped. Entry 6 corrects 2026-01 to 2026-02 for \"Raise\".\n"
    } else {
      expect said == "Dropped the interrupted entry.\n"
        or said == "Nothing was dropped. Entry 5 corrects 2026-02 for \"Bonus\".\n"
    }
  })
}

test "whatever fails, new books can be opened" with scenarios {
  with_machine(() => check_all_or_nothing("books init 2026-01", reads: ["books verify"]))
}

test "an init that's stopped anywhere can be run again" with scenarios {
  with_machine(() => {
    first = simulate(() => run_command("books init 2026-01"))
    again = payroll("init 2026-01")
    if first.exit_code == 0 { expect again.starts_with("Nothing to do") }
    expect payroll("history") == "Entry 1 opens the books from 2026-01.\n"
  })
}

test "a reader sees a correction whole or not at all" with scenarios {
  set_time_limit(120s)
  reader = each("books totals 2026", "books outstanding", "books verify")
  writer = "books apply raise --label Raise"
  (first, second) = each((reader, writer), (writer, reader))
  with_books(() => check_concurrent(first, second, reads: ["books verify"]))
}

test "two writers act as if one ran after the other" with scenarios {
  set_time_limit(120s)
  other =
    each("books apply cut --label Cut", "books close 2026-03", "books resume", "books discard")
  with_books(() => check_concurrent("books apply raise --label Raise", other, reads: reads))
}

test "several commands that fail together leave balanced books and the same payslips"
    with scenarios {
  set_time_limit(120s)
  commands = ["apply raise --label Raise", "apply cut --label Cut", "close 2026-03"]
  with_books(() => {
    issued = payroll("payslips 2026-02")
    results = simulate(() => tasks.map_index(3, index => run_command("books {commands[index]}")))
    _ = payroll("resume")
    _ = payroll("verify")
    expect payroll("payslips 2026-02") == issued

    entries = payroll("history")
    for index, sign in ["\"Raise\"", "\"Cut\"", "closes 2026-03"] {
      expect entries.count(sign) <= 1
      if results[index].exit_code == 0 { expect entries.contains(sign) }
    }
  })
}

// Bob has left, and was overpaid 1900.00. Of that, 900.00 is written off.
fn with_debt(scene: fn()) {
  with_staff(() => {
    for month in ["01", "02"] { _ = payroll("close 2026-{month}") }
    _ = apply("Left", "salary bob 2026-02 0\nwrite-off bob 900")
    write_file("check", "repayment bob 600\n")
    write_file("days", "bonus bob 2026-02 1500\nwrite-off bob -100\n")
    scene()
  })
}

test "whatever fails, back pay and the write-off that it reverses go together" with scenarios {
  set_time_limit(120s)
  with_debt(() => check_all_or_nothing("books apply days --label Days", reads: reads))
}

test "a repayment acts as if it came before or after another entry" with scenarios {
  set_time_limit(120s)
  other =
    each("books apply check --label Again", "books apply days --label Days", "books close 2026-03")
  with_debt(() => check_concurrent("books apply check --label Check", other, reads: reads))
}

test "a restoration acts as if it came before or after a close or a repayment" with scenarios {
  set_time_limit(120s)
  other = each("books close 2026-03", "books apply check --label Check")
  with_debt(() => {
    _ = apply("Oops", "bonus bob 2026-02 1500")
    write_file("fix", "bonus bob 2026-02 0\n")
    check_concurrent("books apply fix --label Fix", other, reads: reads)
  })
}

test "of two repayments at once, only the one that the debt covers is recorded" with scenarios {
  with_debt(() => {
    results = tasks.map_index(2, index => run_command("books apply check --label Check{index}"))
    expect results.map(result => result.stderr).sorted() == ["", "payroll: bob owes only 400.00\n"]
    expect payroll("outstanding").ends_with(" -400.00\n")
  })
}

// March has held back 50.00 of Ann's pay.
fn with_odd_change(scene: fn()) {
  with_books(() => {
    _ = apply("Cash", "round 100")
    _ = payroll("close 2026-03")
    expect payroll("outstanding").ends_with(" 50.00\n")
    write_file("bank", "round 0.01\n")
    scene()
  })
}

test "whatever fails in a close, odd change is settled once or stays outstanding" with scenarios {
  set_time_limit(120s)
  with_odd_change(() => check_all_or_nothing("books close 2026-04", reads: reads))
}

test "a new unit acts as if it came before or after a close" with scenarios {
  set_time_limit(120s)
  with_odd_change(() => {
    check_concurrent("books apply bank --label Bank", "books close 2026-04", reads: reads)
  })
}
