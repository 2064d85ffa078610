// An entry that's staged and not committed: how it's resumed or discarded, and what the other
// commands say meanwhile.
import server/scenarios {
  CommandResult, check_all_or_nothing, read_file, remove_file, run_command, set_disk_fault,
  start_command, wait, write_file,
}
import ./bureau {
  apply, failure, payroll, raise, reads, staff, with_ann, with_closed_quarter, with_machine,
  with_outstanding_bonus,
}
import ./by_hand { stage_json, stage_unchecked }

// Makes the disk fail once the raise has staged this many months, from January on.
fn interrupt_raise(months_staged: Int) {
  // Counting the entries, clearing the staging folder and making it again take one sync each. Then
  // the entry's own file and each month's take two, for the bytes and for the name.
  set_disk_fault(:error_after(3 + 2 * (1 + months_staged)))
  _ = failure(3, "apply - --label Raise", raise)
  set_disk_fault(:ok)
  expect read_file("books/staged-entry/2026-0{months_staged}.jsonl") is not none
  expect read_file("books/staged-entry/2026-0{months_staged + 1}.jsonl") is none
}

// March's line depends on the running totals in the months that were staged.
fn expect_raise_paid() {
  _ = payroll("close 2026-04")
  expect payroll("payslips 2026-04 ann") == """
    Ann Lee (ann)                     gross  pension      tax       net
    Pay for 2026-04                 5000.00     0.00  2000.00   3000.00
    Adjustment for 2026-01: Raise   2000.00   100.00     0.00   1900.00
    Adjustment for 2026-02: Raise   2000.00   100.00   800.00   1100.00
    Adjustment for 2026-03: Raise   2000.00    50.00  1000.00    950.00
    PAID                                                        6950.00
    Year to date                   20000.00   700.00  4600.00  14700.00

    """
}

test "an interrupted correction carries on from the months that it staged" with scenarios {
  with_closed_quarter(() => {
    interrupt_raise(months_staged: 2)
    expect run_command(each("books resume", "books apply - --label Raise"), input: raise)
      == CommandResult {
        stdout: "Entry 6 corrects 2026-01 to 2026-03 for \"Raise\".\n",
        stderr: "2026-01 was already staged\n2026-02 was already staged\n",
      }

    expect payroll("resume") == "Nothing is staged.\n"
    expect_raise_paid()
  })
}

test "a staged month that's damaged is calculated again" with scenarios {
  with_closed_quarter(() => {
    interrupt_raise(months_staged: 2)
    write_file("books/staged-entry/2026-01.jsonl", "\{}")
    expect run_command("books resume").stderr == "2026-02 was already staged\n"
    expect_raise_paid()
  })
}

test "nothing else is written until an interrupted entry is resumed or discarded" with scenarios {
  with_closed_quarter(() => {
    interrupt_raise(months_staged: 2)
    command = each("close 2026-04", "apply - --label Raise")
    expect failure(1, command, "salary ann 2026-01 1\n")
      == `applying "Raise" was interrupted: resume or discard it first`

    expect payroll("discard") == "Dropped the interrupted entry.\n"
    _ = payroll("close 2026-04")
    expect not payroll("payslips 2026-04").contains("Adjustment")
  })
}

test "with nothing to drop, discard names the latest entry" with scenarios {
  with_machine(() => {
    _ = payroll("init 2026-01")
    expect payroll("discard") == "Nothing was dropped. Entry 1 opens the books from 2026-01.\n"
    _ = apply("Staff", staff)
    _ = payroll("close 2026-01")
    _ = apply("Raise", raise)
    expect payroll("discard") == "Nothing was dropped. Entry 4 corrects 2026-01 for \"Raise\".\n"
  })
}

test "discard drops an entry that's damaged, or any leftover of one" with scenarios {
  with_closed_quarter(() => {
    name = each("", "/entry.jsonl", "/entry.jsonl/below", "/2026-01.jsonl")
    write_file("books/staged-entry{name}", "\{")
    if name == "/2026-01.jsonl" and each(true, false) { remove_file("books/staged-entry{name}") }
    expect payroll("discard") == "Dropped the interrupted entry.\n"
    expect payroll("discard") == "Nothing was dropped. Entry 5 closes 2026-03.\n"
  })
}

test "discard doesn't take a committed entry's staged copy for an interrupted one" with scenarios {
  with_closed_quarter(() => {
    interrupt_raise(months_staged: 2)
    backup = read_file("books/staged-entry/entry.jsonl") else panic("it was staged")
    _ = payroll("resume")
    is_paid = each(false, true)
    if is_paid { _ = payroll("close 2026-04") }

    write_file("books/staged-entry/entry.jsonl", backup)
    expect payroll("discard")
      == if is_paid {
        "Nothing was dropped. Entry 7 closes 2026-04.\n"
      } else {
        "Nothing was dropped. Entry 6 corrects 2026-01 to 2026-03 for \"Raise\".\n"
      }

    expect payroll("resume") == "Nothing is staged.\n"
  })
}

test "whatever fails, a resumed correction happens completely or not at all" with scenarios {
  set_time_limit(120s)
  with_outstanding_bonus(() => {
    interrupt_raise(months_staged: 1)
    check_all_or_nothing("books resume", reads: reads)
  })
}

test "whatever fails in a discard, none of its months gets into the next correction"
    with scenarios {
  set_time_limit(120s)
  with_outstanding_bonus(() => {
    interrupt_raise(months_staged: 1)
    discarded = simulate(() => run_command("books discard"))
    if discarded.exit_code != 0 { _ = payroll("discard") }
    expect run_command("books apply - --label Raise", input: "salary ann 2026-01 4000\n").stderr
      == ""
    expect payroll("totals 2026").contains(" 12000.00 ")
    _ = payroll("verify")
  })
}

test "whatever stops a correction, discard never says that it dropped one that's committed"
    with scenarios {
  set_time_limit(120s)
  with_outstanding_bonus(() => {
    _ = simulate(() => run_command("books apply raise --label Raise"))
    said = payroll("discard")
    if payroll("history").contains("\"Raise\"") {
      expect said == "Nothing was dropped. Entry 6 corrects 2026-01 to 2026-02 for \"Raise\".\n"
    } else {
      expect said == "Dropped the interrupted entry.\n"
        or said == "Nothing was dropped. Entry 5 corrects 2026-02 for \"Bonus\".\n"
    }
  })
}

test "an init that's stopped anywhere can be run again" with scenarios {
  with_machine(() => {
    first = simulate(() => run_command("books init 2026-01"))
    again = payroll("init 2026-01")
    if first.exit_code == 0 { expect again.starts_with("Nothing to do") }
    expect payroll("history") == "Entry 1 opens the books from 2026-01.\n"
  })
}

test "a correction that's only staged doesn't show" with scenarios {
  with_closed_quarter(() => {
    before = payroll("totals 2026")
    interrupt_raise(months_staged: 2)
    expect payroll("totals 2026") == before
    expect payroll("outstanding") == "Nothing is outstanding.\n"
  })
}

test "outstanding mentions a raise that was interrupted" with scenarios {
  with_ann(() => {
    stage_unchecked("Raise", "salary ann 2026-01 5000")
    result = run_command("books outstanding")
    expect result.stdout == "Nothing is outstanding.\n" and result.exit_code == 0
    expect result.stderr == "payroll: applying \"Raise\" is unfinished and isn't counted\n"
  })
}

test "a report counts a running entry or names it, even if it's committed meanwhile"
    with scenarios {
  run_as_written()
  (command, title) =
    each(("apply raise --label Raise", "applying \"Raise\""), ("close 2026-02", "closing 2026-02"))
  with_ann(() => {
    write_file("raise", raise)
    set_disk_fault(:slow(1s))
    writer = start_command("books {command}")
    wait(500ms * each(0..=30) + 250ms)
    was_staged = read_file("books/staged-entry/entry.jsonl") is not none
    result = run_command("books history")
    is_counted = result.stdout.contains("Entry 4")

    // An entry that's staged while the report runs may be named or not.
    if is_counted {
      expect result.stderr == ""
    } else if was_staged or result.stderr != "" {
      expect result.stderr == "payroll: {title} is unfinished and isn't counted\n"
    }

    expect result.exit_code == 0 and writer.wait_for_exit(1m) == 0
  })
}

const reports: List<Text> = [
  "outstanding",
  "totals 2026",
  "verify",
  "history",
  "apply - --label Less --dry-run",
]

fn run(command: Str) -> CommandResult {
  run_command("books {command}", input: "salary ann 2026-01 4000\n")
}

test "the line is all that a staged entry changes, even in a report that's refused" with scenarios {
  command = each(reports + ["totals 2027", "apply - --label Staff --dry-run"])
  with_ann(() => {
    before = run(command)
    stage_unchecked("Raise", "salary ann 2026-01 5000")
    notice = "payroll: applying \"Raise\" is unfinished and isn't counted\n"
    expect run(command) == CommandResult { ..before, stderr: notice + before.stderr }
    expect run("payslips 2026-01").stderr == ""
  })
}

// What the staging folder may hold, apart from the next entry.
type Leftover = damaged | folder | month_alone | unknown_kind | committed_copy | older_copy

// Resumes or discards a raise, as the leftover needs, and returns its file as it was staged.
fn end_staged_raise(leftover: Leftover) -> Text {
  stage_unchecked("Raise", "salary ann 2026-01 5000")
  staged = read_file("books/staged-entry/entry.jsonl") else panic("it was staged")
  _ = payroll(if leftover is :committed_copy | :older_copy { "resume" } else { "discard" })
  if leftover == :older_copy { _ = payroll("close 2026-02") }
  staged
}

fn put_leftover(leftover: Leftover, staged: Str) {
  path = "books/staged-entry/entry.jsonl"
  match leftover {
    :damaged => write_file(path, staged.replace("5000", "6000"))
    :folder => write_file("{path}/below", staged)
    :month_alone => write_file("books/staged-entry/2026-01.jsonl", staged)
    :unknown_kind => stage_json(`{"reopen":"2026-01"}`)
    :committed_copy | :older_copy => write_file(path, staged)
  }
}

test "a staged entry that can't be read, or is committed already, adds no line" with scenarios {
  leftover = each(Leftover.all)
  with_ann(() => {
    staged = end_staged_raise(leftover)
    before = reports.map(command => run(command))
    put_leftover(leftover, staged)
    expect reports.map(command => run(command)) == before
    expect before.all(result => result.exit_code == 0 and result.stderr == "")
  })
}

const mismatch = "the books are damaged: staged-entry/entry.jsonl doesn't match its checksum"

test "a staged entry that can't be read, or is committed already, has to be discarded"
    with scenarios {
  (leftover, exit_code, message) = each(
    (Leftover.damaged, 4, mismatch),
    (Leftover.committed_copy, 4, mismatch),
    (Leftover.older_copy, 4, mismatch),
    (Leftover.unknown_kind, 4, "the books are damaged: entry.jsonl can't be read"),
    (Leftover.folder, 3, "books/staged-entry/entry.jsonl: "),
  )
  with_ann(() => {
    put_leftover(leftover, end_staged_raise(leftover))
    for command in ["resume", "close 2026-03", "apply - --label Cash"] {
      expect failure(exit_code, command, "round 5\n").starts_with(message)
    }

    is_copy = leftover is :committed_copy | :older_copy
    expect payroll("discard").starts_with(if is_copy { "Nothing was dropped." } else { "Dropped" })
    expect payroll("resume") == "Nothing is staged.\n"
  })
}

test "a staged month with no entry beside it stops nothing" with scenarios {
  with_ann(() => {
    put_leftover(:month_alone, end_staged_raise(:month_alone))
    expect payroll("resume") == "Nothing is staged.\n"
    expect payroll("close 2026-02") == "Entry 4 closes 2026-02.\n"
  })
}
