// What the reports say while an entry is staged, through the real commands.
import server/scenarios {
  CommandResult, read_file, run_command, set_disk_fault, start_command, wait, write_file,
}
import ./bureau { failure, payroll, stage_json, stage_unchecked, with_ann }

test "outstanding mentions a raise that was interrupted" with scenarios {
  with_ann(() => {
    stage_unchecked("Raise", "salary ann 2026-01 5000")
    result = run_command("books outstanding")
    expect result.stdout == "Nothing is outstanding.\n" and result.exit_code == 0
    expect result.stderr == "payroll: applying \"Raise\" is unfinished and isn't counted\n"
  })
}

test "a report counts a running entry or names it, even if it's committed meanwhile"
    with scenarios {
  run_as_written()
  (command, title) =
    each(("apply raise --label Raise", "applying \"Raise\""), ("close 2026-02", "closing 2026-02"))
  with_ann(() => {
    write_file("raise", "salary ann 2026-01 5000\n")
    set_disk_fault(:slow(1s))
    writer = start_command("books {command}")
    wait(500ms * each(0..=30) + 250ms)
    was_staged = read_file("books/staged-entry/entry.jsonl") is not none
    result = run_command("books history")
    is_counted = result.stdout.contains("Entry 4")

    // An entry that's staged while the report runs may be named or not.
    if is_counted {
      expect result.stderr == ""
    } else if was_staged or result.stderr != "" {
      expect result.stderr == "payroll: {title} is unfinished and isn't counted\n"
    }

    expect result.exit_code == 0 and writer.wait_for_exit(1m) == 0
  })
}

const reports: List<Text> = [
  "outstanding",
  "totals 2026",
  "verify",
  "history",
  "apply - --label Less --dry-run",
]

fn run(command: Str) -> CommandResult {
  run_command("books {command}", input: "salary ann 2026-01 4000\n")
}

test "the line is all that a staged entry changes, even in a report that's refused" with scenarios {
  command = each(reports + ["totals 2027", "apply - --label Staff --dry-run"])
  with_ann(() => {
    before = run(command)
    stage_unchecked("Raise", "salary ann 2026-01 5000")
    notice = "payroll: applying \"Raise\" is unfinished and isn't counted\n"
    expect run(command) == CommandResult { ..before, stderr: notice + before.stderr }
    expect run("payslips 2026-01").stderr == ""
  })
}

// What the staging folder may hold, apart from the next entry.
type Leftover = damaged | folder | month_alone | unknown_kind | committed_copy | older_copy

// Resumes or discards a raise, as the leftover needs, and returns its file as it was staged.
fn end_staged_raise(leftover: Leftover) -> Text {
  stage_unchecked("Raise", "salary ann 2026-01 5000")
  staged = read_file("books/staged-entry/entry.jsonl") else panic("it was staged")
  _ = payroll(if leftover is :committed_copy | :older_copy { "resume" } else { "discard" })
  if leftover == :older_copy { _ = payroll("close 2026-02") }
  staged
}

fn put_leftover(leftover: Leftover, staged: Str) {
  path = "books/staged-entry/entry.jsonl"
  match leftover {
    :damaged => write_file(path, staged.replace("5000", "6000"))
    :folder => write_file("{path}/below", staged)
    :month_alone => write_file("books/staged-entry/2026-01.jsonl", staged)
    :unknown_kind => stage_json(`{"reopen":"2026-01"}`)
    :committed_copy | :older_copy => write_file(path, staged)
  }
}

test "a staged entry that can't be read, or is committed already, adds no line" with scenarios {
  leftover = each(Leftover.all)
  with_ann(() => {
    staged = end_staged_raise(leftover)
    before = reports.map(command => run(command))
    put_leftover(leftover, staged)
    expect reports.map(command => run(command)) == before
    expect before.all(result => result.exit_code == 0 and result.stderr == "")
  })
}

const mismatch = "the books are damaged: staged-entry/entry.jsonl doesn't match its checksum"

test "a staged entry that can't be read, or is committed already, has to be discarded"
    with scenarios {
  (leftover, exit_code, message) = each(
    (Leftover.damaged, 4, mismatch),
    (Leftover.committed_copy, 4, mismatch),
    (Leftover.older_copy, 4, mismatch),
    (Leftover.unknown_kind, 4, "the books are damaged: entry.jsonl can't be read"),
    (Leftover.folder, 3, "books/staged-entry/entry.jsonl: "),
  )
  with_ann(() => {
    put_leftover(leftover, end_staged_raise(leftover))
    for command in ["resume", "close 2026-03", "apply - --label Cash"] {
      expect failure(exit_code, command, "round 5\n").starts_with(message)
    }

    is_copy = leftover is :committed_copy | :older_copy
    expect payroll("discard").starts_with(if is_copy { "Nothing was dropped." } else { "Dropped" })
    expect payroll("resume") == "Nothing is staged.\n"
  })
}

test "a staged month with no entry beside it stops nothing" with scenarios {
  with_ann(() => {
    put_leftover(:month_alone, end_staged_raise(:month_alone))
    expect payroll("resume") == "Nothing is staged.\n"
    expect payroll("close 2026-02") == "Entry 4 closes 2026-02.\n"
  })
}
