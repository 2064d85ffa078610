// What the reports say while an entry is staged, through the real commands.
import server/scenarios { read_file, run_command, set_disk_fault, start_command, wait, write_file }
import ./bureau { stage_unchecked, with_ann }

test "outstanding mentions a raise that was interrupted" with scenarios {
  with_ann(() => {
    stage_unchecked("Raise", "salary ann 2026-01 5000")
    result = run_command("books outstanding")
    expect result.stdout == "Nothing is outstanding.\n" and result.exit_code == 0
    expect result.stderr == "payroll: applying \"Raise\" is unfinished and isn't counted\n"
  })
}

test "a report counts a running entry or names it, even if it's committed meanwhile"
    with scenarios {
  run_as_written()
  (command, title) =
    each(("apply raise --label Raise", "applying \"Raise\""), ("close 2026-02", "closing 2026-02"))
  with_ann(() => {
    write_file("raise", "salary ann 2026-01 5000\n")
    set_disk_fault(:slow(1s))
    writer = start_command("books {command}")
    wait(500ms * each(0..=30) + 250ms)
    was_staged = read_file("books/staged-entry/entry.jsonl") is not none
    result = run_command("books history")
    is_counted = result.stdout.contains("Entry 4")

    // An entry that's staged while the report runs may be named or not.
    if is_counted {
      expect result.stderr == ""
    } else if was_staged or result.stderr != "" {
      expect result.stderr == "payroll: {title} is unfinished and isn't counted\n"
    }

    expect result.exit_code == 0 and writer.wait_for_exit(1m) == 0
  })
}
