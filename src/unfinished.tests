// What the reports say while an entry is staged, through the real commands.
import server/scenarios { run_command }
import ./bureau { stage_unchecked, with_ann }

test "outstanding mentions a raise that was interrupted" with scenarios {
  with_ann(() => {
    stage_unchecked("Raise", "salary ann 2026-01 5000")
    result = run_command("books outstanding")
    expect result.stdout == "Nothing is outstanding.\n" and result.exit_code == 0
    expect result.stderr == "payroll: applying \"Raise\" is unfinished and isn't counted\n"
  })
}
