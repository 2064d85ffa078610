#!/bin/sh
# Kills a real correction of a large payroll partway, and checks that resuming it writes the same
# books as a run that was left alone. $PROGRAM is the built program, and the folder starts empty.
set -eu

fail() { echo "$1"; exit 1; }

awk 'BEGIN {
  print "new deduction tax 2026-01 yearly 12000:20% 50000:40%"
  print "new deduction pension 2026-01 monthly 0:5% cap 2000"
  for (i = 0; i < 20000; i++)
    printf "employee e%d Person %d\nsalary e%d 2026-01 %d.%02d\n", i, i, i, 2000 + i % 7000, i % 100
}' > staff
echo "deduction tax 2026-01 yearly 1000:21% 50000:40%" > tax

"$PROGRAM" closed init 2026-01 > /dev/null
"$PROGRAM" closed apply staff --label Staff > /dev/null
for month in 01 02 03 04 05 06 07 08 09 10 11; do
  "$PROGRAM" closed close "2026-$month" > /dev/null
done
"$PROGRAM" closed totals 2026 > old-totals

cp -a closed undisturbed
"$PROGRAM" undisturbed apply tax --label Tax > /dev/null

# On a busy machine the correction may commit before the signal arrives, so this tries again.
for _ in 1 2 3 4 5; do
  rm -rf books
  cp -a closed books
  "$PROGRAM" books apply tax --label Tax > /dev/null &
  until [ -e books/staged-entry/2026-02.jsonl ] || [ -e books/000014 ]; do
    kill -0 $! || break
    sleep 0.01
  done
  kill -KILL $! 2> /dev/null || true
  wait $! 2> /dev/null || true
  [ -e books/000014 ] || break
done

"$PROGRAM" books totals 2026 2> log | cmp - old-totals
grep -q '"Tax" is unfinished' log || fail "the staged correction wasn't mentioned"
"$PROGRAM" books resume > /dev/null 2> log
grep -q "2026-02 was already staged" log || fail "the staged months weren't used"
diff -r undisturbed books

"$PROGRAM" books close 2026-12 > /dev/null
"$PROGRAM" books verify > /dev/null
for entry in closed/*; do diff -r "$entry" "books/${entry#closed/}"; done

[ "$(stat -c %a books)" = 700 ] || fail "other users can read the books"
case $(stat -c %A books/000015/payslips.jsonl) in
  *w*) fail "issued payslips are writable" ;;
esac
