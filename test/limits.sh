#!/bin/sh
# Corrects twenty years of the largest pay that can be entered.
set -eu

"$PROGRAM" books init 2007-01 > /dev/null
"$PROGRAM" books apply - --label Staff > /dev/null <<END
new deduction tax 2007-01 yearly 0:99.9999% 9999999999.99:50% cap 9999999999.99
employee ann Ann Lee
salary ann 2007-01 9999999999.99
bonus ann 2007-01 9999999999.99
END

for year in $(seq 2007 2026); do
  for month in $(seq -w 1 12); do "$PROGRAM" books close "$year-$month" > /dev/null; done
done

echo "cancel deduction tax 2007-01" | "$PROGRAM" books apply - --label Exempt > /dev/null
"$PROGRAM" books close 2027-01 > /dev/null

# That's 241 salaries and a bonus, with all of the tax refunded.
"$PROGRAM" books verify > report
grep -Eq '^ann +2419999999997.58 +0.00 +2419999999997.58$' report || { cat report; exit 1; }

# Takes back three salaries, with the largest amounts that can be repaid, written off and undone.
apply() { "$PROGRAM" books apply - --label "$1" > /dev/null; }
apply Cut <<END
repayment ann 9999999999.99
write-off ann 9999999999.99
salary ann 2007-01 0
salary ann 2007-04 9999999999.99
bonus ann 2027-02 9999999999.99
protect 99.9999%
installment ann 9999999999.99
END
"$PROGRAM" books close 2027-02 > /dev/null
echo "repayment ann -9999999999.99" | apply Bounced
echo "cancel salary ann 2007-04
salary ann 2007-01 9999999999.99" | apply Restored

# February took 19999.99, which is what 0.0001% of its pay rounds down to. That's owed back.
"$PROGRAM" books verify > report
grep -Eq '^ann +2439999979997.57 +0.00 +0.00 +19999.99 +2439999999997.56$' report \
  || { cat report; exit 1; }

# That and March's salary come to 10000019999.98, which the largest unit rounds down.
echo "round 100" | apply Cash
"$PROGRAM" books close 2027-03 > /dev/null
"$PROGRAM" books verify > report
grep -Eq '^ann +2449999999897.57 +0.00 +0.00 +99.98 +2449999999997.55$' report \
  || { cat report; exit 1; }
