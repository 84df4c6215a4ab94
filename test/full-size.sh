#!/bin/sh
# Runs large and extreme inputs through the built program, with its real vector instructions and
# threads: the 300 jobs of the large sample, times at the limits of a lane, and thousands of dates,
# what-ifs and milestones. The saved report comes from a version that drew every job in every trial.
set -eu

here=$(dirname "$0")
tempest=$here/../samples/tempest.txt

# Runs the program with --check, which has to pass, and leaves its report in the file `report`.
run_checked() {
  "$PROGRAM" "$@" --check > report 2> err
  grep -q 'every trial agrees' err
}

# The seed gives the saved report, on any number of cores.
for cores in 1 3 4; do
  STET_CORES=$cores "$PROGRAM" "$tempest" --all > report
  diff "$here/expected/tempest.txt" report
done

# Every one of those 200,000 trials agrees with the plain version.
run_checked "$tempest" --all
diff "$here/expected/tempest.txt" report

# So do trials with many ties, and with times near the top of a 32-bit lane.
cat > extremes <<END
starts: 2027-02-01
opens: 8000-01-01 19:30
days: Mon Tue Wed Thu Fri Sat Sun
hours: 00:00-24:00
Quarry | 2000000000m | 3000000000m | 4000000000m
Carve | 0 | 1m | 2m | Quarry
Gild | 0 | 1m | 2m | Quarry
Unveil | 0 | 0 | 1m | Carve, Gild
END
run_checked extremes

# So do trials of which about one in a hundred thousand runs out of the shortcut's 16 bits.
cat > edge <<END
starts: 2027-02-01
opens: 2027-07-30 19:30
Quarry | 20000m | 25000m | 33000m
Haul | 1h | 2h | 3h
Carve | 20000m | 25000m | 33500m | Quarry, Haul
END
run_checked edge --trials 2000000

# So do the large sample's trials if the theater isn't free until 1 March, or until long after
# opening, which is too far off for the shortcut.
sed '/^Strike the previous show/s/$/ | not before 2027-03-01/' "$tempest" > theater
run_checked theater
grep -q 'ODDS OF BEING READY: 31.4%' report

sed 's/not before 2027-03-01/not before 2027-12-01/' theater > december
run_checked december --trials 20000
grep -q '^  Strike the previous show  Wed 1 Dec 2027  *100%' report

# Many dates that are thousands of years off don't each take a walk through the days.
{
  printf 'starts: 2027-02-01\nopens: 2027-07-30 19:30\n'
  seq 3000 8999 | sed 's/.*/Job & | 1h | 2h | 3h | | not before &-01-01/'
} > distant
run_checked distant --trials 100
grep -q '^  Job 8999  ... 1 Jan 8999  *100%' report

# A what-if gives the odds that editing the file would, and passes the check.
run_checked "$tempest" --all --what-if 'Build the revolve=7d 4h'
grep -q 'ODDS OF BEING READY: 94.6%' report
sed '/^Build the revolve/s/4d 7h | 7d 4h | 14d 5h/7d 4h | 7d 4h | 7d 4h/' "$tempest" > edited
"$PROGRAM" edited --all | sed '2a\
What if: Build the revolve takes 7d 4h' | diff - report

"$PROGRAM" "$tempest" --what-if 'Dress rehearsal=1d' > report
grep -q 'ODDS OF BEING READY: 85.0%' report

# Each of thousands of jobs may have one, and then no trial is left to chance.
{
  printf 'starts: 2027-02-01\nopens: 2027-02-01 11:00\n'
  seq 6000 | sed 's/.*/Job& | 1h | 2h | 3h/'
} > many
run_checked many --trials 1000 $(seq 6000 | sed 's/.*/--what-if Job&=2h/')
grep -q '1,000 trials on time, 0 late' report
test "$(grep -c '^What if: Job[0-9]* takes 2h$' report)" = 6000

# However many milestones there are, the large sample lists the same jobs that may overrun.
may_overrun() { sed -n '/^HOW OFTEN EACH JOB/,/^$/p' | grep -v ' 0$' | tr -s ' '; }
"$PROGRAM" "$tempest" | may_overrun > threats
grep -q '^ Build the revolve ' threats
grep -q '^ Focus the #2 electric ' threats
grep -q 'the other 279 jobs' threats
for count in 14 3000; do
  { cat "$tempest"; seq "$count" | sed 's/.*/Sign-off & | 0 | 0 | 0 | Preview/'; } > milestones
  "$PROGRAM" milestones > report
  may_overrun < report | diff threats -
  test "$(grep -c '^  Sign-off' report)" = "$count"
done
