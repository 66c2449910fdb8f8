#!/bin/sh
# Runs the built program on a long chain of cohorts, where the first events decide the last.
set -eu
. "$(dirname "$0")/helpers.sh"

cohorts=${COHORTS:-50000}
columns=id,date,event,cohort,birds,to,medicine,withdrawal_days

# Each cohort hatches 10 birds, loses one, and passes 5 to the next.
awk -v n="$cohorts" -v columns="$columns" 'BEGIN {
  print columns
  print "t,2027-03-01,treatment,c1,,,tylosin,7"
  for (i = 1; i <= n; i++) {
    print "d" i ",2027-03-03,death,c" i ",1,,,"
    print "h" i ",2027-03-01,hatch,c" i ",10,,,"
    if (i < n) print "m" i ",2027-03-02,transfer,c" i ",5,c" (i + 1) ",,"
  }
}' > farm.csv

last_cohort_on() { "$PROGRAM" show farm.csv "$1" | grep "^c$cohorts " | tr -s ' '; }

cause='t: tylosin given to c1 on 2027-03-01'
expect_same "$(last_cohort_on 2027-03-08)" "c$cohorts 14 restricted 2027-03-08 $cause"
expect_same "$(last_cohort_on 2027-03-09)" "c$cohorts 14 clear"

# One correction lengthens the treatment and removes every death but the first.
awk -v n="$cohorts" -v columns="$columns" 'BEGIN {
  print "change," columns
  print "replace,t,2027-03-01,treatment,c1,,,tylosin,14"
  for (i = 2; i <= n; i++) print "remove,d" i
}' > fix.csv
"$PROGRAM" correct farm.csv fix.csv
expect_same "$(last_cohort_on 2027-03-09)" "c$cohorts 15 restricted 2027-03-15 $cause"

cp farm.csv before.csv
printf 'change,%s\nreplace,h1,2027-03-01,hatch,c1,5\n' "$columns" > fix.csv
code=0
"$PROGRAM" correct farm.csv fix.csv 2> error || code=$?
expect_same "$code" 1
expect_same "$(cat error)" \
  'flock: correction refused: event d1 on 2027-03-03 takes 1 bird from c1, which would have 0'
cmp farm.csv before.csv

# One day's chain is listed backwards. Every cohort on it also gets birds from a treated one, whose
# period is the longer the nearer it is to the start, so each end date could run down the rest.
chain=$((2 * cohorts))
awk -v n="$chain" -v columns="$columns" 'BEGIN {
  print columns
  for (i = n; i >= 0; i--) {
    print "h" i ",2027-03-01,hatch,c" i ",10"
    if (i < n) print "m" i ",2027-03-02,transfer,c" i ",5,c" (i + 1)
  }
  for (i = n; i >= 0; i--) {
    print "g" i ",2027-03-01,hatch,s" i ",1"
    print "t" i ",2027-03-01,treatment,s" i ",,,tylosin," (n - i + 1)
    print "j" i ",2027-03-02,transfer,s" i ",1,c" i
  }
}' > farm.csv
"$PROGRAM" show farm.csv 2027-03-02 > shown
expect_same "$(grep -c '^c.* restricted .* t0: ' shown)" "$((chain + 1))"
