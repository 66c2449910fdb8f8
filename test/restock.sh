#!/bin/sh
# Runs the built program on many houses, each of which is emptied and restocked in every month.
set -eu
. "$(dirname "$0")/helpers.sh"

houses=${HOUSES:-5000}
columns=id,date,event,cohort,birds,to,medicine,withdrawal_days,eggs,egg_days

# Only January's flocks are treated, with a period that outlasts the year.
awk -v n="$houses" -v columns="$columns" 'BEGIN {
  print columns
  for (i = 1; i <= n; i++) {
    print "t" i ",2027-01-02,treatment,c" i ",,,tylosin,400"
    for (month = 1; month <= 12; month++) {
      printf "h%d-%d,2027-%02d-01,hatch,c%d,10\n", i, month, month, i
      printf "e%d-%d,2027-%02d-10,egg_sale,c%d,,packer,,,8\n", i, month, month, i
      printf "s%d-%d,2027-%02d-20,meat_sale,c%d,10,plant\n", i, month, month, i
    }
  }
}' > farm.csv

expect_same "$("$PROGRAM" show farm.csv 2027-01-20 | grep -c ' 0  restricted ')" "$houses"
expect_same "$("$PROGRAM" show farm.csv 2027-12-01 | grep -c ' 10  clear$')" "$houses"
expect_same "$("$PROGRAM" recall farm.csv | grep -c tylosin)" "$((2 * houses))"

# One bird turns out to have stayed in each house all year, which puts every later sale on the list.
awk -v n="$houses" -v columns="$columns" 'BEGIN {
  print "change," columns
  for (i = 1; i <= n; i++) print "replace,s" i "-1,2027-01-20,meat_sale,c" i ",9,plant"
}' > fix.csv
"$PROGRAM" correct farm.csv fix.csv > told
expect_same "$(grep -c tylosin told)" "$((23 * houses))"
