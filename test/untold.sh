#!/bin/sh
# A correction that's been saved, but can't print the sales that it put on the list, has to say so.
set -eu

[ -w /dev/full ] || { echo "skipped, since there's no /dev/full"; exit 0; }

columns=id,date,event,cohort,birds,to,medicine,withdrawal_days
printf '%s\nh,2027-03-01,hatch,A,9\ns,2027-03-05,meat_sale,A,1,plant\n' "$columns" > farm.csv
printf 'change,%s\nadd,t,2027-03-02,treatment,A,,,tylosin,7\n' "$columns" > fix.csv

set -x
code=0
"$PROGRAM" correct farm.csv fix.csv > /dev/full 2> error || code=$?
[ "$code" = 2 ]
grep 'the correction was saved, and changes what to recall, so run recall$' error
"$PROGRAM" recall farm.csv | grep '^s .* t: tylosin'
