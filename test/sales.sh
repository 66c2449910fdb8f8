#!/bin/sh
# Runs the built program on a million events over ten years, half of which are sales.
set -eu
. "$(dirname "$0")/helpers.sh"

columns=id,date,event,cohort,birds,to,medicine,withdrawal_days,eggs,egg_days

# Every day, each of 150 cohorts has a sale, and then passes a bird to the next one round a ring.
awk -v columns="$columns" 'BEGIN {
  print columns
  for (c = 0; c < 150; c++) print "h" c ",2020-01-01,hatch,c" c ",9000"
  for (year = 2020; year < 2030; year++) for (month = 1; month <= 12; month++) {
    for (day = 1; day <= 28; day++) for (c = 149; c >= 0; c--) {
      date = sprintf("%d-%02d-%02d", year, month, day)
      n++
      if (c % 2) print "s" n "," date ",meat_sale,c" c ",1,plant"
      else print "e" n "," date ",egg_sale,c" c ",,packer,,,200"
      print "m" n "," date ",transfer,c" c ",1,c" ((c + 1) % 150)
    }
  }
}' > farm.csv
sales=504000

# A treatment that's recorded ten years late puts every sale on the list.
printf 'change,%s\nadd,t,2020-01-01,treatment,c0,,,tylosin,4000\n' "$columns" > fix.csv
"$PROGRAM" correct farm.csv fix.csv > told
"$PROGRAM" recall farm.csv > listed
expect_same "$(grep -c ' 2030-12-14  t: tylosin given to c0 on 2020-01-01$' listed)" "$sales"
cmp told listed

# It turns out not to restrict eggs, which changes no meat sale's row.
printf 'change,%s\nreplace,t,2020-01-01,treatment,c0,,,tylosin,4000,,none\n' "$columns" > fix.csv
"$PROGRAM" correct farm.csv fix.csv > told
awk '$4 == "eggs" { print "no longer to recall: " $1 }' listed | cmp - told
expect_same "$(grep -c . told)" "$((sales / 2))"

"$PROGRAM" show --product eggs farm.csv 2029-12-31 > shown
expect_same "$(grep -c ' clear$' shown)" 150
