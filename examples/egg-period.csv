change,id,date,event,cohort,birds,to,medicine,withdrawal_days,eggs,egg_days
replace,t1,2027-03-05,treatment,north,,,tylosin,10,,3
