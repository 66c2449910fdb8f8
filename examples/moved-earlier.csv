change,id,date,event,cohort,birds,to,medicine,withdrawal_days
replace,m1,2027-03-04,transfer,north,100,east,,
