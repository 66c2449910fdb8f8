change,id,date,event,cohort,birds,to,medicine,withdrawal_days
remove,m1
