change,id,date,event,cohort,birds,to,medicine,withdrawal_days,eggs,egg_days
add,s1,2027-03-12,meat_sale,north,50,plant,,,,
add,e1,2027-03-12,egg_sale,north,,packer,,,300,
