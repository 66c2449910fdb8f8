id,date,event,cohort,birds,to,medicine,withdrawal_days
h1,2027-03-01,hatch,north,500,,,
h2,2027-03-01,hatch,east,300,,,
t1,2027-03-05,treatment,north,,,tylosin,10
m1,2027-03-07,transfer,north,100,east,,
m2,2027-03-09,transfer,east,350,range,,
d1,2027-03-11,death,range,4,,,
