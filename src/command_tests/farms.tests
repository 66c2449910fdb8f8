// The event files that the command's tests start from.

pub const header = "id,date,event,cohort,birds,to,medicine,withdrawal_days\n"

pub const long_header = "id,date,event,cohort,birds,to,medicine,withdrawal_days,eggs,egg_days\n"

// One treatment goes with the birds from north to east, and on to range. Nothing is sold.
pub const farm = """
  id,date,event,cohort,birds,to,medicine,withdrawal_days
  h1,2027-03-01,hatch,north,500,,,
  h2,2027-03-01,hatch,east,300,,,
  t1,2027-03-05,treatment,north,,,tylosin,10
  m1,2027-03-07,transfer,north,100,east,,
  m2,2027-03-09,transfer,east,350,range,,
  d1,2027-03-11,death,range,4,,,

  """

// Each treatment has its own egg period, and there are sales inside and outside of the periods.
pub const laying_farm = """
  id,date,event,cohort,birds,to,medicine,withdrawal_days,eggs,egg_days
  h1,2027-03-01,hatch,north,500,,,,,
  h2,2027-03-01,hatch,east,300,,,,,
  h3,2027-03-01,hatch,west,200,,,,,
  t1,2027-03-05,treatment,north,,,tylosin,10,,3
  t2,2027-03-06,treatment,west,,,fenbendazole,6,,none
  t3,2027-03-10,treatment,east,,,amoxicillin,2,,7
  e1,2027-03-06,egg_sale,east,,packer,,,280,
  e2,2027-03-07,egg_sale,east,,packer,,,270,
  m1,2027-03-07,transfer,north,100,east,,,,
  e3,2027-03-06,egg_sale,west,,packer,,,180,
  e4,2027-03-09,egg_sale,north,,packer,,,360,
  s1,2027-03-15,meat_sale,east,50,plant,,,,
  s2,2027-03-16,meat_sale,east,50,plant,,,,
  e5,2027-03-16,egg_sale,east,,West,,,240,
  s3,2027-03-12,meat_sale,west,200,plant,,,,

  """

// house1 is emptied and then restocked, before its old flock's egg period has ended.
pub const restocked_farm = """
  id,date,event,cohort,birds,to,medicine,withdrawal_days,eggs,egg_days
  h1,2025-10-01,hatch,house1,4000,,,,,
  h2,2026-10-20,hatch,rearing,4200,,,,,
  t1,2027-02-20,treatment,house1,,,amoxicillin,2,,28
  e1,2027-02-22,egg_sale,house1,,packer,,,3100,
  s1,2027-02-26,meat_sale,house1,4000,plant,,,,
  m1,2027-03-08,transfer,rearing,4200,house1,,,,
  e2,2027-03-09,egg_sale,house1,,packer,,,1800,
  e3,2027-03-20,egg_sale,house1,,packer,,,2600,
  e4,2027-03-21,egg_sale,house1,,packer,,,2700,

  """

// t1 has its own egg period, which puts e1 on the recall list. t2 has none.
pub const two_houses = """
  id,date,event,cohort,birds,to,medicine,withdrawal_days,eggs,egg_days
  h1,2027-03-01,hatch,A,900,,,,,
  h2,2027-03-01,hatch,B,500,,,,,
  t1,2027-03-02,treatment,A,,,tylosin,3,,28
  t2,2027-03-02,treatment,B,,,amoxicillin,5,,
  d1,2027-03-03,death,A,2,,,,,
  e1,2027-03-09,egg_sale,A,,packer,,,800,
  s1,2027-03-09,meat_sale,B,100,plant,,,,

  """
