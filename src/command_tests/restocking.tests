// How each command treats a cohort that's emptied, and then gets a new flock.
import server/scenarios { CommandResult, run_command }
import ../main { run_correction, with_farm }
import ./farms { header, long_header, restocked_farm }

test "a house that stands empty is clear, and only its old flock is recalled" with scenarios {
  shown = """
    cohort   birds  status  through  treatment
    house1       0  clear
    rearing   4200  clear

    """

  listed = """
    sale  date        cohort  product  number  buyer   through     treatment
    e1    2027-02-22  house1  eggs       3100  packer  2027-03-20  t1: amoxicillin given to house1 on 2027-02-20

    """

  with_farm(restocked_farm, () => {
    expect run_command("show farm.csv 2027-03-03") == CommandResult { stdout: shown }
    expect run_command("recall farm.csv") == CommandResult { stdout: listed }
  })
}

test "correct tells of the sales that an emptying, or its undoing, changes" with scenarios {
  one_left = """
    sale  date        cohort  product  number  buyer   through     treatment
    e2    2027-03-09  house1  eggs       1800  packer  2027-03-20  t1: amoxicillin given to house1 on 2027-02-20
    e3    2027-03-20  house1  eggs       2600  packer  2027-03-20  t1: amoxicillin given to house1 on 2027-02-20

    """

  it_died = "no longer to recall: e2\nno longer to recall: e3\n"
  with_farm(restocked_farm, () => {
    expect run_correction("change,{header}replace,s1,2027-02-26,meat_sale,house1,3999,plant,,\n")
      == CommandResult { stdout: one_left }

    expect run_correction("change,{header}add,d1,2027-03-01,death,house1,1,,,\n")
      == CommandResult { stdout: it_died }
  })
}

test "chicks are clear in an emptied cohort, but not if one old bird is left" with scenarios {
  rows = """
    h1,2027-03-01,hatch,A,100,,,
    h2,2027-03-01,hatch,B,100,,,
    t1,2027-03-02,treatment,A,,,tylosin,28
    t2,2027-03-02,treatment,B,,,tylosin,28
    d1,2027-03-04,death,A,30,,,
    c1,2027-03-05,cull,A,70,,,
    c2,2027-03-05,cull,B,99,,,
    h3,2027-03-15,hatch,A,200,,,
    h4,2027-03-15,hatch,B,200,,,
    m1,2027-03-17,transfer,A,50,C,,
    """

  shown = """
    cohort  birds  status      through     treatment
    A         150  clear
    B         201  restricted  2027-03-30  t2: tylosin given to B on 2027-03-02
    C          50  clear

    """

  with_farm(header + rows, () => {
    expect run_command("show farm.csv 2027-03-17") == CommandResult { stdout: shown }
  })
}

test "a house starts afresh if it's restocked the next day, but not the same day" with scenarios {
  rows = """
    h1,2027-03-01,hatch,A,100,,,
    h2,2027-03-01,hatch,B,100,,,
    h3,2027-03-01,hatch,rearing,300,,,
    t1,2027-03-02,treatment,A,,,tylosin,28
    t2,2027-03-02,treatment,B,,,tylosin,28
    m1,2027-03-05,transfer,A,100,range,,
    c1,2027-03-05,cull,B,100,,,
    m2,2027-03-05,transfer,rearing,120,A,,
    m3,2027-03-06,transfer,rearing,130,B,,

    """

  shown = """
    cohort   birds  status      through     treatment
    A          120  restricted  2027-03-30  t1: tylosin given to A on 2027-03-02
    B          130  clear
    range      100  restricted  2027-03-30  t1: tylosin given to A on 2027-03-02
    rearing     50  clear

    """

  with_farm(header + rows, () => {
    expect run_command("show farm.csv 2027-03-07") == CommandResult { stdout: shown }
    expect run_command("show farm.csv 2027-02-28")
      == CommandResult { stdout: "no cohort has had birds by 2027-02-28\n" }
  })
}

test "a new flock shows what it brought, though that ends sooner or the same day" with scenarios {
  rows = """
    h1,2027-03-01,hatch,A,100,,,
    h2,2027-03-01,hatch,B,100,,,
    h3,2027-03-01,hatch,C,100,,,
    h4,2027-03-01,hatch,D,100,,,
    t1,2027-03-02,treatment,A,,,tylosin,28
    t2,2027-03-02,treatment,B,,,tylosin,18
    t3,2027-03-08,treatment,C,,,amoxicillin,7
    t4,2027-03-08,treatment,D,,,amprolium,12
    m1,2027-03-05,transfer,A,100,range,,
    c1,2027-03-05,cull,B,100,,,
    m2,2027-03-10,transfer,C,40,A,,
    m3,2027-03-10,transfer,D,60,B,,
    """

  shown = """
    cohort  birds  status      through     treatment
    A          40  restricted  2027-03-15  t3: amoxicillin given to C on 2027-03-08
    B          60  restricted  2027-03-20  t4: amprolium given to D on 2027-03-08
    C          60  restricted  2027-03-15  t3: amoxicillin given to C on 2027-03-08
    D          40  restricted  2027-03-20  t4: amprolium given to D on 2027-03-08
    range     100  restricted  2027-03-30  t1: tylosin given to A on 2027-03-02

    """

  with_farm(header + rows, () => {
    expect run_command("show farm.csv 2027-03-12") == CommandResult { stdout: shown }
  })
}

test "a new flock's own treatment decides both its meat and its eggs" with scenarios {
  rows = """
    h1,2027-03-01,hatch,A,100,,,,,
    t1,2027-03-02,treatment,A,,,tylosin,28,,35
    d1,2027-03-05,death,A,100,,,,,
    h2,2027-03-12,hatch,A,150,,,,,
    t2,2027-03-14,treatment,A,,,fenbendazole,6,,none
    """

  for_meat = """
    cohort  birds  status      through     treatment
    A         150  restricted  2027-03-20  t2: fenbendazole given to A on 2027-03-14

    """

  for_eggs = """
    cohort  birds  status  through  treatment
    A         150  clear

    """

  with_farm(long_header + rows, () => {
    expect run_command("show farm.csv 2027-03-16 --product meat")
      == CommandResult { stdout: for_meat }
    expect run_command("show farm.csv 2027-03-16 --product eggs")
      == CommandResult { stdout: for_eggs }
  })
}
