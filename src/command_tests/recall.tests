// The sales that `recall` lists, and what `correct` tells of changes to that list.
import server/scenarios { CommandResult, read_file, run_command, write_file }
import ../main { complaint, expect_refusal, run_correction, with_farm, with_files }
import ./farms { farm, header, laying_farm, long_header }

test "recall lists the sales that were restricted, and changes no file" with scenarios {
  listed = """
    sale  date        cohort  product  number  buyer   through     treatment
    e2    2027-03-07  east    eggs        270  packer  2027-03-08  t1: tylosin given to north on 2027-03-05
    s3    2027-03-12  west    meat        200  plant   2027-03-12  t2: fenbendazole given to west on 2027-03-06
    s1    2027-03-15  east    meat         50  plant   2027-03-15  t1: tylosin given to north on 2027-03-05
    e5    2027-03-16  east    eggs        240  West    2027-03-17  t3: amoxicillin given to east on 2027-03-10

    """

  with_farm(farm, () => {
    expect run_command("recall farm.csv") == CommandResult { stdout: "no sale needs recalling\n" }

    write_file("farm.csv", laying_farm)
    expect run_command("recall farm.csv") == CommandResult { stdout: listed }
    expect read_file("farm.csv") == laying_farm
  })
}

test "recall counts an egg period of 0 days, and a leap day" with scenarios {
  rows = """
    h1,2028-01-10,hatch,A,500,,,,,
    t1,2028-02-27,treatment,A,,,amprolium,2,,0
    e1,2028-02-27,egg_sale,A,,packer,,,400,
    e2,2028-02-28,egg_sale,A,,packer,,,410,
    s1,2028-02-29,meat_sale,A,50,plant,,,,
    s2,2028-03-01,meat_sale,A,60,plant,,,,

    """

  listed = """
    sale  date        cohort  product  number  buyer   through     treatment
    e1    2028-02-27  A       eggs        400  packer  2028-02-27  t1: amprolium given to A on 2028-02-27
    s1    2028-02-29  A       meat         50  plant   2028-02-29  t1: amprolium given to A on 2028-02-27

    """

  with_farm(long_header + rows, () => {
    expect run_command("recall farm.csv") == CommandResult { stdout: listed }
  })
}

test "recall refuses what show refuses" with scenarios {
  rows = """
    h1,2027-03-01,hatch,north,500,,,,,
    s1,2027-03-12,meat_sale,north,500,plant,,,,
    e1,2027-03-12,egg_sale,north,,packer,,,400,
    e2,2027-03-13,egg_sale,north,,packer,,,400,
    """

  with_files([("empty.csv", long_header + rows)], () => {
    reason = "event e2 on 2027-03-13 sells eggs from north, which would have no birds that day"
    expect run_command("recall empty.csv") == complaint(1, "empty.csv: {reason}")

    write_file("short.csv", header + rows)
    write_file("doubled.csv", farm + "d1,2027-04-01,cull,east,1\n")
    for name in ["empty.csv", "short.csv", "doubled.csv", "gone.csv"] {
      expect run_command("recall {name}") == run_command("show {name} 2027-03-01")
    }
  })
}

test "correct tells what changed in the recall list, unless it's refused" with scenarios {
  rows = """
    h1,2027-03-01,hatch,north,500,,,
    h2,2027-03-01,hatch,east,300,,,
    m1,2027-03-07,transfer,north,100,east,,
    s1,2027-03-09,meat_sale,east,350,plant,,
    s2,2027-03-12,meat_sale,north,400,plant,,
    """

  late = """
    add,t1,2027-03-05,treatment,north,,,tylosin,10,,3
    add,e1,2027-03-08,egg_sale,east,,packer,,,270,
    """

  after_late = """
    sale  date        cohort  product  number  buyer   through     treatment
    e1    2027-03-08  east    eggs        270  packer  2027-03-08  t1: tylosin given to north on 2027-03-05
    s1    2027-03-09  east    meat        350  plant   2027-03-15  t1: tylosin given to north on 2027-03-05
    s2    2027-03-12  north   meat        400  plant   2027-03-15  t1: tylosin given to north on 2027-03-05

    """

  earlier = """
    replace,m1,2027-03-04,transfer,north,100,east,,,,
    replace,t1,2027-03-05,treatment,north,,,tylosin,12,,3
    """

  after_earlier = """
    sale  date        cohort  product  number  buyer  through     treatment
    s2    2027-03-12  north   meat        400  plant  2027-03-17  t1: tylosin given to north on 2027-03-05
    no longer to recall: e1
    no longer to recall: s1

    """

  with_farm(header + rows, () => {
    expect run_command("recall farm.csv") == CommandResult { stdout: "no sale needs recalling\n" }

    expect run_correction("change,{long_header}{late}") == CommandResult { stdout: after_late }

    expect run_correction("change,{long_header}{earlier}")
      == CommandResult { stdout: after_earlier }
    expect run_command("correct farm.csv fix.csv") == CommandResult {}

    reason = "event s2 on 2027-03-12 takes 400 birds from north, which would have 399"
    expect_refusal("change,{header}add,d1,2027-03-10,death,north,1,,,", reason)
  })
}
