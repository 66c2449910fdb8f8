// Helpers that run the real main on a simulated machine, for the tests in command_tests/.
import server/scenarios { CommandResult, read_file, run_command, write_file }
import ./command_tests/farms { farm, header, laying_farm, long_header, restocked_farm, two_houses }

pub fn with_files(files: [(Str, [u8])], scene: fn()) {
  scenarios.run(main, autostart: false, files: files, scene)
}

// The machine's only file is farm.csv, which holds `saved`.
pub fn with_farm(saved: Str, scene: fn()) { with_files([("farm.csv", saved)], scene) }

pub fn run_correction(correction: Str) -> CommandResult {
  write_file("fix.csv", correction)
  run_command("correct farm.csv fix.csv")
}

// The correction has to be refused for this reason, and leave farm.csv as it was.
pub fn expect_refusal(correction: Str, reason: Str) {
  before = read_file("farm.csv")
  expect run_correction(correction) == complaint(1, "correction refused: {reason}")
  expect read_file("farm.csv") == before
}

pub fn complaint(exit_code: u8, message: Str) -> CommandResult {
  CommandResult { exit_code, stderr: "flock: {message}\n" }
}

test "show gives each cohort's count, restriction and treatment" with scenarios {
  before_mixing = """
    cohort  birds  status      through     treatment
    east      300  clear
    north     500  restricted  2027-03-15  t1: tylosin given to north on 2027-03-05

    """

  on_the_last_day = """
    cohort  birds  status      through     treatment
    east       50  restricted  2027-03-15  t1: tylosin given to north on 2027-03-05
    north     400  restricted  2027-03-15  t1: tylosin given to north on 2027-03-05
    range     346  restricted  2027-03-15  t1: tylosin given to north on 2027-03-05

    """

  with_farm(farm, () => {
    expect run_command("show farm.csv 2027-03-06") == CommandResult { stdout: before_mixing }
    expect run_command("show farm.csv 2027-03-15") == CommandResult { stdout: on_the_last_day }
    expect run_command("show farm.csv 2027-03-16").stdout.count("clear") == 3
    expect run_command("show farm.csv 2027-02-28")
      == CommandResult { stdout: "no cohort has had birds by 2027-02-28\n" }
  })
}

test "show counts one product's periods, or else each treatment's longer one" with scenarios {
  for_eggs = """
    cohort  birds  status      through     treatment
    east      400  restricted  2027-03-17  t3: amoxicillin given to east on 2027-03-10
    north     400  clear
    west      200  clear

    """

  for_meat = """
    cohort  birds  status      through     treatment
    east      400  restricted  2027-03-15  t1: tylosin given to north on 2027-03-05
    north     400  restricted  2027-03-15  t1: tylosin given to north on 2027-03-05
    west      200  restricted  2027-03-12  t2: fenbendazole given to west on 2027-03-06

    """

  for_both = """
    cohort  birds  status      through     treatment
    east      400  restricted  2027-03-17  t3: amoxicillin given to east on 2027-03-10
    north     400  restricted  2027-03-15  t1: tylosin given to north on 2027-03-05
    west        0  restricted  2027-03-12  t2: fenbendazole given to west on 2027-03-06

    """

  with_farm(laying_farm, () => {
    expect run_command("show farm.csv 2027-03-11 --product eggs")
      == CommandResult { stdout: for_eggs }
    expect run_command("show farm.csv 2027-03-11 --product meat")
      == CommandResult { stdout: for_meat }
    expect run_command("show farm.csv 2027-03-12") == CommandResult { stdout: for_both }
  })
}

test "show refuses any other product, or two of them" with scenarios {
  product = each("milk", "Eggs", "''", "", "meat --product eggs")
  with_farm(farm, () => {
    outcome = run_command("show farm.csv 2027-03-11 --product {product}")
    expect outcome.exit_code == 2 and outcome.stdout == ""
  })
}

test "show restricts for a period of 0 days, and lists emptied cohorts" with scenarios {
  rows = """
    h1,2027-03-01,hatch,north,5
    h2,2027-03-01,hatch,south,7
    t1,2027-03-02,treatment,north,,,iodine,0
    m1,2027-03-02,transfer,north,5,east
    c1,2027-03-02,cull,south,7
    """

  that_day = """
    cohort  birds  status      through     treatment
    east        5  restricted  2027-03-02  t1: iodine given to north on 2027-03-02
    north       0  restricted  2027-03-02  t1: iodine given to north on 2027-03-02
    south       0  clear

    """

  next_day = """
    cohort  birds  status  through  treatment
    east        5  clear
    north       0  clear
    south       0  clear

    """

  with_farm(header + rows, () => {
    expect run_command("show farm.csv 2027-03-02") == CommandResult { stdout: that_day }
    expect run_command("show farm.csv 2027-03-03") == CommandResult { stdout: next_day }
  })
}

test "a forgotten move passes its restriction on through that day's other moves" with scenarios {
  rows = """
    h1,2027-03-01,hatch,A,100
    h2,2027-03-01,hatch,B,100
    t1,2027-03-05,treatment,A,,,tylosin,10
    m0,2027-03-06,transfer,B,10,D
    m2,2027-03-07,transfer,B,50,C
    """

  shown = """
    cohort  birds  status      through     treatment
    A          60  restricted  2027-03-15  t1: tylosin given to A on 2027-03-05
    B          80  restricted  2027-03-15  t1: tylosin given to A on 2027-03-05
    C          50  restricted  2027-03-15  t1: tylosin given to A on 2027-03-05
    D          10  clear

    """

  with_farm(header + rows, () => {
    expect run_correction("change,{header}add,m1,2027-03-07,transfer,A,40,B") == CommandResult {}
    expect run_command("show farm.csv 2027-03-07") == CommandResult { stdout: shown }
  })
}

test "a restriction goes round a day's ring of moves, and only the way birds go" with scenarios {
  hatches = ["A", "B", "C", "D", "F", "G", "K"].map(name => "h{name},2027-03-01,hatch,{name},100\n")
  rows = """
    t1,2027-03-05,treatment,A,,,tylosin,10
    t2,2027-03-06,treatment,D,,,amoxicillin,3
    t3,2027-03-06,treatment,K,,,amprolium,9
    m1,2027-03-07,transfer,D,5,E
    m2,2027-03-07,transfer,C,5,F
    m3,2027-03-07,transfer,C,10,D
    m4,2027-03-07,transfer,D,15,B
    m5,2027-03-07,transfer,B,20,C
    m6,2027-03-07,transfer,A,30,B
    m7,2027-03-07,transfer,G,1,B
    m8,2027-03-07,transfer,K,2,F
    """

  shown = """
    cohort  birds  status      through     treatment
    A          70  restricted  2027-03-15  t1: tylosin given to A on 2027-03-05
    B         126  restricted  2027-03-15  t1: tylosin given to A on 2027-03-05
    C         105  restricted  2027-03-15  t1: tylosin given to A on 2027-03-05
    D          90  restricted  2027-03-15  t1: tylosin given to A on 2027-03-05
    E           5  restricted  2027-03-15  t1: tylosin given to A on 2027-03-05
    F         107  restricted  2027-03-15  t3: amprolium given to K on 2027-03-06
    G          99  clear
    K          98  restricted  2027-03-15  t3: amprolium given to K on 2027-03-06

    """

  with_farm(header + hatches.join("") + rows, () => {
    expect run_command("show farm.csv 2027-03-08") == CommandResult { stdout: shown }
  })
}

test "show sorts the cohorts by their names' bytes" with scenarios {
  rows = ["é", "b2", "b10", "a", "Z"].map(name => "{name},2027-03-01,hatch,{name},1\n")
  with_farm(header + rows.join(""), () => {
    lines = run_command("show farm.csv 2027-03-01").stdout.lines()
    expect lines.map(line => line.cut(' ').0).join(" ") == "cohort Z a b10 b2 é"
  })
}

test "a name is one cohort or one id, however its accents and spaces are typed" with scenarios {
  (plain, other) = each(("pr\u{e9}", "pre\u{301}"), ("a b", "a\u{a0}b"), ("a b", "a  b"))
  rows = """
    h1,2027-03-01,hatch,{plain},5
    h2,2027-03-01,hatch,{other},7
    {plain},2027-03-02,treatment,{other},,,iodine,3
    """

  shown = """
    cohort  birds  status      through     treatment
    {plain}        12  restricted  2027-03-05  {plain}: iodine given to {plain} on 2027-03-02

    """

  with_farm(header + rows, () => {
    expect run_command("show farm.csv 2027-03-02") == CommandResult { stdout: shown }

    expect run_correction("change,{header}remove,{other}") == CommandResult {}
    expect read_file("farm.csv")
      == "{header}h1,2027-03-01,hatch,{plain},5,,,\nh2,2027-03-01,hatch,{plain},7,,,\n"
  })
}

test "a period runs over the end of a month or a year, and counts a leap day" with scenarios {
  (given, days, last_day, next_day) = each(
    ("2027-02-27", 2, "2027-03-01", "2027-03-02"),
    ("2028-02-27", 2, "2028-02-29", "2028-03-01"),
    ("2027-12-30", 367, "2028-12-31", "2029-01-01"),
    ("9999-12-01", 29, "9999-12-30", "9999-12-31"),
  )

  with_farm("{header}h,2027-01-31,hatch,A,1\nt,{given},treatment,A,,,iodine,{days}", () => {
    expect run_command("show farm.csv {last_day}").stdout.lines()[1]
      == "A           1  restricted  {last_day}  t: iodine given to A on {given}"
    expect run_command("show farm.csv {next_day}").stdout.lines()[1] == "A           1  clear"
  })
}

test "show refuses a file that's impossible, however late the conflict" with scenarios {
  impossible = farm + "c1,2027-04-01,cull,east,51\n"
  with_files([("bad.csv", impossible)], () => {
    reason = "event c1 on 2027-04-01 takes 51 birds from east, which would have 50"
    expect run_command("show bad.csv 2027-03-01") == complaint(1, "bad.csv: {reason}")
    expect read_file("bad.csv") == impossible
  })
}

test "correct mends an impossible file, but only if no conflict is left" with scenarios {
  impossible = farm.replace("range,4,", "range,400,") + "c1,2027-04-01,cull,east,51\n"
  fewer_deaths = "change,{header}replace,d1,2027-03-11,death,range,4\n"
  with_farm(impossible, () => {
    reason = "event c1 on 2027-04-01 takes 51 birds from east, which would have 50"
    expect_refusal(fewer_deaths, reason)

    expect run_correction(fewer_deaths + "remove,c1\n") == CommandResult {}
    expect read_file("farm.csv") == farm
  })
}

test "a cohort's name in another case is refused, until a correction mends it" with scenarios {
  rows = """
    m1,2027-03-07,transfer,north,40,East
    h1,2027-03-01,hatch,north,100
    h2,2027-03-01,hatch,east,100
    t1,2027-03-05,treatment,north,,,tylosin,10
    d1,2027-03-09,death,north,400
    """

  shown = """
    cohort  birds  status      through     treatment
    east      140  restricted  2027-03-15  t1: tylosin given to north on 2027-03-05
    north      56  restricted  2027-03-15  t1: tylosin given to north on 2027-03-05

    """

  respell = "change,{header}replace,m1,2027-03-07,transfer,north,40,east\n"
  with_farm(header + rows, () => {
    reason = "event m1 on 2027-03-07 names East, which differs from east only in case"
    expect run_command("show farm.csv 2027-03-02") == complaint(1, "farm.csv: {reason}")

    left = "event d1 on 2027-03-09 takes 400 birds from north, which would have 60"
    expect_refusal(respell, left)

    expect run_correction(respell + "replace,d1,2027-03-09,death,north,4\n") == CommandResult {}
    expect run_command("show farm.csv 2027-03-09") == CommandResult { stdout: shown }
  })
}

test "a correction can't reuse an emptied cohort's name in another case" with scenarios {
  emptied = "{header}h1,2027-03-01,hatch,étable,10\nc1,2027-03-02,cull,étable,10\n"
  with_farm(emptied, () => {
    reason = "event h2 on 2027-04-01 names Étable, which differs from étable only in case"
    expect_refusal("change,{header}add,h2,2027-04-01,hatch,Étable,20", reason)
  })
}

test "a Greek name with an accent and an iota subscript is refused in capitals" with scenarios {
  (small, capitals) = ("Θρ\u{1fb4}κη", "ΘΡ\u{386}\u{345}ΚΗ")
  rows = """
    h1,2027-03-01,hatch,A,9,,,
    h2,2027-03-01,hatch,{small},9,,,
    t1,2027-03-02,treatment,A,,,tylosin,28
    m1,2027-03-05,transfer,A,4,{capitals},,
    """

  with_farm(header + rows, () => {
    reason = "event m1 on 2027-03-05 names {capitals}, which differs from {small} only in case"
    expect run_command("show farm.csv 2027-03-10") == complaint(1, "farm.csv: {reason}")
  })
}

test "both commands refuse a file that uses an id twice" with scenarios {
  arguments = each("show bad.csv 2027-03-01", "correct bad.csv fix.csv")
  doubled = farm + "d1,2027-04-01,cull,east,1\n"
  with_files([("bad.csv", doubled), ("fix.csv", "change,{header}remove,d1\n")], () => {
    expect run_command(arguments) == complaint(1, "bad.csv: two events have the id d1")
    expect read_file("bad.csv") == doubled
  })
}

test "show reports a bad file or date" with scenarios {
  with_farm(farm, () => {
    write_file("bad.csv", header + "h1,2027-03-01,hatch\n")
    expect run_command("show bad.csv 2027-03-01")
      == complaint(2, "bad.csv: line 2: cohort is missing")
    expect run_command("show gone.csv 2027-03-01")
      == complaint(2, "gone.csv: no such file or folder")
    expect run_command("show farm.csv 2027-02-30").exit_code == 2
  })
}

test "recall lists the sales that were restricted, and changes no file" with scenarios {
  listed = """
    sale  date        cohort  product  number  buyer   through     treatment
    e2    2027-03-07  east    eggs        270  packer  2027-03-08  t1: tylosin given to north on 2027-03-05
    s3    2027-03-12  west    meat        200  plant   2027-03-12  t2: fenbendazole given to west on 2027-03-06
    s1    2027-03-15  east    meat         50  plant   2027-03-15  t1: tylosin given to north on 2027-03-05
    e5    2027-03-16  east    eggs        240  West    2027-03-17  t3: amoxicillin given to east on 2027-03-10

    """

  with_farm(farm, () => {
    expect run_command("recall farm.csv") == CommandResult { stdout: "no sale needs recalling\n" }

    write_file("farm.csv", laying_farm)
    expect run_command("recall farm.csv") == CommandResult { stdout: listed }
    expect read_file("farm.csv") == laying_farm
  })
}

test "recall refuses what show refuses" with scenarios {
  rows = """
    h1,2027-03-01,hatch,north,500,,,,,
    s1,2027-03-12,meat_sale,north,500,plant,,,,
    e1,2027-03-12,egg_sale,north,,packer,,,400,
    e2,2027-03-13,egg_sale,north,,packer,,,400,
    """

  with_files([("empty.csv", long_header + rows)], () => {
    reason = "event e2 on 2027-03-13 sells eggs from north, which would have no birds that day"
    expect run_command("recall empty.csv") == complaint(1, "empty.csv: {reason}")

    write_file("short.csv", header + rows)
    write_file("doubled.csv", farm + "d1,2027-04-01,cull,east,1\n")
    for name in ["empty.csv", "short.csv", "doubled.csv", "gone.csv"] {
      expect run_command("recall {name}") == run_command("show {name} 2027-03-01")
    }
  })
}

test "correct tells what changed in the recall list, unless it's refused" with scenarios {
  rows = """
    h1,2027-03-01,hatch,north,500,,,
    h2,2027-03-01,hatch,east,300,,,
    m1,2027-03-07,transfer,north,100,east,,
    s1,2027-03-09,meat_sale,east,350,plant,,
    s2,2027-03-12,meat_sale,north,400,plant,,
    """

  late = """
    add,t1,2027-03-05,treatment,north,,,tylosin,10,,3
    add,e1,2027-03-08,egg_sale,east,,packer,,,270,
    """

  after_late = """
    sale  date        cohort  product  number  buyer   through     treatment
    e1    2027-03-08  east    eggs        270  packer  2027-03-08  t1: tylosin given to north on 2027-03-05
    s1    2027-03-09  east    meat        350  plant   2027-03-15  t1: tylosin given to north on 2027-03-05
    s2    2027-03-12  north   meat        400  plant   2027-03-15  t1: tylosin given to north on 2027-03-05

    """

  earlier = """
    replace,m1,2027-03-04,transfer,north,100,east,,,,
    replace,t1,2027-03-05,treatment,north,,,tylosin,12,,3
    """

  after_earlier = """
    sale  date        cohort  product  number  buyer  through     treatment
    s2    2027-03-12  north   meat        400  plant  2027-03-17  t1: tylosin given to north on 2027-03-05
    no longer to recall: e1
    no longer to recall: s1

    """

  with_farm(header + rows, () => {
    expect run_command("recall farm.csv") == CommandResult { stdout: "no sale needs recalling\n" }

    expect run_correction("change,{long_header}{late}") == CommandResult { stdout: after_late }

    expect run_correction("change,{long_header}{earlier}")
      == CommandResult { stdout: after_earlier }
    expect run_command("correct farm.csv fix.csv") == CommandResult {}

    reason = "event s2 on 2027-03-12 takes 400 birds from north, which would have 399"
    expect_refusal("change,{header}add,d1,2027-03-10,death,north,1,,,", reason)
  })
}

test "a house that stands empty is clear, and only its old flock is recalled" with scenarios {
  shown = """
    cohort   birds  status  through  treatment
    house1       0  clear
    rearing   4200  clear

    """

  listed = """
    sale  date        cohort  product  number  buyer   through     treatment
    e1    2027-02-22  house1  eggs       3100  packer  2027-03-20  t1: amoxicillin given to house1 on 2027-02-20

    """

  with_farm(restocked_farm, () => {
    expect run_command("show farm.csv 2027-03-03") == CommandResult { stdout: shown }
    expect run_command("recall farm.csv") == CommandResult { stdout: listed }
  })
}

test "correct tells of the sales that an emptying, or its undoing, changes" with scenarios {
  one_left = """
    sale  date        cohort  product  number  buyer   through     treatment
    e2    2027-03-09  house1  eggs       1800  packer  2027-03-20  t1: amoxicillin given to house1 on 2027-02-20
    e3    2027-03-20  house1  eggs       2600  packer  2027-03-20  t1: amoxicillin given to house1 on 2027-02-20

    """

  it_died = "no longer to recall: e2\nno longer to recall: e3\n"
  with_farm(restocked_farm, () => {
    expect run_correction("change,{header}replace,s1,2027-02-26,meat_sale,house1,3999,plant,,\n")
      == CommandResult { stdout: one_left }

    expect run_correction("change,{header}add,d1,2027-03-01,death,house1,1,,,\n")
      == CommandResult { stdout: it_died }
  })
}

test "chicks are clear in an emptied cohort, but not if one old bird is left" with scenarios {
  rows = """
    h1,2027-03-01,hatch,A,100,,,
    h2,2027-03-01,hatch,B,100,,,
    t1,2027-03-02,treatment,A,,,tylosin,28
    t2,2027-03-02,treatment,B,,,tylosin,28
    d1,2027-03-04,death,A,30,,,
    c1,2027-03-05,cull,A,70,,,
    c2,2027-03-05,cull,B,99,,,
    h3,2027-03-15,hatch,A,200,,,
    h4,2027-03-15,hatch,B,200,,,
    m1,2027-03-17,transfer,A,50,C,,
    """

  shown = """
    cohort  birds  status      through     treatment
    A         150  clear
    B         201  restricted  2027-03-30  t2: tylosin given to B on 2027-03-02
    C          50  clear

    """

  with_farm(header + rows, () => {
    expect run_command("show farm.csv 2027-03-17") == CommandResult { stdout: shown }
  })
}

test "a new flock shows what it brought, though that ends sooner or the same day" with scenarios {
  rows = """
    h1,2027-03-01,hatch,A,100,,,
    h2,2027-03-01,hatch,B,100,,,
    h3,2027-03-01,hatch,C,100,,,
    h4,2027-03-01,hatch,D,100,,,
    t1,2027-03-02,treatment,A,,,tylosin,28
    t2,2027-03-02,treatment,B,,,tylosin,18
    t3,2027-03-08,treatment,C,,,amoxicillin,7
    t4,2027-03-08,treatment,D,,,amprolium,12
    m1,2027-03-05,transfer,A,100,range,,
    c1,2027-03-05,cull,B,100,,,
    m2,2027-03-10,transfer,C,40,A,,
    m3,2027-03-10,transfer,D,60,B,,
    """

  shown = """
    cohort  birds  status      through     treatment
    A          40  restricted  2027-03-15  t3: amoxicillin given to C on 2027-03-08
    B          60  restricted  2027-03-20  t4: amprolium given to D on 2027-03-08
    C          60  restricted  2027-03-15  t3: amoxicillin given to C on 2027-03-08
    D          40  restricted  2027-03-20  t4: amprolium given to D on 2027-03-08
    range     100  restricted  2027-03-30  t1: tylosin given to A on 2027-03-02

    """

  with_farm(header + rows, () => {
    expect run_command("show farm.csv 2027-03-12") == CommandResult { stdout: shown }
  })
}

test "a new flock's own treatment decides both its meat and its eggs" with scenarios {
  rows = """
    h1,2027-03-01,hatch,A,100,,,,,
    t1,2027-03-02,treatment,A,,,tylosin,28,,35
    d1,2027-03-05,death,A,100,,,,,
    h2,2027-03-12,hatch,A,150,,,,,
    t2,2027-03-14,treatment,A,,,fenbendazole,6,,none
    """

  for_meat = """
    cohort  birds  status      through     treatment
    A         150  restricted  2027-03-20  t2: fenbendazole given to A on 2027-03-14

    """

  for_eggs = """
    cohort  birds  status  through  treatment
    A         150  clear

    """

  with_farm(long_header + rows, () => {
    expect run_command("show farm.csv 2027-03-16 --product meat")
      == CommandResult { stdout: for_meat }
    expect run_command("show farm.csv 2027-03-16 --product eggs")
      == CommandResult { stdout: for_eggs }
  })
}

test "correct saves the corrected events" with scenarios {
  more_moved = "change,{header}replace,m2,2027-03-09,transfer,east,380,range\n"
  with_farm(farm, () => {
    expect run_correction(more_moved) == CommandResult {}
    expect read_file("farm.csv") == farm.replace("350", "380")
  })
}

test "correct keeps the rows in the user's order, and saves them as plain CSV" with scenarios {
  rows = [
    "d1, 2027-03-09, death, north, 1",
    "m1, 2027-03-05, transfer, north, 2, east",
    "",
    "c1, 2027-03-07, cull, north, 1",
    "h1, 2027-03-01, hatch, north, 9",
  ]

  changes = """
    add,h0,2027-02-01,hatch,east,3
    replace,d1,2027-03-02,death,north,4
    remove,c1
    """

  saved = """
    d1,2027-03-02,death,north,4,,,
    m1,2027-03-05,transfer,north,2,east,,
    h1,2027-03-01,hatch,north,9,,,
    h0,2027-02-01,hatch,east,3,,,

    """

  with_farm(header + rows.join("\r\n"), () => {
    expect run_correction("change,{header}{changes}") == CommandResult {}
    expect read_file("farm.csv") == header + saved
  })
}

test "correct keeps the header, and only lengthens it for an event that it saves" with scenarios {
  dose = "t2,2027-03-12,treatment,east,,,iodine,2,,none\n"
  lengthened = long_header + farm.lines()[1..].map(row => "{row},,\n").join("")
  with_farm(farm, () => {
    expect run_correction("change,{long_header}add,{dose}remove,t2") == CommandResult {}
    expect read_file("farm.csv") == farm

    expect run_correction("change,{long_header}add,{dose}") == CommandResult {}
    expect read_file("farm.csv") == lengthened + dose

    expect run_correction("change,{header}remove,t2") == CommandResult {}
    expect read_file("farm.csv") == lengthened
  })
}

test "a refused correction names the event, and leaves the file's bytes alone" with scenarios {
  (rows, reason) = each(
    (
      "remove,t1\nreplace,h2,2027-03-01,hatch,east,249",
      "event m2 on 2027-03-09 takes 350 birds from east, which would have 349",
    ),
    (
      "add,t2,2027-03-06,treatment,nroth,,,tylosin,10",
      "event t2 on 2027-03-06 treats nroth, which would have no birds that day",
    ),
    (
      "add,t2,2027-03-06,treatment,North,,,tylosin,10",
      "event t2 on 2027-03-06 names North, which differs from north only in case",
    ),
    (
      "add,h3,2027-03-02,hatch,east,{Int.max_value()}",
      "event h3 on 2027-03-02 gives east more birds than can be counted",
    ),
    ("remove,t1\nremove,t2", "no event has the id t2"),
    ("add,h1,2027-03-01,hatch,east,1", "two events have the id h1"),
  )

  spaced = farm.replace(",", ", ")
  with_farm(spaced, () => expect_refusal("change,{header}{rows}\n", reason))
}

fn other_kind(id: Str, was: Str, now: Str) -> Text {
  "replace can't change event {id} from {was} to {now}; if you mean that, remove it and add it"
}

test "a replace with the id of another kind of event is refused" with scenarios {
  (row, reason) = each(
    ("replace,t1,2027-03-03,death,A,1,,,,,", other_kind("t1", "treatment", "death")),
    ("replace,e1,2027-03-09,meat_sale,A,800,packer,,,,", other_kind("e1", "egg_sale", "meat_sale")),
  )

  right = "replace,t2,2027-03-02,treatment,B,,,amoxicillin,7,,\n"
  with_farm(two_houses, () => expect_refusal("change,{long_header}{right}{row}\n", reason))
}

test "a replace can't change an event's kind to mend an impossible file" with scenarios {
  impossible = two_houses.replace("death,A,2,", "death,A,4000,")
  as_cull = "change,{header}replace,d1,2027-03-03,cull,A,4,,,\n"
  with_farm(impossible, () => expect_refusal(as_cull, other_kind("d1", "death", "cull")))
}

fn needs_egg_days(id: Str) -> Text {
  "treatment {id} has its own egg period; to replace it, use the header with egg_days"
}

test "a file without the egg columns can't replace a treatment that has egg_days" with scenarios {
  saved = two_houses.replace("tylosin,3,,28", "tylosin,3,,{each("28", "none", "0", "3", "4")}")
  meat_only = "change,{header}replace,t1,2027-03-02,treatment,A,,,tylosin,4\n"
  with_farm(saved, () => expect_refusal(meat_only, needs_egg_days("t1")))
}

test "the first wrong change is named, and a wrong kind ahead of an egg period" with scenarios {
  meat_only = "replace,t1,2027-03-02,treatment,A,,,tylosin,4\n"
  (rows, reason) = each(
    ("{meat_only}remove,x9", needs_egg_days("t1")),
    ("{meat_only}remove,t1", needs_egg_days("t1")),
    ("{meat_only}replace,d1,2027-03-03,cull,A,1", needs_egg_days("t1")),
    ("remove,x9\n{meat_only}", "no event has the id x9"),
    ("remove,t1\n{meat_only}", "no event has the id t1"),
    ("replace,t1,2027-03-03,death,A,1", other_kind("t1", "treatment", "death")),
  )

  saved = two_houses.replace("death,A,2,", each("death,A,2,", "death,A,4000,"))
  with_farm(saved, () => expect_refusal("change,{header}{rows}", reason))
}

test "a file without the egg columns can replace any other event" with scenarios {
  others = """
    replace,t2,2027-03-02,treatment,B,,,amoxicillin,7
    remove,d1
    add,d1,2027-03-03,cull,A,2,,,
    replace,d1,2027-03-03,cull,A,1,,,
    """

  listed = """
    sale  date        cohort  product  number  buyer  through     treatment
    s1    2027-03-09  B       meat        100  plant  2027-03-09  t2: amoxicillin given to B on 2027-03-02

    """

  with_farm(two_houses, () => {
    expect run_correction("change,{header}{others}") == CommandResult { stdout: listed }
  })
}

test "an egg period can be dropped with the longer header, or by a remove" with scenarios {
  dose = "t1,2027-03-02,treatment,A,,,tylosin,4"
  correction = each(
    "{long_header}replace,{dose},,",
    "{long_header}replace,{dose}",
    "{header}remove,t1",
    "{header}remove,t1\nadd,{dose}\nreplace,{dose}",
  )

  with_farm(two_houses, () => {
    expect run_correction("change,{correction}")
      == CommandResult { stdout: "no longer to recall: e1\n" }
  })
}

test "correct reports a bad file, and writes nothing" with scenarios {
  cull = "change,{header}add,c1,2027-03-12,cull,east,30\n"
  with_files([("farm.csv", farm), ("cull.csv", cull)], () => {
    expect run_command("correct gone.csv cull.csv")
      == complaint(2, "gone.csv: no such file or folder")
    expect read_file("gone.csv") is none

    expect run_command("correct farm.csv farm.csv")
      == complaint(2, "farm.csv: line 1: expected the header change,{header.trim()}")
    expect read_file("farm.csv") == farm

    write_file("latin1.csv", concat([header, "h,2027-03-01,hatch,", [0xe9], ",5\n"]))
    expect run_command("correct latin1.csv cull.csv")
      == complaint(2, "latin1.csv: it isn't UTF-8 text")
  })
}
