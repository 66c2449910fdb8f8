// What `show` prints, and the files and options that it refuses.
import server/scenarios { CommandResult, read_file, run_command, write_file }
import ../main { complaint, with_farm, with_files }
import ./farms { farm, header, laying_farm, long_header }

test "show gives each cohort's count, restriction and treatment" with scenarios {
  before_mixing = """
    cohort  birds  status      through     treatment
    east      300  clear
    north     500  restricted  2027-03-15  t1: tylosin given to north on 2027-03-05

    """

  on_the_last_day = """
    cohort  birds  status      through     treatment
    east       50  restricted  2027-03-15  t1: tylosin given to north on 2027-03-05
    north     400  restricted  2027-03-15  t1: tylosin given to north on 2027-03-05
    range     346  restricted  2027-03-15  t1: tylosin given to north on 2027-03-05

    """

  with_farm(farm, () => {
    expect run_command("show farm.csv 2027-03-06") == CommandResult { stdout: before_mixing }
    expect run_command("show farm.csv 2027-03-15") == CommandResult { stdout: on_the_last_day }
    expect run_command("show farm.csv 2027-03-16").stdout.count("clear") == 3
    expect run_command("show farm.csv 2027-02-28")
      == CommandResult { stdout: "no cohort has had birds by 2027-02-28\n" }
  })
}

test "show counts one product's periods, or else each treatment's longer one" with scenarios {
  for_eggs = """
    cohort  birds  status      through     treatment
    east      400  restricted  2027-03-17  t3: amoxicillin given to east on 2027-03-10
    north     400  clear
    west      200  clear

    """

  for_meat = """
    cohort  birds  status      through     treatment
    east      400  restricted  2027-03-15  t1: tylosin given to north on 2027-03-05
    north     400  restricted  2027-03-15  t1: tylosin given to north on 2027-03-05
    west      200  restricted  2027-03-12  t2: fenbendazole given to west on 2027-03-06

    """

  for_both = """
    cohort  birds  status      through     treatment
    east      400  restricted  2027-03-17  t3: amoxicillin given to east on 2027-03-10
    north     400  restricted  2027-03-15  t1: tylosin given to north on 2027-03-05
    west        0  restricted  2027-03-12  t2: fenbendazole given to west on 2027-03-06

    """

  with_farm(laying_farm, () => {
    expect run_command("show farm.csv 2027-03-11 --product eggs")
      == CommandResult { stdout: for_eggs }
    expect run_command("show farm.csv 2027-03-11 --product meat")
      == CommandResult { stdout: for_meat }
    expect run_command("show farm.csv 2027-03-12") == CommandResult { stdout: for_both }
  })
}

test "show restricts for a period of 0 days, and lists emptied cohorts" with scenarios {
  rows = """
    h1,2027-03-01,hatch,north,5
    h2,2027-03-01,hatch,south,7
    t1,2027-03-02,treatment,north,,,iodine,0
    m1,2027-03-02,transfer,north,5,east
    c1,2027-03-02,cull,south,7
    """

  that_day = """
    cohort  birds  status      through     treatment
    east        5  restricted  2027-03-02  t1: iodine given to north on 2027-03-02
    north       0  restricted  2027-03-02  t1: iodine given to north on 2027-03-02
    south       0  clear

    """

  next_day = """
    cohort  birds  status  through  treatment
    east        5  clear
    north       0  clear
    south       0  clear

    """

  with_farm(header + rows, () => {
    expect run_command("show farm.csv 2027-03-02") == CommandResult { stdout: that_day }
    expect run_command("show farm.csv 2027-03-03") == CommandResult { stdout: next_day }
  })
}

test "a period runs over the end of a month or a year, and counts a leap day" with scenarios {
  (given, days, last_day, next_day) = each(
    ("2027-02-27", 2, "2027-03-01", "2027-03-02"),
    ("2028-02-27", 2, "2028-02-29", "2028-03-01"),
    ("2027-12-30", 367, "2028-12-31", "2029-01-01"),
    ("9999-12-01", 29, "9999-12-30", "9999-12-31"),
  )

  with_farm("{header}h,2027-01-31,hatch,A,1\nt,{given},treatment,A,,,iodine,{days}", () => {
    expect run_command("show farm.csv {last_day}").stdout.lines()[1]
      == "A           1  restricted  {last_day}  t: iodine given to A on {given}"
    expect run_command("show farm.csv {next_day}").stdout.lines()[1] == "A           1  clear"
  })
}

test "a restriction goes round a day's ring of moves, and only the way birds go" with scenarios {
  hatches = ["A", "B", "C", "D", "F", "G", "K"].map(name => "h{name},2027-03-01,hatch,{name},100\n")
  rows = """
    t1,2027-03-05,treatment,A,,,tylosin,10
    t2,2027-03-06,treatment,D,,,amoxicillin,3
    t3,2027-03-06,treatment,K,,,amprolium,9
    m1,2027-03-07,transfer,D,5,E
    m2,2027-03-07,transfer,C,5,F
    m3,2027-03-07,transfer,C,10,D
    m4,2027-03-07,transfer,D,15,B
    m5,2027-03-07,transfer,B,20,C
    m6,2027-03-07,transfer,A,30,B
    m7,2027-03-07,transfer,G,1,B
    m8,2027-03-07,transfer,K,2,F
    """

  shown = """
    cohort  birds  status      through     treatment
    A          70  restricted  2027-03-15  t1: tylosin given to A on 2027-03-05
    B         126  restricted  2027-03-15  t1: tylosin given to A on 2027-03-05
    C         105  restricted  2027-03-15  t1: tylosin given to A on 2027-03-05
    D          90  restricted  2027-03-15  t1: tylosin given to A on 2027-03-05
    E           5  restricted  2027-03-15  t1: tylosin given to A on 2027-03-05
    F         107  restricted  2027-03-15  t3: amprolium given to K on 2027-03-06
    G          99  clear
    K          98  restricted  2027-03-15  t3: amprolium given to K on 2027-03-06

    """

  with_farm(header + hatches.join("") + rows, () => {
    expect run_command("show farm.csv 2027-03-08") == CommandResult { stdout: shown }
  })
}

test "show sorts the cohorts by their names' bytes" with scenarios {
  rows = ["é", "b2", "b10", "a", "Z"].map(name => "{name},2027-03-01,hatch,{name},1\n")
  with_farm(header + rows.join(""), () => {
    lines = run_command("show farm.csv 2027-03-01").stdout.lines()
    expect lines.map(line => line.cut(' ').0).join(" ") == "cohort Z a b10 b2 é"
  })
}

test "show reads a spreadsheet's file, and a row that starts with # is an event" with scenarios {
  lines: List<Text> = [
    "\u{feff}{header.trim()}",
    "h1,2027-03-01,hatch,\"pr\u{e9}, east\",50,,,",
    "",
    "#h2, 2027-03-01 ,hatch,\"pre\u{301},  east\",7",
    "t1,2027-03-02,treatment,\"pr\u{e9}, east\",,,tylosin,5",
  ]

  shown = """
    cohort     birds  status      through     treatment
    pré, east     57  restricted  2027-03-07  t1: tylosin given to pré, east on 2027-03-02

    """

  with_farm(lines.join("\r\n"), () => {
    expect run_command("show farm.csv 2027-03-07") == CommandResult { stdout: shown }
  })
}

test "show refuses any other product, or two of them" with scenarios {
  product = each("milk", "Eggs", "''", "", "meat --product eggs")
  with_farm(farm, () => {
    outcome = run_command("show farm.csv 2027-03-11 --product {product}")
    expect outcome.exit_code == 2 and outcome.stdout == ""
  })
}

test "show refuses a file that's impossible, however late the conflict" with scenarios {
  impossible = farm + "c1,2027-04-01,cull,east,51\n"
  with_files([("bad.csv", impossible)], () => {
    reason = "event c1 on 2027-04-01 takes 51 birds from east, which would have 50"
    expect run_command("show bad.csv 2027-03-01") == complaint(1, "bad.csv: {reason}")
    expect read_file("bad.csv") == impossible
  })
}

test "show reports a bad file or date" with scenarios {
  with_farm(farm, () => {
    write_file("bad.csv", header + "h1,2027-03-01,hatch\n")
    expect run_command("show bad.csv 2027-03-01")
      == complaint(2, "bad.csv: line 2: cohort is missing")
    expect run_command("show gone.csv 2027-03-01")
      == complaint(2, "gone.csv: no such file or folder")
    expect run_command("show farm.csv 2027-02-30").exit_code == 2
  })
}

test "show asks for the longer header if a file has just one egg column" with scenarios {
  with_farm("{header.trim()},eggs\nh1,2027-03-01,hatch,A,100,,,,\n", () => {
    expect run_command("show farm.csv 2027-03-02")
      == complaint(2, "farm.csv: line 1: expected the header {long_header.trim()}")
  })
}

test "show refuses a treatment of only some of a cohort's birds" with scenarios {
  rows = """
    h1,2027-03-01,hatch,A,100,,,
    d1,2027-03-02,death,A,1,,,
    t1,2027-03-02,treatment,A,40,,tylosin,7

    """

  with_farm(header + rows, () => {
    expect run_command("show farm.csv 2027-03-02")
      == complaint(2, "farm.csv: line 4: birds has to be empty in this kind of row")
  })
}
