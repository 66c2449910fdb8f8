// How the command treats a name that's typed in more than one way.
import server/scenarios { CommandResult, read_file, run_command }
import ../main { complaint, expect_refusal, run_correction, with_farm }
import ./farms { header }

test "a name is one cohort or one id, however its accents and spaces are typed" with scenarios {
  (plain, other) = each(("pr\u{e9}", "pre\u{301}"), ("a b", "a\u{a0}b"), ("a b", "a  b"))
  rows = """
    h1,2027-03-01,hatch,{plain},5
    h2,2027-03-01,hatch,{other},7
    {plain},2027-03-02,treatment,{other},,,iodine,3
    """

  shown = """
    cohort  birds  status      through     treatment
    {plain}        12  restricted  2027-03-05  {plain}: iodine given to {plain} on 2027-03-02

    """

  with_farm(header + rows, () => {
    expect run_command("show farm.csv 2027-03-02") == CommandResult { stdout: shown }

    expect run_correction("change,{header}remove,{other}") == CommandResult {}
    expect read_file("farm.csv")
      == "{header}h1,2027-03-01,hatch,{plain},5,,,\nh2,2027-03-01,hatch,{plain},7,,,\n"
  })
}

test "a cohort's name in another case is refused, until a correction mends it" with scenarios {
  rows = """
    m1,2027-03-07,transfer,north,40,East
    h1,2027-03-01,hatch,north,100
    h2,2027-03-01,hatch,east,100
    t1,2027-03-05,treatment,north,,,tylosin,10
    d1,2027-03-09,death,north,400
    """

  shown = """
    cohort  birds  status      through     treatment
    east      140  restricted  2027-03-15  t1: tylosin given to north on 2027-03-05
    north      56  restricted  2027-03-15  t1: tylosin given to north on 2027-03-05

    """

  respell = "change,{header}replace,m1,2027-03-07,transfer,north,40,east\n"
  with_farm(header + rows, () => {
    reason = "event m1 on 2027-03-07 names East, which differs from east only in case"
    expect run_command("show farm.csv 2027-03-02") == complaint(1, "farm.csv: {reason}")

    left = "event d1 on 2027-03-09 takes 400 birds from north, which would have 60"
    expect_refusal(respell, left)

    expect run_correction(respell + "replace,d1,2027-03-09,death,north,4\n") == CommandResult {}
    expect run_command("show farm.csv 2027-03-09") == CommandResult { stdout: shown }
  })
}

test "a correction can't reuse an emptied cohort's name in another case" with scenarios {
  emptied = "{header}h1,2027-03-01,hatch,étable,10\nc1,2027-03-02,cull,étable,10\n"
  with_farm(emptied, () => {
    reason = "event h2 on 2027-04-01 names Étable, which differs from étable only in case"
    expect_refusal("change,{header}add,h2,2027-04-01,hatch,Étable,20", reason)
  })
}

test "a Greek name with an accent and an iota subscript is refused in capitals" with scenarios {
  (small, capitals) = ("Θρ\u{1fb4}κη", "ΘΡ\u{386}\u{345}ΚΗ")
  rows = """
    h1,2027-03-01,hatch,A,9,,,
    h2,2027-03-01,hatch,{small},9,,,
    t1,2027-03-02,treatment,A,,,tylosin,28
    m1,2027-03-05,transfer,A,4,{capitals},,
    """

  with_farm(header + rows, () => {
    reason = "event m1 on 2027-03-05 names {capitals}, which differs from {small} only in case"
    expect run_command("show farm.csv 2027-03-10") == complaint(1, "farm.csv: {reason}")
  })
}
