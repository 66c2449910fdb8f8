// What `correct` saves, and the corrections and files that it refuses.
import server/scenarios { CommandResult, read_file, run_command, write_file }
import ../main { complaint, expect_refusal, run_correction, with_farm, with_files }
import ./farms { farm, header, long_header, two_houses }

fn other_kind(id: Str, was: Str, now: Str) -> Text {
  "replace can't change event {id} from {was} to {now}; if you mean that, remove it and add it"
}

fn needs_egg_days(id: Str) -> Text {
  "treatment {id} has its own egg period; to replace it, use the header with egg_days"
}

test "correct saves the corrected events" with scenarios {
  more_moved = "change,{header}replace,m2,2027-03-09,transfer,east,380,range\n"
  with_farm(farm, () => {
    expect run_correction(more_moved) == CommandResult {}
    expect read_file("farm.csv") == farm.replace("350", "380")
  })
}

test "correct keeps the rows in the user's order, and saves them as plain CSV" with scenarios {
  rows = [
    "d1, 2027-03-09, death, north, 1",
    "m1, 2027-03-05, transfer, north, 2, east",
    "",
    "c1, 2027-03-07, cull, north, 1",
    "h1, 2027-03-01, hatch, north, 9",
  ]

  changes = """
    add,h0,2027-02-01,hatch,east,3
    replace,d1,2027-03-02,death,north,4
    remove,c1
    """

  saved = """
    d1,2027-03-02,death,north,4,,,
    m1,2027-03-05,transfer,north,2,east,,
    h1,2027-03-01,hatch,north,9,,,
    h0,2027-02-01,hatch,east,3,,,

    """

  with_farm(header + rows.join("\r\n"), () => {
    expect run_correction("change,{header}{changes}") == CommandResult {}
    expect read_file("farm.csv") == header + saved
  })
}

test "correct keeps the header, and only lengthens it for an event that it saves" with scenarios {
  dose = "t2,2027-03-12,treatment,east,,,iodine,2,,none\n"
  lengthened = long_header + farm.lines()[1..].map(row => "{row},,\n").join("")
  with_farm(farm, () => {
    expect run_correction("change,{long_header}add,{dose}remove,t2") == CommandResult {}
    expect read_file("farm.csv") == farm

    expect run_correction("change,{long_header}add,{dose}") == CommandResult {}
    expect read_file("farm.csv") == lengthened + dose

    expect run_correction("change,{header}remove,t2") == CommandResult {}
    expect read_file("farm.csv") == lengthened
  })
}

test "a forgotten move passes its restriction on through that day's other moves" with scenarios {
  rows = """
    h1,2027-03-01,hatch,A,100
    h2,2027-03-01,hatch,B,100
    t1,2027-03-05,treatment,A,,,tylosin,10
    m0,2027-03-06,transfer,B,10,D
    m2,2027-03-07,transfer,B,50,C
    """

  shown = """
    cohort  birds  status      through     treatment
    A          60  restricted  2027-03-15  t1: tylosin given to A on 2027-03-05
    B          80  restricted  2027-03-15  t1: tylosin given to A on 2027-03-05
    C          50  restricted  2027-03-15  t1: tylosin given to A on 2027-03-05
    D          10  clear

    """

  with_farm(header + rows, () => {
    expect run_correction("change,{header}add,m1,2027-03-07,transfer,A,40,B") == CommandResult {}
    expect run_command("show farm.csv 2027-03-07") == CommandResult { stdout: shown }
  })
}

test "correct mends an impossible file, but only if no conflict is left" with scenarios {
  impossible = farm.replace("range,4,", "range,400,") + "c1,2027-04-01,cull,east,51\n"
  fewer_deaths = "change,{header}replace,d1,2027-03-11,death,range,4\n"
  with_farm(impossible, () => {
    reason = "event c1 on 2027-04-01 takes 51 birds from east, which would have 50"
    expect_refusal(fewer_deaths, reason)

    expect run_correction(fewer_deaths + "remove,c1\n") == CommandResult {}
    expect read_file("farm.csv") == farm
  })
}

test "a refused correction names the event, and leaves the file's bytes alone" with scenarios {
  (rows, reason) = each(
    (
      "remove,t1\nreplace,h2,2027-03-01,hatch,east,249",
      "event m2 on 2027-03-09 takes 350 birds from east, which would have 349",
    ),
    (
      "add,t2,2027-03-06,treatment,nroth,,,tylosin,10",
      "event t2 on 2027-03-06 treats nroth, which would have no birds that day",
    ),
    (
      "add,t2,2027-03-06,treatment,North,,,tylosin,10",
      "event t2 on 2027-03-06 names North, which differs from north only in case",
    ),
    (
      "add,h3,2027-03-02,hatch,east,{Int.max_value()}",
      "event h3 on 2027-03-02 gives east more birds than can be counted",
    ),
    ("remove,t1\nremove,t2", "no event has the id t2"),
    ("add,h1,2027-03-01,hatch,east,1", "two events have the id h1"),
    ("add,d1,2027-03-03,death,north,2,,,", "two events have the id d1"),
  )

  spaced = farm.replace(",", ", ")
  with_farm(spaced, () => expect_refusal("change,{header}{rows}\n", reason))
}

test "a replace with the id of another kind of event is refused" with scenarios {
  (row, reason) = each(
    ("replace,t1,2027-03-03,death,A,1,,,,,", other_kind("t1", "treatment", "death")),
    ("replace,e1,2027-03-09,meat_sale,A,800,packer,,,,", other_kind("e1", "egg_sale", "meat_sale")),
  )

  right = "replace,t2,2027-03-02,treatment,B,,,amoxicillin,7,,\n"
  with_farm(two_houses, () => expect_refusal("change,{long_header}{right}{row}\n", reason))
}

test "a replace can't change an event's kind to mend an impossible file" with scenarios {
  impossible = two_houses.replace("death,A,2,", "death,A,4000,")
  as_cull = "change,{header}replace,d1,2027-03-03,cull,A,4,,,\n"
  with_farm(impossible, () => expect_refusal(as_cull, other_kind("d1", "death", "cull")))
}

test "a file without the egg columns can't replace a treatment that has egg_days" with scenarios {
  saved = two_houses.replace("tylosin,3,,28", "tylosin,3,,{each("28", "none", "0", "3", "4")}")
  meat_only = "change,{header}replace,t1,2027-03-02,treatment,A,,,tylosin,4\n"
  with_farm(saved, () => expect_refusal(meat_only, needs_egg_days("t1")))
}

test "the first wrong change is named, and a wrong kind ahead of an egg period" with scenarios {
  meat_only = "replace,t1,2027-03-02,treatment,A,,,tylosin,4\n"
  (rows, reason) = each(
    ("{meat_only}remove,x9", needs_egg_days("t1")),
    ("{meat_only}remove,t1", needs_egg_days("t1")),
    ("{meat_only}replace,d1,2027-03-03,cull,A,1", needs_egg_days("t1")),
    ("remove,x9\n{meat_only}", "no event has the id x9"),
    ("remove,t1\n{meat_only}", "no event has the id t1"),
    ("replace,t1,2027-03-03,death,A,1", other_kind("t1", "treatment", "death")),
  )

  saved = two_houses.replace("death,A,2,", each("death,A,2,", "death,A,4000,"))
  with_farm(saved, () => expect_refusal("change,{header}{rows}", reason))
}

test "a file without the egg columns can replace any other event" with scenarios {
  others = """
    replace,t2,2027-03-02,treatment,B,,,amoxicillin,7
    remove,d1
    add,d1,2027-03-03,cull,A,2,,,
    replace,d1,2027-03-03,cull,A,1,,,
    """

  listed = """
    sale  date        cohort  product  number  buyer  through     treatment
    s1    2027-03-09  B       meat        100  plant  2027-03-09  t2: amoxicillin given to B on 2027-03-02

    """

  with_farm(two_houses, () => {
    expect run_correction("change,{header}{others}") == CommandResult { stdout: listed }
  })
}

test "an egg period can be dropped with the longer header, or by a remove" with scenarios {
  dose = "t1,2027-03-02,treatment,A,,,tylosin,4"
  correction = each(
    "{long_header}replace,{dose},,",
    "{long_header}replace,{dose}",
    "{header}remove,t1",
    "{header}remove,t1\nadd,{dose}\nreplace,{dose}",
  )

  with_farm(two_houses, () => {
    expect run_correction("change,{correction}")
      == CommandResult { stdout: "no longer to recall: e1\n" }
  })
}

test "both commands refuse a file that uses an id twice" with scenarios {
  arguments = each("show bad.csv 2027-03-01", "correct bad.csv fix.csv")
  doubled = farm + "d1,2027-04-01,cull,east,1\n"
  with_files([("bad.csv", doubled), ("fix.csv", "change,{header}remove,d1\n")], () => {
    expect run_command(arguments) == complaint(1, "bad.csv: two events have the id d1")
    expect read_file("bad.csv") == doubled
  })
}

test "correct reports a bad file, and writes nothing" with scenarios {
  cull = "change,{header}add,c1,2027-03-12,cull,east,30\n"
  with_files([("farm.csv", farm), ("cull.csv", cull)], () => {
    expect run_command("correct gone.csv cull.csv")
      == complaint(2, "gone.csv: no such file or folder")
    expect read_file("gone.csv") is none

    expect run_command("correct farm.csv farm.csv")
      == complaint(2, "farm.csv: line 1: expected the header change,{header.trim()}")
    expect read_file("farm.csv") == farm

    write_file("latin1.csv", concat([header, "h,2027-03-01,hatch,", [0xe9], ",5\n"]))
    expect run_command("correct latin1.csv cull.csv")
      == complaint(2, "latin1.csv: it isn't UTF-8 text")
  })
}
