// What's saved when two commands run at once, or the disk or the power fails.
import server/scenarios { check_all_or_nothing, check_concurrent, read_file, run_command }
import ../main { with_files }
import ./farms { farm, header }

// Either of these corrections fits the farm, but east hasn't enough birds for both.
fn with_rival_corrections(scene: fn()) {
  cull = "change,{header}add,c1,2027-03-12,cull,east,30\n"
  move = "change,{header}replace,m2,2027-03-09,transfer,east,380,range\n"
  with_files([("farm.csv", farm), ("cull.csv", cull), ("move.csv", move)], scene)
}

// Each of these corrections puts sales on the list, and it takes both to put s3 there.
fn with_sales(scene: fn()) {
  sales = "s1,2027-03-04,meat_sale,east,1,plant\ns2,2027-03-18,meat_sale,range,1,plant\n"
  dose = "change,{header}add,t2,2027-03-03,treatment,east,,,iodine,30\n"
  sale = """
    change,{header.trim()}
    add,s3,2027-03-06,meat_sale,east,1,plant
    add,s4,2027-03-06,meat_sale,north,1,plant
    """

  with_files([("farm.csv", farm + sales), ("dose.csv", dose), ("sale.csv", sale)], scene)
}

table Run | arguments: Str {
  cull    | "correct farm.csv cull.csv"
  move    | "correct farm.csv move.csv"
  show    | "show farm.csv 2027-03-15"
}

test "two commands at once act as if one ran after the other" with scenarios {
  first = each(Run.all)
  second = each(Run.all)
  with_rival_corrections(() => check_concurrent(first.arguments, second.arguments))
}

test "two corrections at once tell of every sale that they put on the list" with scenarios {
  (first, second) = each(
    ("correct farm.csv dose.csv", "correct farm.csv sale.csv"),
    ("correct farm.csv sale.csv", "correct farm.csv dose.csv"),
    ("correct farm.csv dose.csv", "recall farm.csv"),
  )

  with_sales(() => check_concurrent(first, second))
}

test "if a save fails, even after it has replaced the file, correct says to ask" with scenarios {
  (good_syncs, is_replaced) = each((0, false), (1, true))
  with_sales(() => {
    before = read_file("farm.csv")
    scenarios.set_disk_fault(:error_after(good_syncs))
    outcome = run_command("correct farm.csv dose.csv")
    scenarios.set_disk_fault(:ok)

    advice = "the correction may have been saved, and changes what to recall, so run recall"
    expect outcome.exit_code == 2 and outcome.stdout == ""
    expect outcome.stderr.ends_with("; {advice}\n")
    expect (read_file("farm.csv") != before) == is_replaced
  })
}

test "whatever fails, the file has the old history or the corrected one" with scenarios {
  with_rival_corrections(() => check_all_or_nothing(Run.move.arguments))
}
