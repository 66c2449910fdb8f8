// These tests run the real main on a simulated machine.
import server/scenarios { CommandResult, run_command, write_file }

const header = "id,date,event,cohort,birds,to,medicine,withdrawal_days\n"

const farm = """
  id,date,event,cohort,birds,to,medicine,withdrawal_days
  h1,2027-03-01,hatch,north,500,,,
  h2,2027-03-01,hatch,east,300,,,
  t1,2027-03-05,treatment,north,,,tylosin,10
  m1,2027-03-07,transfer,north,100,east,,
  m2,2027-03-09,transfer,east,350,range,,
  d1,2027-03-11,death,range,4,,,

  """

fn with_farm(scene: fn()) {
  scenarios.run(main, autostart: false, files: [("farm.csv", farm)], scene)
}

fn complaint(exit_code: u8, message: Str) -> CommandResult {
  CommandResult { exit_code, stderr: "flock: {message}\n" }
}

test "show gives each cohort's count, restriction and treatment" with scenarios {
  before_mixing = """
    cohort  birds  status      through     treatment
    east      300  clear
    north     500  restricted  2027-03-15  t1: tylosin given to north on 2027-03-05

    """

  on_the_last_day = """
    cohort  birds  status      through     treatment
    east       50  restricted  2027-03-15  t1: tylosin given to north on 2027-03-05
    north     400  restricted  2027-03-15  t1: tylosin given to north on 2027-03-05
    range     346  restricted  2027-03-15  t1: tylosin given to north on 2027-03-05

    """

  with_farm(() => {
    expect run_command("show farm.csv 2027-03-06") == CommandResult { stdout: before_mixing }
    expect run_command("show farm.csv 2027-03-15") == CommandResult { stdout: on_the_last_day }
    expect run_command("show farm.csv 2027-03-16").stdout.count("clear") == 3
    expect run_command("show farm.csv 2027-02-28")
      == CommandResult { stdout: "no cohort has had birds by 2027-02-28\n" }
  })
}

test "show refuses an impossible history, even for a date before the conflict" with scenarios {
  with_farm(() => {
    write_file("bad.csv", farm + "c1,2027-04-01,cull,east,51\n")
    reason = "event c1 on 2027-04-01 takes 51 birds from east, which would have 50"
    expect run_command("show bad.csv 2027-03-01") == complaint(1, "bad.csv: {reason}")
  })
}

test "show reports a bad file or date" with scenarios {
  with_farm(() => {
    write_file("bad.csv", header + "h1,2027-03-01,hatch\n")
    expect run_command("show bad.csv 2027-03-01")
      == complaint(2, "bad.csv: line 2: cohort is missing")
    expect run_command("show gone.csv 2027-03-01")
      == complaint(2, "gone.csv: no such file or folder")
    expect run_command("show farm.csv 2027-02-30").exit_code == 2
  })
}
