// Compares the command with the slow model, through random corrections. The helpers follow
// README.md, and share no code with the command's CSV or its tables.
import random
import server/scenarios { CommandResult, read_file, run_command, write_file }
import ../flock/corrections { Change }
import ../flock/events { Event, Product }
import ../flock/model
import ../flock/samples { march }
import ../main { run_correction, with_farm, with_files }
import ./farms { header, long_header }

fn event_row(event: Event) -> Text {
  action = match event.action {
    :hatch(cohort, birds) => "hatch,{cohort},{birds},,,,,"
    :transfer(moved) => "transfer,{moved.from},{moved.birds},{moved.to},,,,"
    :death(cohort, birds) => "death,{cohort},{birds},,,,,"
    :cull(cohort, birds) => "cull,{cohort},{birds},,,,,"
    :sale(sale) if sale.product == :meat => "meat_sale,{sale.cohort},{sale.number},{sale.buyer},,,,"
    :sale(sale) => "egg_sale,{sale.cohort},,{sale.buyer},,,{sale.number},"
    :treatment(given) => {
      egg_days = match given.egg_days {
        :as_meat => ""
        :days(days) => "{days}"
        :unrestricted => "none"
      }

      "treatment,{given.cohort},,,{given.medicine},{given.withdrawal_days},,{egg_days}"
    }
  }

  "{event.id},{event.date},{action}\n"
}

fn change_row(change: Change) -> Text {
  match change {
    :add(event) => "add,{event_row(event)}"
    :replace(event) => "replace,{event_row(event)}"
    :replace_short(event) => "replace,{event_row(event)}"
    :remove(id) => "remove,{id}\n"
  }
}

// Returns what a command printed, without the spaces that line up the columns.
fn printed_lines(outcome: CommandResult) -> List<Text> {
  expect outcome.exit_code == 0 and outcome.stderr == ""
  outcome.stdout.lines().map(line => line.words().list().join(" "))
}

// Returns the lines that `show` should print.
fn expected_lines(records: [Event], day: Int, product: Product?) -> List<Text> {
  lines: List<Text> = model.statuses_on(records, day, product).map((cohort, status) => {
    held = status.restriction else return "{cohort} {status.birds} clear"
    cause = "{held.treatment.medicine} given to {held.treatment.cohort} on {held.treated_on}"
    "{cohort} {status.birds} restricted {held.last_day} {held.event_id}: {cause}"
  })

  if lines.is_empty() { return ["no cohort has had birds by {march(day)}"] }
  ["cohort birds status through treatment"] + lines.sorted()
}

const recall_headings = "sale date cohort product number buyer through treatment"

// Returns the rows that `recall` should print.
fn expected_recalls(records: [Event]) -> List<Text> {
  model.recalls(records).map(recall => {
    (sale, held) = (recall.sale, recall.restriction)
    sold = "{sale.cohort} {sale.product.name} {sale.number} {sale.buyer}"
    cause = "{held.treatment.medicine} given to {held.treatment.cohort} on {held.treated_on}"
    "{recall.id} {recall.date} {sold} {held.last_day} {held.event_id}: {cause}"
  })
}

// Returns the lines that `correct` should print.
fn expected_notice(records: [Event], corrected: [Event]) -> List<Text> {
  before = expected_recalls(records) catch _ { [] }
  after = expected_recalls(corrected)
  var lines = after.filter(row => not before.has(row))
  if not lines.is_empty() { lines.insert(0, recall_headings) }
  for row in before {
    id = row.cut(' ').0
    if not after.any(other => other.cut(' ').0 == id) { lines.push("no longer to recall: {id}") }
  }

  lines
}

// Runs `correct`, and returns the records that the file should then hold.
fn expect_correction(records: [Event], changes: [Change]) -> List<Event> {
  columns = if changes.any(change => change is :replace_short(_)) { header } else { long_header }
  outcome = run_correction("change,{columns}" + changes.map(change_row).join(""))
  wanted = model.corrected(records, changes) catch impossible {
    expect outcome.exit_code == 1 and outcome.stdout == ""
    expect outcome.stderr.words().has(impossible.id)
    return copy records
  }

  expect printed_lines(outcome) == expected_notice(records, wanted)
  wanted
}

test "the file and the table agree with the model through corrections" (seed: u64) with scenarios {
  with_farm(long_header, () => {
    var rng = random.new(seed), records = List<Event>()
    for _ in 0..60 {
      changes = model.random_correction(edit rng, records)
      records = expect_correction(records, model.sometimes_shortened(edit rng, changes))
      expect read_file("farm.csv") == long_header + records.map(event_row).join("")
    }

    rows = expected_recalls(records)
    heading = if rows.is_empty() { "no sale needs recalling" } else { recall_headings }
    expect printed_lines(run_command("recall farm.csv")) == ["{heading}"] + rows

    for day in 1..=model.last_checked_day {
      for product in model.product_choices {
        option = if product is some(chosen) { "--product {chosen.name}" } else { "" }
        expect printed_lines(run_command("show farm.csv {march(day)} {option}"))
          == expected_lines(records, day, product)
      }
    }
  })
}

test "correct agrees with the model on a file that may be impossible" (seed: u64) with scenarios {
  with_files([], () => {
    var rng = random.new(seed), records = List<Event>()
    for _ in 0..30 {
      slip = model.random_event(edit rng, "slip")
      damaged = records + [slip]
      write_file("farm.csv", long_header + damaged.map(event_row).join(""))

      mend: Change = :replace(model.random_replacement(edit rng, damaged, "slip"))
      changes = [mend] + model.random_correction(edit rng, records)
      saved = expect_correction(damaged, model.sometimes_shortened(edit rng, changes))
      expect read_file("farm.csv") == long_header + saved.map(event_row).join("")
      records = saved.filter(event => event.id != "slip")
    }
  })
}
