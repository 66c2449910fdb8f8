import ./samples { cull, death, egg_sale, hatch, meat_sale, transfer, treatment }

const header = "id,date,event,cohort,birds,to,medicine,withdrawal_days"
const long_header = "{header},eggs,egg_days"

const every_kind = """
  id,date,event,cohort,birds,to,medicine,withdrawal_days
  h,2027-03-01,hatch,"House 1, east",100,,,
  t,2027-03-02,treatment,A,,,tylosin,7
  m,2027-03-03,transfer,A,40,B,,
  d,2027-03-04,death,A,3,,,
  c,2027-03-05,cull,B,2,,,
  s,2027-03-06,meat_sale,B,30,plant,,

  """

test "each kind of event that fits the short header is read and written" {
  recorded = [
    hatch("h", 1, "House 1, east", 100),
    treatment("t", 2, "A", 7),
    transfer("m", 3, "A", "B", 40),
    death("d", 4, "A", 3),
    cull("c", 5, "B", 2),
    meat_sale("s", 6, "B", 30),
  ]

  expect read_events(every_kind) == recorded
  expect write_events(recorded) == every_kind
}

test "an egg sale is read and written, with the long header" {
  text = "{long_header}\ne,2027-03-01,egg_sale,A,,packer,,,280,\n"
  expect read_events(text) == [egg_sale("e", 1, "A", 280)]
  expect write_events([egg_sale("e", 1, "A", 280)]) == text
}

test "an egg period is read and written as it was given" {
  recorded = [
    treatment("a", 1, "A", 7),
    treatment("b", 1, "A", 7, :days(7)),
    treatment("c", 1, "A", 7, :days(0)),
    treatment("d", 1, "A", 7, :unrestricted),
  ]

  text = """
    {long_header}
    a,2027-03-01,treatment,A,,,tylosin,7,,
    b,2027-03-01,treatment,A,,,tylosin,7,,7
    c,2027-03-01,treatment,A,,,tylosin,7,,0
    d,2027-03-01,treatment,A,,,tylosin,7,,none

    """

  expect read_events(text) == recorded
  expect write_events(recorded) == text
}

test "any events read back as they were written" (recorded: List<Event>, with_egg_columns: Bool) {
  expect read_events(write_events(recorded, with_egg_columns)) == recorded
}

test "a name reads back as it was written, even if it means something in CSV" {
  name = each("\"", "the \"old\" house", ",", "a,\"b\",c", "=1+1", "'A", "007", "鶏舎 1", "id")
  recorded = [hatch(name, 1, name, 5), transfer("m", 2, "A", name, 1), treatment("t", 3, name, 0)]
  expect read_events(write_events(recorded)) == recorded
}

test "a spreadsheet's habits and short rows are accepted" {
  text = "\u{feff}{header},\r\n\r\n,,,,,,,\r\n h , 2027-03-01 ,hatch, A\u{a0},5"
  expect read_events(text) == [hatch("h", 1, "A", 5)]
}

test "a file has to begin with the header" {
  expect read_events(each("", "h,2027-03-01,hatch,A,5", "{header},note")) fails BadLine {
    line: 1,
    reason: "expected the header {header}",
  }
}

test "a header has both egg columns, in order, or neither" {
  ending = each("eggs", "egg_days", "egg_days,eggs", "eggs,egg_days,note")
  expect read_events("{header},{ending}") fails BadLine {
    line: 1,
    reason: "expected the header {long_header}",
  }
}

test "a bad row is refused with its line and the reason" {
  (row, reason) = each(
    (",2027-03-01,hatch,A,5", "id is missing"),
    ("x,2027-02-29,hatch,A,5", "date has to be a real date, as YYYY-MM-DD"),
    (
      "x,2027-03-01,sale,A,5",
      "event has to be hatch, transfer, death, cull, treatment, meat_sale or egg_sale",
    ),
    ("x,2027-03-01,sale", "cohort is missing"),
    ("x,2027-03-01,meat_sale,A,5", "to is missing"),
    ("x,2027-03-01,meat_sale,A,5,B\u{ad}", "to has the invisible character U+00AD"),
    ("x,2027-03-01,egg_sale,A,,packer", "eggs is missing"),
    ("x,2027-03-01,egg_sale,A,,packer,,,5", "there are more cells than columns"),
    ("x,2027-03-01,hatch,A\u{1b}B,5", "cohort has a control character"),
    ("x,2027-03-01,hatch,A\u{200b},5", "cohort has the invisible character U+200B"),
    ("x\u{feff},2027-03-01,hatch,A,5", "id has the invisible character U+FEFF"),
    ("x,2027-03-01,transfer,A,5,B\u{ad}", "to has the invisible character U+00AD"),
    ("x,2027-03-01,treatment,A,,,\u{3164},7", "medicine has the invisible character U+3164"),
    ("x,2027-03-01,transfer,\u{e9},5,e\u{301}", "a transfer has to go to another cohort"),
    ("x,2027-03-01,cull,A,0", "birds has to be a whole number from 1 to {Int.max_value()}"),
    ("x,2027-03-01,cull,A,1.5", "birds has to be a whole number from 1 to {Int.max_value()}"),
    ("x,2027-03-01,transfer,A,5", "to is missing"),
    ("x,2027-03-01,transfer,A,5,A", "a transfer has to go to another cohort"),
    ("x,2027-03-01,treatment,A,,,tylosin", "withdrawal_days is missing"),
    (
      "x,2027-03-01,treatment,A,,,tylosin,-1",
      "withdrawal_days has to be a whole number from 0 to {Int.max_value()}",
    ),
    ("x,9999-12-31,treatment,A,,,tylosin,1", "the withdrawal period ends after the year 9999"),
    ("x,2027-03-01,treatment,A,5,,tylosin,7", "birds has to be empty in this kind of row"),
    ("x,2027-03-01,hatch,A,5,,,,note", "there are more cells than columns"),
    ("x,2027-03-01,hatch,\"A,5", "a quote isn't closed"),
    ("x,2027-03-01,hatch, \"A\",5", "an unquoted cell contains a quote"),
    ("x,2027-03-01,hatch,\"A\" ,5", "there's text after a cell's closing quote"),
  )

  expect read_events("{header}\n\n{row}\n") fails BadLine { line: 3, reason }
}

test "a bad cell in an egg column is refused" {
  bad_days = "egg_days has to be empty, none, or a whole number from 0 to {Int.max_value()}"
  (row, reason) = each(
    ("x,2027-03-01,treatment,A,,,tylosin,7,,-1", bad_days),
    ("x,2027-03-01,treatment,A,,,tylosin,7,,never", bad_days),
    ("x,2027-03-01,treatment,A,,,tylosin,,,3", "withdrawal_days is missing"),
    ("x,9999-12-31,treatment,A,,,tylosin,0,,1", "the withdrawal period ends after the year 9999"),
    ("x,2027-03-01,treatment,A,,,tylosin,7,3", "eggs has to be empty in this kind of row"),
    ("x,2027-03-01,egg_sale,A,,B,,,0", "eggs has to be a whole number from 1 to {Int.max_value()}"),
    ("x,2027-03-01,egg_sale,A,,,,,5", "to is missing"),
    ("x,2027-03-01,egg_sale,A,5,B,,,5", "birds has to be empty in this kind of row"),
    ("x,2027-03-01,meat_sale,A,5,B,,,5", "eggs has to be empty in this kind of row"),
    ("x,2027-03-01,hatch,A,5,,,,,none", "egg_days has to be empty in this kind of row"),
    ("x,2027-03-01,hatch,A,5,,,,,,note", "there are more cells than columns"),
  )

  expect read_events("{long_header}\n{row}\n") fails BadLine { line: 2, reason }
}

test "a damaged file is read or refused, and never panics" (position: u16, new_byte: u8?) {
  var damaged = copy every_kind.bytes
  at = Int(position) % damaged.size
  if new_byte is some(byte) { damaged[at] = byte } else { damaged.truncate(at) }
  _ = read_events(damaged.utf8_lossy()) catch e { expect e.line >= 1 }
}

test "a correction has a change in each row" {
  rows = "add,h,2027-03-01,hatch,A,5\nreplace,c,2027-03-02,cull,A,1\nremove,t\n"
  expect read_correction("change,{header}\n{rows}")
    == [:add(hatch("h", 1, "A", 5)), :replace_short(cull("c", 2, "A", 1)), :remove("t")]
  expect read_correction("change,{long_header}\n{rows}")
    == [:add(hatch("h", 1, "A", 5)), :replace(cull("c", 2, "A", 1)), :remove("t")]
}

// An addition or a replacement is an event file's row, after one more cell.
fn change_row(change: Change) -> Text {
  match change {
    :add(event) => "add,{write_events([event]).lines()[1]}\n"
    :replace(event) => "replace,{write_events([event]).lines()[1]}\n"
    :replace_short(event) => "replace,{write_events([event]).lines()[1]}\n"
    :remove(id) => "remove,\"{id.replace("\"", "\"\"")}\"\n"
  }
}

test "any changes are read in their order, even if they repeat" (changes: List<Change>) {
  twice = changes + changes

  // It's the header that decides which sort of replacement a row is.
  expect read_correction("change,{long_header}\n" + twice.map(change_row).join(""))
    == twice.map(change => if change is :replace_short(event) {
      Change.replace(event)
    } else {
      change
    })
}

test "a bad change is refused with its line and the reason" {
  (row, reason) = each(
    ("delete,t", "change has to be add, replace or remove"),
    ("replace,t", "date is missing"),
    ("remove,t,2027-03-01", "date has to be empty in this kind of row"),
  )

  expect read_correction("change,{header}\n{row}\n") fails BadLine { line: 2, reason }
}
