// Reads and writes events as CSV, and reads corrections. README.md gives the layout.

pub module

import csv
import time { Date }
import unicode
import ./corrections { Change }
import ./events { Action, Birds, Days, EggDays, Event, Kind, Name, Sale, Transfer, Treatment }
import ./names

pub data EventFile { events: List<Event>, has_egg_columns: Bool }

pub data BadLine { line: Int, reason: Text }

BadLine is Shown {
  fn text(self) -> Text { "line {@line}: {@reason}" }
}

type Column =
  | change
  | id
  | date
  | event
  | cohort
  | birds
  | to
  | medicine
  | withdrawal_days
  | eggs
  | egg_days

// Either kind of file may end with the egg columns, or leave them both out.
const egg_columns: List<Column> = [:eggs, :egg_days]

const event_columns: List<Column> = [
  :id,
  :date,
  :event,
  :cohort,
  :birds,
  :to,
  :medicine,
  :withdrawal_days,
]

const correction_columns: List<Column> = [Column.change] + event_columns

// A file of either kind, which has been read as far as the end of its header.
type Sheet { reader: csv.Reader, header: List<Text>, has_egg_columns: Bool }

// Reading a cell empties it, so whatever is left at the end was in a column that doesn't apply.
type Row { line: Int, columns: [Column], cells: List<Text> }

pub fn read_file(text: Str) -> EventFile fails BadLine {
  claim if succeeds { result.has_egg_columns == has_egg_columns(text) }

  var recorded = List<Event>()
  sheet = Sheet.open(text)
  sheet.each_row(event_columns, (edit row) => recorded.push(row.take_event()))
  EventFile { events: recorded, has_egg_columns: sheet.has_egg_columns }
}

pub fn read_events(text: Str) -> List<Event> fails BadLine { read_file(text).events }

// In a file without the egg columns, each `replace` is read as a `:replace_short`.
pub fn read_correction(text: Str) -> List<Change> fails BadLine {
  claim if succeeds and not has_egg_columns(text) {
    every change in result { change is not :replace(_) }
  }

  var changes = List<Change>()
  sheet = Sheet.open(text)
  sheet.each_row(correction_columns, (edit row) => {
    changes.push(row.take_change(sheet.has_egg_columns))
  })

  changes
}

// Whether a file's header names either of the columns `eggs` and `egg_days`. A file that can be
// read has both or neither.
pub fn has_egg_columns(text: Str) -> Bool {
  sheet = Sheet.open(text) catch _ { return false }
  sheet.has_egg_columns
}

// The egg columns are left out, unless they're asked for or an event uses them.
pub fn write_events(recorded: [Event], with_egg_columns: Bool = false) -> Text {
  has_egg_columns = with_egg_columns or recorded.any(event => uses_egg_columns(event.action))
  var writer = csv.Writer.for_programs(',', line_ending: :lf)
  writer.write_row(header_of(all_columns(event_columns, has_egg_columns)))
  for event in recorded {
    var cells =
      [event.id, "{event.date}", "{event.action.kind().name}"] + action_cells(event.action)
    if has_egg_columns { cells.extend(egg_cells(event.action)) }
    writer.write_row(cells)
  }

  writer.take_text()
}

fn uses_egg_columns(action: Action) -> Bool { egg_cells(action).any(cell => not cell.is_empty()) }

fn all_columns(required: [Column], has_egg_columns: Bool) -> List<Column> {
  if has_egg_columns { required + egg_columns } else { required }
}

fn header_of(columns: [Column]) -> List<Text> { columns.map(column => "{column.name}") }

// Returns the cells from `cohort` to `withdrawal_days`.
fn action_cells(action: Action) -> List<Text> {
  match action {
    :hatch(cohort, birds) | :death(cohort, birds) | :cull(cohort, birds) => [
      cohort,
      "{birds}",
      "",
      "",
      "",
    ]
    :transfer(moved) => [moved.from, "{moved.birds}", moved.to, "", ""]
    :treatment(given) => [given.cohort, "", "", given.medicine, "{given.withdrawal_days}"]
    :sale(sale) => match sale.product {
      :meat => [sale.cohort, "{sale.number}", sale.buyer, "", ""]
      :eggs => [sale.cohort, "", sale.buyer, "", ""]
    }
  }
}

fn egg_cells(action: Action) -> [Text; 2] {
  if action is :sale(sale) and sale.product == :eggs { return ["{sale.number}", ""] }
  :treatment(given) = action else return ["", ""]
  match given.egg_days {
    :as_meat => ["", ""]
    :days(days) => ["", "{days}"]
    :unrestricted => ["", "none"]
  }
}

fn Sheet.open(text: Str) -> Sheet fails BadLine {
  var reader = csv.reader(text, ',')
  header = next_cells(edit reader) else []

  // One is enough. A header that lacks the other is then refused with the longer header as the one
  // to use, so its user isn't told to drop a column that may hold egg periods.
  has_egg_columns = header_of(egg_columns).any(name => header.has(name))
  Sheet { reader, header, has_egg_columns }
}

// Anything that `read_row` leaves unread is refused, since saving the events would lose it.
fn Sheet.each_row(self, required: [Column], read_row: fn(edit Row) fails BadLine) fails BadLine {
  columns = all_columns(required, @has_egg_columns)
  header = header_of(columns)
  if @header != header {
    fail BadLine { line: @reader.line, reason: "expected the header {header.join(",")}" }
  }

  var reader = copy @reader
  loop {
    cells = next_cells(edit reader) else return
    var row = Row { line: reader.line, columns, cells }
    if row.cells.size > header.size { fail row.error("there are more cells than columns") }
    row.cells.grow_to(header.size, "")
    read_row(edit row)
    if row.cells.find_where(cell => not cell.is_empty()) is some(at) {
      fail row.error("{header[at]} has to be empty in this kind of row")
    }
  }
}

// Returns the next row that isn't blank, without the empty cells at its end.
fn next_cells(edit reader: csv.Reader) -> List<Text>? fails BadLine {
  loop {
    has_row = reader.next() catch e { fail BadLine { line: e.line, reason: "{e.kind.message()}" } }
    if not has_row { return none }

    var cells: List<Text> = reader.row.map(cell => "{unicode.trim(cell)}")
    last = cells.find_last_where(cell => not cell.is_empty()) else continue
    cells.truncate(last + 1)
    return cells
  }
}

fn Row.error(self, take reason: Text) -> BadLine { BadLine { line: @line, reason } }

fn Row.take_change(edit self, has_egg_columns: Bool) -> Change fails BadLine {
  match @take_cell(:change) {
    "add" => :add(@take_event())
    "replace" if has_egg_columns => :replace(@take_event())
    "replace" => :replace_short(@take_event())
    "remove" => :remove(@take_name(:id))
    else => fail @error("change has to be add, replace or remove")
  }
}

fn Row.take_event(edit self) -> Event fails BadLine {
  id = @take_name(:id)
  date = Date.parse(@take_cell(:date)) else fail @error("date has to be a real date, as YYYY-MM-DD")
  action = @take_action()
  if not events.fits_calendar(date, action) {
    fail @error("the withdrawal period ends after the year 9999")
  }

  Event { id, date, action }
}

fn Row.take_action(edit self) -> Action fails BadLine {
  kind_name = @take_cell(:event)
  cohort = @take_name(:cohort)
  kind = Kind.from_name(kind_name) else fail @error("event has to be {kind_choices()}")
  match kind {
    :hatch => :hatch(cohort, @take_birds())
    :death => :death(cohort, @take_birds())
    :cull => :cull(cohort, @take_birds())
    :transfer => {
      to = @take_name(:to)
      if to == cohort { fail @error("a transfer has to go to another cohort") }
      :transfer(Transfer { from: cohort, to, birds: @take_birds() })
    }
    :treatment => {
      medicine = @take_name(:medicine)
      withdrawal_days = @take_days()
      :treatment(Treatment { cohort, medicine, withdrawal_days, egg_days: @take_egg_days() })
    }
    :meat_sale =>
      :sale(Sale { cohort, product: :meat, number: @take_birds(), buyer: @take_name(:to) })
    :egg_sale =>
      :sale(Sale { cohort, product: :eggs, number: @take_number(:eggs, 1), buyer: @take_name(:to) })
  }
}

fn kind_choices() -> Text {
  choices = Kind.all.map(kind => kind.name)
  "{choices[..choices.size - 1].join(", ")} or {choices[choices.size - 1]}"
}

fn Row.take_name(edit self, column: Column) -> Name fails BadLine {
  cell = @take_cell(column)
  names.parse(cell) catch bad { fail @error("{column.name} {bad}") }
}

fn Row.take_birds(edit self) -> Birds fails BadLine { @take_number(:birds, 1) }

fn Row.take_days(edit self) -> Days fails BadLine { @take_number(:withdrawal_days, 0) }

fn Row.take_egg_days(edit self) -> EggDays fails BadLine {
  cell = @take_optional_cell(:egg_days) else return :as_meat
  if cell == "none" { return :unrestricted }
  if cell.to_int() is some(days) and days >= 0 { return :days(days) }
  fail @error("egg_days has to be empty, none, or a whole number from 0 to {Int.max_value()}")
}

fn Row.take_number(edit self, column: Column, least: Int) -> Int fails BadLine {
  if @take_cell(column).to_int() is some(number) and number >= least { return number }
  fail @error("{column.name} has to be a whole number from {least} to {Int.max_value()}")
}

fn Row.take_cell(edit self, column: Column) -> Text fails BadLine {
  @take_optional_cell(column) else fail @error("{column.name} is missing")
}

// Returns none if the cell is empty, or the file hasn't that column.
fn Row.take_optional_cell(edit self, column: Column) -> Text? {
  at = try @columns.find(column)
  cell = replace(edit @cells[at], "")
  if cell.is_empty() { none } else { cell }
}
