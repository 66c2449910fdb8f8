// Lays out the cohorts' statuses, and the sales to recall, as tables for people.
import time { Date }
import unicode
import ./flock/events { Name }
import ./flock/flock { Status }
import ./flock/recalls { Recall, RecallChanges }

pub fn status_table(statuses: Map<Name, Status>, date: Date) -> Text {
  claim statuses.is_empty() or result == unicode.format_table(table_rows(statuses), [:left, :right])

  if statuses.is_empty() { return "no cohort has had birds by {date}\n" }
  unicode.format_table(table_rows(statuses), [:left, :right])
}

pub fn table_rows(statuses: Map<Name, Status>) -> List<List<Text>> {
  // Below the headings there's one row for each cohort, in the order of their names.
  claim result.size == 1 + statuses.size
  claim every cohort, status in statuses {
    any row in result[1..] { shows(row, cohort, status) }
  }

  claim every at, cohort in statuses.keys().sorted() {
    shows(result[1 + at], cohort, statuses[cohort])
  }

  headings: List<List<Text>> = [["cohort", "birds", "status", "through", "treatment"]]
  headings + statuses.keys().sorted().map(cohort => status_row(cohort, statuses[cohort]))
}

fn status_row(cohort: Name, status: Status) -> List<Text> {
  claim shows(result, cohort, status)

  held = status.restriction else return [cohort, "{status.birds}", "clear"]
  [cohort, "{status.birds}", "restricted", "{held.last_day}", held.cause()]
}

// Whether a row gives a cohort's name and count, and then its restriction, or "clear" if it has
// none.
pub spec fn shows(row: [Text], cohort: Name, status: Status) -> Bool {
  if row.size < 3 or row[0] != cohort or row[1] != "{status.birds}" { return false }
  held = status.restriction else return row.size == 3 and row[2] == "clear"
  given = held.treatment
  row.size == 5
    and row[2] == "restricted"
    and row[3] == "{held.last_day}"
    and row[4] == "{held.event_id}: {given.medicine} given to {given.cohort} on {held.treated_on}"
}

const recall_alignments: List<unicode.Align> = [:left, :left, :left, :left, :right]

pub fn recall_list(recalls: [Recall]) -> Text {
  claim recalls.is_empty() or result == recall_table(recalls)

  if recalls.is_empty() { "no sale needs recalling\n" } else { recall_table(recalls) }
}

// This is empty if nothing has changed.
pub fn recall_notice(changes: RecallChanges) -> Text {
  claim changes.new_or_changed.is_empty()
    or result.starts_with(recall_table(changes.new_or_changed))

  dropped = changes.dropped.map(id => "no longer to recall: {id}\n").join("")
  if changes.new_or_changed.is_empty() {
    dropped
  } else {
    recall_table(changes.new_or_changed) + dropped
  }
}

fn recall_table(recalls: [Recall]) -> Text {
  claim result == unicode.format_table(recall_rows(recalls), recall_alignments)

  unicode.format_table(recall_rows(recalls), recall_alignments)
}

fn recall_rows(recalls: [Recall]) -> List<List<Text>> {
  // Below the headings there's one row for each sale, in the list's order.
  claim result.size == 1 + recalls.size
  claim every at, recall in recalls { shows_recall(result[1 + at], recall) }

  headings: List<List<Text>> = [
    ["sale", "date", "cohort", "product", "number", "buyer", "through", "treatment"],
  ]
  headings + recalls.map(recall_row)
}

fn recall_row(recall: Recall) -> List<Text> {
  claim shows_recall(result, recall)

  sale = recall.sale
  [
    recall.id,
    "{recall.date}",
    sale.cohort,
    sale.product.name,
    "{sale.number}",
    sale.buyer,
    "{recall.restriction.last_day}",
    recall.restriction.cause(),
  ]
}

spec fn shows_recall(row: [Text], recall: Recall) -> Bool {
  (sale, held) = (recall.sale, recall.restriction)
  given = held.treatment
  row.size == 8
    and row[0] == recall.id
    and row[1] == "{recall.date}"
    and row[2] == sale.cohort
    and row[3] == (if sale.product == :meat { "meat" } else { "eggs" })
    and row[4] == "{sale.number}"
    and row[5] == sale.buyer
    and row[6] == "{held.last_day}"
    and row[7] == "{held.event_id}: {given.medicine} given to {given.cohort} on {held.treated_on}"
}
