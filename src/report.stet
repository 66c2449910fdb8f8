// Lays out the cohorts' statuses as a table for people.
import time { Date }
import unicode
import ./flock/events { Name }
import ./flock/flock { Restriction, Status }

pub fn status_table(statuses: Map<Name, Status>, date: Date) -> Text {
  if statuses.is_empty() { return "no cohort has had birds by {date}\n" }

  var rows: List<List<Text>> = [["cohort", "birds", "status", "through", "treatment"]]
  for cohort in statuses.keys().sorted() {
    status = statuses[cohort]
    rows.push([cohort, "{status.birds}"] + restriction_cells(status.restriction))
  }

  unicode.format_table(rows, [:left, :right])
}

fn restriction_cells(restriction: Restriction?) -> List<Text> {
  held = restriction else return ["clear"]
  cause = "{held.treatment.medicine} given to {held.treatment.cohort} on {held.treated_on}"
  ["restricted", "{held.last_day}", "{held.event_id}: {cause}"]
}
