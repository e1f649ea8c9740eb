// How each trainee did in one drill.
import fields
import extra/data_table
import widgets/relative_time
import ../../share/tally { Tally }
import ../../src/results { TraineeResult }
import ./trainee_names { with_email }

pub data TraineeRow {
  id: Text,
  name: Text,
  summary_count: Int,
  overlooked: Int,
  current: Int,
  outdated: Int,
  missing: Int,
  never_reported: Int,
  early: Int,
  active_at: Moment,
}

pub TraineeRow is fields.Fields

fn TraineeRow.new(found: TraineeResult) -> TraineeRow {
  TraineeResult { id, name, email, summary_count, tally, early, overlooked, active_at } = found
  Tally { current, outdated, missing, never_reported } = tally
  TraineeRow {
    id,
    name: with_email(name, email),
    summary_count,
    overlooked,
    current,
    outdated,
    missing,
    never_reported,
    early,
    active_at,
  }
}

pub view TraineesTable(drill_id: Str, trainees: [TraineeResult], bulletin_count: Int) {
  live rows = trainees.map(found => TraineeRow(found))
  live columns = [
    data_table.column("name", "Trainee", cell_class: "wrap"),
    data_table.column("summary_count", "Summaries"),
    data_table.column("overlooked", "Corrections overlooked"),
    data_table.column("current", "Current"),
    data_table.column("outdated", "Outdated"),
    data_table.column("missing", "Missing"),
    data_table.column("never_reported", "Never reported"),
    data_table.column("early", "Early"),
    data_table.column("active_at", "Last active"),
  ]
  live table = data_table.table(@rows, row => row.id, @columns, default_sort: "name")

  <data_table.Table table={@table} label="Trainees" class="trainees">
    view cell(row, field) {
      match field {
        "name" => <a class="row-link" href="/drills/{drill_id}/results/{row.id}">{row.name}</a>
        "summary_count" => "{row.summary_count} of {bulletin_count}"
        "active_at" => <relative_time.RelativeTime at={row.active_at} is_past={true}/>
        else => "{@table.cell_text(row, field)}"
      }
    }
  </data_table.Table>
  if @rows.size > 10 {
    <data_table.Footer table={@table} label="Pages of trainees"/>
  }
}
