// Which corrections trainees overlook, and how long the old fact lingers.
import fields
import extra/data_table
import ../../src/results { CorrectionResult, Oversight }
import ./figures { Bar, average_lingering, average_lingering_text, times_faced }
import ./trainee_names { with_email }
import ./values { Revision }

// What the table sorts by. `position` finds the rest in the results.
pub data CorrectionRow {
  position: Int,
  fact: Text,
  bulletin: Int,
  overlooked: F64?,
  lingering: F64?,
}

pub CorrectionRow is fields.Fields

fn CorrectionRow.new(position: Int, found: CorrectionResult) -> CorrectionRow {
  faced = times_faced(found)
  CorrectionRow {
    position,
    fact: found.correction.label.name,
    bulletin: found.correction.number,
    overlooked: if faced > 0 { F64(found.oversights.size) / F64(faced) } else { none },
    lingering: average_lingering(found.oversights),
  }
}

pub view CorrectionsTable(drill_id: Str, results: [CorrectionResult]) {
  live rows = List.filled_by(results.size, at => CorrectionRow(at, results[at]))
  live columns = [
    data_table.column("fact", "Correction", cell_class: "wrap"),
    data_table.column("bulletin", "Bulletin"),
    data_table.column("overlooked", "Overlooked by"),
    data_table.column("lingering", "Lingers on average"),
    data_table.column(
      "who",
      "Who, and for how many bulletins",
      cell_class: "wrap",
      has_data: false,
    ),
  ]
  live table = data_table.table(
    @rows,
    row => "{row.position}",
    @columns,
    default_sort: "-overlooked,-lingering",
  )

  <data_table.Table
    table={@table}
    label="Corrections"
    empty="This drill doesn't correct or withdraw anything."
  >
    view cell(row, field) {
      if results.get(row.position) is some(found) {
        <CorrectionCell drill_id={drill_id} found={found} field={field}/>
      }
    }
  </data_table.Table>
  if @rows.size > 10 {
    <data_table.Footer table={@table} label="Pages of corrections"/>
  }
}

view CorrectionCell(drill_id: Str, found: CorrectionResult, field: Str) {
  CorrectionResult { correction, caught, fumbled, oversights } = found

  match field {
    "fact" => <div class="correction">
      <div>{correction.label.name}</div>
      <Revision
        before={correction.before}
        after={correction.after else "withdrawn"}
        unit={correction.label.unit}
      />
    </div>
    "bulletin" => <span class="bulletin">"{correction.number}"</span>
    "overlooked" if times_faced(found) == 0 => <div class="overlooked muted">"Not reached"</div>
    "overlooked" => <div class="overlooked">
      "{oversights.size} of {times_faced(found)}"
      if fumbled > 0 { <small class="muted">" ({fumbled} fumbled)"</small> }
      <Bar
        parts={[("outdated", oversights.size), ("missing", fumbled), ("current", caught)]}
        description="{oversights.size} overlooked, {fumbled} fumbled, {caught} caught"
      />
    </div>
    "lingering" => <span class="lingering">{average_lingering_text(oversights)}</span>
    else => <div class="oversights">
      for oversight in oversights {
        <OversightLink drill_id={drill_id} oversight={oversight}/>
      }
    </div>
  }
}

view OversightLink(drill_id: Str, oversight: Oversight) {
  <a
    class="badge"
    class.danger={oversight.lingering.is_still_on_air}
    href="/drills/{drill_id}/results/{oversight.trainee_id}"
  >
    "{with_email(oversight.name, oversight.email)} · {oversight.lingering.bulletins}"
    if oversight.lingering.is_still_on_air { "+" }
  </a>
}
