// Where editors see how trainees worded each fact, and rule on what they meant.
import fields
import extra/data_table
import ../../share/tally { Tally }
import ../../share/verdict { Verdict }
import ../../src/manuscripts
import ../../src/wordings { FactWordings, Wording }
import ./drill_header { DrillHeader }
import ./layout { Shell }
import ./ruling_menu { RulingMenu }
import ./verdicts { label_of }

view WordingsScreen(id: Text) at "/drills/{id}/wordings" in Shell {
  live manuscript = await Server.manuscripts.one(id)
  live facts = await Server.wordings.of_drill(id)

  <DrillHeader manuscript={@manuscript} page={:wordings}/>
  if @facts.all(it => it.wordings.is_empty()) {
    <div class="empty">
      <h2>"No wordings yet"</h2>
      <p>"Answers that aren't in a bulletin's own words will show here as they're saved."</p>
    </div>
    return
  }

  <p class="muted">
    "These answers weren't in a bulletin's own words. A ruling says what one meant, for every trainee in this drill. A value only counts from the bulletin that gave it."
  </p>
  for listed in @facts.filter(it => not it.wordings.is_empty()) key listed.fact.id {
    <FactSection drill_id={id} listed={listed}/>
  }
}

// What the table sorts by. `position` finds the rest in the list.
pub data WordingRow { position: Int, gist: Text, text: Text, summaries: Int, trainees: Int }

pub WordingRow is fields.Fields

fn WordingRow.new(position: Int, wording: Wording) -> WordingRow {
  Wording { subject, text, summary_count, trainee_count, .. } = wording
  WordingRow {
    position,
    gist: subject.gist,
    text,
    summaries: summary_count,
    trainees: trainee_count,
  }
}

view FactSection(drill_id: Str, listed: FactWordings) {
  live name = listed.fact.label.name
  live rows = List.filled_by(listed.wordings.size, at => WordingRow(at, listed.wordings[at]))
  live columns = [
    data_table.column("text", "Wording", cell_class: "wrap"),
    data_table.column("summaries", "Summaries", width: 120),
    data_table.column("trainees", "Trainees", width: 110),
    data_table.column("marks", "Marks now", width: 230, cell_class: "wrap", has_data: false),
    data_table.column("ruling", "Ruling", width: 290, cell_class: "wrap", has_data: false),
  ]
  live table = data_table.table(@rows, row => row.gist, @columns)

  <section>
    <h2>{@name}</h2>
    <data_table.Table table={@table} label="Wordings of {@name}" class="wordings">
      view cell(row, field) {
        wording = listed.wordings.get(row.position) else return
        match field {
          "text" => <strong class="wording">{row.text}</strong>
          "marks" => <MarksNow tally={wording.tally}/>
          "ruling" => <RulingMenu
            drill_id={drill_id}
            label={listed.fact.label}
            offers={listed.offers}
            wording={wording}
          />
          else => "{@table.cell_text(row, field)}"
        }
      }
    </data_table.Table>
    if @rows.size > 10 {
      <data_table.Footer table={@table} label="Pages of wordings of {@name}"/>
    }
  </section>
}

view MarksNow(tally: Tally) {
  <div class="marks">
    for verdict in Verdict.all.filter(it => tally.count_of(it) > 0) key verdict {
      <small class="verdict {verdict.name}">
        "{tally.count_of(verdict)} {label_of(verdict).lower_ascii()}"
      </small>
    }
  </div>
}
