// A whole drill with every saved summary marked, which the results and the wordings are both made
// from. Marks aren't saved, but are worked out from the rulings, the script and the summaries. Only
// the rulings can change.
import server/backend { Staff }
import ./access
import ./marking { Mark, Marker }
import ./ruling { Ruling }
import ./script { Script }
import ./state { State }

// `marks` has a list for each saved summary. `active_at` is when the trainee last opened a bulletin
// or saved a summary.
pub data MarkedRun { trainee_id: Text, marks: List<List<Mark>>, active_at: Moment }

pub data MarkedDrill {
  written: Script,
  rulings: List<Ruling>,
  marker: Marker,
  runs: List<MarkedRun>,
}

pub fn MarkedDrill.new(db: State, editor: Staff, id: Str) -> MarkedDrill {
  written = access.whole_script(db, editor, id)
  rulings = access.all_rulings(db, editor, id)
  marker = Marker(written, rulings)
  runs = access.all_runs(db, editor, id).map(((trainee_id, run)) => {
    summaries = access.summaries_of(db, editor, id, trainee_id)
    MarkedRun {
      trainee_id,
      marks: marker.mark_all(summaries.map(summary => copy summary.answers)),
      active_at: summaries.get(run.opened - 1)?.saved_at else run.opened_at,
    }
  })

  MarkedDrill { written, rulings, marker, runs }
}
