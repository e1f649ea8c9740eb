// What editors learn from a drill's summaries. Marks aren't saved, but are worked out from the
// script and the summaries, neither of which can change.
import server/backend { Staff }
import ./access
import ./account
import ./corrections
import ./corrections { Correction, Lingering }
import ./marking { Mark, Marker }
import ./sitting { Sitting }
import ./state { State }

pub data Tally { current: Int, outdated: Int, missing: Int, never_reported: Int }

pub data Oversight { key trainee_id: Text, name: Text, lingering: Lingering }

// This counts the trainees who have saved the summary of the correction's bulletin.
pub data CorrectionResult {
  correction: Correction,
  caught: Int = 0,
  fumbled: Int = 0,
  oversights: List<Oversight> = [],
}

pub data TraineeResult {
  key id: Text,
  name: Text,
  summary_count: Int,
  tally: Tally,
  overlooked: Int,
  active_at: Moment,
}

pub data Results {
  corrections: List<CorrectionResult>,
  trainees: List<TraineeResult>,
  tallies: List<List<Tally>>,  // by fact, and then by bulletin
}

data MarkedRun { trainee_id: Text, name: Text, marks: List<List<Mark>>, active_at: Moment }

export query of_drill(editor: Staff, db: State, id: Text) -> Results {
  written = access.whole_script(db, editor, id)
  runs = marked_runs(db, editor, id, Marker(written))
  all = corrections.all_in(written)
  Results {
    corrections: all.map(correction => correction_result(correction, runs)),
    trainees: runs.map(run => trainee_result(run, all)),
    tallies: List.filled_by(written.facts.size, fact => {
      List.filled_by(written.bulletins.size, bulletin => tally_at(runs, fact, bulletin))
    }),
  }
}

pub data TraineeReport { name: Text, sitting: Sitting }

export query of_trainee(editor: Staff, db: State, id: Text, trainee_id: Text) -> TraineeReport {
  run = access.run_of(db, editor, id, trainee_id)
  released = access.whole_script(db, editor, id).through(run.opened)
  summaries = access.summaries_of(db, editor, id, trainee_id).map(summary => copy summary.answers)
  TraineeReport {
    name: account.name_of(db, trainee_id),
    sitting: Sitting(access.any_drill(db, editor, id), released, summaries, is_for_editor: true),
  }
}

fn marked_runs(db: State, editor: Staff, id: Str, marker: Marker) -> List<MarkedRun> {
  access.all_runs(db, editor, id).map(((trainee_id, run)) => {
    summaries = access.summaries_of(db, editor, id, trainee_id)
    MarkedRun {
      trainee_id,
      name: account.name_of(db, trainee_id),
      marks: marker.mark_all(summaries.map(summary => copy summary.answers)),
      active_at: summaries.get(run.opened - 1)?.saved_at else run.opened_at,
    }
  })
}

fn correction_result(correction: Correction, runs: [MarkedRun]) -> CorrectionResult {
  var found = CorrectionResult { correction }
  for run in runs {
    match correction.outcome(run.marks) {
      none => {}
      some(:caught) => found.caught += 1
      some(:fumbled) => found.fumbled += 1
      some(:overlooked(lingering)) =>
        found.oversights.push(Oversight { trainee_id: run.trainee_id, name: run.name, lingering })
    }
  }

  found.oversights.sort_by(oversight => -oversight.lingering.bulletins)
  found
}

fn trainee_result(run: MarkedRun, all: [Correction]) -> TraineeResult {
  TraineeResult {
    id: run.trainee_id,
    name: run.name,
    summary_count: run.marks.size,
    tally: Tally(run.marks.flat_map(summary => copy summary)),
    overlooked: all.count(correction => correction.outcome(run.marks) is some(:overlooked(_))),
    active_at: run.active_at,
  }
}

fn tally_at(runs: [MarkedRun], fact: Int, bulletin: Int) -> Tally {
  Tally(runs.filter_map(run => run.marks.get(bulletin).map(summary => copy summary[fact])))
}

fn Tally.new(marks: [Mark]) -> Tally {
  Tally {
    current: marks.count(mark => mark.verdict is :current),
    outdated: marks.count(mark => mark.verdict is :outdated),
    missing: marks.count(mark => mark.verdict is :missing),
    never_reported: marks.count(mark => mark.verdict is :never_reported),
  }
}
