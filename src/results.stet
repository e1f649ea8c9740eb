// What editors learn from a drill's summaries. Marks aren't saved, but are worked out from the
// rulings, the script and the summaries. Only the rulings can change.
import server/backend { Staff }
import server/http { Request }
import server/members { Members }
import ../share/tally { Tally }
import ./access
import ./account
import ./corrections
import ./corrections { Correction, Lingering }
import ./marking { Mark, Marker }
import ./namesakes
import ./ruling { Ruling }
import ./script { Fact }
import ./sitting { Sitting }
import ./state { database, State }
import ./wording

// Here and below, `email` is none unless someone else in the drill has that name.
pub data Oversight { key trainee_id: Text, name: Text, email: Text?, lingering: Lingering }

// This counts the trainees who have saved the summary of the correction's bulletin.
pub data CorrectionResult {
  correction: Correction,
  caught: Int = 0,
  fumbled: Int = 0,
  oversights: List<Oversight> = [],
}

pub data TraineeResult {
  key id: Text,
  name: Text,
  email: Text?,
  summary_count: Int,
  tally: Tally,
  early: Int,  // how many of the answers that were never reported
  overlooked: Int,
  active_at: Moment,
}

pub data Results {
  corrections: List<CorrectionResult>,
  trainees: List<TraineeResult>,
  tallies: List<List<Tally>>,  // by fact, and then by bulletin
  needing_ruling: Int,         // how many wordings
}

data MarkedRun {
  trainee_id: Text,
  name: Text,
  email: Text?,
  marks: List<List<Mark>>,
  active_at: Moment,
}

// The addresses are kept with the accounts, which a query that takes `db` can't read.
export query of_drill(editor: Staff, request: Request, id: Text) -> Results {
  accounts = database.members()
  database.read(request, db => results_of(db, accounts, editor, id))
}

fn results_of(db: State, accounts: Members, editor: Staff, id: Str) -> Results {
  written = access.whole_script(db, editor, id)
  rulings = access.all_rulings(db, editor, id)
  marker = Marker(written, rulings)
  runs = marked_runs(db, accounts, editor, id, marker)
  all = corrections.all_in(written)
  Results {
    corrections: all.map(correction => correction_result(correction, runs)),
    trainees: runs.map(run => trainee_result(run, all, marker)),
    tallies: List.filled_by(written.facts.size, fact => {
      List.filled_by(written.bulletins.size, bulletin => tally_at(runs, fact, bulletin))
    }),
    needing_ruling: count_needing_ruling(written.facts, rulings, runs),
  }
}

// Only the answers that are never reported matter here, so this doesn't list every wording.
fn count_needing_ruling(facts: [Fact], rulings: [Ruling], runs: [MarkedRun]) -> Int {
  var found = Set<(Text, Text)>()
  for run in runs {
    for summary in run.marks {
      for field, mark in summary {
        if mark.verdict is :never_reported {
          _ = found.add((facts[field].id, wording.gist(mark.answer)))
        }
      }
    }
  }

  for ruling in rulings {
    _ = found.swap_remove((ruling.fact_id, wording.gist(ruling.text)))
  }

  found.size
}

pub data TraineeReport { name: Text, email: Text?, sitting: Sitting }

export query of_trainee(
  editor: Staff,
  request: Request,
  id: Text,
  trainee_id: Text,
) -> TraineeReport {
  accounts = database.members()
  database.read(request, db => report_on(db, accounts, editor, id, trainee_id))
}

fn report_on(
  db: State,
  accounts: Members,
  editor: Staff,
  id: Str,
  trainee_id: Str,
) -> TraineeReport {
  run = access.run_of(db, editor, id, trainee_id)
  written = access.whole_script(db, editor, id)
  summaries = access.summaries_of(db, editor, id, trainee_id).map(summary => copy summary.answers)
  (saved, rulings) = (access.any_drill(db, editor, id), access.all_rulings(db, editor, id))
  TraineeReport {
    name: account.name_of(db, trainee_id),
    email: namesakes.emails(db, accounts, editor, id).get(trainee_id),
    sitting: Sitting(
      saved,
      written.through(run.opened),
      rulings,
      summaries,
      editors_script: written,
    ),
  }
}

fn marked_runs(
  db: State,
  accounts: Members,
  editor: Staff,
  id: Str,
  marker: Marker,
) -> List<MarkedRun> {
  emails = namesakes.emails(db, accounts, editor, id)
  access.all_runs(db, editor, id).map(((trainee_id, run)) => {
    summaries = access.summaries_of(db, editor, id, trainee_id)
    MarkedRun {
      trainee_id,
      name: account.name_of(db, trainee_id),
      email: emails.get(trainee_id),
      marks: marker.mark_all(summaries.map(summary => copy summary.answers)),
      active_at: summaries.get(run.opened - 1)?.saved_at else run.opened_at,
    }
  })
}

fn correction_result(correction: Correction, runs: [MarkedRun]) -> CorrectionResult {
  var found = CorrectionResult { correction }
  for run in runs {
    match correction.outcome(run.marks) {
      none => {}
      some(:caught) => found.caught += 1
      some(:fumbled) => found.fumbled += 1
      some(:overlooked(lingering)) => found.oversights.push(Oversight {
        trainee_id: run.trainee_id,
        name: run.name,
        email: run.email,
        lingering,
      })
    }
  }

  found.oversights.sort_by(oversight => -oversight.lingering.bulletins)
  found
}

fn trainee_result(run: MarkedRun, all: [Correction], marker: Marker) -> TraineeResult {
  TraineeResult {
    id: run.trainee_id,
    name: run.name,
    email: run.email,
    summary_count: run.marks.size,
    tally: Tally(run.marks.flat_map(summary => summary.map(mark => mark.verdict))),
    early: marker.find_early(run.marks).sum(summary => summary.count(it => it is not none)),
    overlooked: all.count(correction => correction.outcome(run.marks) is some(:overlooked(_))),
    active_at: run.active_at,
  }
}

fn tally_at(runs: [MarkedRun], fact: Int, bulletin: Int) -> Tally {
  Tally(runs.filter_map(run => run.marks.get(bulletin).map(summary => summary[fact].verdict)))
}
