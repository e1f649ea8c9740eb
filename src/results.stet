// What editors learn from a drill's summaries.
import server/backend { Staff }
import server/http { Request }
import server/members { Members }
import ../share/tally { Tally }
import ./access
import ./account
import ./corrections
import ./corrections { Correction, Lingering }
import ./marked_drill { MarkedDrill, MarkedRun }
import ./namesakes
import ./sitting { Sitting }
import ./state { database, State }
import ./wordings

// Here and below, `email` is none unless someone else in the drill has that name.
pub data Oversight { key trainee_id: Text, name: Text, email: Text?, lingering: Lingering }

// This counts the trainees who have saved the summary of the correction's bulletin.
pub data CorrectionResult {
  correction: Correction,
  caught: Int = 0,
  fumbled: Int = 0,
  oversights: List<Oversight> = [],
}

pub data TraineeResult {
  key id: Text,
  name: Text,
  email: Text?,
  summary_count: Int,
  tally: Tally,
  early: Int,  // how many of the answers that were never reported
  overlooked: Int,
  active_at: Moment,
}

pub data Results {
  corrections: List<CorrectionResult>,
  trainees: List<TraineeResult>,
  tallies: List<List<Tally>>,  // by fact, and then by bulletin
  needing_ruling: Int,         // how many wordings
}

// The addresses are kept with the accounts, which a query that takes `db` can't read.
export query of_drill(editor: Staff, request: Request, id: Text) -> Results {
  accounts = database.members()
  database.read(request, db => results_of(db, accounts, editor, id))
}

fn results_of(db: State, accounts: Members, editor: Staff, id: Str) -> Results {
  drill = MarkedDrill(db, editor, id)
  emails = namesakes.emails(db, accounts, editor, id)
  all = corrections.all_in(drill.written)
  trainees = drill.runs.map(run => TraineeResult {
    id: run.trainee_id,
    name: account.name_of(db, run.trainee_id),
    email: emails.get(run.trainee_id),
    summary_count: run.marks.size,
    tally: Tally(run.marks.flat_map(summary => summary.map(mark => mark.verdict))),
    early: drill.marker.find_early(run.marks).sum(summary => summary.count(it => it is not none)),
    overlooked: all.count(correction => correction.outcome(run.marks) is some(:overlooked(_))),
    active_at: run.active_at,
  })

  Results {
    corrections: all.map(correction => correction_result(correction, drill.runs, trainees)),
    trainees,
    tallies: List.filled_by(drill.written.facts.size, fact => {
      List.filled_by(drill.written.bulletins.size, bulletin => tally_at(drill.runs, fact, bulletin))
    }),
    needing_ruling: wordings.count_needing_ruling(drill),
  }
}

// `trainees` has a row for each run, in the same order.
fn correction_result(
  correction: Correction,
  runs: [MarkedRun],
  trainees: [TraineeResult],
) -> CorrectionResult {
  var found = CorrectionResult { correction }
  for at, run in runs {
    match correction.outcome(run.marks) {
      none => {}
      some(:caught) => found.caught += 1
      some(:fumbled) => found.fumbled += 1
      some(:overlooked(lingering)) => found.oversights.push(Oversight {
        trainee_id: run.trainee_id,
        name: trainees[at].name,
        email: trainees[at].email,
        lingering,
      })
    }
  }

  found.oversights.sort_by(oversight => -oversight.lingering.bulletins)
  found
}

fn tally_at(runs: [MarkedRun], fact: Int, bulletin: Int) -> Tally {
  Tally(runs.filter_map(run => run.marks.get(bulletin).map(summary => summary[fact].verdict)))
}

pub data TraineeReport { name: Text, email: Text?, sitting: Sitting }

export query of_trainee(
  editor: Staff,
  request: Request,
  id: Text,
  trainee_id: Text,
) -> TraineeReport {
  accounts = database.members()
  database.read(request, db => report_on(db, accounts, editor, id, trainee_id))
}

fn report_on(
  db: State,
  accounts: Members,
  editor: Staff,
  id: Str,
  trainee_id: Str,
) -> TraineeReport {
  run = access.run_of(db, editor, id, trainee_id)
  written = access.whole_script(db, editor, id)
  summaries = access.summaries_of(db, editor, id, trainee_id).map(summary => copy summary.answers)
  (saved, rulings) = (access.any_drill(db, editor, id), access.all_rulings(db, editor, id))
  TraineeReport {
    name: account.name_of(db, trainee_id),
    email: namesakes.emails(db, accounts, editor, id).get(trainee_id),
    sitting: Sitting(
      saved,
      written.through(run.opened),
      rulings,
      summaries,
      editors_script: written,
    ),
  }
}
