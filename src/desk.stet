// How a trainee works through a drill.
import calls
import server/backend { Tx, User }
import server/private_rows { Private }
import ./access
import ./drill { Details }
import ./run { Answer, Run, Summary }
import ./sitting
import ./sitting { Sitting, Stage }
import ./state { State }

pub data Assignment {
  key id: Text,
  details: Details,
  stage: Stage,
  is_started: Bool,
  summary_count: Int,
  bulletin_count: Int,
}

// The drills that are open, and the closed ones that this trainee had started.
export query assignments(user: User, db: State) -> List<Assignment> {
  access.trainees_drills(db, user).map(((id, saved)) => {
    released = access.released_script(db, user, id) catch _ { panic("each drill has a script") }
    summary_count = access.own_summaries(db, user, id).size
    Assignment {
      id,
      details: saved.details,
      stage: sitting.stage_of(saved, released, summary_count),
      is_started: not released.script.bulletins.is_empty(),
      summary_count,
      bulletin_count: released.bulletin_count,
    }
  })
}

export query my_sitting(user: User, db: State, id: Text) -> Sitting {
  saved = access.trainees_drill(db, user, id)
  summaries = access.own_summaries(db, user, id).map(summary => copy summary.answers)
  released = access.released_script(db, user, id)
  Sitting(saved, released, access.released_rulings(db, id, released), summaries)
}

// The page says which bulletin it means, so that a press on an old screen can't open a later one.
export mutation open_bulletin(user: User, edit db: State, edit tx: Tx, id: Text, number: Int) {
  access.check_may_take(db, user, id)
  opened = db.opened(id, user.id)
  if not 1 <= number <= access.released_script(db, user, id).bulletin_count {
    fail calls.invalid("This drill has no such bulletin.")
  }

  if number <= opened { return }
  if number > opened + 1 or (opened > 0 and not db.summaries.has((id, user.id, opened))) {
    fail calls.invalid("Save your summary of bulletin {number - 1} before you open the next.")
  }

  db.runs.put((id, user.id), Run { opened: number, opened_at: tx.now })
}

export mutation save_summary(
  user: User,
  edit db: State,
  edit tx: Tx,
  id: Text,
  number: Int,
  answers: List<Answer>,
) {
  access.check_may_take(db, user, id)
  if db.summaries.has((id, user.id, number)) {
    fail calls.invalid(
      "You've already saved your summary of bulletin {number}, and it can't be changed."
    )
  }

  if number < 1 or number != db.opened(id, user.id) {
    fail calls.invalid("Open that bulletin before you write its summary.")
  }

  if answers.size != access.released_script(db, user, id).script.facts.size {
    fail calls.invalid("A summary needs one field for each fact.")
  }

  db.summaries.insert((id, user.id, number), Private(user.id, Summary {
    answers,
    saved_at: tx.now,
  }))
}
