// A whole drill as its editors read it, with the answers.
import server/backend { Staff }
import ./access
import ./drill { Details, Status, Version }
import ./history
import ./history { Step }
import ./proofreading
import ./proofreading { Remark }
import ./questions
import ./questions { Question }
import ./script { Bulletin, Fact }
import ./state { State }

pub data Manuscript {
  version: Version,
  details: Details,
  status: Status,
  is_started: Bool,
  facts: List<Fact>,
  bulletins: List<Bulletin>,
  steps: List<List<Step>>,  // by fact, and then by bulletin
  remarks: List<Remark>,
  questions: List<Question>,
}

export query one(editor: Staff, db: State, id: Text) -> Manuscript {
  saved = access.any_drill(db, editor, id)
  written = access.whole_script(db, editor, id)
  var steps = List<List<Step>>(), asked = List<Question>()
  for fact in written.facts {
    updates = history.of(fact, written.bulletins)
    steps.push(history.steps_in(updates))
    if saved.status is :draft { asked.append(questions.about(fact, updates)) }
  }

  Manuscript {
    version: Version { id, revision: saved.revision },
    details: saved.details,
    status: saved.status,
    is_started: db.runs.count_under(id) > 0,
    facts: written.facts,
    bulletins: written.bulletins,
    steps,
    remarks: proofreading.remarks(written),
    questions: asked,
  }
}
