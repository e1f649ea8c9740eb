// A whole drill as its editors read it, with the answers.
import server/backend { Staff }
import ./access
import ./drill { Details, Status, Version }
import ./history
import ./history { Step }
import ./proofreading
import ./proofreading { Remark }
import ./script { Bulletin, Fact }
import ./state { State }

pub data Manuscript {
  version: Version,
  details: Details,
  status: Status,
  is_started: Bool,
  facts: List<Fact>,
  bulletins: List<Bulletin>,
  steps: List<List<Step>>,  // by fact, and then by bulletin
  remarks: List<Remark>,
}

export query one(editor: Staff, db: State, id: Text) -> Manuscript {
  saved = access.any_drill(db, editor, id)
  written = access.whole_script(db, editor, id)
  Manuscript {
    version: Version { id, revision: saved.revision },
    details: saved.details,
    status: saved.status,
    is_started: db.runs.count_under(id) > 0,
    facts: written.facts,
    bulletins: written.bulletins,
    steps: written.facts.map(fact => history.steps(fact, written.bulletins)),
    remarks: proofreading.remarks(written),
  }
}
