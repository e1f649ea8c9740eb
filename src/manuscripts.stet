// A whole drill as its editors read it, with the answers.
import server/backend { Staff }
import ./access
import ./drill { Details, Status }
import ./history
import ./history { Step }
import ./script { Bulletin, Fact }
import ./state { State }

pub data Manuscript {
  id: Text,
  details: Details,
  status: Status,
  facts: List<Fact>,
  bulletins: List<Bulletin>,
  steps: List<List<Step>>,  // by fact, and then by bulletin
}

export query one(editor: Staff, db: State, id: Text) -> Manuscript {
  saved = access.any_drill(db, editor, id)
  written = access.whole_script(db, editor, id)
  Manuscript {
    id,
    details: saved.details,
    status: saved.status,
    facts: written.facts,
    bulletins: written.bulletins,
    steps: written.facts.map(fact => history.steps(fact, written.bulletins)),
  }
}
