// What editors do to a drill as a whole.
import calls { Edit }
import server/backend { Staff, Tx }
import server/private_rows { Private }
import ./access
import ./account
import ./drill { Details, Drill, Status }
import ./script { Script }
import ./state { State }

pub data ListedDrill { key id: Text, details: Details, author: Text, status: Status }

export query list(editor: Staff, db: State) -> List<ListedDrill> {
  access.all_drills(db, editor).map(((id, saved)) => ListedDrill {
    id,
    details: saved.details,
    author: account.name_of(db, saved.author_id),
    status: saved.status,
  })
}

// Returns the new draft's id.
export mutation create(editor: Staff, edit db: State, edit tx: Tx, details: Details) -> Text {
  id = tx.new_id()
  db.drills.insert(id, Drill { details, author_id: editor.id })
  db.scripts.insert(id, Private(id, Script {}))
  id
}

export mutation describe(
  editor: Staff,
  edit db: State,
  id: Text,
  change: Edit<Details>,
) -> Details {
  saved = access.draft(db, editor, id)
  details = change.over(saved.details)
  db.drills.put(id, Drill { ..saved, details, revision: saved.revision + 1 })
  details
}
