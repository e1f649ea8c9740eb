// Who may see and do what. Queries and mutations get their rows from these functions. One that
// takes a `Staff` is for editors and admins, since the server makes that for nobody else.
import calls
import server/backend { Staff }
import server/private_rows
import ./drill { Drill }
import ./script { Script }
import ./state { State }

// Every drill and its id, newest first.
pub fn all_drills(db: State, _editor: Staff) -> List<(Text, Drill)> {
  db.drills.all().reversed().to_list()
}

pub fn any_drill(db: State, _editor: Staff, id: Str) -> Drill {
  db.drills.get(id) else fail no_such_drill()
}

pub fn draft(db: State, editor: Staff, id: Str) -> Drill {
  saved = any_drill(db, editor, id)
  if saved.status is not :draft {
    fail calls.invalid(
      "This drill has been published, so it can't be changed. Make a copy instead."
    )
  }

  saved
}

pub fn whole_script(db: State, _editor: Staff, id: Str) -> Script {
  stored = db.scripts.get(id) else fail no_such_drill()
  stored.read(private_rows.read_as(id)) else panic("a script belongs to its drill")
}

fn no_such_drill() -> calls.CallError { calls.not_found("That drill isn't available.") }
