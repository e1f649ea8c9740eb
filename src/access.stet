// Who may see and do what. Queries and mutations get their rows from these functions. One that
// takes a `Staff` is for editors and admins, since the server makes that for nobody else.
import calls
import server/backend { Staff, User }
import server/private_rows
import ./drill { Drill }
import ./roles { Role }
import ./ruling
import ./ruling { Ruling }
import ./run { Run, Summary }
import ./script { Released, Script }
import ./state { State }

// ## Editors

// Every drill and its id, newest first.
pub fn all_drills(db: State, _editor: Staff) -> List<(Text, Drill)> {
  db.drills.all().reversed().to_list()
}

pub fn any_drill(db: State, _editor: Staff, id: Str) -> Drill {
  db.drills.get(id) else fail no_such_drill()
}

pub fn draft(db: State, editor: Staff, id: Str) -> Drill {
  saved = any_drill(db, editor, id)
  if saved.status is not :draft {
    fail calls.invalid(
      "This drill has been published, so it can't be changed. Make a copy instead."
    )
  }

  saved
}

pub fn whole_script(db: State, _editor: Staff, id: Str) -> Script {
  stored = db.scripts.get(id) else fail no_such_drill()
  stored.read(private_rows.read_as(id)) else panic("a script belongs to its drill")
}

// Each trainee who has started the drill, by id.
pub fn all_runs(db: State, _editor: Staff, id: Str) -> List<(Text, Run)> {
  db.runs.all().under(id).map(row => (row.key().1, row.value()))
}

pub fn run_of(db: State, _editor: Staff, id: Str, trainee_id: Str) -> Run {
  db.runs.get((id, trainee_id)) else fail calls.not_found("That trainee hasn't started this drill.")
}

pub fn summaries_of(db: State, _editor: Staff, id: Str, trainee_id: Str) -> List<Summary> {
  read_summaries(db, private_rows.read_as(trainee_id), id)
}

pub fn all_rulings(db: State, _editor: Staff, id: Str) -> List<Ruling> { read_rulings(db, id) }

// ## Trainees

pub fn trainees_drills(db: State, user: User) -> List<(Text, Drill)> {
  db.drills.all().reversed().to_list().filter(((id, saved)) => is_offered(db, user, id, saved))
}

fn is_offered(db: State, user: User, id: Str, saved: Drill) -> Bool {
  saved.status is :open or (saved.status is :closed and db.opened(id, user.id) > 0)
}

pub fn trainees_drill(db: State, user: User, id: Str) -> Drill {
  claim if succeeds { result.status is not :draft }

  if user.role >= Role.editor.rank() {
    fail calls.forbidden("Editors can see the answers, so only trainees take a drill.")
  }

  if db.drills.get(id) is some(saved) and saved.status is not :draft { return saved }
  fail no_such_drill()
}

pub fn check_may_take(db: State, user: User, id: Str) {
  if trainees_drill(db, user, id).status is :closed {
    fail calls.invalid("An editor has closed this drill.")
  }
}

// This is the only way for a trainee's call to look inside a script.
pub fn released_script(db: State, user: User, id: Str) -> Released {
  claim if succeeds {
    result.script.bulletins.size == (db.runs.get((id, user.id))?.opened else 0)
  }

  stored = db.scripts.get(id) else fail no_such_drill()
  written = stored.read(private_rows.read_as(id)) else panic("a script belongs to its drill")
  written.through(db.opened(id, user.id))
}

// This is the only way for a trainee's call to see a ruling. It leaves out those that name words
// which they've yet to be given.
pub fn released_rulings(db: State, id: Str, released: Released) -> List<Ruling> {
  ruling.supported_by(released.script, read_rulings(db, id))
}

fn read_rulings(db: State, id: Str) -> List<Ruling> {
  stored = db.rulings.get(id) else return []
  stored.read(private_rows.read_as(id))?.all else panic("rulings belong to their drill")
}

// These are in the order of their bulletins.
pub fn own_summaries(db: State, user: User, id: Str) -> List<Summary> {
  read_summaries(db, private_rows.read_as(user.id), id)
}

fn read_summaries(db: State, reader: private_rows.Reader, id: Str) -> List<Summary> {
  stored = db.summaries.all().under((id, reader.owner)).values()
  stored.map(row => copy (row.read(reader) else panic("a summary belongs to its trainee")))
}

fn no_such_drill() -> calls.CallError { calls.not_found("That drill isn't available.") }
