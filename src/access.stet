// Who may see and do what. Queries and mutations get their rows from these functions. One that
// takes a `Staff` is for editors and admins, since the server makes that for nobody else.
import server/backend { Staff }
import ./drill { Drill }
import ./state { State }

// Every drill and its id, newest first.
pub fn all_drills(db: State, _editor: Staff) -> List<(Text, Drill)> {
  db.drills.all().reversed().to_list()
}
