// Lets an editor try a drill as a trainee would. The page keeps the summaries, and nothing is
// saved.
import calls
import server/backend { Staff }
import ./access
import ./drill { Drill }
import ./run { Answer }
import ./sitting { Sitting }
import ./state { State }

export query sitting_after(
  editor: Staff,
  db: State,
  id: Text,
  opened: Size,
  summaries: List<List<Answer>>,
) -> Sitting {
  written = access.whole_script(db, editor, id)
  does_fit = summaries.size <= opened <= written.bulletins.size
    and summaries.all(answers => answers.size == written.facts.size)
  if not does_fit {
    fail calls.invalid("The script has changed, so start the rehearsal again.")
  }

  as_if_open = Drill { ..access.any_drill(db, editor, id), status: :open }
  Sitting(as_if_open, written.through(opened), access.all_rulings(db, editor, id), summaries)
}
