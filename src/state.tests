// These tests break each rule in `State.rules` on purpose. The mutations never do, so nothing else
// would notice if a rule were weakened or removed.
import ./drill { Status }
import ./drills { titled }

fn drill_that_is(status: Status) -> Drill {
  Drill { details: titled("Quake"), author_id: "eve", status }
}

fn sample_state() -> State {
  var sample = State {}
  sample.drills.insert("draft", drill_that_is(:draft))
  sample
}

// Eve is an editor, and everyone else is a trainee.
fn is_allowed(user_id: Str, make_edit: fn(edit State)) -> Bool {
  before = sample_state()
  role = if user_id == "eve" { Role.editor } else { Role.trainee }
  var after = copy before, tx = saved_state.fake_tx(user_id, Moment.epoch(), role.rank())
  make_edit(edit after)
  saved_state.run_rules(before, after, edit tx)
  tx.broken_rule is none
}

test "only an editor can set someone else's name" {
  expect is_allowed(each("ann", "eve"), db => db.names.put("ann", "Ann"))
  expect not is_allowed("bo", db => db.names.put("ann", "Ann"))
}

test "only an editor can change a drill" {
  who = each("eve", "ann")
  expect is_allowed(who, db => db.drills.put("new", drill_that_is(:draft))) == (who == "eve")
  expect is_allowed(who, db => db.drills.put("draft", drill_that_is(:open))) == (who == "eve")
  expect is_allowed(who, db => db.drills.remove("draft")) == (who == "eve")
}
