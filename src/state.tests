// These tests break each rule in `State.rules` on purpose. The mutations never do, so nothing else
// would notice if a rule were weakened or removed.
import ./drill { Status }
import ./drills { titled }
import ./script { magnitudes }

fn drill_that_is(status: Status) -> Drill {
  Drill { details: titled("Quake"), author_id: "eve", status }
}

// Each drill's id is the name of its status.
fn sample_state() -> State {
  var sample = State {}
  for status in Status.all {
    sample.drills.insert(status.name, drill_that_is(status))
    sample.scripts.insert(status.name, Private(status.name, magnitudes(["5.8", "6.1", "x"])))
  }

  sample
}

// Eve is an editor, and everyone else is a trainee.
fn is_allowed(user_id: Str, make_edit: fn(edit State)) -> Bool {
  before = sample_state()
  role = if user_id == "eve" { Role.editor } else { Role.trainee }
  var after = copy before, tx = saved_state.fake_tx(user_id, Moment.epoch(), role.rank())
  make_edit(edit after)
  saved_state.run_rules(before, after, edit tx)
  tx.broken_rule is none
}

test "only an editor can set someone else's name" {
  expect is_allowed(each("ann", "eve"), db => db.names.put("ann", "Ann"))
  expect not is_allowed("bo", db => db.names.put("ann", "Ann"))
}

test "only an editor can change a drill" {
  who = each("eve", "ann")
  expect is_allowed(who, db => db.drills.put("new", drill_that_is(:draft))) == (who == "eve")
  expect is_allowed(who, db => db.drills.put("draft", drill_that_is(:open))) == (who == "eve")
  expect is_allowed(who, db => db.scripts.remove("draft")) == (who == "eve")
  expect is_allowed(who, db => db.drills.remove("draft")) == (who == "eve")
}

test "only a draft can be reworded or deleted" {
  status = each(Status.draft, Status.open, Status.closed)
  (id, is_draft) = (status.name, status is :draft)
  renamed = Drill { ..drill_that_is(status), details: titled("Other") }
  expect is_allowed("eve", db => db.scripts.put(id, Private(id, Script {}))) == is_draft
  expect is_allowed("eve", db => db.drills.put(id, renamed)) == is_draft
  expect is_allowed("eve", db => db.drills.remove(id)) == is_draft
}
