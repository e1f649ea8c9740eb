// These tests break each rule in `State.rules` on purpose. The mutations never do, so nothing else
// would notice if a rule were weakened or removed.
import ./drill { Status }
import ./drills { titled }
import ./script { magnitudes }

fn drill_that_is(status: Status) -> Drill {
  Drill { details: titled("Quake"), author_id: "eve", status }
}

// Each drill's id is the name of its status. In the open one, Ann and Bo have opened the first
// bulletin, and Bo has saved its summary.
fn sample_state() -> State {
  var sample = State {}
  for status in Status.all {
    sample.drills.insert(status.name, drill_that_is(status))
    sample.scripts.insert(status.name, Private(status.name, magnitudes(["5.8", "6.1", "x"])))
  }

  for name in ["ann", "bo"] { force_open(edit sample, "open", name, 1) }
  force_summary(edit sample, "bo", 1, "5.8")
  sample
}

fn force_open(edit db: State, id: Str, trainee_id: Str, opened: Size) {
  db.runs.put((id, trainee_id), Run { opened, opened_at: Moment.epoch() })
}

fn force_summary(edit db: State, trainee_id: Str, number: Int, answer: Str) {
  summary = Summary { answers: [answer], saved_at: Moment.epoch() }
  db.summaries.put(("open", trainee_id, number), Private(trainee_id, summary))
}

// Eve is an editor, and everyone else is a trainee.
fn is_allowed(user_id: Str, make_edit: fn(edit State)) -> Bool {
  before = sample_state()
  role = if user_id == "eve" { Role.editor } else { Role.trainee }
  var after = copy before, tx = saved_state.fake_tx(user_id, Moment.epoch(), role.rank())
  make_edit(edit after)
  saved_state.run_rules(before, after, edit tx)
  tx.broken_rule is none
}

test "only an editor can set someone else's name" {
  expect is_allowed(each("ann", "eve"), db => db.names.put("ann", "Ann"))
  expect not is_allowed("bo", db => db.names.put("ann", "Ann"))
}

test "only an editor can change a drill" {
  who = each("eve", "ann")
  expect is_allowed(who, db => db.drills.put("new", drill_that_is(:draft))) == (who == "eve")
  expect is_allowed(who, db => db.drills.put("draft", drill_that_is(:open))) == (who == "eve")
  expect is_allowed(who, db => db.scripts.remove("draft")) == (who == "eve")
  expect is_allowed(who, db => db.drills.remove("draft")) == (who == "eve")
}

test "only a draft can be reworded or deleted" {
  status = each(Status.draft, Status.open, Status.closed)
  (id, is_draft) = (status.name, status is :draft)
  renamed = Drill { ..drill_that_is(status), details: titled("Other") }
  expect is_allowed("eve", db => db.scripts.put(id, Private(id, Script {}))) == is_draft
  expect is_allowed("eve", db => db.drills.put(id, renamed)) == is_draft
  expect is_allowed("eve", db => db.drills.remove(id)) == is_draft
}

test "a drill that anyone has started stays published" {
  expect is_allowed("eve", db => db.drills.put("closed", drill_that_is(:draft)))
  expect is_allowed("eve", db => db.drills.put("open", drill_that_is(:closed)))
  expect not is_allowed("eve", db => db.drills.put("open", drill_that_is(:draft)))
}

test "a trainee does only their own work, in an open drill" {
  expect is_allowed("cy", db => force_open(edit db, "open", "cy", 1))
  expect not is_allowed("cy", db => force_open(edit db, each("draft", "closed", "gone"), "cy", 1))
  expect not is_allowed("eve", db => force_open(edit db, "open", "eve", 1))
  expect not is_allowed("ann", db => force_open(edit db, "open", "cy", 1))
  expect not is_allowed(each("bo", "eve"), db => force_summary(edit db, "ann", 1, "5.8"))
}

test "the next bulletin waits for this one's summary" {
  expect is_allowed("bo", db => force_open(edit db, "open", "bo", 2))
  expect not is_allowed("bo", db => force_open(edit db, "open", "bo", 3))
  expect not is_allowed("bo", db => db.runs.remove(("open", "bo")))
  who = each("ann", "cy")
  expect not is_allowed(who, db => force_open(edit db, "open", who, 2))
}

test "a summary is of the bulletin that was opened last" {
  expect is_allowed("ann", db => force_summary(edit db, "ann", 1, "5.8"))
  expect not is_allowed("ann", db => force_summary(edit db, "ann", each(0, 2), "5.8"))
  expect not is_allowed("cy", db => force_summary(edit db, "cy", 1, "5.8"))
}

test "a saved summary is never changed or removed" {
  who = each("bo", "eve")
  expect not is_allowed(who, db => force_summary(edit db, "bo", 1, "6.1"))
  expect not is_allowed(who, db => db.summaries.remove(("open", "bo", 1)))
}
