// These tests break each rule in `State.rules` and `State.invariants` on purpose. The mutations
// never do, so nothing else would notice if a rule were weakened or removed. Each names the rule
// that it expects to be broken, since another may refuse the same change.
import ./drill { Status }
import ./ruling { ruled }
import ./scenes { titled }
import ./script { magnitudes }

fn drill_that_is(status: Status) -> Drill {
  Drill { details: titled("Quake"), author_id: "eve", status }
}

// Each drill's id is the name of its status. In the open one, Ann and Bo have opened the first
// bulletin, and Bo has saved its summary.
fn sample_state() -> State {
  var sample = State {}
  for status in Status.all {
    sample.drills.insert(status.name, drill_that_is(status))
    sample.scripts.insert(status.name, Private(status.name, magnitudes(["5.8", "6.1", "x"])))
  }

  for name in ["ann", "bo"] { force_open(edit sample, "open", name, 1) }
  force_summary(edit sample, "bo", 1, "5.8")
  sample
}

fn force_open(edit db: State, id: Str, trainee_id: Str, opened: Size) {
  db.runs.put((id, trainee_id), Run { opened, opened_at: Moment.epoch() })
}

fn force_summary(edit db: State, trainee_id: Str, number: Int, answer: Str) {
  summary = Summary { answers: [answer], saved_at: Moment.epoch() }
  db.summaries.put(("open", trainee_id, number), Private(trainee_id, summary))
}

// Eve is an editor, and everyone else is a trainee.
fn broken_in(before: State, user_id: Str, make_edit: fn(edit State)) -> Text? {
  role = if user_id == "eve" { Role.editor } else { Role.trainee }
  var after = copy before, tx = saved_state.fake_tx(user_id, Moment.epoch(), role.rank())
  make_edit(edit after)
  saved_state.run_rules(before, after, edit tx)
  tx.broken_rule.map(rule => "{rule.text()}")
}

fn broken_by(user_id: Str, make_edit: fn(edit State)) -> Text? {
  broken_in(sample_state(), user_id, make_edit)
}

fn is_allowed(user_id: Str, make_edit: fn(edit State)) -> Bool {
  broken_by(user_id, make_edit) is none
}

fn add_draft(edit db: State, id: Str, owner: Str) {
  db.drills.put(id, drill_that_is(:draft))
  db.scripts.put(id, Private(owner, Script {}))
}

fn delete(edit db: State, id: Str) {
  db.drills.remove(id)
  db.scripts.remove(id)
}

test "only an editor can set someone else's name" {
  expect is_allowed(each("ann", "eve"), db => db.names.put("ann", "Ann"))
  expect broken_by("bo", db => db.names.put("ann", "Ann"))
    == "only an editor can set someone else's name"
}

test "only an editor can change a drill" {
  who = each("eve", "ann")
  rule: Text? = if who == "eve" { none } else { "only an editor can change a drill" }
  expect broken_by(who, db => add_draft(edit db, "new", "new")) == rule
  expect broken_by(who, db => db.drills.put("draft", drill_that_is(:open))) == rule
  expect broken_by(who, db => db.scripts.put("draft", Private("draft", Script {}))) == rule
  expect broken_by(who, db => delete(edit db, "draft")) == rule
}

fn force_ruling(edit db: State, id: Str, owner: Str) {
  db.rulings.put(id, Private(owner, Rulings { all: [ruled("M5.8", :blank)] }))
}

test "only an editor can change a ruling" {
  (who, id) = (each("eve", "ann"), each("draft", "open", "closed"))
  rule: Text? = if who == "eve" { none } else { "only an editor can change a ruling" }
  expect broken_by(who, db => force_ruling(edit db, id, id)) == rule

  var saved = sample_state()
  force_ruling(edit saved, id, id)
  expect broken_in(saved, who, db => db.rulings.remove(id)) == rule
}

test "only a draft can be reworded or deleted" {
  status = each(Status.draft, Status.open, Status.closed)
  rule: Text? = if status is :draft { none } else { "only a draft can be reworded or deleted" }
  (id, renamed) = (status.name, Drill { ..drill_that_is(status), details: titled("Other") })
  expect broken_by("eve", db => db.scripts.put(id, Private(id, Script {}))) == rule
  expect broken_by("eve", db => db.drills.put(id, renamed)) == rule
  expect broken_by("eve", db => delete(edit db, id)) == rule
}

test "a drill that anyone has started stays published" {
  expect is_allowed("eve", db => db.drills.put("closed", drill_that_is(:draft)))
  expect is_allowed("eve", db => db.drills.put("open", drill_that_is(:closed)))
  expect broken_by("eve", db => db.drills.put("open", drill_that_is(:draft)))
    == "a drill that anyone has started stays published"
}

test "a trainee does only their own work, in an open drill" {
  rule = "a trainee does only their own work, in an open drill"
  expect is_allowed("cy", db => force_open(edit db, "open", "cy", 1))
  expect broken_by("cy", db => force_open(edit db, each("draft", "closed", "gone"), "cy", 1))
    == rule
  expect broken_by("eve", db => force_open(edit db, "open", "eve", 1)) == rule
  expect broken_by("ann", db => force_open(edit db, "open", "cy", 1)) == rule
  expect broken_by(each("bo", "eve"), db => force_summary(edit db, "ann", 1, "5.8")) == rule
}

test "the next bulletin waits for this one's summary" {
  rule = "the next bulletin waits for this one's summary"
  expect is_allowed("bo", db => force_open(edit db, "open", "bo", 2))
  expect broken_by("bo", db => force_open(edit db, "open", "bo", 3)) == rule
  expect broken_by("bo", db => db.runs.remove(("open", "bo"))) == rule
  who = each("ann", "cy")
  expect broken_by(who, db => force_open(edit db, "open", who, 2)) == rule
}

test "a summary is of the bulletin that was opened last" {
  rule = "a summary is of the bulletin that was opened last"
  expect is_allowed("ann", db => force_summary(edit db, "ann", 1, "5.8"))
  expect broken_by("ann", db => force_summary(edit db, "ann", each(0, 2), "5.8")) == rule
  expect broken_by("cy", db => force_summary(edit db, "cy", 1, "5.8")) == rule
}

test "a saved summary is never changed or removed" {
  rule = "a saved summary is never changed or removed"
  expect broken_by("bo", db => force_summary(edit db, "bo", 1, "6.1")) == rule
  expect broken_by("bo", db => db.summaries.remove(("open", "bo", 1))) == rule
  expect not is_allowed("eve", db => force_summary(edit db, "bo", 1, "6.1"))
  expect not is_allowed("eve", db => db.summaries.remove(("open", "bo", 1)))
}

test "each drill has a script, which it owns" {
  rule = "each drill has a script, which it owns"
  expect broken_by("eve", db => db.drills.put("new", drill_that_is(:draft))) == rule
  expect broken_by("eve", db => db.scripts.put("new", Private("new", Script {}))) == rule
  expect broken_by("eve", db => db.drills.remove("draft")) == rule
  expect broken_by("eve", db => db.scripts.remove("draft")) == rule
  expect broken_by("eve", db => add_draft(edit db, "new", "draft")) == rule
}

test "rulings belong to a drill, which owns them" {
  rule = "rulings belong to a drill, which owns them"
  expect broken_by("eve", db => force_ruling(edit db, "gone", "gone")) == rule
  expect broken_by("eve", db => force_ruling(edit db, "open", "draft")) == rule

  var saved = sample_state()
  force_ruling(edit saved, "draft", "draft")
  expect broken_in(saved, "eve", db => delete(edit db, "draft")) == rule
}

test "nobody opens more bulletins than there are" {
  var saved = sample_state()
  force_open(edit saved, "open", "bo", 2)
  force_summary(edit saved, "bo", 2, "6.1")
  expect broken_in(saved, "bo", db => force_open(edit db, "open", "bo", 3)) is none

  force_open(edit saved, "open", "bo", 3)
  force_summary(edit saved, "bo", 3, "")
  expect broken_in(saved, "bo", db => force_open(edit db, "open", "bo", 4))
    == "nobody opens more bulletins than there are"
}

test "a summary's owner is the trainee in its key" {
  summary = Private("bo", Summary { answers: ["5.8"], saved_at: Moment.epoch() })
  expect broken_by("ann", db => db.summaries.put(("open", "ann", 1), summary))
    == "a summary's owner is the trainee in its key"
}

test "a summary has one answer for each fact" {
  summary =
    Private("ann", Summary { answers: List.filled(each(0, 2), "5.8"), saved_at: Moment.epoch() })
  expect broken_by("ann", db => db.summaries.put(("open", "ann", 1), summary))
    == "a summary has one answer for each fact"
}

// `rules` refuses every change that would open a gap, so this starts from rows that have one.
test "summaries match the opened bulletins, with no gap" {
  var skipped = sample_state()
  force_open(edit skipped, "open", "ann", 2)
  expect broken_in(skipped, "ann", db => force_summary(edit db, "ann", 2, "6.1"))
    == "summaries match the opened bulletins, with no gap"
}
