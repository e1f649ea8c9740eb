// How editors rule on a wording.
import calls { Seen }
import server/backend { Staff, Tx }
import server/private_rows { Private }
import ./access
import ./history
import ./history { Update }
import ./ruling { Ruling, Rulings, Sense }
import ./run { Answer }
import ./state { State }
import ./wording
import ./wordings
import ./wordings { ShownRuling, Subject }

// Makes a ruling, or changes one.
export mutation rule(
  editor: Staff,
  edit db: State,
  edit tx: Tx,
  id: Text,
  seen: Seen<Subject>,
  sense: Sense,
) {
  claim differ_only_in_rulings(old db, db, id)

  written = access.whole_script(db, editor, id)
  var rulings = access.all_rulings(db, editor, id)
  replaced = take_out(db, edit rulings, seen)
  Subject { fact_id, gist, .. } = seen.value
  field = written.facts.find_where(fact => fact.id == fact_id) else fail not_listed()
  updates = history.of(written.facts[field], written.bulletins)
  text =
    replaced?.text else (as_written(db, editor, id, field, updates, gist) else fail not_listed())
  if sense is :means(value) and not wordings.offers(updates).any(offer => offer.value == value) {
    fail calls.invalid("“{value}” isn't one of the values on offer for this fact.")
  }

  rulings.push(Ruling { fact_id, text, sense, editor_id: editor.id, made_at: tx.now })
  save(edit db, id, rulings)
}

export mutation remove(editor: Staff, edit db: State, id: Text, seen: Seen<Subject>) {
  claim differ_only_in_rulings(old db, db, id)

  _ = access.any_drill(db, editor, id)
  var rulings = access.all_rulings(db, editor, id)
  if take_out(db, edit rulings, seen) is not none { save(edit db, id, rulings) }
}

// No summary or script has changed, and nor have another drill's rulings.
spec fn differ_only_in_rulings(before: State, after: State, id: Str) -> Bool {
  identical(after, State { ..before, rulings: after.rulings }) and every other: Text {
    other == id or identical(after.rulings.row(other), before.rulings.row(other))
  }
}

// Removes and returns the ruling on this wording. It fails if that isn't the one that the editor
// saw.
fn take_out(db: State, edit rulings: List<Ruling>, seen: Seen<Subject>) -> Ruling? {
  Subject { fact_id, gist, .. } = seen.value
  found = rulings.find_where(it => it.is_about(fact_id, gist)).map(at => rulings.remove(at))
  seen.check_unchanged(
    Subject { fact_id, gist, ruling: found.map(it => ShownRuling(db, it)) },
    message: "Someone has just made, changed or removed this ruling, so nothing was saved.",
  )

  found
}

// The first answer that puts this wording on the list.
fn as_written(
  db: State,
  editor: Staff,
  id: Str,
  field: Int,
  updates: [Update],
  gist: Str,
) -> Answer? {
  for (trainee_id, _) in access.all_runs(db, editor, id) {
    for at, summary in access.summaries_of(db, editor, id, trainee_id) {
      answer = summary.answers[field]
      if wording.gist(answer) == gist and wordings.is_counted(updates[..at + 1], gist) {
        return answer
      }
    }
  }

  none
}

pub fn save(edit db: State, id: Str, take rulings: List<Ruling>) {
  if rulings.is_empty() {
    db.rulings.remove(id)
  } else {
    db.rulings.put(id, Private(id, Rulings { all: rulings }))
  }
}

fn not_listed() -> calls.CallError { calls.invalid("That wording isn't on this drill's list.") }
