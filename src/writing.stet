// How editors write a draft's script. Each call changes one fact or one bulletin, so that several
// of them can work on a drill at once.
import calls { Edit, Seen }
import server/backend { Staff, Tx }
import server/private_rows { Private }
import ./access
import ./drill { Drill }
import ./history
import ./questions
import ./questions { Question }
import ./ruling
import ./rulings
import ./script {
  Bulletin, Choice, Content, Fact, Label, Sameness, Script, max_bulletins, max_facts,
}
import ./state { State }
import ./wording

fn draft_script(db: State, editor: Staff, id: Str) -> Script {
  _ = access.draft(db, editor, id)
  access.whole_script(db, editor, id)
}

// The choices that were saved follow their texts through the edit. A ruling is dropped if its fact
// or its words have gone.
fn save(edit db: State, editor: Staff, id: Str, take written: Script, new_choice: Choice? = none) {
  saved = access.draft(db, editor, id)
  var choices = access.whole_script(db, editor, id).choices()
  if new_choice is some(choice) { choices.push(choice) }
  written.set_choices(choices)
  rulings.save(edit db, id, ruling.supported_by(written, access.all_rulings(db, editor, id)))
  db.drills.put(id, Drill { ..saved, revision: saved.revision + 1 })
  db.scripts.put(id, Private(id, written))
}

// ## Facts

export mutation add_fact(
  editor: Staff,
  edit db: State,
  edit tx: Tx,
  id: Text,
  label: Label,
) -> Text {
  var written = draft_script(db, editor, id)
  if written.facts.size >= max_facts {
    fail calls.invalid("A summary is short, so a drill has at most {max_facts} facts.")
  }

  fact = Fact { id: tx.new_id(), label }
  check_name_is_free(written, fact)
  written.facts.push(fact)
  save(edit db, editor, id, written)
  fact.id
}

export mutation update_fact(
  editor: Staff,
  edit db: State,
  id: Text,
  fact_id: Text,
  change: Edit<Label>,
) -> Label {
  var written = draft_script(db, editor, id)
  at = written.facts.find_where(fact => fact.id == fact_id) else fail removed("fact")
  label = change.over(written.facts[at].label)
  check_name_is_free(written, Fact { id: fact_id, label })
  written.facts[at].label = label
  save(edit db, editor, id, written)
  label
}

// What the bulletins say about the fact goes with it.
export mutation remove_fact(editor: Staff, edit db: State, id: Text, seen: Seen<Fact>) {
  var written = draft_script(db, editor, id)
  at = written.facts.find_where(fact => fact.id == seen.value.id) else return
  seen.check_unchanged(written.facts.remove(at))
  for edit bulletin in written.bulletins {
    bulletin.content.statements.retain(statement => statement.fact_id != seen.value.id)
  }

  save(edit db, editor, id, written)
}

fn check_name_is_free(written: Script, fact: Fact) {
  name = wording.caseless(fact.label.name)
  if written.facts.any(
    other => other.id != fact.id and wording.caseless(other.label.name) == name
  ) {
    fail calls.invalid("This drill already has a fact with that name.")
  }
}

// ## Bulletins

export mutation add_bulletin(
  editor: Staff,
  edit db: State,
  edit tx: Tx,
  id: Text,
  content: Content,
) -> Text {
  var written = draft_script(db, editor, id)
  if written.bulletins.size >= max_bulletins {
    fail calls.invalid("A drill has at most {max_bulletins} bulletins.")
  }

  check_statements(written, content)
  bulletin = Bulletin { id: tx.new_id(), content }
  written.bulletins.push(bulletin)
  save(edit db, editor, id, written)
  bulletin.id
}

export mutation update_bulletin(
  editor: Staff,
  edit db: State,
  id: Text,
  bulletin_id: Text,
  change: Edit<Content>,
) -> Content {
  var written = draft_script(db, editor, id)
  at = position_of(written, bulletin_id)
  content = change.over(written.bulletins[at].content)
  check_statements(written, content)
  written.bulletins[at].content = content
  save(edit db, editor, id, written)
  content
}

export mutation remove_bulletin(editor: Staff, edit db: State, id: Text, seen: Seen<Bulletin>) {
  var written = draft_script(db, editor, id)
  at = written.bulletins.find_where(bulletin => bulletin.id == seen.value.id) else return
  seen.check_unchanged(written.bulletins.remove(at))
  save(edit db, editor, id, written)
}

// Puts a bulletin just before another, or else last.
export mutation move_bulletin(
  editor: Staff,
  edit db: State,
  id: Text,
  bulletin_id: Text,
  before: Text?,
) {
  var written = draft_script(db, editor, id)
  moved = written.bulletins.remove(position_of(written, bulletin_id))
  at = if before is some(next_id) { position_of(written, next_id) } else { written.bulletins.size }
  written.bulletins.insert(at, moved)
  save(edit db, editor, id, written)
}

fn position_of(written: Script, bulletin_id: Str) -> Size {
  written.bulletins.find_where(bulletin => bulletin.id == bulletin_id) else fail removed("bulletin")
}

fn check_statements(written: Script, content: Content) {
  var mentioned = Set<Text>()
  for statement in content.statements {
    if not written.facts.any(fact => fact.id == statement.fact_id) {
      fail calls.invalid("Someone has removed a fact that this bulletin mentions.")
    }

    if not mentioned.add(statement.fact_id) {
      fail calls.invalid("A bulletin can only say one thing about each fact.")
    }
  }
}

// ## Questions

export mutation choose(
  editor: Staff,
  edit db: State,
  id: Text,
  seen: Seen<Question>,
  sameness: Sameness,
) {
  written = draft_script(db, editor, id)
  Question { earlier, later, .. } = seen.value
  fact = written.facts.first_where(it => it.id == seen.value.fact.id) else fail removed("fact")
  asked = questions.about(fact, history.of(fact, written.bulletins))
  question = asked.first_where(it => it.earlier == earlier and it.later == later)
    else fail calls.invalid("Someone has changed those bulletins since you were asked.")
  seen.check_unchanged(question)
  if sameness is :different and wording.gist(earlier.value) == wording.gist(later.value) {
    fail calls.invalid(
      "Marking can't tell “{earlier.value}” from “{later.value}”. To make them different values, reword one."
    )
  }

  choice = Choice { fact_id: fact.id, earlier: earlier.value, later: later.value, sameness }
  save(edit db, editor, id, written, new_choice: choice)
}

fn removed(noun: Str) -> calls.CallError { calls.invalid("Someone has removed that {noun}.") }
