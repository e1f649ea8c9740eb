// What editors do to a drill as a whole.
import calls { Edit, Seen }
import server/backend { Staff, Tx }
import server/private_rows { Private }
import ./access
import ./account
import ./drill { Details, Drill, Status, Title, Version }
import ./proofreading
import ./questions
import ./rulings
import ./sample
import ./script { Script }
import ./state { State }

pub data ListedDrill {
  key id: Text,
  details: Details,
  author: Text,
  status: Status,
  bulletin_count: Int,
  started: Int,
  finished: Int,
}

export query list(editor: Staff, db: State) -> List<ListedDrill> {
  access.all_drills(db, editor).map(((id, saved)) => {
    bulletin_count = access.whole_script(db, editor, id).bulletins.size
    runs = access.all_runs(db, editor, id)
    ListedDrill {
      id,
      details: saved.details,
      author: account.name_of(db, saved.author_id),
      status: saved.status,
      bulletin_count,
      started: runs.size,
      finished: runs.count(((trainee_id, _)) => db.summaries.has((id, trainee_id, bulletin_count))),
    }
  })
}

// Returns the new draft's id.
export mutation create(editor: Staff, edit db: State, edit tx: Tx, details: Details) -> Text {
  add_draft(edit db, edit tx, editor, details, Script {})
}

export mutation add_sample(editor: Staff, edit db: State, edit tx: Tx) -> Text {
  add_draft(edit db, edit tx, editor, sample.details(), sample.written())
}

// Returns the id of a new draft that has the same script and rulings.
export mutation duplicate(editor: Staff, edit db: State, edit tx: Tx, id: Text) -> Text {
  details = access.any_drill(db, editor, id).details
  title = Title.of("{details.title} (copy)") else details.title
  written = access.whole_script(db, editor, id)
  copy_id = add_draft(edit db, edit tx, editor, Details { ..details, title }, written)
  rulings.save(edit db, copy_id, access.all_rulings(db, editor, id))
  copy_id
}

fn add_draft(
  edit db: State,
  edit tx: Tx,
  editor: Staff,
  details: Details,
  written: Script,
) -> Text {
  id = tx.new_id()
  db.drills.insert(id, Drill { details, author_id: editor.id })
  db.scripts.insert(id, Private(id, written))
  id
}

export mutation describe(
  editor: Staff,
  edit db: State,
  id: Text,
  change: Edit<Details>,
) -> Details {
  saved = access.draft(db, editor, id)
  details = change.over(saved.details)
  db.drills.put(id, Drill { ..saved, details, revision: saved.revision + 1 })
  details
}

// Publishes, closes or reopens a drill, or makes it a draft again.
export mutation set_status(editor: Staff, edit db: State, seen: Seen<Version>, status: Status) {
  claim if succeeds
      and status is not :draft
      and (old db).drills.get(seen.value.id)?.status == :draft {
    if access.whole_script(db, editor, seen.value.id) returns written {
      questions.are_answered(written)
    }
  }

  id = seen.value.id
  saved = access.any_drill(db, editor, id)
  seen.check_unchanged(Version { id, revision: saved.revision })
  if status is :draft and db.runs.count_under(id) > 0 {
    fail calls.invalid("A trainee has started this drill, so it can't be a draft again.")
  }

  if status is not :draft {
    check_is_sound(access.whole_script(db, editor, id), saved.status)
  }

  db.drills.put(id, Drill { ..saved, status, revision: saved.revision + 1 })
}

// A drill that was published before editors were asked about its values can't answer now.
fn check_is_sound(written: Script, was: Status) {
  remarks = proofreading.remarks(written)
  if remarks.first_where(it => it.weight is :problem or (it.weight is :question and was is :draft))
      is some(remark) {
    fail calls.invalid("This drill isn't ready. {remark.text}")
  }
}

export mutation delete(editor: Staff, edit db: State, seen: Seen<Version>) {
  id = seen.value.id
  seen.check_unchanged(Version { id, revision: access.draft(db, editor, id).revision })
  db.drills.remove(id)
  db.scripts.remove(id)
  db.rulings.remove(id)
}
