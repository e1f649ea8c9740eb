// What the server saves, and the rules that it follows. Rows are held in memory, and each change is
// synced to a log on disk before the reply is sent.
import server/members
import server/private_rows { Private }
import server/saved_state
import server/store
import ./drill { Drill }
import ./roles { Role }
import ./run { Run, Summary }
import ./script { Script }

// A form shows the message that follows each `where`.
pub type UserName = Text
  where not it.is_blank() and it.char_count() <= 100, "Enter a name of up to 100 characters."

pub type State {
  // By user id. Show these to others, and not email addresses.
  pub names: store.Table<Text, UserName> = store.Table(),
  pub drills: store.Table<Text, Drill> = store.Table(),  // by id

  // By drill id, which is also the row's owner. Only access.stet can look inside one.
  pub scripts: store.Table<Text, Private<Script>> = store.Table(),

  // By drill id and trainee id.
  pub runs: store.Table<(Text, Text), Run> = store.Table(),

  // By drill id, trainee id and bulletin number. The row's owner is the trainee.
  pub summaries: store.Table<(Text, Text, Int), Private<Summary>> = store.Table(),
}

pub State is store.Tables

pub const database = saved_state.Database<State>.new()

// Users sign in with an email address that they've shown is theirs. Their session is in a cookie.
pub const store_options: saved_state.Options = saved_state.Options {
  members: members.Options {
    token_transport: :cookie,
    names: :confirmed_emails,
    // So that an admin who leaves can be removed by another. Any admin can then demote or disable
    // the rest, so say that in your README.
    top_role: Role.admin.rank(),
  },
}

pub State is saved_state.Stored {
  keeps_members = true
  keeps_jobs = true
  staff_role = Role.editor.rank()  // The lowest rank for an export that takes `Staff`.

  // This runs after every change, whichever mutation, job or sign-up made it. If a rule is broken,
  // nothing is saved. Each `proved require` has `stet prove` show that no mutation breaks its rule.
  fn rules(before: State, after: State, edit tx: saved_state.Tx) {
    State { names, drills, scripts, runs, summaries } = after
    is_editor = tx.role >= Role.editor.rank()

    only_own_name = names.all_changes(before.names, (member_id, _, _) => member_id == tx.user_id)
    tx.guard_rule("only an editor can set someone else's name", only_own_name or is_editor)

    no_drill_changed = drills.all_changes(before.drills, (_, _, _) => false)
      and scripts.all_changes(before.scripts, (_, _, _) => false)
    kept_editors = tx.keeps_rule("only an editor can change a drill", is_editor or no_drill_changed)
    proved require kept_editors

    only_drafts = scripts.all_changes(before.scripts, (id, _, _) => before.is_unpublished(id))
      and drills.all_changes(before.drills, (id, was, now) => {
        before.is_unpublished(id) or now?.details == was?.details
      })

    kept_wording = tx.keeps_rule("only a draft can be reworded or deleted", only_drafts)
    proved require kept_wording

    stays_published = drills.all_changes(before.drills, (id, _, _) => {
      before.is_unpublished(id) or not after.is_unpublished(id) or runs.count_under(id) == 0
    })

    kept_published =
      tx.keeps_rule("a drill that anyone has started stays published", stays_published)
    proved require kept_published

    is_own_work = runs.all_changes(before.runs, ((id, trainee_id), _, _) => {
      trainee_id == tx.user_id and not is_editor and after.is_open(id)
    })
      and summaries.all_changes(before.summaries, ((id, trainee_id, _), _, _) => {
        trainee_id == tx.user_id and not is_editor and after.is_open(id)
      })

    kept_own_work =
      tx.keeps_rule("a trainee does only their own work, in an open drill", is_own_work)
    proved require kept_own_work

    is_in_order = runs.all_changes(before.runs, ((id, trainee_id), was, now) => match was {
      none => now?.opened == 1
      some(earlier) => now is some(later)
        and later.opened - 1 == earlier.opened
        and summaries.has((id, trainee_id, earlier.opened))
    })

    kept_order = tx.keeps_rule("the next bulletin waits for this one's summary", is_in_order)
    proved require kept_order

    is_of_latest = summaries.all_changes(before.summaries, ((id, trainee_id, number), _, _) => {
      before.runs.get((id, trainee_id)) is some(current) and current.opened == number
    })

    kept_latest = tx.keeps_rule("a summary is of the bulletin that was opened last", is_of_latest)
    proved require kept_latest

    is_final = summaries.all_old_rows(before.summaries, _ => false)
    kept_final = tx.keeps_rule("a saved summary is never changed or removed", is_final)
    proved require kept_final
  }
}

fn State.is_unpublished(self, drill_id: Str) -> Bool {
  @drills.get(drill_id)?.status is none | some(:draft)
}

fn State.is_open(self, drill_id: Str) -> Bool { @drills.get(drill_id)?.status == :open }

// How many of a drill's bulletins have been released to a trainee.
pub fn State.opened(self, drill_id: Str, trainee_id: Str) -> Size {
  @runs.get((drill_id, trainee_id))?.opened else 0
}
