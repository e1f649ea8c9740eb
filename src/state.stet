// What the server saves, and the rules that it follows. Rows are held in memory, and each change is
// synced to a log on disk before the reply is sent.
import server/members
import server/private_rows { Private }
import server/saved_state
import server/store
import ./drill { Drill }
import ./roles { Role }
import ./ruling { Rulings }
import ./run { Run, Summary }
import ./script { Script }

// A form shows the message that follows each `where`.
pub type UserName = Text
  where not it.is_blank() and it.char_count() <= 100, "Enter a name of up to 100 characters."

pub type State {
  // By user id. Only editors are shown an email address too.
  pub names: store.Table<Text, UserName> = store.Table(),
  pub drills: store.Table<Text, Drill> = store.Table(),  // by id

  // By drill id, which is also the row's owner. Only access.stet can look inside one.
  pub scripts: store.Table<Text, Private<Script>> = store.Table(),

  // By drill id and trainee id.
  pub runs: store.Table<(Text, Text), Run> = store.Table(),

  // By drill id, trainee id and bulletin number. The row's owner is the trainee.
  pub summaries: store.Table<(Text, Text, Int), Private<Summary>> = store.Table(),

  // By drill id, which is also the row's owner. A drill that has no rulings has no row.
  pub rulings: store.Table<Text, Private<Rulings>> = store.Table(),
}

pub State is store.Tables

pub const database = saved_state.Database<State>.new()

// Users sign in with an email address that they've shown is theirs. Their session is in a cookie.
pub const store_options: saved_state.Options = saved_state.Options {
  members: members.Options {
    token_transport: :cookie,
    names: :confirmed_emails,
    // So that an admin who leaves can be removed by another. Any admin can then demote or disable
    // the rest, so say that in your README.
    top_role: Role.admin.rank(),
  },
}

pub State is saved_state.Stored {
  keeps_members = true
  keeps_jobs = true
  staff_role = Role.editor.rank()  // The lowest rank for an export that takes `Staff`.

  // This runs after every change, whichever mutation, job or sign-up made it. If a rule is broken,
  // nothing is saved. Each `proved require` has `stet prove` show that no mutation breaks its rule.
  fn rules(before: State, after: State, edit tx: saved_state.Tx) {
    State { names, drills, scripts, runs, summaries, rulings } = after
    is_editor = tx.role >= Role.editor.rank()

    only_own_name = names.all_changes(before.names, (member_id, _, _) => member_id == tx.user_id)
    tx.guard_rule("only an editor can set someone else's name", only_own_name or is_editor)

    no_drill_changed = drills.all_changes(before.drills, (_, _, _) => false)
      and scripts.all_changes(before.scripts, (_, _, _) => false)
    kept_editors = tx.keeps_rule("only an editor can change a drill", is_editor or no_drill_changed)
    proved require kept_editors

    no_ruling_changed = rulings.all_changes(before.rulings, (_, _, _) => false)
    kept_rulings =
      tx.keeps_rule("only an editor can change a ruling", is_editor or no_ruling_changed)
    proved require kept_rulings

    only_drafts = scripts.all_changes(before.scripts, (id, _, _) => before.is_unpublished(id))
      and drills.all_changes(before.drills, (id, was, now) => {
        before.is_unpublished(id) or now?.details == was?.details
      })

    kept_wording = tx.keeps_rule("only a draft can be reworded or deleted", only_drafts)
    proved require kept_wording

    stays_published = drills.all_changes(before.drills, (id, _, _) => {
      before.is_unpublished(id) or not after.is_unpublished(id) or runs.count_under(id) == 0
    })

    kept_published =
      tx.keeps_rule("a drill that anyone has started stays published", stays_published)
    proved require kept_published

    is_own_work = runs.all_changes(before.runs, ((id, trainee_id), _, _) => {
      trainee_id == tx.user_id and not is_editor and after.is_open(id)
    })
      and summaries.all_changes(before.summaries, ((id, trainee_id, _), _, _) => {
        trainee_id == tx.user_id and not is_editor and after.is_open(id)
      })

    kept_own_work =
      tx.keeps_rule("a trainee does only their own work, in an open drill", is_own_work)
    proved require kept_own_work

    is_in_order = runs.all_changes(before.runs, ((id, trainee_id), was, now) => match was {
      none => now?.opened == 1
      some(earlier) => now is some(later)
        and later.opened - 1 == earlier.opened
        and summaries.has((id, trainee_id, earlier.opened))
    })

    kept_order = tx.keeps_rule("the next bulletin waits for this one's summary", is_in_order)
    proved require kept_order

    is_of_latest = summaries.all_changes(before.summaries, ((id, trainee_id, number), _, _) => {
      before.runs.get((id, trainee_id)) is some(current) and current.opened == number
    })

    kept_latest = tx.keeps_rule("a summary is of the bulletin that was opened last", is_of_latest)
    proved require kept_latest

    is_final = summaries.all_old_rows(before.summaries, _ => false)
    kept_final = tx.keeps_rule("a saved summary is never changed or removed", is_final)
    proved require kept_final

    // No mutation makes the rows invalid.
    if not tx.skips_proof {
      proved require if before.is_valid() { after.is_valid() }
    }
  }

  // What reads rely on. This runs after every change too, and on all of the saved rows when a new
  // build starts, with an empty `before`.
  fn invariants(before: State, after: State, edit checks: saved_state.Checks) {
    State { names: _, drills, scripts, runs, summaries, rulings } = after

    has_script = drills.all_changes(before.drills, (id, was, now) => {
      (was is not none and now is not none) or scripts.has(id) == drills.has(id)
    })
      and scripts.all_changes(before.scripts, (id, _, now) => {
        if now is some(stored) { drills.has(id) and stored.owner == id } else { not drills.has(id) }
      })

    kept_script = checks.keeps_rule("each drill has a script, which it owns", has_script)
    proved require kept_script

    has_drill = rulings.all_changes(before.rulings, (id, _, now) => {
      now is none or (drills.has(id) and now?.owner == id)
    }) and drills.all_changes(before.drills, (id, _, now) => now is not none or not rulings.has(id))

    checks.guard_rule("rulings belong to a drill, which owns them", has_drill)

    is_published = runs.all_changes(
      before.runs,
      ((id, _), _, now) => now is none or not after.is_unpublished(id),
    )
    kept_published = checks.keeps_rule("a run's drill is published", is_published)
    proved require kept_published

    is_within_script = runs.all_changes(before.runs, ((id, _), _, now) => {
      (now?.opened else 0) <= after.bulletin_count(id)
    })

    kept_within = checks.keeps_rule("nobody opens more bulletins than there are", is_within_script)
    proved require kept_within

    is_trainees = summaries.all_changes(before.summaries, ((_, trainee_id, _), _, now) => {
      now is none or now?.owner == trainee_id
    })

    kept_owner = checks.keeps_rule("a summary's owner is the trainee in its key", is_trainees)
    proved require kept_owner

    is_complete = summaries.all_changes(before.summaries, ((id, _, _), _, now) => {
      if now is some(stored) { after.fact_count(id) == answer_count(stored) } else { true }
    })

    kept_complete = checks.keeps_rule("a summary has one answer for each fact", is_complete)
    proved require kept_complete

    // A read takes a run's Nth summary to be that of bulletin N. That no mutation breaks this is
    // proved with `is_valid`, in `rules`.
    has_no_gap = runs.all_changes(before.runs, ((id, trainee_id), _, now) => {
      after.has_reached(id, trainee_id, now?.opened else 1)
    })
      and summaries.all_changes(before.summaries, ((id, trainee_id, number), _, now) => {
        now is none
          or (number <= after.opened(id, trainee_id) and after.has_reached(id, trainee_id, number))
      })

    checks.guard_rule("summaries match the opened bulletins, with no gap", has_no_gap)

    // The guards above are enough. At a start, the prover can't follow the two that look inside a
    // private row, so `has_valid_sizes` says just what they do.
    proved require if before.is_valid() and checks.have_passed() { after.has_valid_scripts() }
    proved require if before.is_valid() and checks.have_passed() { after.has_valid_runs() }
    proved require if before.is_valid() and checks.have_passed() { after.has_valid_summaries() }
  }
}

// What the invariants make true of all the rows.
pub spec fn State.is_valid(self) -> Bool {
  @has_valid_scripts() and @has_valid_runs() and @has_valid_summaries() and @has_valid_sizes()
}

spec fn State.has_valid_scripts(self) -> Bool {
  every id: Text {
    (@scripts.row(id) is none) == (@drills.row(id) is none)
      and if @scripts.row(id) is some(stored) { stored.owner == id }
  }
}

spec fn State.has_valid_runs(self) -> Bool {
  every id: Text, trainee_id: Text {
    if @runs.row((id, trainee_id)) is some(run) {
      not @is_unpublished(id) and @has_reached(id, trainee_id, run.opened)
    }
  }
}

spec fn State.has_valid_summaries(self) -> Bool {
  every id: Text, trainee_id: Text, number: Int {
    if @summaries.row((id, trainee_id, number)) is some(stored) {
      stored.owner == trainee_id
        and number <= @opened(id, trainee_id)
        and @has_reached(id, trainee_id, number)
    }
  }
}

spec fn State.has_valid_sizes(self) -> Bool {
  every id: Text, trainee_id: Text {
    @opened(id, trainee_id) <= @bulletin_count(id) and every number: Int {
      if @summaries.row((id, trainee_id, number)) is some(stored) {
        @fact_count(id) == answer_count(stored)
      }
    }
  }
}

pub proof fn new_state_is_valid() { claim State {}.is_valid() }

// Whether this is the first bulletin, or the summary of the one before it is saved.
fn State.has_reached(self, drill_id: Str, trainee_id: Str, number: Int) -> Bool {
  number == 1 or (number > 1 and @summaries.has((drill_id, trainee_id, number - 1)))
}

// These three are all that the invariants learn from inside a private row.
fn State.bulletin_count(self, drill_id: Str) -> Size {
  @scripts.read(drill_id, stored => contents(stored).bulletins.size) else 0
}

fn State.fact_count(self, drill_id: Str) -> Size? {
  @scripts.read(drill_id, stored => contents(stored).facts.size)
}

fn answer_count(stored: Private<Summary>) -> Size { contents(stored).answers.size }

fn contents<T>(stored: Private<T>) -> read T {
  claim never panics

  stored.read(private_rows.read_as(stored.owner)) else panic("a row's owner can read it")
}

fn State.is_unpublished(self, drill_id: Str) -> Bool {
  @drills.get(drill_id)?.status is none | some(:draft)
}

fn State.is_open(self, drill_id: Str) -> Bool { @drills.get(drill_id)?.status == :open }

// How many of a drill's bulletins have been released to a trainee.
pub fn State.opened(self, drill_id: Str, trainee_id: Str) -> Size {
  @runs.get((drill_id, trainee_id))?.opened else 0
}
