// Proves that no reply to a trainee depends on a bulletin that they haven't opened. Each function
// makes one of desk.stet's calls twice, with a script rewritten in between, and compares the
// replies or the refusals. One adds a ruling instead. Nothing calls this code.
import server/backend { Tx, User }
import server/private_rows { Private }
import ./access
import ./desk
import ./ruling { Ruling, is_supported }
import ./rulings
import ./run { Answer }
import ./script { Script }
import ./state { State }
import ./wording

// Whether `rewritten` has to look like the drill's own script to this trainee. They're told
// its facts, how many bulletins it has, and those that they've opened. This doesn't call
// access.stet, or a mistake there would change the rule along with the code.
fn must_look_alike(db: State, user: User, id: Str, rewritten: Script) -> Bool {
  stored = db.scripts.get(id) else return false
  written = stored.read(private_rows.read_as(id)) else return false
  opened = db.runs.get((id, user.id))?.opened else 0
  rewritten.facts == written.facts
    and rewritten.bulletins.size == written.bulletins.size
    and opened <= written.bulletins.size
    and rewritten.bulletins[..opened] == written.bulletins[..opened]
}

fn with_script(take db: State, id: Str, rewritten: Script) -> State {
  db.scripts.put(id, Private(id, rewritten))
  db
}

type Outcome<T, E> = replied(T) | refused(E)

fn outcome<T, E>(call: fn() -> T fails E) -> Outcome<T, E> {
  :replied(call() catch refusal { return :refused(refusal) })
}

pub fn sitting_tells_nothing(
  edit db: State,
  user: User,
  id: Text,
  rewritten: Script,
  asked_id: Text,
) -> ProofOnly<Bool> fails nothing {
  claim result

  if not must_look_alike(db, user, id, rewritten) { return proof_only(true) }
  before = outcome(() => desk.my_sitting(user, db, asked_id))
  db.scripts.put(id, Private(id, rewritten))
  after = outcome(() => desk.my_sitting(user, db, asked_id))
  proof_only(identical(before, after))
}

// Whether this ruling names words that none of the bulletins that the trainee has opened gives.
fn is_ahead_of(db: State, user: User, id: Str, ruling: Ruling) -> Bool {
  :means(value) = ruling.sense else return false
  stored = db.scripts.get(id) else return false
  written = stored.read(private_rows.read_as(id)) else return false
  opened = db.runs.get((id, user.id))?.opened else 0
  opened <= written.bulletins.size and written.bulletins[..opened].all(bulletin => {
    bulletin.content.statements.all(it => {
      not (it.fact_id == ruling.fact_id
        and it.given is some(given)
        and wording.gist(given.value) == wording.gist(value))
    })
  })
}

// Whatever other rulings were made before and after it, such a ruling can't be told from none.
pub fn ruling_tells_nothing(
  edit db: State,
  user: User,
  id: Text,
  earlier: List<Ruling>,
  ruling: Ruling,
  later: List<Ruling>,
) -> ProofOnly<Bool> fails nothing {
  claim result

  if not is_ahead_of(db, user, id, ruling) { return proof_only(true) }
  (without, including) = (earlier + later, earlier + [ruling] + later)
  var other = copy db
  rulings.save(edit db, id, copy without)

  // allow(lost-edit): the copy is only compared.
  rulings.save(edit other, id, copy including)
  prove if access.released_script(db, user, id) returns released {
    not is_supported(released.script, ruling)
  }

  prove if access.released_script(db, user, id) returns released {
    identical(
      without.filter(it => is_supported(released.script, it)),
      including.filter(it => is_supported(released.script, it)),
    )
  }

  prove if access.released_script(db, user, id) returns released
      and access.released_rulings(db, id, released) returns first
      and access.released_rulings(other, id, released) returns second {
    identical(first, second)
  }

  before = outcome(() => desk.my_sitting(user, db, id))
  after = outcome(() => desk.my_sitting(user, other, id))
  proof_only(identical(before, after))
}

pub fn assignments_tell_nothing(
  edit db: State,
  user: User,
  id: Text,
  rewritten: Script,
) -> ProofOnly<Bool> fails nothing {
  claim result

  if not must_look_alike(db, user, id, rewritten) { return proof_only(true) }
  before = outcome(() => desk.assignments(user, db))
  db.scripts.put(id, Private(id, rewritten))
  after = outcome(() => desk.assignments(user, db))
  prove if before is :replied(first) and after is :replied(second) { first.size == second.size }
  prove if before is :replied(first) and after is :replied(second) {
    every at in 0..first.size { identical(first[at], second[at]) }
  }

  prove if before is :replied(first) and after is :replied(second) { identical(first, second) }
  prove (before is :replied(_)) == (after is :replied(_))
  proof_only(identical(before, after))
}

// A mutation also saves the same rows, so it can't copy the secret to where a query would show it.
pub fn opening_tells_nothing(
  edit db: State,
  edit tx: Tx,
  user: User,
  id: Text,
  rewritten: Script,
  asked_id: Text,
  number: Int,
) -> ProofOnly<Bool> fails nothing {
  claim result

  if not must_look_alike(db, user, id, rewritten) { return proof_only(true) }
  var other = with_script(copy db, id, rewritten)
  first = outcome(() => desk.open_bulletin(user, edit db, edit tx, asked_id, number))

  // allow(lost-edit): the copy is only compared.
  second = outcome(() => desk.open_bulletin(user, edit other, edit tx, asked_id, number))
  proof_only(identical(first, second) and differ_only_in_scripts(db, other))
}

pub fn saving_tells_nothing(
  edit db: State,
  edit tx: Tx,
  user: User,
  id: Text,
  rewritten: Script,
  asked_id: Text,
  number: Int,
  answers: List<Answer>,
) -> ProofOnly<Bool> fails nothing {
  claim result

  if not must_look_alike(db, user, id, rewritten) { return proof_only(true) }
  var other = with_script(copy db, id, rewritten)
  first = outcome(() => desk.save_summary(user, edit db, edit tx, asked_id, number, answers))

  // allow(lost-edit): the copy is only compared.
  second = outcome(() => desk.save_summary(user, edit other, edit tx, asked_id, number, answers))
  proof_only(identical(first, second) and differ_only_in_scripts(db, other))
}

spec fn differ_only_in_scripts(db: State, other: State) -> Bool {
  State { names, drills, scripts: _, runs, summaries, rulings } = db
  identical(names, other.names)
    and identical(drills, other.drills)
    and identical(runs.contents(), other.runs.contents())
    and identical(summaries.contents(), other.summaries.contents())
    and identical(rulings.contents(), other.rulings.contents())
}
