// Finds a script's corrections, and what became of each in a trainee's summaries.
import ./history
import ./marking { Mark }
import ./script { Label, Script }

// `number` is the bulletin's, and `after` is none for a withdrawal.
pub data Correction { number: Int, fact_position: Int, label: Label, before: Text, after: Text? }

// These are in the order of their bulletins.
pub fn all_in(written: Script) -> List<Correction> {
  var found = List<Correction>()
  for fact_position, fact in written.facts {
    for at, step in history.steps(fact, written.bulletins) {
      if step.change is :corrects | :withdraws and step.before is some(before) {
        found.push(Correction {
          number: at + 1,
          fact_position,
          label: fact.label,
          before,
          after: step.after,
        })
      }
    }
  }

  found.sorted_by(correction => correction.number)
}

// `is_still_on_air` says that the old fact is in the trainee's latest summary.
pub data Lingering { bulletins: Int, is_still_on_air: Bool }

// A correction is fumbled if no old value is left, but the field is blank or never reported.
pub type Outcome = caught | overlooked(Lingering) | fumbled

// `marks` has a list for each saved summary. Returns none if the trainee hasn't got that far.
pub fn Correction.outcome(self, marks: [List<Mark>]) -> Outcome? {
  if marks.size < @number { return none }
  outcome_of(marks[@number - 1..].map(summary => copy summary[@fact_position]))
}

// `since` has one field's marks, from the correction's own bulletin on.
fn outcome_of(since: [Mark]) -> Outcome {
  require since.size > 0
  claim (result is :caught) == (since[0].verdict is :current)
  claim (result is :overlooked(_)) == (since[0].verdict is :outdated)

  // An old fact lingers for just as long as that same fact stays in their summaries.
  claim if result is :overlooked(Lingering { bulletins, is_still_on_air }) {
    1 <= bulletins <= since.size
      and is_still_on_air == (bulletins == since.size)
      and (is_still_on_air
        or since[bulletins].verdict is not :outdated
        or since[bulletins].replaced_by != since[0].replaced_by)
      and every at in 0..bulletins {
        since[at].verdict is :outdated and since[at].replaced_by == since[0].replaced_by
      }
  }

  match since[0].verdict {
    :current => :caught
    :missing | :never_reported => :fumbled
    :outdated => {
      // A bulletin replaces one value of a fact, so it tells old values apart however they're
      // worded.
      dropped_at = since.find_where(
        mark => mark.verdict is not :outdated or mark.replaced_by != since[0].replaced_by
      )
      :overlooked(Lingering {
        bulletins: dropped_at else since.size,
        is_still_on_air: dropped_at is none,
      })
    }
  }
}

pub data Faced { correction: Correction, outcome: Outcome }

// The corrections that came before a saved summary.
pub fn faced(written: Script, marks: [List<Mark>]) -> List<Faced> {
  all_in(written).filter_map(correction => correction.outcome(marks)
    .map(outcome => Faced { correction, outcome }))
}
