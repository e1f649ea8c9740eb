// Finds the mistakes in a draft, since it can't be mended once a trainee has started it.
import ./history
import ./history { Step, Update }
import ./patterns
import ./questions
import ./questions { Question }
import ./script { Fact, Script }

// A problem stops a drill from being published or rehearsed, and a question that's still open only
// from being published. Advice may be ignored.
pub type Weight = problem | question | advice

pub data Remark { weight: Weight, text: Text }

pub fn remarks(written: Script) -> List<Remark> {
  claim if result.all(it => it.weight is :advice) { questions.are_answered(written) }

  if written.facts.is_empty() { return [problem("Add a fact for trainees to report.")] }
  if written.bulletins.all(bulletin => bulletin.content.statements.is_empty()) {
    return [problem("Add a bulletin that sets a fact.")]
  }

  var found = List<Remark>(), has_correction = false
  for at, fact in written.facts {
    invariant if found.all(it => it.weight is :advice) {
      every it in written.facts[..at] { questions.are_answered_about(it, written) }
    }

    updates = history.of(fact, written.bulletins)
    steps = history.steps_in(updates)
    found.append(remarks_on(fact, updates, steps, written))
    found.append(questions.about(fact, updates).filter(it => it.sameness is none).map(asking))
    if steps.any(step => step.change is :corrects | :withdraws) { has_correction = true }
  }

  if not has_correction {
    found.push(advice("No fact is corrected or withdrawn, so nothing can become outdated."))
  }

  found
}

fn remarks_on(fact: Fact, updates: [Update], steps: [Step], written: Script) -> List<Remark> {
  var found = List<Remark>()
  for at, update in updates {
    (bulletin, name) = ("Bulletin {at + 1}", fact.label.name)
    if steps[at].change is :withdraws_nothing {
      found.push(problem("{bulletin} withdraws {name}, which has no value at that point."))
    }

    :reported(report) = update else continue
    body = written.bulletins[at].content.wire.body
    if report.pattern.terms.all(term => term.word == "and") {
      found.push(problem("{bulletin} gives {name} as “{report.value}”, which reads as a blank."))
    } else if not patterns.mentions_any(body, report.alternatives + [report.pattern]) {
      found.push(advice("{bulletin} gives {name} as “{report.value}”, but its text doesn't."))
    }
  }

  found
}

fn asking(question: Question) -> Remark {
  Question { fact, earlier, later, .. } = question
  Remark {
    weight: :question,
    text: "{fact.label.name} is “{earlier.value}” in bulletin {earlier.number} and “{later.value}” in bulletin {later.number}. On the script screen, choose whether that's the same value.",
  }
}

fn problem(text: Str) -> Remark { Remark { weight: :problem, text } }
fn advice(text: Str) -> Remark { Remark { weight: :advice, text } }
