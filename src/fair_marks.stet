// What a trainee can rely on from `mark_all`. These claims are worded from the script as the editor
// wrote it, so they don't share a mistake with the histories that marking uses. Each holds
// whatever the editors have ruled.
part of marking

// Whatever the bulletins after a summary say, and whatever the other summaries do, its marks are
// the same. So an editor, whose marker has the whole script, sees the marks that the trainee does.
pub proof fn later_bulletins_make_no_difference(
  a: Script,
  b: Script,
  rulings: List<Ruling>,
  run_a: [List<Answer>],
  run_b: [List<Answer>],
  number: Size,
) {
  require 1 <= number <= run_a.size <= a.bulletins.size and number <= run_b.size <= b.bulletins.size
  require identical(a.facts, b.facts) and identical(run_a[number - 1], run_b[number - 1])
  require every at in 0..number { identical(a.bulletins[at], b.bulletins[at]) }
  claim if Marker(a, rulings) returns first and Marker(b, rulings) returns second {
    if first.mark_all(run_a) returns marks and second.mark_all(run_b) returns others {
      marks[number - 1] == others[number - 1]
    }
  }

  if Marker(a, rulings) returns first and Marker(b, rulings) returns second {
    prove every at in 0..a.facts.size {
      identical(first.dossiers[at].history[..number], second.dossiers[at].history[..number])
    } by {
      history.starts_alike(
        a.facts[at],
        a.bulletins,
        b.bulletins,
        first.dossiers[at].history,
        second.dossiers[at].history,
        number,
      )
    }
  }
}

// The same goes for all of a run's summaries at once.
pub proof fn whole_script_gives_same_marks(
  whole: Script,
  start: Script,
  rulings: [Ruling],
  run: [List<Answer>],
) {
  require whole.starts_with(start)
  claim if Marker(whole, rulings) returns first and Marker(start, rulings) returns second {
    if first.mark_all(run) returns marks and second.mark_all(run) returns others {
      every at in 0..run.size { marks[at] == others[at] }
    }
  }

  if Marker(whole, rulings) returns first and Marker(start, rulings) returns second {
    if first.mark_all(run) returns marks and second.mark_all(run) returns others {
      prove if start.facts.size > 0 and run.size > 0 {
        second.are_marks_of(others[run.size - 1], run.size, run[run.size - 1])
          and run.size <= second.dossiers[0].history.size
      }

      prove every at in 0..run.size { marks[at] == others[at] } by {
        if start.facts.size > 0 {
          later_bulletins_make_no_difference(whole, start, rulings, run, run, at + 1)
        }
      }
    }
  }
}

// Nobody is marked down for airing the latest value that they've been given, in its own words.
pub proof fn latest_value_is_current(
  script: Script,
  rulings: List<Ruling>,
  run: [List<Answer>],
  number: Size,
  field: Size,
  given_at: Size,
  given: Given,
) {
  require is_field(script, run, number, field) and given_at < number
  require states(script.bulletins[given_at], script.facts[field], given)
  require every at in given_at + 1..number { is_silent(script.bulletins[at], script.facts[field]) }
  require wording.gist(run[number - 1][field]) == wording.gist(given.value)
  claim if Marker(script, rulings) returns marker and marker.mark_all(run) returns marks {
    marks[number - 1][field].verdict is :current
  }

  // That bulletin has the latest word in the fact's history.
  if Marker(script, rulings) returns marker {
    prove is_latest_update(marker.dossiers[field].history[..number], given_at)
  }
}

// Nobody gets away with airing a replaced value in its bulletin's words, whatever those may fit.
// `stands` picks out the bulletins that give the latest value. It may be any set of them, so long
// as it never separates two that have the same text, or that the editor has called the same.
pub proof fn replaced_value_is_outdated(
  script: Script,
  rulings: List<Ruling>,
  run: [List<Answer>],
  number: Size,
  field: Size,
  given_at: Size,
  given: Given,
  latest_at: Size,
  stands: List<Bool>,
) {
  require is_field(script, run, number, field) and questions.are_answered(script)
  require given_at < latest_at < number and stands.size == number and stands[latest_at]
  require not is_silent(script.bulletins[latest_at], script.facts[field])
  require every at in latest_at + 1..number { is_silent(script.bulletins[at], script.facts[field]) }
  require parts_no_value(stands, script.facts[field], script.bulletins)

  require states(script.bulletins[given_at], script.facts[field], given)
  require wording.gist(run[number - 1][field]) == wording.gist(given.value)
  require every at in 0..number {
    if stands[at] {
      not has_words(script.bulletins[at], script.facts[field], wording.gist(given.value))
    }
  }

  claim if Marker(script, rulings) returns marker and marker.mark_all(run) returns marks {
    marks[number - 1][field].verdict is :outdated
  }

  if Marker(script, rulings) returns marker {
    updates = marker.dossiers[field].history
    prove identical(updates, history.of(script.facts[field], script.bulletins))
    prove is_latest_update(updates[..number], latest_at)
    prove every at in 0..number {
      if updates[at] is :reported(report) {
        report.meaning <= at and stands[at] == stands[report.meaning]
      }
    } by {
      stays_with_its_value(stands, script.facts[field], script.bulletins, updates, at)
    }

    gist = wording.gist(given.value)
    prove updates[given_at] is :reported(report) and report.pattern.gist == gist
    prove every at in 0..number {
      if stands[at] and updates[at] is :reported(report) {
        report.pattern.gist != gist and every it in report.alternatives { it.gist != gist }
      }
    }

    prove every says_nothing: Bool {
      if verdict(updates[..number], gist, says_nothing) returns found { found is :outdated }
    }
  }
}

// A report is on the same side of `stands` as the first report of its value.
proof fn stays_with_its_value(
  stands: [Bool],
  fact: Fact,
  bulletins: [Bulletin],
  updates: [Update],
  at: Size,
) {
  require at < stands.size <= updates.size and updates.size == bulletins.size
  require parts_no_value(stands, fact, bulletins)
  require every i in 0..updates.size {
    history.is_stated(updates[i], fact, bulletins[i])
      and history.is_accounted_for(updates[i], fact, bulletins[i], updates[..i])
      and not history.is_in_doubt(updates[i])
  }

  claim if updates[at] is :reported(report) {
    report.meaning <= at and stands[at] == stands[report.meaning]
  }

  prove every i in 0..at {
    if updates[i] is :reported(report) {
      report.meaning <= i and stands[i] == stands[report.meaning]
    }
  } by {
    stays_with_its_value(stands, fact, bulletins, updates, i)
  }
}

spec fn parts_no_value(stands: [Bool], fact: Fact, bulletins: [Bulletin]) -> Bool {
  stands.size <= bulletins.size and every later in 0..stands.size {
    every earlier in 0..later {
      every a in bulletins[earlier].content.statements {
        every b in bulletins[later].content.statements {
          if a.fact_id == fact.id
              and b.fact_id == fact.id
              and a.given is some(first)
              and b.given is some(second)
              and (wording.caseless(first.value) == wording.caseless(second.value)
                or history.is_said_same(fact, first.value, second.value, bulletins[later])) {
            stands[earlier] == stands[later]
          }
        }
      }
    }
  }
}

// The bulletin gives these words for the fact, or lists them.
spec fn has_words(bulletin: Bulletin, fact: Fact, gist: Str) -> Bool {
  any it in bulletin.content.statements {
    it.fact_id == fact.id
      and it.given is some(given)
      and (wording.gist(given.value) == gist
        or any text in given.alternatives.split(';').list() { wording.gist(text) == gist })
  }
}

// Nobody gets away with airing a value once they've been told that the fact is withdrawn.
pub proof fn withdrawn_value_is_outdated(
  script: Script,
  rulings: List<Ruling>,
  run: [List<Answer>],
  number: Size,
  field: Size,
  given_at: Size,
  given: Given,
  withdrawn_at: Size,
) {
  require is_field(script, run, number, field) and given_at < withdrawn_at < number
  require states(script.bulletins[given_at], script.facts[field], given)
  require states(script.bulletins[withdrawn_at], script.facts[field], none)
  require every at in withdrawn_at + 1..number {
    is_silent(script.bulletins[at], script.facts[field])
  }

  require wording.gist(run[number - 1][field]) == wording.gist(given.value)
  claim if Marker(script, rulings) returns marker and marker.mark_all(run) returns marks {
    marks[number - 1][field].verdict is :outdated
  }

  // The withdrawal is the latest word in the fact's history.
  if Marker(script, rulings) returns marker {
    prove is_latest_update(marker.dossiers[field].history[..number], withdrawn_at)
  }
}

// Nobody is told that they've missed a fact, or kept an old one, before any bulletin mentions it.
pub proof fn unmentioned_fact_is_not_missed(
  script: Script,
  rulings: List<Ruling>,
  run: [List<Answer>],
  number: Size,
  field: Size,
) {
  require is_field(script, run, number, field)
  require every at in 0..number { is_silent(script.bulletins[at], script.facts[field]) }
  claim if Marker(script, rulings) returns marker and marker.mark_all(run) returns marks {
    marks[number - 1][field].verdict is :current | :never_reported
      and marks[number - 1][field].standing is none
  }
}

// Nobody is told that they've missed a fact while the latest word is that it's unknown.
pub proof fn unknown_value_is_not_missed(
  script: Script,
  rulings: List<Ruling>,
  run: [List<Answer>],
  number: Size,
  field: Size,
  given_at: Size,
  given: Given,
) {
  require is_field(script, run, number, field) and given_at < number
  require states(script.bulletins[given_at], script.facts[field], given)
  require every at in given_at + 1..number { is_silent(script.bulletins[at], script.facts[field]) }
  require matching.is_unknown(given.value, history.filler_of(script.facts[field]))
  claim if Marker(script, rulings) returns marker and marker.mark_all(run) returns marks {
    marks[number - 1][field].verdict is not :missing
  }

  if Marker(script, rulings) returns marker {
    prove is_latest_update(marker.dossiers[field].history[..number], given_at)
  }
}

// A field has just the mark that it would have with no rulings, unless one is on its own wording,
// names no words that are yet to be given, and isn't up against a bulletin's own words.
pub proof fn ruling_changes_nothing_else(
  script: Script,
  rulings: List<Ruling>,
  run: [List<Answer>],
  number: Size,
  field: Size,
) {
  require is_field(script, run, number, field)
  require every it in rulings {
    not is_on(it, script.facts[field], run[number - 1][field])
      or (it.sense is :means(value) and every at in 0..number {
        not gives_words(script.bulletins[at], script.facts[field], wording.gist(value))
      })
  }

  claim if Marker(script, rulings) returns marker and marker.mark_all(run) returns marks {
    if Marker(script) returns plain and plain.mark_all(run) returns others {
      marks[number - 1][field] == others[number - 1][field]
    }
  }

  if Marker(script, rulings) returns marker and Marker(script) returns plain {
    updates = marker.dossiers[field].history
    prove identical(plain.dossiers[field], Dossier { ..marker.dossiers[field], senses: [] })
    prove if sense_in(
      updates[..number],
      marker.dossiers[field].senses,
      run[number - 1][field],
    ) returns found {
      found is none
    }
  }
}

// No ruling changes the mark of words that a bulletin has given or listed.
pub proof fn bulletins_words_outrank_rulings(
  script: Script,
  rulings: List<Ruling>,
  run: [List<Answer>],
  number: Size,
  field: Size,
  given_at: Size,
  given: Given,
) {
  require is_field(script, run, number, field) and given_at < number
  require states(script.bulletins[given_at], script.facts[field], given)
  require has_words(
    script.bulletins[given_at],
    script.facts[field],
    wording.gist(run[number - 1][field]),
  )
  require not wording.gist(run[number - 1][field]).is_empty()
  claim if Marker(script, rulings) returns marker and marker.mark_all(run) returns marks {
    if Marker(script) returns plain and plain.mark_all(run) returns others {
      marks[number - 1][field] == others[number - 1][field]
    }
  }

  if Marker(script, rulings) returns marker and Marker(script) returns plain {
    updates = marker.dossiers[field].history
    prove identical(plain.dossiers[field], Dossier { ..marker.dossiers[field], senses: [] })
    prove history.has_words(updates[..number], wording.gist(run[number - 1][field]))
    prove if sense_in(
      updates[..number],
      marker.dossiers[field].senses,
      run[number - 1][field],
    ) returns found {
      found is none
    }
  }
}

// Otherwise a ruled wording gets the verdict that the ruling's words would, or a blank, or is never
// reported. `instead` is a run that has those words or that blank in this field.
pub proof fn ruled_wording_is_marked_as_ruled(
  script: Script,
  rulings: List<Ruling>,
  run: [List<Answer>],
  instead: [List<Answer>],
  number: Size,
  field: Size,
  sense: Sense,
) {
  require is_field(script, run, number, field) and is_field(script, instead, number, field)
  require any it in rulings { is_on(it, script.facts[field], run[number - 1][field]) }
  require every it in rulings {
    if is_on(it, script.facts[field], run[number - 1][field]) { it.sense == sense }
  }

  require every at in 0..number {
    not has_words(script.bulletins[at], script.facts[field], wording.gist(run[number - 1][field]))
  }

  require if sense is :blank { instead[number - 1][field] == "" }
  require if sense is :means(value) {
    instead[number - 1][field] == value and any at in 0..number {
      any it in script.bulletins[at].content.statements {
        it.given is some(given)
          and wording.gist(given.value) == wording.gist(value)
          and states(script.bulletins[at], script.facts[field], given)
      }
    }
  }

  claim if Marker(script, rulings) returns marker and marker.mark_all(run) returns marks {
    if Marker(script) returns plain and plain.mark_all(instead) returns others {
      (found, wanted) = (marks[number - 1][field], others[number - 1][field])
      found.answer == run[number - 1][field]
        and if sense is :never_reported {
          found.verdict is :never_reported
        } else {
          found.verdict == wanted.verdict
            and if found.verdict is :outdated { found.replaced_by == wanted.replaced_by }
        }
    }
  }

  if Marker(script, rulings) returns marker and Marker(script) returns plain {
    (updates, answer) = (marker.dossiers[field].history[..number], run[number - 1][field])
    prove identical(plain.dossiers[field], Dossier { ..marker.dossiers[field], senses: [] })
    prove not history.has_words(updates, wording.gist(answer))
    prove if sense is :means(value) {
      history.first_given_at(updates, wording.gist(value)) is not none
    }

    prove if sense_in(updates, marker.dossiers[field].senses, answer) returns found {
      if sense is :means(value) {
        found is some(:means(given)) and wording.gist(given) == wording.gist(value)
      } else {
        found == sense
      }
    }
  }
}

spec fn is_on(ruling: Ruling, fact: Fact, answer: Str) -> Bool {
  ruling.fact_id == fact.id and wording.gist(ruling.text) == wording.gist(answer)
}

spec fn gives_words(bulletin: Bulletin, fact: Fact, gist: Str) -> Bool {
  any it in bulletin.content.statements {
    it.fact_id == fact.id and it.given is some(given) and wording.gist(given.value) == gist
  }
}

spec fn is_field(script: Script, run: [List<Answer>], number: Int, field: Int) -> Bool {
  1 <= number <= run.size <= script.bulletins.size
    and field < script.facts.size
    and run[number - 1].size == script.facts.size
}

spec fn is_silent(bulletin: Bulletin, fact: Fact) -> Bool {
  every it in bulletin.content.statements { it.fact_id != fact.id }
}

spec fn states(bulletin: Bulletin, fact: Fact, given: Given?) -> Bool {
  not is_silent(bulletin, fact) and every it in bulletin.content.statements {
    if it.fact_id == fact.id { it.given == given }
  }
}
