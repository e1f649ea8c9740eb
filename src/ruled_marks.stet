// How an editor's ruling changes a mark.
part of marking

// The gist of each of a fact's ruled wordings, and what it's ruled to mean.
type Senses = List<(Gist, Sense)>

fn senses_of(fact: Fact, rulings: [Ruling]) -> Senses {
  claim every (gist, sense) in result {
    any it in rulings {
      it.fact_id == fact.id and wording.gist(it.text) == gist and it.sense == sense
    }
  }

  claim every it in rulings {
    if it.fact_id == fact.id {
      any (gist, _) in result { gist == wording.gist(it.text) }
    }
  }

  rulings.filter(it => it.fact_id == fact.id).map(it => (wording.gist(it.text), copy it.sense))
}

fn ruled_sense(senses: Senses, gist: Str) -> Sense? { senses.first_where(it => it.0 == gist)?.1 }

// What a ruling makes of an answer in the summary of these bulletins, if it has any say there.
fn sense_in(updates: [Update], senses: Senses, answer: Str) -> Sense? {
  if senses.is_empty() { return none }
  gist = wording.gist(answer)
  sense = try ruled_sense(senses, gist)
  if history.has_words(updates, gist) { return none }
  :means(value) = sense else return sense

  // The ruling may spell the value as only a later bulletin does, so this takes an opened one's.
  :reported(report) = updates[try history.first_given_at(updates, wording.gist(value))] else never
  :means(report.value)
}

fn ruled_mark(blanks: [Pattern], updates: [Update], senses: Senses, answer: Str) -> Mark {
  // A trainee is shown their own words, and told of a ruling just if it has changed their mark.
  claim result.answer == answer
  claim if mark(blanks, updates, answer) returns plain {
    if result.read_as is none {
      identical(result, plain)
    } else {
      result.verdict != plain.verdict or result.replaced_by != plain.replaced_by
    }
  }

  // The value that they're told of is one that a bulletin has given them.
  claim if result.read_as is some(:means(value)) {
    any update in updates { update is :reported(report) and report.value == value }
  }

  unruled = mark(blanks, updates, answer)
  sense = sense_in(updates, senses, answer) else return unruled
  ruled = match sense {
    :means(value) => mark(blanks, updates, value)
    :blank => mark(blanks, updates, "")
    :never_reported => Mark { ..unruled, verdict: :never_reported, replaced_by: none }
  }

  // An outdated answer's mark also says which old value it was.
  is_changed = ruled.verdict != unruled.verdict
    or (ruled.verdict is :outdated and ruled.replaced_by != unruled.replaced_by)
  if is_changed { Mark { ..ruled, answer, read_as: sense } } else { unruled }
}
