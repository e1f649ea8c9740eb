// What an editor has said that a trainee's wording meant.
import server/store
import ./run { Answer }
import ./script { Bulletin, Script, Statement, Value }
import ./wording

pub type Sense = means(Value) | blank | never_reported

// `text` is one way that the wording was written. The ruling holds for every answer to this fact
// that has the same gist.
pub data Ruling { fact_id: Text, text: Answer, sense: Sense, editor_id: Text, made_at: Moment }

pub fn Ruling.is_about(self, fact_id: Str, gist: Str) -> Bool {
  @fact_id == fact_id and wording.gist(@text) == gist
}

// A drill's rulings, oldest first, with no more than one for each wording.
pub data Rulings { all: List<Ruling> }

// Version 1 told ı and İ from i, so it may have several on what's now one wording. The last stands.
pub Rulings is store.Row {
  version = 2

  fn upgrade(take old: List<Ruling>) -> Rulings {
    var seen = Set<(Text, Text)>(), kept = List<Ruling>()
    for it in reverse old {
      if seen.add((it.fact_id, wording.gist(it.text))) { kept.push(it) }
    }

    Rulings { all: kept.reversed() }
  }
}

// Leaves out each ruling whose fact isn't in this script, or whose words none of its bulletins
// gives.
pub fn supported_by(written: Script, rulings: [Ruling]) -> List<Ruling> {
  claim identical(result, rulings.filter(it => is_supported(written, it)))

  if rulings.is_empty() { return [] }
  given = given_in(written)
  var kept = List<Ruling>()
  for at, ruling in rulings {
    invariant identical(kept, rulings[..at].filter(it => is_supported(written, it)))

    has_words = match ruling.sense {
      :means(value) => given.has((ruling.fact_id, wording.gist(value)))
      :blank | :never_reported => true
    }

    is_kept = has_words and written.facts.any(fact => fact.id == ruling.fact_id)
    prove is_kept == is_supported(written, ruling)
    if is_kept { kept.push(ruling) }
  }

  kept
}

pub spec fn is_supported(written: Script, ruling: Ruling) -> Bool {
  (any fact in written.facts { fact.id == ruling.fact_id })
    and if ruling.sense is :means(value) {
      gives(written.bulletins, ruling.fact_id, wording.gist(value))
    }
}

spec fn gives(bulletins: [Bulletin], fact_id: Str, gist: Str) -> Bool {
  any bulletin in bulletins { has(bulletin.content.statements, fact_id, gist) }
}

spec fn has(statements: [Statement], fact_id: Str, gist: Str) -> Bool {
  any it in statements {
    it.fact_id == fact_id and it.given is some(given) and wording.gist(given.value) == gist
  }
}

// The id of each fact that a bulletin gives a value, with that value's gist.
fn given_in(written: Script) -> Set<(Text, Text)> {
  claim every fact_id: Text, gist: Text {
    result.has((fact_id, gist)) == gives(written.bulletins, fact_id, gist)
  }

  var found = Set<(Text, Text)>()
  for at, bulletin in written.bulletins {
    invariant every fact_id: Text, gist: Text {
      found.has((fact_id, gist)) == gives(written.bulletins[..at], fact_id, gist)
    }

    for i, it in bulletin.content.statements {
      invariant every fact_id: Text, gist: Text {
        found.has((fact_id, gist))
          == (gives(written.bulletins[..at], fact_id, gist)
            or has(bulletin.content.statements[..i], fact_id, gist))
      }

      if it.given is some(given) { _ = found.add((it.fact_id, wording.gist(given.value))) }
    }
  }

  found
}
