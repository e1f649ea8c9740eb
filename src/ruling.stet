// What an editor has said that a trainee's wording meant.
import ./run { Answer }
import ./script { Script, Value }
import ./wording

pub type Sense = means(Value) | blank | never_reported

// `text` is one way that the wording was written. The ruling holds for every answer to this fact
// that has the same gist.
pub data Ruling { fact_id: Text, text: Answer, sense: Sense, editor_id: Text, made_at: Moment }

pub fn Ruling.is_about(self, fact_id: Str, gist: Str) -> Bool {
  @fact_id == fact_id and wording.gist(@text) == gist
}

// Leaves out each ruling whose fact isn't in this script, or whose words none of its bulletins
// gives.
pub fn supported_by(written: Script, rulings: [Ruling]) -> List<Ruling> {
  if rulings.is_empty() { return [] }
  given = written.bulletins.flat_map(bulletin => bulletin.content.statements.filter_map(it => {
    (copy it.fact_id, wording.gist(try it.given?.value))
  }))

  rulings.filter(it => {
    if it.sense is :means(value) and not given.has((it.fact_id, wording.gist(value))) {
      return false
    }

    written.facts.any(fact => fact.id == it.fact_id)
  })
}
