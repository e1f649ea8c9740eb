// A drill's script: the facts that each summary asks for, and the bulletins that report them.
import time
import server/store
import ./wording

pub const max_facts = 8  // A summary is meant to be short.
pub const max_bulletins = 30

pub type FactName = Text
  where not it.is_blank() and it.char_count() <= 40, "Name the fact in up to 40 characters."

pub type Unit = Text where it.char_count() <= 15, "Keep the unit to 15 characters."

pub data Label { name: FactName, unit: Unit = "" }

pub data Fact { key id: Text, label: Label }

pub type Value = Text
  where not it.is_blank() and it.char_count() <= 80, "Enter a value of up to 80 characters."

// Other wordings of a value, with semicolons between them.
pub type Alternatives = Text where it.char_count() <= 200, "Keep these to 200 characters."

pub data Given { value: Value, alternatives: Alternatives = "" }

// What a bulletin says about one fact. If it gives no value, it withdraws the fact. Whether a value
// sets the fact or corrects it follows from the bulletins before.
pub data Statement { key fact_id: Text, given: Given? }

pub type Source = Text
  where not it.is_blank() and it.char_count() <= 60, "Name the source in up to 60 characters."

pub type Body = Text
  where not it.is_blank() and it.char_count() <= 1_500,
    "Write the bulletin in up to 1,500 characters."

// The part of a bulletin that trainees read.
pub data Wire { source: Source, time: time.TimeOfDay?, body: Body }

pub data Content { wire: Wire, statements: List<Statement> }

pub type Sameness = same | different

// What the editor has said about two texts that matching takes for one value.
pub data Choice { fact_id: Text, earlier: Value, later: Value, sameness: Sameness }

// `choices` are between this bulletin's values and earlier ones, so they give no later one away.
pub data Bulletin { key id: Text, content: Content, choices: List<Choice> = [] }

pub data Script { facts: List<Fact> = [], bulletins: List<Bulletin> = [] }

// Version 1 told ı and İ from i, so a choice didn't reach its texts in those other cases.
pub Script is store.Row {
  version = 2

  fn upgrade(take old: ScriptV1) -> Script {
    var written = Script { facts: old.facts, bulletins: old.bulletins }
    written.set_choices(written.choices())
    written
  }
}

data ScriptV1 { facts: List<Fact> = [], bulletins: List<Bulletin> = [] }

pub ScriptV1 is store.Row

pub fn Script.choices(self) -> List<Choice> { @bulletins.flat_map(it => copy it.choices) }

// A choice is about two texts, wherever they are, and whatever their case and surrounding spaces.
// So each bulletin gets those that it now needs, and the rest are forgotten. If several are about
// one pair, the last prevails.
pub fn Script.set_choices(edit self, choices: [Choice]) {
  var by_pair = Map<(Text, Text, Text), Sameness>()
  for Choice { fact_id, earlier, later, sameness } in choices {
    by_pair[(fact_id, wording.caseless(earlier), wording.caseless(later))] = sameness
    by_pair[(fact_id, wording.caseless(later), wording.caseless(earlier))] = sameness
  }

  var keys_by_fact = Map<Text, Map<Value, Text>>()
  for edit bulletin in @bulletins {
    bulletin.choices.clear()
    for Statement { fact_id, given } in bulletin.content.statements {
      later = given?.value else continue
      later_key = wording.caseless(later)
      edit keys = keys_by_fact.get_or_insert(fact_id, Map())
      for earlier, earlier_key in keys {
        sameness = by_pair.get((fact_id, earlier_key, later_key)) else continue
        bulletin.choices.push(Choice { fact_id, earlier, later, sameness })
      }

      keys[later] = later_key
    }
  }
}

// A script that stops at the last bulletin that someone has opened. `bulletin_count` is how many
// the whole one has.
pub data Released { script: Script, bulletin_count: Size }

pub fn Script.through(self, opened: Size) -> Released {
  claim result.script.bulletins == @bulletins[..opened]

  Released {
    script: Script { facts: @facts, bulletins: @bulletins[..opened] },
    bulletin_count: @bulletins.size,
  }
}

pub spec fn Script.starts_with(self, start: Script) -> Bool {
  identical(@facts, start.facts)
    and start.bulletins.size <= @bulletins.size
    and every at, bulletin in start.bulletins { identical(bulletin, @bulletins[at]) }
}
