// What the editor is asked about a draft, where the words can't settle whether a value is new.
import ./history
import ./history { Update, is_in_doubt }
import ./script { Fact, Sameness, Script, Value }

// A value, and the number of the bulletin that gives it.
pub data Mention { number: Int, value: Value }

// `sameness` is none until the editor has chosen.
pub data Question { fact: Fact, earlier: Mention, later: Mention, sameness: Sameness? }

// `updates` is the fact's history. Each pair of texts is asked about once, where it first comes up.
pub fn about(fact: Fact, updates: [Update]) -> List<Question> {
  claim if any update in updates { is_in_doubt(update) } { has_open(result) }

  var found = List<Question>(), asked = Set<(Text, Text, Sameness?)>()
  for at, update in updates {
    :reported(report) = update else continue
    for i, doubt in report.doubts {
      invariant if (any it in asked { it.2 is none })
          or (any it in updates[..at] { is_in_doubt(it) })
          or any it in report.doubts[..i] { it.sameness is none } {
        has_open(found)
      }

      :reported(other) = updates[doubt.earlier_at] else panic("a doubt is about a report")
      (first, second) = (other.caseless_value, report.caseless_value)
      if not asked.add((min(first, second), max(first, second), doubt.sameness)) { continue }
      found.push(Question {
        fact,
        earlier: Mention { number: doubt.earlier_at + 1, value: other.value },
        later: Mention { number: at + 1, value: report.value },
        sameness: doubt.sameness,
      })
    }
  }

  found
}

spec fn has_open(asked: [Question]) -> Bool {
  any it in asked { it.sameness is none }
}

// The editor has answered every question about this script.
pub spec fn are_answered(written: Script) -> Bool {
  every fact in written.facts { are_answered_about(fact, written) }
}

pub spec fn are_answered_about(fact: Fact, written: Script) -> Bool {
  if history.of(fact, written.bulletins) returns updates {
    every update in updates { not is_in_doubt(update) }
  }
}
