// What the editor is asked about a draft, where the words can't settle whether a value is new.
import ./history { Word }
import ./script { Fact, Sameness, Value, text_key }

// A value, and the number of the bulletin that gives it.
pub data Mention { number: Int, value: Value }

// `sameness` is none until the editor has chosen.
pub data Question { fact: Fact, earlier: Mention, later: Mention, sameness: Sameness? }

// `words` is the fact's history. Each pair of texts is asked about once, where it first comes up.
pub fn about(fact: Fact, words: [Word]) -> List<Question> {
  var found = List<Question>(), asked = Set<(Text, Text)>()
  for at, word in words {
    :reported(report) = word else continue
    for doubt in report.doubts {
      :reported(other) = words[doubt.earlier_at] else panic("a doubt is about a report")
      (first, second) = (text_key(other.value), text_key(report.value))
      if asked.has((second, first)) or not asked.add((first, second)) { continue }
      found.push(Question {
        fact,
        earlier: Mention { number: doubt.earlier_at + 1, value: other.value },
        later: Mention { number: at + 1, value: report.value },
        sameness: doubt.sameness,
      })
    }
  }

  found
}
