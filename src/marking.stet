// Classes each field of a summary as current, outdated, missing or never reported.
part early
part fair_marks

import ./history
import ./history { Report, Word, is_latest_word }
import ./matching
import ./meanings { can_mean, is_wording_of, last_meaning }
import ./patterns { Pattern }
import ./questions
import ./ruling { Ruling, Sense }
import ./run { Answer }
import ./script { Bulletin, Fact, Given, Script, text_key }
import ./wording
import ./wording { Gist }

pub type Verdict = current | outdated | missing | never_reported

// `words` is the fact's history in the bulletins so far, and `answer` is a gist.
fn verdict(words: [Word], answer: Str, says_nothing: Bool) -> Verdict {
  spec was_given = any word in words {
    word is :reported(report) and is_wording_of(words, report, answer)
  }

  spec is_known = any at in 0..words.size {
    is_latest_word(words, at) and words[at] is :reported(report) and not report.is_unknown
  }

  spec is_latest = any at in 0..words.size {
    is_latest_word(words, at)
      and words[at] is :reported(report)
      and can_mean(words, answer, report.meaning)
  }

  claim (result is :current) == (is_latest or (says_nothing and not was_given and not is_known))
  claim (result is :outdated) == (was_given and not is_latest)
  claim (result is :missing) == (says_nothing and not was_given and is_known)
  claim (result is :never_reported) == (not says_nothing and not was_given)

  // Nobody is marked down for repeating the latest word, or passed for airing a withdrawn fact.
  claim every at in 0..words.size {
    if is_latest_word(words, at)
        and words[at] is :reported(report)
        and report.pattern.gist == answer {
      result is :current
    }
  }

  claim every at in 0..words.size {
    if is_latest_word(words, at) and words[at] is :withdrawn and was_given { result is :outdated }
  }

  // Whatever else a replaced value's own words may fit, they're outdated, unless the editor gave or
  // listed those very words for the value that stands.
  spec is_own_words = any word in words {
    word is :reported(report) and report.pattern.gist == answer
  }

  spec is_written_for_latest = any at in 0..words.size {
    is_latest_word(words, at) and words[at] is :reported(latest) and any word in words {
      word is :reported(report)
        and report.meaning == latest.meaning
        and (report.pattern.gist == answer or any it in report.alternatives { it.gist == answer })
    }
  }

  claim if is_own_words {
    result == if is_written_for_latest { :current } else { :outdated }
  }

  standing = history.standing(words)
  if standing is some(report) and can_mean(words, answer, report.meaning) { return :current }
  if last_meaning(words, answer) is not none { return :outdated }
  if not says_nothing { return :never_reported }
  if standing is some(report) and not report.is_unknown { :missing } else { :current }
}

// The bulletin that corrected or withdrew a value.
pub data Replacement { number: Int, is_withdrawal: Bool }

fn replacement(words: [Word], answer: Str) -> Replacement? {
  meaning = try last_meaning(words, answer)
  last_given =
    try words.find_last_where(word => word is :reported(report) and report.meaning == meaning)
  at = last_given + 1 + try words[last_given + 1..].find_where(word => word is not :silent)
  Replacement { number: at + 1, is_withdrawal: words[at] is :withdrawn }
}

// One field of one summary, with what explains its verdict. Bulletins are numbered from 1.
pub data Mark {
  answer: Text,
  verdict: Verdict,
  standing: Text?,
  latest_word_in: Int?,
  replaced_by: Replacement?,
  read_as: Sense? = none,  // if a ruling has changed the mark
}

fn mark(blanks: [Pattern], words: [Word], answer: Str) -> Mark {
  claim result.answer == answer
  claim result.verdict
    == verdict(words, wording.gist(answer), matching.says_nothing(blanks, wording.gist(answer)))
  claim every at in 0..words.size {
    if is_latest_word(words, at) {
      result.latest_word_in == at + 1
        and if words[at] is :reported(report) {
          result.standing == report.value
        } else {
          result.standing is none
        }
    }
  }

  claim if words.all(word => word is :silent) {
    result.standing is none and result.latest_word_in is none
  }

  gist = wording.gist(answer)
  Mark {
    answer,
    verdict: verdict(words, gist, matching.says_nothing(blanks, gist)),
    standing: history.standing(words)?.value,
    latest_word_in: history.latest_word_at(words).map(at => at + 1),
    replaced_by: replacement(words, gist),
  }
}

// The gist of each of a fact's ruled wordings, and what it's ruled to mean.
type Senses = List<(Gist, Sense)>

fn senses_of(fact: Fact, rulings: [Ruling]) -> Senses {
  claim every (gist, sense) in result {
    any it in rulings {
      it.fact_id == fact.id and wording.gist(it.text) == gist and it.sense == sense
    }
  }

  claim every it in rulings {
    if it.fact_id == fact.id {
      any (gist, _) in result { gist == wording.gist(it.text) }
    }
  }

  rulings.filter(it => it.fact_id == fact.id).map(it => (wording.gist(it.text), copy it.sense))
}

fn ruled_sense(senses: Senses, gist: Str) -> Sense? { senses.first_where(it => it.0 == gist)?.1 }

// What a ruling makes of an answer in the summary of these bulletins, if it has any say there.
fn sense_in(words: [Word], senses: Senses, answer: Str) -> Sense? {
  if senses.is_empty() { return none }
  gist = wording.gist(answer)
  sense = try ruled_sense(senses, gist)
  if history.has_words(words, gist) { return none }
  :means(value) = sense else return sense

  // The ruling may spell the value as only a later bulletin does, so this takes an opened one's.
  :reported(report) = words[try history.first_given_at(words, wording.gist(value))] else never
  :means(report.value)
}

fn ruled_mark(blanks: [Pattern], words: [Word], senses: Senses, answer: Str) -> Mark {
  // A trainee is shown their own words, and told of a ruling just if it has changed their mark.
  claim result.answer == answer
  claim if mark(blanks, words, answer) returns plain {
    if result.read_as is none {
      identical(result, plain)
    } else {
      result.verdict != plain.verdict or result.replaced_by != plain.replaced_by
    }
  }

  // The value that they're told of is one that a bulletin has given them.
  claim if result.read_as is some(:means(value)) {
    any word in words { word is :reported(report) and report.value == value }
  }

  unruled = mark(blanks, words, answer)
  sense = sense_in(words, senses, answer) else return unruled
  ruled = match sense {
    :means(value) => mark(blanks, words, value)
    :blank => mark(blanks, words, "")
    :never_reported => Mark { ..unruled, verdict: :never_reported, replaced_by: none }
  }

  // An outdated answer's mark also says which old value it was.
  is_changed = ruled.verdict != unruled.verdict
    or (ruled.verdict is :outdated and ruled.replaced_by != unruled.replaced_by)
  if is_changed { Mark { ..ruled, answer, read_as: sense } } else { unruled }
}

// Each fact's ways to say nothing, its history and its rulings, worked out once for any number of
// summaries.
pub type Marker { histories: List<(List<Pattern>, List<Word>)>, senses: List<Senses> }

pub fn Marker.new(script: Script, rulings: [Ruling] = []) -> Marker {
  claim result.is_for(script, rulings)

  Marker {
    histories: script.facts.map(
      fact => (matching.blanks(history.filler_of(fact)), history.of(fact, script.bulletins))
    ),
    senses: script.facts.map(fact => senses_of(fact, rulings)),
  }
}

pub fn Marker.history_of(self, field: Int) -> [Word] { @histories[field].1 }

pub spec fn Marker.is_for(self, script: Script, rulings: [Ruling]) -> Bool {
  @histories.size == @senses.size == script.facts.size and every at in 0..script.facts.size {
    (fact, (blanks, words)) = (script.facts[at], @histories[at])
    identical(blanks, matching.blanks(history.filler_of(fact)))
      and identical(@senses[at], senses_of(fact, rulings))
      and words.size == script.bulletins.size
      and history.is_history(words, fact, script.bulletins)
      and every i in 0..words.size { history.is_stated(words[i], fact, script.bulletins[i]) }
  }
}

// Each answer is marked against its own fact, in just the first `number` bulletins.
pub spec fn Marker.are_marks_of(self, marks: [Mark], number: Int, answers: [Answer]) -> Bool {
  marks.size == @histories.size and every at in 0..marks.size {
    (blanks, words) = @histories[at]
    0 <= number <= words.size
      and at < answers.size
      and at < @senses.size
      and identical(marks[at], ruled_mark(blanks, words[..number], @senses[at], answers[at]))
  }
}

// Marks the summary of bulletin `number`, which has an answer for each fact.
fn Marker.marks(self, number: Size, answers: [Answer]) -> List<Mark> {
  claim @are_marks_of(result, number, answers)

  List.filled_by(@histories.size, at => {
    (blanks, words) = @histories[at]
    ruled_mark(blanks, words[..number], @senses[at], answers[at])
  })
}

// Marks a run's summaries, which are in the order of their bulletins.
pub fn Marker.mark_all(self, summaries: [List<Answer>]) -> List<List<Mark>> {
  // Summary N is judged against exactly N bulletins.
  claim result.size == summaries.size
  claim every number in 1..=summaries.size {
    @are_marks_of(result[number - 1], number, summaries[number - 1])
  }

  List.filled_by(summaries.size, at => @marks(at + 1, summaries[at]))
}

// For each of a run's marks, the bulletin that it was aired ahead of, if it's early. Unlike the
// marks, this tells of later bulletins, as far as the marker's script goes.
pub fn Marker.find_early(self, marks: [List<Mark>]) -> List<List<Int?>> {
  List.filled_by(marks.size, at => List.filled_by(@histories.size, field => {
    if marks[at][field].verdict is not :never_reported { return none }
    first_current_after(at + 1, @histories[field].1, @senses[field], marks[at][field].answer)
  }))
}

// The first later summary in which an answer that's never reported in this one would be current.
// Marking it again for each would take many times as long. But more bulletins never make it a
// wording of an earlier report, so each bulletin's own report is the only one to try.
fn first_current_after(number: Size, words: [Word], senses: Senses, answer: Str) -> Int? {
  claim if result is some(named) {
    number < named <= words.size and is_said_at(words, senses, answer, named - 1)
  }

  claim every at in number..(result else words.size + 1) - 1 {
    is_passed_over(words, senses, answer, at)
  }

  gist = wording.gist(answer)
  sense = ruled_sense(senses, gist)
  ruled_gist: Gist? = if sense is some(:means(value)) { wording.gist(value) } else { none }
  for at in number..words.size {
    :reported(report) = words[at] else continue
    is_current = if sense is some(:never_reported) {
      history.has_words(words[at..at + 1], gist)
    } else {
      ruled_gist == report.pattern.gist or is_wording_of(words[..at + 1], report, gist)
    }

    if is_current { return at + 1 }
  }

  none
}
