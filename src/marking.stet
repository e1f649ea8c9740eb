// Classes each field of a summary as current, outdated, missing or never reported. Other modules
// start at `Marker`. Which value an answer means is decided in meanings.stet.
part early
part fair_marks
part ruled_marks

import ../share/verdict { Verdict }
import ./history
import ./history { Report, Update, is_latest_update }
import ./matching
import ./meanings { can_mean, is_wording_of, last_meaning }
import ./patterns { Pattern }
import ./questions
import ./ruling { Ruling, Sense }
import ./run { Answer }
import ./script { Bulletin, Fact, Given, Script }
import ./wording
import ./wording { Gist }

// `updates` is the fact's history in the bulletins so far, and `answer` is a gist.
fn verdict(updates: [Update], answer: Str, says_nothing: Bool) -> Verdict {
  spec was_given = any update in updates {
    update is :reported(report) and is_wording_of(updates, report, answer)
  }

  spec is_known = any at in 0..updates.size {
    is_latest_update(updates, at) and updates[at] is :reported(report) and not report.is_unknown
  }

  spec is_latest = any at in 0..updates.size {
    is_latest_update(updates, at)
      and updates[at] is :reported(report)
      and can_mean(updates, answer, report.meaning)
  }

  claim (result is :current) == (is_latest or (says_nothing and not was_given and not is_known))
  claim (result is :outdated) == (was_given and not is_latest)
  claim (result is :missing) == (says_nothing and not was_given and is_known)
  claim (result is :never_reported) == (not says_nothing and not was_given)

  // Nobody is marked down for repeating the latest word, or passed for airing a withdrawn fact.
  claim every at in 0..updates.size {
    if is_latest_update(updates, at)
        and updates[at] is :reported(report)
        and report.pattern.gist == answer {
      result is :current
    }
  }

  claim every at in 0..updates.size {
    if is_latest_update(updates, at) and updates[at] is :withdrawn and was_given {
      result is :outdated
    }
  }

  // Whatever else a replaced value's own words may fit, they're outdated, unless the editor gave or
  // listed those very words for the value that stands.
  spec is_own_words = any update in updates {
    update is :reported(report) and report.pattern.gist == answer
  }

  spec is_written_for_latest = any at in 0..updates.size {
    is_latest_update(updates, at) and updates[at] is :reported(latest) and any update in updates {
      update is :reported(report)
        and report.meaning == latest.meaning
        and (report.pattern.gist == answer or any it in report.alternatives { it.gist == answer })
    }
  }

  claim if is_own_words {
    result == if is_written_for_latest { :current } else { :outdated }
  }

  standing = history.standing(updates)
  if standing is some(report) and can_mean(updates, answer, report.meaning) { return :current }
  if last_meaning(updates, answer) is not none { return :outdated }
  if not says_nothing { return :never_reported }
  if standing is some(report) and not report.is_unknown { :missing } else { :current }
}

// The bulletin that corrected or withdrew a value.
pub data Replacement { number: Int, is_withdrawal: Bool }

fn replacement(updates: [Update], answer: Str) -> Replacement? {
  meaning = try last_meaning(updates, answer)
  last_given =
    try updates.find_last_where(update => update is :reported(report) and report.meaning == meaning)
  at = last_given + 1 + try updates[last_given + 1..].find_where(update => update is not :silent)
  Replacement { number: at + 1, is_withdrawal: updates[at] is :withdrawn }
}

// One field of one summary, with what explains its verdict. Bulletins are numbered from 1.
pub data Mark {
  answer: Text,
  verdict: Verdict,
  standing: Text?,
  latest_word_in: Int?,
  replaced_by: Replacement?,
  read_as: Sense? = none,  // if a ruling has changed the mark
}

fn mark(blanks: [Pattern], updates: [Update], answer: Str) -> Mark {
  claim result.answer == answer
  claim result.verdict
    == verdict(updates, wording.gist(answer), matching.says_nothing(blanks, wording.gist(answer)))
  claim every at in 0..updates.size {
    if is_latest_update(updates, at) {
      result.latest_word_in == at + 1
        and if updates[at] is :reported(report) {
          result.standing == report.value
        } else {
          result.standing is none
        }
    }
  }

  claim if updates.all(update => update is :silent) {
    result.standing is none and result.latest_word_in is none
  }

  gist = wording.gist(answer)
  Mark {
    answer,
    verdict: verdict(updates, gist, matching.says_nothing(blanks, gist)),
    standing: history.standing(updates)?.value,
    latest_word_in: history.latest_update_at(updates).map(at => at + 1),
    replaced_by: replacement(updates, gist),
  }
}

// All that marking needs to know about one fact. `blanks` are the ways to say nothing about it.
type Dossier { blanks: List<Pattern>, history: List<Update>, senses: Senses }

// A dossier on each of a script's facts, worked out once for any number of summaries.
pub type Marker { dossiers: List<Dossier> }

pub fn Marker.new(script: Script, rulings: [Ruling] = []) -> Marker {
  claim result.is_for(script, rulings)

  Marker {
    dossiers: script.facts.map(fact => Dossier {
      blanks: matching.blanks(history.filler_of(fact)),
      history: history.of(fact, script.bulletins),
      senses: senses_of(fact, rulings),
    }),
  }
}

pub fn Marker.history_of(self, field: Int) -> [Update] { @dossiers[field].history }

pub spec fn Marker.is_for(self, script: Script, rulings: [Ruling]) -> Bool {
  @dossiers.size == script.facts.size and every at in 0..script.facts.size {
    (fact, Dossier { blanks, history: updates, senses }) = (script.facts[at], @dossiers[at])
    identical(blanks, matching.blanks(history.filler_of(fact)))
      and identical(senses, senses_of(fact, rulings))
      and updates.size == script.bulletins.size
      and history.is_history(updates, fact, script.bulletins)
      and every i in 0..updates.size { history.is_stated(updates[i], fact, script.bulletins[i]) }
  }
}

// Each answer is marked against its own fact, in just the first `number` bulletins.
pub spec fn Marker.are_marks_of(self, marks: [Mark], number: Int, answers: [Answer]) -> Bool {
  marks.size == @dossiers.size and every at in 0..marks.size {
    Dossier { blanks, history: updates, senses } = @dossiers[at]
    0 <= number <= updates.size
      and at < answers.size
      and identical(marks[at], ruled_mark(blanks, updates[..number], senses, answers[at]))
  }
}

// Marks the summary of bulletin `number`, which has an answer for each fact.
pub fn Marker.marks(self, number: Size, answers: [Answer]) -> List<Mark> {
  claim @are_marks_of(result, number, answers)

  List.filled_by(@dossiers.size, at => {
    dossier = @dossiers[at]
    ruled_mark(dossier.blanks, dossier.history[..number], dossier.senses, answers[at])
  })
}

// Marks a run's summaries, which are in the order of their bulletins.
pub fn Marker.mark_all(self, summaries: [List<Answer>]) -> List<List<Mark>> {
  // Summary N is judged against exactly N bulletins.
  claim result.size == summaries.size
  claim every number in 1..=summaries.size {
    @are_marks_of(result[number - 1], number, summaries[number - 1])
  }

  List.filled_by(summaries.size, at => @marks(at + 1, summaries[at]))
}
