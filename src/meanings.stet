// Decides which of a fact's values an answer means. Every answer here is a gist.
//
// matching.stet fits an answer to one value at a time, and lets it add words of the fact's name.
// That's too generous where two values differ by just such words. So a fit only counts if the rest
// of the history shows no mistake in it, and each `would_` function looks for one kind.
import ./history { Report, Update }
import ./matching
import ./patterns { Pattern }

// This looks at every bulletin, so that one which repeats a value needn't list its wordings again.
pub fn can_mean(updates: [Update], answer: Str, meaning: Size) -> Bool {
  claim result == any update in updates {
    update is :reported(report)
      and report.meaning == meaning
      and is_wording_of(updates, report, answer)
  }

  updates.any(update => {
    update is :reported(report)
      and report.meaning == meaning
      and is_wording_of(updates, report, answer)
  })
}

// The latest of the values that the answer is a wording of.
pub fn last_meaning(updates: [Update], answer: Str) -> Size? {
  claim if result is none {
    every update in updates {
      if update is :reported(report) { is_wording_of(updates, report, answer) returns _ }
    }
  }

  at = try updates.find_last_where(update => meaning_in(updates, update, answer) is not none)
  meaning_in(updates, updates[at], answer)
}

// What the answer means, if it's one of this bulletin's wordings.
fn meaning_in(updates: [Update], update: Update, answer: Str) -> Size? {
  :reported(report) = update else return none
  if is_wording_of(updates, report, answer) { report.meaning } else { none }
}

// The editor's own words come first, whether they're this report's or another value's. Any other
// answer has to pass for the report's value, or for one of the alternatives that it lists.
pub fn is_wording_of(updates: [Update], report: Report, answer: Str) -> Bool {
  if report.has_words(answer) { return true }
  if updates.any(
    update => other_value(update, report) is some(other) and other.pattern.gist == answer
  ) {
    return false
  }

  passes_for_value(updates, report, answer) or passes_for_alternative(updates, report, answer)
}

fn passes_for_value(updates: [Update], report: Report, answer: Str) -> Bool {
  matching.fits(report.pattern, answer, :either_way)
    and not would_split_other_value(updates, report, report.pattern, answer)
    and not would_lean_on_vague_repeat(updates, report, answer)
    and not updates.any(update => {
      other = other_value(update, report) else return false
      would_hide_behind_value(other.pattern, report.pattern, answer)
    })
}

fn passes_for_alternative(updates: [Update], report: Report, answer: Str) -> Bool {
  report.alternatives.any(it => {
    matching.fits(it, answer, :either_way)
      and not would_split_other_value(updates, report, it, answer)
  })
    and not updates.any(update => {
      other = other_value(update, report) else return false
      would_hide_behind_alternative(other.pattern, report.alternatives, answer)
    })
}

// This bulletin's report, if it's of another value than `report` is.
fn other_value(update: Update, report: Report) -> read Report? {
  from update

  :reported(other) = update else return none
  if other.meaning != report.meaning { other } else { none }
}

// ## Taking a whole value for a part of it

// `fitted` is the report's value, or one of its alternatives. After the whole name as a label, it
// means just itself.
fn would_split_other_value(
  updates: [Update],
  report: Report,
  fitted: Pattern,
  answer: Str,
) -> Bool {
  not fitted.is_labeled_in(answer) and updates.any(update => {
    other = other_value(update, report) else return false
    would_split(other.pattern, fitted, answer)
      or other.alternatives.any(it => would_split(it, fitted, answer))
  })
}

// Whether taking the answer for `part` would break up `whole`, which is what it really says.
fn would_split(whole: Pattern, part: Pattern, answer: Str) -> Bool {
  would_split_list(whole, part, answer) or would_split_word(whole, part, answer)
}

// Under "Power and water", "Water and power off" isn't "Water off" with words of the name added, if
// a bulletin gave "Power and water off". A list in its own order is for `would_hide_behind_value`.
fn would_split_list(list: Pattern, part: Pattern, answer: Str) -> Bool {
  part.is_completed_in(list, answer) and not matching.fits(list, answer, :as_written)
}

// Under "Warning in force", "Warning inactive" isn't "Active" with words of the name added, if a
// bulletin gave "Inactive".
fn would_split_word(longer: Pattern, part: Pattern, answer: Str) -> Bool {
  not part.says_more_than(longer)
    and longer.says_more_than(part)
    and matching.fits(longer, answer, :as_written)
}

// ## Letting something else in through a vague repeat

// After "Warning issued" and its repeat "Issued", the answer "Advisory issued" fits the repeat, but
// clashes with the first wording of that same value.
fn would_lean_on_vague_repeat(updates: [Update], report: Report, answer: Str) -> Bool {
  updates.any(update => {
    update is :reported(other)
      and other.meaning == report.meaning
      and other.pattern.gist != report.pattern.gist
      and matching.compare(other.pattern, answer, :either_way) is :clashes
  })
}

// ## Missing another value that the answer gives in full

// Under "North and south lanes", "The north and south lanes" fits "North", but has all of the value
// "North and south". And "North and south lanes: north" fits that list, but gives "North".
fn would_hide_behind_value(other: Pattern, fitted: Pattern, answer: Str) -> Bool {
  padding = padding_around(other, answer) else return false
  if fitted.is_labeled_in(answer) { return false }
  if other.is_part_of(fitted) {
    return other.is_labeled_in(answer) or fitted.is_halved_in(answer)
  }

  // Values that only the editor's "Different value" sets apart may share an answer.
  words_set_them_apart =
    fitted.is_part_of(other) or matching.compare(other, fitted.gist, :as_written) is :clashes
  words_set_them_apart
    and (other.is_labeled_in(answer) or not matching.fits(fitted, padding, :as_written))
}

// Under "Tsunami warning level", "Tsunami warning issued" fits "issued", which is listed for
// "Advisory in force", but has all of the value "Warning issued". That doesn't count if the editor
// listed that value too, or something that it's only a part of.
fn would_hide_behind_alternative(other: Pattern, alternatives: [Pattern], answer: Str) -> Bool {
  padding = padding_around(other, answer) else return false
  (other.is_labeled_in(answer)
      or not alternatives.any(it => matching.fits(it, padding, :as_written)))
    and not alternatives.any(it => it.gist == other.gist or would_split(it, other, answer))
}

// If the answer is all of `value` with words of the name around it, this returns those words.
// Unless they're a label, they may be the real answer, as in "North and south lanes: north".
fn padding_around(value: Pattern, answer: Str) -> Text? {
  if value.gist.is_empty() { return none }
  (before, some(after)) = answer.cut_text(value.gist) else return none
  if matching.fits(value, answer, :as_written) { "{before}{after}" } else { none }
}
