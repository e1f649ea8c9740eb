// Follows one fact through the bulletins. Its history has an `Update` for each bulletin, in order.
import ./matching
import ./patterns
import ./patterns { Filler, Pattern }
import ./script { Bulletin, Choice, Fact, Given, Sameness, Value }
import ./wording

// Reports of the same value have the same `meaning`, which is the position of the first of them.
pub data Report {
  value: Value,
  caseless_value: Text,
  meaning: Size,
  pattern: Pattern,
  alternatives: List<Pattern>,
  doubts: List<Doubt>,
  is_unknown: Bool,  // It's a value like any other, but leaves a trainee nothing to report.
}

// An earlier report that this one was taken for, though it has another text, and what the editor
// has said about the two.
pub data Doubt { earlier_at: Size, sameness: Sameness? }

// What one bulletin says about the fact.
pub type Update = silent | reported(Report) | withdrawn

pub fn of(fact: Fact, bulletins: [Bulletin]) -> List<Update> {
  claim result.size == bulletins.size and is_history(result, fact, bulletins)
  claim every at in 0..bulletins.size { is_stated(result[at], fact, bulletins[at]) }

  // A value is only taken for a repeat if its words fit an earlier report of that value.
  claim every at in 0..bulletins.size {
    if result[at] is :reported(report) and report.meaning != at {
      fits_earlier(report.pattern, report.meaning, result[..at])
    }
  }

  // Whatever fits, a repeat has its value's text, or the editor's word, or else an open question.
  claim every at in 0..bulletins.size {
    is_accounted_for(result[at], fact, bulletins[at], result[..at])
  }

  filler = filler_of(fact)
  var history = List<Update>()
  for bulletin in bulletins { history.push(update_on(fact, bulletin, filler, history)) }

  history
}

// The update holds what this bulletin states about this fact.
pub spec fn is_stated(update: Update, fact: Fact, bulletin: Bulletin) -> Bool {
  statements = bulletin.content.statements
  match update {
    :silent => every it in statements { it.fact_id != fact.id }
    :withdrawn => any it in statements { it.fact_id == fact.id and it.given is none }
    :reported(report) => any it in statements {
      it.fact_id == fact.id and it.given is some(given) and is_report_of(report, given)
    }
  }
}

// It has the editor's value, each of their other wordings that isn't blank, and no more.
spec fn is_report_of(report: Report, given: Given) -> Bool {
  listed = given.alternatives.split(';').list()
  report.value == given.value
    and report.caseless_value == wording.caseless(given.value)
    and report.pattern.gist == wording.gist(given.value)
    and (every text in listed {
      wording.gist(text).is_empty()
        or any it in report.alternatives { it.gist == wording.gist(text) }
    })
    and every it in report.alternatives {
      not it.gist.is_empty() and any text in listed { it.gist == wording.gist(text) }
    }
}

spec fn fits_earlier(pattern: Pattern, meaning: Int, earlier: [Update]) -> Bool {
  any update in earlier {
    update is :reported(other)
      and other.meaning == meaning
      and (matching.compare(other.pattern, pattern.gist, :as_written) is :fits
        or matching.compare(pattern, other.pattern.gist, :as_written) is :fits)
  }
}

pub spec fn is_accounted_for(
  update: Update,
  fact: Fact,
  bulletin: Bulletin,
  earlier: [Update],
) -> Bool {
  if update is :reported(report) and report.meaning != earlier.size and not is_in_doubt(update) {
    any it in earlier {
      it is :reported(other)
        and other.meaning == report.meaning
        and (other.caseless_value == report.caseless_value
          or is_said_same(fact, other.value, report.value, bulletin))
    }
  }
}

// The editor has said that these are the same value. `later` is the bulletin's.
pub spec fn is_said_same(fact: Fact, earlier: Str, later: Str, bulletin: Bulletin) -> Bool {
  any it in bulletin.choices {
    it.fact_id == fact.id and it.earlier == earlier and it.later == later and it.sameness is :same
  }
}

pub spec fn is_in_doubt(update: Update) -> Bool {
  update is :reported(report) and any doubt in report.doubts { doubt.sameness is none }
}

// Each update follows from its own bulletin and the updates before it. This only says what one
// depends on, and `is_stated` says what it is.
pub spec fn is_history(history: [Update], fact: Fact, bulletins: [Bulletin]) -> Bool {
  history.size <= bulletins.size and every at in 0..history.size {
    identical(history[at], update_on(fact, bulletins[at], filler_of(fact), history[..at]))
  }
}

// Bulletins that start alike have histories that do.
pub proof fn starts_alike(
  fact: Fact,
  a: [Bulletin],
  b: [Bulletin],
  first: [Update],
  second: [Update],
  count: Size,
) {
  require is_history(first, fact, a) and is_history(second, fact, b)
  require count <= first.size and count <= second.size
  require every at in 0..count { identical(a[at], b[at]) }
  claim identical(first[..count], second[..count])

  if count > 0 { starts_alike(fact, a, b, first, second, count - 1) }
}

pub fn filler_of(fact: Fact) -> Filler { patterns.filler_of(fact.label.name, fact.label.unit) }

fn update_on(fact: Fact, bulletin: Bulletin, filler: Filler, earlier: [Update]) -> Update {
  claim is_stated(result, fact, bulletin) and is_accounted_for(result, fact, bulletin, earlier)
  claim if result is :reported(report) and report.meaning != earlier.size {
    fits_earlier(report.pattern, report.meaning, earlier)
  }

  statement =
    bulletin.content.statements.first_where(it => it.fact_id == fact.id) else return :silent
  given = statement.given else return :withdrawn
  choices = bulletin.choices.filter(it => it.fact_id == fact.id and it.later == given.value)
  :reported(report_of(given, choices, filler, earlier))
}

fn report_of(given: Given, choices: [Choice], filler: Filler, earlier: [Update]) -> Report {
  claim is_report_of(result, given)

  pattern = Pattern(given.value, filler)
  other_filler = pattern.filler_for_alternatives()
  var alternatives = given.alternatives.split(';').list().map(text => Pattern(text, other_filler))
  alternatives.retain(it => not it.gist.is_empty())
  caseless_value = wording.caseless(given.value)
  (meaning, doubts) = meaning_among(look_alikes(caseless_value, pattern, choices, earlier))
  Report {
    value: given.value,
    caseless_value,
    meaning: meaning else earlier.size,
    pattern,
    alternatives,
    doubts,
    is_unknown: matching.is_unknown(given.value, filler),
  }
}

// An earlier report that a wording may be a repeat of.
data LookAlike {
  at: Size,
  meaning: Size,
  has_same_text: Bool,
  has_same_gist: Bool,
  sameness: Sameness?,
}

// The reports that a wording fits, unless it clashes with another wording of the same value. So
// "Issued" can repeat "Warning issued", but can't make "Advisory issued" a repeat too.
fn look_alikes(
  caseless_value: Str,
  pattern: Pattern,
  choices: [Choice],
  earlier: [Update],
) -> List<LookAlike> {
  claim every it in result {
    it.at < earlier.size
      and earlier[it.at] is :reported(report)
      and report.meaning == it.meaning
      and fits_earlier(pattern, it.meaning, earlier)
      and it.has_same_text == (report.caseless_value == caseless_value)
      and if it.sameness is some(sameness) {
        any choice in choices {
          choice.earlier == report.value and choice.sameness == sameness
        }
      }
  }

  var fitted = List<LookAlike>(), clashed = List<Size>()
  for at, update in earlier {
    :reported(report) = update else continue
    both_ways = [
      matching.compare(report.pattern, pattern.gist, :as_written),
      matching.compare(pattern, report.pattern.gist, :as_written),
    ]

    if (both_ways[0] is :fits and not pattern.says_more_than(report.pattern))
        or (both_ways[1] is :fits and not report.pattern.says_more_than(pattern)) {
      fitted.push(LookAlike {
        at,
        meaning: report.meaning,
        has_same_text: report.caseless_value == caseless_value,
        has_same_gist: report.pattern.gist == pattern.gist,
        sameness: choices.first_where(it => it.earlier == report.value)?.sameness,
      })
    }

    if both_ways.has(:clashes) or patterns.is_list_and_part(pattern, report.pattern) {
      clashed.push(report.meaning)
    }
  }

  fitted.filter(it => not clashed.has(it.meaning))
}

// A wording means the latest of these values that the editor hasn't called different. So it's a
// repeat until they choose, and for good in a drill that was published before they were asked.
fn meaning_among(fitted: [LookAlike]) -> (Size?, List<Doubt>) {
  claim if result.0 is some(meaning) {
    any it in fitted {
      it.meaning == meaning
        and (it.has_same_text
          or it.sameness == :same
          or any doubt in result.1 { doubt.sameness is none })
    }
  }

  var doubts = List<Doubt>(), ruled_out = List<Size>()
  for latest in reverse fitted {
    if ruled_out.has(latest.meaning) { continue }
    closest = fitted.filter(it => it.meaning == latest.meaning).max_by(closeness) else never
    if closest.has_same_text { return (latest.meaning, doubts) }

    doubts.push(Doubt { earlier_at: closest.at, sameness: closest.sameness })
    if closest.sameness != :different { return (latest.meaning, doubts) }
    ruled_out.push(latest.meaning)
  }

  (none, doubts)
}

// One of a value's reports speaks for all of them. If no answer could tell some report from this
// wording, it's that one, and otherwise it's one that the editor has already been asked about.
fn closeness(it: LookAlike) -> (Bool, Bool, Bool, Bool, Size) {
  (it.has_same_text, it.has_same_gist, it.sameness == :different, it.sameness == :same, it.at)
}

// The position of the first bulletin that gives these words as the fact's value.
pub fn first_given_at(history: [Update], gist: Str) -> Size? {
  history.find_where(update => update is :reported(report) and report.pattern.gist == gist)
}

// Whether a bulletin has given these words, or listed them for its value.
pub fn has_words(history: [Update], gist: Str) -> Bool {
  history.any(update => update is :reported(report) and report.has_words(gist))
}

pub fn Report.has_words(self, gist: Str) -> Bool {
  @pattern.gist == gist or @alternatives.any(it => it.gist == gist)
}

// The position of the last bulletin that mentions the fact.
pub fn latest_update_at(history: [Update]) -> Size? {
  history.find_last_where(update => update is not :silent)
}

// The value that stands at the end of this history, if any does.
pub fn standing(history: [Update]) -> Report? {
  // The latest word prevails.
  claim every at in 0..history.size {
    if is_latest_update(history, at) {
      if history[at] is :reported(report) { result == report } else { result is none }
    }
  }

  claim if history.all(update => update is :silent) { result is none }

  :reported(report) = history[try latest_update_at(history)] else return none
  report
}

pub spec fn is_latest_update(history: [Update], at: Int) -> Bool {
  0 <= at < history.size
    and history[at] is not :silent
    and every later in at + 1..history.size { history[later] is :silent }
}

pub type Change = leaves | sets | repeats | corrects | withdraws | withdraws_nothing

// What the bulletin at this position does to the fact.
fn change_at(history: [Update], at: Size) -> Change {
  match (standing(history[..at]), history[at]) {
    (_, :silent) => :leaves
    (none, :reported(_)) => :sets
    (some(was), :reported(now)) => if was.meaning == now.meaning { :repeats } else { :corrects }
    (some(_), :withdrawn) => :withdraws
    (none, :withdrawn) => :withdraws_nothing
  }
}

// What one bulletin does to one fact, and the value that stands before and after it.
pub data Step { change: Change, before: Text?, after: Text? }

pub fn steps(fact: Fact, bulletins: [Bulletin]) -> List<Step> { steps_in(of(fact, bulletins)) }

pub fn steps_in(history: [Update]) -> List<Step> {
  List.filled_by(history.size, at => Step {
    change: change_at(history, at),
    before: standing(history[..at])?.value,
    after: standing(history[..at + 1])?.value,
  })
}
