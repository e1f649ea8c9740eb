// Follows one fact through the bulletins. Its history has each bulletin's word on it, in order.
import ./script { Bulletin, Fact, Given }
import ./wording { Filler, Gist }

// `meaning` is the value's own gist, and `alternatives` are those of its other wordings.
pub data Report { value: Text, meaning: Gist, alternatives: List<Gist> }

pub type Word = silent | reported(Report) | withdrawn

pub fn of(fact: Fact, bulletins: [Bulletin]) -> List<Word> {
  filler = filler_of(fact)
  bulletins.map(bulletin => word_on(fact, bulletin, filler))
}

pub fn filler_of(fact: Fact) -> Filler { wording.filler_in("{fact.label.name} {fact.label.unit}") }

fn word_on(fact: Fact, bulletin: Bulletin, filler: Filler) -> Word {
  statement =
    bulletin.content.statements.first_where(it => it.fact_id == fact.id) else return :silent
  if statement.given is some(given) { :reported(report_of(given, filler)) } else { :withdrawn }
}

fn report_of(given: Given, filler: Filler) -> Report {
  gists = given.alternatives.split(';').list().map(text => wording.gist(text, filler))
  Report {
    value: given.value,
    meaning: wording.gist(given.value, filler),
    alternatives: gists.filter(gist => not gist.is_empty()),
  }
}

// The position of the last bulletin that mentions the fact.
pub fn latest_word_at(history: [Word]) -> Size? {
  history.find_last_where(word => word is not :silent)
}

// The value that stands at the end of this history, if any does.
pub fn standing(history: [Word]) -> Report? {
  // The latest word prevails.
  claim every at in 0..history.size {
    if is_latest_word(history, at) {
      if history[at] is :reported(report) { result == report } else { result is none }
    }
  }

  claim if history.all(word => word is :silent) { result is none }

  :reported(report) = history[try latest_word_at(history)] else return none
  report
}

pub spec fn is_latest_word(history: [Word], at: Int) -> Bool {
  0 <= at < history.size
    and history[at] is not :silent
    and every later in at + 1..history.size { history[later] is :silent }
}

pub type Change = leaves | sets | repeats | corrects | withdraws | withdraws_nothing

// What the bulletin at this position does to the fact.
fn change_at(history: [Word], at: Size) -> Change {
  match (standing(history[..at]), history[at]) {
    (_, :silent) => :leaves
    (none, :reported(_)) => :sets
    (some(was), :reported(now)) => if was.meaning == now.meaning { :repeats } else { :corrects }
    (some(_), :withdrawn) => :withdraws
    (none, :withdrawn) => :withdraws_nothing
  }
}

// What one bulletin does to one fact, and the value that stands before and after it.
pub data Step { change: Change, before: Text?, after: Text? }

pub fn steps(fact: Fact, bulletins: [Bulletin]) -> List<Step> {
  history = of(fact, bulletins)
  List.filled_by(history.size, at => Step {
    change: change_at(history, at),
    before: standing(history[..at])?.value,
    after: standing(history[..at + 1])?.value,
  })
}
