// A run as its trainee sees it. It's made from the released bulletins and the rulings alone, so
// neither its marks nor anything else in it can depend on a later bulletin. An editor's replay also
// has the whole script, to find early answers in.
import ./corrections
import ./corrections { Faced }
import ./drill { Details, Drill, Feedback }
import ./history
import ./marking
import ./marking { Mark, Marker }
import ./ruling { Ruling }
import ./run { Answer }
import ./script { Bulletin, Fact, Released, Script, Wire }

pub type Stage = between_bulletins | writing | finished | closed

// A bulletin that's been opened. `answers` is none until its summary is saved, and `marks` is none
// until they may be shown. `early_until` has the bulletin that each mark's answer is early for.
pub data Round {
  key number: Int,
  wire: Wire,
  answers: List<Answer>?,
  marks: List<Mark>?,
  early_until: List<Int?>,
}

pub data Sitting {
  details: Details,
  stage: Stage,
  facts: List<Fact>,
  bulletin_count: Int,
  rounds: List<Round>,
  corrections: List<Faced>,
  spellings: List<List<Text>>,  // by fact
}

pub fn stage_of(saved: Drill, released: Released, summary_count: Int) -> Stage {
  if summary_count == released.bulletin_count { return :finished }
  if saved.status is :closed { return :closed }
  if summary_count < released.script.bulletins.size { :writing } else { :between_bulletins }
}

table are_marks_due(feedback: Feedback, stage: Stage) -> Bool {
  :after_each_summary | _                              => true
  :at_the_end         | :finished or :closed           => true
  :at_the_end         | :writing or :between_bulletins => false
}

pub fn Sitting.new(
  saved: Drill,
  released: Released,
  rulings: [Ruling],
  summaries: [List<Answer>],
  editors_script: Script? = none,
) -> Sitting {
  proved require if editors_script is some(whole) { whole.starts_with(released.script) }

  // Round N has bulletin N, the summary of it, and no marks but that summary's.
  claim result.rounds.size == released.script.bulletins.size
  claim every at, round in result.rounds {
    round.number == at + 1
      and round.wire == released.script.bulletins[at].content.wire
      and round.answers == summaries.get(at)
  }

  claim if Marker(released.script, rulings) returns marker
      and marker.mark_all(summaries) returns all {
    every at, round in result.rounds { round.marks is none or round.marks == all.get(at) }
  }

  // A trainee sees their marks as soon as the editor meant them to, and no sooner.
  spec are_shown = editors_script is not none
    or saved.details.feedback is :after_each_summary
    or saved.status is :closed
    or summaries.size == released.bulletin_count
  claim every at, round in result.rounds {
    (round.marks is not none) == (are_shown and at < summaries.size)
  }

  // Early answers come with the marks. A trainee is only told of a bulletin that they've opened.
  claim if Marker(editors_script else released.script, rulings) returns marker
      and marker.mark_all(summaries) returns all
      and marker.find_early(all) returns found {
    every at, round in result.rounds {
      if round.marks is none {
        round.early_until.is_empty()
      } else {
        round.early_until == found[at]
      }
    }
  }

  claim editors_script is not none or every round in result.rounds {
    every it in round.early_until {
      if it is some(named) { named <= result.rounds.size }
    }
  }

  stage = stage_of(saved, released, summaries.size)
  var marks = List<List<Mark>>(), early = List<List<Int?>>()
  if editors_script is not none or are_marks_due(saved.details.feedback, stage) {
    marker = Marker(editors_script else released.script, rulings)
    marks = marker.mark_all(summaries)
    early = marker.find_early(marks)
  }

  proof marking.whole_script_gives_same_marks(
    editors_script else released.script,
    released.script,
    rulings,
    summaries,
  )
  bulletins = released.script.bulletins
  Sitting {
    details: saved.details,
    stage,
    facts: released.script.facts,
    bulletin_count: released.bulletin_count,
    rounds: List.filled_by(bulletins.size, at => Round {
      number: at + 1,
      wire: bulletins[at].content.wire,
      answers: summaries.get(at),
      marks: marks.get(at),
      early_until: early.get(at) else [],
    }),
    corrections: corrections.faced(released.script, marks),
    spellings: released.script.facts.map(fact => spellings_of(fact, bulletins)),
  }
}

// The names and phrases that this fact has been given, to help a trainee spell them. They're
// sorted, so their order doesn't tell which is current.
fn spellings_of(fact: Fact, bulletins: [Bulletin]) -> List<Text> {
  var values = List<Text>()
  for update in history.of(fact, bulletins) {
    :reported(report) = update else continue
    if not report.value.bytes.any(byte => byte.is_digit()) and not values.has(report.value) {
      values.push(report.value)
    }
  }

  values.sorted()
}
