// The wordings in a drill's saved summaries, as its editors see them.
import server/backend { Staff }
import ../share/tally { Tally }
import ./access
import ./account
import ./history
import ./history { Word }
import ./marking { Mark, Marker }
import ./questions { Mention }
import ./ruling { Ruling, Sense }
import ./script { Fact }
import ./state { State }
import ./wording
import ./wording { Gist }

// A ruling, with the name of the editor who made it.
pub data ShownRuling { sense: Sense, editor: Text, made_at: Moment }

pub fn ShownRuling.new(db: State, ruling: Ruling) -> ShownRuling {
  ShownRuling {
    sense: ruling.sense,
    editor: account.name_of(db, ruling.editor_id),
    made_at: ruling.made_at,
  }
}

// What an editor decides on. It leaves out the counts, which may change while they think.
pub data Subject { fact_id: Text, gist: Gist, ruling: ShownRuling? }

// `text` is one way that it was written, and `tally` has the marks of the summaries that count.
pub data Wording {
  subject: Subject,
  text: Text,
  summary_count: Int,
  trainee_count: Int,
  tally: Tally,
  needs_ruling: Bool,
}

pub data FactWordings { fact: Fact, offers: List<Mention>, wordings: List<Wording> }

export query of_drill(editor: Staff, db: State, id: Text) -> List<FactWordings> {
  written = access.whole_script(db, editor, id)
  rulings = access.all_rulings(db, editor, id)
  marker = Marker(written, rulings)
  runs = access.all_runs(db, editor, id).map(((trainee_id, _)) => {
    marker.mark_all(access.summaries_of(db, editor, id, trainee_id).map(it => copy it.answers))
  })

  List.filled_by(written.facts.size, field => {
    (fact, words) = (written.facts[field], marker.history_of(field))
    FactWordings {
      fact,
      offers: offers(words),
      wordings: listed(db, fact, field, words, rulings, runs),
    }
  })
}

// Each value that a ruling may name, as it was first given.
pub fn offers(words: [Word]) -> List<Mention> {
  var found = List<Mention>()
  for at, word in words {
    if word is :reported(report) and report.meaning == at {
      found.push(Mention { number: at + 1, value: report.value })
    }
  }

  found
}

// Whether an answer counts toward its wording, in the summary of these bulletins.
pub fn is_counted(words: [Word], gist: Str) -> Bool {
  not gist.is_empty() and not history.has_words(words, gist)
}

type Uses { text: Text, ruling: Ruling? = none, marks: List<Mark> = [], trainees: Set<Int> = Set() }

// `field` is the fact's position and `words` is its history. `runs` has each trainee's marks.
fn listed(
  db: State,
  fact: Fact,
  field: Int,
  words: [Word],
  rulings: [Ruling],
  runs: [List<List<Mark>>],
) -> List<Wording> {
  var by_gist = Map<Gist, Uses>()
  for ruling in rulings {
    if ruling.fact_id == fact.id {
      by_gist[wording.gist(ruling.text)] = Uses { text: ruling.text, ruling }
    }
  }

  for trainee, run in runs {
    for at, summary in run {
      mark = summary[field]
      gist = wording.gist(mark.answer)
      if not is_counted(words[..at + 1], gist) { continue }
      edit uses = by_gist.get_or_insert(gist, Uses { text: mark.answer })
      uses.marks.push(mark)
      _ = uses.trainees.add(trainee)
    }
  }

  found = by_gist.map((gist, uses) => {
    tally = Tally(uses.marks.map(mark => mark.verdict))
    Wording {
      subject: Subject {
        fact_id: fact.id,
        gist,
        ruling: uses.ruling.map(it => ShownRuling(db, it)),
      },
      text: uses.text,
      summary_count: uses.marks.size,
      trainee_count: uses.trainees.size,
      tally,
      needs_ruling: uses.ruling is none and tally.never_reported > 0,
    }
  })

  found.sorted_by(it => (not it.needs_ruling, -it.summary_count, it.subject.gist[..]))
}
