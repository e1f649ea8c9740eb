// The wordings in a drill's saved summaries, as its editors see them.
import server/backend { Staff }
import ../share/tally { Tally }
import ../share/verdict { Verdict }
import ./account
import ./history
import ./history { Update }
import ./marked_drill { MarkedDrill }
import ./questions { Mention }
import ./ruling { Ruling, Sense }
import ./script { Fact }
import ./state { State }
import ./wording
import ./wording { Gist }

// A ruling, with the name of the editor who made it.
pub data ShownRuling { sense: Sense, editor: Text, made_at: Moment }

pub fn ShownRuling.new(db: State, ruling: Ruling) -> ShownRuling {
  ShownRuling {
    sense: ruling.sense,
    editor: account.name_of(db, ruling.editor_id),
    made_at: ruling.made_at,
  }
}

// What an editor decides on. It leaves out the counts, which may change while they think.
pub data Subject { fact_id: Text, gist: Gist, ruling: ShownRuling? }

// `text` is one way that it was written, and `tally` has the marks of the summaries that count.
pub data Wording {
  subject: Subject,
  text: Text,
  summary_count: Int,
  trainee_count: Int,
  tally: Tally,
  needs_ruling: Bool,
}

pub data FactWordings { fact: Fact, offers: List<Mention>, wordings: List<Wording> }

export query of_drill(editor: Staff, db: State, id: Text) -> List<FactWordings> {
  drill = MarkedDrill(db, editor, id)
  List.filled_by(drill.written.facts.size, field => FactWordings {
    fact: drill.written.facts[field],
    offers: offers(drill.marker.history_of(field)),
    wordings: listed(db, drill, field),
  })
}

// Only an answer that's never reported can make its wording need a ruling, so this skips the rest.
pub fn count_needing_ruling(drill: MarkedDrill) -> Int {
  var count = 0
  for field in 0..drill.written.facts.size {
    count += uses_by_gist(drill, field, only: :never_reported).count((_, it) => it.needs_ruling())
  }

  count
}

// Each value that a ruling may name, as it was first given.
pub fn offers(updates: [Update]) -> List<Mention> {
  var found = List<Mention>()
  for at, update in updates {
    if update is :reported(report) and report.meaning == at {
      found.push(Mention { number: at + 1, value: report.value })
    }
  }

  found
}

// Whether an answer counts toward its wording, in the summary of these bulletins.
pub fn is_counted(updates: [Update], gist: Str) -> Bool {
  not gist.is_empty() and not history.has_words(updates, gist)
}

// One wording's ruling, and the verdict and the trainee of each summary that counts toward it.
type Uses {
  text: Text,
  ruling: Ruling? = none,
  verdicts: List<Verdict> = [],
  trainees: Set<Int> = Set(),
}

fn Uses.needs_ruling(self) -> Bool { @ruling is none and @verdicts.has(:never_reported) }

// The wordings of the fact at position `field`. `only` leaves out the answers with other verdicts.
fn uses_by_gist(drill: MarkedDrill, field: Int, only: Verdict? = none) -> Map<Gist, Uses> {
  var by_gist = Map<Gist, Uses>()
  for ruling in drill.rulings {
    if ruling.fact_id == drill.written.facts[field].id {
      by_gist[wording.gist(ruling.text)] = Uses { text: ruling.text, ruling }
    }
  }

  updates = drill.marker.history_of(field)
  for trainee, run in drill.runs {
    for at, summary in run.marks {
      mark = summary[field]
      if only is some(verdict) and mark.verdict != verdict { continue }
      gist = wording.gist(mark.answer)
      if not is_counted(updates[..at + 1], gist) { continue }
      edit uses = by_gist.get_or_insert(gist, Uses { text: mark.answer })
      uses.verdicts.push(mark.verdict)
      _ = uses.trainees.add(trainee)
    }
  }

  by_gist
}

fn listed(db: State, drill: MarkedDrill, field: Int) -> List<Wording> {
  found = uses_by_gist(drill, field).map((gist, uses) => Wording {
    subject: Subject {
      fact_id: drill.written.facts[field].id,
      gist,
      ruling: uses.ruling.map(it => ShownRuling(db, it)),
    },
    text: uses.text,
    summary_count: uses.verdicts.size,
    trainee_count: uses.trainees.size,
    tally: Tally(uses.verdicts),
    needs_ruling: uses.needs_ruling(),
  })

  found.sorted_by(it => (not it.needs_ruling, -it.summary_count, it.subject.gist[..]))
}
