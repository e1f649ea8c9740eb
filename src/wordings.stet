// The wordings in a drill's saved summaries, as its editors see them.
import server/backend { Staff }
import ./access
import ./history
import ./history { Word }
import ./marking { Mark, Marker }
import ./results { Tally }
import ./script { Fact }
import ./state { State }
import ./wording
import ./wording { Gist }

// `text` is one way that it was written, and `tally` has the marks of the summaries that count.
pub data Wording {
  gist: Gist,
  text: Text,
  summary_count: Int,
  trainee_count: Int,
  tally: Tally,
  needs_ruling: Bool,
}

pub data FactWordings { fact: Fact, wordings: List<Wording> }

export query of_drill(editor: Staff, db: State, id: Text) -> List<FactWordings> {
  written = access.whole_script(db, editor, id)
  marker = Marker(written)
  runs = access.all_runs(db, editor, id).map(((trainee_id, _)) => {
    marker.mark_all(access.summaries_of(db, editor, id, trainee_id).map(it => copy it.answers))
  })

  List.filled_by(written.facts.size, field => FactWordings {
    fact: written.facts[field],
    wordings: listed(marker.history_of(field), field, runs),
  })
}

// Whether an answer counts toward its wording, in the summary of these bulletins.
fn is_counted(words: [Word], gist: Str) -> Bool {
  not gist.is_empty() and not history.has_words(words, gist)
}

type Uses { text: Text, marks: List<Mark> = [], trainees: Set<Int> = Set() }

// `words` is this field's history, and `runs` has each trainee's marks.
fn listed(words: [Word], field: Int, runs: [List<List<Mark>>]) -> List<Wording> {
  var by_gist = Map<Gist, Uses>()
  for trainee, run in runs {
    for at, summary in run {
      mark = summary[field]
      gist = wording.gist(mark.answer)
      if not is_counted(words[..at + 1], gist) { continue }
      edit uses = by_gist.get_or_insert(gist, Uses { text: mark.answer })
      uses.marks.push(mark)
      _ = uses.trainees.add(trainee)
    }
  }

  found = by_gist.map((gist, uses) => {
    tally = Tally(uses.marks)
    Wording {
      gist,
      text: uses.text,
      summary_count: uses.marks.size,
      trainee_count: uses.trainees.size,
      tally,
      needs_ruling: tally.never_reported > 0,
    }
  })

  found.sorted_by(it => (not it.needs_ruling, -it.summary_count))
}
