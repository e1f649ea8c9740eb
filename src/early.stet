// Finds the answers that were aired before the bulletin that says them.
part of marking

// For each of a run's marks, the bulletin that it was aired ahead of, if it's early. Unlike the
// marks, this tells of later bulletins, as far as the marker's script goes.
pub fn Marker.find_early(self, marks: [List<Mark>]) -> List<List<Int?>> {
  List.filled_by(marks.size, at => List.filled_by(@dossiers.size, field => {
    if marks[at][field].verdict is not :never_reported { return none }
    first_current_after(
      at + 1,
      @history_of(field),
      @dossiers[field].senses,
      marks[at][field].answer,
    )
  }))
}

// The first later summary in which an answer that's never reported in this one would be current.
// Marking it again for each would take many times as long. But more bulletins never make it a
// wording of an earlier report, so each bulletin's own report is the only one to try.
fn first_current_after(number: Size, updates: [Update], senses: Senses, answer: Str) -> Int? {
  claim if result is some(named) {
    number < named <= updates.size and is_said_at(updates, senses, answer, named - 1)
  }

  claim every at in number..(result else updates.size + 1) - 1 {
    is_passed_over(updates, senses, answer, at)
  }

  gist = wording.gist(answer)
  sense = ruled_sense(senses, gist)
  ruled_gist: Gist? = if sense is some(:means(value)) { wording.gist(value) } else { none }
  for at in number..updates.size {
    :reported(report) = updates[at] else continue
    is_current = if sense is some(:never_reported) {
      history.has_words(updates[at..at + 1], gist)
    } else {
      ruled_gist == report.pattern.gist or is_wording_of(updates[..at + 1], report, gist)
    }

    if is_current { return at + 1 }
  }

  none
}

// ## What editors and trainees can rely on
// The search takes a short cut, so these claims compare it with the marks that later summaries
// would really get.

// Only an answer that's never reported is early, and only for a later bulletin of the script.
pub proof fn early_answer_is_never_reported(
  script: Script,
  rulings: List<Ruling>,
  run: [List<Answer>],
  number: Size,
  field: Size,
) {
  require is_field(script, run, number, field)
  claim if Marker(script, rulings) returns marker and marker.mark_all(run) returns marks {
    if marker.find_early(marks) returns early and early[number - 1][field] is some(named) {
      marks[number - 1][field].verdict is :never_reported
        and number < named <= script.bulletins.size
    }
  }
}

// An answer that's never reported is early for the first later summary in which it would be
// current, and for no other. `again` is a run that has the same answer in summary `later`.
pub proof fn early_answer_names_first_bulletin(
  script: Script,
  rulings: List<Ruling>,
  run: [List<Answer>],
  again: [List<Answer>],
  number: Size,
  later: Size,
  field: Size,
) {
  require is_field(script, run, number, field) and is_field(script, again, later, field)
  require number < later and again[later - 1][field] == run[number - 1][field]
  claim if Marker(script, rulings) returns marker and marker.mark_all(run) returns marks {
    if marker.find_early(marks) returns early and marker.mark_all(again) returns others {
      (named, is_current) = (early[number - 1][field], others[later - 1][field].verdict is :current)
      (if named == later { is_current })
        and if is_current and marks[number - 1][field].verdict is :never_reported {
          named is some(first) and first <= later
        }
    }
  }

  if Marker(script, rulings) returns marker {
    Dossier { blanks, history: updates, senses } = marker.dossiers[field]
    prove identical(blanks, matching.blanks(history.filler_of(script.facts[field])))
    stays_unreported_until_said(blanks, updates, senses, run[number - 1][field], number, later)
  }
}

// An answer that's never reported first becomes current at the first bulletin that says it.
proof fn stays_unreported_until_said(
  blanks: [Pattern],
  updates: [Update],
  senses: Senses,
  answer: Str,
  number: Size,
  later: Size,
) {
  require number < later <= updates.size and blanks.size > 0 and blanks[0].gist == wording.gist("")
  require every update in updates {
    if update is :reported(report) { report.pattern.gist == wording.gist(report.value) }
  }

  claim if ruled_mark(blanks, updates[..number], senses, answer) returns first
      and first.verdict is :never_reported
      and (every at in number..later - 1 { is_passed_over(updates, senses, answer, at) })
      and ruled_mark(blanks, updates[..later], senses, answer) returns second {
    (second.verdict is :current) == is_said_at(updates, senses, answer, later - 1)
  }

  gist = wording.gist(answer)
  if ruled_mark(blanks, updates[..number], senses, answer) returns first
      and first.verdict is :never_reported
      and (every at in number..later - 1 { is_passed_over(updates, senses, answer, at) })
      and ruled_mark(blanks, updates[..later], senses, answer) returns _ {
    prove if updates[later - 1] is :reported(_) { is_latest_update(updates[..later], later - 1) }
    prove not history.has_words(updates[..number], gist)
    prove not history.has_words(updates[..later - 1], gist)
    if ruled_sense(senses, gist) is some(:never_reported) {
      prove history.has_words(updates[..later], gist)
        == is_said_at(updates, senses, answer, later - 1)
    } else {
      prove if sense_in(updates[..number], senses, answer) returns found { found is none }
      prove not matching.says_nothing(blanks, gist)
      unruled_answer_waits(updates, gist, number, later)
      if ruled_sense(senses, gist) is some(:means(value)) {
        prove history.first_given_at(updates[..later - 1], wording.gist(value)) is none
      }
    }
  }
}

// The bulletin at this position doesn't say the answer, and finding that out doesn't panic.
spec fn is_passed_over(updates: [Update], senses: Senses, answer: Str, at: Int) -> Bool {
  gist = wording.gist(answer)
  not is_said_at(updates, senses, answer, at)
    and if ruled_sense(senses, gist) is not some(:never_reported)
        and 0 <= at < updates.size
        and updates[at] is :reported(report) {
          is_wording_of(updates[..at + 1], report, gist) returns _
        }
}

// The bulletin at this position gives a value that the answer then counts as.
spec fn is_said_at(updates: [Update], senses: Senses, answer: Str, at: Int) -> Bool {
  gist = wording.gist(answer)
  sense = ruled_sense(senses, gist)
  0 <= at < updates.size
    and updates[at] is :reported(report)
    and if sense is some(:never_reported) {
      report.pattern.gist == gist or any it in report.alternatives { it.gist == gist }
    } else {
      (sense is some(:means(value)) and wording.gist(value) == report.pattern.gist)
        or is_wording_of(updates[..at + 1], report, gist)
    }
}

// More bulletins never make an answer a wording of a report.
proof fn more_bulletins_allow_no_more(
  updates: [Update],
  few: Size,
  many: Size,
  report: Report,
  gist: Str,
) {
  require few <= many <= updates.size
  claim if is_wording_of(updates[..many], report, gist) returns after
      and is_wording_of(updates[..few], report, gist) returns before {
    before or not after
  }
}

// Unless it's ruled on, an answer that's never reported stays so until it's a wording of a new
// report.
proof fn unruled_answer_waits(updates: [Update], gist: Str, number: Size, later: Size) {
  require number < later <= updates.size
  require every at in number..later - 1 {
    if updates[at] is :reported(report) {
      is_wording_of(updates[..at + 1], report, gist) returns _
        and not is_wording_of(updates[..at + 1], report, gist)
    }
  }

  claim if verdict(updates[..number], gist, false) returns first
      and first is :never_reported
      and verdict(updates[..later], gist, false) returns second {
    (second is :current)
      == (updates[later - 1] is :reported(report) and is_wording_of(updates[..later], report, gist))
  }

  if verdict(updates[..number], gist, false) returns first and first is :never_reported {
    prove every at in 0..number {
      if updates[at] is :reported(report) {
        is_wording_of(updates[..number], report, gist) returns _
          and not is_wording_of(updates[..number], report, gist)
      }
    }

    prove every at in 0..later - 1 {
      if updates[at] is :reported(report)
          and is_wording_of(updates[..later], report, gist) returns found {
        not found
      }
    } by {
      if updates[at] is :reported(report) {
        more_bulletins_allow_no_more(updates, max(number, at + 1), later, report, gist)
      }
    }

    prove if updates[later - 1] is :reported(_) { is_latest_update(updates[..later], later - 1) }
  }
}
