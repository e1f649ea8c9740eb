// An on-air summary, as it's being written and once it's saved.
import drafts
import editing
import editing { Draft }
import icons { Icon }
import text_search
import widgets/combobox
import ../../src/run { Answer }
import ../../src/script { Fact, Label }
import ../../src/sitting { Round, Sitting }
import ./values { with_unit }
import ./verdicts { VerdictLabel, explanation, ruling_note }

pub data Entry { number: Int, answers: List<Answer> }

view OnAir(number: Int, children: view()) {
  <article class="on-air">
    <header>
      <Icon name={icons.mic}/>
      <h3>"On air after bulletin {number}"</h3>
      <span class="drill-tag">"Drill"</span>
    </header>
    children()
  </article>
}

// It starts as a copy of the last summary, as a newsreader's script does. That's how old facts
// linger in a real newsroom. What's typed stays on the device, and comes back in a form that has
// the same `draft_name` and number.
pub view SummaryForm(sitting: Sitting, number: Int, draft_name: Str, on.save: Entry) {
  // allow(unchecked-edit): this adds a summary, and the one that it starts from never changes.
  var draft = Draft.of(Entry { number, answers: last_answers(sitting) })

  <OnAir number={number}>
    <form
      edits={edit @draft}
      key={number}
      on.submit={
        await on.save(form)
        form.reset()
      }
    >
      for at, fact in sitting.facts {
        // allow(old-index): the answers are in the order of the facts, and never move.
        <AnswerField
          label={fact.label}
          spellings={sitting.spellings[at]}
          answer={edit @draft.answers[at]}
        />
      }
      <drafts.Autosave name="{draft_name} {number}"/>
      <footer>
        <small class="muted">
          "Leave a field blank if there's nothing to report. A saved summary can't be changed."
        </small>
        <button class="primary">"Save summary"</button>
      </footer>
    </form>
  </OnAir>
}

fn last_answers(sitting: Sitting) -> List<Answer> {
  saved = sitting.rounds.filter_map(round => round.answers)
  saved.last() else List.filled(sitting.facts.size, "")
}

// With no spelling to offer it says nothing, since "No matches" would read as a verdict.
view AnswerField(label: Label, spellings: [Text], edit answer: Draft<Answer>) {
  live offered = spellings.filter(spelling => is_near(@answer.text(), spelling))

  // Enter mustn't send the form, since saving can't be undone. `on.keydown.enter` would miss it
  // while Shift is held.
  <label class="answer-field" on.keydown={if event.key == "Enter" { event.prevent_default() }}>
    <span>
      {label.name}
      if not label.unit.is_blank() { <span class="muted">" ({label.unit})"</span> }
    </span>
    <combobox.Combobox
      text={@answer.text()}
      options={@offered}
      no_options=""
      form-part={edit @answer}
      on.input={editing.enter(edit @answer, value)}
      on.pick={editing.enter(edit @answer, value)}
    >
      view row(spelling) { {spelling} }
    </combobox.Combobox>
  </label>
}

// A spelling is only offered once they've begun to type it, so that it can't give a correction
// away.
fn is_near(typed: Str, spelling: Str) -> Bool {
  (start, whole) = (text_search.fold(typed.trim()), text_search.fold(spelling))
  start.char_count() >= 2 and start != whole and (whole.starts_with(start) or start.contains(whole))
}

pub view SavedSummary(facts: [Fact], round: Round) {
  answers = round.answers else return

  <OnAir number={round.number}>
    <dl class="aired">
      for at, fact in facts {
        <div>
          <dt>{fact.label.name}</dt>
          <dd class="said">
            if answers[at].is_blank() {
              <span class="muted">"Left blank"</span>
            } else {
              <strong>{with_unit(answers[at], fact.label.unit)}</strong>
            }
          </dd>
          if round.marks is some(marks) {
            <dd><VerdictLabel verdict={marks[at].verdict}/></dd>
            if marks[at].read_as is some(sense) {
              <dd class="read-as">{ruling_note(sense, fact.label.unit)}</dd>
            }
            if explanation(marks[at], round.early_until[at], fact.label.unit) is some(why) {
              <dd class="why">{why}</dd>
            }
          }
        </div>
      }
    </dl>
  </OnAir>
}
