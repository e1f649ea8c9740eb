// The steps that scenes share. A scene starts with `play`, from main.tests, and gets its users from
// account.tests and people.tests. script.tests has short ways to write a script.
import calls { Seen }
import test_tabs { BrowserTab, css }
import server/scenarios { TestClient }
import ./account { joined, signed_in }
import ./desk
import ./drill { Details, Feedback, Status, Title }
import ./drills
import ./manuscripts { Manuscript }
import ./ruling { Sense }
import ./rulings
import ./run { Answer }
import ./script { Content, FactName, Sameness, Script, Statement, one_fact }
import ./sitting { Sitting }
import ./wording
import ./wordings { Subject }
import ./writing

// ## Writing and publishing a drill

pub fn titled(title: Title, feedback: Feedback = :at_the_end) -> Details {
  Details { title, briefing: "", feedback }
}

// Writes this script into a new draft, a call at a time, and returns the draft's id.
pub fn send_script(editor: TestClient, written: Script, feedback: Feedback = :at_the_end) -> Text {
  id = editor.send(Server.drills.create(titled("Quake", feedback)))
  fact_ids = Map.of(written.facts, fact => {
    (copy fact.id, editor.send(Server.writing.add_fact(id, fact.label)))
  })

  for bulletin in written.bulletins {
    statements = bulletin.content.statements.map(it => Statement {
      ..it,
      fact_id: fact_ids.get(it.fact_id) else never,
    })

    _ = editor.send(Server.writing.add_bulletin(id, Content { ..bulletin.content, statements }))
  }

  id
}

// These two are for the script that `one_fact` makes.
pub fn drafted(
  editor: TestClient,
  values: [Text],
  feedback: Feedback = :at_the_end,
  name: FactName = "Magnitude",
) -> Text {
  send_script(editor, one_fact(name, values), feedback)
}

pub fn published(
  editor: TestClient,
  values: [Text],
  feedback: Feedback = :at_the_end,
  name: FactName = "Magnitude",
) -> Text {
  id = drafted(editor, values, feedback, name: name)
  change_status(editor, id, :open)
  id
}

pub fn published_sample(editor: TestClient) -> Text {
  id = editor.send(Server.drills.add_sample())
  change_status(editor, id, :open)
  id
}

pub fn change_status(editor: TestClient, id: Str, status: Status) {
  editor.send(Server.drills.set_status(Seen.of(manuscript(editor, id).version), status))
}

pub fn manuscript(editor: TestClient, id: Str) -> Manuscript {
  editor.send(Server.manuscripts.one(id))
}

// Answers the first question that's still open.
pub fn choose_first(editor: TestClient, id: Str, sameness: Sameness) {
  question = manuscript(editor, id).questions.first_where(it => it.sameness is none) else never
  editor.send(Server.writing.choose(id, Seen.of(question), sameness))
}

// ## Taking a drill

// Opens a bulletin for each summary, and saves that. A summary is its fields, with bars between.
pub fn take_drill(trainee: TestClient, id: Str, summaries: [Text], from: Int = 1) {
  for at, summary in summaries {
    answers = summary.split('|').list().map(answer => Answer(answer))
    trainee.send(Server.desk.open_bulletin(id, from + at))
    trainee.send(Server.desk.save_summary(id, from + at, answers))
  }
}

// Ann keeps "M5.8" on air after its correction, and Bo drops his "m 5.8" in time.
pub fn sample_with_m58(editor: TestClient) -> Text {
  id = published_sample(editor)
  take_drill(joined("Ann"), id, [
    "M5.8|||||", "M5.8|||||", "M5.8|||||", "5.8|||||", "6.1|||||", "6.1|||||", "6.1|||||",
  ])
  take_drill(joined("Bo"), id, [
    "m 5.8|||||", "m 5.8|||||", "6.1|||||", "6.1|||||", "6.1|||||", "6.1|||||", "6.1|||||",
  ])
  id
}

pub fn sitting_of(name: Str, id: Str) -> Sitting {
  signed_in(name).send(Server.desk.my_sitting(id))
}

pub fn saved_answers(trainee: TestClient, id: Str) -> List<Text> {
  rounds = trainee.send(Server.desk.my_sitting(id)).rounds
  rounds.filter_map(round => round.answers.map(answers => answers.join("|")))
}

// ## Reading a run's verdicts
// These give one fact's verdicts as a letter for each marked summary. So "ccomn" is current twice,
// and then outdated, missing and never reported.

// A letter is a capital where the mark mentions a ruling.
pub fn verdicts_in(sitting: Sitting, field: Int = 0) -> Text {
  marks = sitting.rounds.filter_map(round => round.marks.map(all => copy all[field]))
  marks.map(mark => letter_of(mark.verdict.name, is_ruled: mark.read_as is not none)).join("")
}

// The first fact's, in a replay's grid. That never mentions a ruling.
pub fn verdicts_on(tab: BrowserTab) -> Text {
  tab.texts(css(".fact-grid tbody tr:first-child .verdict")).map(label => letter_of(label)).join("")
}

fn letter_of(verdict: Str, is_ruled: Bool = false) -> Text {
  letter = verdict.first_bytes(1)
  if is_ruled { letter.upper_ascii() } else { letter.lower_ascii() }
}

// ## Ruling

// What the editor now sees of this wording, or would if it were listed with no ruling.
pub fn seen_of(editor: TestClient, id: Str, text: Str, field: Int = 0) -> Seen<Subject> {
  (facts, gist) = (editor.send(Server.wordings.of_drill(id)), wording.gist(text))
  ruling = facts[field].wordings.first_where(it => it.subject.gist == gist)?.subject.ruling
  Seen.of(Subject { fact_id: facts[field].fact.id, gist, ruling })
}

pub fn rule_on(editor: TestClient, id: Str, text: Str, sense: Sense?, field: Int = 0) {
  seen = seen_of(editor, id, text, field: field)
  match sense {
    some(chosen) => editor.send(Server.rulings.rule(id, seen, chosen))
    none => editor.send(Server.rulings.remove(id, seen))
  }
}

// ## On the page

pub fn click_each(tab: BrowserTab, labels: [Str]) {
  for label in labels { tab.click(label) }
}

pub fn go_on_air(tab: BrowserTab, number: Int, answer: Str) {
  tab.click("Open bulletin {number}")
  tab.type("Magnitude", answer)
  tab.click("Save summary")
}

pub fn reasons_at(tab: BrowserTab, number: Int) -> List<Text> {
  tab.click(css("[role=tab]", text: "Bulletin {number}"))
  tab.texts(css(".why"))
}
