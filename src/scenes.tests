// The steps that scenes share. A scene starts with `play`, from main.tests, and gets its users from
// account.tests and people.tests. script.tests has short ways to write a script.
import calls { Seen }
import test_tabs { BrowserTab, css }
import server/scenarios { TestClient }
import ./account { joined, signed_in }
import ./desk
import ./drill { Details, Feedback, Status, Title }
import ./drills
import ./manuscripts { Manuscript }
import ./ruling { Sense }
import ./rulings
import ./run { Answer }
import ./script { FactName, Sameness, Statement, one_fact, saying }
import ./sitting { Sitting }
import ./wording
import ./wordings { Subject }
import ./writing

// ## Writing and publishing a drill

pub fn titled(title: Title, feedback: Feedback = :at_the_end) -> Details {
  Details { title, briefing: "", feedback }
}

// Writes a draft with the script that `one_fact` makes, and returns its id.
pub fn drafted(
  editor: TestClient,
  values: [Text],
  feedback: Feedback = :at_the_end,
  name: FactName = "Magnitude",
) -> Text {
  written = one_fact(name, values)
  id = editor.send(Server.drills.create(titled("Quake", feedback)))
  fact_id = editor.send(Server.writing.add_fact(id, written.facts[0].label))
  for bulletin in written.bulletins {
    statements = bulletin.content.statements.map(it => Statement { ..it, fact_id })
    _ = editor.send(Server.writing.add_bulletin(id, saying(bulletin.content.wire.body, statements)))
  }

  id
}

pub fn published(editor: TestClient, values: [Text], feedback: Feedback = :at_the_end) -> Text {
  id = drafted(editor, values, feedback)
  change_status(editor, id, :open)
  id
}

pub fn published_sample(editor: TestClient) -> Text {
  id = editor.send(Server.drills.add_sample())
  change_status(editor, id, :open)
  id
}

pub fn change_status(editor: TestClient, id: Str, status: Status) {
  editor.send(Server.drills.set_status(Seen.of(manuscript(editor, id).version), status))
}

pub fn manuscript(editor: TestClient, id: Str) -> Manuscript {
  editor.send(Server.manuscripts.one(id))
}

// Answers the first question that's still open.
pub fn choose_first(editor: TestClient, id: Str, sameness: Sameness) {
  question = manuscript(editor, id).questions.first_where(it => it.sameness is none) else never
  editor.send(Server.writing.choose(id, Seen.of(question), sameness))
}

// ## Taking a drill

// Opens a bulletin for each answer, and saves that as its summary.
pub fn work_through(trainee: TestClient, id: Str, answers: [Str], from: Int = 1) {
  for at, answer in answers {
    trainee.send(Server.desk.open_bulletin(id, from + at))
    trainee.send(Server.desk.save_summary(id, from + at, [answer]))
  }
}

// Each summary is its fields, with bars between them.
pub fn take_drill(name: Str, id: Str, summaries: [Str], called: Text? = none) {
  trainee = joined(name, called: called)
  for at, summary in summaries {
    answers = summary.split('|').list().filter_map(answer => Answer.of(answer))
    trainee.send(Server.desk.open_bulletin(id, at + 1))
    trainee.send(Server.desk.save_summary(id, at + 1, answers))
  }
}

// Ann keeps "M5.8" on air after its correction, and Bo drops his "m 5.8" in time.
pub fn sample_with_m58(editor: TestClient) -> Text {
  id = published_sample(editor)
  take_drill("Ann", id, [
    "M5.8|||||", "M5.8|||||", "M5.8|||||", "5.8|||||", "6.1|||||", "6.1|||||", "6.1|||||",
  ])
  take_drill("Bo", id, [
    "m 5.8|||||", "m 5.8|||||", "6.1|||||", "6.1|||||", "6.1|||||", "6.1|||||", "6.1|||||",
  ])
  id
}

pub fn sitting_of(name: Str, id: Str) -> Sitting {
  signed_in(name).send(Server.desk.my_sitting(id))
}

pub fn saved_answers(trainee: TestClient, id: Str) -> List<Text> {
  rounds = trainee.send(Server.desk.my_sitting(id)).rounds
  rounds.filter_map(round => round.answers.map(answers => answers.join("|")))
}

// ## Ruling

// What the editor now sees of this wording, or would if it were listed with no ruling.
pub fn seen_of(editor: TestClient, id: Str, text: Str, field: Int = 0) -> Seen<Subject> {
  (facts, gist) = (editor.send(Server.wordings.of_drill(id)), wording.gist(text))
  ruling = facts[field].wordings.first_where(it => it.subject.gist == gist)?.subject.ruling
  Seen.of(Subject { fact_id: facts[field].fact.id, gist, ruling })
}

pub fn rule_on(editor: TestClient, id: Str, text: Str, sense: Sense?, field: Int = 0) {
  seen = seen_of(editor, id, text, field: field)
  match sense {
    some(chosen) => editor.send(Server.rulings.rule(id, seen, chosen))
    none => editor.send(Server.rulings.remove(id, seen))
  }
}

// ## On the page

pub fn click_each(tab: BrowserTab, labels: [Str]) {
  for label in labels { tab.click(label) }
}

pub fn go_on_air(tab: BrowserTab, number: Int, answer: Str) {
  tab.click("Open bulletin {number}")
  tab.type("Magnitude", answer)
  tab.click("Save summary")
}

pub fn reasons_at(tab: BrowserTab, number: Int) -> List<Text> {
  tab.click(css("[role=tab]", text: "Bulletin {number}"))
  tab.texts(css(".why"))
}
