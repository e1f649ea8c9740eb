// Short ways to write a script in a test.
import ./history
import ./history { Change }
import ./questions

pub fn gives(fact_id: Str, value: Value, alternatives: Alternatives = "") -> Statement {
  Statement { fact_id, given: Given { value, alternatives } }
}

pub fn withdraws(fact_id: Str) -> Statement { Statement { fact_id, given: none } }

pub fn saying(body: Body, statements: [Statement]) -> Content {
  Content { wire: Wire { source: "Survey", time: none, body }, statements }
}

// A script with one fact, and a bulletin for each value. "" is one that doesn't mention the fact,
// "x" withdraws it, and "a=b" gives a with b as an alternative.
pub fn one_fact(name: FactName, values: [Text]) -> Script {
  bulletins = List.filled_by(values.size, at => {
    (value, alternatives) = values[at].cut('=')
    statements: List<Statement> = match value {
      "" => []
      "x" => [withdraws("m")]
      else => [gives("m", value, alternatives: alternatives else "")]
    }

    Bulletin { id: "{at}", content: saying("It is {value}.", statements) }
  })

  Script { facts: [Fact { id: "m", label: Label { name } }], bulletins }
}

pub fn magnitudes(values: [Text]) -> Script { one_fact("Magnitude", values) }

// Under this name, matching takes "2 / 14" and "14 / 2" for one value.
pub const toll = "Dead / injured"

// This name sets two of its words against each other.
pub const tsunami = "Tsunami warning or advisory"

// The script once the editor has said this about the values of two of its bulletins.
pub fn choosing(take written: Script, earlier: Int, later: Int, sameness: Sameness) -> Script {
  values = written.bulletins.map(it => it.content.statements.first()?.given?.value)
  choice = Choice {
    fact_id: "m",
    earlier: values[earlier - 1] else never,
    later: values[later - 1] else never,
    sameness,
  }

  written.set_choices(written.choices() + [choice])
  written
}

test "a choice is kept with each bulletin that gives one of its texts after the other" {
  var written = choosing(magnitudes(["12", "Twelve", "9", " TWELVE", "12"]), 1, 2, :same)
  expect written.bulletins.map(it => it.choices.map(choice => copy choice.earlier).join("|"))
    == ["", "12", "", "12", "Twelve| TWELVE"]

  written = choosing(written, 4, 5, :different)
  expect written.choices().map(it => it.sameness) == List.filled(4, Sameness.different)

  choices = written.choices()
  written.bulletins.truncate(1)
  written.set_choices(choices)
  expect written.choices().is_empty()
}

test "a choice that version 1 saved reaches its texts in Turkish capitals, before it and after" {
  values: List<Text> = ["KADIKÖY / ŞİŞLİ", "Şişli / Kadıköy", "Kadıköy / Şişli", "ŞİŞLİ / KADIKÖY"]
  var saved = one_fact("District", values)
  (sameness, change) = each((Sameness.same, Change.repeats), (Sameness.different, Change.corrects))
  saved.bulletins[2].choices.push(Choice {
    fact_id: "m",
    earlier: values[1],
    later: values[2],
    sameness,
  })

  Script { facts, bulletins } =
    Script.upgrade(ScriptV1 { facts: saved.facts, bulletins: saved.bulletins })
  expect bulletins.map(it => it.content) == saved.bulletins.map(it => it.content)
  expect history.steps(facts[0], bulletins).map(it => it.change) == [:sets, change, change, change]
  expect questions.about(facts[0], history.of(facts[0], bulletins)).map(it => it.sameness)
    == [sameness]
}
