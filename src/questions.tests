import calls { Edit, Seen }
import tasks
import server/scenarios { TestClient }
import ../share/verdict { Verdict }
import ./account { joined, signed_in }
import ./drills
import ./main { play, play_with_old_drill }
import ./marking { Marker }
import ./people { invited }
import ./results
import ./scenes { change_status, choose_first, drafted, manuscript, take_drill }
import ./script { FactName, Label, Script, choosing, gives, one_fact, saying, toll }
import ./writing

// Each question's two bulletins, and its answer.
fn outline(asked: [Question]) -> List<Text> {
  asked.map(it => "{it.earlier.number}-{it.later.number} {it.sameness?.name else "open"}")
}

fn asked_of(written: Script) -> List<Text> {
  outline(about(written.facts[0], history.of(written.facts[0], written.bulletins)))
}

fn asked_under(name: FactName, values: [Text]) -> List<Text> { asked_of(one_fact(name, values)) }

test "the editor is asked about a reworded value, even one that was replaced in between" {
  expect asked_under("Warning issued or lifted", [
    "Warning", each("", "x", "None"), "Warning lifted",
  ]) == ["1-3 open"]
  expect asked_under("District", ["Saltmarket", "Salt market"]) == ["1-2 open"]
}

test "nothing is asked about the same text, or about a value that's plainly another" {
  expect asked_under("People injured", ["12", each("12", " 12\u{a0}", "9")]).is_empty()
  expect asked_under("District", ["Saltmarket", "saltmarket", "Évora", "ÉVORA"]).is_empty()
  expect asked_under("Warning in force", ["Active", each("Inactive", "Inactive=Active")]).is_empty()
  expect asked_under("Tsunami advisory", ["Lifted=cancelled", "Cancelled"]).is_empty()
}

test "a pair of texts is asked about once" {
  written = one_fact(toll, ["2 / 14", "14 / 2", "2 / 14", "14 / 2"])
  sameness = each(Sameness.same, Sameness.different)
  expect asked_of(written) == ["1-2 open"]
  expect asked_of(choosing(written, 1, 2, sameness)) == ["1-2 {sameness.name}"]
}

test "a value that differs from one may still be an earlier one" {
  written = choosing(one_fact(toll, ["2 / 14", "14 / 2", "Two / 14"]), 1, 2, :different)
  expect asked_of(written) == ["1-2 different", "2-3 open"]
  expect asked_of(choosing(written, 2, 3, :different))
    == ["1-2 different", "2-3 different", "1-3 open"]
}

test "the question is about the wording that no answer could tell apart, if there's one" {
  expect asked_under("Intensity", ["I-II", "Intensity I-II", "III"]) == ["1-2 open", "1-3 open"]
}

// Matching takes each of these for all the others. No answer can tell two of one `kind` apart.
table Reworded | text: Str   | kind: Int {
  plain        | "2 / 14"    | 0
  with_comma   | "2, 14"     | 0
  swapped      | "14 / 2"    | 1
  spelled      | "Two / 14"  | 2
  shouted      | " TWO / 14" | 2
  linked       | "14 and 2"  | 3
}

type Dispatches = List<Reworded?> where it.size <= 8
type Meant = Int where 0 <= it <= 2

// The editor has a value in mind for each kind, and none is a withdrawal.
test "the marks follow what the editor meant, however it's worded" (
  dispatches: Dispatches,
  meant: [Meant; 4],
) {
  var written = one_fact(toll, dispatches.map(it => "{it?.text else "x"}"))
  values = dispatches.map(dispatch => dispatch.map(it => meant[it.kind]))
  fact = copy written.facts[0]
  while about(fact, history.of(fact, written.bulletins)).first_where(it => it.sameness is none)
      is some(question) {
    (earlier, later) = (question.earlier.number, question.later.number)
    is_same = values[earlier - 1] == values[later - 1]
    written = choosing(written, earlier, later, if is_same { :same } else { :different })
  }

  for at, step in history.steps(fact, written.bulletins) {
    if at > 0 and values[at] is not none and values[at - 1] is not none {
      expect step.change == if values[at] == values[at - 1] { :repeats } else { :corrects }
    }

    marker = Marker(written.through(at + 1).script)
    for given_at, dispatch in dispatches[..at + 1] {
      answer = dispatch?.text else continue
      expected: Verdict = if values[given_at] == values[at] { :current } else { :outdated }
      expect marker.mark_all(List.filled(at + 1, [answer]))[at][0].verdict == expected
    }
  }
}

fn asked_in(editor: TestClient, id: Str) -> List<Text> { outline(manuscript(editor, id).questions) }

fn reword(editor: TestClient, id: Str, number: Int, value: Value) {
  was = manuscript(editor, id)
  bulletin = was.bulletins[number - 1]
  change = Edit.of(bulletin.content, saying("It is {value}.", [gives(was.facts[0].id, value)]))
  _ = editor.send(Server.writing.update_bulletin(id, bulletin.id, change))
}

test "an edit that puts another pair of texts in question asks again" with scenarios {
  play(() => {
    eve = signed_in("admin")
    id = drafted(eve, ["12", "Twelve"], name: "People injured")
    choose_first(eve, id, :same)
    reword(eve, id, 2, "twelve ")
    expect asked_in(eve, id) == ["1-2 same"]

    reword(eve, id, each(1, 2), "12 people")
    expect asked_in(eve, id) == ["1-2 open"]
    expect change_status(eve, id, :open) fails e and e.message.contains("the same value")

    reword(eve, id, 1, "12")
    reword(eve, id, 2, each("12", "9"))
    expect asked_in(eve, id).is_empty()
    change_status(eve, id, :open)
  })
}

test "a choice follows its texts when bulletins are moved or removed" with scenarios {
  play(() => {
    eve = signed_in("admin")
    id = drafted(eve, ["2 / 14", "14 / 2", "14 / 2", "Fourteen / 2"], name: toll)
    choose_first(eve, id, :different)
    choose_first(eve, id, :same)
    eve.send(Server.writing.remove_bulletin(id, Seen.of(manuscript(eve, id).bulletins[1])))
    expect asked_in(eve, id) == ["1-2 different", "2-3 same"]

    ids = manuscript(eve, id).bulletins.map(it => copy it.id)
    eve.send(Server.writing.move_bulletin(id, ids[1], ids[0]))
    expect asked_in(eve, id) == ["1-2 different", "2-3 open"]
  })
}

test "renaming a fact can raise a question, and one fact's choice isn't another's" with scenarios {
  play(() => {
    eve = signed_in("admin")
    id = drafted(eve, ["Warning", "Warning lifted"], name: "Status")
    expect asked_in(eve, id).is_empty()
    fact = copy manuscript(eve, id).facts[0]
    renaming = Edit.of(fact.label, Label { name: "Warning issued or lifted" })
    _ = eve.send(Server.writing.update_fact(id, fact.id, renaming))
    choose_first(eve, id, :different)

    other_id = eve.send(Server.writing.add_fact(id, Label { name: "Lifted" }))
    for value in ["Warning", "Warning lifted"] {
      _ = eve.send(Server.writing.add_bulletin(id, saying(value, [gives(other_id, value)])))
    }

    expect asked_in(eve, id) == ["1-2 different", "3-4 open"]
  })
}

test "values that no answer could tell apart can't be called different" with scenarios {
  play(() => {
    eve = signed_in("admin")
    (was, now) = each(("I-II", "III"), ("VI-", "VI"), ("6.1", "6.10"))
    id = drafted(eve, [was, now], name: "Intensity")
    expect choose_first(eve, id, :different) fails e and e.message.contains("reword one")
    expect asked_in(eve, id) == ["1-2 open"]

    reword(eve, id, 1, "I to II")
    expect asked_in(eve, id).is_empty() and manuscript(eve, id).steps[0][1].change is :corrects
  })
}

test "a choice from an old screen is refused, and so is the second of two at once" with scenarios {
  play(() => {
    (eve, (ed, _)) = (signed_in("admin"), invited("ed", :editor))
    id = drafted(eve, ["2 / 14", "14 / 2"], name: toll)
    (editors, seen) = ([copy eve, ed], Seen.of(manuscript(eve, id).questions[0]))
    statuses = tasks.map_index(2, i => {
      editors[i].post_call(Server.writing.choose(id, seen, Sameness.all[i])).status()
    })

    expect statuses.count(it => it == 200) == 1
    expect asked_in(eve, id) == ["1-2 {Sameness.all[statuses.find(200) else never].name}"]

    reword(eve, id, 2, "Fourteen / 2")
    expect eve.send(Server.writing.choose(id, seen, :same)) fails e
      and e.message.contains("changed those bulletins")
    expect asked_in(eve, id) == ["1-2 open"]
  })
}

test "a drill that was published without a choice keeps its repeats, but its copy asks"
    with scenarios {
  play_with_old_drill(one_fact(toll, ["2 / 14", "14 / 2", ""]), () => {
    eve = signed_in("admin")
    take_drill(joined("cy"), "old", List.filled(3, "2 / 14"))
    change_status(eve, "old", :closed)
    change_status(eve, "old", :open)
    found = eve.send(Server.results.of_drill("old"))
    expect found.trainees[0].tally.current == 3 and found.corrections.is_empty()
    expect asked_in(eve, "old").is_empty()

    id = eve.send(Server.drills.duplicate("old"))
    expect change_status(eve, id, :open) fails e and e.message.contains("the same value")
    choose_first(eve, id, :different)
    change_status(eve, id, :open)
    expect eve.send(Server.results.of_drill("old")) == found
  })
}

test "a drill that was published without a choice asks once it's a draft again" with scenarios {
  play_with_old_drill(one_fact(toll, ["2 / 14", "14 / 2"]), () => {
    eve = signed_in("admin")
    change_status(eve, "old", :draft)
    expect asked_in(eve, "old") == ["1-2 open"]
    expect change_status(eve, "old", :open) fails e and e.message.contains("the same value")
  })
}

test "a Turkish name in capitals is a repeat, and nothing is asked" with scenarios {
  play(() => {
    eve = signed_in("admin")
    id = drafted(eve, ["Kadıköy", "KADIKÖY"], name: "District")
    expect asked_in(eve, id).is_empty()
    change_status(eve, id, :open)
    take_drill(joined("ann"), id, ["Kadıköy", "Kadıköy"])
    found = eve.send(Server.results.of_drill(id))
    expect found.corrections.is_empty() and found.trainees[0].tally.current == 2
  })
}
