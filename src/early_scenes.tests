// Scenes in which answers are aired before their bulletins.
import test_tabs { BrowserTab, css }
import server/scenarios { TestClient, wait }
import ./account { joined, signed_in }
import ./desk
import ./main { play }
import ./scenes {
  change_status, go_on_air, published, published_sample, reasons_at, rule_on, take_drill,
  verdicts_on,
}

with scenarios, test_tabs

const still_first_magnitude = "The latest word was “5.8”, in bulletin 1."
const nothing_yet = "There was nothing to report yet."
const unsaid = "No bulletin had said this."

fn early_until(number: Int) -> Text {
  "Aired early. No bulletin said this until bulletin {number}."
}

fn own_replay(name: Str, id: Str) -> BrowserTab { signed_in(name).open_tab("/drills/{id}") }

fn editors_replay(editor: TestClient, name: Str, id: Str) -> BrowserTab {
  tab = editor.open_tab("/drills/{id}/results")
  tab.click(css(".trainees a", text: name))
  tab
}

// Each trainee's name, and their counts under Never reported and Early.
fn counts_on(tab: BrowserTab) -> List<Text> {
  cells = tab.texts(css(".trainees tbody :is(th, td)"))
  cells.chunks(9).map(row => "{row[0]} {row[6]} {row[7]}")
}

fn counts_for(editor: TestClient, id: Str) -> List<Text> {
  counts_on(editor.open_tab("/drills/{id}/results"))
}

// What a replay says about the answers in this summary that are never reported.
fn unreported_at(tab: BrowserTab, number: Int) -> List<Text> {
  reasons_at(tab, number).filter(why => why.contains("No bulletin"))
}

// The replay has summaries 1 and 2 early for bulletin 3, and the rest current.
fn expect_early_for_third(tab: BrowserTab) {
  expect verdicts_on(tab) == "nnccccc" and tab.texts(css(".outcome"))[0] == "Caught"
  for number in 1..=2 {
    expect unreported_at(tab, number) == [
      "Aired early. No bulletin said this until bulletin 3. The latest word was “5.8”, in bulletin 1.",
    ]
    expect tab.count(css(".read-as")) == 0
  }

  expect unreported_at(tab, 3).is_empty()
}

test "a lucky guess is early in both replays, unless it's ruled to mean an earlier value" {
  set_time_limit(5m)
  play(() => {
    eve = signed_in("admin")
    id = published_sample(eve)
    take_drill(joined("Ann"), id, ["6.1|||||"; 7])
    expect_early_for_third(own_replay("Ann", id))
    expect_early_for_third(editors_replay(eve, "Ann", id))
    expect counts_for(eve, id) == ["Ann 2 2"]

    rule_on(eve, id, "6.1", :means("5.8"))
    tab = own_replay("Ann", id)
    expect verdicts_on(tab) == "ccccccc" and unreported_at(tab, 1).is_empty()
    expect counts_for(eve, id) == ["Ann 0 0"]

    rule_on(eve, id, "6.1", :never_reported)
    expect_early_for_third(own_replay("Ann", id))
    expect counts_for(eve, id) == ["Ann 2 2"]
  })
}

test "an answer is early for a value that's replaced later, or that's spelled another way" {
  set_time_limit(5m)
  play(() => {
    eve = signed_in("admin")
    id = published_sample(eve)
    take_drill(
      joined("Bo"),
      id,
      ["7.0|eighteen|Saltmarket|||"] + List<Text>.filled(6, "7.0||Saltmarket|||"),
    )
    tab = own_replay("Bo", id)
    expect unreported_at(tab, 1) == [
      "{unsaid} {still_first_magnitude}",
      "{early_until(6)} The latest word was “10 km”, in bulletin 1.",
      "{early_until(2)} {nothing_yet}",
    ]
    expect unreported_at(tab, 4) == ["{unsaid} The latest word was “6.1”, in bulletin 3."]
    expect counts_for(eve, id) == ["Bo 9 2"]
  })
}

test "an answer is early for a listed wording, but not for another fact's value" {
  set_time_limit(5m)
  play(() => {
    eve = signed_in("admin")
    id = published_sample(eve)
    take_drill(joined("Cy"), id, ["|12||||none"] + List<Text>.filled(6, "|||||"))
    expect unreported_at(own_replay("Cy", id), 1)
      == ["{unsaid} The latest word was “10 km”, in bulletin 1.", "{early_until(6)} {nothing_yet}"]
    expect counts_for(eve, id) == ["Cy 2 1"]
  })
}

test "a ruling makes a wording early, for as long as it stands" {
  set_time_limit(5m)
  play(() => {
    eve = signed_in("admin")
    id = published_sample(eve)
    take_drill(joined("Di"), id, ["M6.1|||||"; 7])
    (tab, results) = (own_replay("Di", id), eve.open_tab("/drills/{id}/results"))
    expect counts_on(results) == ["Di 7 0"]
    expect unreported_at(tab, 1) == ["{unsaid} {still_first_magnitude}"]

    rule_on(eve, id, "M6.1", :means("6.1"))
    wait(10s)
    expect_early_for_third(tab)
    expect counts_on(results) == ["Di 2 2"]

    rule_on(eve, id, "M6.1", none)
    wait(10s)
    expect unreported_at(tab, 1) == ["{unsaid} {still_first_magnitude}"]
    expect counts_on(results) == ["Di 7 0"]
  })
}

test "a value that comes back is only early before its first bulletin" {
  set_time_limit(5m)
  play(() => {
    eve = signed_in("admin")
    id = published(eve, ["5.8", "6.1", "5.8", "6.1"])
    take_drill(joined("Ed"), id, ["6.1"; 4])
    tab = own_replay("Ed", id)
    expect tab.texts(css(".square .verdict"))
      == ["Never reported", "Current", "Outdated", "Current"]
    expect reasons_at(tab, 1) == ["{early_until(2)} {still_first_magnitude}"]
    expect reasons_at(tab, 3) == ["The latest word was “5.8”, in bulletin 3."]
    expect counts_for(eve, id) == ["Ed 1 1"]
  })
}

test "an editor sees that an answer is early for a bulletin that its trainee hasn't opened" {
  set_time_limit(5m)
  play(() => {
    eve = signed_in("admin")
    id = published_sample(eve)
    take_drill(joined("Fay"), id, ["|||9||"])
    joined("Gus").send(Server.desk.open_bulletin(id, 1))
    expect unreported_at(editors_replay(eve, "Fay", id), 1) == ["{early_until(5)} {nothing_yet}"]
    expect reasons_at(editors_replay(eve, "Gus", id), 1).is_empty()
    expect counts_for(eve, id) == ["Fay 1 1", "Gus 0 0"]
  })
}

test "the trainees can be sorted by their early answers, in the column after Never reported" {
  set_time_limit(5m)
  play(() => {
    eve = signed_in("admin")
    id = published_sample(eve)
    take_drill(joined("Fay"), id, ["|||9||"])
    take_drill(joined("Gus"), id, ["7|7|7|7||"])
    take_drill(joined("Hal"), id, ["6.1|18||||"])
    tab = eve.open_tab("/drills/{id}/results")
    expect tab.texts(css(".trainees thead th"))[6..] == ["Never reported", "Early", "Last active"]

    header = css(".trainees thead button", text: "Early")
    tab.click(header)
    expect counts_on(tab) == ["Gus 4 0", "Fay 1 1", "Hal 2 2"]
    tab.click(header)
    expect counts_on(tab) == ["Hal 2 2", "Fay 1 1", "Gus 4 0"]
  })
}

test "once a drill is closed, a trainee is only told of a bulletin that they had opened" {
  set_time_limit(5m)
  play(() => {
    eve = signed_in("admin")
    id = published_sample(eve)
    take_drill(joined("Hal"), id, ["6.1||Saltmarket|||"])
    signed_in("Hal").send(Server.desk.open_bulletin(id, 2))
    expect signed_in("Hal").send(Server.desk.my_sitting(id)).rounds[0].early_until.is_empty()

    change_status(eve, id, :closed)
    district = "{early_until(2)} {nothing_yet}"
    expect unreported_at(own_replay("Hal", id), 1) == ["{unsaid} {still_first_magnitude}", district]
    expect unreported_at(editors_replay(eve, "Hal", id), 1)
      == ["{early_until(3)} {still_first_magnitude}", district]
  })
}

test "marks after each summary give no later bulletin away, in a drill or in its rehearsal" {
  set_time_limit(5m)
  play(() => {
    eve = signed_in("admin")
    id = published(eve, ["5.8", "6.1"], :after_each_summary)
    for tab in [joined("Ivy").open_tab("/drills/{id}"), eve.open_tab("/drills/{id}/rehearsal")] {
      go_on_air(tab, 1, "6.1")
      expect tab.texts(css(".why")) == ["{unsaid} {still_first_magnitude}"]
      go_on_air(tab, 2, "6.1")
      expect reasons_at(tab, 1) == ["{early_until(2)} {still_first_magnitude}"]
    }
  })
}
