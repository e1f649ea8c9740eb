import calls { Seen }
import test_tabs { BrowserTab, css }
import server/scenarios { TestClient, wait }
import ./account { joined, signed_in }
import ./drills
import ./main { play }
import ./scenes { choose_first, drafted, go_on_air, manuscript, published }
import ./script { Label }
import ./writing

with scenarios

test "an editor rehearses a draft and is marked, but isn't counted" with test_tabs {
  set_time_limit(5m)
  play(() => {
    eve = signed_in("admin")
    tab = eve.open_tab("/drills/{drafted(eve, ["5.8", "6.1", "x"])}/script")
    tab.click("Rehearsal")
    for number in 1..=3 { go_on_air(tab, number, "5.8") }
    expect tab.texts(css(".tally dd")) == ["1", "2", "0", "0"]
    tab.click("Start over")
    expect tab.is_visible("Open bulletin 1")
    tab.click("Results")
    expect tab.is_visible("Nobody has started this drill")
  })
}

test "a reworded value repeats in a rehearsal, until it's called different" with test_tabs {
  set_time_limit(5m)
  play(() => {
    eve = signed_in("admin")
    id = drafted(eve, ["6", "Six"])
    is_chosen = each(false, true)
    if is_chosen { choose_first(eve, id, :different) }
    tab = eve.open_tab("/drills/{id}/rehearsal")
    for number in 1..=2 { go_on_air(tab, number, "6") }
    expect tab.texts(css(".square .verdict"))
      == ["Current", if is_chosen { "Outdated" } else { "Current" }]
  })
}

test "a trainee can't rehearse, and summaries have to fit the script" {
  play(() => {
    eve = signed_in("admin")
    id = published(eve, ["5.8", "6.1"])
    expect joined("ann").send(Server.rehearsal.sitting_after(id, 2, [])) fails e
      and e.kind is :forbidden
    expect eve.send(Server.rehearsal.sitting_after(id, 3, [])) fails e and e.kind is :invalid
    expect eve.send(Server.rehearsal.sitting_after(id, 0, [["5.8"]])) fails e and e.kind is :invalid
    expect eve.send(Server.rehearsal.sitting_after(id, 1, [[]])) fails e and e.kind is :invalid
  })
}

fn fields_on(tab: BrowserTab) -> List<Text> {
  tab.texts(css(".answer-field > span:first-child")).map(label => tab.value(label))
}

test "a rehearsal starts with empty fields after a fact is added or removed" with test_tabs {
  set_time_limit(5m)
  play(() => {
    eve = signed_in("admin")
    id = eve.send(Server.drills.add_sample())
    tab = eve.open_tab("/drills/{id}/rehearsal")
    tab.click("Open bulletin 1")
    tab.type("Magnitude", "5.8")
    tab.type("Depth (km)", "10")
    tab.click("Script")

    field_count = each(7, 5)
    if field_count == 7 {
      _ = eve.send(Server.writing.add_fact(id, Label { name: "Deaths" }))
    } else {
      eve.send(Server.writing.remove_fact(id, Seen.of(manuscript(eve, id).facts[0])))
    }

    tab.click("Rehearsal")
    tab.click("Open bulletin 1")
    expect fields_on(tab) == List.filled(field_count, "")
    tab.click("Save summary")
    expect tab.texts(css(".said")) == List.filled(field_count, "Left blank")
  })
}

test "a later summary has nothing of the last rehearsal, after Start over or a reload"
    with test_tabs {
  set_time_limit(5m)
  play(() => {
    eve = signed_in("admin")
    tab = eve.open_tab("/drills/{eve.send(Server.drills.add_sample())}/rehearsal")
    go_on_air(tab, 1, "5.8")
    tab.click("Open bulletin 2")
    tab.type("Depth (km)", "99")
    if each(true, false) { tab.click("Start over") } else { tab.reload() }

    go_on_air(tab, 1, "7.0")
    tab.click("Open bulletin 2")
    expect fields_on(tab) == ["7.0", "", "", "", "", ""]
    expect not tab.screen().contains("You typed") and not tab.screen().contains("99")
    tab.click("Save summary")
    expect tab.texts(css(".said")) == ["7.0"] + List<Text>.filled(5, "Left blank")
  })
}

// Another editor adds or removes the fact, while the rehearsal is on the screen.
type Ending =
  | starts_over
  | reloads
  | leaves_and_follows_link
  | leaves_and_goes_back
  | closes_tab
  | opens_second_tab
  | adds_fact
  | removes_fact

// How many summaries a rehearsal saves before the one that's only typed, and how it ends.
data Attempt { saved: Int, ending: Ending } where 0 <= saved <= 1
type Attempts = List<Attempt> where it.size <= 2  // The sample has room for two more facts.

// Returns the tab that the next rehearsal is in.
fn end_rehearsal(editor: TestClient, id: Str, tab: BrowserTab, ending: Ending) -> BrowserTab {
  was = manuscript(editor, id)
  match ending {
    :starts_over => tab.click("Start over")
    :reloads => tab.reload()
    :leaves_and_follows_link | :leaves_and_goes_back => {
      tab.click("Script")
      if ending is :leaves_and_goes_back { tab.back() } else { tab.click("Rehearsal") }
    }
    :closes_tab | :opens_second_tab => {
      if ending is :closes_tab { tab.close() }
      return editor.open_tab("/drills/{id}/rehearsal")
    }
    :adds_fact => {
      _ = editor.send(Server.writing.add_fact(id, Label { name: "Toll {was.version.revision}" }))
    }
    :removes_fact => editor.send(Server.writing.remove_fact(id, Seen.of(was.facts[0])))
  }

  wait(10s)
  tab
}

// One more rehearsal follows these, and gets as far as any of them.
fn expect_each_afresh(attempts: List<Attempt>) {
  eve = signed_in("admin")
  id = eve.send(Server.drills.add_sample())
  var tab = eve.open_tab("/drills/{id}/rehearsal")
  for at, attempt in attempts + [Attempt { saved: 1, ending: :starts_over }] {
    var expected = List<Text>.filled(manuscript(eve, id).facts.size, "")
    for number in 1..=attempt.saved + 1 {
      expect not tab.screen().contains("typed")
      tab.click("Open bulletin {number}")
      expect fields_on(tab) == expected and not tab.screen().contains("typed")
      tab.type("People injured", "typed in {at}")
      if number > attempt.saved { break }

      // Each summary starts as a copy of this rehearsal's last.
      tab.type("People injured", "aired in {at}")
      expected = fields_on(tab)
      tab.click("Save summary")
      expect tab.texts(css(".said strong")) == ["aired in {at}"]
    }

    tab = end_rehearsal(eve, id, tab, attempt.ending)
  }
}

test "a rehearsal starts afresh, however the last one ended" with test_tabs {
  set_time_limit(5m)
  play(() => expect_each_afresh([Attempt { saved: each(0, 1), ending: each(Ending.all) }]))
}

test "every rehearsal in a row starts afresh" (attempts: Attempts) with test_tabs {
  set_time_limit(5m)
  play(() => expect_each_afresh(attempts))
}
