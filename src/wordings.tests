import test_tabs { BrowserTab, css }
import server/scenarios { anonymous, kill, start, wait }
import ./account { joined, signed_in }
import ./drills
import ./main { play }
import ./people { invited }
import ./scenes {
  change_status, click_each, published, published_sample, rule_on, sample_with_m58, take_drill,
}

with scenarios, test_tabs

// Each row of the screen's tables, with its summaries and trainees.
fn rows_on(tab: BrowserTab) -> List<Text> {
  tab.texts(css(".wordings tbody :is(th, td)")).chunks(5).map(cells => cells[..3].join("|"))
}

test "answers that marking can't tell apart are listed as one wording" {
  set_time_limit(5m)
  play(() => {
    eve = signed_in("admin")
    tab = eve.open_tab("/drills/{sample_with_m58(eve)}/script")
    tab.click("Wordings")
    expect tab.texts(css("h2")) == ["Magnitude"] and rows_on(tab) == ["M5.8|5|2"]
    expect tab.texts(css(".marks small")) == ["5 never reported"]
    expect tab.is_visible("Needs a ruling")
  })
}

test "an answer isn't counted once a bulletin has given or listed its words for that fact" {
  set_time_limit(5m)
  play(() => {
    eve = signed_in("admin")
    id = published_sample(eve)
    take_drill(joined("Ed"), id, ["6.1|?|saltmarket| |none|none"; 7])
    tab = eve.open_tab("/drills/{id}/wordings")
    expect tab.texts(css("h2"))
      == ["Magnitude", "Worst-hit district", "Collapsed bridge", "Tsunami advisory"]
    expect rows_on(tab) == ["6.1|2|1", "saltmarket|1|1", "none|7|1", "none|5|1"]
  })
}

test "the wordings that need a ruling come first, with the most summaries first" {
  set_time_limit(5m)
  play(() => {
    eve = signed_in("admin")
    id = published(eve, ["5.8", "", "6.1", "", ""])
    tab = eve.open_tab("/drills/{id}/wordings")
    expect tab.is_visible("No wordings yet")

    take_drill(joined("ann"), id, ["unknown", "big", "magnitude 5.8", "huge", "huge"])
    take_drill(joined("bo"), id, ["Magnitude 5.8", "Magnitude 5.8", "Magnitude 5.8"])
    wait(10s)
    expect rows_on(tab) == ["huge|2|1", "big|1|1", "magnitude 5.8|4|2", "unknown|1|1"]
    expect tab.texts(css(".marks small"))
      == ["2 never reported", "1 never reported", "2 current", "2 outdated", "1 missing"]
    expect tab.count(css(".wordings .badge")) == 2
  })
}

test "wordings with as many summaries are in the order of their letters, case aside" {
  set_time_limit(5m)
  play(() => {
    eve = signed_in("admin")
    id = published(eve, ["5.8", "", "", ""])
    take_drill(joined("Cy"), id, ["strong", "Big", "huge", "huge"])
    tab = eve.open_tab("/drills/{id}/results")
    tab.click("3 wordings need a ruling")
    expect rows_on(tab) == ["huge|2|1", "Big|1|1", "strong|1|1"]
  })
}

test "neither a trainee nor a visitor can read the list" {
  play(() => {
    listing = Server.wordings.of_drill(sample_with_m58(signed_in("admin")))
    expect signed_in("Ann").send(listing) fails e and e.kind is :forbidden
    expect anonymous().send(listing) fails e and e.kind is :signed_out
  })
}

const m58_menu = "Rule on “M5.8” for Magnitude"

test "an editor is offered each value once, and makes, changes and removes a ruling" {
  set_time_limit(5m)
  play(() => {
    eve = invited("eve", :editor, called: "Eve").0
    tab = eve.open_tab("/drills/{sample_with_m58(eve)}/wordings")
    tab.click(m58_menu)
    expect tab.texts(css("[role=menu] button"))
      == ["5.8 (bulletin 1)", "6.1 (bulletin 3)", "Blank", "Never reported"]
    tab.click("5.8 (bulletin 1)")
    wait(125s)
    expect tab.texts(css(".decided > *")) == ["“5.8”", "Eve, 2 minutes ago"]
    expect tab.texts(css(".marks small")) == ["4 current", "1 outdated"]

    tab.click(m58_menu)
    expect tab.texts(css("[aria-checked=true]")) == ["5.8 (bulletin 1)"]
    tab.click("Blank")
    expect tab.texts(css(".decided strong, .marks small")) == ["5 missing", "Blank"]

    click_each(tab, [m58_menu, "Remove ruling"])
    expect tab.texts(css(".decided, .marks small")) == ["5 never reported", "Needs a ruling"]
  })
}

test "a value has its unit in the menu, and in the replay that mentions the ruling" {
  set_time_limit(5m)
  play(() => {
    eve = signed_in("admin")
    id = published_sample(eve)
    take_drill(joined("Di"), id, ["|10 km deep||||"])
    tab = eve.open_tab("/drills/{id}/wordings")
    tab.click("Rule on “10 km deep” for Depth")
    expect tab.texts(css("[role=menu] button"))
      == ["10 km (bulletin 1)", "18 km (bulletin 6)", "Blank", "Never reported"]

    click_each(tab, ["10 km (bulletin 1)", "Results", "Di"])
    expect tab.texts(css(".aired .said"))[1] == "10 km deep"
    expect tab.texts(css(".aired .verdict"))[1] == "Current"
    expect tab.texts(css(".read-as")) == ["An editor read this as 10 km"]
  })
}

test "an editor whose screen is behind is told, and may then change the ruling" {
  set_time_limit(5m)
  play(() => {
    (eve, flo) =
      (invited("eve", :editor, called: "Eve").0, invited("flo", :editor, called: "Flo").0)
    id = sample_with_m58(eve)
    take_drill(joined("Cy"), id, ["big|||||"])  // Once "M5.8" is ruled on, it moves below this.
    change_status(eve, id, :closed)
    (first, second) = (eve.open_tab("/drills/{id}/wordings"), flo.open_tab("/drills/{id}/wordings"))

    // Her screen may also catch up just before she presses, which she could easily miss.
    is_behind = each(true, false)
    if is_behind { second.set_network(:offline) }
    second.click(m58_menu)
    click_each(first, [m58_menu, "5.8 (bulletin 1)"])
    wait(2s)
    expect rows_on(second)[0] == if is_behind { "M5.8|5|2" } else { "big|1|1" }
    second.click("Blank")
    second.set_network(:ok)
    wait(5s)
    expect second.has_text(
      css("body"),
      if is_behind {
        "Someone has just made, changed or removed this ruling"
      } else {
        "That wasn't saved, because this has changed"
      },
    )
    wait(2m)
    expect second.texts(css(".decided > *")) == ["Needs a ruling", "“5.8”", "Eve, 2 minutes ago"]

    click_each(second, [m58_menu, "Blank"])
    kill()
    start([])
    change_status(eve, id, :open)
    wait(3m)
    first.reload()
    expect first.texts(css(".decided > *")) == ["Needs a ruling", "Blank", "Flo, 3 minutes ago"]
  })
}

test "a copy lists a ruling that no summary has, and an editor is told if it has just gone" {
  set_time_limit(5m)
  play(() => {
    eve = signed_in("admin")
    id = sample_with_m58(eve)
    rule_on(eve, id, "M5.8", :means("5.8"))
    copy_id = eve.send(Server.drills.duplicate(id))
    tab = eve.open_tab("/drills/{copy_id}/wordings")
    expect rows_on(tab) == ["M5.8|0|0"] and tab.texts(css(".decided strong")) == ["“5.8”"]

    tab.set_network(:offline)
    rule_on(eve, copy_id, "M5.8", none)
    click_each(tab, [m58_menu, "Blank"])
    tab.set_network(:ok)
    wait(5s)
    expect tab.has_text(css("body"), "Someone has just made, changed or removed this ruling")
    expect tab.is_visible("No wordings yet")
  })
}

test "an editor can reach the last of 30 wordings, and give it the last of 30 values" {
  set_time_limit(5m)
  play(() => {
    (eve, ann) = (signed_in("admin"), joined("ann"))
    id = published(eve, List.filled_by(30, at => "{at + 10}"))
    for at in 0..30 { take_drill(ann, id, ["M{at + 10}"], from: at + 1) }
    tab = eve.open_tab("/drills/{id}/wordings")
    tab.resize(390, 600)
    click_each(tab, ["Next page", "Rule on “M39” for Magnitude", "39 (bulletin 30)"])
    expect tab.texts(css(".marks small")).last() == "1 current"
  })
}

// What each bulletin of a replay says about a ruling, or a dash.
fn notes_in_replay(tab: BrowserTab, bulletin_count: Int) -> List<Text> {
  List.filled_by(bulletin_count, at => {
    tab.click(css("[role=tab]", text: "Bulletin {at + 1}"))
    tab.texts(css(".read-as")).first() else "-"
  })
}

test "the results lead to the wordings that need a ruling, and both replays mention it" {
  set_time_limit(5m)
  play(() => {
    eve = signed_in("admin")
    id = sample_with_m58(eve)
    tab = eve.open_tab("/drills/{id}/results")
    expect tab.texts(css(".overlooked")).has("0 of 2 (1 fumbled)")
    click_each(tab, ["1 wording needs a ruling", m58_menu, "5.8 (bulletin 1)", "Results"])
    expect tab.is_visible("0 wordings need a ruling")
    expect tab.texts(css(".oversights a")) == ["Ann · 2"]

    tab.click("Ann")
    for replay in [tab, signed_in("Ann").open_tab("/drills/{id}")] {
      expect replay.texts(css(".square > span"))[..4] == ["M5.8", "M5.8", "M5.8", "5.8"]
      expect replay.texts(css(".square .verdict"))[..5]
        == ["Current", "Current", "Outdated", "Outdated", "Current"]
      expect replay.texts(css(".outcome"))[0] == "Overlooked Lingered for 2 bulletins"
      expect replay.texts(css(".said"))[0] == "M5.8"
      note = "An editor read this as 5.8"
      expect notes_in_replay(replay, 7) == [note, note, note, "-", "-", "-", "-"]
    }
  })
}

test "a replay says when an editor read an answer as a blank, or as never reported" {
  set_time_limit(5m)
  play(() => {
    (eve, ann) = (signed_in("admin"), joined("ann"))
    id = published(eve, ["5.8", "", ""])
    take_drill(ann, id, ["no idea", "magnitude 5.8", "7"])
    expect eve.open_tab("/drills/{id}/results").is_visible("2 wordings need a ruling")
    rule_on(eve, id, "no idea", :blank)
    for text in ["magnitude 5.8", "7"] { rule_on(eve, id, text, :never_reported) }
    expect notes_in_replay(ann.open_tab("/drills/{id}"), 3)
      == ["An editor read this as a blank", "An editor read this as never reported", "-"]
  })
}

test "the screen fits a small phone" {
  set_time_limit(5m)
  play(() => {
    eve = signed_in("admin")
    tab = eve.open_tab("/drills/{sample_with_m58(eve)}/wordings")
    tab.resize(320, 800)
    for target in ["Wordings", m58_menu] {
      box = tab.bounding_box(target)
      expect box.x + box.width <= 320.0 - 16.0
    }
  })
}
