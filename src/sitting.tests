// Scenes in which a trainee takes a drill through the page.
import test_tabs { css }
import server/scenarios { wait }
import ./account { joined, signed_in }
import ./drills
import ./main { play }
import ./scenes {
  change_status, drafted, go_on_air, published, published_sample, reasons_at, saved_answers,
  take_drill, titled,
}
import ./script { Label, gives, saying }
import ./writing

with scenarios, test_tabs

test "a trainee opens the bulletins in turn, and each summary starts from their last" {
  set_time_limit(5m)
  play(() => {
    _ = published(signed_in("admin"), ["5.8", "6.1", "x"])
    tab = joined("ann").open_tab("/")
    tab.click("Start Quake")
    go_on_air(tab, 1, "5.8")
    expect tab.texts(css(".copy")) == ["It is 5.8."] and tab.texts(css(".said")) == ["5.8"]
    expect tab.count(css("input")) == 0 and tab.is_visible("1 of 3 summaries saved")
    expect tab.is_visible(css(".wire .tape")) and tab.is_visible(css(".on-air .drill-tag"))

    go_on_air(tab, 2, "6.2")
    tab.click("Open bulletin 3")
    expect tab.value("Magnitude") == "6.2"
    tab.click("Earlier bulletins (2)")
    expect tab.texts(css(".copy")) == ["It is x.", "It is 6.1.", "It is 5.8."]
  })
}

test "a trainee's list has their own progress, and no drafts" {
  set_time_limit(5m)
  play(() => {
    (eve, ann) = (signed_in("admin"), joined("ann"))
    _ = drafted(eve, ["5.8"])
    expect ann.open_tab("/").is_visible("The wires are quiet")
    take_drill(ann, published(eve, ["5.8"]), ["5.8"])
    take_drill(ann, published(eve, ["5.8", "", "x"]), ["5.8", "5.8"])
    take_drill(joined("bo"), published(eve, ["5.8", "x"]), ["5.8"])

    tab = ann.open_tab("/")
    expect tab.texts(css(".drill-card a")) == ["Start", "Continue", "Review"]
    expect tab.texts(css(".progress"))
      == ["0 of 2 summaries saved", "2 of 3 summaries saved", "1 of 1 summary saved"]
    expect tab.count(css(".ticks .done")) == 3
  })
}

test "neither Enter nor a reload saves a summary, and what was typed stays" {
  set_time_limit(5m)
  play(() => {
    (ann, id) = (joined("ann"), published(signed_in("admin"), ["5.8", "6.1"]))
    tab = ann.open_tab("/drills/{id}")
    go_on_air(tab, 1, "5.8")
    tab.click("Open bulletin 2")
    tab.type("Magnitude", "6.1")
    tab.press_in("Magnitude", "enter")
    tab.reload()
    expect tab.value("Magnitude") == "6.1" and saved_answers(ann, id) == ["5.8"]
  })
}

test "a trainee's unsaved typing outlasts a reload, and can then be saved" {
  set_time_limit(5m)
  play(() => {
    (eve, ann) = (signed_in("admin"), joined("ann"))
    id = published_sample(eve)
    tab = ann.open_tab("/drills/{id}")
    go_on_air(tab, 1, "5.8")
    tab.click("Open bulletin 2")
    tab.type("Depth (km)", "99")
    tab.reload()
    expect tab.value("Depth (km)") == "99"
    tab.click("Save summary")
    expect saved_answers(ann, id) == ["5.8|||||", "5.8|99||||"]
  })
}

test "Enter doesn't save a summary while Shift is still held for a capital" {
  set_time_limit(5m)
  play(() => {
    (ann, id) = (joined("ann"), published(signed_in("admin"), ["VI"]))
    tab = ann.open_tab("/drills/{id}")
    tab.click("Open bulletin 1")
    tab.type("Magnitude", "V")
    tab.press_in("Magnitude", "shift+enter")
    expect saved_answers(ann, id).is_empty()
  })
}

test "no key saves a summary from a field, and Enter does from its button" {
  set_time_limit(5m)
  play(() => {
    (ann, id) = (joined("ann"), published(signed_in("admin"), ["Strong"]))
    tab = ann.open_tab("/drills/{id}")
    tab.click("Open bulletin 1")

    held = each("", "shift+", "ctrl+", "alt+", "meta+", "ctrl+shift+", "alt+shift+")

    // A spelling is on offer for "St", so its list hears the key too.
    for typed in ["St", "5.8"] {
      for key in ["enter", "escape", "tab", "arrowdown"] {
        tab.type("Magnitude", typed)
        tab.press_in("Magnitude", "{held}{key}")
        expect saved_answers(ann, id).is_empty()
      }
    }

    tab.press_in("Save summary", "enter")
    expect saved_answers(ann, id) == ["5.8"]
  })
}

test "a name's spelling is offered once it's been begun, if it's been released" {
  set_time_limit(5m)
  play(() => {
    (ann, id) = (joined("ann"), published(signed_in("admin"), ["Strong", "Stiff", "Mild", "Stark"]))
    take_drill(ann, id, ["", ""])
    tab = ann.open_tab("/drills/{id}")
    tab.click("Open bulletin 3")
    tab.type("Magnitude", "s")
    expect tab.count(css("[role=option]")) == 0
    tab.type("Magnitude", "st")
    expect tab.texts(css("[role=option]")) == ["Stiff", "Strong"]
    for key in ["arrowdown", "arrowdown", "enter"] { tab.press(key) }
    expect tab.value("Magnitude") == "Strong"
  })
}

test "a value with a digit is never offered" {
  set_time_limit(5m)
  play(() => {
    (eve, ann) = (signed_in("admin"), joined("ann"))
    id = published(eve, ["Coast road", "Route 7"], name: "Road closed")
    take_drill(ann, id, [""])
    tab = ann.open_tab("/drills/{id}")
    tab.click("Open bulletin 2")
    tab.type("Road closed", "Co")
    expect tab.texts(css("[role=option]")) == ["Coast road"]
    tab.type("Road closed", "Ro")
    expect tab.count(css("[role=option]")) == 0
  })
}

test "nothing is shown or announced when there's no spelling to offer" {
  set_time_limit(5m)
  play(() => {
    eve = signed_in("admin")
    id = published_sample(eve)
    tab = joined("ann").open_tab("/drills/{id}")
    go_on_air(tab, 1, "")
    tab.click("Open bulletin 2")
    announcers = css("[aria-live], [role=status], [role=alert]")
    (shown, announced) = (tab.texts(css("body")), tab.texts(announcers))

    district = "Worst-hit district"
    typing = [(district, "S"), (district, "Saltmarket"), (district, "Zzz"), ("Magnitude", "5.8")]
    for (field, typed) in typing {
      tab.type(field, typed)
      expect not tab.is_visible("No matches") and not tab.is_visible(css("[role=listbox]"))
      expect tab.texts(css("body")) == shown and tab.texts(announcers) == announced
    }

    tab.type(district, "Sal")
    expect tab.texts(css("[role=option]")) == ["Saltmarket"]
  })
}

test "a summary is saved once, whatever the network does" {
  set_time_limit(5m)
  play(() => {
    (ann, id) = (joined("ann"), published(signed_in("admin"), ["5.8", "6.1"]))
    tab = ann.open_tab("/drills/{id}")
    tab.click("Open bulletin 1")
    tab.type("Magnitude", "5.8")
    tab.set_network(each(:lost_request(1), :lost_reply(1), :repeat(5s)))
    tab.click("Save summary")
    wait(45s)
    expect saved_answers(ann, id) == ["5.8"] and tab.is_visible("Open bulletin 2")
    expect not tab.has_text(css("body"), "already saved")
  })
}

test "a late save from a second device is refused, and shows the summary that stands" {
  set_time_limit(5m)
  play(() => {
    (ann, id) = (joined("ann"), published(signed_in("admin"), ["5.8", "6.1"]))
    phone = ann.open_tab("/drills/{id}")
    phone.click("Open bulletin 1")
    phone.type("Magnitude", "5.8")
    phone.set_network(:late_request(2s))
    phone.click("Save summary")
    take_drill(ann, id, ["8.5"])
    wait(8s)
    expect phone.has_text(css("body"), "You've already saved your summary of bulletin 1")
    expect phone.texts(css(".said")) == ["8.5"]
  })
}

test "a field that's too long is explained, and nothing is saved" {
  set_time_limit(5m)
  play(() => {
    (ann, id) = (joined("ann"), published(signed_in("admin"), ["5.8"]))
    tab = ann.open_tab("/drills/{id}")
    go_on_air(tab, 1, "very ".repeat(30))
    expect tab.is_visible("Keep this to 120 characters.") and saved_answers(ann, id).is_empty()
  })
}

test "the debrief counts, places and explains every mark" {
  set_time_limit(5m)
  play(() => {
    id = published(signed_in("admin"), ["5.8", "6.1", "", "x", "6.3", "6.4", "6.5", ""])
    tab = joined("ann").open_tab("/drills/{id}")
    for at, answer in ["6.1", "5.8", "5.8", "5.8", "", "", "6.5", "6.3"] {
      expect tab.count(css(".verdict")) == 0
      go_on_air(tab, at + 1, answer)
    }

    expect tab.texts(css(".tally dt")) == ["Current", "Outdated", "Missing", "Never reported"]
    expect tab.texts(css(".tally dd")) == ["1", "4", "2", "1"]
    expect tab.texts(css(".square > span")) == ["6.1", "5.8", "5.8", "5.8", "—", "—", "6.5", "6.3"]
    expect tab.texts(css(".square .verdict")) == [
      "Never reported", "Outdated", "Outdated", "Outdated", "Missing", "Missing", "Current",
      "Outdated",
    ]
    expect tab.is_visible("1 of 4 caught at once")
    expect tab.texts(css(".revision")) == ["5.8 → 6.1", "6.1 → withdrawn", "6.3 → 6.4", "6.4 → 6.5"]
    expect tab.texts(css(".outcome")) == [
      "Overlooked Lingered for 3 bulletins",
      "Overlooked Lingered for 1 bulletin",
      "Fumbled Missing or never reported",
      "Caught",
    ]

    expect tab.texts(css(".why")) == [
      "Aired early. No bulletin said this until bulletin 2. The latest word was “5.8”, in bulletin 1.",
    ]
    expect reasons_at(tab, 3) == ["The latest word was “6.1”, in bulletin 2."]
    expect reasons_at(tab, 4) == ["Bulletin 2 corrected this. Bulletin 4 had withdrawn this fact."]
    expect reasons_at(tab, 5) == ["The latest word was “6.3”, in bulletin 5."]
    expect reasons_at(tab, 7).is_empty()
  })
}

test "a replay opens at the first slip, and says which bulletin withdrew an old value" {
  set_time_limit(5m)
  play(() => {
    (ann, id) = (joined("Ann"), published(signed_in("admin"), ["5.8", "x", "6.1"]))
    take_drill(ann, id, ["5.8", "", "5.8"])
    tab = ann.open_tab("/drills/{id}")
    expect tab.texts(css(".square .verdict")) == ["Current", "Current", "Outdated"]
    expect tab.texts(css(".revision, .outcome")) == ["5.8 → withdrawn", "Caught"]
    expect tab.texts(css("[role=tab][aria-selected=true]")) == ["Bulletin 3"]
    expect tab.texts(css(".why"))
      == ["Bulletin 2 withdrew this. The latest word was “6.1”, in bulletin 3."]
  })
}

test "a coached trainee sees each mark at once, and is told when the drill closes" {
  set_time_limit(5m)
  play(() => {
    eve = signed_in("admin")
    id = published(eve, ["5.8", "6.1", "x"], :after_each_summary)
    tab = joined("ann").open_tab("/drills/{id}")
    for number in 1..=2 { go_on_air(tab, number, "5.8") }
    expect tab.texts(css(".verdict")) == ["Outdated"]

    change_status(eve, id, :closed)
    wait(10s)
    expect tab.has_text(css("main"), "An editor has closed this drill.")
      and not tab.is_visible("Open bulletin 3")
    expect tab.texts(css(".outcome")) == ["Overlooked Still on air after 1 bulletin"]
  })
}

test "each field is saved under its own fact, and one that isn't touched is carried over" {
  set_time_limit(5m)
  play(() => {
    (eve, ann) = (signed_in("admin"), joined("ann"))
    id = published_sample(eve)
    tab = ann.open_tab("/drills/{id}")
    go_on_air(tab, 1, "5.8")
    tab.click("Open bulletin 2")
    tab.type("People injured", "3")
    tab.type("Depth (km)", "10")
    tab.click("Save summary")
    expect saved_answers(ann, id) == ["5.8|||||", "5.8|10||3||"]
  })
}

test "a unit is only added to a bare number, in a summary, a square and the latest word" {
  set_time_limit(5m)
  play(() => {
    eve = signed_in("admin")
    id = eve.send(Server.drills.create(titled("Quake")))
    facts = [("Magnitude", "Mw", "6.1"), ("Damage", "€", "€500"), ("Area", "km2", "40")]
    statements = facts.map(((name, unit, value)) => {
      gives(eve.send(Server.writing.add_fact(id, Label { name, unit })), value)
    })

    _ = eve.send(Server.writing.add_bulletin(id, saying("News.", statements)))
    change_status(eve, id, :open)
    take_drill(joined("Ann"), id, ["Mw 6.1|$500|40 km2"])
    take_drill(joined("Bo"), id, ["6.1|500|40"])

    ann = signed_in("Ann").open_tab("/drills/{id}")
    expect ann.texts(css(".said")) == ["Mw 6.1", "$500", "40 km2"]
    expect ann.texts(css(".square > span")) == ["Mw 6.1", "$500", "40 km2"]
    expect ann.texts(css(".square .verdict")) == ["Current", "Never reported", "Current"]
    expect ann.texts(css(".why"))
      == ["No bulletin had said this. The latest word was “€500”, in bulletin 1."]

    bo = signed_in("Bo").open_tab("/drills/{id}")
    expect bo.texts(css(".said")) == ["6.1 Mw", "500 €", "40 km2"]
    expect bo.texts(css(".square .verdict")) == ["Current", "Current", "Current"]
  })
}
