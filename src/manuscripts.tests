// Scenes for the screen where editors read and write a script.
import test_tabs { BrowserTab, css }
import server/scenarios
import ./account { signed_in }
import ./drills
import ./main { play }
import ./scenes { click_each, drafted }

with scenarios, test_tabs

test "the script says what each bulletin does, and the answer key follows the latest word" {
  set_time_limit(5m)
  play(() => {
    eve = signed_in("admin")
    tab = eve.open_tab("/drills/{drafted(eve, ["", "5.8", "6.1", "", "6.1", "x"])}/script")
    expect tab.texts(css(".statements li")) == [
      "Changes no fact", "Sets Magnitude: 5.8",
      "Corrects Magnitude: 5.8 → 6.1",
      "Changes no fact", "Repeats Magnitude: 6.1",
      "Withdraws Magnitude: 6.1",
    ]
    expect tab.texts(css(".square span")) == ["—", "5.8", "6.1", "6.1", "6.1", "—"]
    expect tab.texts(css(".square small")) == ["Set", "Corrected", "Repeated", "Withdrawn"]
    expect tab.texts(css(".wire .tape")) == List.filled(6, "Drill · not a real event")
  })
}

test "an editor loads the sample, publishes and closes it, and deletes a copy" {
  set_time_limit(5m)
  play(() => {
    tab = signed_in("admin").open_tab("/")
    tab.click("Add the sample drill")
    expect tab.is_visible("This drill is ready to publish.")
    click_each(tab, ["Publish", "Publish it", "Close drill", "Close it"])
    expect tab.is_visible("Closed")

    click_each(tab, ["Reopen", "More", "Make a copy"])
    expect tab.texts(css("h1")) == ["Drill Morning quake off Port Averil (copy)"]
    click_each(tab, ["More", "Delete draft", "Delete it"])
    expect tab.address() == "/" and tab.texts(css(".drill-card .badge")) == ["Open"]
  })
}

test "an editor writes a drill from nothing" {
  set_time_limit(5m)
  play(() => {
    tab = signed_in("admin").open_tab("/")
    tab.click("New drill")
    tab.type("Title", "Night quake")
    tab.click("Create draft")
    expect tab.is_visible("Add a fact for trainees to report.")
    tab.type("New fact", "Depth")
    tab.type("New fact's unit", "km")
    tab.click("Add fact")

    for depth in ["10", "18", ""] {
      click_each(tab, ["Add bulletin", "Mention Depth"])
      tab.type("Source", "Survey")
      tab.type("Text", "The depth: {depth}")
      expect tab.is_visible("Stands at 10 km") == (depth == "18")
      if depth == "" { tab.click("Withdraw Depth") } else { tab.type("Value of Depth", depth) }
      tab.click("Save bulletin")
    }

    expect tab.texts(css(".statements li"))
      == ["Sets Depth: 10 km", "Corrects Depth: 10 km → 18 km", "Withdraws Depth: 18 km"]
    expect tab.is_visible("This drill is ready to publish.")
  })
}

test "an editor reworks a draft, and is told what no longer fits" {
  set_time_limit(5m)
  play(() => {
    eve = signed_in("admin")
    tab = eve.open_tab("/drills/{drafted(eve, ["5.8", "x", "x"])}/script")
    tab.click("Edit details")
    tab.type("Title", "Second try")
    click_each(tab, ["Save details", "Edit Magnitude"])
    tab.type("Name", "Size")
    click_each(tab, ["Save fact", "Edit bulletin 3", "Withdraw Size"])
    tab.type("Value of Size", "6.3")
    tab.type("Time", "07:05")
    click_each(tab, ["Save bulletin", "Remove bulletin 1", "Remove it"])

    expect tab.texts(css("h1")) == ["Drill Second try"] and tab.is_visible("07:05")
    expect tab.texts(css(".alert")) == [
      "Bulletin 1 withdraws Size, which has no value at that point.",
      "Bulletin 2 gives Size as “6.3”, but its text doesn't.",
      "No fact is corrected or withdrawn, so nothing can become outdated.",
    ]
    click_each(tab, ["Remove Size", "Remove it"])
    expect tab.texts(css(".statements li")) == ["Changes no fact", "Changes no fact"]
  })
}

test "a half-written bulletin survives Escape, with its facts, and can then be saved" {
  set_time_limit(5m)
  play(() => {
    eve = signed_in("admin")
    tab = eve.open_tab("/drills/{drafted(eve, ["5.8"])}/script")
    click_each(tab, ["Add bulletin", "Mention Magnitude"])
    tab.type("Text", "It is now 6.1.")
    tab.type("Value of Magnitude", "6.1")
    tab.press("escape")

    tab.click("Add bulletin")
    expect tab.value("Text") == "It is now 6.1."
    tab.type("Source", "Survey")
    tab.click("Save bulletin")
    expect tab.texts(css(".statements li"))
      == ["Sets Magnitude: 5.8", "Corrects Magnitude: 5.8 → 6.1"]

    tab.click("Add bulletin")
    expect tab.value("Text") == ""
  })
}

test "what's typed in any dialog is kept until it's saved or canceled" {
  set_time_limit(5m)
  play(() => {
    eve = signed_in("admin")
    script_path = "/drills/{drafted(eve, ["5.8", "6.1"])}/script"
    (opener, name, field, saver) = each(
      ("New drill", "Title", "Briefing", "Create draft"),
      ("Edit details", "Title", "Briefing", "Save details"),
      ("Add bulletin", "Source", "Text", "Save bulletin"),
      ("Edit bulletin 2", "Source", "Text", "Save bulletin"),
    )
    path = if opener == "New drill" { "/" } else { script_path }
    tab = eve.open_tab(path)
    tab.click(opener)
    untouched = tab.value(field)
    tab.type(field, "Hard work")

    tab.press("escape")
    tab.click(opener)
    expect tab.value(field) == "Hard work"

    tab.reload()
    tab.click(opener)
    expect tab.value(field) == "Hard work"

    click_each(tab, ["Cancel", opener])
    expect tab.value(field) == untouched and not tab.has_text(css("body"), "Hard work")

    for label in [name, field] { tab.type(label, "Done") }
    tab.click(saver)
    tab.visit(path)
    expect tab.is_visible("Done") and not tab.has_text(css("body"), "hasn't been saved")
  })
}

test "moving a bulletin changes which value corrects which" {
  set_time_limit(5m)
  play(() => {
    eve = signed_in("admin")
    tab = eve.open_tab("/drills/{drafted(eve, ["5.8", "6.1"])}/script")
    tab.click(css("li:first-child > .sortable-handle"))
    tab.press("arrowdown")
    tab.press("enter")
    expect tab.texts(css(".statements li"))
      == ["Sets Magnitude: 6.1", "Corrects Magnitude: 6.1 → 5.8"]
  })
}

test "on a phone, a bulletin's Remove button stays beside Edit" {
  set_time_limit(5m)
  play(() => {
    eve = signed_in("admin")
    tab = eve.open_tab("/drills/{eve.send(Server.drills.add_sample())}/script")
    for width in [320, 360, 390, 430] {
      tab.resize(width, 800)
      for number in 1..=7 {
        left = tab.bounding_box("Edit bulletin {number}")
        right = tab.bounding_box("Remove bulletin {number}")
        expect left.y == right.y and left.x + left.width <= right.x
        expect right.x + right.width <= F64(width)
      }
    }
  })
}

test "an editor says that a reworded value is the same, and is asked again after an edit" {
  set_time_limit(5m)
  play(() => {
    eve = signed_in("admin")
    tab = eve.open_tab(
      "/drills/{drafted(eve, ["12", "Twelve", "9"], name: "People injured")}/script"
    )
    expect tab.texts(css(".alert"))
      == ["Answer 1 question about reworded values before you publish."]
    expect tab.texts(css(".question strong")) == ["People injured"]
    expect tab.texts(css(".mention")) == ["Bulletin 1: “12”", "Bulletin 2: “Twelve”"]

    click_each(tab, ["Different value", "Same value"])
    expect tab.texts(css(".question [aria-pressed=true]")) == ["Same value"]
    expect tab.texts(css(".statements li"))[1] == "Repeats People injured: Twelve"
    expect tab.texts(css(".alert")) == ["This drill is ready to publish."]

    reword(tab, 2, "People injured", "12 people")
    expect tab.texts(css(".mention")) == ["Bulletin 1: “12”", "Bulletin 2: “12 people”"]
    expect tab.is_visible("Choose one") and tab.count(css(".question [aria-pressed=true]")) == 0
    tab.click("Same value")
    expect not tab.is_visible("Choose one")

    click_each(tab, ["Remove bulletin 2", "Remove it"])
    expect tab.count(css(".question")) == 0 and tab.count(css(".wire")) == 2
  })
}

test "an editor is told to reword values that marking can't tell apart" {
  set_time_limit(5m)
  play(() => {
    eve = signed_in("admin")
    tab = eve.open_tab("/drills/{drafted(eve, ["I-II", "III"], name: "Intensity")}/script")
    tab.click("Different value")
    expect tab.is_visible(
      "Marking can't tell “I-II” from “III”. To make them different values, reword one."
    )
    expect tab.is_visible("Choose one")

    reword(tab, 1, "Intensity", "I to II")
    expect tab.count(css(".question")) == 0
    expect tab.texts(css(".statements li"))[1] == "Corrects Intensity: I to II → III"
  })
}

fn reword(tab: BrowserTab, number: Int, name: Str, value: Str) {
  tab.click("Edit bulletin {number}")
  tab.type("Value of {name}", value)
  tab.click("Save bulletin")
}
