// Scenes for the screen where editors read and write a script.
import test_tabs { BrowserTab, css }
import server/scenarios
import ./account { signed_in }
import ./drills { drafted }
import ./main { play }

with scenarios, test_tabs

test "the script says what each bulletin does, and the answer key follows the latest word" {
  play(() => {
    eve = signed_in("admin")
    tab = eve.open_tab("/drills/{drafted(eve, ["", "5.8", "6.1", "", "6.1", "x"])}/script")
    expect tab.texts(css(".statements li")) == [
      "Sets Magnitude: 5.8",
      "Corrects Magnitude: 5.8 → 6.1",
      "Repeats Magnitude: 6.1",
      "Withdraws Magnitude: 6.1",
    ]
    expect tab.texts(css(".square span")) == ["—", "5.8", "6.1", "6.1", "6.1", "—"]
    expect tab.texts(css(".square small")) == ["Set", "Corrected", "Repeated", "Withdrawn"]
    expect tab.texts(css(".wire .tape")) == List.filled(6, "Drill · not a real event")
  })
}

test "an editor loads the sample, publishes and closes it, and deletes a copy" {
  play(() => {
    tab = signed_in("admin").open_tab("/")
    tab.click("Add the sample drill")
    expect tab.is_visible("This drill is ready to publish.")
    click_each(tab, ["Publish", "Publish it", "Close drill", "Close it"])
    expect tab.is_visible("Closed")

    click_each(tab, ["Reopen", "More", "Make a copy"])
    expect tab.texts(css("h1")) == ["Morning quake off Port Averil (copy)"]
    click_each(tab, ["More", "Delete draft", "Delete it"])
    expect tab.address() == "/" and tab.texts(css(".drill-card .badge")) == ["Open"]
  })
}

pub fn click_each(tab: BrowserTab, labels: [Str]) {
  for label in labels { tab.click(label) }
}
