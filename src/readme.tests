// Follows the example in README.md, press by press. If this has to change, so does that.
import test_tabs { css, open_tab }
import server/scenarios { wait }
import ./account { join_by_form, sign_in_by_form }
import ./main { play }
import ./scenes { click_each, reasons_at }

// The fields that change in each summary, and what's typed in them.
const typing: List<List<(Text, Text)>> = [
  [("Magnitude", "5.8"), ("Depth (km)", "10")],
  [("Worst-hit district", "Saltmarket")],
  [
    ("People injured", "12"), ("Collapsed bridge", "Tern Bridge"),
    ("Tsunami advisory", "In effect"),
  ],
  [("Worst-hit district", "Ropewalk")],
  [("Magnitude", "6.1"), ("People injured", "about 9"), ("Collapsed bridge", "")],
  [("Depth (km)", "18"), ("People injured", "9"), ("Tsunami advisory", "Lifted")],
  [],
]

test "the example in README.md runs as shown" with scenarios, test_tabs {
  set_time_limit(5m)
  play(() => {
    editor = open_tab("/")
    sign_in_by_form(editor, "admin", "a-password")
    click_each(editor, ["Add the sample drill", "Publish", "Publish it"])

    ann = open_tab("/", browser: "private")
    join_by_form(ann, "Ann")
    ann.click("Start Morning quake off Port Averil")
    for at, fields in typing {
      ann.click("Open bulletin {at + 1}")
      for (label, answer) in fields { ann.type(label, answer) }
      ann.click("Save summary")
    }

    expect ann.texts(css(".tally dd")) == ["38", "2", "1", "1"]
    expect ann.is_visible("4 of 6 caught at once")
    expect ann.texts(css(".outcome")).filter(it => it != "Caught")
      == ["Overlooked Lingered for 2 bulletins", "Fumbled Missing or never reported"]
    expect reasons_at(ann, 2) == ["The latest word was “In effect”, in bulletin 2."]
    for number in 3..=4 {
      expect reasons_at(ann, number) == ["The latest word was “6.1”, in bulletin 3."]
    }

    expect reasons_at(ann, 5)
      == ["No bulletin had said this. The latest word was “9”, in bulletin 5."]

    editor.click("Results")
    expect editor.texts(css(".stats dd")) == ["1 of 1", "38 of 42", "1 of 6", "2.0 bulletins"]
    expect editor.texts(css(".correction .revision"))[0] == "5.8 → 6.1"
    expect editor.texts(css(".oversights a")) == ["Ann · 2"]

    menu = "Rule on “about 9” for People injured"
    click_each(editor, ["1 wording needs a ruling", menu, "9 (bulletin 5)", "Results"])
    wait(10s)
    expect editor.texts(css(".stats dd"))[1] == "39 of 42"
    expect ann.texts(css(".read-as")) == ["An editor read this as 9"]
  })
}
