import test_tabs { css }
import server/scenarios { anonymous }
import ./account { joined, signed_in }
import ./drill { Feedback, Title }
import ./main { play }

pub fn titled(title: Title, feedback: Feedback = :at_the_end) -> Details {
  Details { title, briefing: "", feedback }
}

test "an editor's drills are listed, newest first" with scenarios, test_tabs {
  play(() => {
    tab = signed_in("admin").open_tab("/")
    expect tab.is_visible("No drills yet")
    for title in ["Night quake", "Aftershocks"] {
      tab.click("New drill")
      tab.type("Title", title)
      tab.click("Create draft")
      tab.visit("/")
    }

    expect tab.texts(css(".drill-card h2")) == ["Aftershocks", "Night quake"]
  })
}

test "neither a trainee nor a visitor can create a drill" with scenarios {
  play(() => {
    creating = Server.drills.create(titled("Mine"))
    expect joined("ann").send(creating) fails e and e.kind is :forbidden
    expect anonymous().send(creating) fails e and e.kind is :signed_out
  })
}
