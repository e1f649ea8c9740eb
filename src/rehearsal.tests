import test_tabs { css }
import server/scenarios
import ./account { joined, signed_in }
import ./drills { drafted, published }
import ./main { play }
import ./questions { choose_first }
import ./sitting { go_on_air }

with scenarios

test "an editor rehearses a draft and is marked, but isn't counted" with test_tabs {
  set_time_limit(5m)
  play(() => {
    eve = signed_in("admin")
    tab = eve.open_tab("/drills/{drafted(eve, ["5.8", "6.1", "x"])}/script")
    tab.click("Rehearsal")
    for number in 1..=3 { go_on_air(tab, number, "5.8") }
    expect tab.texts(css(".tally dd")) == ["1", "2", "0", "0"]
    tab.click("Start over")
    expect tab.is_visible("Open bulletin 1")
    tab.click("Results")
    expect tab.is_visible("Nobody has started this drill")
  })
}

test "a reworded value repeats in a rehearsal, until it's called different" with test_tabs {
  set_time_limit(5m)
  play(() => {
    eve = signed_in("admin")
    id = drafted(eve, ["6", "Six"])
    is_chosen = each(false, true)
    if is_chosen { choose_first(eve, id, :different) }
    tab = eve.open_tab("/drills/{id}/rehearsal")
    for number in 1..=2 { go_on_air(tab, number, "6") }
    expect tab.texts(css(".square .verdict"))
      == ["Current", if is_chosen { "Outdated" } else { "Current" }]
  })
}

test "a trainee can't rehearse, and summaries have to fit the script" {
  play(() => {
    eve = signed_in("admin")
    id = published(eve, ["5.8", "6.1"])
    expect joined("ann").send(Server.rehearsal.sitting_after(id, 2, [])) fails e
      and e.kind is :forbidden
    expect eve.send(Server.rehearsal.sitting_after(id, 3, [])) fails e and e.kind is :invalid
    expect eve.send(Server.rehearsal.sitting_after(id, 0, [["5.8"]])) fails e and e.kind is :invalid
    expect eve.send(Server.rehearsal.sitting_after(id, 1, [[]])) fails e and e.kind is :invalid
  })
}
