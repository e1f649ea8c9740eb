import test_tabs { css }
import server/scenarios { anonymous }
import ./account { joined, signed_in }
import ./main { play }
import ./scenes { change_status, choose_first, drafted, manuscript, published, titled }
import ./script { saying, toll }
import ./writing

test "an editor's drills are listed, newest first" with scenarios, test_tabs {
  play(() => {
    tab = signed_in("admin").open_tab("/")
    expect tab.is_visible("No drills yet")
    for title in ["Night quake", "Aftershocks"] {
      tab.click("New drill")
      tab.type("Title", title)
      tab.click("Create draft")
      tab.visit("/")
    }

    expect tab.texts(css(".drill-card h2")) == ["Aftershocks", "Night quake"]
  })
}

test "neither a trainee nor a visitor can create a drill" with scenarios {
  play(() => {
    creating = Server.drills.create(titled("Mine"))
    expect joined("ann").send(creating) fails e and e.kind is :forbidden
    expect anonymous().send(creating) fails e and e.kind is :signed_out
  })
}

test "a problem stops a drill from being published, but advice doesn't" with scenarios {
  play(() => {
    eve = signed_in("admin")
    expect change_status(eve, drafted(eve, ["x", "5.8"]), :open) fails e
      and e.message.contains("Bulletin 1 withdraws Magnitude")
    expect manuscript(eve, published(eve, ["5.8"])).status is :open
  })
}

test "a draft that may hide a correction waits for the editor's choice" with scenarios {
  play(() => {
    eve = signed_in("admin")
    id = drafted(eve, ["2 / 14", "14 / 2", ""], name: "Dead / injured")
    expect change_status(eve, id, each(:open, :closed)) fails e
      and e.message.contains("“2 / 14” in bulletin 1 and “14 / 2” in bulletin 2")
  })
}

test "nobody publishes or deletes a draft that has changed since they saw it" with scenarios {
  play(() => {
    eve = signed_in("admin")
    id = drafted(eve, ["5.8"])
    seen = Seen.of(manuscript(eve, id).version)
    _ = eve.send(Server.writing.add_bulletin(id, saying("Half written", [])))
    expect eve.send(Server.drills.set_status(seen, :open)) fails e and e.code == "changed_elsewhere"
    expect eve.send(Server.drills.delete(seen)) fails e and e.code == "changed_elsewhere"
  })
}

test "a published drill can't be changed or deleted, but its copy can" with scenarios {
  play(() => {
    eve = signed_in("admin")
    id = drafted(eve, ["5.8", "5.80", "6.1"])
    choose_first(eve, id, :same)
    question = copy manuscript(eve, id).questions[0]
    change_status(eve, id, :open)
    was = manuscript(eve, id)
    (fact, bulletin, other) = (was.facts[0], was.bulletins[0], saying("Other", []))
    replies = [
      eve.post_call(Server.drills.describe(id, Edit.of(was.details, titled("Other")))),
      eve.post_call(Server.drills.delete(Seen.of(was.version))),
      eve.post_call(Server.writing.add_fact(id, fact.label)),
      eve.post_call(Server.writing.update_fact(id, fact.id, Edit.of(fact.label, fact.label))),
      eve.post_call(Server.writing.remove_fact(id, Seen.of(fact))),
      eve.post_call(Server.writing.add_bulletin(id, other)),
      eve.post_call(
        Server.writing.update_bulletin(id, bulletin.id, Edit.of(bulletin.content, other))
      ),
      eve.post_call(Server.writing.move_bulletin(id, bulletin.id, none)),
      eve.post_call(Server.writing.remove_bulletin(id, Seen.of(bulletin))),
      eve.post_call(Server.writing.choose(id, Seen.of(question), :same)),
    ]
    expect replies.all(reply => reply.contains("This drill has been published"))

    new = manuscript(eve, eve.send(Server.drills.duplicate(id)))
    expect new.details.title == "Quake (copy)" and new.bulletins == was.bulletins
    eve.send(Server.drills.delete(Seen.of(new.version)))
    expect manuscript(eve, id) == was and eve.send(Server.drills.list()).size == 1
  })
}

test "a copy's title says that it's one, if there's room" with scenarios {
  play(() => {
    eve = signed_in("admin")
    (length, ending) = each((73, " (copy)"), (74, ""))
    title = "é".repeat(length)
    id = eve.send(Server.drills.create(titled(title)))
    expect manuscript(eve, eve.send(Server.drills.duplicate(id))).details.title == title + ending
  })
}

// Under `toll`, matching takes many of these for one another.
table Toll     | text: Str {
  quiet        | ""
  withdrawn    | "x"
  first        | "2 / 14"
  swapped      | "14 / 2"
  with_comma   | "2, 14"
  labeled      | "2 dead / 14 injured"
  shouted      | " 2 DEAD / 14 injured"
  spelled      | "Two / 14"
  dead_only    | "2 dead"
  injured_only | "2 injured"
  vague        | "2"
  other        | "9"
}

type Tolls = List<Toll> where it.size <= 7

test "unless the editor is asked, a published repeat has the same text" (tolls: Tolls)
    with scenarios {
  set_time_limit(5m)
  play(() => {
    eve = signed_in("admin")
    id = drafted(eve, ["2 / 14"] + tolls.map(it => "{it.text}"), name: toll)
    change_status(eve, id, :open) catch _ { return }
    for step in manuscript(eve, id).steps[0] {
      if step.change is :repeats and step.before is some(before) and step.after is some(after) {
        expect before.trim().lower_ascii() == after.trim().lower_ascii()
      }
    }
  })
}
