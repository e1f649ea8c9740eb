import tasks
import server/scenarios { TestClient }
import ./account { signed_in }
import ./drills
import ./main { play }
import ./people { invited }
import ./scenes { manuscript, titled }
import ./script { gives, saying, withdraws }

with scenarios

// Returns an editor, a draft's id, and the id of its one fact.
fn new_draft() -> (TestClient, Text, Text) {
  eve = signed_in("admin")
  id = eve.send(Server.drills.create(titled("Quake")))
  fact_id = eve.send(Server.writing.add_fact(id, Label { name: "Magnitude" }))
  (eve, id, fact_id)
}

test "no two facts share a name" {
  play(() => {
    (eve, id, _) = new_draft()
    (depth, same) = (Label { name: "Depth" }, Label { name: " magnitude" })
    depth_id = eve.send(Server.writing.add_fact(id, depth))
    expect eve.send(Server.writing.add_fact(id, same)) fails e and e.message.contains("that name")
    expect eve.send(Server.writing.update_fact(id, depth_id, Edit.of(depth, same))) fails e
      and e.message.contains("that name")
  })
}

test "a Turkish name in capitals is the same name" {
  play(() => {
    (eve, id, _) = new_draft()
    _ = eve.send(Server.writing.add_fact(id, Label { name: "Yaralı" }))
    expect eve.send(Server.writing.add_fact(id, Label { name: "YARALI" })) fails e
      and e.message.contains("that name")
  })
}

test "a drill has up to 8 facts and 30 bulletins" {
  play(() => {
    (eve, id, _) = new_draft()
    for number in 1..=31 {
      _ = eve.post_call(Server.writing.add_fact(id, Label { name: "Fact {number}" }))
      _ = eve.post_call(Server.writing.add_bulletin(id, saying("No news.", [])))
    }

    expect manuscript(eve, id).facts.size == 8 and manuscript(eve, id).bulletins.size == 30
  })
}

test "a bulletin says one thing about each fact, and nothing about one that's removed" {
  play(() => {
    (eve, id, fact_id) = new_draft()
    twice = saying("Both.", [gives(fact_id, "5.8"), withdraws(fact_id)])
    expect eve.send(Server.writing.add_bulletin(id, twice)) fails e
      and e.message.contains("one thing")

    adding = Server.writing.add_bulletin(id, saying("It was 5.8.", [gives(fact_id, "5.8")]))
    _ = eve.send(adding)
    eve.send(Server.writing.remove_fact(id, Seen.of(manuscript(eve, id).facts[0])))
    expect manuscript(eve, id).bulletins[0].content.statements.is_empty()
    expect eve.send(adding) fails e and e.message.contains("has removed a fact")
  })
}

test "a bulletin moves before another, or to the end" {
  play(() => {
    (eve, id, _) = new_draft()
    ids = ["a", "b", "c"].map(body => eve.send(Server.writing.add_bulletin(id, saying(body, []))))
    eve.send(Server.writing.move_bulletin(id, ids[0], ids[2]))
    expect manuscript(eve, id).bulletins.map(it => it.content.wire.body) == ["b", "a", "c"]
    eve.send(Server.writing.move_bulletin(id, ids[1], none))
    expect manuscript(eve, id).bulletins.map(it => it.content.wire.body) == ["a", "c", "b"]
  })
}

test "editors who write at once keep each other's bulletins, and can't overwrite an edit" {
  play(() => {
    (eve, id, _) = new_draft()
    editors = [copy eve, invited("ed", :editor).0]
    _ = eve.send(Server.writing.add_bulletin(id, saying("First", [])))
    first = copy manuscript(eve, id).bulletins[0]
    replies = tasks.map_index(2, i => {
      _ = editors[i].post_call(Server.writing.add_bulletin(id, saying("By {i}", [])))
      change = Edit.of(first.content, saying("Edited by {i}", []))
      editors[i].post_call(Server.writing.update_bulletin(id, first.id, change))
    })

    expect replies.count(reply => reply.status() == 200) == 1
    expect eve.send(Server.writing.remove_bulletin(id, Seen.of(first))) fails e
      and e.code == "changed_elsewhere"
    expect manuscript(eve, id).bulletins.size == 3
  })
}
