// Scenes in which trainees call the server directly, as anyone could.
import calls { Seen }
import tasks
import server/scenarios { TestClient, kill, start }
import ./account { joined, signed_in }
import ./drills
import ./main { play }
import ./scenes {
  change_status, drafted, manuscript, published, saved_answers, sitting_of, take_drill, verdicts_in,
}

with scenarios

fn shown_bodies(trainee: TestClient, id: Str) -> List<Text> {
  trainee.send(Server.desk.my_sitting(id)).rounds.map(round => "{round.wire.body}")
}

test "the next bulletin stays hidden until this trainee's own summary is saved" {
  play(() => {
    (ann, id) = (joined("ann"), published(signed_in("admin"), ["5.8", "6.1", "6.3"]))
    take_drill(joined("bo"), id, ["5.8", "6.1", "6.3"])
    expect shown_bodies(ann, id).is_empty()
    for _ in 0..2 { ann.send(Server.desk.open_bulletin(id, 1)) }
    expect ann.send(Server.desk.open_bulletin(id, 2)) fails e
      and e.message == "Save your summary of bulletin 1 before you open the next."
    expect shown_bodies(ann, id) == ["It is 5.8."]

    ann.send(Server.desk.save_summary(id, 1, [""]))
    for number in [Int.min_value(), 0, 3, 4] {
      expect ann.send(Server.desk.open_bulletin(id, number)) fails e and e.kind is :invalid
    }

    ann.send(Server.desk.open_bulletin(id, 2))
    expect shown_bodies(ann, id) == ["It is 5.8.", "It is 6.1."]
  })
}

test "a summary is for an open bulletin, has every field, and is final even after a restart" {
  play(() => {
    (ann, id) = (joined("ann"), published(signed_in("admin"), ["5.8", "6.1"]))
    for number in [0, 1] {
      expect ann.send(Server.desk.save_summary(id, number, ["5.8"])) fails e
        and e.message.contains("Open that")
    }

    ann.send(Server.desk.open_bulletin(id, 1))
    expect ann.send(Server.desk.save_summary(id, 1, [])) fails e and e.message.contains("each fact")
    ann.send(Server.desk.save_summary(id, 1, ["8.5"]))
    kill()
    start([])
    expect ann.send(Server.desk.save_summary(id, 1, ["5.8"])) fails e
      and e.message.contains("can't be changed")
    expect saved_answers(ann, id) == ["8.5"]
  })
}

test "marks wait for the end, unless the editor gives them after each summary" {
  play(() => {
    (eve, ann) = (signed_in("admin"), joined("ann"))
    (held, coached) =
      (published(eve, ["5.8", "6.1", ""]), published(eve, ["5.8", "6.1", ""], :after_each_summary))
    for id in [copy held, copy coached] { take_drill(ann, id, ["6.1", "5.8"]) }
    expect verdicts_in(sitting_of("ann", coached)) == "no"
    expect verdicts_in(sitting_of("ann", held)) == ""
    ann.send(Server.desk.open_bulletin(held, 3))
    expect verdicts_in(sitting_of("ann", held)) == ""
    take_drill(ann, held, ["6.1"], from: 3)
    expect verdicts_in(sitting_of("ann", held)) == "noc"
  })
}

test "closing a drill stops a trainee where they are, and reopening it lets them go on" {
  play(() => {
    (eve, ann) = (signed_in("admin"), joined("ann"))
    id = published(eve, ["5.8", "6.1", "6.3"])
    take_drill(ann, id, ["5.8"])
    ann.send(Server.desk.open_bulletin(id, 2))
    change_status(eve, id, :closed)
    expect ann.send(Server.desk.save_summary(id, 2, ["6.1"])) fails e
      and e.message.contains("closed")
    expect verdicts_in(sitting_of("ann", id)) == "c" and shown_bodies(ann, id).size == 2

    bo = joined("bo")
    expect bo.send(Server.desk.assignments()).is_empty()
    expect bo.send(Server.desk.open_bulletin(id, 1)) fails e and e.message.contains("closed")
    expect change_status(eve, id, :draft) fails e and e.message.contains("has started")

    change_status(eve, id, :open)
    take_drill(ann, id, ["6.1"], from: 2)
    expect saved_answers(ann, id) == ["5.8", "6.1"]
  })
}

test "nobody takes a draft, and an editor takes nothing" {
  play(() => {
    eve = signed_in("admin")
    expect take_drill(joined("ann"), drafted(eve, ["5.8"]), [""]) fails e and e.kind is :not_found
    expect take_drill(eve, published(eve, ["5.8"]), [""]) fails e and e.kind is :forbidden
  })
}

test "of two summaries that race for one bulletin, just one is saved" {
  play(() => {
    (ann, id) = (joined("ann"), published(signed_in("admin"), ["5.8"]))
    ann.send(Server.desk.open_bulletin(id, 1))
    statuses = simulate(only: [], () => {
      tasks.map_index(2, i => ann.post_call(Server.desk.save_summary(id, 1, ["{i}"])).status())
    })

    expect statuses.count(status => status == 200) == 1
    expect saved_answers(ann, id) == ["{statuses.find(200) else never}"]
  })
}

test "if a trainee starts a drill as an editor takes it back, just one of them succeeds" {
  play(() => {
    (eve, ann) = (signed_in("admin"), joined("ann"))
    id = published(eve, ["5.8"])
    seen = Seen.of(manuscript(eve, id).version)
    replies = simulate(only: [], () => tasks.map_index(2, i => match i {
      0 => ann.post_call(Server.desk.open_bulletin(id, 1))
      else => eve.post_call(Server.drills.set_status(seen, :draft))
    }))

    expect replies.count(reply => reply.status() == 200) == 1
  })
}

test "a summary is saved once, even if the server crashes or its disk fails" {
  set_time_limit(5m)
  play(() => {
    (ann, id) = (joined("ann"), published(signed_in("admin"), ["5.8"]))
    ann.send(Server.desk.open_bulletin(id, 1))
    (retrying, saving) =
      (ann.with_header("idempotency-key", "k1"), Server.desk.save_summary(id, 1, ["5.8"]))
    _ = simulate(() => retrying.post_call(saving))
    retrying.send(saving)
    expect saved_answers(ann, id) == ["5.8"]
  })
}
