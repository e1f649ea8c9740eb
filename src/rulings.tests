// Scenes in which editors rule by calling the server directly.
import calls { Edit }
import tasks
import server/scenarios { TestClient, anonymous }
import ./account { joined, signed_in }
import ./corrections { Lingering, Outcome }
import ./drills
import ./main { play }
import ./people { invited }
import ./rehearsal
import ./results
import ./scenes {
  change_status, choose_first, drafted, manuscript, published, published_sample, rule_on,
  sample_with_m58, seen_of, sitting_of, take_drill, verdicts_in,
}
import ./script { Content, gives, saying, toll }
import ./sitting { Sitting }
import ./wordings { Wording }
import ./writing

with scenarios

fn listed(editor: TestClient, id: Str) -> List<Wording> {
  editor.send(Server.wordings.of_drill(id)).flat_map(it => copy it.wordings)
}

fn outcome_for(sitting: Sitting, field: Int = 0) -> Outcome? {
  sitting.corrections.first_where(it => it.correction.fact_position == field)?.outcome
}

// ## What a ruling does to marks

test "a ruling changes everyone's marks and the results, and removing it brings the first back" {
  set_time_limit(5m)
  play(() => {
    eve = signed_in("admin")
    id = sample_with_m58(eve)
    (first_marks, first_results) = (sitting_of("Ann", id), eve.send(Server.results.of_drill(id)))
    expect verdicts_in(first_marks) == "nnnoccc" and outcome_for(first_marks) == :fumbled

    rule_on(eve, id, "M5.8", :means("5.8"))
    ann = sitting_of("Ann", id)
    expect verdicts_in(ann) == "CCOoccc" and verdicts_in(sitting_of("Bo", id)) == "CCccccc"
    expect outcome_for(ann) == :overlooked(Lingering { bulletins: 2, is_still_on_air: false })
    ann_id = copy first_results.trainees[0].id
    expect eve.send(Server.results.of_trainee(id, ann_id)).sitting == ann
    correction = copy eve.send(Server.results.of_drill(id)).corrections[0]
    expect (correction.caught, correction.fumbled, correction.oversights.size) == (1, 0, 1)

    rule_on(eve, id, "M5.8", none)
    expect sitting_of("Ann", id) == first_marks
    expect eve.send(Server.results.of_drill(id)) == first_results
  })
}

test "a ruling waits for its value's bulletin, and leaves a longer wording alone" {
  set_time_limit(5m)
  play(() => {
    eve = signed_in("admin")
    id = published_sample(eve)
    take_drill(joined("Cy"), id, ["M6.1|||||"; 7])
    take_drill(joined("Di"), id, ["about M6.1|||||"; 7])
    rule_on(eve, id, "M6.1", :means("6.1"))
    cy = sitting_of("Cy", id)
    expect verdicts_in(cy) == "nnCCCCC" and outcome_for(cy) == :caught
    expect verdicts_in(sitting_of("Di", id)) == "nnnnnnn"
    expect listed(eve, id).map(it => "{it.text} {it.needs_ruling}")
      == ["about M6.1 true", "M6.1 false"]
  })
}

test "a ruling of Blank is for one fact, and gives way to a bulletin's own words" {
  set_time_limit(5m)
  play(() => {
    (eve, bridge, tsunami) = (signed_in("admin"), 4, 5)
    id = published_sample(eve)
    take_drill(joined("Ed"), id, ["||||none|none"; 7])
    rule_on(eve, id, "none", :blank, field: tsunami)
    expect verdicts_in(sitting_of("Ed", id), field: tsunami) == "CMMMMcc"
    expect verdicts_in(sitting_of("Ed", id), field: bridge) == "nnnnnnn"

    rule_on(eve, id, "none", :blank, field: bridge)
    ed = sitting_of("Ed", id)
    expect verdicts_in(ed, field: bridge) == "CCMMCCC" and outcome_for(ed, field: bridge) == :caught
    expect verdicts_in(ed, field: tsunami) == "CMMMMcc"
  })
}

test "leaving a field blank catches a correction to Unknown, and so does a wording ruled Blank" {
  set_time_limit(5m)
  play(() => {
    eve = signed_in("admin")
    id = published(eve, ["12", "Unknown", "9"], name: "People injured")
    class = [("Ann", ""), ("Bo", "TBC"), ("Cy", "Unknown"), ("Di", "12"), ("Ed", "no figure yet")]
    for (name, answer) in class { take_drill(joined(name), id, ["12", answer, answer]) }

    for name in ["Ann", "Bo"] {
      sitting = sitting_of(name, id)
      expect verdicts_in(sitting) == "ccm"
      expect sitting.corrections.map(it => it.outcome) == [:caught, :fumbled]
    }

    expect verdicts_in(sitting_of("Cy", id)) == "cco" and verdicts_in(sitting_of("Di", id)) == "coo"
    expect verdicts_in(sitting_of("Ed", id)) == "cnn"
    rule_on(eve, id, "no figure yet", :blank)
    expect verdicts_in(sitting_of("Ed", id)) == "cCM"

    rows = eve.send(Server.results.of_drill(id)).corrections
    expect rows.map(it => (it.caught, it.fumbled, it.oversights.size)) == [(4, 0, 1), (0, 3, 2)]
  })
}

test "a ruling may confirm a mark, but only for a listed wording and with what's on offer" {
  set_time_limit(5m)
  play(() => {
    eve = signed_in("admin")
    id = published_sample(eve)
    take_drill(joined("Fay"), id, ["6.1|||||"] + List<Text>.filled(6, "6.1||Saltmarket|||"))
    before = sitting_of("Fay", id)
    rule_on(eve, id, "6.1", :never_reported)
    after = listed(eve, id)
    expect after.map(it => "{it.text} {it.summary_count} {it.needs_ruling}") == ["6.1 2 false"]

    expect rule_on(eve, id, "Saltmarket", :means("Ropewalk"), field: 2) fails e
      and e.message.contains("isn't on this drill's list")
    for text in ["M7", ""] {
      expect rule_on(eve, id, text, :blank, field: 1) fails e and e.kind is :invalid
      expect rule_on(eve, id, text, :blank) fails e and e.kind is :invalid
    }

    for value in ["7.0", "Ropewalk", "5.80"] {
      expect rule_on(eve, id, "6.1", :means(value)) fails e and e.message.contains("on offer")
    }

    expect listed(eve, id) == after
    expect verdicts_in(before) == "nnccccc" and sitting_of("Fay", id) == before
  })
}

test "a ruling settles an answer that fits two different values" {
  set_time_limit(5m)
  play(() => {
    (eve, answer) = (signed_in("admin"), "2 dead, 14 injured")
    id = drafted(eve, ["2 / 14", "14 / 2"], name: toll)
    choose_first(eve, id, :different)
    change_status(eve, id, :open)
    take_drill(joined("Gus"), id, [answer; 2])
    expect verdicts_in(sitting_of("Gus", id)) == "cc"
    expect listed(eve, id).map(it => it.needs_ruling) == [false]

    rule_on(eve, id, answer, :means("2 / 14"))
    gus = sitting_of("Gus", id)
    expect verdicts_in(gus) == "cO"
    expect outcome_for(gus) == :overlooked(Lingering { bulletins: 1, is_still_on_air: true })

    rule_on(eve, id, answer, :never_reported)
    expect verdicts_in(sitting_of("Gus", id)) == "NN"
      and outcome_for(sitting_of("Gus", id)) == :fumbled
  })
}

test "a ruling holds for later summaries and in rehearsal, and shows when marks are due" {
  set_time_limit(5m)
  play(() => {
    (eve, hal) = (signed_in("admin"), joined("Hal"))
    (id, other_id) = (published(eve, ["5.8", "6.1", "5.8", "x"]), published(eve, ["5.8"]))
    take_drill(hal, id, ["M5.8"; 2])
    before = sitting_of("Hal", id)
    offers = copy eve.send(Server.wordings.of_drill(id))[0].offers
    expect offers.map(it => "{it.value} in {it.number}") == ["5.8 in 1", "6.1 in 2"]

    rule_on(eve, id, "M5.8", :means("5.8"))
    expect verdicts_in(before) == "" and sitting_of("Hal", id) == before
    take_drill(hal, id, ["M5.8"; 2], from: 3)
    expect verdicts_in(sitting_of("Hal", id)) == "COCO"
    expect verdicts_in(eve.send(Server.rehearsal.sitting_after(id, 4, List.filled(4, ["m5.8"]))))
      == "COCO"

    take_drill(hal, other_id, ["M5.8"])
    expect verdicts_in(sitting_of("Hal", other_id)) == "n"
  })
}

// ## Who may rule, and when

test "an editor who acts on a ruling that has since been made, changed or removed is refused" {
  set_time_limit(5m)
  play(() => {
    (eve, flo) = (signed_in("admin"), invited("flo", :editor).0)
    id = published(eve, ["5.8"])
    take_drill(joined("Ann"), id, ["M5.8"])
    for sense in [some(Sense.blank), some(Sense.means("5.8")), none] {
      stale = seen_of(flo, id, "M5.8")
      rule_on(eve, id, "M5.8", sense)
      for call in [
        Server.rulings.rule(id, stale, :never_reported),
        Server.rulings.remove(id, stale),
      ] {
        expect flo.send(call) fails e and e.code == "changed_elsewhere"
      }

      expect seen_of(flo, id, "M5.8").value.ruling?.sense == sense
    }

    // Another summary with the wording doesn't stop them.
    seen = seen_of(flo, id, "M5.8")
    take_drill(joined("Bo"), id, ["m 5.8"])
    flo.send(Server.rulings.rule(id, seen, :blank))
  })
}

test "an editor may still rule if a ruling was made and removed again since they looked" {
  set_time_limit(5m)
  play(() => {
    (eve, flo) = (signed_in("admin"), invited("flo", :editor).0)
    id = published_sample(eve)
    take_drill(joined("Cy"), id, ["M5.8|||||"])
    seen = Seen.of(listed(flo, id)[0].subject)
    expect seen.value.ruling is none
    for sense in [some(Sense.blank), none] { rule_on(eve, id, "M5.8", sense) }

    flo.send(Server.rulings.rule(id, seen, :means("5.8")))
    expect listed(flo, id).map(it => (it.summary_count, it.tally.current)) == [(1, 1)]
  })
}

test "of editors who rule at once, one wins each wording, and no other wording's ruling is lost" {
  set_time_limit(5m)
  play(() => {
    editors = [signed_in("admin"), invited("flo", :editor).0, invited("gil", :editor).0]
    id = published(editors[0], ["5.8", "6.1"])
    take_drill(joined("Ann"), id, ["M5.8", "M6.1"])
    seen = ["M5.8", "M5.8", "M6.1"].map(text => seen_of(editors[0], id, text))
    senses = [Sense.means("5.8"), Sense.blank, Sense.means("6.1")]
    statuses = simulate(only: [], () => tasks.map_index(3, i => {
      editors[i].post_call(Server.rulings.rule(id, seen[i], senses[i])).status()
    }))

    expect (statuses[0] == 200) != (statuses[1] == 200) and statuses[2] == 200
    expect verdicts_in(sitting_of("Ann", id)) == if statuses[0] == 200 { "CC" } else { "MC" }
  })
}

test "neither a trainee nor a visitor can rule" {
  play(() => {
    eve = signed_in("admin")
    id = sample_with_m58(eve)
    rule_on(eve, id, "M5.8", :blank)
    seen = seen_of(eve, id, "M5.8")
    for call in [Server.rulings.rule(id, seen, :never_reported), Server.rulings.remove(id, seen)] {
      expect signed_in("Ann").send(call) fails e and e.kind is :forbidden
      expect anonymous().send(call) fails e and e.kind is :signed_out
    }
  })
}

// ## Copies

// Each ruled wording, and how many summaries have it.
fn ruled_in(editor: TestClient, id: Str) -> List<Text> {
  ruled = listed(editor, id).filter(it => it.subject.ruling is not none)
  ruled.map(it => "{it.text} in {it.summary_count}")
}

fn rewrite_first(editor: TestClient, id: Str, content: Content) {
  first = copy manuscript(editor, id).bulletins[0]
  _ = editor.send(Server.writing.update_bulletin(id, first.id, Edit.of(first.content, content)))
}

// The sample's Magnitude after bulletin 1. A rehearsal only shows that mark at the end.
fn rehearsed(editor: TestClient, id: Str, answer: Answer) -> Text {
  summaries: List<List<Answer>> = List.filled(7, [answer, "", "", "", "", ""])
  verdicts_in(editor.send(Server.rehearsal.sitting_after(id, 7, summaries))).first_bytes(1)
}

test "a copy starts with its drill's rulings, and the two are then independent" {
  set_time_limit(5m)
  play(() => {
    eve = signed_in("admin")
    id = sample_with_m58(eve)
    rule_on(eve, id, "M5.8", :means("5.8"))
    (first, second) = (eve.send(Server.drills.duplicate(id)), eve.send(Server.drills.duplicate(id)))
    expect ruled_in(eve, first) == ["M5.8 in 0"] and rehearsed(eve, first, "M5.8") == "C"
    expect seen_of(eve, first, "M5.8").value == seen_of(eve, id, "M5.8").value

    rewrite_first(eve, first, saying("It's 5.8.", [gives("magnitude", each("5.8", "5.80"))]))
    expect ruled_in(eve, first) == ["M5.8 in 0"] and rehearsed(eve, first, "M5.8") == "C"
    for value in ["5.9", "5.8"] {
      rewrite_first(eve, first, saying("News.", [gives("magnitude", value, alternatives: "5.8")]))
      expect listed(eve, first).is_empty() and rehearsed(eve, first, "M5.8") == "n"
    }

    expect ruled_in(eve, id) == ["M5.8 in 5"]
    rule_on(eve, id, "M5.8", none)
    expect ruled_in(eve, id).is_empty() and ruled_in(eve, second) == ["M5.8 in 0"]
  })
}

test "a copy's ruling can be changed, and once it's removed its wording isn't listed" {
  set_time_limit(5m)
  play(() => {
    eve = signed_in("admin")
    id = sample_with_m58(eve)
    rule_on(eve, id, "M5.8", :means("5.8"))
    copy_id = eve.send(Server.drills.duplicate(id))
    rule_on(eve, copy_id, "M5.8", :blank)
    expect rehearsed(eve, copy_id, "M5.8") == "M" and rehearsed(eve, id, "M5.8") == "C"

    rule_on(eve, copy_id, "M5.8", none)
    expect rule_on(eve, copy_id, "M5.8", :blank) fails e and e.kind is :invalid
    expect ruled_in(eve, id) == ["M5.8 in 5"]
  })
}

test "a ruling goes with its fact, with the last bulletin that gives its words, or with its draft" {
  set_time_limit(5m)
  play(() => {
    eve = signed_in("admin")
    id = published_sample(eve)
    take_drill(joined("Ann"), id, ["M6.1|deep||some||"])
    rule_on(eve, id, "M6.1", :means("6.1"))
    rule_on(eve, id, "deep", :blank, field: 1)
    rule_on(eve, id, "some", :never_reported, field: 3)
    copy_id = eve.send(Server.drills.duplicate(id))

    // Bulletins 3 and 6 both give 6.1.
    eve.send(
      Server.writing.remove_bulletin(copy_id, Seen.of(manuscript(eve, copy_id).bulletins[2]))
    )
    expect ruled_in(eve, copy_id) == ["M6.1 in 0", "deep in 0", "some in 0"]
    eve.send(
      Server.writing.remove_bulletin(copy_id, Seen.of(manuscript(eve, copy_id).bulletins[4]))
    )
    expect ruled_in(eve, copy_id) == ["deep in 0", "some in 0"]

    seen = seen_of(eve, copy_id, "deep", field: 1)
    eve.send(Server.writing.remove_fact(copy_id, Seen.of(manuscript(eve, copy_id).facts[1])))
    expect ruled_in(eve, copy_id) == ["some in 0"]
    expect eve.send(Server.rulings.remove(copy_id, seen)) fails e and e.code == "changed_elsewhere"

    eve.send(Server.drills.delete(Seen.of(manuscript(eve, copy_id).version)))
    expect ruled_in(eve, id) == ["M6.1 in 1", "deep in 1", "some in 1"]
  })
}
