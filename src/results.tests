import test_tabs { BrowserTab, css }
import server/scenarios { wait }
import ./account { joined, signed_in }
import ./desk
import ./drills
import ./main { play }
import ./marking { Mark }
import ./notepad
import ./notepad { Class }
import ./scenes {
  change_status, click_each, drafted, published, published_sample, rule_on, send_script, sitting_of,
  take_drill, verdicts_in,
}
import ./wording

with scenarios, test_tabs

// Returns an editor's tab on the results of the sample drill, which four trainees have started.
fn sample_results() -> BrowserTab {
  eve = signed_in("admin")
  id = published_sample(eve)
  take_drill(joined("Ann"), id, [
    "5.8|10||||",
    "5.8|10|Saltmarket|||In effect",
    "6.1|10|Saltmarket|12|Tern Bridge|In effect",
    "6.1|10|Ropewalk|12|Tern Bridge|In effect",
    "6.1|10|Ropewalk|nine||In effect",
    "6.1|10|Ropewalk|nine||cancelled",
    "6.1|18 km|Ropewalk|nine||cancelled",
  ])
  take_drill(joined("Bo"), id, [
    "5.8|10||||",
    "5.8|10|Saltmarket|||In effect",
    "5.8|10|Saltmarket|12|Tern|In effect",
    "5.8|10|Ropewalk|12|Tern|In effect",
    "5.8|10|Ropewalk|21|Tern|In effect",
    "6.1|10|Ropewalk|21|Tern|Lifted",
    "6.1|10|Ropewalk|9||Lifted",
  ])
  take_drill(joined("Cy"), id, ["5.8|||||", "5.8||Saltmarket|||", "5.8|10|Saltmarket|12|Tern|yes"])
  joined("Di").send(Server.desk.open_bulletin(id, 1))
  eve.open_tab("/drills/{id}/results")
}

test "the most overlooked corrections come first, with who kept the old fact and for how long" {
  set_time_limit(5m)
  play(() => {
    tab = sample_results()
    expect tab.texts(css(".correction .revision")) == [
      "10 km → 18 km",
      "5.8 → 6.1",
      "Tern Bridge → withdrawn",
      "Saltmarket → Ropewalk",
      "12 → 9",
      "In effect → Lifted",
    ]
    expect tab.texts(css(".bulletin")) == ["6", "3", "5", "4", "5", "6"]
    expect tab.texts(css(".overlooked"))
      == ["2 of 2", "2 of 3", "1 of 2", "0 of 2", "0 of 2 (1 fumbled)", "0 of 2"]
    expect tab.texts(css(".lingering"))
      == ["1.5 bulletins", "2.0 bulletins", "2.0 bulletins", "—", "—", "—"]
    expect tab.texts(css(".oversights a")) == ["Bo · 2+", "Ann · 1", "Bo · 3", "Cy · 1+", "Bo · 2"]

    expect tab.count(css(`[aria-label="0 overlooked, 1 fumbled, 1 caught"] i`)) == 2
    overlooked_part = css(`[aria-label="2 overlooked, 0 fumbled, 1 caught"] .outdated`)
    expect tab.attribute(overlooked_part, "style") == "flex-grow: 2;"
  })
}

test "the totals count only the summaries that have been saved" {
  set_time_limit(5m)
  play(() => {
    tab = sample_results()
    expect tab.texts(css(".stats dd")) == ["2 of 4", "88 of 102", "5 of 13", "1.8 bulletins"]
    rows =
      tab.texts(css(".trainees tbody :is(th, td)")).chunks(9).map(cells => cells[..8].join("|"))
    expect rows == [
      "Ann|7 of 7|1|41|1|0|0|0",
      "Bo|7 of 7|3|33|7|0|2|0",
      "Cy|3 of 7|1|14|1|3|0|0",
      "Di|0 of 7|0|0|0|0|0|0",
    ]
    tab.visit("/")
    expect tab.texts(css(".counts")) == ["7 bulletins · 4 started · 2 finished"]
  })
}

test "the grid shows each old fact fading out" {
  set_time_limit(5m)
  play(() => {
    tab = sample_results()
    fine = "All current"
    notes = tab.texts(css(".square small"))
    expect notes[..7] == [fine, fine, "2 outdated", "1 outdated", "1 outdated", fine, fine]
    expect notes[7..14] == ["1 missing", "1 missing", fine, fine, fine, "2 outdated", "1 outdated"]
    expect notes[21..28] == [fine, fine, fine, fine, "1 never reported", "1 never reported", fine]
    expect tab.texts(css(".turning-point small"))
      == ["2 outdated", "2 outdated", fine, "1 never reported", "1 outdated", fine]
  })
}

test "an editor sees the marks of a trainee who hasn't finished" {
  set_time_limit(5m)
  play(() => {
    tab = sample_results()
    tab.click("Cy")
    expect tab.texts(css("h1")) == ["Cy"] and tab.is_visible("3 of 7 summaries saved")
    expect tab.texts(css(".tally dd")) == ["14", "1", "3", "0"]
    expect tab.texts(css(".square > span")).chunks(3).map(row => row.join("|"))
      == ["5.8|5.8|5.8", "—|—|10 km", "—|Saltmarket|Saltmarket", "—|—|12", "—|—|Tern", "—|—|yes"]
    expect tab.texts(css(".aired .said"))[..2] == ["5.8", "Left blank"]
    expect tab.texts(css(".aired .verdict"))[..3] == ["Current", "Missing", "Current"]
    expect tab.texts(css(".why")) == ["The latest word was “10 km”, in bulletin 1."]
    expect signed_in("Cy").open_tab(tab.address()).count(css(".tally")) == 0
  })
}

test "the results start empty, and follow summaries as they're saved" {
  set_time_limit(5m)
  play(() => {
    (eve, ann) = (signed_in("admin"), joined("ann"))
    id = published(eve, ["5.8", "6.1", "x"])
    tab = eve.open_tab("/drills/{id}/results")
    expect tab.is_visible("Nobody has started this drill")
    take_drill(ann, id, ["5.8", "5.8"])
    wait(10s)
    expect tab.texts(css(".overlooked")) == ["1 of 1", "Not reached"]
  })
}

test "the results keep a trainee who has since been disabled, or made an editor" {
  set_time_limit(5m)
  play(() => {
    eve = signed_in("admin")
    id = published_sample(eve)
    take_drill(joined("Ann"), id, ["5.8|||||"; 3])
    take_drill(joined("Bo"), id, ["5.8|||||", "5.8|||||", "6.1|||||"])
    before = eve.send(Server.results.of_drill(id))
    expect before.corrections[0].caught == 1

    office = eve.open_tab("/people")
    click_each(office, ["Disable Ann@example.com", "Make Bo@example.com editor"])
    expect signed_in("Bo").send(Server.account.is_editor())
    expect office.is_visible("Enable Ann@example.com")
    expect eve.send(Server.results.of_drill(id)) == before

    tab = eve.open_tab("/drills/{id}/results")
    expect tab.texts(css(".overlooked"))[0] == "1 of 2"
    expect tab.texts(css(".oversights a")) == ["Ann · 1+"]
    tab.click("Ann")
    expect tab.texts(css(".outcome")) == ["Overlooked Still on air after 1 bulletin"]
  })
}

test "a trainee was last active when they last opened a bulletin or saved a summary" {
  set_time_limit(5m)
  play(() => {
    (eve, ann, bo) = (signed_in("admin"), joined("ann"), joined("bo"))
    id = published(eve, ["5.8", "6.1"])
    for trainee in [copy ann, copy bo] { take_drill(trainee, id, ["5.8"]) }
    wait(10m)
    for trainee in [copy ann, copy bo] { trainee.send(Server.desk.open_bulletin(id, 2)) }
    wait(5m)
    ann.send(Server.desk.save_summary(id, 2, ["6.1"]))
    wait(125s)
    expect eve.open_tab("/drills/{id}/results").texts(css("time"))
      == ["2 minutes ago", "7 minutes ago"]
  })
}

test "a correction is listed even if its values differ only in words of the fact's name" {
  set_time_limit(5m)
  play(() => {
    eve = signed_in("admin")
    id = published(
      eve,
      ["Warning issued", "Advisory issued", ""],
      name: "Tsunami warning or advisory",
    )
    take_drill(joined("Ann"), id, ["Warning issued", "Warning issued", "Warning issued"])
    take_drill(joined("Bo"), id, ["Warning issued", "Tsunami advisory issued", "Issued"])

    tab = eve.open_tab("/drills/{id}/script")
    expect tab.texts(css(".statements li"))[1]
      == "Corrects Tsunami warning or advisory: Warning issued → Advisory issued"
    tab.visit("/drills/{id}/results")
    expect tab.texts(css(".overlooked")) == ["1 of 2"]
    expect tab.texts(css(".oversights a")) == ["Ann · 2+"]

    tab.click("Ann")
    expect tab.texts(css(".square .verdict")) == ["Current", "Outdated", "Outdated"]
    expect tab.texts(css(".outcome")) == ["Overlooked Still on air after 2 bulletins"]
    tab.back()
    tab.click("Bo")
    expect tab.texts(css(".square .verdict")) == ["Current", "Current", "Current"]
    expect tab.texts(css(".outcome")) == ["Caught"]
  })
}

test "a value that the editor calls different is a correction, in the drill and in its copy" {
  set_time_limit(5m)
  play(() => {
    eve = signed_in("admin")
    tab = eve.open_tab(
      "/drills/{drafted(eve, ["2 / 14", "14 / 2", ""], name: "Dead / injured")}/script"
    )
    click_each(tab, ["Publish", "Publish it"])
    expect tab.has_text(css("body"), "choose whether that's the same value")
      and tab.is_visible("Draft")

    click_each(tab, ["Different value", "Publish", "Publish it"])
    if each(false, true) {
      click_each(tab, ["More", "Make a copy", "Publish", "Publish it"])
    }

    expect tab.texts(css(".statements li"))[1] == "Corrects Dead / injured: 2 / 14 → 14 / 2"
    expect tab.count(css(".question")) == 0

    id = copy eve.send(Server.drills.list())[0].id
    take_drill(joined("Ann"), id, ["2 / 14", "2 / 14", "2 / 14"])
    take_drill(joined("Bo"), id, ["2 / 14", "14 / 2", "14 / 2"])
    tab.visit("/drills/{id}/results")
    expect tab.texts(css(".overlooked")) == ["1 of 2"]
    expect tab.texts(css(".oversights a")) == ["Ann · 2+"]

    tab.click("Ann")
    expect tab.texts(css(".square .verdict")) == ["Current", "Outdated", "Outdated"]
    expect tab.texts(css(".outcome")) == ["Overlooked Still on air after 2 bulletins"]
    tab.back()
    tab.click("Bo")
    expect tab.texts(css(".square .verdict")) == ["Current", "Current", "Current"]
    expect tab.texts(css(".outcome")) == ["Caught"]
  })
}

test "a trainee who turns a list round has caught its correction" {
  set_time_limit(5m)
  play(() => {
    eve = signed_in("admin")
    id = published(eve, ["Water off", "Power and water off"], name: "Power and water")
    take_drill(joined("Ann"), id, ["Water off", "Water and power off"])
    ann = sitting_of("Ann", id)
    expect verdicts_in(ann) == "cc" and ann.corrections.map(it => it.outcome) == [:caught]
  })
}

test "an old fact lingers in the words that are said on air" {
  set_time_limit(5m)
  play(() => {
    eve = signed_in("admin")
    id = published_sample(eve)
    take_drill(joined("Ann"), id, ["5.8-magnitude|||||"; 7])

    tab = eve.open_tab("/drills/{id}/results")
    expect tab.texts(css(".oversights a")) == ["Ann · 5+"]
    expect tab.texts(css(".bulletin"))[0] == "3"
    tab.click("Ann")
    expect tab.texts(css(".square .verdict"))[..7]
      == ["Current", "Current", "Outdated", "Outdated", "Outdated", "Outdated", "Outdated"]
    expect tab.texts(css(".outcome"))[0] == "Overlooked Still on air after 5 bulletins"
  })
}

test "trainees of one name are shown with their addresses, in the drills that both have started" {
  set_time_limit(5m)
  play(() => {
    eve = signed_in("admin")
    id = published_sample(eve)
    take_drill(joined("sam1", called: "Sam Lee"), id, ["5.8|||||"; 3])
    take_drill(joined("sam2", called: "sam  lee"), id, ["5.8|||||"; 4])
    take_drill(joined("Ann"), id, ["5.8|||||"; 5])

    tab = eve.open_tab("/drills/{id}/results")
    (first, second) = ("Sam Lee (sam1@example.com)", "sam lee (sam2@example.com)")
    expect tab.texts(css(".trainees a")).sorted() == ["Ann", first, second]
    expect tab.texts(css(".oversights a")) == ["Ann · 3+", "{second} · 2+", "{first} · 1+"]
    for name in ["Ann", first, second] {
      tab.click(name)
      expect tab.texts(css("h1")) == [name]
      tab.back()
    }

    other_id = published(eve, ["5.8", "6.1"])
    take_drill(signed_in("sam1"), other_id, ["5.8", "5.8"])
    tab.visit("/drills/{other_id}/results")
    expect tab.texts(css(".trainees a, .oversights a")) == ["Sam Lee · 1+", "Sam Lee"]
    tab.click("Sam Lee")
    expect tab.texts(css("h1")) == ["Sam Lee"]

    signed_in("sam2").send(Server.desk.open_bulletin(other_id, 1))
    wait(10s)
    expect tab.texts(css("h1")) == [first]
  })
}

fn counted(marks: [Mark]) -> Tally {
  var tally = Tally { current: 0, outdated: 0, missing: 0, never_reported: 0 }
  for mark in marks {
    match mark.verdict {
      :current => tally.current += 1
      :outdated => tally.outdated += 1
      :missing => tally.missing += 1
      :never_reported => tally.never_reported += 1
    }
  }

  tally
}

test "the server's results agree with a notepad's" (class: Class) {
  set_time_limit(5m)
  play(() => {
    eve = signed_in("admin")
    id = send_script(eve, class.script(), :after_each_summary)
    change_status(eve, id, :open)
    names: List<Text> = ["Ann", "Bo", "Cy"]
    for who, name in names {
      trainee = joined(name)
      trainee.send(Server.desk.open_bulletin(id, 1))
      take_drill(trainee, id, class.summaries(who).map(answers => answers.join("|")))
    }

    for attempt in class.attempts {
      (text, sense) = class.terms(attempt)
      if class.is_refused(attempt) {
        expect rule_on(eve, id, text, sense, field: attempt.fact) fails e and e.kind is :invalid
      } else {
        rule_on(eve, id, text, sense, field: attempt.fact)
      }
    }

    results = eve.send(Server.results.of_drill(id))
    expect results.trainees.map(row => copy row.name).sorted() == names
    for row in results.trainees {
      who = names.find(row.name) else never
      (marks, faced) = (class.marks(who), class.faced(who))
      expect row.summary_count == marks.size
      expect row.tally == counted(marks.flat_map(summary => copy summary))
      all_early = class.early(who, class.script().bulletins.size)
      expect row.early == all_early.flat_map(summary => summary.filter_map(it => it)).size
      expect row.overlooked == faced.count(it => it.outcome is :overlooked(_))

      sitting = signed_in(row.name).send(Server.desk.my_sitting(id))
      expect sitting.rounds.filter_map(round => copy round.marks) == marks
      expect sitting.corrections == faced
      expect sitting.rounds[..marks.size].map(round => copy round.early_until)
        == class.early(who, sitting.rounds.size)

      // An editor sees the same, but finds early answers in the whole script.
      var replay = sitting
      for at, early in all_early { replay.rounds[at].early_until = early }

      expect eve.send(Server.results.of_trainee(id, row.id)).sitting == replay
    }

    expect results.corrections.map(row => copy row.correction) == class.corrections()
    for row in results.corrections {
      outcomes = List.filled_by(names.size, who => class.outcome(who, row.correction))
      expect row.caught == outcomes.count(it => it is some(:caught))
      expect row.fumbled == outcomes.count(it => it is some(:fumbled))
      expect row.oversights.size == outcomes.count(it => it is some(:overlooked(_)))
      for who, outcome in outcomes {
        some(:overlooked(lingering)) = outcome else continue
        trainee = results.trainees.first_where(it => it.name == names[who]) else never
        expect row.oversights.has(Oversight {
          trainee_id: trainee.id,
          name: trainee.name,
          email: none,
          lingering,
        })
      }

      spans = row.oversights.map(it => it.lingering.bulletins)
      expect spans == spans.sorted().reversed()
    }

    everyones = List.filled_by(names.size, who => class.marks(who))
    expect results.tallies == List.filled_by(notepad.fact_count, fact => {
      List.filled_by(class.script().bulletins.size, at => {
        counted(everyones.filter(marks => at < marks.size).map(marks => copy marks[at][fact]))
      })
    })

    lists = eve.send(Server.wordings.of_drill(id)).map(it => copy it.wordings)
    expect results.needing_ruling == lists.sum(list => list.count(it => it.needs_ruling))
    for fact, list in lists {
      expect list.size == class.wordings(fact).size
      for text in class.wordings(fact) {
        row = list.first_where(it => it.subject.gist == wording.gist(text)) else never
        (uses, sense) = (class.uses(fact, text), class.ruling(fact, text))
        expect row.summary_count == uses.size and row.subject.ruling?.sense == sense
        expect row.trainee_count == Set.of(uses.map(it => it.0)).size
        expect row.tally
          == counted(uses.map(((who, number)) => copy everyones[who][number - 1][fact]))
        expect row.needs_ruling == (sense is none and row.tally.never_reported > 0)
      }
    }
  })
}
