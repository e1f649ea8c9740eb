import calls { Edit, Seen }
import server/access_test { Customer }
import server/scenarios { anonymous }
import server/two_worlds
import ./account { joined, signed_in }
import ./desk
import ./drill { Feedback }
import ./drills
import ./main { play }
import ./people { invited }
import ./ruling { Sense }
import ./rulings
import ./scenes {
  change_status, choose_first, drafted, manuscript, published, rule_on, seen_of, take_drill, titled,
}
import ./script { gives, saying, withdraws }
import ./writing

// This fails if a user can see or change what's another's, or use what's only for editors. It finds
// each export by itself.
test "each route keeps users apart" with scenarios {
  set_time_limit(5m)
  access_test.run(play_with_a_drill, set_up_users, [
    :shared("/_calls/account/join"),
    :shared("/_calls/reset/*"),
    :shared_input("/_calls/desk/*", "id"),  // Every trainee may take the same drill.
  ])
}

// Each of these plays a scene twice, changing only a secret, and fails if any route then sends an
// outsider something different.
test "only editors can tell what a trainee's email address is" with scenarios {
  set_time_limit(5m)
  two_worlds.run(play, worlds => {
    (admin, (bo, _)) = (signed_in("admin"), invited("bo"))
    _ = worlds.secretly_either(
      owner: admin,
      outsiders: [bo, anonymous()],
      () => admin.post_call(Server.people.invite("Ann", "ann@example.com", :trainee)),
      () => admin.post_call(Server.people.invite("Ann", "amy@example.com", :trainee)),
    )
  })
}

test "a trainee can't tell that another of their name has started a drill" with scenarios {
  set_time_limit(5m)
  two_worlds.run(play, worlds => {
    (sam, id) = (joined("sam1", called: "Sam"), published(signed_in("admin"), ["5.8"]))
    other = joined("sam2", called: "Sam")
    take_drill(sam, id, ["5.8"])
    _ = worlds.secretly_either(
      owner: other,
      outsiders: [sam],
      () => other.post_call(Server.desk.open_bulletin(id, 1)),
      () => other.post_call(Server.desk.my_sitting(id)),
    )
  })
}

test "a trainee can't tell what the next bulletin says, even from their marks" with scenarios {
  set_time_limit(5m)
  two_worlds.run(play, worlds => {
    (eve, ann) = (signed_in("admin"), joined("ann"))
    id = drafted(eve, ["5.8", ""], :after_each_summary)
    fact_id = copy manuscript(eve, id).facts[0].id
    _ = worlds.secretly_either(
      owner: eve,
      outsiders: [copy ann, anonymous()],
      () => eve.post_call(Server.writing.add_bulletin(id, saying("Now 6.1.", [
        gives(fact_id, "6.1"),
      ]))),
      () => eve.post_call(Server.writing.add_bulletin(id, saying("Drop it.", [
        withdraws(fact_id),
      ]))),
    )

    change_status(eve, id, :open)
    take_drill(ann, id, ["6.1"])
    ann.send(Server.desk.open_bulletin(id, 2))
    expect ann.send(Server.desk.open_bulletin(id, 3)) fails _
  })
}

test "a trainee can't tell that an answer is early before they've opened its bulletin"
    with scenarios {
  set_time_limit(5m)
  (feedback, is_closed) = each((Feedback.after_each_summary, false), (Feedback.at_the_end, true))
  two_worlds.run(play, worlds => {
    (eve, ann) = (signed_in("admin"), joined("ann"))
    id = drafted(eve, ["5.8", ""], feedback)
    fact_id = copy manuscript(eve, id).facts[0].id
    _ = worlds.secretly_either(
      owner: eve,
      outsiders: [copy ann],
      () => eve.post_call(Server.writing.add_bulletin(id, saying("News.", [
        gives(fact_id, "6.1"),
      ]))),
      () => eve.post_call(Server.writing.add_bulletin(id, saying("News.", [
        gives(fact_id, "7.0"),
      ]))),
    )

    change_status(eve, id, :open)
    take_drill(ann, id, ["6.1"])
    if is_closed { change_status(eve, id, :closed) }
  })
}

test "a trainee can't tell what the editor chose about the next bulletin" with scenarios {
  set_time_limit(5m)
  two_worlds.run(play, worlds => {
    (eve, ann) = (signed_in("admin"), joined("ann"))
    id = drafted(eve, ["6", "Six"], :after_each_summary)
    seen = Seen.of(manuscript(eve, id).questions[0])
    expect ann.send(Server.writing.choose(id, seen, :same)) fails e and e.kind is :forbidden
    _ = worlds.secretly_either(
      owner: eve,
      outsiders: [copy ann],
      () => eve.post_call(Server.writing.choose(id, seen, :same)),
      () => eve.post_call(Server.writing.choose(id, seen, :different)),
    )

    change_status(eve, id, :open)
    take_drill(ann, id, ["Six"])
  })
}

test "a trainee can't tell whether they were right until their marks are due" with scenarios {
  set_time_limit(5m)
  two_worlds.run(play, worlds => {
    (eve, ann) = (signed_in("admin"), joined("ann"))
    id = drafted(eve, ["5.8"], :at_the_end)
    fact_id = copy manuscript(eve, id).facts[0].id
    _ = worlds.secretly_either(
      owner: eve,
      outsiders: [copy ann],
      () => eve.post_call(Server.writing.add_bulletin(id, saying("In doubt.", []))),
      () => eve.post_call(Server.writing.add_bulletin(id, saying("In doubt.", [
        withdraws(fact_id),
      ]))),
    )

    _ = eve.send(Server.writing.add_bulletin(id, saying("No news.", [])))
    change_status(eve, id, :open)
    take_drill(ann, id, ["5.8", "5.8"])
  })
}

test "a trainee can't tell a ruling from none before its bulletin, or before their marks are due"
    with scenarios {
  set_time_limit(5m)
  (feedback, value) = each((Feedback.after_each_summary, "6.1"), (Feedback.at_the_end, "5.8"))
  two_worlds.run(play, worlds => {
    (eve, cy) = (signed_in("admin"), joined("cy"))
    id = published(eve, ["5.8", "", "6.1"], feedback)
    take_drill(cy, id, ["M6.1", "M6.1"])
    seen = seen_of(eve, id, "M6.1")
    expect cy.send(Server.rulings.rule(id, seen, :blank)) fails e and e.kind is :forbidden
    _ = worlds.secretly(
      owner: eve,
      outsiders: [cy, anonymous()],
      () => eve.post_call(Server.rulings.rule(id, seen, :means(value))),
    )
  })
}

test "a trainee can't tell how the wording that was ruled on was written by another"
    with scenarios {
  set_time_limit(5m)
  two_worlds.run(play, worlds => {
    (eve, ann, bo) = (signed_in("admin"), joined("ann"), joined("bo"))
    id = published(eve, ["5.8"])
    ann.send(Server.desk.open_bulletin(id, 1))
    _ = worlds.secretly_either(
      owner: ann,
      outsiders: [copy bo],
      () => ann.post_call(Server.desk.save_summary(id, 1, ["M5.8"])),
      () => ann.post_call(Server.desk.save_summary(id, 1, ["m, 5.80!"])),
    )

    rule_on(eve, id, "M5.8", :means("5.8"))
    take_drill(bo, id, ["m 5.8"])
  })
}

test "a trainee can't tell what another has written" with scenarios {
  set_time_limit(5m)
  two_worlds.run(play, worlds => {
    (ann, bo, id) = (joined("ann"), joined("bo"), published(signed_in("admin"), ["5.8"]))
    take_drill(bo, id, ["5.8"])
    ann.send(Server.desk.open_bulletin(id, 1))
    _ = worlds.secretly_either(
      owner: ann,
      outsiders: [bo, anonymous()],
      () => ann.post_call(Server.desk.save_summary(id, 1, ["5.8"])),
      () => ann.post_call(Server.desk.save_summary(id, 1, ["8.5"])),
    )
  })
}

// List what a lower role may use after `except`, so that a route that's added later is refused too.
const only_for_admins = """
  /_calls/people/* except /_calls/people/list /_calls/people/invite /_calls/people/withdraw
  /_calls/people/set_disabled
  """

// This is called for each of two users, on one server. If the test can't make an export work, it
// prints a line to add here, and a release waits for that.
fn set_up_users(name: Str) -> Customer {
  (user, signed_out, admin) = (joined(name), joined("old-{name}"), signed_in("admin"))
  expect signed_out.post("/_calls/sign_out", "").status() == 204
  ((clerk, _), (leaver, leaver_id)) =
    (invited("clerk-{name}", :editor), invited("left-{name}", :editor))
  id = copy user.send(Server.desk.assignments())[0].id
  take_drill(user, id, ["{name}'s answer"])
  for sense in [some(Sense.blank), none, some(Sense.means("5.8"))] {
    rule_on(admin, id, "{name}'s answer", sense)
  }

  _ = admin.send(
    Server.drills.describe(drafted(admin, ["5.8"]), Edit.of(titled("Quake"), titled("Draft")))
  )
  choose_first(admin, drafted(admin, ["6", "Six"]), :same)
  Customer {
    people: [user],
    staff: [copy admin, copy clerk],  // They may see every user's data.
    staff_only: [
      "/_calls/people/*", "/_calls/drills/*", "/_calls/manuscripts/*", "/_calls/rehearsal/*",
      "/_calls/results/*", "/_calls/rulings/*", "/_calls/wordings/*", "/_calls/writing/*",
    ],
    refused: [(signed_out, "/_calls/account/my_name"), (clerk, only_for_admins)],
    leavers: [(leaver, admin.new_call(Server.people.set_disabled(leaver_id, true)))],
  }
}

// Both users take the same drill, which is where their work could get mixed up.
fn play_with_a_drill(scene: fn()) {
  play(() => {
    _ = published(signed_in("admin"), ["5.8", "6.1", "x"])
    scene()
  })
}
