// Marks where one value looks like another: a bulletin's own words, vague repeats, and what the
// editor has chosen.
import ./marking { Marker, Replacement, marked }
import ./script { choosing, one_fact, tsunami }

// ## A bulletin's own words

test "a replaced value is outdated in a bulletin's own words, even if those fit the new one" {
  values: List<Text> = ["Warning issued", "Issued", "Advisory issued"]
  expect marked(one_fact(tsunami, values), each("Issued", " is-sued!")).verdict is :outdated
  expect marked(one_fact(tsunami, ["Warning issued", "Advisory issued"]), "Issued").verdict
    is :current

  // It's the same old fact after a second correction, so it goes on lingering.
  expect marked(one_fact(tsunami, values + ["Lifted"]), "Issued").replaced_by
    == Replacement { number: 3, is_withdrawal: false }
}

test "a replaced value is current if the editor gave or listed its words for the new one" {
  expect marked(one_fact("Warning in force", ["Active", "Inactive"]), "Active").verdict is :outdated
  expect marked(one_fact("Warning in force", ["Active", "Inactive=Active"]), "Active").verdict
    is :current

  written = one_fact(tsunami, ["Warning issued", "Issued", "Advisory issued", "Issued"])
  expect marked(written, "Issued").verdict is :current
}

// ## Vague answers, repeats and alternatives

test "an answer that fits several values is current if one of them stands" {
  values: List<Text> = ["Warning issued", "Advisory issued"]
  expect marked(one_fact(tsunami, values), "Issued").verdict is :current
  expect marked(one_fact(tsunami, values + [each("Lifted", "x")]), "Issued").verdict is :outdated
}

test "a vague repeat doesn't let another value in" {
  (warning, advisory) = ("Warning issued", "Advisory issued")
  expect marked(one_fact(tsunami, [warning, advisory, "Issued"]), warning).verdict is :outdated
  expect marked(one_fact(tsunami, [warning, "Issued", advisory]), warning).verdict is :outdated
  expect marked(one_fact(tsunami, ["Issued", advisory]), warning).verdict is :never_reported
}

test "a vague alternative doesn't let another value in" {
  values: List<Text> = ["Warning issued=active", "Advisory in force=issued; active"]
  expect marked(one_fact(each(tsunami, "Warning level"), values), "Warning issued").verdict
    is :outdated
  expect marked(one_fact(tsunami, values), "Warning active").verdict is :outdated
  expect marked(one_fact(tsunami, values), "Advisory active").verdict is :current
  expect marked(one_fact(tsunami, values), "{tsunami}: active").verdict is :current
}

// ## "Same value" and "Different value"

test "a value that the editor has called different replaces the one that it looks like" {
  (name, was, now) = each(
    ("Warning issued or lifted", "Warning", "Warning lifted"),
    ("Tsunami warning", "Warning, advisory", "Advisory"),
    ("Roads closed", "A7 closed, B2 open", "A7 and B2 open"),
    ("Dead / injured", "2 / 14", "14 / 2"),
    ("Epicenter", "35.1, 39.7", "39.7, 35.1"),
    ("Roads", "A7, A9 closed; B2 open", "A9 closed; A7, B2 open"),
    ("District", "North and East", "North East"),
  )
  (first, second) = each((was, now), (now, was))
  written = one_fact(name, [first, each("", "x"), second])
  expect marked(written, first).verdict is :current
  expect marked(choosing(written, 1, 3, :same), first).verdict is :current
  expect marked(choosing(written, 1, 3, :different), first).verdict is :outdated
  expect marked(choosing(written, 1, 3, :different), second).verdict is :current
}

test "an answer that fits both of two different values, in other words, is like any that fits several" {
  advisory = one_fact("Tsunami warning", ["Warning, advisory", "Advisory"])
  expect marked(choosing(advisory, 1, 2, :different), "Tsunami advisory").verdict is :current

  tolls = choosing(one_fact("Dead / injured", ["2 / 14", "14 / 2", "9"]), 1, 2, :different)
  marks = Marker(tolls).mark_all(List.filled(3, [each("2 and 14", "Dead / injured: 2 / 14")]))
  expect marks.map(it => it[0].verdict) == [:current, :current, :outdated]
  expect marks[2][0].replaced_by?.number == 3
  expect marked(tolls, "2, 14").replaced_by?.number == 2
}

test "both wordings of the same value are current, and one that's reworded apart is replaced" {
  twelve = choosing(one_fact("People injured", ["12", "Twelve"]), 1, 2, :same)
  expect marked(twelve, each("12", "Twelve")).verdict is :current
  expect marked(one_fact("Intensity", ["I to II", "III"]), "I to II").verdict is :outdated
}

test "the limits that README.md gives for a different value" {
  written = choosing(one_fact("Dead / injured", ["2 / 14=two and 14", "14 / 2"]), 1, 2, :different)
  expect marked(written, each("2 dead, 14 injured", "two and 14")).verdict is :current

  districts = choosing(one_fact("District", ["North East", "North and East"]), 1, 2, :different)
  expect marked(districts, "North & East").verdict is :outdated
}
