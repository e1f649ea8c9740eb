import ./script { choosing, magnitudes }

test "a sound script gets no remarks" {
  expect remarks(magnitudes(["5.8", "", "6.1", "x"])).is_empty()
}

test "a script needs a fact, and a bulletin that sets one" {
  expect remarks(Script {}) == [problem("Add a fact for trainees to report.")]
  expect remarks(magnitudes([""])) == [problem("Add a bulletin that sets a fact.")]
}

test "only a value that stands can be withdrawn" {
  expect remarks(magnitudes(["5.8", "x", "x"]))
    == [problem("Bulletin 3 withdraws Magnitude, which has no value at that point.")]
}

test "a value has to be more than punctuation" {
  expect remarks(magnitudes(["?", "5.8"]))
    == [problem("Bulletin 1 gives Magnitude as “?”, which reads as a blank.")]
}

test "a script with no correction gets advice" {
  expect remarks(choosing(magnitudes(["5.8", "5.80"]), 1, 2, :same)).map(remark => remark.weight)
    == [:advice]
}

test "a question is remarked on until it's answered" {
  expect remarks(magnitudes(["5.8", "5.80", "6.1"])).map(remark => remark.weight) == [:question]
  expect remarks(choosing(magnitudes(["5.8", "5.80", "6.1"]), 1, 2, :same)).is_empty()
}

test "a bulletin's text should have its value, or another wording of it" {
  var written = magnitudes(["5.8", "6.1=strong"])
  written.bulletins[1].content.wire.body = "It is 6.15."
  expect remarks(written) == [advice("Bulletin 2 gives Magnitude as “6.1”, but its text doesn't.")]
  written.bulletins[1].content.wire.body = "It was strong."
  expect remarks(written).is_empty()
}

test "a bulletin's text may space its value differently" {
  var written = magnitudes(["USGS", "Rope walk"])
  written.bulletins[0].content.wire.body = "So says the U.S.G.S. today."
  written.bulletins[1].content.wire.body = "It is ‘Ropewalk’."
  expect remarks(written).is_empty()
  written.bulletins[1].content.wire.body = "It is a tightrope walk."
  expect remarks(written).map(remark => remark.weight) == [:advice]
}
