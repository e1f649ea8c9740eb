import ./script { magnitudes, one_fact }

test "what a bulletin does follows from the ones before it" {
  written = magnitudes(["x", "5.8", "", "5.80", "6.1", "x", "x", "6.1"])
  words = of(written.facts[0], written.bulletins)
  expect List.filled_by(8, at => change_at(words, at)) == [
    :withdraws_nothing, :sets, :leaves, :repeats, :corrects, :withdraws, :withdraws_nothing, :sets,
  ]
}

test "a bulletin repeats if it adds or leaves out the name's words, and corrects if it swaps one" {
  values: List<Text> = ["Warning issued", "Tsunami warning issued", "Issued", "Advisory issued"]
  written = one_fact("Tsunami warning or advisory", values)
  expect steps(written.facts[0], written.bulletins).map(step => step.change)
    == [:sets, :repeats, :repeats, :corrects]
}
