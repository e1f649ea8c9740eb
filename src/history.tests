import ./script { Script, choosing, magnitudes, one_fact }

test "what a bulletin does follows from the ones before it" {
  written = magnitudes(["x", "5.8", "", "5.80", "6.1", "x", "x", "6.1"])
  updates = of(written.facts[0], written.bulletins)
  expect List.filled_by(8, at => change_at(updates, at)) == [
    :withdraws_nothing, :sets, :leaves, :repeats, :corrects, :withdraws, :withdraws_nothing, :sets,
  ]
}

test "a bulletin repeats if it adds or leaves out the name's words, and corrects if it swaps one" {
  values: List<Text> = ["Warning issued", "Tsunami warning issued", "Issued", "Advisory issued"]
  written = one_fact("Tsunami warning or advisory", values)
  expect steps(written.facts[0], written.bulletins).map(step => step.change)
    == [:sets, :repeats, :repeats, :corrects]
}

fn changes(written: Script) -> List<Change> {
  steps(written.facts[0], written.bulletins).map(step => step.change)
}

test "a reworded value repeats, unless the editor has called it different" {
  written = one_fact("Dead / injured", ["2 / 14", "14 / 2", "14 / 2", "2 / 14"])
  expect changes(written) == [:sets, :repeats, :repeats, :repeats]
  expect changes(choosing(written, 1, 2, :same)) == [:sets, :repeats, :repeats, :repeats]
  expect changes(choosing(written, 1, 2, :different)) == [:sets, :corrects, :repeats, :corrects]
}

test "a value that differs from one wording of another differs from them all" {
  written = choosing(one_fact("People injured", ["12", "Twelve", "12 people"]), 1, 2, :same)
  expect changes(choosing(written, each(1, 2), 3, :different)) == [:sets, :repeats, :corrects]
}
