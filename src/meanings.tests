// The example that meanings.stet gives for each mistake. Matching alone would make every one.
import ./history
import ./script { FactName, one_fact }
import ./wording

// Whether the answer fits the last bulletin's value or an alternative, but isn't a wording of it.
fn is_stopped(name: FactName, values: [Text], answer: Str) -> Bool {
  (written, gist) = (one_fact(name, values), wording.gist(answer))
  updates = history.of(written.facts[0], written.bulletins)
  report = history.standing(updates) else never
  (report.alternatives + [report.pattern]).any(it => matching.fits(it, gist, :either_way))
    and not is_wording_of(updates, report, gist)
}

test "another value's list or word isn't split" {
  expect is_stopped("Power and water", ["Power and water off", "Water off"], "Water and power off")
  expect is_stopped("Warning in force", ["Inactive", "Active"], "Warning inactive")
}

test "a vague repeat isn't leaned on" {
  expect is_stopped("Warning or advisory", ["Warning issued", "Issued"], "Advisory issued")
}

test "another value isn't hidden behind this one, or behind an alternative" {
  lanes = "North and south lanes"
  expect is_stopped(lanes, ["North and south", "North"], "The north and south lanes")
  expect is_stopped(lanes, ["North", "North and south"], "{lanes}: north")

  values: List<Text> = ["Warning issued", "Advisory in force=issued"]
  expect is_stopped("Tsunami warning level", values, "Tsunami warning issued")
}
