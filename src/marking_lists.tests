// Marks where a value is a list.
import ./marking { Marker, marked }
import ./script { choosing, one_fact, tsunami }

// ## Half of a list

test "a list of the name's rivals isn't the same as one of them" {
  written = one_fact(tsunami, ["Warning", "Warning and advisory", "Advisory"])
  expect marked(written, each("Warning", "Warning and advisory")).verdict is :outdated
  expect marked(one_fact(tsunami, ["Warning", "Warning/advisory", "Advisory"]), "Warning").verdict
    is :outdated
  expect marked(one_fact(tsunami, ["Warning and advisory issued"]), "Issued").verdict is :current

  (lanes, both) = ("North and south lanes", each("North and south", "North/south"))
  expect marked(one_fact(lanes, [both, "North"]), both).verdict is :outdated
  expect marked(one_fact(lanes, ["North", both]), "North").verdict is :outdated
}

test "half of a list is a correction, even if the name has only some of its words" {
  name =
    each("Tsunami warning", "Tsunami warning or alert", "Warning and alert", "Warning (advisory)")
  both = each("Warning and advisory", "Advisory & warning", "Warning/advisory")
  expect marked(one_fact(name, [both, "Advisory"]), both).verdict is :outdated
  expect marked(one_fact(name, ["Advisory", both]), "Advisory").verdict is :outdated
  expect marked(one_fact(name, [both]), "Advisory and warning").verdict is :current
}

test "half of a list is a correction, even if both halves share a word" {
  (both, half) = each(
    ("Advisory and warning issued", "Advisory issued"),
    ("Tsunami warning and advisory", "Tsunami advisory"),
  )
  expect marked(one_fact("Warning level", [both, half]), both).verdict is :outdated
  expect marked(one_fact("Warning level", [half, both]), half).verdict is :outdated

  repeated: List<Text> = ["Harbour district and Quay", "Harbour, Quay"]
  expect marked(one_fact("District", repeated), repeated[0]).verdict is :current
}

test "a list can still do without the name's other words, and a label isn't half of one" {
  (name, both) = ("Tsunami warning", "Tsunami warning and advisory")
  expect marked(one_fact(name, [both]), "Warning and advisory").verdict is :current
  expect marked(one_fact(name, [both, "Tsunami advisory"]), both).verdict is :outdated
  expect marked(one_fact(name, ["Warning, lifted"]), "Lifted").verdict is :current
  expect marked(one_fact("Collapsed bridge", ["Tern Bridge and Cam"]), "Cam and Tern").verdict
    is :current
  expect marked(one_fact("Roads and bridges", ["Roads and bridges closed"]), "Closed").verdict
    is :current
  expect marked(one_fact("Dead (injured)", ["12 dead and injured"]), "12").verdict is :current
}

// ## A list in another order

const utilities = "Power and water"

test "a list of the name's words is the same list the other way round" {
  values: List<Text> = [each("Water off", "Power off"), "Power and water off"]
  turned = each("Water and power off", "water & power off", "The water/power off")
  expect marked(one_fact(utilities, values), turned).verdict is :current
  expect marked(one_fact(utilities, values), values[1]).verdict is :current
  expect marked(one_fact(utilities, values), each(values[0], "{utilities}: {values[0]}")).verdict
    is :outdated

  expect marked(one_fact(utilities, values + ["The power and water off"]), turned).verdict
    is :current
  expect marked(one_fact(utilities, values + [values[0]]), turned).verdict is :outdated
}

test "turning a list round lets in neither half of it, nor another count" {
  expect marked(one_fact(utilities, ["Cut: water", "Cut: water, power"]), "The cut: water").verdict
    is :outdated
  expect marked(one_fact(utilities, ["Power and water off"]), "Water off").verdict
    is :never_reported
  expect marked(one_fact("Dead and injured", ["2 dead, injured 14"]), "2 injured, dead 14").verdict
    is :never_reported
  expect marked(
    one_fact(tsunami, ["Warning issued", "Advisory issued"]),
    "Advisory issued (tsunami warning)",
  ).verdict is :current
}

test "counts that are given their labels aren't taken for an older list in another order" {
  written = choosing(one_fact("Dead / injured", ["2 dead, 14 injured", "14 / 2"]), 1, 2, :different)
  expect marked(written, "14 dead, 2 injured").verdict is :current
}

test "the limits that README.md gives for a list in another order" {
  written = one_fact("Power, gas and water", ["Water off", "Power, gas and water off"])
  expect marked(written, "Water, gas and power off").verdict is :never_reported

  warnings = one_fact("Tsunami warning", ["Advisory issued", "Advisory and tsunami warning issued"])
  expect marked(warnings, "Tsunami warning and advisory issued").verdict is :never_reported
  expect marked(warnings, "Tsunami warning & advisory issued").verdict is :outdated

  turned: List<Text> = ["Power and water off", "Water and power off"]
  expect marked(one_fact(utilities, turned), turned[0]).verdict is :outdated
}

table Service | text: Str {
  power       | "power"
  water       | "water"
  gas         | "mains gas"
}

// What's said of all the services in a list goes where the star is.
table Outage | text: Str {
  bare       | "*"
  off        | "* off"
  labeled    | "cut: *"
  counted    | "* off for 2 days"
  inside     | "no * today"
  in_a_list  | "* off, roads open"
}

table Joiner | text: Str {
  spelled    | " and "
  either     | " or "
  ampersand  | " & "
  comma      | ", "
}

// These put the three services in an order.
type Ranks = [u8; 3]

fn in_order(services: [Service], ranks: Ranks, joiner: Joiner) -> Text {
  services.sorted_by(it => ranks[Int(it)]).map(it => it.text).join(joiner.text)
}

test "whoever airs all of a longer list has not overlooked it, in whatever order" (
  name_ranks: Ranks,
  is_named: [Bool; 3],
  name_joiner: Joiner,
  joiner: Joiner,
  outage: Outage,
  kept: Service,
  left_out: Service?,
  ranks: Ranks,
) {
  services = Service.all.filter(it => it == kept or it != left_out)
  named = Service.all.filter(it => is_named[Int(it)])
  name = "Supply of {in_order(named, name_ranks, name_joiner)}"
  (part, whole) = (kept.text, in_order(services, [0, 1, 2], joiner))
  written = one_fact(name, [outage.text.replace("*", part), outage.text.replace("*", whole)])
  marker = Marker(choosing(written, 1, 2, :different))
  expect marker.marks(2, [outage.text.replace("*", part)])[0].verdict is :outdated

  // If it isn't understood, the editor is asked to rule.
  answer = outage.text.replace("*", in_order(services, ranks, joiner))
  expect marker.marks(2, [answer])[0].verdict is :current | :never_reported
}
