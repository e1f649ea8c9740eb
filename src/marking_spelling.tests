// Marks where an answer is spaced, punctuated or spelled differently from its value.
import ./marking { marked, rejoined }
import ./sample
import ./script { one_fact }

// ## What counts

test "another number, a misspelling or an added word is never reported" {
  written = sample.written()
  expect marked(written, each("61", "6 1", "-6.1"), fact_id: "magnitude").verdict is :never_reported
  expect marked(written, "Ropwalk", fact_id: "district").verdict is :never_reported
  expect marked(written, "10 km deep", fact_id: "depth").verdict is :never_reported
}

test "a number's sign counts" {
  expect marked(one_fact("Intensity", ["5-", "5+"]), "5+").verdict is :current
  expect marked(one_fact("Intensity", ["5-", "5+"]), "5-").verdict is :outdated
  expect marked(one_fact("Intensity", ["5-", "5+"]), "5").verdict is :never_reported
}

// ## What doesn't

test "spacing and punctuation cost no marks in the sample" {
  written = sample.written()
  expect marked(written, "magnitude-6.1", fact_id: "magnitude").verdict is :current
  expect marked(written, "18-km", fact_id: "depth").verdict is :current
  expect marked(written, each("Rope walk", "‘Ropewalk’"), fact_id: "district").verdict is :current
  expect marked(written, "Salt Market", fact_id: "district").verdict is :outdated
  expect marked(written, "Tern", fact_id: "bridge").verdict is :outdated
  expect marked(written, "T.B.C.", fact_id: "district").verdict is :missing
}

test "codes, initials and lists may be punctuated in any way" {
  expect marked(one_fact("Road closed", ["A-7"]), "A7").verdict is :current
  expect marked(one_fact("Source", ["USGS"]), "U.S.G.S.").verdict is :current

  both = one_fact("District", ["Old Town and Quayside"])
  expect marked(both, each("Old Town/Quayside", "Quayside/Old Town")).verdict is :current
  expect marked(both, "Old Town").verdict is :never_reported
  expect marked(both, "N/A").verdict is :missing
}

test "a repeat with a stray comma doesn't take a mark away" {
  tolls = one_fact("Dead and injured", ["2 dead, 14 injured", "2, dead 14 injured"])
  expect marked(tolls, "14 injured, 2 dead").verdict is :current
}

// A fact's name, a value, and an answer that reports it.
const right_answers: List<(Text, Text, Text)> = [
  ("District", "Ropewalk", "the Ropewalk district"),
  ("District", "Tenby Sands", "Tenby Sands"),
  ("District", "Seven Oaks", "Seven Oaks"),
  ("District", "Old Town and Quay", "Quay Old Town"),
  ("District", "Old Town/Quay", "Quay and Old Town"),
  ("Collapsed bridge", "Tern", "Tern Bridge"),
  ("Magnitude", "5.8", "5.8 magnitude"),
  ("Depth in km", "18", "depth 18 km"),
  ("People injured", "41", "forty one injured"),
  ("Dead and injured", "2 dead, 14 injured", "14 injured 2 dead"),
  ("Road closed", "A-7", "A 7"),
  ("Source", "U.S.G.S.", "USGS"),
  ("Tsunami advisory", "In effect=in force", "advisory in force"),
]

test "spacing and punctuation outside a number never change a mark" (draws: List<u8>) {
  for (name, value, plain) in right_answers {
    answer = rejoined(plain, draws)
    expect marked(one_fact(name, [value]), answer).verdict is :current
    expect marked(one_fact(name, [value, "other"]), answer).verdict is :outdated
    expect marked(one_fact(name, [value]), rejoined("not known", draws)).verdict is :missing
    expect marked(one_fact(name, [value]), rejoined("{plain} z", draws)).verdict is :never_reported

    // A bulletin that writes it this way only repeats it.
    own_words = value.cut('=').0
    expect marked(one_fact(name, [value, rejoined(own_words, draws)]), plain).verdict is :current
  }
}
