// Which answers are early. early_scenes.tests has what trainees and editors are shown of them.
import ./ruling { ruled }
import ./script { Script, Value, magnitudes, one_fact, tsunami }

// The bulletin that's named for each summary if it has this answer, or a dash.
fn early_throughout(written: Script, answer: Answer, rulings: [Ruling] = []) -> Text {
  marker = Marker(written, rulings)
  early = marker.find_early(marker.mark_all(List.filled(written.bulletins.size, [answer])))
  early.map(it => if it[0] is some(number) { "{number}" } else { "-" }).join(" ")
}

test "an early answer names the first bulletin that would make it current" {
  written = magnitudes(["5.8", "", "6.1", "x", "6.1", "strong=major"])
  expect early_throughout(written, each("6.1", "Magnitude 6.10")) == "3 3 - - - -"
  expect early_throughout(written, "Major") == "6 6 6 6 6 -"
  expect early_throughout(written, each("5.8", "7.0", "M6.1", "", "unknown")) == "- - - - - -"
}

test "an outdated answer isn't early, even if its value comes back" {
  expect early_throughout(magnitudes(["5.8", "6.1", "5.8", "6.1"]), "6.1") == "2 - - -"
}

test "an answer isn't early for a vague bulletin that wouldn't make it current" {
  written = one_fact(tsunami, ["Advisory issued", "Issued", "Warning issued"])
  expect early_throughout(written, "Warning issued") == "3 3 -"
}

test "a ruling makes an answer early for its value's bulletin, unless matching does so sooner" {
  written = magnitudes(["5.8", "6.0=6.1", "6.1", "6.3"])
  expect early_throughout(written, "M6.1", rulings: [ruled("M6.1", :means("6.1"))]) == "3 3 - -"
  expect early_throughout(written, "M6.1", rulings: [ruled("M6.1", :blank)]) == "- - - -"
  expect early_throughout(written, "6.3", rulings: [ruled("6.3", :means("5.8"))]) == "- - - -"

  labeled = "Magnitude 6.0"
  expect early_throughout(written, labeled, rulings: [ruled(labeled, :means("6.3"))]) == "2 - - -"
}

test "an answer that's ruled never reported is only early for its own words" {
  written = magnitudes(["5.8", "6.1", each("Magnitude 6.1", "6.3=magnitude 6.1"), "x"])
  rulings = ["6.1", "Magnitude 6.1", "6.1 magnitude", "unknown"].map(
    text => ruled(Answer(text), :never_reported)
  )
  expect early_throughout(written, "6.1", rulings: rulings) == "2 - - -"
  expect early_throughout(written, "Magnitude 6.1", rulings: rulings) == "3 3 - -"
  expect early_throughout(written, each("6.1 magnitude", "unknown"), rulings: rulings) == "- - - -"
}

// These fit, clash with and are part of one another in all the ways that marking knows.
const tangled: List<Text> = [
  "Warning issued", "Advisory issued", "Issued", "Warning", "Advisory", "Warning and advisory",
  "Tsunami warning issued", "Active", "Inactive", "Warning active", "Unknown", "Lifted",
]

type Tangled = Int where 0 <= it < 12
type TangledNews = gives(Tangled, Tangled?) | quiet | withdraws
type TangledBulletins = List<TangledNews> where it.size <= 8
type TangledSense = means(Tangled) | blank | never_reported

test "finding an early answer agrees with marking it again after each later bulletin" (
  bulletins: TangledBulletins,
  ruling: TangledSense?,
) {
  set_time_limit(2m)
  written = one_fact("{tsunami} in force", bulletins.map(news => match news {
    :gives(value, listed) => "{tangled[value]}={listed.map(it => copy tangled[it]) else ""}"
    :quiet => ""
    :withdraws => "x"
  }))

  sense: Sense? = match ruling {
    some(:means(value)) => :means(Value(tangled[value]))
    some(:blank) => :blank
    some(:never_reported) => :never_reported
    none => none
  }

  marker = Marker(written, tangled.filter_map(text => sense.map(it => ruled(Answer(text), it))))
  for answer in tangled {
    marks = marker.mark_all(List.filled(bulletins.size, [Answer(answer)]))
    verdicts = marks.map(it => it[0].verdict)
    for at, found in marker.find_early(marks) {
      expected = verdicts[at..].find(:current).map(ahead => at + ahead + 1)
      expect found[0] == if verdicts[at] is :never_reported { expected } else { none }
    }
  }
}
