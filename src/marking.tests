import unicode
import ./ruling { ruled }
import ./sample
import ./script { Unit, Value, choosing, magnitudes, one_fact }

// The mark that an answer gets for one fact, in the last summary unless another is named.
pub fn marked(written: Script, answer: Text, summary: Size? = none, fact_id: Str = "m") -> Mark {
  field = written.facts.find_where(fact => fact.id == fact_id) else panic("there's no such fact")
  answers = List.filled(written.facts.size, Answer(answer))
  copy Marker(written).marks(summary else written.bulletins.size, answers)[field]
}

test "after a correction, each of the four verdicts is possible" {
  written = magnitudes(["5.8", "6.1", ""])
  expect marked(written, "magnitude 6.10").verdict is :current
  expect marked(written, "5.8").verdict is :outdated
  expect marked(written, each("", "unknown")).verdict is :missing
  expect marked(written, "6.2").verdict is :never_reported
}

test "a fact that's withdrawn, or not yet given, should be left out" {
  expect marked(magnitudes(["5.8", "x"]), each("", "withdrawn")).verdict is :current
  expect marked(magnitudes(["5.8", "x"]), "5.8").verdict is :outdated
  expect marked(magnitudes([""]), "").verdict is :current
}

test "a summary isn't judged by a later bulletin" {
  expect marked(magnitudes(["5.8", "6.1"]), "5.8", summary: 1).verdict is :current
  expect marked(magnitudes(["5.8", "6.1"]), "6.1", summary: 1).verdict is :never_reported
}

test "a value that's restored is current again" {
  expect marked(magnitudes(["5.8", "6.1", "5.8"]), "5.8").verdict is :current
  expect marked(magnitudes(["5.8", "6.1", "5.8"]), "6.1").verdict is :outdated
}

test "an alternative is as good as its value, even once that's repeated without it" {
  expect marked(magnitudes(["strong=big; large", "strong"]), "Large").verdict is :current
  expect marked(magnitudes(["strong=big; large", "major"]), "big").verdict is :outdated
  expect marked(magnitudes(["strong=big;"]), "").verdict is :missing
}

test "a bulletin may give unknown as a value" {
  expect marked(magnitudes(["unknown"]), "Unknown").verdict is :current
  expect marked(magnitudes(["unknown", "6.1"]), "Unknown").verdict is :outdated
}

test "a mark says which bulletin replaced the answer, and what stands now" {
  expect marked(magnitudes(["5.8", "5.8", "", "6.1", "6.3", ""]), "5.8") == Mark {
    answer: "5.8",
    verdict: :outdated,
    standing: "6.3",
    latest_word_in: 5,
    replaced_by: Replacement { number: 4, is_withdrawal: false },
  }

  expect marked(magnitudes(["5.8", "x"]), "5.8").replaced_by
    == Replacement { number: 2, is_withdrawal: true }
}

type Choice = Int where 0 <= it <= 4

test "agrees with someone who crosses values off a notepad" (choices: List<Choice>, guess: Choice) {
  options: List<Text> = ["", "x", "5.8", "6.1", "6.3"]
  (values, answer) = (choices.map(choice => copy options[choice]), options[guess])
  marker = Marker(magnitudes(values))
  var on_pad = "", crossed_off = List<Text>()
  for at, value in values {
    if value != "" {
      crossed_off.push(on_pad)
      on_pad = if value == "x" { "" } else { value }
    }

    expected: Verdict = match answer {
      _ if answer == on_pad => :current
      "" => :missing
      _ if crossed_off.has(answer) => :outdated
      else => :never_reported
    }

    found = copy marker.marks(at + 1, [answer])[0]
    expect found.verdict == expected and (found.standing else "") == on_pad
    expect (found.replaced_by is not none) == (expected is :outdated)
  }
}

const tsunami = "Tsunami warning or advisory"

test "one word of the fact's name in place of another says something else" {
  expect marked(one_fact(tsunami, ["Warning issued", "Advisory issued"]), "Warning issued").verdict
    is :outdated

  written = one_fact("Dead and injured", ["2 dead, 14 injured"])
  expect marked(written, "14 injured, 2 dead").verdict is :current
  expect marked(written, "14 dead, 2 injured").verdict is :never_reported
}

test "the fact's name may be added to a value that's one of its words" {
  expect marked(one_fact("Tsunami warning", ["Warning"]), "Tsunami warning").verdict is :current
  expect marked(one_fact("Tsunami warning", ["Warning", "Lifted"]), "Tsunami warning").verdict
    is :outdated
}

test "an answer that fits several values is current if one of them stands" {
  values: List<Text> = ["Warning issued", "Advisory issued"]
  expect marked(one_fact(tsunami, values), "Issued").verdict is :current
  expect marked(one_fact(tsunami, values + [each("Lifted", "x")]), "Issued").verdict is :outdated
}

test "a vague repeat doesn't let another value in" {
  (warning, advisory) = ("Warning issued", "Advisory issued")
  expect marked(one_fact(tsunami, [warning, advisory, "Issued"]), warning).verdict is :outdated
  expect marked(one_fact(tsunami, [warning, "Issued", advisory]), warning).verdict is :outdated
  expect marked(one_fact(tsunami, ["Issued", advisory]), warning).verdict is :never_reported
}

test "a replaced value is outdated in a bulletin's own words, even if those fit the new one" {
  values: List<Text> = ["Warning issued", "Issued", "Advisory issued"]
  expect marked(one_fact(tsunami, values), each("Issued", " is-sued!")).verdict is :outdated
  expect marked(one_fact(tsunami, ["Warning issued", "Advisory issued"]), "Issued").verdict
    is :current

  // It's the same old fact after a second correction, so it goes on lingering.
  expect marked(one_fact(tsunami, values + ["Lifted"]), "Issued").replaced_by
    == Replacement { number: 3, is_withdrawal: false }
}

test "a replaced value is current if the editor gave or listed its words for the new one" {
  expect marked(one_fact("Warning in force", ["Active", "Inactive"]), "Active").verdict is :outdated
  expect marked(one_fact("Warning in force", ["Active", "Inactive=Active"]), "Active").verdict
    is :current

  written = one_fact(tsunami, ["Warning issued", "Issued", "Advisory issued", "Issued"])
  expect marked(written, "Issued").verdict is :current
}

test "a value that the editor has called different replaces the one that it looks like" {
  (name, was, now) = each(
    ("Warning issued or lifted", "Warning", "Warning lifted"),
    ("Tsunami warning", "Warning, advisory", "Advisory"),
    ("Roads closed", "A7 closed, B2 open", "A7 and B2 open"),
    ("Dead / injured", "2 / 14", "14 / 2"),
    ("Epicenter", "35.1, 39.7", "39.7, 35.1"),
    ("Roads", "A7, A9 closed; B2 open", "A9 closed; A7, B2 open"),
    ("District", "North and East", "North East"),
  )
  (first, second) = each((was, now), (now, was))
  written = one_fact(name, [first, each("", "x"), second])
  expect marked(written, first).verdict is :current
  expect marked(choosing(written, 1, 3, :same), first).verdict is :current
  expect marked(choosing(written, 1, 3, :different), first).verdict is :outdated
  expect marked(choosing(written, 1, 3, :different), second).verdict is :current
}

test "an answer that fits both of two different values, in other words, is like any that fits several" {
  advisory = one_fact("Tsunami warning", ["Warning, advisory", "Advisory"])
  expect marked(choosing(advisory, 1, 2, :different), "Tsunami advisory").verdict is :current

  tolls = choosing(one_fact("Dead / injured", ["2 / 14", "14 / 2", "9"]), 1, 2, :different)
  marks = Marker(tolls).mark_all(List.filled(3, [each("2 and 14", "Dead / injured: 2 / 14")]))
  expect marks.map(it => it[0].verdict) == [:current, :current, :outdated]
  expect marks[2][0].replaced_by?.number == 3
  expect marked(tolls, "2, 14").replaced_by?.number == 2
}

test "both wordings of the same value are current, and one that's reworded apart is replaced" {
  twelve = choosing(one_fact("People injured", ["12", "Twelve"]), 1, 2, :same)
  expect marked(twelve, each("12", "Twelve")).verdict is :current
  expect marked(one_fact("Intensity", ["I to II", "III"]), "I to II").verdict is :outdated
}

test "the limits that README.md gives for a different value" {
  written = choosing(one_fact("Dead / injured", ["2 / 14=two and 14", "14 / 2"]), 1, 2, :different)
  expect marked(written, each("2 dead, 14 injured", "two and 14")).verdict is :current

  districts = choosing(one_fact("District", ["North East", "North and East"]), 1, 2, :different)
  expect marked(districts, "North & East").verdict is :outdated
}

test "a list of the name's choices isn't the same as one of them" {
  written = one_fact(tsunami, ["Warning", "Warning and advisory", "Advisory"])
  expect marked(written, each("Warning", "Warning and advisory")).verdict is :outdated
  expect marked(one_fact(tsunami, ["Warning", "Warning/advisory", "Advisory"]), "Warning").verdict
    is :outdated
  expect marked(one_fact(tsunami, ["Warning and advisory issued"]), "Issued").verdict is :current

  (lanes, both) = ("North and south lanes", each("North and south", "North/south"))
  expect marked(one_fact(lanes, [both, "North"]), both).verdict is :outdated
  expect marked(one_fact(lanes, ["North", both]), "North").verdict is :outdated
}

test "a vague alternative doesn't let another value in" {
  values: List<Text> = ["Warning issued=active", "Advisory in force=issued; active"]
  expect marked(one_fact(each(tsunami, "Warning level"), values), "Warning issued").verdict
    is :outdated
  expect marked(one_fact(tsunami, values), "Warning active").verdict is :outdated
  expect marked(one_fact(tsunami, values), "Advisory active").verdict is :current
  expect marked(one_fact(tsunami, values), "{tsunami}: active").verdict is :current
}

table NameWord | text: Str {
  red          | "red"
  amber        | "amber"
  alert        | "alert"
  watch        | "watch"
  either       | "or"
  both         | "and"
}

// No two of these say the same, whichever of their words the fact's name has.
table Level    | text: Str {
  red_alert    | "red alert"
  amber_alert  | "amber alert"
  red_watch    | "red watch"
  two_red      | "2 red"
  two_amber    | "2 amber"
  mostly_amber | "2 red , 14 amber"
  mostly_red   | "14 red , 2 amber"
}

// A vague bulletin repeats the value that stands, and leaves out the words of the fact's name.
type News = gives(Level) | vague | withdraws

test "whatever a fact is called, only the value that stands is current" (
  name_words: List<NameWord>,
  bulletins: List<News>,
) {
  named = name_words[..min(5, name_words.size)].map(word => "{word.text}")
  name = "Level {named.join(" ")}"
  var values: List<Text> = [""], given = List<Level>(), standing: Level? = none
  for news in bulletins {
    match news {
      :gives(level) => {
        values.push(level.text)
        given.push(level)
        standing = level
      }
      :vague => {
        words = (standing?.text else "").split(' ').list()
        values.push(words.filter(word => not named.has(word)).join(" "))
      }
      :withdraws => {
        values.push("x")
        standing = none
      }
    }
  }

  marker = Marker(one_fact(name, values))
  for level in Level.all {
    expected: Verdict = match level {
      _ if level == standing => :current
      _ if given.has(level) => :outdated
      else => :never_reported
    }

    expect marker.marks(values.size, [level.text])[0].verdict == expected
    expect marker.marks(values.size, ["Level {level.text}"])[0].verdict == expected
  }
}

test "half of a list is a correction, even if the name has only some of its words" {
  name =
    each("Tsunami warning", "Tsunami warning or alert", "Warning and alert", "Warning (advisory)")
  both = each("Warning and advisory", "Advisory & warning", "Warning/advisory")
  expect marked(one_fact(name, [both, "Advisory"]), both).verdict is :outdated
  expect marked(one_fact(name, ["Advisory", both]), "Advisory").verdict is :outdated
  expect marked(one_fact(name, [both]), "Advisory and warning").verdict is :current
}

test "a list can still do without the name's other words, and a label isn't half of one" {
  (name, both) = ("Tsunami warning", "Tsunami warning and advisory")
  expect marked(one_fact(name, [both]), "Warning and advisory").verdict is :current
  expect marked(one_fact(name, [both, "Tsunami advisory"]), both).verdict is :outdated
  expect marked(one_fact(name, ["Warning, lifted"]), "Lifted").verdict is :current
  expect marked(one_fact("Collapsed bridge", ["Tern Bridge and Cam"]), "Cam and Tern").verdict
    is :current
  expect marked(one_fact("Roads and bridges", ["Roads and bridges closed"]), "Closed").verdict
    is :current
  expect marked(one_fact("Dead (injured)", ["12 dead and injured"]), "12").verdict is :current
}

test "half of a list is a correction, even if both halves share a word" {
  (both, half) = each(
    ("Advisory and warning issued", "Advisory issued"),
    ("Tsunami warning and advisory", "Tsunami advisory"),
  )
  expect marked(one_fact("Warning level", [both, half]), both).verdict is :outdated
  expect marked(one_fact("Warning level", [half, both]), half).verdict is :outdated

  repeated: List<Text> = ["Harbour district and Quay", "Harbour, Quay"]
  expect marked(one_fact("District", repeated), repeated[0]).verdict is :current
}

test "adding a word of the name doesn't bring an old value back" {
  (lanes, narrowed) = ("North and south lanes", ["North and south", "North"].map(it => "{it}"))
  expect marked(one_fact(lanes, narrowed), "The north and south lanes").verdict is :outdated
  expect marked(one_fact(lanes, narrowed), "{lanes}: north").verdict is :current
  expect marked(one_fact(lanes, narrowed.reversed()), "{lanes}: north").verdict is :outdated
  expect marked(one_fact(lanes, narrowed.reversed()), "The south and north lanes").verdict
    is :current
  expect marked(one_fact(tsunami, ["Warning", "Advisory"]), "{tsunami}: warning").verdict
    is :outdated
  expect marked(one_fact(tsunami, ["Warning", "Advisory"]), "{tsunami}: advisory").verdict
    is :current

  written = one_fact("Tsunami warning level", ["Warning issued", "Advisory in force=issued"])
  expect marked(written, "Tsunami warning issued").verdict is :outdated
  expect marked(written, "Tsunami warning level: issued").verdict is :current
  expect marked(one_fact("Red alert", ["Red alert", "Amber=alert"]), "Red alert: red alert").verdict
    is :outdated
  expect marked(one_fact("Code red", ["Red/amber", "Amber"]), "Code red: amber").verdict is :current
}

const utilities = "Power and water"

test "a list of the name's words is the same list the other way round" {
  values: List<Text> = [each("Water off", "Power off"), "Power and water off"]
  turned = each("Water and power off", "water & power off", "The water/power off")
  expect marked(one_fact(utilities, values), turned).verdict is :current
  expect marked(one_fact(utilities, values), values[1]).verdict is :current
  expect marked(one_fact(utilities, values), each(values[0], "{utilities}: {values[0]}")).verdict
    is :outdated

  expect marked(one_fact(utilities, values + ["The power and water off"]), turned).verdict
    is :current
  expect marked(one_fact(utilities, values + [values[0]]), turned).verdict is :outdated
}

test "turning a list round lets in neither half of it, nor another count" {
  expect marked(one_fact(utilities, ["Cut: water", "Cut: water, power"]), "The cut: water").verdict
    is :outdated
  expect marked(one_fact(utilities, ["Power and water off"]), "Water off").verdict
    is :never_reported
  expect marked(one_fact("Dead and injured", ["2 dead, injured 14"]), "2 injured, dead 14").verdict
    is :never_reported
  expect marked(
    one_fact(tsunami, ["Warning issued", "Advisory issued"]),
    "Advisory issued (tsunami warning)",
  ).verdict is :current
}

test "counts that are given their labels aren't taken for an older list in another order" {
  written = choosing(one_fact("Dead / injured", ["2 dead, 14 injured", "14 / 2"]), 1, 2, :different)
  expect marked(written, "14 dead, 2 injured").verdict is :current
}

test "the limits that README.md gives for a list in another order" {
  written = one_fact("Power, gas and water", ["Water off", "Power, gas and water off"])
  expect marked(written, "Water, gas and power off").verdict is :never_reported

  warnings = one_fact("Tsunami warning", ["Advisory issued", "Advisory and tsunami warning issued"])
  expect marked(warnings, "Tsunami warning and advisory issued").verdict is :never_reported
  expect marked(warnings, "Tsunami warning & advisory issued").verdict is :outdated

  turned: List<Text> = ["Power and water off", "Water and power off"]
  expect marked(one_fact(utilities, turned), turned[0]).verdict is :outdated
}

// Most of these are part of another, as a list or as a figure. No two say the same.
table Part    | items: Str {
  red         | "red"
  amber       | "amber"
  red_amber   | "red,amber"
  amber_green | "amber,green"
  all_three   | "green,red,amber"
  one         | "1"
  ten         | "10"
  one_tenth   | "0.1"
  one_and_ten | "1,10"
}

table Link  | text: Str {
  spelled   | " and "
  ampersand | " & "
  slash     | "/"
}

// A code is another wording of just one value. Every value could be called by its noun alone.
type Nickname = no_other | code | noun_alone
type Dispatch = gives(Part, Nickname) | withdraws
type Dispatches = List<Dispatch> where it.size <= 12
type FewWords = List<NameWord> where it.size <= 5

fn code_of(part: Part) -> Text { "code {Int(part) + 100}" }

test "a replaced value stays outdated among its parts, alternatives and units" (
  name_words: FewWords,
  unit_word: NameWord?,
  link: Link,
  has_noun: Bool,
  bulletins: Dispatches,
) {
  set_time_limit(2m)
  noun = if has_noun { "alert" } else { "" }
  wordings = Part.all.map(part => "{part.items.replace(",", link.text)} {noun}")
  values = bulletins.map(dispatch => match dispatch {
    :gives(part, :no_other) => "{wordings[Int(part)]}"
    :gives(part, :code) => "{wordings[Int(part)]}={code_of(part)}"
    :gives(part, :noun_alone) => "{wordings[Int(part)]}={noun}"
    :withdraws => "x"
  })

  // "Level" is kept away from any "or", which would make it a choice that an answer can't just add.
  var written = one_fact("Level now {name_words.map(word => "{word.text}").join(" ")}", values)
  written.facts[0].label.unit = "km {unit_word?.text else ""}"
  (marker, steps) = (Marker(written), history.steps(written.facts[0], written.bulletins))
  var given = Map<Text, Part>(), standing: Part? = none
  for at, dispatch in bulletins {
    was = copy standing
    standing = none
    if dispatch is :gives(part, nickname) {
      standing = part
      given[wordings[Int(part)]] = part
      if nickname is :code { given[code_of(part)] = part }
      expect (steps[at].change is :corrects) == (was is not none and was != part)
    }

    for text, part in given {
      expected: Verdict = if part == standing { :current } else { :outdated }
      for answer in [
        "{text}",
        "Level: {text}",
        "{written.facts[0].label.name}: {text}",
        "the {text} km",
      ] {
        expect (answer, marker.marks(at + 1, [answer])[0].verdict) == (answer, expected)
      }
    }
  }
}

table Service | text: Str {
  power       | "power"
  water       | "water"
  gas         | "mains gas"
}

// What's said of all the services in a list goes where the star is.
table Outage | text: Str {
  bare       | "*"
  off        | "* off"
  labeled    | "cut: *"
  counted    | "* off for 2 days"
  inside     | "no * today"
  in_a_list  | "* off, roads open"
}

table Joiner | text: Str {
  spelled    | " and "
  either     | " or "
  ampersand  | " & "
  comma      | ", "
}

// These put the three services in an order.
type Ranks = [u8; 3]

fn in_order(services: [Service], ranks: Ranks, joiner: Joiner) -> Text {
  services.sorted_by(it => ranks[Int(it)]).map(it => it.text).join(joiner.text)
}

test "whoever airs all of a longer list has not overlooked it, in whatever order" (
  name_ranks: Ranks,
  is_named: [Bool; 3],
  name_joiner: Joiner,
  joiner: Joiner,
  outage: Outage,
  kept: Service,
  left_out: Service?,
  ranks: Ranks,
) {
  services = Service.all.filter(it => it == kept or it != left_out)
  named = Service.all.filter(it => is_named[Int(it)])
  name = "Supply of {in_order(named, name_ranks, name_joiner)}"
  (part, whole) = (kept.text, in_order(services, [0, 1, 2], joiner))
  written = one_fact(name, [outage.text.replace("*", part), outage.text.replace("*", whole)])
  marker = Marker(choosing(written, 1, 2, :different))
  expect marker.marks(2, [outage.text.replace("*", part)])[0].verdict is :outdated

  // If it isn't understood, the editor is asked to rule.
  answer = outage.text.replace("*", in_order(services, ranks, joiner))
  expect marker.marks(2, [answer])[0].verdict is :current | :never_reported
}

test "a value that has a word of the name inside it is a value of its own" {
  (name, one, other) = each(
    ("Warning in force", "Active", "Inactive"),
    ("Collapsed bridge", "Cam", "Cambridge"),
    ("Worst-hit town", "George", "Georgetown"),
    ("Power out", "With", "Without"),
  )
  expect marked(one_fact(name, [one, other]), one).verdict is :outdated
  expect marked(one_fact(name, [other, one]), other).verdict is :outdated
}

test "a bulletin may still add the name as a word, or space its value differently" {
  written = one_fact("Collapsed bridge", [
    "Tern",
    "Tern Bridge",
    "Ternbridge",
    "Collapsed: Ternbridge",
    "Tern",
  ])
  expect history.steps(written.facts[0], written.bulletins)[1..].all(it => it.change is :repeats)
  expect marked(one_fact("Collapsed bridge", ["Tern"]), "Ternbridge").verdict is :current
}

table Affix | text: Str {
  bare      | ""
  inside    | "in"
  outside   | "out"
  article   | "the"
}

// A single word, such as "inlet", "letout" or "let". No two of them say the same.
data Compound { prefix: Affix, suffix: Affix }

fn Compound.text(self) -> Text { "{@prefix.text}let{@suffix.text}" }

// A bulletin may give its word as the value, or list it as another wording of a code.
type Compounds = List<(Compound, Bool)> where it.size <= 6
type Affixes = List<Affix> where it.size <= 3

test "a replaced word stays outdated, whatever parts of it the fact's name has" (
  name_words: Affixes,
  bulletins: Compounds,
  is_labeled: Bool,
) {
  name = "Level {name_words.map(word => "{word.text}").join(" ")} now"
  values = bulletins.map(((word, is_listed)) => {
    if is_listed {
      "Code {Int(word.prefix)} of {Int(word.suffix)}={word.text()}"
    } else if is_labeled {
      "{name}: {word.text()}"
    } else {
      word.text()
    }
  })

  marker = Marker(one_fact(name, values))
  for at, (latest, _) in bulletins {
    for (word, _) in bulletins[..at + 1] {
      expected: Verdict = if word == latest { :current } else { :outdated }
      for answer in [word.text(), "Level: {word.text()}", "{word.text()} now"] {
        expect (answer, marker.marks(at + 1, [answer])[0].verdict) == (answer, expected)
      }
    }
  }
}

test "spacing and punctuation cost no marks in the sample" {
  written = sample.written()
  expect marked(written, "magnitude-6.1", fact_id: "magnitude").verdict is :current
  expect marked(written, "18-km", fact_id: "depth").verdict is :current
  expect marked(written, each("Rope walk", "‘Ropewalk’"), fact_id: "district").verdict is :current
  expect marked(written, "Salt Market", fact_id: "district").verdict is :outdated
  expect marked(written, "Tern", fact_id: "bridge").verdict is :outdated
  expect marked(written, "T.B.C.", fact_id: "district").verdict is :missing
}

test "another number, a misspelling or an added word is never reported" {
  written = sample.written()
  expect marked(written, each("61", "6 1", "-6.1"), fact_id: "magnitude").verdict is :never_reported
  expect marked(written, "Ropwalk", fact_id: "district").verdict is :never_reported
  expect marked(written, "10 km deep", fact_id: "depth").verdict is :never_reported
}

fn damage(unit: Unit, values: [Text]) -> Script {
  var written = one_fact("Damage", values)
  written.facts[0].label.unit = unit
  written
}

test "a unit with a power or a currency may be left out or added" {
  expect marked(damage("km²", ["40 km²"]), "40").verdict is :current
  expect marked(damage("€", ["500"]), "500 €").verdict is :current
  expect marked(damage("$ million", ["$5 million"]), "5").verdict is :current
}

table UnitPart | text: Str {
  km           | "km"
  area         | "m²"
  volume       | "m3"
  per_second   | "/s"
  million      | " million"
  per_thousand | " per 1,000"
  dollar       | "$"
  euro         | "€"
  percent      | "%"
  per_mille    | "‰"
  degrees      | "°C"
}

type UnitParts = List<UnitPart> where 1 <= it.size <= 3
type Figures = List<(u8, Bool)> where 1 <= it.size <= 4

test "whatever the unit, a figure has the same mark with it and without it" (
  parts: UnitParts,
  bulletins: Figures,
  aired: u8,
) {
  unit = parts.map(part => "{part.text}").join("").trim().first_bytes(15)
  values = bulletins.map(((figure, has_unit)) => "{figure % 4} {if has_unit { unit } else { "" }}")
  figures = bulletins.map(((figure, _)) => figure % 4)
  expected: Verdict = match aired % 4 {
    figure if figures.last() == figure => :current
    figure if figures.has(figure) => :outdated
    else => :never_reported
  }

  for answer in ["{aired % 4}", "{aired % 4} {unit}"] {
    expect (answer, marked(damage(unit, values), answer).verdict) == (answer, expected)
  }
}

test "another power or currency is still something else" {
  expect marked(damage("km²", ["40 km²"]), each("40 km", "40 km³")).verdict is :never_reported
  expect marked(damage("km²", ["40 km²", "40 km"]), "40 km²").verdict is :outdated
  expect marked(damage("€", [each("500", "500 €")]), "500 $").verdict is :never_reported
  expect marked(damage("€ or $", ["500 €", "500 $"]), "500 €").verdict is :outdated
  expect marked(damage("€ or $", ["500 €", "$500"]), "500 €").verdict is :outdated
}

test "codes, initials and lists may be punctuated in any way" {
  expect marked(one_fact("Road closed", ["A-7"]), "A7").verdict is :current
  expect marked(one_fact("Source", ["USGS"]), "U.S.G.S.").verdict is :current

  both = one_fact("District", ["Old Town and Quayside"])
  expect marked(both, each("Old Town/Quayside", "Quayside/Old Town")).verdict is :current
  expect marked(both, "Old Town").verdict is :never_reported
  expect marked(both, "N/A").verdict is :missing
}

test "a number's sign counts" {
  expect marked(one_fact("Intensity", ["5-", "5+"]), "5+").verdict is :current
  expect marked(one_fact("Intensity", ["5-", "5+"]), "5-").verdict is :outdated
  expect marked(one_fact("Intensity", ["5-", "5+"]), "5").verdict is :never_reported
}

test "a repeat with a stray comma doesn't take a mark away" {
  tolls = one_fact("Dead and injured", ["2 dead, 14 injured", "2, dead 14 injured"])
  expect marked(tolls, "14 injured, 2 dead").verdict is :current
}

const all_joints =
  "| |\u{a0}|-|–|—| - |.|. |…|,|, |;|:|/| / |&|'|‘|’|´|\"|«|„|(|)|[|]|!|?|¿|*|_|·|、"

// Puts a drawn joint at each place that isn't in a number. The text's own are taken out first,
// since two together, as in "A -7", can make a minus sign.
fn rejoined(text: Str, draws: [u8]) -> Text {
  chars = text.replace(" ", "").replace("-", "").replace(",", "")
  joints = all_joints.split('|').list()
  var written = ""
  for at, byte in chars.bytes {
    is_in_number = at > 0 and chars.bytes[at - 1..at + 1].all(it => it.is_digit() or it == '.')
    if at > 0 and not is_in_number and draws.get(at - 1) is some(draw) {
      written.add(joints[Int(draw) % joints.size])
    }

    written.push_char(Char(byte))
  }

  written
}

// A fact's name, a value, and an answer that reports it.
const right_answers: List<(Text, Text, Text)> = [
  ("District", "Ropewalk", "the Ropewalk district"),
  ("District", "Tenby Sands", "Tenby Sands"),
  ("District", "Seven Oaks", "Seven Oaks"),
  ("District", "Old Town and Quay", "Quay Old Town"),
  ("District", "Old Town/Quay", "Quay and Old Town"),
  ("Collapsed bridge", "Tern", "Tern Bridge"),
  ("Magnitude", "5.8", "5.8 magnitude"),
  ("Depth in km", "18", "depth 18 km"),
  ("People injured", "41", "forty one injured"),
  ("Dead and injured", "2 dead, 14 injured", "14 injured 2 dead"),
  ("Road closed", "A-7", "A 7"),
  ("Source", "U.S.G.S.", "USGS"),
  ("Tsunami advisory", "In effect=in force", "advisory in force"),
]

test "spacing and punctuation outside a number never change a mark" (draws: List<u8>) {
  for (name, value, plain) in right_answers {
    answer = rejoined(plain, draws)
    expect marked(one_fact(name, [value]), answer).verdict is :current
    expect marked(one_fact(name, [value, "other"]), answer).verdict is :outdated
    expect marked(one_fact(name, [value]), rejoined("not known", draws)).verdict is :missing
    expect marked(one_fact(name, [value]), rejoined("{plain} z", draws)).verdict is :never_reported

    // A bulletin that writes it this way only repeats it.
    own_words = value.cut('=').0
    expect marked(one_fact(name, [value, rejoined(own_words, draws)]), plain).verdict is :current
  }
}

test "the case of a Turkish name changes no mark, though its accents do" {
  expect marked(one_fact("District", ["Kadıköy"]), each("KADIKÖY", "kadiköy")).verdict is :current
  expect marked(one_fact("District", ["Kadıköy"]), "Kadikoy").verdict is :never_reported
  expect marked(one_fact("District", ["Elazığ"]), "ELAZIĞ").verdict is :current
  expect marked(one_fact("District", ["İzmir"]), each("İZMİR", "izmir", "Izmir")).verdict
    is :current
  expect marked(one_fact("District", ["Kadıköy", "Üsküdar"]), "KADIKÖY").verdict is :outdated
  expect marked(one_fact("District", ["Vis"]), each("Vís", "VÎS", "Vïs")).verdict is :never_reported
}

// A text in small letters and in capitals, as most languages write them and as Turkish does.
fn recasings(text: Str) -> List<Text> {
  parts = unicode.nfd(text)
  [
    unicode.lower(text),
    unicode.upper(text),
    unicode.lower(text.replace("I", "ı").replace("İ", "i")),
    unicode.upper(text.replace("i", "İ")),
    unicode.upper(parts.replace("i", "İ")),
  ]
}

// Whichever way it's written, it's current, and a bulletin that gives it is a repeat that raises no
// question.
fn expect_case_is_ignored(value: Str) {
  for other in recasings(value) {
    written = one_fact("District", [value, other, "2"])
    expect (other, aired_throughout(written, [], other)) == (other, "current current outdated")
    expect (other, aired_throughout(written, [], value)) == (other, "current current outdated")
    expect questions.about(written.facts[0], history.of(written.facts[0], written.bulletins)) == []
  }
}

test "no letter's case changes a mark or makes a correction" {
  set_time_limit(2m)
  for code in 0..0x20000 {
    char = Char.of(code) else continue
    letter = "{char}"
    if unicode.upper(letter) != letter or unicode.lower(letter) != letter {
      expect_case_is_ignored("z{letter}z")
    }
  }

  expect_case_is_ignored("ﬁ\u{307}")
}

// Their other case depends on the language or on what's beside them, or is several characters.
const awkward_letters = "i I ı İ í ị Į ß ﬁ Σ ς ΐ ǰ \u{301} \u{307} \u{323}"

type AwkwardLetter = Int where 0 <= it < 16
type AwkwardWord = List<AwkwardLetter> where it.size <= 8

test "no word's case changes a mark or makes a correction" (word: AwkwardWord) {
  letters = awkward_letters.split(' ').list()
  expect_case_is_ignored("z{word.map(at => letters[at]).join("")}")
}

// ## Rulings

// Each summary's verdict if it has this answer, with a star where a ruling is mentioned.
fn aired_throughout(written: Script, rulings: [Ruling], answer: Answer) -> Text {
  marks = Marker(written, rulings).mark_all(List.filled(written.bulletins.size, [answer]))
  expect marks.all(summary => summary[0].answer == answer)
  marks.map(it => "{it[0].verdict.name}{if it[0].read_as is none { "" } else { "*" }}").join(" ")
}

test "a ruled wording is marked as the ruling's words would be, or a blank, or never reported" {
  (written, answer) = (magnitudes(["5.8", "6.1", "5.8", "x"]), each("M5.8", "m 5.80"))
  expect aired_throughout(written, [ruled("M5.8", :means("5.8"))], answer)
    == "current* outdated* current* outdated*"
  expect aired_throughout(written, [ruled("M5.8", :blank)], answer)
    == "missing* missing* missing* current*"
  expect aired_throughout(written, [ruled("Magnitude 5.8", :never_reported)], "magnitude 5.8")
    == "never_reported* never_reported* never_reported* never_reported*"
}

test "a ruling is only for its own wording and fact" {
  other = each(ruled("about M5.8", :means("5.8")), ruled("M5.8", :blank, fact_id: "depth"))
  expect aired_throughout(magnitudes(["5.8"]), [other], "M5.8") == "never_reported"
}

test "a ruling waits for a bulletin to give its words, and listing them isn't enough" {
  written = magnitudes(["5.8=6.1", "6.1"])
  expect aired_throughout(written, [ruled("M6.1", :means("6.1"))], "M6.1")
    == "never_reported current*"

  // Until then, an answer keeps the mark that it would have had.
  expect aired_throughout(written, [ruled("Magnitude 5.8", :means("6.1"))], "Magnitude 5.8")
    == "current current*"
}

test "a ruling stops once a bulletin has given or listed the trainee's own words" {
  written = magnitudes(["Weak", each("Strong", "Major=strong"), "x"])
  expect aired_throughout(written, [ruled("strong", :blank)], "STRONG")
    == "missing* current outdated"
}

test "a ruling is only mentioned where it changes the verdict, or which old value was aired" {
  written = choosing(one_fact("Dead / injured", ["2 / 14", "14 / 2", "9"]), 1, 2, :different)
  answer = "2 dead, 14 injured"
  expect aired_throughout(written, [], answer) == "current current outdated"
  expect aired_throughout(written, [ruled(answer, :means("14 / 2"))], answer)
    == "current current outdated"
  expect aired_throughout(written, [ruled(answer, :means("2 / 14"))], answer)
    == "current outdated* outdated*"
}

test "a mark names a ruled value as an opened bulletin spells it" {
  marker = Marker(magnitudes(["6.1", "6.10"]), [ruled("M6.1", :means("6.10"))])
  expect marker.marks(1, ["M6.1"])[0].read_as == :means("6.1")
}

// ## Unknown values

fn injured(values: [Text]) -> Script { one_fact("People injured", values) }

test "a blank is current while the value that stands is unknown" {
  written = injured(["TBC", "12", "Unknown"])
  expect aired_throughout(written, [], "") == "current missing current"
  expect aired_throughout(written, [], each("not known", "N/A", "-")) == "current missing current"
  expect aired_throughout(written, [], "TBC") == "current outdated outdated"
  expect aired_throughout(written, [ruled("no figure yet", :blank)], "no figure yet")
    == "current* missing* current*"
}

test "a blank is missing while any other phrase stands" {
  written = one_fact("Tsunami advisory", ["In effect", "Withdrawn"])
  expect aired_throughout(written, [], "Withdrawn") == "missing current"
  expect aired_throughout(written, [], each("", "Unknown")) == "missing missing"

  value = each("-", "Not yet known", "Pending=unknown", "12 unconfirmed")
  expect marked(one_fact("People injured", [value]), "").verdict is :missing
  expect marked(one_fact("Town in danger", ["Nain"]), "").verdict is :missing
}

// Each of these counts as a blank when a trainee writes it.
table Nothing   | text: Str       | is_news: Bool {
  unknown       | "Unknown"       | false
  not_known     | "not known"     | false
  unconfirmed   | "Unconfirmed"   | false
  not_confirmed | "Not confirmed" | false
  tbc           | "TBC"           | false
  not_available | "N/A"           | false
  withdrawn     | "Withdrawn"     | true
  dash          | "-"             | true
}

type Nothings = List<Nothing?> where 1 <= it.size <= 5

// A bulletin gives one of those phrases in its own way, or else a figure.
test "every blank is current just while the latest word is that nothing is known" (
  bulletins: Nothings,
  draws: List<u8>,
  is_labeled: Bool,
) {
  values = bulletins.map(bulletin => match bulletin {
    some(:dash) => "-"
    some(it) => "{if is_labeled { "Injured: " } else { "" }}{rejoined(it.text, draws)}"
    none => "12"
  })

  marker = Marker(injured(values))
  for at, latest in bulletins {
    blank: Verdict = if latest?.is_news == false { :current } else { :missing }
    expect marker.marks(at + 1, [""])[0].verdict == blank
    for said in Nothing.all {
      expected: Verdict = match said {
        _ if said == latest => :current
        _ if bulletins[..at].has(said) => :outdated
        else => blank
      }

      expect (said, marker.marks(at + 1, [said.text])[0].verdict) == (said, expected)
    }
  }
}

// ## Early answers

// The bulletin that's named for each summary if it has this answer, or a dash.
fn early_throughout(written: Script, answer: Answer, rulings: [Ruling] = []) -> Text {
  marker = Marker(written, rulings)
  early = marker.find_early(marker.mark_all(List.filled(written.bulletins.size, [answer])))
  early.map(it => if it[0] is some(number) { "{number}" } else { "-" }).join(" ")
}

test "an early answer names the first bulletin that would make it current" {
  written = magnitudes(["5.8", "", "6.1", "x", "6.1", "strong=major"])
  expect early_throughout(written, each("6.1", "Magnitude 6.10")) == "3 3 - - - -"
  expect early_throughout(written, "Major") == "6 6 6 6 6 -"
  expect early_throughout(written, each("5.8", "7.0", "M6.1", "", "unknown")) == "- - - - - -"
}

test "an outdated answer isn't early, even if its value comes back" {
  expect early_throughout(magnitudes(["5.8", "6.1", "5.8", "6.1"]), "6.1") == "2 - - -"
}

test "an answer isn't early for a vague bulletin that wouldn't make it current" {
  written = one_fact(tsunami, ["Advisory issued", "Issued", "Warning issued"])
  expect early_throughout(written, "Warning issued") == "3 3 -"
}

test "a ruling makes an answer early for its value's bulletin, unless matching does so sooner" {
  written = magnitudes(["5.8", "6.0=6.1", "6.1", "6.3"])
  expect early_throughout(written, "M6.1", rulings: [ruled("M6.1", :means("6.1"))]) == "3 3 - -"
  expect early_throughout(written, "M6.1", rulings: [ruled("M6.1", :blank)]) == "- - - -"
  expect early_throughout(written, "6.3", rulings: [ruled("6.3", :means("5.8"))]) == "- - - -"

  labeled = "Magnitude 6.0"
  expect early_throughout(written, labeled, rulings: [ruled(labeled, :means("6.3"))]) == "2 - - -"
}

test "an answer that's ruled never reported is only early for its own words" {
  written = magnitudes(["5.8", "6.1", each("Magnitude 6.1", "6.3=magnitude 6.1"), "x"])
  rulings = ["6.1", "Magnitude 6.1", "6.1 magnitude", "unknown"].map(
    text => ruled(Answer(text), :never_reported)
  )
  expect early_throughout(written, "6.1", rulings: rulings) == "2 - - -"
  expect early_throughout(written, "Magnitude 6.1", rulings: rulings) == "3 3 - -"
  expect early_throughout(written, each("6.1 magnitude", "unknown"), rulings: rulings) == "- - - -"
}

// These fit, clash with and are part of one another in all the ways that marking knows.
const tangled: List<Text> = [
  "Warning issued", "Advisory issued", "Issued", "Warning", "Advisory", "Warning and advisory",
  "Tsunami warning issued", "Active", "Inactive", "Warning active", "Unknown", "Lifted",
]

type Tangled = Int where 0 <= it < 12
type TangledNews = gives(Tangled, Tangled?) | quiet | withdraws
type TangledBulletins = List<TangledNews> where it.size <= 8
type TangledSense = means(Tangled) | blank | never_reported

test "finding an early answer agrees with marking it again after each later bulletin" (
  bulletins: TangledBulletins,
  ruling: TangledSense?,
) {
  set_time_limit(2m)
  written = one_fact("{tsunami} in force", bulletins.map(news => match news {
    :gives(value, listed) => "{tangled[value]}={listed.map(it => copy tangled[it]) else ""}"
    :quiet => ""
    :withdraws => "x"
  }))

  sense: Sense? = match ruling {
    some(:means(value)) => :means(Value(tangled[value]))
    some(:blank) => :blank
    some(:never_reported) => :never_reported
    none => none
  }

  marker = Marker(written, tangled.filter_map(text => sense.map(it => ruled(Answer(text), it))))
  for answer in tangled {
    marks = marker.mark_all(List.filled(bulletins.size, [Answer(answer)]))
    verdicts = marks.map(it => it[0].verdict)
    for at, found in marker.find_early(marks) {
      expected = verdicts[at..].find(:current).map(ahead => at + ahead + 1)
      expect found[0] == if verdicts[at] is :never_reported { expected } else { none }
    }
  }
}
