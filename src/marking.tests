import unicode
import ./ruling { ruled }
import ./sample
import ./script { FactName, Unit, Value, choosing, magnitudes, one_fact }

fn marked(values: [Text], number: Size, answer: Text) -> Mark {
  copy Marker(magnitudes(values)).marks(number, [answer])[0]
}

fn judged(values: [Text], answer: Text) -> Verdict { marked(values, values.size, answer).verdict }

test "after a correction, each of the four verdicts is possible" {
  values: List<Text> = ["5.8", "6.1", ""]
  expect judged(values, "magnitude 6.10") is :current
  expect judged(values, "5.8") is :outdated
  expect judged(values, each("", "unknown")) is :missing
  expect judged(values, "6.2") is :never_reported
}

test "a fact that's withdrawn, or not yet given, should be left out" {
  expect judged(["5.8", "x"], each("", "withdrawn")) is :current
  expect judged(["5.8", "x"], "5.8") is :outdated
  expect judged([""], "") is :current
}

test "a summary isn't judged by a later bulletin" {
  expect marked(["5.8", "6.1"], 1, "5.8").verdict is :current
  expect marked(["5.8", "6.1"], 1, "6.1").verdict is :never_reported
}

test "a value that's restored is current again" {
  expect judged(["5.8", "6.1", "5.8"], "5.8") is :current
  expect judged(["5.8", "6.1", "5.8"], "6.1") is :outdated
}

test "an alternative is as good as its value, even once that's repeated without it" {
  expect judged(["strong=big; large", "strong"], "Large") is :current
  expect judged(["strong=big; large", "major"], "big") is :outdated
  expect judged(["strong=big;"], "") is :missing
}

test "a bulletin may give unknown as a value" {
  expect judged(["unknown"], "Unknown") is :current
  expect judged(["unknown", "6.1"], "Unknown") is :outdated
}

test "a mark says which bulletin replaced the answer, and what stands now" {
  expect marked(["5.8", "5.8", "", "6.1", "6.3", ""], 6, "5.8") == Mark {
    answer: "5.8",
    verdict: :outdated,
    standing: "6.3",
    latest_word_in: 5,
    replaced_by: Replacement { number: 4, is_withdrawal: false },
  }

  expect marked(["5.8", "x"], 2, "5.8").replaced_by
    == Replacement { number: 2, is_withdrawal: true }
}

type Choice = Int where 0 <= it <= 4

test "agrees with someone who crosses values off a notepad" (choices: List<Choice>, guess: Choice) {
  options: List<Text> = ["", "x", "5.8", "6.1", "6.3"]
  (values, answer) = (choices.map(choice => copy options[choice]), options[guess])
  marker = Marker(magnitudes(values))
  var on_pad = "", crossed_off = List<Text>()
  for at, value in values {
    if value != "" {
      crossed_off.push(on_pad)
      on_pad = if value == "x" { "" } else { value }
    }

    expected: Verdict = match answer {
      _ if answer == on_pad => :current
      "" => :missing
      _ if crossed_off.has(answer) => :outdated
      else => :never_reported
    }

    found = copy marker.marks(at + 1, [answer])[0]
    expect found.verdict == expected and (found.standing else "") == on_pad
    expect (found.replaced_by is not none) == (expected is :outdated)
  }
}

fn judged_under(name: FactName, values: [Text], answer: Text) -> Verdict {
  Marker(one_fact(name, values)).marks(values.size, [answer])[0].verdict
}

const tsunami = "Tsunami warning or advisory"

test "one word of the fact's name in place of another says something else" {
  expect judged_under(tsunami, ["Warning issued", "Advisory issued"], "Warning issued") is :outdated

  toll: List<Text> = ["2 dead, 14 injured"]
  expect judged_under("Dead and injured", toll, "14 injured, 2 dead") is :current
  expect judged_under("Dead and injured", toll, "14 dead, 2 injured") is :never_reported
}

test "the fact's name may be added to a value that's one of its words" {
  expect judged_under("Tsunami warning", ["Warning"], "Tsunami warning") is :current
  expect judged_under("Tsunami warning", ["Warning", "Lifted"], "Tsunami warning") is :outdated
}

test "an answer that fits several values is current if one of them stands" {
  values: List<Text> = ["Warning issued", "Advisory issued"]
  expect judged_under(tsunami, values, "Issued") is :current
  expect judged_under(tsunami, values + [each("Lifted", "x")], "Issued") is :outdated
}

test "a vague repeat doesn't let another value in" {
  (warning, advisory) = ("Warning issued", "Advisory issued")
  expect judged_under(tsunami, [warning, advisory, "Issued"], warning) is :outdated
  expect judged_under(tsunami, [warning, "Issued", advisory], warning) is :outdated
  expect judged_under(tsunami, ["Issued", advisory], warning) is :never_reported
}

test "a replaced value is outdated in a bulletin's own words, even if those fit the new one" {
  values: List<Text> = ["Warning issued", "Issued", "Advisory issued"]
  expect judged_under(tsunami, values, each("Issued", " is-sued!")) is :outdated
  expect judged_under(tsunami, ["Warning issued", "Advisory issued"], "Issued") is :current

  // It's the same old fact after a second correction, so it goes on lingering.
  expect Marker(one_fact(tsunami, values + ["Lifted"])).marks(4, ["Issued"])[0].replaced_by
    == Replacement { number: 3, is_withdrawal: false }
}

test "a replaced value is current if the editor gave or listed its words for the new one" {
  expect judged_under("Warning in force", ["Active", "Inactive"], "Active") is :outdated
  expect judged_under("Warning in force", ["Active", "Inactive=Active"], "Active") is :current

  values: List<Text> = ["Warning issued", "Issued", "Advisory issued", "Issued"]
  expect judged_under(tsunami, values, "Issued") is :current
}

fn last_mark(written: Script, answer: Text) -> Mark {
  copy Marker(written).marks(written.bulletins.size, [answer])[0]
}

test "a value that the editor has called different replaces the one that it looks like" {
  (name, was, now) = each(
    ("Warning issued or lifted", "Warning", "Warning lifted"),
    ("Tsunami warning", "Warning, advisory", "Advisory"),
    ("Roads closed", "A7 closed, B2 open", "A7 and B2 open"),
    ("Dead / injured", "2 / 14", "14 / 2"),
    ("Epicenter", "35.1, 39.7", "39.7, 35.1"),
    ("Roads", "A7, A9 closed; B2 open", "A9 closed; A7, B2 open"),
    ("District", "North and East", "North East"),
  )
  (first, second) = each((was, now), (now, was))
  written = one_fact(name, [first, each("", "x"), second])
  expect last_mark(written, first).verdict is :current
  expect last_mark(choosing(written, 1, 3, :same), first).verdict is :current
  expect last_mark(choosing(written, 1, 3, :different), first).verdict is :outdated
  expect last_mark(choosing(written, 1, 3, :different), second).verdict is :current
}

test "an answer that fits both of two different values, in other words, is like any that fits several" {
  advisory = one_fact("Tsunami warning", ["Warning, advisory", "Advisory"])
  expect last_mark(choosing(advisory, 1, 2, :different), "Tsunami advisory").verdict is :current

  tolls = choosing(one_fact("Dead / injured", ["2 / 14", "14 / 2", "9"]), 1, 2, :different)
  marks = Marker(tolls).mark_all(List.filled(3, [each("2 and 14", "Dead / injured: 2 / 14")]))
  expect marks.map(it => it[0].verdict) == [:current, :current, :outdated]
  expect marks[2][0].replaced_by?.number == 3
  expect last_mark(tolls, "2, 14").replaced_by?.number == 2
}

test "both wordings of the same value are current, and one that's reworded apart is replaced" {
  twelve = choosing(one_fact("People injured", ["12", "Twelve"]), 1, 2, :same)
  expect last_mark(twelve, each("12", "Twelve")).verdict is :current
  expect judged_under("Intensity", ["I to II", "III"], "I to II") is :outdated
}

test "the limits that README.md gives for a different value" {
  written = choosing(one_fact("Dead / injured", ["2 / 14=two and 14", "14 / 2"]), 1, 2, :different)
  expect last_mark(written, each("2 dead, 14 injured", "two and 14")).verdict is :current

  districts = choosing(one_fact("District", ["North East", "North and East"]), 1, 2, :different)
  expect last_mark(districts, "North & East").verdict is :outdated
}

test "a list of the name's choices isn't the same as one of them" {
  values: List<Text> = ["Warning", "Warning and advisory", "Advisory"]
  expect judged_under(tsunami, values, each("Warning", "Warning and advisory")) is :outdated
  expect judged_under(tsunami, ["Warning", "Warning/advisory", "Advisory"], "Warning") is :outdated
  expect judged_under(tsunami, ["Warning and advisory issued"], "Issued") is :current

  (lanes, both) = ("North and south lanes", each("North and south", "North/south"))
  expect judged_under(lanes, [both, "North"], both) is :outdated
  expect judged_under(lanes, ["North", both], "North") is :outdated
}

test "a vague alternative doesn't let another value in" {
  values: List<Text> = ["Warning issued=active", "Advisory in force=issued; active"]
  expect judged_under(each(tsunami, "Warning level"), values, "Warning issued") is :outdated
  expect judged_under(tsunami, values, "Warning active") is :outdated
  expect judged_under(tsunami, values, "Advisory active") is :current
  expect judged_under(tsunami, values, "{tsunami}: active") is :current
}

table NameWord | text: Str {
  red          | "red"
  amber        | "amber"
  alert        | "alert"
  watch        | "watch"
  either       | "or"
  both         | "and"
}

// No two of these say the same, whichever of their words the fact's name has.
table Level    | text: Str {
  red_alert    | "red alert"
  amber_alert  | "amber alert"
  red_watch    | "red watch"
  two_red      | "2 red"
  two_amber    | "2 amber"
  mostly_amber | "2 red , 14 amber"
  mostly_red   | "14 red , 2 amber"
}

// A vague bulletin repeats the value that stands, and leaves out the words of the fact's name.
type News = gives(Level) | vague | withdraws

test "whatever a fact is called, only the value that stands is current" (
  name_words: List<NameWord>,
  bulletins: List<News>,
) {
  named = name_words[..min(5, name_words.size)].map(word => "{word.text}")
  name = "Level {named.join(" ")}"
  var values: List<Text> = [""], given = List<Level>(), standing: Level? = none
  for news in bulletins {
    match news {
      :gives(level) => {
        values.push(level.text)
        given.push(level)
        standing = level
      }
      :vague => {
        words = (standing?.text else "").split(' ').list()
        values.push(words.filter(word => not named.has(word)).join(" "))
      }
      :withdraws => {
        values.push("x")
        standing = none
      }
    }
  }

  marker = Marker(one_fact(name, values))
  for level in Level.all {
    expected: Verdict = match level {
      _ if level == standing => :current
      _ if given.has(level) => :outdated
      else => :never_reported
    }

    expect marker.marks(values.size, [level.text])[0].verdict == expected
    expect marker.marks(values.size, ["Level {level.text}"])[0].verdict == expected
  }
}

test "half of a list is a correction, even if the name has only some of its words" {
  name =
    each("Tsunami warning", "Tsunami warning or alert", "Warning and alert", "Warning (advisory)")
  both = each("Warning and advisory", "Advisory & warning", "Warning/advisory")
  expect judged_under(name, [both, "Advisory"], both) is :outdated
  expect judged_under(name, ["Advisory", both], "Advisory") is :outdated
  expect judged_under(name, [both], "Advisory and warning") is :current
}

test "a list can still do without the name's other words, and a label isn't half of one" {
  (name, both) = ("Tsunami warning", "Tsunami warning and advisory")
  expect judged_under(name, [both], "Warning and advisory") is :current
  expect judged_under(name, [both, "Tsunami advisory"], both) is :outdated
  expect judged_under(name, ["Warning, lifted"], "Lifted") is :current
  expect judged_under("Collapsed bridge", ["Tern Bridge and Cam"], "Cam and Tern") is :current
  expect judged_under("Roads and bridges", ["Roads and bridges closed"], "Closed") is :current
  expect judged_under("Dead (injured)", ["12 dead and injured"], "12") is :current
}

test "half of a list is a correction, even if both halves share a word" {
  (both, half) = each(
    ("Advisory and warning issued", "Advisory issued"),
    ("Tsunami warning and advisory", "Tsunami advisory"),
  )
  expect judged_under("Warning level", [both, half], both) is :outdated
  expect judged_under("Warning level", [half, both], half) is :outdated

  repeated: List<Text> = ["Harbour district and Quay", "Harbour, Quay"]
  expect judged_under("District", repeated, repeated[0]) is :current
}

test "adding a word of the name doesn't bring an old value back" {
  (lanes, narrowed) = ("North and south lanes", ["North and south", "North"].map(it => "{it}"))
  expect judged_under(lanes, narrowed, "The north and south lanes") is :outdated
  expect judged_under(lanes, narrowed, "{lanes}: north") is :current
  expect judged_under(lanes, narrowed.reversed(), "{lanes}: north") is :outdated
  expect judged_under(lanes, narrowed.reversed(), "The south and north lanes") is :current
  expect judged_under(tsunami, ["Warning", "Advisory"], "{tsunami}: warning") is :outdated
  expect judged_under(tsunami, ["Warning", "Advisory"], "{tsunami}: advisory") is :current

  values: List<Text> = ["Warning issued", "Advisory in force=issued"]
  expect judged_under("Tsunami warning level", values, "Tsunami warning issued") is :outdated
  expect judged_under("Tsunami warning level", values, "Tsunami warning level: issued") is :current
  expect judged_under("Red alert", ["Red alert", "Amber=alert"], "Red alert: red alert")
    is :outdated
  expect judged_under("Code red", ["Red/amber", "Amber"], "Code red: amber") is :current
}

const utilities = "Power and water"

test "a list of the name's words is the same list the other way round" {
  values: List<Text> = [each("Water off", "Power off"), "Power and water off"]
  turned = each("Water and power off", "water & power off", "The water/power off")
  expect judged_under(utilities, values, turned) is :current
  expect judged_under(utilities, values, values[1]) is :current
  expect judged_under(utilities, values, each(values[0], "{utilities}: {values[0]}")) is :outdated

  expect judged_under(utilities, values + ["The power and water off"], turned) is :current
  expect judged_under(utilities, values + [values[0]], turned) is :outdated
}

test "turning a list round lets in neither half of it, nor another count" {
  expect judged_under(utilities, ["Cut: water", "Cut: water, power"], "The cut: water") is :outdated
  expect judged_under(utilities, ["Power and water off"], "Water off") is :never_reported
  expect judged_under("Dead and injured", ["2 dead, injured 14"], "2 injured, dead 14")
    is :never_reported
  expect judged_under(
    tsunami,
    ["Warning issued", "Advisory issued"],
    "Advisory issued (tsunami warning)",
  ) is :current
}

test "counts that are given their labels aren't taken for an older list in another order" {
  written = choosing(one_fact("Dead / injured", ["2 dead, 14 injured", "14 / 2"]), 1, 2, :different)
  expect last_mark(written, "14 dead, 2 injured").verdict is :current
}

test "the limits that README.md gives for a list in another order" {
  values: List<Text> = ["Water off", "Power, gas and water off"]
  expect judged_under("Power, gas and water", values, "Water, gas and power off") is :never_reported

  warnings: List<Text> = ["Advisory issued", "Advisory and tsunami warning issued"]
  expect judged_under("Tsunami warning", warnings, "Tsunami warning and advisory issued")
    is :never_reported
  expect judged_under("Tsunami warning", warnings, "Tsunami warning & advisory issued") is :outdated

  turned: List<Text> = ["Power and water off", "Water and power off"]
  expect judged_under(utilities, turned, turned[0]) is :outdated
}

// Most of these are part of another, as a list or as a figure. No two say the same.
table Part    | items: Str {
  red         | "red"
  amber       | "amber"
  red_amber   | "red,amber"
  amber_green | "amber,green"
  all_three   | "green,red,amber"
  one         | "1"
  ten         | "10"
  one_tenth   | "0.1"
  one_and_ten | "1,10"
}

table Link  | text: Str {
  spelled   | " and "
  ampersand | " & "
  slash     | "/"
}

// A code is another wording of just one value. Every value could be called by its noun alone.
type Nickname = no_other | code | noun_alone
type Dispatch = gives(Part, Nickname) | withdraws
type Dispatches = List<Dispatch> where it.size <= 12
type FewWords = List<NameWord> where it.size <= 5

fn code_of(part: Part) -> Text { "code {Int(part) + 100}" }

test "a replaced value stays outdated among its parts, alternatives and units" (
  name_words: FewWords,
  unit_word: NameWord?,
  link: Link,
  has_noun: Bool,
  bulletins: Dispatches,
) {
  set_time_limit(2m)
  noun = if has_noun { "alert" } else { "" }
  wordings = Part.all.map(part => "{part.items.replace(",", link.text)} {noun}")
  values = bulletins.map(dispatch => match dispatch {
    :gives(part, :no_other) => "{wordings[Int(part)]}"
    :gives(part, :code) => "{wordings[Int(part)]}={code_of(part)}"
    :gives(part, :noun_alone) => "{wordings[Int(part)]}={noun}"
    :withdraws => "x"
  })

  // "Level" is kept away from any "or", which would make it a choice that an answer can't just add.
  var written = one_fact("Level now {name_words.map(word => "{word.text}").join(" ")}", values)
  written.facts[0].label.unit = "km {unit_word?.text else ""}"
  (marker, steps) = (Marker(written), history.steps(written.facts[0], written.bulletins))
  var given = Map<Text, Part>(), standing: Part? = none
  for at, dispatch in bulletins {
    was = copy standing
    standing = none
    if dispatch is :gives(part, nickname) {
      standing = part
      given[wordings[Int(part)]] = part
      if nickname is :code { given[code_of(part)] = part }
      expect (steps[at].change is :corrects) == (was is not none and was != part)
    }

    for text, part in given {
      expected: Verdict = if part == standing { :current } else { :outdated }
      for answer in [
        "{text}",
        "Level: {text}",
        "{written.facts[0].label.name}: {text}",
        "the {text} km",
      ] {
        expect (answer, marker.marks(at + 1, [answer])[0].verdict) == (answer, expected)
      }
    }
  }
}

table Service | text: Str {
  power       | "power"
  water       | "water"
  gas         | "mains gas"
}

// What's said of all the services in a list goes where the star is.
table Outage | text: Str {
  bare       | "*"
  off        | "* off"
  labeled    | "cut: *"
  counted    | "* off for 2 days"
  inside     | "no * today"
  in_a_list  | "* off, roads open"
}

table Joiner | text: Str {
  spelled    | " and "
  either     | " or "
  ampersand  | " & "
  comma      | ", "
}

// These put the three services in an order.
type Ranks = [u8; 3]

fn in_order(services: [Service], ranks: Ranks, joiner: Joiner) -> Text {
  services.sorted_by(it => ranks[Int(it)]).map(it => it.text).join(joiner.text)
}

test "whoever airs all of a longer list has not overlooked it, in whatever order" (
  name_ranks: Ranks,
  is_named: [Bool; 3],
  name_joiner: Joiner,
  joiner: Joiner,
  outage: Outage,
  kept: Service,
  left_out: Service?,
  ranks: Ranks,
) {
  services = Service.all.filter(it => it == kept or it != left_out)
  named = Service.all.filter(it => is_named[Int(it)])
  name = "Supply of {in_order(named, name_ranks, name_joiner)}"
  (part, whole) = (kept.text, in_order(services, [0, 1, 2], joiner))
  written = one_fact(name, [outage.text.replace("*", part), outage.text.replace("*", whole)])
  marker = Marker(choosing(written, 1, 2, :different))
  expect marker.marks(2, [outage.text.replace("*", part)])[0].verdict is :outdated

  // If it isn't understood, the editor is asked to rule.
  answer = outage.text.replace("*", in_order(services, ranks, joiner))
  expect marker.marks(2, [answer])[0].verdict is :current | :never_reported
}

test "a value that has a word of the name inside it is a value of its own" {
  (name, one, other) = each(
    ("Warning in force", "Active", "Inactive"),
    ("Collapsed bridge", "Cam", "Cambridge"),
    ("Worst-hit town", "George", "Georgetown"),
    ("Power out", "With", "Without"),
  )
  expect judged_under(name, [one, other], one) is :outdated
  expect judged_under(name, [other, one], other) is :outdated
}

test "a bulletin may still add the name as a word, or space its value differently" {
  values: List<Text> = ["Tern", "Tern Bridge", "Ternbridge", "Collapsed: Ternbridge", "Tern"]
  written = one_fact("Collapsed bridge", values)
  expect history.steps(written.facts[0], written.bulletins)[1..].all(it => it.change is :repeats)
  expect judged_under("Collapsed bridge", ["Tern"], "Ternbridge") is :current
}

table Affix | text: Str {
  bare      | ""
  inside    | "in"
  outside   | "out"
  article   | "the"
}

// A single word, such as "inlet", "letout" or "let". No two of them say the same.
data Compound { prefix: Affix, suffix: Affix }

fn Compound.text(self) -> Text { "{@prefix.text}let{@suffix.text}" }

// A bulletin may give its word as the value, or list it as another wording of a code.
type Compounds = List<(Compound, Bool)> where it.size <= 6
type Affixes = List<Affix> where it.size <= 3

test "a replaced word stays outdated, whatever parts of it the fact's name has" (
  name_words: Affixes,
  bulletins: Compounds,
  is_labeled: Bool,
) {
  name = "Level {name_words.map(word => "{word.text}").join(" ")} now"
  values = bulletins.map(((word, is_listed)) => {
    if is_listed {
      "Code {Int(word.prefix)} of {Int(word.suffix)}={word.text()}"
    } else if is_labeled {
      "{name}: {word.text()}"
    } else {
      word.text()
    }
  })

  marker = Marker(one_fact(name, values))
  for at, (latest, _) in bulletins {
    for (word, _) in bulletins[..at + 1] {
      expected: Verdict = if word == latest { :current } else { :outdated }
      for answer in [word.text(), "Level: {word.text()}", "{word.text()} now"] {
        expect (answer, marker.marks(at + 1, [answer])[0].verdict) == (answer, expected)
      }
    }
  }
}

fn judged_in_sample(fact_id: Str, answer: Answer) -> Verdict {
  written = sample.written()
  at = written.facts.find_where(fact => fact.id == fact_id) else panic("the sample has this fact")
  Marker(written).marks(6, List.filled(written.facts.size, answer))[at].verdict
}

test "spacing and punctuation cost no marks in the sample" {
  expect judged_in_sample("magnitude", "magnitude-6.1") is :current
  expect judged_in_sample("depth", "18-km") is :current
  expect judged_in_sample("district", each("Rope walk", "‘Ropewalk’")) is :current
  expect judged_in_sample("district", "Salt Market") is :outdated
  expect judged_in_sample("bridge", "Tern") is :outdated
  expect judged_in_sample("district", "T.B.C.") is :missing
}

test "another number, a misspelling or an added word is never reported" {
  expect judged_in_sample("magnitude", each("61", "6 1", "-6.1")) is :never_reported
  expect judged_in_sample("district", "Ropwalk") is :never_reported
  expect judged_in_sample("depth", "10 km deep") is :never_reported
}

fn judged_in(unit: Unit, values: [Text], answer: Text) -> Verdict {
  var written = one_fact("Damage", values)
  written.facts[0].label.unit = unit
  Marker(written).marks(values.size, [answer])[0].verdict
}

test "a unit with a power or a currency may be left out or added" {
  expect judged_in("km²", ["40 km²"], "40") is :current
  expect judged_in("€", ["500"], "500 €") is :current
  expect judged_in("$ million", ["$5 million"], "5") is :current
}

table UnitPart | text: Str {
  km           | "km"
  area         | "m²"
  volume       | "m3"
  per_second   | "/s"
  million      | " million"
  per_thousand | " per 1,000"
  dollar       | "$"
  euro         | "€"
  percent      | "%"
  per_mille    | "‰"
  degrees      | "°C"
}

type UnitParts = List<UnitPart> where 1 <= it.size <= 3
type Figures = List<(u8, Bool)> where 1 <= it.size <= 4

test "whatever the unit, a figure has the same mark with it and without it" (
  parts: UnitParts,
  bulletins: Figures,
  aired: u8,
) {
  unit = parts.map(part => "{part.text}").join("").trim().first_bytes(15)
  values = bulletins.map(((figure, has_unit)) => "{figure % 4} {if has_unit { unit } else { "" }}")
  figures = bulletins.map(((figure, _)) => figure % 4)
  expected: Verdict = match aired % 4 {
    figure if figures.last() == figure => :current
    figure if figures.has(figure) => :outdated
    else => :never_reported
  }

  for answer in ["{aired % 4}", "{aired % 4} {unit}"] {
    expect (answer, judged_in(unit, values, answer)) == (answer, expected)
  }
}

test "another power or currency is still something else" {
  expect judged_in("km²", ["40 km²"], each("40 km", "40 km³")) is :never_reported
  expect judged_in("km²", ["40 km²", "40 km"], "40 km²") is :outdated
  expect judged_in("€", [each("500", "500 €")], "500 $") is :never_reported
  expect judged_in("€ or $", ["500 €", "500 $"], "500 €") is :outdated
  expect judged_in("€ or $", ["500 €", "$500"], "500 €") is :outdated
}

test "codes, initials and lists may be punctuated in any way" {
  expect judged_under("Road closed", ["A-7"], "A7") is :current
  expect judged_under("Source", ["USGS"], "U.S.G.S.") is :current

  both: List<Text> = ["Old Town and Quayside"]
  expect judged_under("District", both, each("Old Town/Quayside", "Quayside/Old Town")) is :current
  expect judged_under("District", both, "Old Town") is :never_reported
  expect judged_under("District", both, "N/A") is :missing
}

test "a number's sign counts" {
  expect judged_under("Intensity", ["5-", "5+"], "5+") is :current
  expect judged_under("Intensity", ["5-", "5+"], "5-") is :outdated
  expect judged_under("Intensity", ["5-", "5+"], "5") is :never_reported
}

test "a repeat with a stray comma doesn't take a mark away" {
  tolls: List<Text> = ["2 dead, 14 injured", "2, dead 14 injured"]
  expect judged_under("Dead and injured", tolls, "14 injured, 2 dead") is :current
}

const all_joints =
  "| |\u{a0}|-|–|—| - |.|. |…|,|, |;|:|/| / |&|'|‘|’|´|\"|«|„|(|)|[|]|!|?|¿|*|_|·|、"

// Puts a drawn joint at each place that isn't in a number. The text's own are taken out first,
// since two together, as in "A -7", can make a minus sign.
fn rejoined(text: Str, draws: [u8]) -> Text {
  chars = text.replace(" ", "").replace("-", "").replace(",", "")
  joints = all_joints.split('|').list()
  var written = ""
  for at, byte in chars.bytes {
    is_in_number = at > 0 and chars.bytes[at - 1..at + 1].all(it => it.is_digit() or it == '.')
    if at > 0 and not is_in_number and draws.get(at - 1) is some(draw) {
      written.add(joints[Int(draw) % joints.size])
    }

    written.push_char(Char(byte))
  }

  written
}

// A fact's name, a value, and an answer that reports it.
const right_answers: List<(Text, Text, Text)> = [
  ("District", "Ropewalk", "the Ropewalk district"),
  ("District", "Tenby Sands", "Tenby Sands"),
  ("District", "Seven Oaks", "Seven Oaks"),
  ("District", "Old Town and Quay", "Quay Old Town"),
  ("District", "Old Town/Quay", "Quay and Old Town"),
  ("Collapsed bridge", "Tern", "Tern Bridge"),
  ("Magnitude", "5.8", "5.8 magnitude"),
  ("Depth in km", "18", "depth 18 km"),
  ("People injured", "41", "forty one injured"),
  ("Dead and injured", "2 dead, 14 injured", "14 injured 2 dead"),
  ("Road closed", "A-7", "A 7"),
  ("Source", "U.S.G.S.", "USGS"),
  ("Tsunami advisory", "In effect=in force", "advisory in force"),
]

test "spacing and punctuation outside a number never change a mark" (draws: List<u8>) {
  for (name, value, plain) in right_answers {
    answer = rejoined(plain, draws)
    expect judged_under(name, [value], answer) is :current
    expect judged_under(name, [value, "other"], answer) is :outdated
    expect judged_under(name, [value], rejoined("not known", draws)) is :missing
    expect judged_under(name, [value], rejoined("{plain} z", draws)) is :never_reported

    // A bulletin that writes it this way only repeats it.
    own_words = value.cut('=').0
    expect judged_under(name, [value, rejoined(own_words, draws)], plain) is :current
  }
}

test "the case of a Turkish name changes no mark, though its accents do" {
  expect judged_under("District", ["Kadıköy"], each("KADIKÖY", "kadiköy")) is :current
  expect judged_under("District", ["Kadıköy"], "Kadikoy") is :never_reported
  expect judged_under("District", ["Elazığ"], "ELAZIĞ") is :current
  expect judged_under("District", ["İzmir"], each("İZMİR", "izmir", "Izmir")) is :current
  expect judged_under("District", ["Kadıköy", "Üsküdar"], "KADIKÖY") is :outdated
  expect judged_under("District", ["Vis"], each("Vís", "VÎS", "Vïs")) is :never_reported
}

// A text in small letters and in capitals, as most languages write them and as Turkish does.
fn recasings(text: Str) -> List<Text> {
  parts = unicode.nfd(text)
  [
    unicode.lower(text),
    unicode.upper(text),
    unicode.lower(text.replace("I", "ı").replace("İ", "i")),
    unicode.upper(text.replace("i", "İ")),
    unicode.upper(parts.replace("i", "İ")),
  ]
}

// Whichever way it's written, it's current, and a bulletin that gives it is a repeat that raises no
// question.
fn expect_case_is_ignored(value: Str) {
  for other in recasings(value) {
    written = one_fact("District", [value, other, "2"])
    expect (other, aired_throughout(written, [], other)) == (other, "current current outdated")
    expect (other, aired_throughout(written, [], value)) == (other, "current current outdated")
    expect questions.about(written.facts[0], history.of(written.facts[0], written.bulletins)) == []
  }
}

test "no letter's case changes a mark or makes a correction" {
  set_time_limit(2m)
  for code in 0..0x20000 {
    char = Char.of(code) else continue
    letter = "{char}"
    if unicode.upper(letter) != letter or unicode.lower(letter) != letter {
      expect_case_is_ignored("z{letter}z")
    }
  }

  expect_case_is_ignored("ﬁ\u{307}")
}

// Their other case depends on the language or on what's beside them, or is several characters.
const awkward_letters = "i I ı İ í ị Į ß ﬁ Σ ς ΐ ǰ \u{301} \u{307} \u{323}"

type AwkwardLetter = Int where 0 <= it < 16
type AwkwardWord = List<AwkwardLetter> where it.size <= 8

test "no word's case changes a mark or makes a correction" (word: AwkwardWord) {
  letters = awkward_letters.split(' ').list()
  expect_case_is_ignored("z{word.map(at => letters[at]).join("")}")
}

// ## Rulings

// Each summary's verdict if it has this answer, with a star where a ruling is mentioned.
fn aired_throughout(written: Script, rulings: [Ruling], answer: Answer) -> Text {
  marks = Marker(written, rulings).mark_all(List.filled(written.bulletins.size, [answer]))
  expect marks.all(summary => summary[0].answer == answer)
  marks.map(it => "{it[0].verdict.name}{if it[0].read_as is none { "" } else { "*" }}").join(" ")
}

test "a ruled wording is marked as the ruling's words would be, or a blank, or never reported" {
  (written, answer) = (magnitudes(["5.8", "6.1", "5.8", "x"]), each("M5.8", "m 5.80"))
  expect aired_throughout(written, [ruled("M5.8", :means("5.8"))], answer)
    == "current* outdated* current* outdated*"
  expect aired_throughout(written, [ruled("M5.8", :blank)], answer)
    == "missing* missing* missing* current*"
  expect aired_throughout(written, [ruled("Magnitude 5.8", :never_reported)], "magnitude 5.8")
    == "never_reported* never_reported* never_reported* never_reported*"
}

test "a ruling is only for its own wording and fact" {
  other = each(ruled("about M5.8", :means("5.8")), ruled("M5.8", :blank, fact_id: "depth"))
  expect aired_throughout(magnitudes(["5.8"]), [other], "M5.8") == "never_reported"
}

test "a ruling waits for a bulletin to give its words, and listing them isn't enough" {
  written = magnitudes(["5.8=6.1", "6.1"])
  expect aired_throughout(written, [ruled("M6.1", :means("6.1"))], "M6.1")
    == "never_reported current*"

  // Until then, an answer keeps the mark that it would have had.
  expect aired_throughout(written, [ruled("Magnitude 5.8", :means("6.1"))], "Magnitude 5.8")
    == "current current*"
}

test "a ruling stops once a bulletin has given or listed the trainee's own words" {
  written = magnitudes(["Weak", each("Strong", "Major=strong"), "x"])
  expect aired_throughout(written, [ruled("strong", :blank)], "STRONG")
    == "missing* current outdated"
}

test "a ruling is only mentioned where it changes the verdict, or which old value was aired" {
  written = choosing(one_fact("Dead / injured", ["2 / 14", "14 / 2", "9"]), 1, 2, :different)
  answer = "2 dead, 14 injured"
  expect aired_throughout(written, [], answer) == "current current outdated"
  expect aired_throughout(written, [ruled(answer, :means("14 / 2"))], answer)
    == "current current outdated"
  expect aired_throughout(written, [ruled(answer, :means("2 / 14"))], answer)
    == "current outdated* outdated*"
}

test "a mark names a ruled value as an opened bulletin spells it" {
  marker = Marker(magnitudes(["6.1", "6.10"]), [ruled("M6.1", :means("6.10"))])
  expect marker.marks(1, ["M6.1"])[0].read_as == :means("6.1")
}

// ## Unknown values

fn injured(values: [Text]) -> Script { one_fact("People injured", values) }

test "a blank is current while the value that stands is unknown" {
  written = injured(["TBC", "12", "Unknown"])
  expect aired_throughout(written, [], "") == "current missing current"
  expect aired_throughout(written, [], each("not known", "N/A", "-")) == "current missing current"
  expect aired_throughout(written, [], "TBC") == "current outdated outdated"
  expect aired_throughout(written, [ruled("no figure yet", :blank)], "no figure yet")
    == "current* missing* current*"
}

test "a blank is missing while any other phrase stands" {
  written = one_fact("Tsunami advisory", ["In effect", "Withdrawn"])
  expect aired_throughout(written, [], "Withdrawn") == "missing current"
  expect aired_throughout(written, [], each("", "Unknown")) == "missing missing"

  value = each("-", "Not yet known", "Pending=unknown", "12 unconfirmed")
  expect judged_under("People injured", [value], "") is :missing
  expect judged_under("Town in danger", ["Nain"], "") is :missing
}

// Each of these counts as a blank when a trainee writes it.
table Nothing   | text: Str       | is_news: Bool {
  unknown       | "Unknown"       | false
  not_known     | "not known"     | false
  unconfirmed   | "Unconfirmed"   | false
  not_confirmed | "Not confirmed" | false
  tbc           | "TBC"           | false
  not_available | "N/A"           | false
  withdrawn     | "Withdrawn"     | true
  dash          | "-"             | true
}

type Nothings = List<Nothing?> where 1 <= it.size <= 5

// A bulletin gives one of those phrases in its own way, or else a figure.
test "every blank is current just while the latest word is that nothing is known" (
  bulletins: Nothings,
  draws: List<u8>,
  is_labeled: Bool,
) {
  values = bulletins.map(bulletin => match bulletin {
    some(:dash) => "-"
    some(it) => "{if is_labeled { "Injured: " } else { "" }}{rejoined(it.text, draws)}"
    none => "12"
  })

  marker = Marker(injured(values))
  for at, latest in bulletins {
    blank: Verdict = if latest?.is_news == false { :current } else { :missing }
    expect marker.marks(at + 1, [""])[0].verdict == blank
    for said in Nothing.all {
      expected: Verdict = match said {
        _ if said == latest => :current
        _ if bulletins[..at].has(said) => :outdated
        else => blank
      }

      expect (said, marker.marks(at + 1, [said.text])[0].verdict) == (said, expected)
    }
  }
}

// ## Early answers

// The bulletin that's named for each summary if it has this answer, or a dash.
fn early_throughout(written: Script, answer: Answer, rulings: [Ruling] = []) -> Text {
  marker = Marker(written, rulings)
  early = marker.find_early(marker.mark_all(List.filled(written.bulletins.size, [answer])))
  early.map(it => if it[0] is some(number) { "{number}" } else { "-" }).join(" ")
}

test "an early answer names the first bulletin that would make it current" {
  written = magnitudes(["5.8", "", "6.1", "x", "6.1", "strong=major"])
  expect early_throughout(written, each("6.1", "Magnitude 6.10")) == "3 3 - - - -"
  expect early_throughout(written, "Major") == "6 6 6 6 6 -"
  expect early_throughout(written, each("5.8", "7.0", "M6.1", "", "unknown")) == "- - - - - -"
}

test "an outdated answer isn't early, even if its value comes back" {
  expect early_throughout(magnitudes(["5.8", "6.1", "5.8", "6.1"]), "6.1") == "2 - - -"
}

test "an answer isn't early for a vague bulletin that wouldn't make it current" {
  written = one_fact(tsunami, ["Advisory issued", "Issued", "Warning issued"])
  expect early_throughout(written, "Warning issued") == "3 3 -"
}

test "a ruling makes an answer early for its value's bulletin, unless matching does so sooner" {
  written = magnitudes(["5.8", "6.0=6.1", "6.1", "6.3"])
  expect early_throughout(written, "M6.1", rulings: [ruled("M6.1", :means("6.1"))]) == "3 3 - -"
  expect early_throughout(written, "M6.1", rulings: [ruled("M6.1", :blank)]) == "- - - -"
  expect early_throughout(written, "6.3", rulings: [ruled("6.3", :means("5.8"))]) == "- - - -"

  labeled = "Magnitude 6.0"
  expect early_throughout(written, labeled, rulings: [ruled(labeled, :means("6.3"))]) == "2 - - -"
}

test "an answer that's ruled never reported is only early for its own words" {
  written = magnitudes(["5.8", "6.1", each("Magnitude 6.1", "6.3=magnitude 6.1"), "x"])
  rulings = ["6.1", "Magnitude 6.1", "6.1 magnitude", "unknown"].map(
    text => ruled(Answer(text), :never_reported)
  )
  expect early_throughout(written, "6.1", rulings: rulings) == "2 - - -"
  expect early_throughout(written, "Magnitude 6.1", rulings: rulings) == "3 3 - -"
  expect early_throughout(written, each("6.1 magnitude", "unknown"), rulings: rulings) == "- - - -"
}

// These fit, clash with and are part of one another in all the ways that marking knows.
const tangled: List<Text> = [
  "Warning issued", "Advisory issued", "Issued", "Warning", "Advisory", "Warning and advisory",
  "Tsunami warning issued", "Active", "Inactive", "Warning active", "Unknown", "Lifted",
]

type Tangled = Int where 0 <= it < 12
type TangledNews = gives(Tangled, Tangled?) | quiet | withdraws
type TangledBulletins = List<TangledNews> where it.size <= 8
type TangledSense = means(Tangled) | blank | never_reported

test "finding an early answer agrees with marking it again after each later bulletin" (
  bulletins: TangledBulletins,
  ruling: TangledSense?,
) {
  set_time_limit(2m)
  written = one_fact("{tsunami} in force", bulletins.map(news => match news {
    :gives(value, listed) => "{tangled[value]}={listed.map(it => copy tangled[it]) else ""}"
    :quiet => ""
    :withdraws => "x"
  }))

  sense: Sense? = match ruling {
    some(:means(value)) => :means(Value(tangled[value]))
    some(:blank) => :blank
    some(:never_reported) => :never_reported
    none => none
  }

  marker = Marker(written, tangled.filter_map(text => sense.map(it => ruled(Answer(text), it))))
  for answer in tangled {
    marks = marker.mark_all(List.filled(bulletins.size, [Answer(answer)]))
    verdicts = marks.map(it => it[0].verdict)
    for at, found in marker.find_early(marks) {
      expected = verdicts[at..].find(:current).map(ahead => at + ahead + 1)
      expect found[0] == if verdicts[at] is :never_reported { expected } else { none }
    }
  }
}
