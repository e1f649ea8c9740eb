// Marks where an answer or a value has words of the fact's name.
import ../share/verdict { Verdict }
import ./history
import ./marking { Marker, marked }
import ./script { one_fact, tsunami }

// ## Adding them, and putting one in another's place

test "the fact's name may be added to a value that's one of its words" {
  expect marked(one_fact("Tsunami warning", ["Warning"]), "Tsunami warning").verdict is :current
  expect marked(one_fact("Tsunami warning", ["Warning", "Lifted"]), "Tsunami warning").verdict
    is :outdated
}

test "one word of the fact's name in place of another says something else" {
  expect marked(one_fact(tsunami, ["Warning issued", "Advisory issued"]), "Warning issued").verdict
    is :outdated

  written = one_fact("Dead and injured", ["2 dead, 14 injured"])
  expect marked(written, "14 injured, 2 dead").verdict is :current
  expect marked(written, "14 dead, 2 injured").verdict is :never_reported
}

test "adding a word of the name doesn't bring an old value back" {
  (lanes, narrowed) = ("North and south lanes", ["North and south", "North"].map(it => "{it}"))
  expect marked(one_fact(lanes, narrowed), "The north and south lanes").verdict is :outdated
  expect marked(one_fact(lanes, narrowed), "{lanes}: north").verdict is :current
  expect marked(one_fact(lanes, narrowed.reversed()), "{lanes}: north").verdict is :outdated
  expect marked(one_fact(lanes, narrowed.reversed()), "The south and north lanes").verdict
    is :current
  expect marked(one_fact(tsunami, ["Warning", "Advisory"]), "{tsunami}: warning").verdict
    is :outdated
  expect marked(one_fact(tsunami, ["Warning", "Advisory"]), "{tsunami}: advisory").verdict
    is :current

  written = one_fact("Tsunami warning level", ["Warning issued", "Advisory in force=issued"])
  expect marked(written, "Tsunami warning issued").verdict is :outdated
  expect marked(written, "Tsunami warning level: issued").verdict is :current
  expect marked(one_fact("Red alert", ["Red alert", "Amber=alert"]), "Red alert: red alert").verdict
    is :outdated
  expect marked(one_fact("Code red", ["Red/amber", "Amber"]), "Code red: amber").verdict is :current
}

table NameWord | text: Str {
  red          | "red"
  amber        | "amber"
  alert        | "alert"
  watch        | "watch"
  either       | "or"
  both         | "and"
}

// No two of these say the same, whichever of their words the fact's name has.
table Level    | text: Str {
  red_alert    | "red alert"
  amber_alert  | "amber alert"
  red_watch    | "red watch"
  two_red      | "2 red"
  two_amber    | "2 amber"
  mostly_amber | "2 red , 14 amber"
  mostly_red   | "14 red , 2 amber"
}

// A vague bulletin repeats the value that stands, and leaves out the words of the fact's name.
type News = gives(Level) | vague | withdraws

test "whatever a fact is called, only the value that stands is current" (
  name_words: List<NameWord>,
  bulletins: List<News>,
) {
  named = name_words[..min(5, name_words.size)].map(word => "{word.text}")
  name = "Level {named.join(" ")}"
  var values: List<Text> = [""], given = List<Level>(), standing: Level? = none
  for news in bulletins {
    match news {
      :gives(level) => {
        values.push(level.text)
        given.push(level)
        standing = level
      }
      :vague => {
        words = (standing?.text else "").split(' ').list()
        values.push(words.filter(word => not named.has(word)).join(" "))
      }
      :withdraws => {
        values.push("x")
        standing = none
      }
    }
  }

  marker = Marker(one_fact(name, values))
  for level in Level.all {
    expected: Verdict = match level {
      _ if level == standing => :current
      _ if given.has(level) => :outdated
      else => :never_reported
    }

    expect marker.marks(values.size, [level.text])[0].verdict == expected
    expect marker.marks(values.size, ["Level {level.text}"])[0].verdict == expected
  }
}

// Most of these are part of another, as a list or as a figure. No two say the same.
table Part    | items: Str {
  red         | "red"
  amber       | "amber"
  red_amber   | "red,amber"
  amber_green | "amber,green"
  all_three   | "green,red,amber"
  one         | "1"
  ten         | "10"
  one_tenth   | "0.1"
  one_and_ten | "1,10"
}

table Link  | text: Str {
  spelled   | " and "
  ampersand | " & "
  slash     | "/"
}

// A code is another wording of just one value. Every value could be called by its noun alone.
type Nickname = no_other | code | noun_alone
type Dispatch = gives(Part, Nickname) | withdraws
type Dispatches = List<Dispatch> where it.size <= 12
type FewWords = List<NameWord> where it.size <= 5

fn code_of(part: Part) -> Text { "code {Int(part) + 100}" }

test "a replaced value stays outdated among its parts, alternatives and units" (
  name_words: FewWords,
  unit_word: NameWord?,
  link: Link,
  has_noun: Bool,
  bulletins: Dispatches,
) {
  set_time_limit(2m)
  noun = if has_noun { "alert" } else { "" }
  wordings = Part.all.map(part => "{part.items.replace(",", link.text)} {noun}")
  values = bulletins.map(dispatch => match dispatch {
    :gives(part, :no_other) => "{wordings[Int(part)]}"
    :gives(part, :code) => "{wordings[Int(part)]}={code_of(part)}"
    :gives(part, :noun_alone) => "{wordings[Int(part)]}={noun}"
    :withdraws => "x"
  })

  // "Level" is kept away from any "or", which would make it a rival that an answer can't just add.
  var written = one_fact("Level now {name_words.map(word => "{word.text}").join(" ")}", values)
  written.facts[0].label.unit = "km {unit_word?.text else ""}"
  (marker, steps) = (Marker(written), history.steps(written.facts[0], written.bulletins))
  var given = Map<Text, Part>(), standing: Part? = none
  for at, dispatch in bulletins {
    was = copy standing
    standing = none
    if dispatch is :gives(part, nickname) {
      standing = part
      given[wordings[Int(part)]] = part
      if nickname is :code { given[code_of(part)] = part }
      expect (steps[at].change is :corrects) == (was is not none and was != part)
    }

    for text, part in given {
      expected: Verdict = if part == standing { :current } else { :outdated }
      for answer in [
        "{text}",
        "Level: {text}",
        "{written.facts[0].label.name}: {text}",
        "the {text} km",
      ] {
        expect (answer, marker.marks(at + 1, [answer])[0].verdict) == (answer, expected)
      }
    }
  }
}

// ## Inside a longer word

test "a value that has a word of the name inside it is a value of its own" {
  (name, one, other) = each(
    ("Warning in force", "Active", "Inactive"),
    ("Collapsed bridge", "Cam", "Cambridge"),
    ("Worst-hit town", "George", "Georgetown"),
    ("Power out", "With", "Without"),
  )
  expect marked(one_fact(name, [one, other]), one).verdict is :outdated
  expect marked(one_fact(name, [other, one]), other).verdict is :outdated
}

test "a bulletin may still add the name as a word, or space its value differently" {
  written = one_fact("Collapsed bridge", [
    "Tern",
    "Tern Bridge",
    "Ternbridge",
    "Collapsed: Ternbridge",
    "Tern",
  ])
  expect history.steps(written.facts[0], written.bulletins)[1..].all(it => it.change is :repeats)
  expect marked(one_fact("Collapsed bridge", ["Tern"]), "Ternbridge").verdict is :current
}

table Affix | text: Str {
  bare      | ""
  inside    | "in"
  outside   | "out"
  article   | "the"
}

// A single word, such as "inlet", "letout" or "let". No two of them say the same.
data Compound { prefix: Affix, suffix: Affix }

fn Compound.text(self) -> Text { "{@prefix.text}let{@suffix.text}" }

// A bulletin may give its word as the value, or list it as another wording of a code.
type Compounds = List<(Compound, Bool)> where it.size <= 6
type Affixes = List<Affix> where it.size <= 3

test "a replaced word stays outdated, whatever parts of it the fact's name has" (
  name_words: Affixes,
  bulletins: Compounds,
  is_labeled: Bool,
) {
  name = "Level {name_words.map(word => "{word.text}").join(" ")} now"
  values = bulletins.map(((word, is_listed)) => {
    if is_listed {
      "Code {Int(word.prefix)} of {Int(word.suffix)}={word.text()}"
    } else if is_labeled {
      "{name}: {word.text()}"
    } else {
      word.text()
    }
  })

  marker = Marker(one_fact(name, values))
  for at, (latest, _) in bulletins {
    for (word, _) in bulletins[..at + 1] {
      expected: Verdict = if word == latest { :current } else { :outdated }
      for answer in [word.text(), "Level: {word.text()}", "{word.text()} now"] {
        expect (answer, marker.marks(at + 1, [answer])[0].verdict) == (answer, expected)
      }
    }
  }
}
