// Marks where an answer is blank, or a bulletin says that a value is unknown.
import ../share/verdict { Verdict }
import ./marking { Marker, aired_throughout, marked, rejoined }
import ./ruling { ruled }
import ./script { Script, magnitudes, one_fact }

fn injured(values: [Text]) -> Script { one_fact("People injured", values) }

test "a bulletin may give unknown as a value" {
  expect marked(magnitudes(["unknown"]), "Unknown").verdict is :current
  expect marked(magnitudes(["unknown", "6.1"]), "Unknown").verdict is :outdated
}

test "a blank is current while the value that stands is unknown" {
  written = injured(["TBC", "12", "Unknown"])
  expect aired_throughout(written, [], "") == "current missing current"
  expect aired_throughout(written, [], each("not known", "N/A", "-")) == "current missing current"
  expect aired_throughout(written, [], "TBC") == "current outdated outdated"
  expect aired_throughout(written, [ruled("no figure yet", :blank)], "no figure yet")
    == "current* missing* current*"
}

test "a blank is missing while any other phrase stands" {
  written = one_fact("Tsunami advisory", ["In effect", "Withdrawn"])
  expect aired_throughout(written, [], "Withdrawn") == "missing current"
  expect aired_throughout(written, [], each("", "Unknown")) == "missing missing"

  value = each("-", "Not yet known", "Pending=unknown", "12 unconfirmed")
  expect marked(one_fact("People injured", [value]), "").verdict is :missing
  expect marked(one_fact("Town in danger", ["Nain"]), "").verdict is :missing
}

// Each of these counts as a blank when a trainee writes it.
table Nothing   | text: Str       | is_news: Bool {
  unknown       | "Unknown"       | false
  not_known     | "not known"     | false
  unconfirmed   | "Unconfirmed"   | false
  not_confirmed | "Not confirmed" | false
  tbc           | "TBC"           | false
  not_available | "N/A"           | false
  withdrawn     | "Withdrawn"     | true
  dash          | "-"             | true
}

type Nothings = List<Nothing?> where 1 <= it.size <= 5

// A bulletin gives one of those phrases in its own way, or else a figure.
test "every blank is current just while the latest word is that nothing is known" (
  bulletins: Nothings,
  draws: List<u8>,
  is_labeled: Bool,
) {
  values = bulletins.map(bulletin => match bulletin {
    some(:dash) => "-"
    some(it) => "{if is_labeled { "Injured: " } else { "" }}{rejoined(it.text, draws)}"
    none => "12"
  })

  marker = Marker(injured(values))
  for at, latest in bulletins {
    blank: Verdict = if latest?.is_news == false { :current } else { :missing }
    expect marker.marks(at + 1, [""])[0].verdict == blank
    for said in Nothing.all {
      expected: Verdict = match said {
        _ if said == latest => :current
        _ if bulletins[..at].has(said) => :outdated
        else => blank
      }

      expect (said, marker.marks(at + 1, [said.text])[0].verdict) == (said, expected)
    }
  }
}
