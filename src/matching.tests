import ./patterns
import ./wording

fn filler_in(context: Str) -> Filler { patterns.filler_of(context, "") }

// `context` is the fact's name.
fn accepts(value: Str, answer: Str, context: Str = "") -> Bool {
  compare(Pattern(value, filler_in(context)), wording.gist(answer), :as_written) is :fits
}

fn are_same(a: Str, b: Str, context: Str = "") -> Bool {
  expect accepts(a, b, context: context) == accepts(b, a, context: context)
  accepts(a, b, context: context)
}

fn is_blank(answer: Str, context: Str) -> Bool {
  says_nothing(blanks(filler_in(context)), wording.gist(answer))
}

test "case, spacing and punctuation make no difference" {
  expect are_same("St. Brannock's Quay", "  st brannock’s   QUAY!")
  expect are_same("North-East", "north east")
  expect are_same("Évora", "E\u{301}VORA")
  expect are_same("６.１", "6.1")
}

test "a number matches however it's written" {
  expect are_same("6.1", each("6.10", "6,1", "06.1", "6.1."))
  expect are_same("1200", each("1,200", "1,200.0"))
  expect are_same("0.5", each(".5", "0,500"))
  expect are_same("0", each("none", "zero", "0.0"))
  expect are_same("41", each("forty-one", "Forty one"))
  expect are_same("04:10", "4:10")
}

test "figures and words in other scripts are read like any others" {
  expect not are_same("६.१", "६१") and not are_same("٦٫١", "٦١")
  expect are_same("6.1", each("६.१", "٦٫١", "۶٫۱۰"))
  expect are_same("1200", "١٬٢٠٠")
  expect are_same("6.1", "तीव्रता ६.१", context: "तीव्रता")
}

test "the fact's own name and unit may be repeated" {
  expect are_same("Magnitude 6.1", "6.1", context: "Magnitude")
  expect are_same(each("10km", "ten km"), "10", context: "Depth km")
  expect are_same("the Harbour district", "Harbour", context: "Affected district")
  expect not is_blank("Warning", "Tsunami warning")
  expect not are_same("1 hour", "hour", context: "Line 1 delay")
}

test "a fact's name doesn't swallow a sign, a separator or a way to report nothing" {
  expect not are_same("5-", "5", context: "Intensity - city center")
  expect are_same("A1 and B2", "B2, A1", context: "Roads and bridges")
  expect is_blank("Not confirmed", "Confirmed dead")
}

test "a list matches in any order" {
  expect are_same("Old Town, Quayside and Eastmoor", "Eastmoor & Old Town, and Quayside")
  expect not are_same("North Quay and South Hill", "South Quay and North Hill")
  expect not are_same("Old Town and Quayside", "Old Town")
}

test "a list whose items share words is only turned round when that's asked for" {
  pattern = Pattern("Power and water off", filler_in("Power and water"))
  turned = wording.gist("Water and power off")
  expect fits(pattern, turned, :either_way) and compare(pattern, turned, :either_way) is :fits
  expect not fits(pattern, turned, :as_written)
}

test "values that look alike are kept apart" {
  expect not are_same("6.1", each("61", "6.01", "6 1", "-6.1", "6.1 or 6.3", ">6.1"))
  expect not are_same("10", each("1", "100", "1.0", "10 miles"), context: "Depth km")
  expect not are_same("5+", each("5", "5-"))
  expect not are_same("4:10", each("4:1", "10:04"))
  expect not are_same("In effect", "Not in effect")
}

test "two numbers match only if they're equal" (a: u16, b: u16, hundredths: u8) {
  fraction = Int(hundredths % 100).zero_pad(2)
  expect are_same("{a}", Int(b).with_commas()) == (a == b)
  expect are_same("{a}.{fraction}", "{Int(a).with_commas()}.{fraction}0")
  expect are_same("{a}.{fraction}", "{a}") == (fraction == "00")
}

test "there are several ways to report nothing" {
  expect is_blank(each("", " \u{a0}", "?", "—", "N/A", "Unknown", "not confirmed"), "Depth")
  expect not is_blank(each("0", "None"), "People injured")
}

test "any text has a gist, which the spaces around it don't change" (text: Text, context: Text) {
  expect are_same(text, " {text} ", context: context)
}

test "words of the name may be added in one place and left out in another" {
  expect are_same("Depth 10", "10 km", context: "Depth in km")
  expect are_same("Tern Bridge", each("Tern", "Collapsed: Tern"), context: "Collapsed bridge")
  expect are_same("Warning issued", "Issued: warning", context: "Tsunami warning or advisory")
  expect are_same("Magnitude, 6.1", "6.1 magnitude", context: "Magnitude")
  expect accepts("1 hour", "Line 1 delay: 1 hour", context: "Line 1 delay")
}

test "a count stays with the word that it belongs to" {
  context = each("Dead and injured", "Dead and seriously injured", "Dead (injured)")
  toll = "2 dead, 14 injured"
  expect are_same(toll, "Dead: 2, injured: 14", context: context)
  expect not accepts("Dead, 2; injured, 14", "Dead, 14; injured, 2", context: context)
  for swapped in ["Dead: 14, injured: 2", "Injured: 2, dead: 14", "14 dead, 2", "2 dead, 14 dead"] {
    expect not accepts(toll, swapped, context: context)
  }
}

test "one of a name's rivals doesn't pass for another, wherever it's put" {
  expect not are_same("2 dead", "Injured: 2", context: "Dead and injured")
  expect not are_same("North shut", "Shut: south", context: "North bridge or south bridge")
  expect not are_same("Warning", "Advisory", context: "Tsunami warning or advisory")
}

test "no name makes a value the same as its denial" {
  expect not are_same("Open", "Not open", context: each("Airport open or not", "Roads not open"))
  expect are_same("12", "12 not accounted for", context: "People not accounted for")
}

test "a blank may repeat the fact's name" { expect is_blank("Depth unknown", "Depth") }

test "the longest list matches backwards" {
  letters = List.filled_by(40, at => "{Char(u8(97 + at % 26))}")
  expect are_same(letters.join(","), letters.reversed().join(","))
}

test "a dash counts only as part of a number" {
  expect are_same("10-12", each("10 – 12", "10—12"))
  expect not are_same("10-12", each("10 12", "12-10", "1012"))
  expect are_same("-0.5", each("−.5", "(-0.5)", "Tide: -0.5"), context: "Tide")
  expect are_same("6.1", each("Magnitude - 6.1", "…6.1", "[6.1]"), context: "Magnitude")
  expect not are_same("6.1", "Magnitude -6.1", context: "Magnitude")
  expect not are_same("-", "")
}

test "other marks count within a number" {
  expect not are_same("1/2", each("2/1", "1 2", "12", "1.2"))
  expect not are_same("61", each("6'1", "6 1"))
  expect not are_same("40", "40%")
  expect are_same("40", "40%", context: "Homes without power %")
}

test "running words together doesn't add or lose one" {
  expect not accepts("Tonbridge", "Ton", context: "Collapsed bridge")
  expect not accepts("Tenby", "10 by")
  expect not accepts("Old Town", "Old and Town")
  expect not are_same("Over", "Andover")
  expect not are_same("6", each("sixty", "sixteen"))
  expect not are_same(each("10", "10 m"), "10 mm", context: "Wave height m")
}

table Piece  | text: Str {
  whole_name | "dead or hurt"
  whole_unit | "in all"
  dead       | "dead"
  either     | "or"
  hurt       | "hurt"
  both       | "and"
  two        | "2"
  nine       | "9"
}

type Pieces = List<Piece> where it.size <= 3
type Repeats = Int where 1 <= it <= 20

// Results are worked out on every visit, from answers that any trainee may choose.
test "the work grows no faster than the answer, however that repeats the name" (
  start: Pieces,
  repeated: Pieces,
  repeats: Repeats,
) {
  filler = patterns.filler_of("Dead or hurt", "in all")
  texts = start.map(piece => "{piece.text}")
    + List.filled(repeats, repeated.map(piece => "{piece.text}").join(" "))
  word_count = wording.tokens(texts.join(" ")).size
  for value in ["2", "Dead", "2 dead", "2 dead, 9 hurt"] {
    pattern = Pattern(value, filler)
    items = pattern.items()
    var search = Search { filler, may_clash: true, is_used: List.filled(items.size, false) }

    // Nothing fits the last word, so every way to read the rest is tried.
    expect not search.next_item(items, wording.gist("{texts.join(" ")} z"), Reading {})
    expect search.steps <= 8 * items.size * (pattern.terms.size + 1) * (word_count + 1)
  }
}
