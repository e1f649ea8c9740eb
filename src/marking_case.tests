// Case changes no mark, and makes no correction.
import unicode
import ./history
import ./marking { aired_throughout, marked }
import ./questions
import ./script { one_fact }

test "the case of a Turkish name changes no mark, though its accents do" {
  expect marked(one_fact("District", ["Kadıköy"]), each("KADIKÖY", "kadiköy")).verdict is :current
  expect marked(one_fact("District", ["Kadıköy"]), "Kadikoy").verdict is :never_reported
  expect marked(one_fact("District", ["Elazığ"]), "ELAZIĞ").verdict is :current
  expect marked(one_fact("District", ["İzmir"]), each("İZMİR", "izmir", "Izmir")).verdict
    is :current
  expect marked(one_fact("District", ["Kadıköy", "Üsküdar"]), "KADIKÖY").verdict is :outdated
  expect marked(one_fact("District", ["Vis"]), each("Vís", "VÎS", "Vïs")).verdict is :never_reported
}

// A text in small letters and in capitals, as most languages write them and as Turkish does.
fn recasings(text: Str) -> List<Text> {
  parts = unicode.nfd(text)
  [
    unicode.lower(text),
    unicode.upper(text),
    unicode.lower(text.replace("I", "ı").replace("İ", "i")),
    unicode.upper(text.replace("i", "İ")),
    unicode.upper(parts.replace("i", "İ")),
  ]
}

// Whichever way it's written, it's current, and a bulletin that gives it is a repeat that raises no
// question.
fn expect_case_is_ignored(value: Str) {
  for other in recasings(value) {
    written = one_fact("District", [value, other, "2"])
    expect (other, aired_throughout(written, [], other)) == (other, "current current outdated")
    expect (other, aired_throughout(written, [], value)) == (other, "current current outdated")
    expect questions.about(written.facts[0], history.of(written.facts[0], written.bulletins)) == []
  }
}

test "no letter's case changes a mark or makes a correction" {
  set_time_limit(2m)
  for code in 0..0x20000 {
    char = Char.of(code) else continue
    letter = "{char}"
    if unicode.upper(letter) != letter or unicode.lower(letter) != letter {
      expect_case_is_ignored("z{letter}z")
    }
  }

  expect_case_is_ignored("ﬁ\u{307}")
}

// Their other case depends on the language or on what's beside them, or is several characters.
const awkward_letters = "i I ı İ í ị Į ß ﬁ Σ ς ΐ ǰ \u{301} \u{307} \u{323}"

type AwkwardLetter = Int where 0 <= it < 16
type AwkwardWord = List<AwkwardLetter> where it.size <= 8

test "no word's case changes a mark or makes a correction" (word: AwkwardWord) {
  letters = awkward_letters.split(' ').list()
  expect_case_is_ignored("z{word.map(at => letters[at]).join("")}")
}
