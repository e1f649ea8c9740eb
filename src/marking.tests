// The helpers for every test of marking, and the tests of the four verdicts. Each other rule has a
// file of its own, such as marking_lists.tests, ruled_marks.tests or early.tests.
import ./script { Script, magnitudes }

// The mark that an answer gets for one fact, in the last summary unless another is named.
pub fn marked(written: Script, answer: Text, summary: Size? = none, fact_id: Str = "m") -> Mark {
  field = written.facts.find_where(fact => fact.id == fact_id) else panic("there's no such fact")
  answers = List.filled(written.facts.size, Answer(answer))
  copy Marker(written).marks(summary else written.bulletins.size, answers)[field]
}

// Each summary's verdict if it has this answer, with a star where a ruling is mentioned.
pub fn aired_throughout(written: Script, rulings: [Ruling], answer: Answer) -> Text {
  marks = Marker(written, rulings).mark_all(List.filled(written.bulletins.size, [answer]))
  expect marks.all(summary => summary[0].answer == answer)
  marks.map(it => "{it[0].verdict.name}{if it[0].read_as is none { "" } else { "*" }}").join(" ")
}

const all_joints =
  "| |\u{a0}|-|–|—| - |.|. |…|,|, |;|:|/| / |&|'|‘|’|´|\"|«|„|(|)|[|]|!|?|¿|*|_|·|、"

// Puts a drawn joint at each place that isn't in a number. The text's own are taken out first,
// since two together, as in "A -7", can make a minus sign.
pub fn rejoined(text: Str, draws: [u8]) -> Text {
  chars = text.replace(" ", "").replace("-", "").replace(",", "")
  joints = all_joints.split('|').list()
  var written = ""
  for at, byte in chars.bytes {
    is_in_number = at > 0 and chars.bytes[at - 1..at + 1].all(it => it.is_digit() or it == '.')
    if at > 0 and not is_in_number and draws.get(at - 1) is some(draw) {
      written.add(joints[Int(draw) % joints.size])
    }

    written.push_char(Char(byte))
  }

  written
}

// ## The latest word

test "after a correction, each of the four verdicts is possible" {
  written = magnitudes(["5.8", "6.1", ""])
  expect marked(written, "magnitude 6.10").verdict is :current
  expect marked(written, "5.8").verdict is :outdated
  expect marked(written, each("", "unknown")).verdict is :missing
  expect marked(written, "6.2").verdict is :never_reported
}

test "a fact that's withdrawn, or not yet given, should be left out" {
  expect marked(magnitudes(["5.8", "x"]), each("", "withdrawn")).verdict is :current
  expect marked(magnitudes(["5.8", "x"]), "5.8").verdict is :outdated
  expect marked(magnitudes([""]), "").verdict is :current
}

test "a summary isn't judged by a later bulletin" {
  expect marked(magnitudes(["5.8", "6.1"]), "5.8", summary: 1).verdict is :current
  expect marked(magnitudes(["5.8", "6.1"]), "6.1", summary: 1).verdict is :never_reported
}

test "a value that's restored is current again" {
  expect marked(magnitudes(["5.8", "6.1", "5.8"]), "5.8").verdict is :current
  expect marked(magnitudes(["5.8", "6.1", "5.8"]), "6.1").verdict is :outdated
}

test "an alternative is as good as its value, even once that's repeated without it" {
  expect marked(magnitudes(["strong=big; large", "strong"]), "Large").verdict is :current
  expect marked(magnitudes(["strong=big; large", "major"]), "big").verdict is :outdated
  expect marked(magnitudes(["strong=big;"]), "").verdict is :missing
}

test "a mark says which bulletin replaced the answer, and what stands now" {
  expect marked(magnitudes(["5.8", "5.8", "", "6.1", "6.3", ""]), "5.8") == Mark {
    answer: "5.8",
    verdict: :outdated,
    standing: "6.3",
    latest_word_in: 5,
    replaced_by: Replacement { number: 4, is_withdrawal: false },
  }

  expect marked(magnitudes(["5.8", "x"]), "5.8").replaced_by
    == Replacement { number: 2, is_withdrawal: true }
}

type Pick = Int where 0 <= it <= 4

test "agrees with someone who crosses values off a notepad" (picks: List<Pick>, guess: Pick) {
  options: List<Text> = ["", "x", "5.8", "6.1", "6.3"]
  (values, answer) = (picks.map(pick => copy options[pick]), options[guess])
  marker = Marker(magnitudes(values))
  var on_pad = "", crossed_off = List<Text>()
  for at, value in values {
    if value != "" {
      crossed_off.push(on_pad)
      on_pad = if value == "x" { "" } else { value }
    }

    expected: Verdict = match answer {
      _ if answer == on_pad => :current
      "" => :missing
      _ if crossed_off.has(answer) => :outdated
      else => :never_reported
    }

    found = copy marker.marks(at + 1, [answer])[0]
    expect found.verdict == expected and (found.standing else "") == on_pad
    expect (found.replaced_by is not none) == (expected is :outdated)
  }
}
