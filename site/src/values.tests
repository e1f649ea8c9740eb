test "a value that isn't a bare number is shown as it was written" {
  expect with_unit("Mw 6.1", "Mw") == "Mw 6.1"
  expect with_unit("€500", "€") == "€500" and with_unit("$500", "€") == "$500"
  expect with_unit("40 km2", "km2") == "40 km2"
}

const numbers = "10|6.1|6,1|1,200.5|.5|-3|−0.5|+2|04:10|١٢|٦٫١"
const dashes = "-|–| - | — "
const additions = "Mw |M|€|$|>|~|about |km2|%|°| km| or | to |x|²|/|(|?"

fn one_of(options: Str, draw: u8) -> Text {
  all = options.split('|').list()
  all[Int(draw) % all.size]
}

test "a number or a range gets its unit, and with anything added it's left alone" (
  first: u8,
  range: (u8, u8)?,
  addition: u8,
  place: u8,
) {
  var parts: List<Text> = [one_of(numbers, first)]
  if range is some((dash, last)) { parts.extend([one_of(dashes, dash), one_of(numbers, last)]) }
  bare = parts.join("")
  expect with_unit(bare, "km") == "{bare} km" and with_unit(bare, " ") == bare

  parts.insert(Int(place) % (parts.size + 1), one_of(additions, addition))
  expect with_unit(parts.join(""), "km") == parts.join("")
}

test "nothing else that's made of digits and marks gets a unit" {
  value = each("", "—", ".", "5-", "10 12", "10, 12", "1-2-3", "1..2")
  expect with_unit(value, "km") == value
}
