// Marks where a fact has a unit.
import ../share/verdict { Verdict }
import ./marking { marked }
import ./script { Script, Unit, one_fact }

fn damage(unit: Unit, values: [Text]) -> Script {
  var written = one_fact("Damage", values)
  written.facts[0].label.unit = unit
  written
}

test "a unit with a power or a currency may be left out or added" {
  expect marked(damage("km²", ["40 km²"]), "40").verdict is :current
  expect marked(damage("€", ["500"]), "500 €").verdict is :current
  expect marked(damage("$ million", ["$5 million"]), "5").verdict is :current
}

test "another power or currency is still something else" {
  expect marked(damage("km²", ["40 km²"]), each("40 km", "40 km³")).verdict is :never_reported
  expect marked(damage("km²", ["40 km²", "40 km"]), "40 km²").verdict is :outdated
  expect marked(damage("€", [each("500", "500 €")]), "500 $").verdict is :never_reported
  expect marked(damage("€ or $", ["500 €", "500 $"]), "500 €").verdict is :outdated
  expect marked(damage("€ or $", ["500 €", "$500"]), "500 €").verdict is :outdated
}

table UnitPart | text: Str {
  km           | "km"
  area         | "m²"
  volume       | "m3"
  per_second   | "/s"
  million      | " million"
  per_thousand | " per 1,000"
  dollar       | "$"
  euro         | "€"
  percent      | "%"
  per_mille    | "‰"
  degrees      | "°C"
}

type UnitParts = List<UnitPart> where 1 <= it.size <= 3
type Figures = List<(u8, Bool)> where 1 <= it.size <= 4

test "whatever the unit, a figure has the same mark with it and without it" (
  parts: UnitParts,
  bulletins: Figures,
  aired: u8,
) {
  unit = parts.map(part => "{part.text}").join("").trim().first_bytes(15)
  values = bulletins.map(((figure, has_unit)) => "{figure % 4} {if has_unit { unit } else { "" }}")
  figures = bulletins.map(((figure, _)) => figure % 4)
  expected: Verdict = match aired % 4 {
    figure if figures.last() == figure => :current
    figure if figures.has(figure) => :outdated
    else => :never_reported
  }

  for answer in ["{aired % 4}", "{aired % 4} {unit}"] {
    expect (answer, marked(damage(unit, values), answer).verdict) == (answer, expected)
  }
}
