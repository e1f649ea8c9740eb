// Short ways to write a script in a test.

pub fn gives(fact_id: Str, value: Value, alternatives: Alternatives = "") -> Statement {
  Statement { fact_id, given: Given { value, alternatives } }
}

pub fn withdraws(fact_id: Str) -> Statement { Statement { fact_id, given: none } }

pub fn saying(body: Body, statements: [Statement]) -> Content {
  Content { wire: Wire { source: "Survey", time: none, body }, statements }
}

// A script with one fact, and a bulletin for each value. "" is one that doesn't mention the fact,
// "x" withdraws it, and "a=b" gives a with b as an alternative.
pub fn one_fact(name: FactName, values: [Text]) -> Script {
  bulletins = List.filled_by(values.size, at => {
    (value, alternatives) = values[at].cut('=')
    statements: List<Statement> = match value {
      "" => []
      "x" => [withdraws("m")]
      else => [gives("m", value, alternatives: alternatives else "")]
    }

    Bulletin { id: "{at}", content: saying("It is {value}.", statements) }
  })

  Script { facts: [Fact { id: "m", label: Label { name } }], bulletins }
}

pub fn magnitudes(values: [Text]) -> Script { one_fact("Magnitude", values) }
