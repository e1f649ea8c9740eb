// Gives each number in a wording one spelling.

const small: List<Text> = [
  "zero", "one", "two", "three", "four", "five", "six", "seven", "eight", "nine", "ten", "eleven",
  "twelve", "thirteen", "fourteen", "fifteen", "sixteen", "seventeen", "eighteen", "nineteen",
]

const tens: List<Text> = [
  "twenty", "thirty", "forty", "fifty", "sixty", "seventy", "eighty", "ninety",
]

// Rewrites the numbers among these lowercase words, whether they're figures or words below 100.
pub fn in_figures(words: [Text]) -> List<Text> {
  var written = List<Text>(), follows_tens = false
  for word in words {
    match spelled_out(word) {
      some(units) if follows_tens and 1 <= units <= 9 => {
        ten = written.pop() else panic("the tens have just been written")
        written.push("{ten.first_bytes(1)}{units}")
      }
      some(number) => written.push("{number}")
      none => written.push(if is_figure(word) { plain(word) } else { word })
    }

    follows_tens = tens.has(word)
  }

  written
}

pub fn is_figure(word: Str) -> Bool { word.bytes.any(byte => byte.is_digit()) }

// The ways to spell out a plain figure below 100, without spaces.
pub fn in_letters(figure: Str) -> List<Text> {
  number = figure.to_int() else return []
  match number {
    0 => ["zero", "none", "no"]
    1..=19 => [small[number]]
    20..=99 => ["{tens[number / 10 - 2]}{if number % 10 == 0 { "" } else { small[number % 10] }}"]
    else => []
  }
}

fn spelled_out(word: Str) -> Int? {
  if word is "no" | "none" { return 0 }
  if tens.find(word) is some(at) { return 20 + 10 * at }
  small.find(word)
}

// "1,200" becomes "1200", "06,10" becomes "6.1", and "04:10" becomes "4:10".
pub fn plain(figure: Str) -> Text {
  (whole, fraction) = figure.replace(",", if has_thousands(figure) { "" } else { "." }).cut('.')
  var start = whole, end = fraction else ""
  while start.strip_prefix("0") is some(rest) { start = rest }
  while end.strip_suffix("0") is some(rest) { end = rest }

  if start.is_empty() { start = "0" }
  if end.is_empty() { start } else { "{start}.{end}" }
}

fn has_thousands(figure: Str) -> Bool {
  groups = figure.cut('.').0.split(',').list()
  not figure.starts_with("0") and groups[1..].all(group => group.size == 3)
}
