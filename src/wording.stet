// Decides whether two wordings say the same thing. A drill tests whether a fact is current, so a
// trainee shouldn't lose a mark for writing "12 km" where the editor wrote "Twelve".
import unicode
import ./numbers

// What's left of a wording once its spelling is set aside. Wordings match if their gists are equal.
pub type Gist = Text

// The words that add nothing to an answer, because the fact's name or unit already has them.
pub type Filler = List<Text>

pub fn filler_in(label: Str) -> Filler {
  tokens("the {label}")
    .filter(token => token != "and" and token.chars.all(char => unicode.is_letter(char)))
}

pub fn gist(wording: Str, filler: Filler) -> Gist {
  all = tokens(wording)
  if says_nothing(all.join(" ")) { return all.join(" ") }

  telling = all.filter(token => not filler.has(token))

  // "Warning" is a fair value for a fact that's named "Tsunami warning".
  in_any_order(if telling.is_empty() { all } else { telling })
}

const ways_to_say_nothing: List<Text> = [
  "", "-", "n / a", "not confirmed", "not known", "tbc", "unconfirmed", "unknown", "withdrawn",
]

pub fn says_nothing(answer: Str) -> Bool { ways_to_say_nothing.has(answer) }

// Whether a longer text has every word of one of these gists.
pub fn mentions_any(text: Str, gists: [Gist]) -> Bool {
  words = Set.of(tokens(text))
  gists.any(wanted => tokens(wanted).all(word => word == "and" or words.has(word)))
}

// "Quayside and Old Town" lists the same places as "Old Town, Quayside".
fn in_any_order(words: [Text]) -> Text {
  var items: List<List<Text>> = [[]]
  for word in words {
    if word == "and" { items.push([]) } else { items[items.size - 1].push(word) }
  }

  items.filter(item => not item.is_empty()).map(item => item.join(" ")).sorted().join(", ")
}

// Splits a wording into lowercase words, plain numbers and signs.
fn tokens(wording: Str) -> List<Text> {
  chars = folded(wording)
  var found = List<Text>(), previous = Kind.gap
  for at, char in chars {
    kind = kind_at(chars, at)
    match kind {
      :letter | :digit if kind == previous => found[found.size - 1].push_char(char)
      :letter | :digit | :sign => found.push("{char}")
      :separator => found.push("and")
      :gap => {}
    }

    previous = kind
  }

  numbers.in_figures(found)
}

fn folded(wording: Str) -> List<Char> {
  var chars = List<Char>()
  for char in unicode.fold_full(unicode.nfkc(wording)).chars {
    if char is '\'' | '’' or unicode.is_default_ignorable(char) { continue }
    chars.push(if char is '‐' | '–' | '—' | '−' { '-' } else { char })
  }

  chars
}

type Kind = letter | digit | sign | separator | gap

// Signs are kept, since an intensity of 5+ isn't one of 5-.
fn kind_at(chars: [Char], at: Int) -> Kind {
  (before, char, after) = (chars.get(at - 1) else ' ', chars[at], chars.get(at + 1) else ' ')
  match char {
    '0'..='9' => :digit
    '.' if after.is_digit() and not unicode.is_letter(before) => :digit
    ',' | ':' if before.is_digit() and after.is_digit() => :digit
    ',' | ';' | '&' => :separator
    '-' if unicode.is_letter(before) and unicode.is_letter(after) => :gap
    ' ' | '\t' | '\n' | '\r' | '.' | ':' | '!' | '?' | '(' | ')' | '"' | '“' | '”' => :gap
    else => if unicode.is_word_char(char) { :letter } else { :sign }
  }
}
