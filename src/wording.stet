// Reads a wording, and sets aside how it happens to be written.
import unicode
import ./numbers

// What's left of a wording once its spelling is set aside. An answer is judged by this alone.
pub type Gist = Text

pub fn gist(wording: Str) -> Gist { joined(tokens(wording)) }

pub fn joined(words: [Text]) -> Gist { words.map(word => " {word} ").join("") }

// Splits a wording into lowercase words, plain numbers and signs.
pub fn tokens(wording: Str) -> List<Text> {
  chars = folded(wording)
  var found = List<Text>(), previous = Kind.gap
  for at, char in chars {
    kind = kind_at(chars, at)
    match kind {
      :letter | :digit if kind == previous => found[found.size - 1].push_char(char)
      :letter | :digit | :sign => found.push("{char}")
      :separator => found.push("and")
      :gap => {}
    }

    previous = kind
  }

  numbers.in_figures(found)
}

fn folded(wording: Str) -> List<Char> {
  var chars = List<Char>()
  for char in unicode.fold_full(unicode.nfkc(wording)).chars {
    if char is '\'' | '’' or unicode.is_default_ignorable(char) { continue }
    chars.push(if char is '‐' | '–' | '—' | '−' { '-' } else { char })
  }

  chars
}

type Kind = letter | digit | sign | separator | gap

// Signs are kept, since an intensity of 5+ isn't one of 5-.
fn kind_at(chars: [Char], at: Int) -> Kind {
  (before, char, after) = (chars.get(at - 1) else ' ', chars[at], chars.get(at + 1) else ' ')
  match char {
    '0'..='9' => :digit
    '.' if after.is_digit() and not unicode.is_letter(before) => :digit
    ',' | ':' if before.is_digit() and after.is_digit() => :digit
    ',' | ';' | '&' => :separator
    '-' if unicode.is_letter(before) and unicode.is_letter(after) => :gap
    ' ' | '\t' | '\n' | '\r' | '.' | ':' | '!' | '?' | '(' | ')' | '"' | '“' | '”' => :gap
    else => if unicode.is_word_char(char) { :letter } else { :sign }
  }
}
