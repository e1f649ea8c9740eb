// Reads a wording, and sets aside how it happens to be written.
import unicode
import ./numbers

// A wording's letters, figures and signs, run together. An answer is judged by this alone, so its
// spacing and punctuation can't cost a mark.
pub type Gist = Text

pub fn gist(wording: Str) -> Gist { joined(tokens(wording)) }

// A figure is set in brackets, so that "6 1" isn't "61".
pub fn joined(parts: [Text]) -> Gist {
  var text = ""
  for part in parts {
    if part == "," { continue }
    if numbers.is_figure(part) { text.add("[{numbers.plain(part)}]") } else { text.add(part) }
  }

  text
}

// The words that these tokens make, with numbers in figures, and "and" for each separator.
pub fn words(parts: [Text]) -> List<Text> {
  numbers.in_figures(parts.map(part => if part == "," { "and" } else { copy part }))
}

// Splits a wording into lowercase words, figures, signs, and a comma for each separator.
pub fn tokens(wording: Str) -> List<Text> {
  chars = folded(wording)
  var found = List<Text>(), previous = Kind.gap
  for at, char in chars {
    kind = kind_at(chars, at)
    match kind {
      :letter | :digit if kind == previous => found[found.size - 1].push_char(char)
      :letter | :digit | :sign => found.push("{char}")
      :separator => found.push(",")
      :gap => {}
    }

    previous = kind
  }

  // A bulletin may give a dash as a value, which isn't the same as giving none.
  if found.is_empty() and chars.has('-') { ["-"] } else { found }
}

// Sets aside case and surrounding spaces.
pub fn caseless(text: Str) -> Text { with_one_i(unicode.name_key(text)) }

// The capital of i is I in most languages and İ in Turkish, where I is that of ı. A text can't show
// which it's in, so all four are one letter. Folding has made İ an i and a dot, and may have taken
// other letters apart, which this puts together again.
fn with_one_i(take text: Text) -> Text {
  if text.chars.all(char => char != 'ı' and unicode.mark_category(char) is none) { return text }

  var undotted = "", is_on_i = false
  for char in unicode.nfd(text.replace("ı", "i")).chars {
    if unicode.mark_category(char) is none { is_on_i = char == 'i' }
    if not (is_on_i and char == dot_above) { undotted.push_char(char) }
  }

  unicode.nfc(undotted)
}

const dot_above: Char = '\u{307}'

fn folded(wording: Str) -> List<Char> {
  var chars = List<Char>()
  for char in with_one_i(unicode.fold_full(unicode.nfkc(wording.replace("´", "'")))).chars {
    is_apostrophe = char is '\'' | '’' | 'ʼ' and not (chars.last() else ' ').is_digit()
    if is_apostrophe or unicode.is_default_ignorable(char) { continue }
    chars.push(plain(char))
  }

  chars
}

// Other scripts have their own digits, and their own marks to put between them.
fn plain(char: Char) -> Char {
  if unicode.digit_value(char) is some(digit) { return Char(u8(48 + digit)) }
  match char {
    '٫' => '.'
    '٬' => ','
    _ if char == '−' or unicode.category(char) is :dash_punctuation => '-'
    else => char
  }
}

type Kind = letter | digit | sign | separator | gap

// Signs are kept, since an intensity of 5+ isn't one of 5-.
fn kind_at(chars: [Char], at: Int) -> Kind {
  (before, char, after) = (chars.get(at - 1) else ' ', chars[at], chars.get(at + 1) else ' ')
  match char {
    '0'..='9' => :digit
    '.' if after.is_digit() and before != '.' and not is_letter(before) => :digit
    ',' | ':' if before.is_digit() and after.is_digit() => :digit
    '-' => if is_numbers_dash(chars, at) { :sign } else { :gap }
    _ if is_letter(char) => :letter
    '%' | '‰' => :sign
    ';' | '&' => :separator
    _ if before.is_digit() and after.is_digit() and not char.is_space() => :sign
    ',' | '/' | '|' => :separator
    else => if is_symbol(char) { :sign } else { :gap }
  }
}

// A dash counts in "10 - 12", "-5" and "5-", but not in "18-km", "A-7" or "Depth - 18".
fn is_numbers_dash(chars: [Char], at: Int) -> Bool {
  nearest = [chars[..at].last_where(it => it != ' '), chars[at + 1..].first_where(it => it != ' ')]
  if nearest.all(it => it is some(char) and char.is_digit()) { return true }

  touching = [chars.get(at - 1) else ' ', chars.get(at + 1) else ' ']
  starts_fraction = touching[1] == '.' and (chars.get(at + 2) else ' ').is_digit()
  (starts_fraction or touching.any(char => char.is_digit())) and not touching.any(is_letter)
}

// This includes the marks that some scripts write their vowels with.
pub fn is_letter(char: Char) -> Bool { unicode.is_word_char(char) and not char.is_digit() }

fn is_symbol(char: Char) -> Bool {
  unicode.category(char) is :math_symbol | :currency_symbol | :other_symbol | :other_number
}
