// Takes a value apart, into the words that an answer needs and those that it may do without.
import unicode
import ./numbers
import ./wording
import ./wording { Gist }

pub type Role =
  | telling  // An answer has to have it.
  | naming   // It's in the fact's name or unit, so an answer may add it or leave it out.
  | rival    // The same, but it's set against another, as in "Warning or advisory".
  | listed   // The same, but without it a list is one short, which says something else.
  | idle     // Like "the", it says nothing.

// A number has a gist in figures, and may have others in letters. A term that's the whole of a name
// or a unit has its words in `parts`.
pub data Term { word: Text, gists: List<Gist>, role: Role, parts: List<Text> = [] }

fn Term.new(word: Str, role: Role) -> Term {
  var gists = numbers.in_letters(word)
  gists.push(wording.joined([word]))
  Term { word, gists, role }
}

// What an answer may add to a value.
pub type Filler = Frozen<List<Term>>

pub fn filler_of(fact_name: Str, unit: Str) -> Filler {
  (name, unit_words) = (words_in(wording.tokens(fact_name)), words_in(wording.tokens(unit)))
  rivals = beside_links(name)
  var filler: List<Term> = [Term("the", :idle)]
  words = name + unit_words

  // With several currencies, a value's own says something.
  has_one_currency = Set.of(words.filter(is_currency)).size == 1
  for word in words {
    if word == "not" or filler.any(it => it.word == word) { continue }
    is_units_sign = word is "%" | "‰" | "°" or (has_one_currency and is_currency(word))
    if is_units_sign or word.chars.all(wording.is_letter) {
      filler.push(Term(word, if rivals.has(word) { :rival } else { :naming }))
    }
  }

  // A number in a name, as in "Line 1 delay", may only be added along with the rest of it.
  for (whole, parts) in [(fact_name, name), (unit, unit_words)] {
    gist = wording.gist(whole)
    if parts.size > 1 and not gist.is_empty() {
      filler.push(Term { word: whole, gists: [gist], role: :naming, parts })
    }
  }

  Frozen.of(filler)
}

fn is_currency(word: Text) -> Bool {
  word.chars.all(char => unicode.category(char) is :currency_symbol)
}

// "Not" is kept with the word after it, so that no name makes "Not open" a way to say "Open".
fn words_in(tokens: [Text]) -> List<Text> {
  var words = List<Text>()
  for word in take wording.words(tokens) {
    if words.last() == "not" and word != "and" and not numbers.is_figure(word) {
      words[words.size - 1].add(word)
    } else {
      words.push(word)
    }
  }

  words
}

// The words on each side of an "and" or an "or". Those that both sides have are passed over, so
// "North bridge or south bridge" sets north against south.
fn beside_links(name: [Text]) -> List<Text> {
  words =
    name.filter(word => is_link(word) or (word != "the" and name.count(it => it == word) == 1))
  var found = List<Text>()
  for at in 1..words.size - 1 {
    if is_link(words[at]) {
      found.extend(words[at - 1..at + 2].filter(it => not is_link(it)))
    }
  }

  found
}

fn is_link(word: Str) -> Bool { word is "and" | "or" }

// One member of a list, in each order that its words may take.
pub type Item = List<List<Term>>

// A wording that an editor gave. If it's a list, `sides` has the words beside its links.
pub data Pattern {
  gist: Gist,
  terms: List<Term>,
  turned_terms: List<Term>?,
  sides: List<Text>,
  filler: Filler,
}

pub fn Pattern.new(text: Str, facts_filler: Filler) -> Pattern {
  claim result.gist == wording.gist(text)

  tokens = wording.tokens(text)
  var filler = facts_filler
  var terms = terms_of(words_in(tokens), facts_filler)

  // A comma may only set off a label, as in "Warning, lifted".
  is_linked = tokens.has("and") or text.has('&') or text.has('/')
  sides: List<Text> = if is_linked { beside_links(words_in(tokens)) } else { [] }
  if is_linked { terms = with_listed(terms, sides) }
  if terms.count(term => term.role is :naming | :rival) >= 2 {
    contrasted = contrasts_in(split_list(terms))
    filler = Frozen.of(with_rivals(filler, contrasted))
    terms = with_rivals(terms, contrasted)
  }

  Pattern { gist: wording.joined(tokens), terms, turned_terms: turned(terms), sides, filler }
}

// If a value's only link joins two words of the name, and the rest is said of both, they may change
// places. So "Power and water off" is "Water and power off", but "2 dead, injured 14" stays put.
fn turned(terms: [Term]) -> List<Term>? {
  at = try terms.find_where(term => is_link(term.word))
  (before, after) = (terms[..at], terms[at + 1..])
  if after.any(term => is_link(term.word)) { return none }
  if [try before.last(), try after.first()].any(it => it.role is :telling | :idle) { return none }
  if [before, after].all(half => half.any(term => term.role is :telling)) { return none }

  var swapped: List<Term> = terms
  swapped.swap(at - 1, at + 1)
  swapped
}

// A pattern that isn't a list has a single item.
pub fn Pattern.items(self) -> List<Item> { split_list(@terms).map(orders_of) }

// Whether one of these is a list, and the other is only a part of it. An answer's gist can't tell
// "Advisory issued" from "Advisory, issued", but two bulletins' own words can.
pub fn is_list_and_part(a: Pattern, b: Pattern) -> Bool { a.is_part_of(b) or b.is_part_of(a) }

// It has fewer links than the list, and only some of the words beside them.
pub fn Pattern.is_part_of(self, list: Pattern) -> Bool {
  not list.sides.is_empty() and @link_count() < list.link_count() and list.is_halved_in(@gist)
}

pub fn Pattern.is_halved_in(self, gist: Str) -> Bool {
  are_kept = @terms
    .filter(term => @sides.has(term.word))
    .map(term => term.gists.any(it => gist.contains(it)))
  are_kept.has(true) and are_kept.has(false)
}

// Whether the answer has every word that this needs, and each member of a list as often as this
// does.
pub fn Pattern.is_whole_in(self, answer: Str) -> Bool {
  @terms.all(term => {
    if term.role is :telling { return term.gists.any(gist => answer.contains(gist)) }
    not @is_member(term) or times_in(answer, term) == times_in(@gist, term)
  })
}

// Whether the answer adds just those words of the name that this value lacks to be a longer list.
pub fn Pattern.is_completed_in(self, list: Pattern, answer: Str) -> Bool {
  list.terms.any(term => list.is_member(term) and not @gist.contains(term.gists[0]))
    and @terms.count(term => is_link(term.word)) < list.terms.count(term => is_link(term.word))
    and @terms.all(term => not @is_member(term) or list.gist.contains(term.gists[0]))
    and list.is_whole_in(answer)
}

// Whether it's a word of the name that this value lists, or sets against another.
fn Pattern.is_member(self, term: Term) -> Bool {
  term.role is :rival | :listed or (term.role is :naming and @sides.has(term.word))
}

fn times_in(gist: Str, term: Term) -> Size { gist.split_text(term.gists[0]).list().size - 1 }

// Whether the answer is this value, after the whole of a name or a unit that has several words.
pub fn Pattern.is_labeled_in(self, answer: Str) -> Bool {
  label = answer.strip_suffix(@gist) else return false
  @filler.any(term => term.gists[0] == label and not term.parts.is_empty())
}

// Whether this needs a word that neither `other` nor the fact's name has. Under "Warning in force",
// the letters of "Inactive" fit "Active", but the editor wrote them as a word of their own.
pub fn Pattern.says_more_than(self, other: Pattern) -> Bool {
  @terms.any(term => {
    term.role is :telling and not term.gists.any(gist => {
      other.gist.contains(gist) or @filler.any(it => it.gists[0].contains(gist))
    })
  })
}

fn Pattern.link_count(self) -> Size { @terms.count(term => term.word == "and") }

fn terms_of(words: [Text], filler: Filler) -> List<Term> {
  var terms = List<Term>(), at = 0
  while at < words.size {
    terms.push(Term(words[at], role_of(words[at], filler)))
    if numbers.is_figure(words[at]) and whole_unit(words[at..], filler) is some(unit) {
      at += unit.parts.size
      terms.push(unit)
    }

    at += 1
  }

  terms
}

// The unit after the figure that these words start with, if it has to be one term. Word by word,
// "40 km²" would need its 2, and "40 /s" would be a list.
fn whole_unit(words: [Text], filler: Filler) -> Term? {
  filler.first_where(term => {
    size = term.parts.size
    if not 0 < size < words.size or words[1..size + 1] != term.parts { return false }
    term.parts.any(word => role_of(word, filler) is :telling)
      or beside_links(words[..size + 1]).has(words[0])
  })
}

fn role_of(word: Str, filler: Filler) -> Role {
  if word == "and" { return :idle }
  filler.first_where(term => term.word == word)?.role else :telling
}

// Under "Tsunami warning", one half of "Warning and advisory" has only a word of the name, and
// could be left out. So such a list needs the words beside its links, unless the name has them as
// rivals.
fn with_listed(terms: [Term], sides: [Text]) -> List<Term> {
  if terms.any(term => numbers.is_figure(term.word)) or not has_bare_part(terms) { return terms }
  if terms.all(term => term.role is :rival or not sides.has(term.word)) { return terms }
  terms.map(term => {
    is_listed = term.role is :naming | :rival and sides.has(term.word)
    Term { ..term, role: if is_listed { :listed } else { term.role } }
  })
}

// Whether some stretch between links has no telling word.
fn has_bare_part(terms: [Term]) -> Bool {
  var is_bare = true
  for term in terms {
    if term.role is :telling { is_bare = false }
    if term.word != "and" { continue }
    if is_bare { return true }
    is_bare = true
  }

  is_bare
}

// The name's words are no item by themselves, so "Dead, 2" isn't a list. Its rivals can be where
// there's no number for them to go with, as in "Warning and advisory".
fn split_list(terms: [Term]) -> List<List<Term>> {
  has_number = terms.any(term => numbers.is_figure(term.word))
  is_core =
    terms.map(term => term.role is :telling | :listed or (term.role is :rival and not has_number))
  var items = List<List<Term>>(), start = 0
  for at, term in terms {
    if term.word == "and" and is_core[start..at].has(true) and is_core[at..].has(true) {
      items.push(terms[start..at])
      start = at + 1
    }
  }

  items.push(terms[start..])
  items
}

// The list "2 dead, 14 injured" makes rivals of those two words, however the name puts them.
fn contrasts_in(items: [List<Term>]) -> List<Term> {
  named = items.map(item => item.filter(term => term.role is :naming | :rival))
  own = named.map(terms => terms.filter(term => named.count(other => other.has(term)) == 1))
  if own.count(terms => not terms.is_empty()) < 2 { [] } else { own.flat_map(terms => copy terms) }
}

fn with_rivals(terms: [Term], rivals: [Term]) -> List<Term> {
  terms.map(term => Term { ..term, role: if rivals.has(term) { :rival } else { term.role } })
}

// "2 dead" may be written "Dead: 2". The editor's own order comes first.
fn orders_of(terms: List<Term>) -> Item {
  var orders: Item = [terms]
  rivals = terms.filter(term => term.role is :rival)
  if rivals.is_empty() { return orders }

  others = terms.filter(term => term.role is not :rival)
  for order in [rivals + others, others + rivals] {
    if not orders.has(order) { orders.push(order) }
  }

  orders
}

// What may be added to this value's other wordings. If "Advisory issued" may be called "in force",
// then "Warning in force" still says something else.
pub fn Pattern.filler_for_alternatives(self) -> Filler {
  if not @terms.any(term => term.role is :rival) { return @filler }
  Frozen.of(@filler.filter(term => term.role is not :rival or @terms.has(term)))
}

// Whether a longer text has every word that one of these patterns needs, however it spaces them.
pub fn mentions_any(text: Str, patterns: [Pattern]) -> Bool {
  gists = wording.words(wording.tokens(text)).map(word => wording.joined([word]))
  patterns.any(pattern => {
    has_telling = pattern.terms.any(term => term.role is :telling)
    needed = pattern.terms
      .filter(term => if has_telling { term.role is :telling } else { term.role is not :idle })
      .map(term => wording.joined([term.word]))
    needed.all(gist => has_run(gists, gist)) or has_run(gists, needed.join(""))
  })
}

// Whether some of these parts in a row make up `whole`.
fn has_run(parts: [Gist], whole: Str) -> Bool {
  for start in 0..parts.size {
    var rest = whole
    for part in parts[start..] {
      rest = rest.strip_prefix(part) else break
      if rest.is_empty() { return true }
    }
  }

  false
}
