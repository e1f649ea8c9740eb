// Decides whether an answer says the same as a value. A drill tests whether a fact is current, so a
// trainee shouldn't lose a mark for writing "12 km" where the editor wrote "Twelve".
import ./patterns { Filler, Item, Pattern, Role, Term }
import ./wording

// An answer clashes if it would fit, but has one word of the fact's name in place of another.
pub type Fit = fits | clashes | unrelated

// Whether a list whose two items share the rest may be turned round, as "Power and water off" is in
// "Water and power off". One such as "Old Town and Quay" fits in any order under both of these.
pub type Order =
  // For asking whether a trainee's answer says a value.
  | either_way
  // For all else. Between two bulletins, turning would make a published correction into a repeat
  // that its editor never agreed to. meanings.stet needs to know whether an answer has a
  // list's own order, to tell the list from a part of it. And a blank has no list to turn.
  | as_written

pub fn compare(pattern: Pattern, answer: Str, order: Order) -> Fit {
  claim (result is :fits) == fits(pattern, answer, order)

  if fits(pattern, answer, order) { return :fits }
  if can_read(pattern, answer, may_clash: true) { :clashes } else { :unrelated }
}

pub fn fits(pattern: Pattern, answer: Str, order: Order) -> Bool {
  claim if answer == pattern.gist { result }

  answer == pattern.gist
    or can_read(pattern, answer)
    or (order is :either_way and can_read_turned(pattern, answer))
}

fn can_read_turned(pattern: Pattern, answer: Str) -> Bool {
  terms = pattern.turned_terms else return false
  pattern.is_whole_in(answer) and can_read(Pattern { ..pattern, terms }, answer)
}

const ways_to_say_unknown: List<Text> = [
  "na", "not confirmed", "not known", "tbc", "unconfirmed", "unknown",
]

const ways_to_say_nothing: List<Text> = ["", "-", "withdrawn"] + ways_to_say_unknown

pub fn blanks(filler: Filler) -> List<Pattern> {
  claim result.size > 0 and result[0].gist == wording.gist("")

  ways_to_say_nothing.map(way => Pattern(way, filler))
}

// `ways` are the fact's `blanks`.
pub fn says_nothing(ways: [Pattern], answer: Str) -> Bool {
  ways.any(way => fits(way, answer, :as_written))
}

// Whether a bulletin's value says that nothing is known. Under "Town in danger", the letters of
// "Nain" fit "N/A", but the editor wrote them as a word of their own.
pub fn is_unknown(value: Str, filler: Filler) -> Bool {
  given = Pattern(value, filler)
  ways_to_say_unknown.any(way => {
    blank = Pattern(way, filler)
    fits(blank, given.gist, :as_written) and not given.says_more_than(blank)
  })
}

// A list of 40 items, backwards, takes under 1,000 steps. Without a limit, a list of many items
// that are nearly alike could be tried in every order.
const max_steps = 2_000

fn can_read(pattern: Pattern, answer: Str, may_clash: Bool = false) -> Bool {
  // This spares most answers the search.
  if pattern.terms.any(
    term => term.role is :telling and not term.gists.any(gist => answer.contains(gist))
  ) {
    return false
  }

  items = pattern.items()
  var search = Search { filler: pattern.filler, may_clash, is_used: List.filled(items.size, false) }
  search.next_item(items, answer, Reading {})
}

// Reads an answer from left to right as a pattern's items, and goes back to try another way when
// it's stuck.
type Search {
  filler: Filler,
  may_clash: Bool,
  is_used: List<Bool>,
  steps: Int = 0,
  tried: Set<Place> = Set(),
}

// All that the rest of a search depends on.
type Place { is_used: List<Bool>, terms_left: Size, rest_size: Size, reading: Reading }

// Whether `rest` can be read as the items that aren't used yet.
// allow(may-not-terminate): each round takes one of the `max_steps`, or shortens `rest`.
fn Search.next_item(edit self, items: [Item], rest: Str, reading: Reading) -> Bool {
  for at, item in items {
    if @is_used[at] { continue }
    @is_used[at] = true
    for order, terms in item {
      if @read(items, rest, terms, reading.starting_item(at, order)) { return true }
    }

    @is_used[at] = false
  }

  false
}

// Whether `rest` can be read as these last terms of one item, and then the other items.
fn Search.read(edit self, items: [Item], rest: Str, terms: [Term], reading: Reading) -> Bool {
  if @steps >= max_steps or (reading.has_clash and not @may_clash) { return false }
  @steps += 1

  if terms.first() is some(term) {
    for gist in term.gists {
      after = after_word(rest, gist, term.role) else continue
      if @read(items, after, terms[1..], reading.keeping(term.role)) { return true }
    }

    if term.role is not :telling {
      if @read(items, rest, terms[1..], reading.editing(term.role, :left_out)) { return true }
    }
  } else if (reading.item_has_word or reading.has_clash) and @end_item(items, rest, reading) {
    return true
  }

  for extra in copy @filler {
    after = after_word(rest, extra.gists[0], extra.role) else continue
    added = reading.editing(extra.role, :added)

    // A name can be read whole or word by word, so each repeat of it would double the work.
    // allow(repeated-copy): it's only copied where a word is added, and each place needs its own.
    place = Place {
      is_used: @is_used,
      terms_left: terms.size,
      rest_size: after.size,
      reading: added,
    }

    if @tried.add(place) and @read(items, after, terms, added) { return true }
  }

  false
}

fn Search.end_item(edit self, items: [Item], rest: Str, reading: Reading) -> Bool {
  if rest.strip_prefix("and") is some(after) and @end_item(items, after, reading) { return true }

  if not rest.is_empty() { return @next_item(items, rest, reading) }

  var ending = reading
  for at, item in items {
    if @is_used[at] { continue }

    // "Advisory" is only half of the list "Warning and advisory".
    if ending.has_kept_rival { ending.has_clash = true }
    for term in item[0] {
      if term.role is :telling { return false }
      ending = ending.editing(term.role, :left_out)
    }
  }

  @may_clash or not ending.has_clash
}

fn after_word(rest: Str, gist: Str, role: Role) -> Str? {
  from rest

  after = try rest.strip_prefix(gist)

  // "10 mm" isn't the unit "m" twice.
  if role is :naming and gist.size == 1 and after == gist { none } else { after }
}

type Edit = added | left_out | moved

// What an answer has done with the name's words so far. Two kinds of edit clash if no word is kept
// in place between them, or if both are to rivals.
type Reading {
  edit_here: Edit? = none,
  edit_of_rivals: Edit? = none,
  has_clash: Bool = false,
  has_kept_rival: Bool = false,
  item: Size = 0,
  item_order: Size = 0,  // Any but the first moves the item's rivals.
  item_has_word: Bool = false,
}

fn Reading.starting_item(self, item: Size, item_order: Size) -> Reading {
  start = Reading { ..self, item, item_order, item_has_word: false }
  if item_order > 0 { start.editing_rival(:moved) } else { start }
}

fn Reading.keeping(self, role: Role) -> Reading {
  if role is :idle { return self }
  is_moved = role is :rival and @item_order > 0
  Reading {
    ..self,
    item_has_word: true,
    has_kept_rival: @has_kept_rival or role is :rival,
    edit_here: if is_moved { @edit_here } else { none },
  }
}

fn Reading.editing(self, role: Role, kind: Edit) -> Reading {
  if role is :idle { return self }
  if role is :listed { return Reading { ..self, has_clash: true } }
  edited = Reading { ..self, edit_here: kind, has_clash: @has_clash or differs(@edit_here, kind) }
  if role is :rival { edited.editing_rival(kind) } else { edited }
}

fn Reading.editing_rival(self, kind: Edit) -> Reading {
  Reading { ..self, edit_of_rivals: kind, has_clash: @has_clash or differs(@edit_of_rivals, kind) }
}

fn differs(earlier: Edit?, kind: Edit) -> Bool { earlier is some(other) and other != kind }
