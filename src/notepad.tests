// A plain model of marking, written from NOTES.md. It follows each fact on a notepad, and shares
// only types with the real code. Its values are numbers or "Unknown", so matching them is plain
// equality.
import ../share/verdict { Verdict }
import ./corrections { Correction, Faced, Lingering, Outcome }
import ./marking { Mark, Replacement }
import ./ruling { Ruling, Sense, ruled }
import ./run { Answer }
import ./script { Bulletin, Fact, Label, Script, Statement, gives, saying, withdraws }

pub const fact_count = 2
pub const trainee_count = 3

// With so few values, they're often repeated, restored, and shared by both facts.
pub type Figure = Int where 1 <= it <= 3
pub type News = quiet | gives(Figure) | gives_unknown | withdraws

// Someone who labels a figure writes "Depth 2", which fits it. One who slurs it writes "M2".
pub type Habit =
  | keeps_last
  | follows
  | writes(Figure)
  | respells(Figure)
  | labels(Figure)
  | slurs(Figure)
  | leaves_blank
  | writes_unknown
  | writes_tbc

// What one bulletin says about one fact, and what each trainee then does with that field.
pub data Turn { news: News, habits: [Habit; trainee_count] }

pub type Turns = List<[Turn; fact_count]> where it.size <= 9
pub type Unfinished = Int where 0 <= it <= 4

// An editor tries to rule on one of a trainee's answers, or to remove its ruling.
pub type Who = Int where 0 <= it < trainee_count
pub type Field = Int where 0 <= it < fact_count
pub type Decision = means(Figure) | blank | never_reported | removes
pub data Attempt { who: Who, fact: Field, summary: u8, decision: Decision }
pub type Attempts = List<Attempt> where it.size <= 8

// A drill, and how each trainee takes it. `unfinished` is how many summaries each has yet to save.
pub data Class {
  opening: Figure,
  later: Turns,
  unfinished: [Unfinished; trainee_count],
  attempts: Attempts,
}

// The first bulletin sets the first fact, since a drill that sets none can't be published.
fn Class.turns(self, fact: Int) -> List<Turn> {
  news: News = if fact == 0 { :gives(@opening) } else { :quiet }
  [Turn { news, habits: [Habit.follows; trainee_count] }] + @later.map(turns => copy turns[fact])
}

// What's on the pad at the start, and after each bulletin. It's "" while no value stands.
fn Class.pad(self, fact: Int) -> List<Text> {
  var pad: List<Text> = [""]
  for at, turn in @turns(fact) {
    pad.push(match turn.news {
      :quiet => copy pad[at]
      :gives(figure) => "{figure}"
      :gives_unknown => "Unknown"
      :withdraws => ""
    })
  }

  pad
}

fn label_of(fact: Int) -> Label { Label { name: ["Magnitude", "Depth"][fact] } }

fn unless_blank(value: Str) -> Text? {
  if value == "" { none } else { value }
}

pub fn Class.script(self) -> Script {
  bulletins = List.filled_by(@later.size + 1, at => {
    var statements = List<Statement>()
    for fact in reverse 0..fact_count {
      match @turns(fact)[at].news {
        :gives(figure) => statements.push(gives("{fact}", "{figure}"))
        :gives_unknown => statements.push(gives("{fact}", "Unknown"))
        :withdraws if @pad(fact)[at] != "" => statements.push(withdraws("{fact}"))
        else => {}
      }
    }

    Bulletin { id: "{at}", content: saying("News.", statements) }
  })

  Script {
    facts: List.filled_by(fact_count, at => Fact { id: "{at}", label: label_of(at) }),
    bulletins,
  }
}

// A trainee's wording for one field of each summary that they've saved.
fn Class.said(self, who: Int, fact: Int) -> List<Text> {
  (turns, pad) = (@turns(fact), @pad(fact))
  var said = List<Text>()
  for at in 0..turns.size - @unfinished[who] {
    said.push(match turns[at].habits[who] {
      :keeps_last => copy said[at - 1]
      :follows => copy pad[at + 1]
      :writes(figure) | :respells(figure) => "{figure}"
      :labels(figure) => "{label_of(fact).name} {figure}"
      :slurs(figure) => "M{figure}"
      :leaves_blank => ""
      :writes_unknown => "Unknown"
      :writes_tbc => "TBC"
    })
  }

  said
}

fn Class.answer(self, who: Int, fact: Int, number: Int) -> Answer {
  said = copy @said(who, fact)[number - 1]
  if @turns(fact)[number - 1].habits[who] is :respells(_) { "{said}.0" } else { said }
}

// The trainee and the number of each summary that puts this wording on the editor's list.
pub fn Class.uses(self, fact: Int, wording: Str) -> List<(Int, Int)> {
  var uses = List<(Int, Int)>()
  for who in 0..trainee_count {
    for at, said in @said(who, fact) {
      if said == wording and not @pad(fact)[..at + 2].has(said) { uses.push((who, at + 1)) }
    }
  }

  uses
}

pub fn Class.wordings(self, fact: Int) -> List<Text> {
  var listed = List<Text>()
  for who in 0..trainee_count {
    for said in @said(who, fact) {
      if not listed.has(said) and not @uses(fact, said).is_empty() { listed.push(said) }
    }
  }

  listed
}

// An attempt's wording, and what it's to mean.
pub fn Class.terms(self, attempt: Attempt) -> (Text, Sense?) {
  said = @said(attempt.who, attempt.fact)
  wording: Text = if said.is_empty() { "" } else { said[Int(attempt.summary) % said.size] }
  match attempt.decision {
    :means(figure) => (wording, :means("{figure}"))
    :blank => (wording, :blank)
    :never_reported => (wording, :never_reported)
    :removes => (wording, none)
  }
}

pub fn Class.is_refused(self, attempt: Attempt) -> Bool {
  (wording, some(sense)) = @terms(attempt) else return false
  @uses(attempt.fact, wording).is_empty()
    or (sense is :means(value) and not @pad(attempt.fact).has(value))
}

// The last attempt that isn't refused prevails.
pub fn Class.ruling(self, fact: Int, wording: Str) -> Sense? {
  last = try @attempts.last_where(
    it => it.fact == fact and @terms(it).0 == wording and not @is_refused(it)
  )
  @terms(last).1
}

pub fn Class.rulings(self) -> List<Ruling> {
  var rulings = List<Ruling>()
  for fact in 0..fact_count {
    for wording in @wordings(fact) {
      if @ruling(fact, wording) is some(sense) {
        rulings.push(ruled(wording, sense, fact_id: "{fact}"))
      }
    }
  }

  rulings
}

// What a wording says if nobody has ruled on it.
fn Class.unruled(self, fact: Int, wording: Str, number: Int) -> Text {
  if wording is "Unknown" | "TBC" and not @pad(fact)[..number + 1].has(wording) { return "" }
  wording.cut(' ').1 else wording
}

// What a wording is taken to mean in the summary of this bulletin.
fn Class.meaning(self, fact: Int, wording: Str, number: Int) -> Text {
  given = @pad(fact)[..number + 1]
  match @ruling(fact, wording) {
    _ if given.has(wording) => Text(wording)
    some(:means(value)) if given.has(value) => Text(value)
    some(:blank) => ""
    some(:never_reported) => "something else"
    else => @unruled(fact, wording, number)
  }
}

// What a trainee is taken to mean by one field of each summary that they've saved.
fn Class.meant(self, who: Int, fact: Int) -> List<Text> {
  said = @said(who, fact)
  List.filled_by(said.size, at => @meaning(fact, said[at], at + 1))
}

pub fn Class.summaries(self, who: Int) -> List<List<Answer>> {
  List.filled_by(
    @said(who, 0).size,
    at => List.filled_by(fact_count, fact => @answer(who, fact, at + 1)),
  )
}

pub fn Class.marks(self, who: Int) -> List<List<Mark>> {
  List.filled_by(
    @said(who, 0).size,
    at => List.filled_by(fact_count, fact => @mark(who, fact, at + 1)),
  )
}

fn Class.mark(self, who: Int, fact: Int, number: Int) -> Mark {
  said = copy @said(who, fact)[number - 1]
  found = @mark_if(who, fact, number, @meant(who, fact)[number - 1])
  if found == @mark_if(who, fact, number, @unruled(fact, said, number)) { return found }
  Mark { ..found, read_as: @ruling(fact, said) }
}

fn Class.mark_if(self, who: Int, fact: Int, number: Int, meant: Str) -> Mark {
  (turns, pad) = (@turns(fact), @pad(fact))
  var crossed_off: Replacement? = none, latest_word_in: Int? = none
  for read in 1..=number {
    if turns[read - 1].news is :gives(_) | :gives_unknown or pad[read] != pad[read - 1] {
      latest_word_in = read
    }

    if meant == "" or pad[read] == meant {
      crossed_off = none
    } else if pad[read - 1] == meant {
      crossed_off = Replacement { number: read, is_withdrawal: pad[read] == "" }
    }
  }

  verdict: Verdict = match meant {
    _ if meant == pad[number] => :current
    "" => if pad[number] == "Unknown" { :current } else { :missing }
    _ if pad[..number].has(meant) => :outdated
    else => :never_reported
  }

  Mark {
    answer: @answer(who, fact, number),
    verdict,
    standing: unless_blank(pad[number]),
    latest_word_in,
    replaced_by: crossed_off,
  }
}

// The bulletin that each early answer is ahead of, for someone who may read this many.
pub fn Class.early(self, who: Int, readable: Int) -> List<List<Int?>> {
  List.filled_by(@said(who, 0).size, at => List.filled_by(fact_count, fact => {
    if @mark(who, fact, at + 1).verdict is not :never_reported { return none }
    (pad, said) = (@pad(fact), copy @said(who, fact)[at])
    for later in at + 2..=readable {
      if @meaning(fact, said, later) == pad[later] { return later }
    }

    none
  }))
}

pub fn Class.corrections(self) -> List<Correction> {
  var found = List<Correction>()
  for number in 1..=@later.size + 1 {
    for fact in 0..fact_count {
      pad = @pad(fact)
      if pad[number - 1] == "" or pad[number - 1] == pad[number] { continue }
      found.push(Correction {
        number,
        fact_position: fact,
        label: label_of(fact),
        before: pad[number - 1],
        after: unless_blank(pad[number]),
      })
    }
  }

  found
}

pub fn Class.outcome(self, who: Int, correction: Correction) -> Outcome? {
  (fact, number) = (correction.fact_position, correction.number)
  (pad, meant) = (@pad(fact), @meant(who, fact))
  if meant.size < number { return none }

  verdict = @mark(who, fact, number).verdict
  if verdict is :current { return :caught }
  if verdict is not :outdated { return :fumbled }

  // An old value lingers until the trainee drops it, or a bulletin restores it.
  aired = meant[number - 1]
  var last = number
  while last < meant.size and meant[last] == aired and pad[last + 1] != aired { last += 1 }

  :overlooked(Lingering { bulletins: last - number + 1, is_still_on_air: last == meant.size })
}

pub fn Class.faced(self, who: Int) -> List<Faced> {
  var faced = List<Faced>()
  for correction in @corrections() {
    if @outcome(who, correction) is some(outcome) { faced.push(Faced { correction, outcome }) }
  }

  faced
}
