// A plain model of marking, written from NOTES.md. It follows each fact on a notepad, and shares
// only types with the real code. Its values are numbers, so matching them is plain equality.
import ./corrections { Correction, Faced, Lingering, Outcome }
import ./marking { Mark, Replacement, Verdict }
import ./run { Answer }
import ./script { Bulletin, Fact, Label, Script, Statement, gives, saying, withdraws }

pub const fact_count = 2
pub const trainee_count = 3

// With so few values, they're often repeated, restored, and shared by both facts.
pub type Figure = Int where 1 <= it <= 3
pub type News = quiet | gives(Figure) | withdraws
pub type Habit = keeps_last | follows | writes(Figure) | respells(Figure) | leaves_blank

// What one bulletin says about one fact, and what each trainee then does with that field.
pub data Turn { news: News, habits: [Habit; trainee_count] }

pub type Turns = List<[Turn; fact_count]> where it.size <= 9
pub type Unfinished = Int where 0 <= it <= 4

// A drill, and how each trainee takes it. `unfinished` is how many summaries each has yet to save.
pub data Class { opening: Figure, later: Turns, unfinished: [Unfinished; trainee_count] }

// The first bulletin sets the first fact, since a drill that sets none can't be published.
fn Class.turns(self, fact: Int) -> List<Turn> {
  news: News = if fact == 0 { :gives(@opening) } else { :quiet }
  [Turn { news, habits: [Habit.follows; trainee_count] }] + @later.map(turns => copy turns[fact])
}

// What's on the pad at the start, and after each bulletin. It's "" while no value stands.
fn Class.pad(self, fact: Int) -> List<Text> {
  var pad: List<Text> = [""]
  for at, turn in @turns(fact) {
    pad.push(match turn.news {
      :quiet => copy pad[at]
      :gives(figure) => "{figure}"
      :withdraws => ""
    })
  }

  pad
}

fn label_of(fact: Int) -> Label { Label { name: ["Magnitude", "Depth"][fact] } }

fn unless_blank(value: Str) -> Text? {
  if value == "" { none } else { value }
}

pub fn Class.script(self) -> Script {
  bulletins = List.filled_by(@later.size + 1, at => {
    var statements = List<Statement>()
    for fact in reverse 0..fact_count {
      match @turns(fact)[at].news {
        :gives(figure) => statements.push(gives("{fact}", "{figure}"))
        :withdraws if @pad(fact)[at] != "" => statements.push(withdraws("{fact}"))
        else => {}
      }
    }

    Bulletin { id: "{at}", content: saying("News.", statements) }
  })

  Script {
    facts: List.filled_by(fact_count, at => Fact { id: "{at}", label: label_of(at) }),
    bulletins,
  }
}

// What a trainee means by one field of each summary that they've saved.
fn Class.meant(self, who: Int, fact: Int) -> List<Text> {
  (turns, pad) = (@turns(fact), @pad(fact))
  var meant = List<Text>()
  for at in 0..turns.size - @unfinished[who] {
    meant.push(match turns[at].habits[who] {
      :keeps_last => copy meant[at - 1]
      :follows => copy pad[at + 1]
      :writes(figure) | :respells(figure) => "{figure}"
      :leaves_blank => ""
    })
  }

  meant
}

fn Class.answer(self, who: Int, fact: Int, number: Int) -> Answer {
  meant = copy @meant(who, fact)[number - 1]
  if @turns(fact)[number - 1].habits[who] is :respells(_) { "{meant}.0" } else { meant }
}

pub fn Class.summaries(self, who: Int) -> List<List<Answer>> {
  List.filled_by(
    @meant(who, 0).size,
    at => List.filled_by(fact_count, fact => @answer(who, fact, at + 1)),
  )
}

pub fn Class.marks(self, who: Int) -> List<List<Mark>> {
  List.filled_by(
    @meant(who, 0).size,
    at => List.filled_by(fact_count, fact => @mark(who, fact, at + 1)),
  )
}

fn Class.mark(self, who: Int, fact: Int, number: Int) -> Mark {
  (turns, pad, meant) = (@turns(fact), @pad(fact), copy @meant(who, fact)[number - 1])
  var crossed_off: Replacement? = none, latest_word_in: Int? = none
  for read in 1..=number {
    if turns[read - 1].news is :gives(_) or pad[read] != pad[read - 1] { latest_word_in = read }
    if meant == "" or pad[read] == meant {
      crossed_off = none
    } else if pad[read - 1] == meant {
      crossed_off = Replacement { number: read, is_withdrawal: pad[read] == "" }
    }
  }

  verdict: Verdict = match meant {
    _ if meant == pad[number] => :current
    "" => :missing
    _ if pad[..number].has(meant) => :outdated
    else => :never_reported
  }

  Mark {
    answer: @answer(who, fact, number),
    verdict,
    standing: unless_blank(pad[number]),
    latest_word_in,
    replaced_by: crossed_off,
  }
}

pub fn Class.corrections(self) -> List<Correction> {
  var found = List<Correction>()
  for number in 1..=@later.size + 1 {
    for fact in 0..fact_count {
      pad = @pad(fact)
      if pad[number - 1] == "" or pad[number - 1] == pad[number] { continue }
      found.push(Correction {
        number,
        fact_position: fact,
        label: label_of(fact),
        before: pad[number - 1],
        after: unless_blank(pad[number]),
      })
    }
  }

  found
}

pub fn Class.outcome(self, who: Int, correction: Correction) -> Outcome? {
  (fact, number) = (correction.fact_position, correction.number)
  (pad, meant) = (@pad(fact), @meant(who, fact))
  if meant.size < number { return none }

  verdict = @mark(who, fact, number).verdict
  if verdict is :current { return :caught }
  if verdict is not :outdated { return :fumbled }

  // An old value lingers until the trainee drops it, or a bulletin restores it.
  aired = meant[number - 1]
  var last = number
  while last < meant.size and meant[last] == aired and pad[last + 1] != aired { last += 1 }

  :overlooked(Lingering { bulletins: last - number + 1, is_still_on_air: last == meant.size })
}

pub fn Class.faced(self, who: Int) -> List<Faced> {
  var faced = List<Faced>()
  for correction in @corrections() {
    if @outcome(who, correction) is some(outcome) { faced.push(Faced { correction, outcome }) }
  }

  faced
}
