// What a trainee may know about a drill before they start it.

pub type Title = Text
  where not it.is_blank() and it.char_count() <= 80, "Enter a title of up to 80 characters."

pub type Briefing = Text where it.char_count() <= 600, "Keep the briefing to 600 characters."

// When a trainee is shown their marks.
pub type Feedback = at_the_end | after_each_summary

pub data Details { title: Title, briefing: Briefing, feedback: Feedback }

pub type Status = draft | open | closed

// `revision` goes up with every change but a ruling, so that nobody publishes or deletes what they
// haven't seen.
pub data Drill { details: Details, author_id: Text, status: Status = :draft, revision: Int = 1 }

pub data Version { key id: Text, revision: Int }
