// What's saved as one trainee works through one drill.

// `opened` is how many bulletins have been released to them, and `opened_at` is when the last was.
pub data Run { opened: Size, opened_at: Moment } where opened >= 1

pub type Answer = Text where it.char_count() <= 120, "Keep this to 120 characters."

// It has an answer for each of the script's facts, in their order.
pub data Summary { answers: List<Answer>, saved_at: Moment }
