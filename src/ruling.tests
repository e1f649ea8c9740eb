// A short way to write a ruling in a test. `one_fact` gives its fact the id "m".
pub fn ruled(text: Answer, sense: Sense, fact_id: Str = "m") -> Ruling {
  Ruling { fact_id, text, sense, editor_id: "eve", made_at: Moment.epoch() }
}

test "of the rulings that version 1 saved on what's now one wording, the last stands" {
  saved: List<Ruling> = [
    ruled("ILICA", :never_reported),
    ruled("M5.8", :means("5.8")),
    ruled("ILICA", :blank, fact_id: "depth"),
    ruled("Ilıca", :blank),
    ruled("Ilıça", :never_reported),
  ]
  expect Rulings.upgrade(saved).all == saved[1..]
}
