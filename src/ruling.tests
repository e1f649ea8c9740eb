// A short way to write a ruling in a test. `one_fact` gives its fact the id "m".
pub fn ruled(text: Answer, sense: Sense, fact_id: Str = "m") -> Ruling {
  Ruling { fact_id, text, sense, editor_id: "eve", made_at: Moment.epoch() }
}
