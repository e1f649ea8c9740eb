// What an editor has said that a trainee's wording meant.
import ./run { Answer }
import ./script { Value }

pub type Sense = means(Value) | blank | never_reported

// `text` is one way that the wording was written. The ruling holds for every answer to this fact
// that has the same gist.
pub data Ruling { fact_id: Text, text: Answer, sense: Sense, editor_id: Text, made_at: Moment }
