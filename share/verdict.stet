// What a field of a summary is marked as. NOTES.md says when it gets each.
pub type Verdict = current | outdated | missing | never_reported
