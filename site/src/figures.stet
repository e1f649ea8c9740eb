// The sums and the small bars of the results screen.
import ../../src/results { CorrectionResult, Oversight }

pub fn times_faced(found: CorrectionResult) -> Int {
  found.caught + found.fumbled + found.oversights.size
}

pub fn average_lingering(oversights: [Oversight]) -> F64? {
  if oversights.is_empty() { return none }
  F64(oversights.sum(oversight => oversight.lingering.bulletins)) / F64(oversights.size)
}

pub fn average_lingering_text(oversights: [Oversight]) -> Text {
  average = average_lingering(oversights) else return "—"
  "{average.to_fixed(1)} bulletins"
}

// Each part is a class, which gives its color, and a count.
pub view Bar(parts: [(Literal, Int)], description: Str) {
  <div class="bar" role="img" aria-label={description} data-tip={description}>
    for at, (tone, count) in parts key at {
      if count > 0 { <i class={tone} style.flex-grow="{count}"></i> }
    }
  </div>
}
