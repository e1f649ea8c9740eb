// How marks and outcomes are put into words.
import icons { Icon }
import ../../share/verdict { Verdict }
import ../../src/corrections { Outcome }
import ../../src/marking { Mark }
import ../../src/ruling { Sense }
import ./values { with_unit }

pub table label_of(verdict: Verdict) -> Str {
  :current        => "Current"
  :outdated       => "Outdated"
  :missing        => "Missing"
  :never_reported => "Never reported"
}

pub view VerdictLabel(verdict: Verdict) {
  <small class="verdict {verdict.name}">
    match verdict {
      :current => <Icon name={icons.check}/>
      :outdated => <Icon name={icons.clock_alert}/>
      :missing => <Icon name={icons.circle_dashed}/>
      :never_reported => <Icon name={icons.ban}/>
    }
    {label_of(verdict)}
  </small>
}

// Says why a field isn't current.
pub fn explanation(mark: Mark, early_until: Int?, unit: Str) -> Text? {
  match (mark.verdict, mark.replaced_by) {
    (:current, _) => none
    (:never_reported, _) if early_until is some(number) =>
      "Aired early. No bulletin said this until bulletin {number}. {latest_word(mark, unit)}"
    (:never_reported, _) => "No bulletin had said this. {latest_word(mark, unit)}"
    (:outdated, some(by)) if mark.latest_word_in != by.number => {
      verb = if by.is_withdrawal { "withdrew" } else { "corrected" }
      "Bulletin {by.number} {verb} this. {latest_word(mark, unit)}"
    }
    (:outdated | :missing, _) => latest_word(mark, unit)
  }
}

pub fn ruling_note(sense: Sense, unit: Str) -> Text {
  match sense {
    :means(value) => "An editor read this as {with_unit(value, unit)}"
    :blank => "An editor read this as a blank"
    :never_reported => "An editor read this as never reported"
  }
}

fn latest_word(mark: Mark, unit: Str) -> Text {
  match (mark.latest_word_in, mark.standing) {
    (none, _) => "There was nothing to report yet."
    (some(number), none) => "Bulletin {number} had withdrawn this fact."
    (some(number), some(value)) =>
      "The latest word was “{with_unit(value, unit)}”, in bulletin {number}."
  }
}

pub view OutcomeLabel(outcome: Outcome) {
  <span class="outcome">
    match outcome {
      :caught => <span class="badge success">"Caught"</span>
      :fumbled => {
        <span class="badge warning">"Fumbled"</span>
        " Missing or never reported"
      }
      :overlooked(lingering) => {
        <span class="badge danger">"Overlooked"</span>
        if lingering.is_still_on_air { " Still on air after " } else { " Lingered for " }
        "{lingering.bulletins.with_noun("bulletin", "bulletins")}"
      }
    }
  </span>
}
