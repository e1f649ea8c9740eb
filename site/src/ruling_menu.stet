// Shows the ruling on a wording, and lets an editor make, change or remove it.
import calls
import icons { Icon }
import widgets/menus
import widgets/relative_time
import ../../src/questions { Mention }
import ../../src/ruling { Sense }
import ../../src/rulings
import ../../src/script { Label }
import ../../src/wordings { Wording }
import ./values { with_unit }

pub view RulingMenu(drill_id: Str, label: Label, offers: [Mention], wording: Wording) {
  live decision = calls.deciding_on(wording.subject)
  live ruled = wording.subject.ruling?.sense
  live unit = label.unit

  fn rule(sense: Sense) { await Server.rulings.rule(drill_id, @decision.seen, sense) }

  <div class="ruling">
    <div class="decided">
      if wording.subject.ruling is some(ruling) {
        <strong>{name_of(ruling.sense, @unit)}</strong>
        <small class="muted">
          "{ruling.editor}, "<relative_time.RelativeTime at={ruling.made_at} is_past={true}/>
        </small>
      } else if wording.needs_ruling {
        <span class="badge warning">"Needs a ruling"</span>
      } else {
        <span class="muted">"None"</span>
      }
    </div>
    <menus.Menu aria-label="Rule on “{wording.text}” for {label.name}" class="small">
      view label() { "Rule"<Icon name={icons.chevron_down}/> }
      for offer in offers key offer.number {
        sense = Sense.means(offer.value)
        <menus.RadioItem checked={@ruled == sense} on.click={await rule(sense)}>
          "{with_unit(offer.value, @unit)} (bulletin {offer.number})"
        </menus.RadioItem>
      }
      for at, sense in [Sense.blank, Sense.never_reported] key at {
        <menus.RadioItem checked={@ruled == sense} on.click={await rule(sense)}>
          {name_of(sense, @unit)}
        </menus.RadioItem>
      }
      if @ruled is not none {
        <menus.MenuItem on.click={await Server.rulings.remove(drill_id, @decision.seen)}>
          "Remove ruling"
        </menus.MenuItem>
      }
    </menus.Menu>
  </div>
}

// A value is in quotes, since a bulletin could give "Blank".
fn name_of(sense: Sense, unit: Str) -> Text {
  match sense {
    :means(value) => "“{with_unit(value, unit)}”"
    :blank => "Blank"
    :never_reported => "Never reported"
  }
}
