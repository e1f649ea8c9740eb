// How a bulletin is drawn. Every screen uses this, so none shows one without its drill label.
import unicode
import ../../src/script { Wire }

pub view DrillTape() { <p class="tape"><span>"Drill · not a real event"</span></p> }

pub view WireCard(number: Int, wire: Wire, children: view()) {
  <article class="wire" aria-label="Wire {number}">
    <DrillTape/>
    <header>
      <h3>"Bulletin {number}"</h3>
      <span class="source">{wire.source}</span>
      if wire.time is some(clock) {
        <span class="clock">"{Int(clock.hour).zero_pad(2)}:{Int(clock.minute).zero_pad(2)}"</span>
      }
    </header>
    <p class="copy">{wire.body}</p>
    children()
  </article>
}

// Only a bare number or range gets its unit. Anything else may have one already, or another.
pub fn with_unit(value: Str, unit: Str) -> Text {
  if is_number_or_range(value) and not unit.is_blank() { "{value} {unit}" } else { value }
}

fn is_number_or_range(value: Str) -> Bool {
  text = value.replace("–", "-").replace("—", "-").replace("−", "-")
  for at, byte in text.bytes {
    if byte == '-' and is_number(text[..at]) and is_number(text[at + 1..]) { return true }
  }

  is_number(text)
}

// Digits in any script, with a sign or without, as in "-3", ".5", "1,200.5" and "04:10".
fn is_number(text: Str) -> Bool {
  signed = unicode.trim(text)
  figure = signed.strip_prefix("-") else signed.strip_prefix("+") else signed
  groups = unicode.split_where(
    figure.strip_prefix(".") else figure,
    char => char is '.' | ',' | ':' | '٫' | '٬',
  )
  groups.all(group => not group.is_empty() and group.chars.all(unicode.is_digit))
}
