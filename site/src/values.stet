// How a fact's value is shown: with its unit, and beside the one that it replaced.
import unicode

// The old value is struck out. Either may be missing.
pub view Revision(before: Text?, after: Text?, unit: Str) {
  <span class="revision">
    if before is some(value) { <del>{with_unit(value, unit)}</del> }
    if before is not none and after is not none { " → " }
    if after is some(value) { <strong>{with_unit(value, unit)}</strong> }
  </span>
}

// Only a bare number or range gets its unit. Anything else may have one already, or another.
pub fn with_unit(value: Str, unit: Str) -> Text {
  if is_number_or_range(value) and not unit.is_blank() { "{value} {unit}" } else { value }
}

fn is_number_or_range(value: Str) -> Bool {
  text = value.replace("–", "-").replace("—", "-").replace("−", "-")
  for at, byte in text.bytes {
    if byte == '-' and is_number(text[..at]) and is_number(text[at + 1..]) { return true }
  }

  is_number(text)
}

// Digits in any script, with a sign or without, as in "-3", ".5", "1,200.5" and "04:10".
fn is_number(text: Str) -> Bool {
  signed = unicode.trim(text)
  figure = signed.strip_prefix("-") else signed.strip_prefix("+") else signed
  groups = unicode.split_where(
    figure.strip_prefix(".") else figure,
    char => char is '.' | ',' | ':' | '٫' | '٬',
  )
  groups.all(group => not group.is_empty() and group.chars.all(unicode.is_digit))
}
