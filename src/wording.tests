fn are_same(a: Str, b: Str, context: Str = "") -> Bool {
  gist(a, filler_in(context)) == gist(b, filler_in(context))
}

test "case, spacing and punctuation make no difference" {
  expect are_same("St. Brannock's Quay", "  st brannock’s   QUAY!")
  expect are_same("North-East", "north east")
  expect are_same("Évora", "E\u{301}VORA")
  expect are_same("６.１", "6.1")
}

test "a number matches however it's written" {
  expect are_same("6.1", each("6.10", "6,1", "06.1", "6.1."))
  expect are_same("1200", each("1,200", "1,200.0"))
  expect are_same("0.5", each(".5", "0,500"))
  expect are_same("0", each("none", "zero", "0.0"))
  expect are_same("41", each("forty-one", "Forty one"))
  expect are_same("04:10", "4:10")
}

test "the fact's own name and unit may be repeated" {
  expect are_same("Magnitude 6.1", "6.1", context: "Magnitude")
  expect are_same(each("10km", "ten km"), "10", context: "Depth km")
  expect are_same("the Harbour district", "Harbour", context: "Affected district")
  expect not says_nothing(gist("Warning", filler_in("Tsunami warning")))
  expect not are_same("1 hour", "hour", context: "Line 1 delay")
}

test "a fact's name doesn't swallow a sign, a separator or a way to report nothing" {
  expect not are_same("5-", "5", context: "Intensity - city center")
  expect are_same("A1 and B2", "B2, A1", context: "Roads and bridges")
  expect says_nothing(gist("Not confirmed", filler_in("Confirmed dead")))
}

test "a list matches in any order" {
  expect are_same("Old Town, Quayside and Eastmoor", "Eastmoor & Old Town, and Quayside")
  expect not are_same("North Quay and South Hill", "South Quay and North Hill")
  expect not are_same("Old Town and Quayside", "Old Town")
}

test "values that look alike are kept apart" {
  expect not are_same("6.1", each("61", "6.01", "6 1", "-6.1", "6.1 or 6.3", ">6.1"))
  expect not are_same("10", each("1", "100", "1.0", "10 miles"), context: "Depth km")
  expect not are_same("5+", each("5", "5-"))
  expect not are_same("4:10", each("4:1", "10:04"))
  expect not are_same("In effect", "Not in effect")
}

test "two numbers match only if they're equal" (a: u16, b: u16, hundredths: u8) {
  fraction = Int(hundredths % 100).zero_pad(2)
  expect are_same("{a}", Int(b).with_commas()) == (a == b)
  expect are_same("{a}.{fraction}", "{Int(a).with_commas()}.{fraction}0")
  expect are_same("{a}.{fraction}", "{a}") == (fraction == "00")
}

test "there are several ways to report nothing" {
  expect says_nothing(
    gist(each("", " \u{a0}", "?", "—", "N/A", "Unknown", "not confirmed"), filler_in("Depth"))
  )
  expect not says_nothing(gist(each("0", "None"), filler_in("People injured")))
}

test "any text has a gist, which the spaces around it don't change" (text: Text, context: Text) {
  expect are_same(text, " {text} ", context: context)
}
