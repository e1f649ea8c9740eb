// How a ruling changes a mark. rulings.tests has the scenes in which editors make them.
import ./ruling { ruled }
import ./script { choosing, magnitudes, one_fact }

test "a ruled wording is marked as the ruling's words would be, or a blank, or never reported" {
  (written, answer) = (magnitudes(["5.8", "6.1", "5.8", "x"]), each("M5.8", "m 5.80"))
  expect aired_throughout(written, [ruled("M5.8", :means("5.8"))], answer)
    == "current* outdated* current* outdated*"
  expect aired_throughout(written, [ruled("M5.8", :blank)], answer)
    == "missing* missing* missing* current*"
  expect aired_throughout(written, [ruled("Magnitude 5.8", :never_reported)], "magnitude 5.8")
    == "never_reported* never_reported* never_reported* never_reported*"
}

test "a ruling is only for its own wording and fact" {
  other = each(ruled("about M5.8", :means("5.8")), ruled("M5.8", :blank, fact_id: "depth"))
  expect aired_throughout(magnitudes(["5.8"]), [other], "M5.8") == "never_reported"
}

test "a ruling waits for a bulletin to give its words, and listing them isn't enough" {
  written = magnitudes(["5.8=6.1", "6.1"])
  expect aired_throughout(written, [ruled("M6.1", :means("6.1"))], "M6.1")
    == "never_reported current*"

  // Until then, an answer keeps the mark that it would have had.
  expect aired_throughout(written, [ruled("Magnitude 5.8", :means("6.1"))], "Magnitude 5.8")
    == "current current*"
}

test "a ruling stops once a bulletin has given or listed the trainee's own words" {
  written = magnitudes(["Weak", each("Strong", "Major=strong"), "x"])
  expect aired_throughout(written, [ruled("strong", :blank)], "STRONG")
    == "missing* current outdated"
}

test "a ruling is only mentioned where it changes the verdict, or which old value was aired" {
  written = choosing(one_fact("Dead / injured", ["2 / 14", "14 / 2", "9"]), 1, 2, :different)
  answer = "2 dead, 14 injured"
  expect aired_throughout(written, [], answer) == "current current outdated"
  expect aired_throughout(written, [ruled(answer, :means("14 / 2"))], answer)
    == "current current outdated"
  expect aired_throughout(written, [ruled(answer, :means("2 / 14"))], answer)
    == "current outdated* outdated*"
}

test "a mark names a ruled value as an opened bulletin spells it" {
  marker = Marker(magnitudes(["6.1", "6.10"]), [ruled("M6.1", :means("6.10"))])
  expect marker.marks(1, ["M6.1"])[0].read_as == :means("6.1")
}
