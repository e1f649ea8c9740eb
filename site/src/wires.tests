test "a value that isn't a bare number is shown as it was written" {
  expect with_unit("Mw 6.1", "Mw") == "Mw 6.1"
  expect with_unit("€500", "€") == "€500" and with_unit("$500", "€") == "$500"
  expect with_unit("40 km2", "km2") == "40 km2"
}
