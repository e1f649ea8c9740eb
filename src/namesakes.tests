test "a name is the same whatever its case and spacing, and only then" {
  expect bare_name(each(" sam\tLEE ", "SamLee", "Sam\u{a0}Lee\u{200b}")) == bare_name("Sam Lee")
  expect bare_name("Işıl İnce") == bare_name(each("IŞIL İNCE", "ışıl ince"))
  expect bare_name("Zoë") == bare_name("ZOE\u{308}")
  expect bare_name(each("Sam Leigh", "Sam Lée", "Sam-Lee")) != bare_name("Sam Lee")
}
