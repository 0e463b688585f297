test "areas match whatever their case or surrounding spaces" {
  expect key(each("stellenbosch ", "\tSTELLENBOSCH", "\u{a0}Stellenbosch")) == key("Stellenbosch")
  expect key("RIVIÈRE") == key("rivière")
  expect key("Somerset West") != key("SomersetWest")
  expect key(each("", " ", "\u{a0}\n")) is none
}
