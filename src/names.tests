test "a name keeps its first spelling" {
  var names = Names.new()
  expect names.person("Zoë  Lee") == "Zoë Lee"
  expect names.person(each("ZOË LEE", "zoe\u{308}\u{a0}lee")) == "Zoë Lee"
  expect names.person("Zoe Lee") == "Zoe Lee"
}
