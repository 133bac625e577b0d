test "a zone reads back from its name" {
  name = each("building", "building/east", "building/building", "building/east/3")
  expect Zone.read(name) is some(zone) and "{zone}" == name
}

test "other text isn't a zone" {
  expect Zone.read(each("", "east", "building/", "building/East", "building/a/b/c")) is none
}
