test "a name is quoted if it has a dot or either bracket" {
  name = each("a.", "a[", "a]")
  expect field_place("b", name) == "b[\"{name}\"]"
}
