test "a name has one spelling" {
  expect parse("Ann.Boots-2") == Name("ann.boots-2")
  expect parse(each("", ".a", "a.", "a..b", "a+b", "a@b", "a b", "é")) is none
  expect parse("a".repeat(64)) is not none and parse("a".repeat(65)) is none
}

test "a random name hints at its shop" {
  expect Str(random_for(Domain("www.boots.example"))).starts_with("boots.")
  expect Str(random_for(Domain("www.example"))).starts_with("example.")
  expect Str(random_for(Domain("{"a".repeat(63)}.example"))).size == 37
}
