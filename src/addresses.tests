test "the domain is what follows the last @" {
  expect parse(each("Ann@Home.example", "<Ann@home.example.>"))?.spelled() == "Ann@home.example"
  expect parse(`"a@shop.example"@evil.example`)?.domain == Domain("evil.example")
  expect parse(each("", "<>", "ann", "ann@", "ann@localhost", "ann@[10.0.0.1]")) is none
}
