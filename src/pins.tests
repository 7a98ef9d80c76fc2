fn covers(pin: Str, sender: Str) -> Bool {
  (parse(pin) else panic("a bad pin")).covers(addresses.parse(sender) else panic("a bad sender"))
}

test "a pinned domain covers its subdomains, and no look-alikes" {
  pin = each("bank.example", "@Bank.Example.")
  expect covers(pin, each("a@bank.example", "a@Mail.BANK.example", `"a b@c"@bank.example`))
  expect not covers(
    pin,
    each("a@mybank.example", "a@bank.example.net", "bank.example@evil.example"),
  )
}

test "a pinned address covers nobody else at its domain" {
  expect covers("Gran@mail.example", "<GRAN@Mail.example>")
  expect not covers("gran@mail.example", each("eve@mail.example", "gran@sub.mail.example"))
}

test "what could never match can't be pinned" {
  expect parse(each("", "@", "com", "gran@", "Gran <gran@mail.example", " gran@mail.example"))
    is none
  expect parse("{"a".repeat(257)}@mail.example") is none
}
