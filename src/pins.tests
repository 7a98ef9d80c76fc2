fn covers(pin: Str, sender: Str) -> Bool {
  (parse_stored(pin) else panic("a bad pin")).covers(
    addresses.parse(sender) else panic("a bad sender")
  )
}

test "a pinned domain covers its subdomains, and no look-alikes" {
  pin = each("bank.example", "@Bank.Example.")
  expect covers(pin, each("a@bank.example", "a@Mail.BANK.example", `"a b@c"@bank.example`))
  expect not covers(
    pin,
    each("a@mybank.example", "a@bank.example.net", "bank.example@evil.example"),
  )
}

test "a pinned address covers nobody else at its domain" {
  expect covers("Gran@mail.example", "<GRAN@Mail.example>")
  expect not covers("gran@mail.example", each("eve@mail.example", "gran@sub.mail.example"))
}

test "what could never match can't be pinned" {
  expect parse_stored(
    each("", "@", "com", "gran@", "Gran <gran@mail.example", " gran@mail.example")
  ) is none
  expect parse_stored("{"a".repeat(257)}@mail.example") is none
}

table Letter | text: Str {
  a          | "a"
  capital_a  | "A"
  b          | "b"
  dot        | "."
  quote      | "\""
  backslash  | "\\"
  at         | "@"
  colon      | ":"
}

// The ways that RFC 5321 has of writing one mailbox.
data Spelling { is_quoted: Bool, escapes_all: Bool, has_route: Bool, has_brackets: Bool }

fn Spelling.write(self, local: [Letter]) -> Text {
  escaped = local.map(letter => {
    if @escapes_all or letter is :quote | :backslash {
      "\\{letter.text}"
    } else {
      Text(letter.text)
    }
  })

  needs_quotes = local.any(letter => letter is :quote | :backslash | :at | :colon)
  written = if @is_quoted or needs_quotes { "\"{escaped.join("")}\"" } else { plain(local) }
  path = "{if @has_route { "@one.example,@two.example:" } else { "" }}{written}@mail.example"
  if @has_brackets { "<{path}>" } else { path }
}

fn plain(local: [Letter]) -> Text { local.map(letter => letter.text).join("") }

test "a pinned address covers just that mailbox, however either is written" (
  first: Letter,
  rest: List<Letter>,
  other: List<Letter>,
  as_pinned: Spelling,
  as_sent: Spelling,
) {
  local = [first] + rest.first_items(100)  // A pin is refused past 256 bytes.
  pin = as_pinned.write(local)
  for sender in [local, other, [first] + other, local + other] {
    is_same = plain(sender).lower_ascii() == plain(local).lower_ascii()
    expect covers(pin, as_sent.write(sender)) == is_same
  }
}

test "a Kelvin sign doesn't pass for the K of a pinned domain" {
  expect addresses.parse("a@BAN\u{212a}.example") is none
}

test "a pinned international domain covers the same subdomains in either spelling" {
  expect covers("müller.de", each("a@em_1.xn--mller-kva.de", "a@em_1.müller.de"))
}
