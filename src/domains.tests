test "every spelling of a domain is read as the same one" {
  expect parse(each("shop.example", "SHOP.Example", "shop.example.")) == Domain("shop.example")
  expect parse(each("müller.de", "MÜLLER.de.", "XN--mller-kva.de")) == Domain("xn--mller-kva.de")
}

test "letters that only look the same make another domain, or none" {
  expect parse("b\u{43e}\u{43e}ts.example") == Domain("xn--bts-seda.example")  // Cyrillic
  expect parse("faß.de") == Domain("xn--fa-hia.de")                            // and not fass.de
  expect parse(each("\u{ff42}oots.example", "boo\u{ad}ts.example", "boots\u{3002}example")) is none
}

test "what isn't a domain is refused" {
  text =
    each("", ".", "com", "com.", ".com", "a..com", "a.com..", "a b.com", "a@b.com", "[1.2.3.4]")
  expect parse(text) is none
}

test "a label may have 63 bytes, and a domain 253" {
  label = "a".repeat(63)
  expect parse("{label}.com") is not none and parse("{label}a.com") is none
  longest = "{label}.{label}.{label}.{label[2..]}"
  expect parse(longest) is not none and parse("{longest}a") is none
}

test "a domain is within another just when it ends with all of the other's labels" {
  labels = ["a", "b", "ab", "a-b"]
  var all = List<List<Str>>()
  for first in labels {
    for second in labels {
      all.push([first, second])
      for third in labels { all.push([first, second, third]) }
    }
  }

  for child in all {
    for parent in all {
      is_within = Domain(child.join(".")).is_within(Domain(parent.join(".")))
      expect is_within == (child.last_items(parent.size) == parent)
    }
  }
}

test "a domain's parents stop short of its last label" {
  expect Domain("a.b.example").with_parents() == [Domain("a.b.example"), Domain("b.example")]
}

fn base_of(text: Str) -> Text { Text(Domain(text).base()) }

test "a base is the last two labels, or three if those two are an ending" {
  host = each("", "a.", "mail1.atl.", "co.uk.")
  first = each("ac", "co", "com", "edu", "gov", "ltd", "me", "ne", "net", "or", "org", "plc")
  for ending in ["{first}.uk", "{first}.az"] {
    expect base_of(ending) == ending
    expect base_of("{host}post.{ending}") == "post.{ending}"
    expect base_of("{host}co.{ending}") == "co.{ending}"
  }

  for firm in ["{first}.u", "{first}.com", "{first}.u2", "{first}.-k", "x{first}.uk", "dhl.de"] {
    expect base_of(host + firm) == firm
  }
}

test "no character outside ASCII can be part of spelling an ASCII domain" {
  for code in 0x80..=0x10ffff {
    char = Char.of(u32(code)) else continue
    if parse("a{char}a.example") is some(domain) {
      expect Str(domain).starts_with("xn--") and Str(domain).count(".") == 1
    }
  }
}

table Label  | written: Str                     | ascii: Str {
  plain      | "Shop"                           | "shop"
  underscore | "em_1"                           | "em_1"
  dashes     | "-a-"                            | "-a-"
  digits     | "1"                              | "1"
  umlaut     | "Müller"                         | "xn--mller-kva"
  hebrew     | "ישראל"                          | "xn--4dbrk0ce"
  long       | "üüüüüüüüüüüüüüüüüüüüüüüüüüüüüü" | "xn--tdaaaaaaaaaaaaaaaaaaaaaaaaaaaaaa"
  empty      | ""                               | ""
  space      | "a b"                            | "a b"
}

test "an international name is read just as its ASCII form is" (labels: List<Label>) {
  for size in 0..=labels.size {
    chosen = labels[..size]
    expect parse(chosen.map(label => label.written).join("."))
      == parse(chosen.map(label => label.ascii).join("."))
  }
}

test "an international name's length is that of its ASCII form" {
  count = each(6, 7)
  expect (parse("{Label.long.written}.".repeat(count) + "de") is not none) == (count == 6)
}
