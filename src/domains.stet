// Domain names. Each has one spelling here, so that no rule can be dodged by another.
import smtp

pub type Domain = distinct Text where is_domain(it)

const max_size = 253
const label_characters = ascii_set("abcdefghijklmnopqrstuvwxyz0123456789-_")

// A bare ending such as "com" isn't accepted, since trusting it would trust half the world.
fn is_domain(text: Str) -> Bool {
  text.size <= max_size and text.has('.') and text.split('.').all(is_label)
}

fn is_label(text: Str) -> Bool {
  1 <= text.size <= 63 and text.bytes.all(byte => label_characters.has(byte))
}

// Accepts capitals, a final dot and international names, which become their "xn--" form.
pub fn parse(text: Str) -> Domain? {
  var name = ""
  for label in text.trim_suffix(".").split('.') {
    if name.size > max_size { return none }  // The sender chooses how many labels there are.
    name.add("{try ascii_label(label)}.")
  }

  Domain.of(name.trim_suffix("."))
}

// Each label is converted alone, so that the library's rules for a host don't apply to the others.
fn ascii_label(label: Str) -> Text? {
  if label.is_ascii() { return label.lower_ascii() }

  // The library would read a Kelvin sign as "k", though the SPF check may not have.
  if label.contains("\u{212a}") { return none }

  // It converts a label only as part of an address.
  address = (try smtp.Address.parse_international("x@{label}")).with_ascii_domain()
  address.as_str().trim_prefix("x@").lower_ascii()
}

// Returns whether this is `parent` or one of its subdomains. So "mail.shop.com" is within
// "shop.com", and "myshop.com" isn't.
pub fn Domain.is_within(self, parent: Domain) -> Bool {
  claim result == (self == parent or Str(self).bytes.ends_with(['.'] + Str(parent).bytes))

  // A look-alike, whose match would begin in the middle of a label, gains nothing.
  spec extra = Str(self).size - Str(parent).size
  claim if result and extra != 0 { extra > 0 and Str(self)[extra - 1] == '.' }

  rest = Str(self).strip_suffix(Str(parent)) else return false
  rest.is_empty() or rest.ends_with(".")
}

// Returns every domain that this one is within, starting with itself.
pub fn Domain.with_parents(self) -> List<Domain> {
  claim every parent: Domain { result.has(parent) == @is_within(parent) }

  text = Str(self)
  var found: List<Domain> = [self]
  for at in 0..text.size {
    invariant every parent: Domain {
      found.has(parent) == (@is_within(parent) and Str(parent).size >= text.size - at)
    }

    if text[at] == '.' and Domain.of(text[at + 1..]) is some(parent) { found.push(parent) }
  }

  found
}

const ending_starts: List<Text> = [
  "ac", "co", "com", "edu", "gov", "ltd", "me", "ne", "net", "or", "org", "plc",
]

// Returns whether this is an ending such as "co.uk", under which many firms have their names.
pub fn Domain.is_ending(self) -> Bool {
  (first, rest) = Str(self).cut('.')
  ending_starts.has(first)
    and rest is some(country)
    and country.size == 2
    and country.bytes.all(byte => byte.is_letter())
}

// Drops one leading "www.", unless that leaves only an ending or one label.
pub fn Domain.without_www(self) -> Domain {
  rest = Domain.of(Str(self).trim_prefix("www.")) else return self
  if rest.is_ending() { self } else { rest }
}

// Returns the part that's taken to name a firm, as "bulk.example" does in "mail1.bulk.example", and
// "post.co.uk" in "mail.post.co.uk".
pub fn Domain.base(self) -> Domain {
  claim @is_within(result)

  last_two = @last_labels(2)
  if last_two.is_ending() { @last_labels(3) } else { last_two }
}

// Returns the whole domain if it has no more labels than that.
fn Domain.last_labels(self, count: Int) -> Domain {
  claim @is_within(result)

  text = Str(self)
  var dot = text.size
  for _ in 0..count {
    invariant dot == text.size or text[dot] == '.'

    dot = text[..dot].find_last('.') else return self
  }

  Domain(text[dot + 1..])
}
