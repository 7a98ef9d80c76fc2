// Email addresses, as they appear in an SMTP envelope.
import ./domains { Domain }

// `local` is as it was written. Compare it through `is_same_mailbox`.
pub data Address { local: Text, domain: Domain }

// Accepts any local part, so that an odd one can't hide which domain it's at. Angle brackets around
// the address are dropped.
pub fn parse(text: Str) -> Address? {
  (local, domain) = (text.strip_prefix("<")?.strip_suffix(">") else text).cut_last('@')
  Address { local, domain: try domains.parse(try domain) }
}

pub fn Address.spelled(self) -> Text { "{@local}@{@domain}" }

// Capitals, quotes and source routes make no difference.
pub fn Address.is_same_mailbox(self, other: Address) -> Bool {
  claim result
    == (@domain == other.domain
      and unquoted(@local.lower_ascii()) == unquoted(other.local.lower_ascii()))

  @domain == other.domain and @mailbox_name() == other.mailbox_name()
}

// The local part, in the one spelling by which it's compared.
pub fn Address.mailbox_name(self) -> Text { unquoted(@local.lower_ascii()) }

// Returns the mailbox that a local part names.
pub fn unquoted(local: Str) -> Text {
  written = without_route(local)
  inside = inside_quotes(written) else return written
  var mailbox = ""
  _ = walk_quoted(inside, char => mailbox.push_char(char))
  mailbox
}

// SMTP may put a source route, such as "@relay.example:", before a mailbox (RFC 5321, 4.1.2).
pub fn without_route(local: Str) -> Str { local.strip_prefix("@")?.cut(':').1 else local }

pub fn is_one_quoted_string(written: Str) -> Bool {
  inside_quotes(written) is some(inside) and walk_quoted(inside, _ => {})
}

// SMTP may put a mailbox in quotes, with a backslash before any character.
fn inside_quotes(written: Str) -> Str? { written.strip_prefix("\"")?.strip_suffix("\"") }

// Visits each character but the backslashes that escape one. Returns false if this isn't the inside
// of one string, because it has a bare quote, as `"a","b"` does, or it escapes the closing one.
fn walk_quoted(inside: Str, visit: fn(Char)) -> Bool {
  var is_escaped = false, has_bare_quote = false
  for char in inside.chars {
    if char == '"' and not is_escaped { has_bare_quote = true }
    is_escaped = char == '\\' and not is_escaped
    if not is_escaped { visit(char) }
  }

  not has_bare_quote and not is_escaped
}
