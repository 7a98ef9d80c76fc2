// Email addresses, as they appear in an SMTP envelope.
import ./domains { Domain }

// `local` is as it was written. Compare it through `unquoted`.
pub data Address { local: Text, domain: Domain }

// Accepts any local part, so that an odd one can't hide which domain it's at. Angle brackets around
// the address are dropped.
pub fn parse(text: Str) -> Address? {
  (local, domain) = (text.strip_prefix("<")?.strip_suffix(">") else text).cut_last('@')
  Address { local, domain: try domains.parse(try domain) }
}

pub fn Address.spelled(self) -> Text { "{@local}@{@domain}" }

// Returns false for what's likely a pattern, a link or a list, such as "*@bank.example",
// "mailto:gran@home.example" or "a@b.example,c@d.example".
pub fn Address.is_one_mailbox(self) -> Bool {
  written = without_route(@local)
  written.find_in(ascii_set("*:,;@")) is none or is_one_quoted_string(written)
}

// SMTP may put a source route, such as "@relay.example:", before a mailbox (RFC 5321, 4.1.2).
fn without_route(local: Str) -> Str { local.strip_prefix("@")?.cut(':').1 else local }

fn is_one_quoted_string(text: Str) -> Bool {
  inside = text.strip_prefix("\"")?.strip_suffix("\"") else return false
  var is_escaped = false
  for char in inside.chars {
    if char == '"' and not is_escaped { return false }
    is_escaped = char == '\\' and not is_escaped
  }

  not is_escaped
}

// Returns the mailbox that a local part names. SMTP may put one in quotes, with a backslash before
// any character.
pub fn unquoted(local: Str) -> Text {
  written = without_route(local)
  quoted = written.strip_prefix("\"")?.strip_suffix("\"") else return written
  var mailbox = "", is_escaped = false
  for char in quoted.chars {
    is_escaped = char == '\\' and not is_escaped
    if not is_escaped { mailbox.push_char(char) }
  }

  mailbox
}
