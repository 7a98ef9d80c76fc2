// Email addresses, as they appear in an SMTP envelope.
import ./domains { Domain }

// `local` is as it was written. Compare it through `unquoted`.
pub data Address { local: Text, domain: Domain }

// Accepts any local part, so that an odd one can't hide which domain it's at. Angle brackets around
// the address are dropped.
pub fn parse(text: Str) -> Address? {
  (local, domain) = (text.strip_prefix("<")?.strip_suffix(">") else text).cut_last('@')
  Address { local, domain: try domains.parse(try domain) }
}

pub fn Address.spelled(self) -> Text { "{@local}@{@domain}" }

// Returns the mailbox that a local part names. SMTP may put one in quotes, with a backslash before
// any character, and after a source route such as "@relay.example:" (RFC 5321, 4.1.2).
pub fn unquoted(local: Str) -> Text {
  written = local.strip_prefix("@")?.cut(':').1 else local
  quoted = written.strip_prefix("\"")?.strip_suffix("\"") else return written
  var mailbox = "", is_escaped = false
  for char in quoted.chars {
    is_escaped = char == '\\' and not is_escaped
    if not is_escaped { mailbox.push_char(char) }
  }

  mailbox
}
