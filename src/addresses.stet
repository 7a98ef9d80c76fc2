// Email addresses, as they appear in an SMTP envelope.
import ./domains { Domain }

pub data Address { local: Text, domain: Domain }

// Accepts any local part, so that an odd one can't hide which domain it's at. Angle brackets around
// the address are dropped.
pub fn parse(text: Str) -> Address? {
  (local, domain) = (text.strip_prefix("<")?.strip_suffix(">") else text).cut_last('@')
  Address { local, domain: try domains.parse(try domain) }
}

pub fn Address.spelled(self) -> Text { "{@local}@{@domain}" }
