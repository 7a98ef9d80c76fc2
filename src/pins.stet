// A sender that an alias's owner vouches for: a whole domain, or one address at a domain that many
// people share. This module alone decides what text can be pinned.
import ./addresses { Address, unquoted }
import ./domains { Domain }

// An address is kept in lower case.
pub type Pin = domain(Domain) | address(Address)

// SMTP allows 64, but some bulk mailers go over that.
const max_local_bytes = 256

// Reads any pin that an alias may have, so that it can be unpinned.
pub fn parse_stored(text: Str) -> Pin? {
  pin = try as_written(text)
  if pin.is_bad_paste() { none } else { pin }
}

pub data NotOneMailbox {}

// Reads a pin that's to be added. This differs from `parse_stored` only in failing for a pattern, a
// link or a list, which an earlier release took for one address and stored.
pub fn parse_new(text: Str) -> Pin? {
  claim if succeeds { result == parse_stored(text) }

  pin = try as_written(text)

  // This comes first, since it gives better advice for a list that has spaces.
  if pin is :address(address) and not is_one_mailbox(address.local) { fail NotOneMailbox {} }
  if pin.is_bad_paste() { none } else { pin }
}

// Reads "shop.com", "@shop.com" or "ann@shop.com".
fn as_written(text: Str) -> Pin? {
  if not text.has('@') { return :domain(try domains.parse(text)) }
  Address { local, domain } = try addresses.parse(text)
  if local.is_empty() { return :domain(domain) }
  :address(Address { local: local.lower_ascii(), domain })
}

// An address that's too long, or has a space or a bracket, would never match.
fn Pin.is_bad_paste(self) -> Bool {
  :address(Address { local, .. }) = self else return false
  local.size > max_local_bytes or local.find_in(ascii_set(" \t\r\n<>")) is not none
}

// Returns false for the local part of what's likely a pattern, a link or a list, such as
// "*@bank.example", "mailto:gran@home.example" or "a@b.example,c@d.example".
fn is_one_mailbox(local: Str) -> Bool {
  written = addresses.without_route(local)
  written.find_in(ascii_set("*:,;@")) is none or addresses.is_one_quoted_string(written)
}

pub fn Pin.covers(self, sender: Address) -> Bool {
  claim if self is :domain(domain) { result == sender.domain.is_within(domain) }
  claim if self is :address(address) {
    is_same_mailbox = unquoted(sender.local.lower_ascii()) == unquoted(address.local)
    result == (sender.domain == address.domain and is_same_mailbox)
  }

  // Whatever `unquoted` does, a sender that's written as it was pinned is covered.
  claim if self == :address(Address { ..sender, local: sender.local.lower_ascii() }) { result }

  match self {
    :domain(domain) => sender.domain.is_within(domain)
    :address(address) =>
      sender.domain == address.domain and sender.mailbox_name() == unquoted(address.local)
  }
}

pub fn Pin.spelled(self) -> Text {
  match self {
    :domain(domain) => Text(domain)
    :address(address) => address.spelled()
  }
}
