// A sender that an alias's owner vouches for: a whole domain, or one address at a domain that many
// people share.
import ./addresses { Address, unquoted }
import ./domains { Domain }

// An address is kept in lower case.
pub type Pin = domain(Domain) | address(Address)

// SMTP allows 64, but some bulk mailers go over that.
const max_local_bytes = 256

// Reads "shop.com", "@shop.com" or "ann@shop.com".
pub fn parse(text: Str) -> Pin? {
  if not text.has('@') { return :domain(try domains.parse(text)) }
  Address { local, domain } = try addresses.parse(text)
  if local.is_empty() { return :domain(domain) }

  // A space or a bracket comes from a bad paste, and the pin would never match.
  if local.size > max_local_bytes or local.find_in(ascii_set(" \t\r\n<>")) is not none {
    return none
  }

  of_address(Address { local, domain })
}

pub fn of_address(address: Address) -> Pin {
  :address(Address { ..address, local: address.local.lower_ascii() })
}

pub fn Pin.covers(self, sender: Address) -> Bool {
  claim if self is :domain(domain) { result == sender.domain.is_within(domain) }
  claim if self is :address(address) {
    is_same_mailbox = unquoted(sender.local.lower_ascii()) == unquoted(address.local)
    result == (sender.domain == address.domain and is_same_mailbox)
  }

  // Whatever `unquoted` does, a sender that's written as it was pinned is covered.
  claim if self == :address(Address { ..sender, local: sender.local.lower_ascii() }) { result }

  match self {
    :domain(domain) => sender.domain.is_within(domain)
    :address(address) => sender.domain == address.domain
      and unquoted(sender.local.lower_ascii()) == unquoted(address.local)
  }
}

pub fn Pin.spelled(self) -> Text {
  match self {
    :domain(domain) => Text(domain)
    :address(address) => address.spelled()
  }
}
