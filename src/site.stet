// The mail domain that this service hands out addresses at.
import settings
import smtp
import ./addresses
import ./forwarding { Target }
import ./domains { Domain }
import ./names { Name }

pub data Site { domain: Domain }

pub fn from_settings() -> Site {
  domain = settings.parsed("ALIAS_DOMAIN", domains.parse, "a domain name")
    else fail settings.invalid("ALIAS_DOMAIN", "it isn't set")
  Site { domain }
}

pub fn current() -> Site { settings.Given<Site>.get() }

pub fn Site.address_of(self, name: Name) -> Text { "{name}@{@domain}" }

// Reads an address to forward to. One at our own domain is always an alias, or mail could loop
// through the mail server unseen.
pub fn Site.parse_target(self, text: Str) -> Target? {
  claim if result is some(:mailbox(mailbox)) { mailbox.domain != @domain }

  // A mail server can't take a mailbox for a command, a file or an option.
  claim if result is some(:mailbox(mailbox)) { mailbox.local.get(0) is not some('|' | '/' | '-') }

  address = try addresses.parse(text)
  if address.domain == @domain { return :alias(try names.parse(address.local)) }
  if address.local.get(0) is some('|' | '/' | '-') { return none }

  // This refuses a local part that routes, as "boots%alias.example" would back to us.
  _ = try smtp.Address.parse(address.spelled())
  :mailbox(address)
}

pub fn Site.spell_target(self, target: Target) -> Text {
  match target {
    :mailbox(mailbox) => mailbox.spelled()
    :alias(name) => @address_of(name)
  }
}
