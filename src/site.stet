// The mail domain that this service hands out addresses at.
import settings
import ./domains { Domain }
import ./names { Name }

pub data Site { domain: Domain }

pub fn from_settings() -> Site {
  domain = settings.parsed("ALIAS_DOMAIN", domains.parse, "a domain name")
    else fail settings.invalid("ALIAS_DOMAIN", "it isn't set")
  Site { domain }
}

pub fn current() -> Site { settings.Given<Site>.get() }

pub fn Site.address_of(self, name: Name) -> Text { "{name}@{@domain}" }
