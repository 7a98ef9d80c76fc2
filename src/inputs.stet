// What several routes read from a request in the same way.
import error
import ./domains { Domain }

pub type PageSize = Int where 1 <= it <= 200

// Reads the domain in a request's `field`, or fails with 400.
pub fn domain_in(field: Str, text: Str) -> Domain {
  error.check_field(field, domains.parse(text), "must be a domain name")
}
