// Recognizes the carriers and bulk mailers that write on behalf of many shops.
import ./alias { Alias }
import ./domains { Domain }
import ./state { State }

// Shops are counted and not aliases, so a shop that the whole family uses isn't taken for a firm.
const min_shops = 3

// Returns the domains that this alias has seen writing for its shop. An alias that has leaked is no
// witness, since it may have learned from spammers.
pub fn witnessed_by(alias: Alias) -> List<Domain> {
  // Being inherited from the alias that it replaced isn't enough: the domain has to have written.
  claim every domain: Domain {
    has_written = any known in alias.known {
      known.domain == domain and known.habit is :writes_here | :moved
    }

    result.has(domain) == (alias.status == :open and domain != alias.shop and has_written)
  }

  if alias.status != :open { return [] }
  alias.known
    .filter(known => known.habit.has_written and known.domain != alias.shop)
    .map(known => known.domain)
}

pub fn is_firm(state: State, sender: Domain) -> Bool {
  sender.with_parents().any(domain => serves_many_shops(state, domain))
}

// Returns those of these domains that are firms.
pub fn among(state: State, domains: Set<Domain>) -> Set<Domain> {
  claim every domain in domains { result.has(domain) == is_firm(state, domain) }

  domains.filter(domain => is_firm(state, domain))
}

// Hops from each shop to the next, so it doesn't matter how many aliases a shop has.
fn serves_many_shops(state: State, domain: Domain) -> Bool {
  var last: (Domain, Domain)? = none
  for _ in 0..min_shops {
    rest = state.aliases.all_by(it => it.sender_and_shop).under(domain)
    [alias] =
      (if last is some(key) { rest.after(key) } else { rest }).limit(1).values() else return false
    last = (domain, alias.shop)
  }

  true
}
