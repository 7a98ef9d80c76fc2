// The domains that the admin has shut out for the whole family. Only this module can change them.
import server/store
import ./domains { Domain }

const max_blocks = 1_000

pub type Blocks { pub readonly domains: store.Table<Domain, ()> = store.Table() }
pub Blocks is store.Tables

pub fn Blocks.new() -> Blocks { Blocks {} }

// Why a domain can't be blocked.
pub type Refusal = is_ending | too_many_blocks

pub fn Blocks.block(edit self, domain: Domain) {
  claim fails
    == (domain.is_ending() or (not (old @domains).has(domain) and (old @domains).size() >= 1_000))
  claim every other: Domain {
    @domains.has(other) == ((old @domains).has(other) or (succeeds and other == domain))
  }

  if domain.is_ending() { fail Refusal.is_ending }
  if @domains.has(domain) { return }
  if @domains.size() >= max_blocks { fail Refusal.too_many_blocks }
  @domains.insert(domain, ())
}

pub fn Blocks.unblock(edit self, domain: Domain) {
  // Every other entry stays, even one that this one covers.
  claim every other: Domain {
    @domains.has(other) == ((old @domains).has(other) and other != domain)
  }

  @domains.remove(domain)
}

pub spec fn Blocks.lists(self, sender: Domain) -> Bool {
  any entry: Domain { @domains.row(entry) is not none and sender.is_within(entry) }
}

// Returns whether this domain is blocked, or is a subdomain of one that is. It looks up each
// parent, so a long list takes hardly longer than a short one.
pub fn Blocks.covers(self, sender: Domain) -> Bool {
  claim result == @lists(sender)

  sender.with_parents().any(domain => @domains.has(domain))
}
