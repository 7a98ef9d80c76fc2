// One alias: the permission that a member has given to one shop. Nothing here reads the clock or
// the store, and only this module can change an alias.
import json { Json }
import server/store
import ./addresses { Address }
import ./domains { Domain }
import ./habits { Habit }
import ./names { Name }
import ./pins { Pin }
import ./verdicts { Verdict }

const opening_period = 336h  // 14 days

// Its owner is told of a move that takes this long.
const stall_period = 336h  // 14 days

// No shop needs more. So if an alias leaks while it's new, it soon stops learning.
const max_known = 10

// A burst is strangers from this many bases in this time.
const burst_size = 3
const burst_window = 24h

// The latest are kept, so that the owner can see who has been writing.
const max_strangers = 20

const max_pins = 100

// A `moving` alias is a confined one whose replacement has been made. The service then makes it
// `closed`, which admits only pinned senders. `retired` admits nobody, so that's left to the owner.
pub type Status = open | confined | moving | closed | retired
pub Status is Json

// A known domain covers its subdomains.
pub data Known { domain: Domain, habit: Habit }

pub data Stranger { domain: Domain, last_seen: Moment }

// When a moving alias's owner is to be told that it has stalled. An earlier release's moves are
// `untimed`, since it didn't store that.
pub type Stall = untimed | due(Moment) | told

// Why an owner can't do what they asked.
pub type Refusal = is_retired | not_confined | too_many_pins

pub type Alias {
  pub readonly owner: Text,
  pub readonly shop: Domain,
  pub readonly learns_until: Moment,
  pub readonly known: List<Known>,
  pub readonly pins: List<Pin> = [],
  pub readonly strangers: List<Stranger> = [],  // one for each base, the latest last
  pub readonly status: Status = :open,
  pub readonly offer: Name? = none,  // the name for its replacement, while it's confined
  pub readonly replaced_by: Name? = none,
  pub readonly replaces: Name? = none,
  pub readonly stall: Stall = :untimed,  // This only matters while it's moving.
}
  // A leaked alias always has a replacement on offer, until its owner acts.
  claim (@offer is not none) == (@status == :confined)

  // An alias isn't closed while a known sender is still writing to it.
  claim if @status == :closed {
    every known in @known { known.habit != :writes_here }
  }

  // Mail that came late is waited for as soon as the alias is reopened.
  claim if @status != :closed {
    every known in @known { known.habit != :came_late }
  }

  // No domain is listed twice, or after one that covers it. So the first that covers a sender is
  // the narrowest.
  // allow(slow-guard): an alias learns at most `max_known` domains.
  claim every later in 0..@known.size {
    every earlier in 0..later { not @known[later].domain.is_within(@known[earlier].domain) }
  }

  // Only mail teaches a domain, and only `forget` and `retire` drop one.
  claim every method except [receive, forget, retire] { @knows_same_domains(old self) }

  // Only a move closes an alias, and only once someone has been seen to move.
  claim every method {
    if @status == :closed and old @status != :closed {
      old @status == :moving and any known in @known { known.habit.has_moved }
    }
  }

  // Nothing else stops it waiting for a sender, or counts one as moved.
  claim every method except [note_moved, forget, retire] {
    every i, was in old @known {
      @known.get(i) is some(now)
        and (was.habit != :writes_here or now.habit == :writes_here)
        and (not now.habit.has_moved or was.habit.has_moved)
    }
  }

  // Only its own mail to this alias counts as a domain having written here.
  claim every method except [receive, forget, retire] {
    every i, was in old @known {
      @known.get(i) is some(now) and now.habit.has_written == was.habit.has_written
    }
  }

  // Nothing prolongs the opening period, and only reopening lets strangers in again.
  claim every method { @learns_until == old @learns_until }
  claim every method except [reopen] { @status != :open or old @status == :open }

  // A move stays under way until its owner calls it off.
  claim every method except [replace, reopen] { @replaced_by == old @replaced_by }

  // Nothing puts off the notice that it has stalled, or has it given again in the same move.
  claim every method except [replace, time_old_move, stall_if_due] { @stall == old @stall }

  // A pinned sender stays pinned through everything else, and nothing else shuts it out.
  claim every method except [pin, unpin, retire] { @pins == old @pins }
  claim every method except [retire] { (@status == :retired) == (old @status == :retired) }

pub Alias is store.Row, Equal

// `given` is the shop's domain as its owner wrote it, which may have come from a browser.
pub fn Alias.new(owner: Str, given: Domain, now: Moment) -> Alias {
  claim result.learns_until == now + 24h * 14
  claim result.status == :open and result.known == [Known { domain: result.shop, habit: :expected }]

  // It knows what was given, and is never widened to an ending.
  claim given.is_within(result.shop)
  claim result.shop == given
    or (Str(given).strip_prefix("www.") == Str(result.shop) and not result.shop.is_ending())

  shop = given.without_www()
  Alias {
    owner,
    shop,
    learns_until: now + opening_period,
    known: [Known { domain: shop, habit: :expected }],
  }
}

// ## How a stored alias may change

// Returns whether no pin was lost, except by retiring or by a change that only drops one pin.
pub fn Alias.keeps_pins_of(self, was: Alias) -> Bool {
  if @pins == was.pins or @status == :retired { return true }
  lost = was.pins.first_where(pin => not @pins.has(pin)) else return true
  was.pins.all(pin => pin == lost or @pins.has(pin)) and self == Alias { ..was, pins: @pins }
}

// ## Mail

pub spec fn Alias.has_pinned(self, sender: Address?) -> Bool {
  sender is some(address) and any pin in @pins { pin.covers(address) }
}

pub spec fn Alias.knows(self, sender: Address?) -> Bool {
  sender is some(address) and @knows_domain(address.domain)
}

pub spec fn Alias.knows_domain(self, domain: Domain) -> Bool {
  any known in @known { domain.is_within(known.domain) }
}

spec fn Alias.knows_same_domains(self, other: Alias) -> Bool {
  @known.size == other.known.size
    and every i in 0..@known.size { @known[i].domain == other.known[i].domain }
}

// The position of the known domain that mail from `sender` counts for.
spec fn Alias.entry_for(self, sender: Domain) -> Int? {
  @known.find_where(known => sender.is_within(known.domain))
}

// Mail counts for the narrowest domain that covers it. So if an alias knows both a.mailer.com and
// mailer.com, neither is taken to have moved because the other has.
pub proof fn mail_counts_for_narrowest(alias: Alias, sender: Domain) {
  claim every known in alias.known {
    if sender.is_within(known.domain) {
      alias.entry_for(sender) is some(at) and alias.known[at].domain.is_within(known.domain)
    }
  }
}

// This knows all that `was` did, with `sender` marked as having written here. If it had closed, the
// mail neither makes nor undoes a move.
pub spec fn Alias.has_noted_mail(self, was: Alias, sender: Address?) -> Bool {
  every i, known in was.known {
    is_its_mail =
      was.status != :retired and sender is some(from) and was.entry_for(from.domain) == i
    if is_its_mail and was.status == :closed {
      @known.get(i) is some(now)
        and now.domain == known.domain
        and now.habit.has_written
        and now.habit.has_moved == known.habit.has_moved
    } else {
      @known.get(i) == if is_its_mail { Known { ..known, habit: :writes_here } } else { known }
    }
  }
}

pub spec fn Alias.has_just_learned(self, sender: Address?) -> Bool {
  sender is some(from)
    and @known.last() == Known { domain: from.domain.base(), habit: :writes_here }
}

// Judges one mail, and learns from it. `sender` is none if it has no domain, as a bounce doesn't.
// `mailbox` is where the mail would be delivered, which only an open alias needs to know.
// After a `stranger`, ask `find_burst` whether to confine the alias and refuse that mail instead.
pub fn Alias.receive(
  edit self,
  sender: Address?,
  mailbox: Address?,
  is_firm: Bool,
  now: Moment,
) -> Verdict {
  // A pinned sender is never blocked automatically: not now, and not by what this mail changes.
  claim if old @status != :retired and (old self).has_pinned(sender) { result.accepts }
  claim @owner == old @owner and @pins == old @pins and @status == old @status

  claim match old @status {
    :open => result.accepts
    :confined | :moving =>
      result.accepts == ((old self).has_pinned(sender) or (old self).knows(sender))
    :closed => result.accepts == (old self).has_pinned(sender)
    :retired => not result.accepts
  }

  // Nobody that it trusts is taken for a stranger.
  claim if result == :stranger {
    @status == :open and not ((old self).has_pinned(sender) or (old self).knows(sender) or is_firm)
  }

  // Blocked mail is refused before it gets here, so that nothing is learned from it.
  claim result != :blocked

  // Its owner's test mail is just passed on.
  claim (result == :own_mailbox)
    == (old @status == :open
      and not ((old self).has_pinned(sender) or (old self).knows(sender))
      and sender is some(from)
      and mailbox is some(own)
      and own.is_same_mailbox(from))
  claim if result == :own_mailbox { self == old self }

  claim if old @status != :open or now >= @learns_until { @knows_same_domains(old self) }

  // A mail adds one domain at most, which is its own base.
  claim @known.size == old @known.size + if result == :learned { 1 } else { 0 }
  claim if result == :learned { @has_just_learned(sender) }

  // No mail teaches an ending, which would let in every firm under it.
  claim every i in old @known.size..@known.size { not @known[i].domain.is_ending() }

  // A known sender that writes here will be waited for, and every other stays as it was.
  claim @has_noted_mail(old self, sender)

  if @status == :retired { return :retired }
  address = sender else return @if_open(:no_domain)
  domain = address.domain
  known_at = @find_known(domain)
  if known_at is some(at) {
    @known[at].habit = @known[at].habit.after_mail(is_closed: @status == :closed)
  }

  // A pinned sender isn't learned, or one friend would vouch for all of their provider's users.
  if @is_pinned(address) { return :pinned }
  if known_at is not none and @status != :closed { return :known }
  if @status == :open and mailbox is some(own) and own.is_same_mailbox(address) {
    return :own_mailbox
  }

  base = domain.base()
  if @status == :open and now < @learns_until and @known.size < max_known and not base.is_ending() {
    @known.push(Known { domain: base, habit: :writes_here })
    return :learned
  }

  if @status == :open and is_firm { return :delivery_firm }
  @note_stranger(base, now)
  @if_open(:stranger)
}

fn Alias.is_pinned(self, sender: Address) -> Bool { @pins.any(pin => pin.covers(sender)) }

// Finds the known domain that covers this one. If several do, the first is the narrowest,
// since a domain is only learned when no earlier one covers it.
fn Alias.find_known(self, domain: Domain) -> Size? {
  @known.find_where(known => domain.is_within(known.domain))
}

// Returns whether it refuses this sender as `blocked`, if their domain is on the family's list. Its
// owner's pin outranks the list, and a retired alias has its own reason.
pub fn Alias.heeds_block_of(self, sender: Address) -> Bool {
  @status != :retired and not @is_pinned(sender)
}

// Returns whether its owner would want to hear that it has refused this sender.
pub fn Alias.would_miss(self, sender: Domain, is_firm: Bool) -> Bool {
  match @status {
    :open | :retired => false
    :confined | :moving => is_firm
    :closed => is_firm or @find_known(sender) is not none
  }
}

// Only an open alias takes mail from a sender that it has no reason to trust.
fn Alias.if_open(self, verdict: Verdict) -> Verdict {
  match @status {
    :open => verdict
    :confined | :moving => :confined
    :closed => :closed
    :retired => :retired
  }
}

// ## A burst of strangers

// An earlier release stored strangers by host, so this and `recent_bases` take each one's base.
fn Alias.note_stranger(edit self, base: Domain, now: Moment) {
  @strangers.retain(stranger => stranger.domain.base() != base)
  if @strangers.size >= max_strangers { _ = @strangers.remove(0) }
  @strangers.push(Stranger { domain: base, last_seen: now })
}

pub spec fn Alias.is_recent(self, base: Domain, now: Moment) -> Bool {
  any stranger in @strangers {
    stranger.domain.base() == base and now - stranger.last_seen < 24h
  }
}

pub spec fn has_three(bases: [Domain]) -> Bool {
  opaque

  any a in bases {
    any b in bases {
      any c in bases { a != b and b != c and a != c }
    }
  }
}

// The bases of the strangers that have written within a burst's time.
pub fn Alias.recent_bases(self, now: Moment) -> Set<Domain> {
  claim every base: Domain { result.has(base) == @is_recent(base, now) }

  recent = @strangers.filter(stranger => now - stranger.last_seen < burst_window)
  Set.of(recent.map(stranger => stranger.domain.base()))
}

// Returns the bases that make a burst, if there is one. Since it wrote, a stranger may have become
// known, or be among `firms`, which are those of its `recent_bases` that are delivery firms now.
pub fn Alias.find_burst(self, firms: Set<Domain>, now: Moment) -> List<Domain>? {
  // However many hosts a stranger has, it takes three strangers.
  claim if result is some(found) { has_three(found) }
  claim if result is some(found) {
    every base: Domain {
      found.has(base) == (@is_recent(base, now) and not @knows_domain(base) and not firms.has(base))
    }
  }

  bases = @recent_bases(now).filter(base => @find_known(base) is none and not firms.has(base))
  prove every base: Domain {
    bases.has(base) == (@is_recent(base, now) and not @knows_domain(base) and not firms.has(base))
  }

  if bases.size < burst_size { return none }
  burst = bases.keys()
  prove burst[0] != burst[1] and burst[1] != burst[2] and burst[0] != burst[2]
  burst
}

// ## A move

// A move begins with `replace`. It ends when the alias closes, or its owner reopens or retires it.

// Takes up the offer, and returns the new alias with its name. `name` is this one's.
pub fn Alias.replace(edit self, name: Name, now: Moment) -> (Name, Alias) {
  claim succeeds == (old @status == :confined)
  claim @known == old @known

  // The replacement trusts the same senders, none of whom has written to it yet.
  claim if succeeds {
    (_, new) = result
    new.shop == @shop
      and new.pins == @pins
      and new.knows_same_domains(self)
      and every known in new.known { known.habit == :expected }
  }

  claim if succeeds { result.1.learns_until == now + 24h * 14 }
  claim if succeeds { @next_stall_check() == now + 24h * 14 }

  // Each names the other, which is how mail to the new one finds the old one.
  claim if succeeds {
    (new_name, new) = result
    @status == :moving and @replaced_by == new_name and new.replaces == name
  }

  new_name = @offer else fail Refusal.not_confined
  @status = :moving
  @offer = none
  @replaced_by = new_name
  @stall = :due(now + stall_period)
  replacement = Alias {
    owner: @owner,
    shop: @shop,
    learns_until: now + opening_period,
    known: @known.map(known => Known { domain: known.domain, habit: :expected }),
    pins: @pins,
    replaces: name,
  }

  (new_name, replacement)
}

// This is `was`, with `sender` counted as moved if it's moving, and closed if that was the last.
pub spec fn Alias.has_noted_move(self, was: Alias, sender: Domain) -> Bool {
  if was.status == :moving and was.entry_for(sender) is some(at) {
    is_awaited = any known in @known { known.habit == :writes_here }
    habit: Habit = if was.known[at].habit is :writes_here | :moved {
      :moved
    } else {
      :went_straight
    }

    @known == was.known.with_item_at(at, Known { ..was.known[at], habit })
      and @status == (if is_awaited { Status.moving } else { :closed })
      and @owner == was.owner
      and @pins == was.pins
      and @replaces == was.replaces
      and @replaced_by == was.replaced_by
  } else {
    self == was
  }
}

// Records that mail from `domain` was accepted by an alias that has taken this one's place.
pub fn Alias.note_moved(edit self, domain: Domain) {
  // Nobody counts as moved because of someone else's mail.
  claim @has_noted_move(old self, domain)

  if @status != :moving { return }
  at = @find_known(domain) else return
  @known[at].habit = @known[at].habit.after_moving()
  @close_if_all_moved()
}

pub fn Alias.moved_domains(self) -> List<Domain> {
  @known.filter(known => known.habit.has_moved).map(known => known.domain)
}

// At least one has to have moved, as proof that the shop has the new address.
fn Alias.close_if_all_moved(edit self) {
  is_awaited = @known.any(known => known.habit == :writes_here)
  has_any_moved = @known.any(known => known.habit.has_moved)
  if @status == :moving and not is_awaited and has_any_moved { @status = :closed }
}

pub fn Alias.awaited_domains(self) -> List<Domain> {
  @known.filter(known => known.habit == :writes_here).map(known => known.domain)
}

// When its move next has to be looked at. One that's untimed has to be at once.
pub fn Alias.next_stall_check(self) -> Moment? {
  if @status != :moving { return none }
  match @stall {
    :untimed => Moment.epoch()
    :due(due) => due
    :told => none
  }
}

// This is only for old data: `replace` times a move, but an earlier release's didn't. The move
// began when the replacement was made. That time isn't stored either, but it's `opening_period`
// before the replacement stops learning.
pub fn Alias.time_old_move(edit self, replacement: Alias) {
  claim @stall == :due(replacement.learns_until)

  @stall = :due(replacement.learns_until + (stall_period - opening_period))
}

// Returns true if its owner is to be told now, which happens once in a move.
pub fn Alias.stall_if_due(edit self, now: Moment) -> Bool {
  claim result == (@status == :moving and old @stall is :due(due) and now >= due)
  claim if result { @next_stall_check() is none } else { self == old self }

  is_due = @status == :moving and @stall is :due(due) and now >= due
  if is_due { @stall = :told }
  is_due
}

// ## What else its owner can do

pub fn Alias.pin(edit self, take pin: Pin) {
  claim fails == (@status == :retired or (not (old @pins).has(pin) and old @pins.size >= 100))
  claim every other: Pin {
    @pins.has(other) == ((old @pins).has(other) or (succeeds and other == pin))
  }

  if @status == :retired { fail Refusal.is_retired }
  if @pins.has(pin) { return }
  if @pins.size >= max_pins { fail Refusal.too_many_pins }

  // Its earlier mail no longer counts toward a burst.
  if pin is :domain(domain) {
    @strangers.retain(stranger => not stranger.domain.is_within(domain))
  }

  @pins.push(pin)
}

pub fn Alias.unpin(edit self, pin: Pin) {
  // Every other pin stays, even one that this one covers.
  claim every other: Pin {
    @pins.has(other) == ((old @pins).has(other) and other != pin)
  }

  @pins.retain(other => other != pin)
}

// Stops trusting a domain that was learned by mistake, or waiting for one that will never move.
pub fn Alias.forget(edit self, domain: Domain) {
  // Every other domain stays as it was, even one that this one covers.
  claim every known: Known {
    @known.has(known) == ((old @known).has(known) and known.domain != domain)
  }

  @known.retain(known => known.domain != domain)
  @close_if_all_moved()
}

// Confines an open alias, and offers `spare_name` in its place. Any other is narrow already.
pub fn Alias.confine(edit self, spare_name: Name) {
  if @status != :open { return }
  @status = :confined
  @offer = spare_name
}

// Undoes a false alarm, and calls off any move. The strangers so far are dropped, or the next would
// set it off again.
pub fn Alias.reopen(edit self) {
  claim succeeds == (old @status != :retired)
  claim if succeeds {
    @status == :open
      and @replaced_by is none
      and every known in @known { known.habit is :expected | :writes_here }
  }

  // A later move waits for just the domains that have written.
  claim if succeeds {
    every i, was in old @known { (@known[i].habit == :writes_here) == was.habit.has_written }
  }

  if @status == :retired { fail Refusal.is_retired }
  @status = :open
  @offer = none
  @replaced_by = none
  for edit known in @known { known.habit = known.habit.after_reopening() }

  @strangers = []
}

// Revokes the permission for good, and drops the record of who wrote.
pub fn Alias.retire(edit self) {
  @status = :retired
  @offer = none
  @known = []
  @pins = []
  @strangers = []
}
