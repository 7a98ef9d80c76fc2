import server/saved_state
import ./delivery_firms
import ./site { Site }
import ./stalls
import ./state

const day = 24h
const spare = Name("spare")
const start = Moment.epoch()

fn boots() -> Alias { Alias("ann", Domain("boots.example"), start) }

// Mail from `sender` arrives this long after the alias was made, in a family that knows no firms.
fn Alias.mail(edit self, sender: Str, after: Duration) -> Verdict {
  now = start + after
  verdict = @receive(addresses.parse(sender), addresses.parse("ann@home.example"), false, now)
  if verdict != :stranger or @find_burst(Set(), now) is none { return verdict }
  @confine(spare)
  :confined
}

test "the shop is known from the start, with its subdomains and no look-alikes" {
  var alias = boots()
  expect alias.mail(each("a@boots.example", "a@news.boots.example"), day * 99) == :known
  expect alias.mail(each("a@myboots.example", "a@boots.example.evil.example"), day * 99)
    == :stranger
}

type Label = www | wwww | toys | gov | uk

test "a shop is what was given, less one www where a firm's name is left" (
  hosts: List<Label>,
  last_two: (Label, Label),
) {
  labels = hosts.last_items(3) + [last_two.0, last_two.1]
  kept = match labels {
    [:www, _] | [:www, :gov, :uk] => labels[..]
    [:www, ..] => labels[1..]
    else => labels[..]
  }

  alias = Alias("ann", Domain(labels.map(label => label.name).join(".")), start)
  expect alias.shop == Domain(kept.map(label => label.name).join("."))
  expect alias.known == [Known { domain: alias.shop, habit: :expected }]
}

test "a replacement keeps a shop that begins with www" {
  var alias = Alias { ..boots(), shop: Domain("www.boots.example") }
  alias.confine(spare)
  expect alias.replace(Name("boots"), start).1.shop == Domain("www.boots.example")
}

test "a domain is learned only in the first 14 days" {
  var alias = boots()
  expect alias.mail("a@early.example", day * 14 - 1ms) == :learned
  expect alias.mail("a@late.example", day * 14) == :stranger
  expect alias.mail("b@mail.early.example", day * 99) == :known
  expect alias.mail("a@late.example", day * 99) == :stranger
}

test "learning a host vouches for its base, and for no look-alike" {
  var alias = boots()
  _ = alias.mail("a@boots.hosting.example", 0s)
  expect alias.mail(each("a@hosting.example", "a@hats.hosting.example"), day * 14) == :known
  expect alias.mail("a@myhosting.example", day * 14) == :stranger
}

// An alias as an earlier release stored it, which learned each domain just as it was written.
fn stored_knowing(domain: Str) -> Alias {
  var alias = boots()
  alias.known.push(Known { domain: Domain(domain), habit: :writes_here })
  alias
}

test "a host that was stored as known doesn't vouch for its parent or its siblings" {
  var alias = stored_knowing("boots.hosting.example")
  expect alias.mail("a@boots.hosting.example", 0s) == :known
  expect alias.mail(each("a@hosting.example", "a@evil.hosting.example"), day * 14) == :stranger
}

test "learning stops at ten domains, until the owner forgets one" {
  var alias = boots()
  for i in 1..10 { expect alias.mail("a@d{i}.example", 0s) == :learned }
  expect alias.mail("a@d10.example", 0s) == :stranger
  alias.forget(Domain("d1.example"))
  expect alias.mail("a@d11.example", 0s) == :learned
  expect alias.mail("a@d1.example", 0s) == :stranger
}

test "forgetting a domain leaves the others, even those inside it" {
  var alias = stored_knowing("eu.mailer.example")
  expect alias.mail("a@mailer.example", 0s) == :learned
  alias.confine(spare)
  for domain in ["mailer.example", "news.boots.example"] { alias.forget(Domain(domain)) }
  expect alias.mail("a@mailer.example", day) == :confined
  expect alias.mail(each("a@eu.mailer.example", "a@news.boots.example"), day) == :known
}

test "mail from an ending is judged as if the opening period were over" (is_firm: Bool) {
  sender = addresses.parse(each("a@co.uk", "a@COM.au.", "a@plc.zz"))
  var early = boots(), late = boots()
  expect early.receive(sender, none, is_firm, start)
    == late.receive(sender, none, is_firm, start + day * 14)
  expect early.known == late.known and early.strangers.size == late.strangers.size
}

test "an ending that was stored as known still covers the firms under it" {
  var alias = stored_knowing("co.uk")
  alias.confine(spare)
  expect alias.mail(each("a@co.uk", "a@mail.post.co.uk"), day) == :known
}

test "a bounce teaches nothing" {
  var alias = boots()
  expect alias.mail(each("", "<>", "root@localhost"), 0s) == :no_domain and alias == boots()
}

test "a host that was stored as known is still a delivery firm, and its siblings aren't" {
  var stored = state.State {}
  for i in 0..3 {
    alias = Alias { ..stored_knowing("eu.parcels.example"), shop: Domain("shop{i}.example") }
    stored.aliases.insert(Name("a{i}"), alias)
  }

  expect delivery_firms.is_firm(stored, Domain("track.eu.parcels.example"))
  expect not delivery_firms.is_firm(stored, Domain(each("parcels.example", "us.parcels.example")))
}

// An alias whose third stranger in a day came on day 20.
fn leaked() -> Alias {
  var alias = boots()
  expect alias.mail("a@mailer.example", 0s) == :learned
  expect alias.mail("a@spam1.example", day * 20) == :stranger
  expect alias.mail("a@spam2.example", day * 20) == :stranger
  expect alias.mail("a@spam3.example", day * 20) == :confined
  alias
}

test "a burst confines an alias to its known senders" {
  var alias = leaked()
  expect alias.mail(each("a@boots.example", "a@mailer.example"), day * 99) == :known
  expect alias.mail(each("a@spam1.example", "a@myboots.example", ""), day * 99) == :confined
}

test "a burst is three domains in less than 24 hours" {
  var alias = boots()
  for i in 0..30 { expect alias.mail("a{i}@one.example", day * 20) == :stranger }
  for i in 1..30 {
    expect alias.mail("a@d{i}.example", day * 20 + 12h * i) == :stranger
  }

  expect alias.strangers.size == 20
  expect alias.mail("a@last.example", day * 20 + 12h * 30 - 1ms) == :confined
}

test "an alias that leaks while it's new is confined too" {
  var alias = boots()
  for i in 1..=11 { expect alias.mail("a@d{i}.example", 1h).accepts }
  expect alias.mail("a@d12.example", 1h) == :confined
  alias.forget(Domain("d1.example"))
  expect alias.mail("a@d1.example", 1h) == :confined
}

test "reopening starts the count again, and can't undo retiring" {
  var alias = leaked()
  alias.reopen()
  expect alias.mail("a@spam1.example", day * 20) == :stranger
  alias.retire()
  expect alias.reopen() fails :is_retired
  alias.confine(spare)
  expect alias.status == :retired
}

fn pin_of(text: Str) -> Pin { pins.parse_stored(text) else panic("a bad pin") }

test "a pinned sender gets through a confined alias, until it's unpinned" {
  var alias = leaked()
  alias.pin(pin_of("gran@mail.example"))
  expect alias.mail("gran@mail.example", day * 21) == :pinned
  expect alias.mail("eve@mail.example", day * 21) == :confined
  alias.unpin(pin_of("Gran@mail.example"))
  expect alias.mail("gran@mail.example", day * 21) == :confined
}

test "unpinning a domain leaves the other pins, even those inside it" {
  var alias = leaked()
  kept = ["gran@mail.example", "eu.mail.example", "bank.example"].map(text => pin_of(text))
  for pin in [pin_of("mail.example")] + kept { alias.pin(pin) }
  for text in ["mail.example", "never-pinned.example"] { alias.unpin(pin_of(text)) }
  expect alias.pins == kept
}

test "pinned senders teach nothing, and are no part of a burst" {
  var alias = boots()
  alias.pin(pin_of("gran@mail.example"))
  expect alias.mail("gran@mail.example", 0s) == :pinned
  for host in ["a", "b"] {
    expect alias.mail("a@{host}.bank.example", day * 20) == :stranger
  }

  alias.pin(pin_of("bank.example"))
  expect alias.mail("a@c.bank.example", day * 20) == :pinned
  for sender in ["eve@mail.example", "a@spam1.example"] {
    expect alias.mail(sender, day * 20) == :stranger
  }
}

test "pinning one host leaves its base a stranger" {
  var alias = boots()
  _ = alias.mail("a@b.mailer.example", day * 20)
  alias.pin(pin_of("a.mailer.example"))
  expect alias.strangers.map(stranger => stranger.domain) == [Domain("mailer.example")]
}

test "an alias has up to 100 pins" {
  var alias = boots()
  for i in 0..100 { alias.pin(pin_of("d{i}.example")) }
  alias.pin(pin_of("d0.example"))
  expect alias.pin(pin_of("more.example")) fails :too_many_pins
}

test "a leaked alias offers one replacement, which trusts the same senders" {
  var alias = leaked()
  alias.pin(pin_of("gran@mail.example"))
  alias.confine(Name("another"))
  expect alias.offer == spare

  var (name, replacement) = alias.replace(Name("boots"), start + day * 21)
  expect name == spare and alias.status == :moving
  expect alias.replace(Name("boots"), start) fails :not_confined
  expect alias.mail("a@mailer.example", day * 22) == :known
  expect alias.mail("a@spam1.example", day * 22) == :confined

  expect replacement.mail("a@new.example", day * 34) == :learned
  expect replacement.mail("a@mailer.example", day * 99) == :known
  expect replacement.mail("gran@mail.example", day * 99) == :pinned
}

// A replaced alias, to which the shop and its mailer have both written.
fn moving() -> Alias {
  var alias = leaked()
  _ = alias.mail("a@boots.example", day * 21)
  _ = alias.replace(Name("boots"), start + day * 21)
  alias
}

test "an old alias closes when the last known sender moves, but not to its pins" {
  var alias = moving()
  alias.pin(pin_of("gran@mail.example"))
  for domain in ["news.boots.example", "notmailer.example"] { alias.note_moved(Domain(domain)) }
  expect alias.status == :moving
  alias.note_moved(Domain("mailer.example"))
  expect alias.mail(each("a@boots.example", "a@spam1.example", ""), day * 22) == :closed
  expect alias.mail("gran@mail.example", day * 22) == :pinned
}

test "a pin lasts through a leak, a move and a reopening" {
  var alias = boots()
  alias.pin(pin_of("gran@mail.example"))
  alias.confine(spare)
  _ = alias.replace(Name("boots"), start)
  expect alias.mail("gran@mail.example", day) == :pinned
  alias.note_moved(Domain("boots.example"))
  expect alias.status == :closed and alias.mail("gran@mail.example", day) == :pinned
  alias.reopen()
  alias.forget(Domain("mail.example"))
  expect alias.mail("gran@mail.example", day) == :pinned
}

test "a sender that writes to the old alias again hasn't moved, even if it's pinned" {
  var alias = moving()
  if each(false, true) { alias.pin(pin_of("boots.example")) }
  alias.note_moved(Domain("boots.example"))
  _ = alias.mail("a@boots.example", day * 22)
  alias.note_moved(Domain("mailer.example"))
  expect alias.status == :moving
}

test "a domain and one inside it each have to move" {
  var alias = stored_knowing("eu.mailer.example")
  _ = alias.mail("a@mailer.example", 0s)
  alias.confine(spare)
  _ = alias.replace(Name("boots"), start)
  (first, last) = each(("x.eu", "us"), ("us", "x.eu"))
  for _ in 0..2 { alias.note_moved(Domain("{first}.mailer.example")) }
  expect alias.status == :moving
  alias.note_moved(Domain("{last}.mailer.example"))
  expect alias.status == :closed
}

test "forgetting the last straggler closes an alias, if anyone has moved" {
  var alias = moving()
  has_moved = each(false, true)
  if has_moved {
    alias.note_moved(Domain("boots.example"))
  } else {
    alias.forget(Domain("boots.example"))
  }

  alias.forget(Domain("mailer.example"))
  expect (alias.status == :closed) == has_moved
}

test "after a move is called off, the next one starts from nothing" {
  var alias = moving()
  alias.note_moved(Domain("boots.example"))
  alias.reopen()
  alias.confine(Name("second"))
  _ = alias.replace(Name("boots"), start + day * 22)
  alias.note_moved(Domain("mailer.example"))
  expect alias.status == :moving
}

test "after a move is called off, the next one doesn't wait for a domain that never wrote" {
  var alias = leaked()
  _ = alias.replace(Name("boots"), start + day * 21)
  alias.note_moved(Domain("boots.example"))
  alias.reopen()
  alias.confine(Name("second"))
  _ = alias.replace(Name("boots"), start + day * 22)
  alias.note_moved(Domain("mailer.example"))
  expect alias.status == :closed
}

type Writer = Int where 0 <= it < 3

// In each move, some senders write to the old address or to the new one, in this order.
data MoveMail { writer: Writer, is_to_new: Bool }

test "through any moves, an alias closes just when all who have ever written to it have moved" (
  moves: List<List<MoveMail>>,
  pinned: Set<Writer>,
) {
  known = List.filled_by(3, i => Known { domain: Domain("d{i}.example"), habit: :expected })
  var alias = Alias { ..boots(), known }, have_written = Set<Writer>()
  for writer in pinned { alias.pin(pin_of("a@d{writer}.example")) }
  for mails in moves {
    alias.confine(spare)
    _ = alias.replace(Name("boots"), start)
    var have_moved = Set<Writer>(), is_over = false
    for MoveMail { writer, is_to_new } in mails {
      if is_to_new {
        alias.note_moved(known[writer].domain)
        have_moved.add(writer)
        if have_moved.has_all(have_written) { is_over = true }
      } else {
        expect alias.mail("a@d{writer}.example", day).accepts == (not is_over or pinned.has(writer))
        have_written.add(writer)
        _ = have_moved.swap_remove(writer)
      }

      expect alias.status == if is_over { :closed } else { :moving }
    }

    alias.reopen()
  }
}

type Spammer = Int where 0 <= it < 5
type Host = Int where 0 <= it < 4
type HalfDays = Int where 0 <= it <= 2

// Host 0 is the base itself.
fn host_of(spammer: Spammer, host: Host) -> Text {
  "h{host}.".repeat(host) + if spammer < 2 { "d{spammer}.example" } else { "d{spammer}.co.uk" }
}

test "an alias is confined at the first burst in its whole history, whichever hosts write" (
  mails: List<(Spammer, Host, HalfDays)>,
) {
  var alias = boots(), history = List<(Spammer, Duration)>(), time = day * 14, has_leaked = false
  for (spammer, host, gap) in mails {
    time += 12h * gap
    history.push((spammer, time))
    recent = history.filter(((_, at)) => at > time - day).map(((who, _)) => who)
    if Set.of(recent).size >= 3 { has_leaked = true }
    expect alias.mail("a@{host_of(spammer, host)}", time).accepts == not has_leaked
    expect alias.strangers.size == Set.of(history.map(((who, _)) => who)).size
  }
}

// Earlier releases kept each host as a stranger of its own.
test "strangers that were stored by host count by base too" (
  stored: Set<(Spammer, Host)>,
  spammer: Spammer,
  host: Host,
) {
  var alias = boots(), spammers = Set.of([spammer])
  for (who, from) in stored {
    alias.strangers.push(Stranger {
      domain: Domain(host_of(who, from)),
      last_seen: start + day * 20,
    })

    spammers.add(who)
  }

  others = alias.strangers.filter(stranger => not Str(stranger.domain).contains("d{spammer}."))
  expect alias.mail("a@{host_of(spammer, host)}", day * 20).accepts == (spammers.size < 3)
  latest = Stranger { domain: Domain(host_of(spammer, 0)), last_seen: start + day * 20 }
  expect alias.strangers == others + [latest]
}

test "a move that an earlier release stored stalls 14 days after it was replaced" {
  var alias = boots(), stored = state.State {}
  (name, here) = (Name("boots"), Site { domain: Domain("alias.example") })
  alias.confine(spare)
  stored.aliases.insert(spare, alias.replace(name, start + day * 100).1)
  stored.aliases.insert(name, Alias { ..alias, stall: :untimed })
  expect stored.aliases.get(name)?.next_stall_check() == start

  due = start + day * 114
  for now in each([due - 1ms, due], [due, due + day]) {
    var tx = saved_state.fake_tx(state.mail_server_id, now)
    stalls.check_move(edit stored, edit tx, here, name)
    expect stored.notices.rows.size() == if now < due { 0 } else { 1 }
    expect stored.aliases.get(name)?.next_stall_check() == if now < due { due } else { none }
  }
}
