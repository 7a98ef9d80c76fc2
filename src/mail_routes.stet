// The one question that the mail server asks: should it take this sender's mail for this recipient?
import json { Json }
import server/http { Request, Response, SignedIn }
import server/saved_state { Tx }
import server/verbs { Verbs }
import ./access
import ./addresses { Address }
import ./alias { Alias, has_three }
import ./delivery_firms
import ./domains { Domain }
import ./names { Name }
import ./notices { Slot, closed_slot, leaked_slot }
import ./site { Site }
import ./state { database, tells_of, State }
import ./verdicts { Verdict }

// How many replacements back one mail is counted. This bounds the work of a check, and an alias
// that's further back just stays confined.
const max_generations = 20

pub fn add_routes(edit router: http.Router<Text>) {
  router.with(
    http.Options { caller_kinds: ["mail_server"] },
    group => group.write("POST /check", check),
  )
}

data Envelope is Json { sender: Text, recipient: Text }

data Answer is Json { accept: Bool, reason: Verdict, deliver_to: Text? = none }

// Any two texts get an answer. They come from strangers, and an error would only have the mail
// server ask again.
fn check(caller: SignedIn<Text>, request: Request, envelope: Envelope) -> Response {
  // It asks about the mail that it was sent, and responds with what its change returned.
  claim before answer(_, _, at, asked) {
    asked == envelope and any site.current returned current { at == current }
  }

  claim if succeeds {
    last saved_state.Database<State>.write returned saved and identical(result, saved)
  }

  here = site.current()
  database.write(request, caller, (state, tx) => {
    claim answer.calls.size <= 1
    claim before answer(_, given, _, _) { given.now == old tx.now }
    claim if succeeds {
      last answer returned given and identical(result, http.json_of(200, given))
    }

    access.require_mail_server(tx.user_id)
    http.json_of(200, answer(edit state, edit tx, here, envelope))
  })
}

// The name that a mail is for, if it's at our domain.
spec fn addressee(here: Site, recipient: Address?) -> Name? {
  if recipient is some(address) and address.domain == here.domain {
    names.parse(addresses.unquoted(address.local))
  } else {
    none
  }
}

fn answer(edit state: State, edit tx: Tx, here: Site, envelope: Envelope) -> Answer {
  spec from = addresses.parse(envelope.sender)
  spec to = addressee(here, addresses.parse(envelope.recipient))

  spec is_listed = from is some(address) and (old state).blocks.lists(address.domain)

  claim if to is some(name) and (old state).aliases.row(name) is some(was) {
    is_trusted = was.has_pinned(from) or was.knows(from)
    is_from_firm = from is some(address) and delivery_firms.is_firm(old state, address.domain)
    match was.status {
      _ if is_listed and not was.has_pinned(from) => not result.accept
      :open if is_trusted or is_from_firm =>
        result.accept and state.aliases.row(name)?.status == :open
      :open => result.accept == (state.aliases.row(name)?.status == :open)
      :confined | :moving => result.accept == is_trusted
      :closed => result.accept == was.has_pinned(from)
      :retired => not result.accept
    }
  } else {
    not result.accept
  }

  // A block never shuts out a pinned sender, and mail that it refuses changes nothing at all.
  claim (result.reason == :blocked)
    == (is_listed
      and to is some(name)
      and (old state).aliases.row(name) is some(was)
      and was.status != :retired
      and not was.has_pinned(from))
  claim if result.reason == :blocked { identical(state, old state) }

  // Mail confines an alias only for three bases that it doesn't know and that aren't delivery
  // firms, and its notice blames no others.
  claim if to is some(name)
      and (old state).aliases.row(name) is some(was)
      and was.status == :open
      and state.aliases.row(name) is some(saved)
      and saved.status != :open {
    state.notices.rows.row((name, leaked_slot)) is some(notice)
      and has_three(notice.domains)
      and every base in notice.domains {
        saved.is_recent(base, old tx.now)
          and not was.knows_domain(base)
          and not delivery_firms.is_firm(old state, base)
      }
  }

  // Nobody becomes known once the opening period is over, or while the alias isn't open.
  claim if to is some(name)
      and (old state).aliases.row(name) is some(was)
      and (was.status != :open or old tx.now >= was.learns_until) {
    state.aliases.row(name)?.known.size == was.known.size
  }

  // Its owner can test an open alias from the mailbox that it leads to, and no alias changes.
  claim (result.reason == :own_mailbox)
    == (to is some(name)
      and (old state).aliases.row(name) is some(was)
      and was.status == :open
      and not (was.has_pinned(from) or was.knows(from) or is_listed)
      and from is some(address)
      and address.domain == state.forwards.mailbox_of(name).domain
      and addresses.unquoted(address.local.lower_ascii())
        == addresses.unquoted(state.forwards.mailbox_of(name).local.lower_ascii()))
  claim if result.reason == :own_mailbox {
    every other: Name { is_untouched(old state, state, other) }
  }

  claim result.accept == result.reason.accepts
  claim if result.accept and to is some(name) {
    result.deliver_to == state.forwards.mailbox_of(name).spelled()
  } else {
    result.deliver_to is none
  }

  // Any other mail that's accepted counts as a move for the aliases that its own has replaced, up
  // to 20 back. No other alias changes.
  claim every other: Name {
    if result.accept
        and result.reason != :own_mailbox
        and from is some(address)
        and to is some(name)
        and has_replaced(old state, name, other, 20) {
      other == name or was_told(old state, state, other, address.domain)
    } else {
      other == to or is_untouched(old state, state, other)
    }
  }

  // A known sender that still uses an alias is saved as doing so, and no other mark is undone.
  // (`State.rules` sees to it that an alias never replaces itself.)
  claim if result.reason != :blocked
      and to is some(name)
      and (old state).aliases.row(name) is some(was)
      and not has_replaced(old state, name, name, 20) {
    state.aliases.row(name) is some(saved)
      and saved.has_noted_mail(was, from)
      and (result.reason != :learned or saved.has_just_learned(from))
  }

  // No mail makes or removes an alias, or changes what its owner chose. `State.rules` needs this.
  claim every name: Name {
    keeps_owners_choices((old state).aliases.row(name), state.aliases.row(name))
  }

  // `State.rules` needs these too.
  claim adds_only_news(old state, state)
  claim tells_every_change(old state, state)

  recipient = addresses.parse(envelope.recipient) else return refusal(:other_domain)
  if recipient.domain != here.domain { return refusal(:other_domain) }
  name = names.parse(addresses.unquoted(recipient.local)) else return refusal(:no_such_alias)
  var alias = state.aliases.get(name) else return refusal(:no_such_alias)
  sender = addresses.parse(envelope.sender)
  if sender is some(address)
      and state.blocks.covers(address.domain)
      and alias.heeds_block_of(address) {
    return refusal(:blocked)
  }

  is_firm = sender is some(address) and delivery_firms.is_firm(state, address.domain)
  mailbox = if alias.status == :open { state.forwards.mailbox_of(name) } else { none }
  verdict = alias.receive(sender, mailbox, is_firm, tx.now)
  if verdict == :stranger and confine_if_leaked(edit state, edit tx, here, name, alias) {
    return refusal(:confined)
  }

  save(edit state, name, alias)
  prove every other: Name {
    has_replaced(state, name, other, 20) == has_replaced(old state, name, other, 20)
  } by {
    same_links_same_line(old state, state, name, other, 20)
  }

  if not verdict.accepts {
    if sender is some(address) and alias.would_miss(address.domain, is_firm) {
      state.notices.add_turned_away(edit tx, here, name, alias, address.domain)
      prove adds_only_news(old state, state)  // This is much quicker to prove a kind at a time.
    }

    return refusal(verdict)
  }

  if verdict != :own_mailbox and sender is some(address) {
    note_moved(edit state, edit tx, here, name, address.domain)
  }

  // Mail that's accepted leaves its own alias's status as it was, so only moves can make notices.
  proof closings_are_news(old state, state)

  deliver_to = (mailbox else state.forwards.mailbox_of(name)).spelled()
  Answer { accept: true, reason: verdict, deliver_to }
}

// If the stranger that has just written to `alias` makes a burst, saves it as confined, with its
// notice, and returns true.
fn confine_if_leaked(
  edit state: State,
  edit tx: Tx,
  here: Site,
  name: Name,
  take alias: Alias,
) -> Bool {
  proved require alias.status == :open
  proved require state.aliases.row(name) is some(was)
    and was.status == :open
    and was.owner == alias.owner
    and was.known == alias.known
  claim if not result { identical(state, old state) }
  claim state.aliases.differs_only_at(old state.aliases, name)
  claim if result {
    state.aliases.row(name) is some(saved)
      and saved.status == :confined
      and saved.known == (old alias).known
      and saved.strangers == (old alias).strangers
      and keeps_owners_choices(old alias, saved)
  }

  claim if result {
    state.notices.rows.row((name, leaked_slot)) is some(notice)
      and has_three(notice.domains)
      and every base in notice.domains {
        (old alias).is_recent(base, old tx.now)
          and not (old alias).knows_domain(base)
          and not delivery_firms.is_firm(old state, base)
      }
  }

  claim adds_only_news(old state, state)
  claim tells_every_change(old state, state)

  recent = alias.recent_bases(tx.now)
  firms = delivery_firms.among(state, recent)
  burst = alias.find_burst(firms, tx.now) else return false
  prove every base in burst { recent.has(base) and not firms.has(base) }
  alias.confine(names.random_for(alias.shop))
  save(edit state, name, alias)
  state.notices.add_leaked(edit tx, here, name, alias, burst)
  true
}

// Whether `newer` has taken the place of `older`, directly or through others. Each step needs both
// aliases to name the other, so a move that was called off doesn't count.
spec fn has_replaced(state: State, newer: Name, older: Name, steps: Int) -> Bool {
  decreases steps

  steps > 0
    and state.aliases.row(newer)?.replaces is some(last)
    and state.aliases.row(last)?.replaced_by == newer
    and (last == older or has_replaced(state, last, older, steps - 1))
}

proof fn same_links_same_line(was: State, now: State, newer: Name, older: Name, steps: Int) {
  require every name: Name {
    (earlier, later) = (was.aliases.row(name), now.aliases.row(name))
    earlier?.replaces == later?.replaces and earlier?.replaced_by == later?.replaced_by
  }

  claim has_replaced(now, newer, older, steps) == has_replaced(was, newer, older, steps)
  decreases steps

  if steps > 0 and was.aliases.row(newer)?.replaces is some(last) {
    same_links_same_line(was, now, last, older, steps - 1)
  }
}

spec fn was_told(was: State, now: State, name: Name, sender: Domain) -> Bool {
  was.aliases.row(name) is some(earlier)
    and now.aliases.row(name) is some(later)
    and later.has_noted_move(earlier, sender)
}

spec fn is_untouched(was: State, now: State, name: Name) -> Bool {
  now.aliases.row(name) == was.aliases.row(name)
}

// Tells the aliases that `name` has replaced that `domain` now writes to it. There may be several,
// as when a replacement leaked before everyone had moved to it.
fn note_moved(edit state: State, edit tx: Tx, here: Site, name: Name, domain: Domain) {
  claim every other: Name {
    if has_replaced(old state, name, other, 20) {
      was_told(old state, state, other, domain)
    } else {
      is_untouched(old state, state, other)
    }
  }

  claim only_closes(old state, state)

  var newer = name
  for done in 0..max_generations {
    // Each step may close one alias, and then adds that one's notice.
    invariant only_closes(old state, state)
    invariant every other: Name {
      is_due = has_replaced(old state, name, other, max_generations)
      is_to_come = has_replaced(old state, newer, other, max_generations - done)
      if is_due {
        was_told(old state, state, other, domain)
          or (is_to_come and is_untouched(old state, state, other))
      } else {
        not is_to_come and is_untouched(old state, state, other)
      }
    }

    invariant every any_name: Name {
      keeps_owners_choices((old state).aliases.row(any_name), state.aliases.row(any_name))
    }

    some(some(older)) = state.aliases.read(newer, alias => alias.replaces) else return
    alias = state.alias_named(older)
    if alias.replaced_by != newer { return }  // Its owner has called that move off.
    note_one_moved(edit state, edit tx, here, older, alias, domain)
    newer = older
  }
}

fn note_one_moved(
  edit state: State,
  edit tx: Tx,
  here: Site,
  name: Name,
  take alias: Alias,
  domain: Domain,
) {
  proved require identical(state.aliases.row(name), some(alias))
  claim was_told(old state, state, name, domain)
  claim state.aliases.differs_only_at(old state.aliases, name)
  claim only_closes(old state, state)

  was_moving = alias.status == :moving
  alias.note_moved(domain)
  save(edit state, name, alias)
  if was_moving and alias.status == :closed { state.notices.add_closed(edit tx, here, name, alias) }
}

// The only statuses that change are of moves that close, and the only new notices are of those.
spec fn only_closes(was: State, now: State) -> Bool {
  every key: (Name, Slot) {
    (earlier, later) = (was.aliases.row(key.0), now.aliases.row(key.0))
    has_closed = earlier?.status == :moving and later?.status == :closed
    (has_closed or earlier?.status == later?.status)
      and if has_closed and key.1 == closed_slot {
        was.notices.rows.row(key) is none
          and now.notices.rows.row(key) is some(notice)
          and notice.kind == :closed
          and notice.owner == earlier?.owner
          and not notice.is_sent
      } else {
        identical(was.notices.rows.row(key), now.notices.rows.row(key))
      }
  }
}

spec fn keeps_owners_choices(was: Alias?, now: Alias?) -> Bool {
  was?.owner == now?.owner
    and was?.pins == now?.pins
    and was?.replaces == now?.replaces
    and (was?.status == :retired) == (now?.status == :retired)
}

// No notice is changed or dropped, and each new one tells of what happened to its alias.
spec fn adds_only_news(was: State, now: State) -> Bool {
  every key: (Name, Slot) {
    identical(was.notices.rows.row(key), now.notices.rows.row(key))
      or (was.notices.rows.row(key) is none
        and now.notices.rows.row(key) is some(notice)
        and tells_of(notice, key.1, was.aliases.row(key.0)?.status, now.aliases.row(key.0)?.status)
        and notice.owner == now.aliases.row(key.0)?.owner)
  }
}

// Each alias whose status has changed has a new notice of that.
spec fn tells_every_change(was: State, now: State) -> Bool {
  every name: Name {
    (earlier, later) = (was.aliases.row(name)?.status, now.aliases.row(name)?.status)
    slot = if later == :closed { closed_slot } else { leaked_slot }
    earlier == later
      or (was.notices.rows.row((name, slot)) is none
        and now.notices.rows.row((name, slot)) is not none)
  }
}

proof fn closings_are_news(was: State, now: State) {
  require only_closes(was, now)
  require every name: Name { was.aliases.row(name)?.owner == now.aliases.row(name)?.owner }
  claim adds_only_news(was, now), tells_every_change(was, now)
}

// Most mail changes nothing, and then needn't wait for the disk.
fn save(edit state: State, name: Name, alias: Alias) {
  if state.aliases.get(name) != alias { state.aliases.put(name, alias) }
}

fn refusal(reason: Verdict) -> Answer { Answer { accept: false, reason } }
