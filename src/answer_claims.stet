// What `answer` is proved to do. Keep these apart from its code, or one slip would change both.
//
// Throughout, a mail is `from` a sender `to` an alias's name, and takes the stored data from
// `before` to `after`.
part of mail_routes

// ## Terms

// The name that a mail is for, if it's at our domain.
spec fn addressee(here: Site, recipient: Address?) -> Name? {
  if recipient is some(address) and address.domain == here.domain {
    names.parse(addresses.unquoted(address.local))
  } else {
    none
  }
}

spec fn is_listed(state: State, from: Address?) -> Bool {
  from is some(address) and state.blocks.lists(address.domain)
}

// ## What it answers

// Each status takes just the senders that it should, and trusted mail confines no alias.
spec fn accepts_by_status(
  before: State,
  after: State,
  from: Address?,
  to: Name?,
  given: Answer,
) -> Bool {
  if to is some(name) and before.aliases.row(name) is some(was) {
    is_trusted = was.has_pinned(from) or was.knows(from)
    is_from_firm = from is some(address) and delivery_firms.is_firm(before, address.domain)
    match was.status {
      _ if is_listed(before, from) and not was.has_pinned(from) => not given.accept
      :open if is_trusted or is_from_firm =>
        given.accept and after.aliases.row(name)?.status == :open
      :open => given.accept == (after.aliases.row(name)?.status == :open)
      :confined | :moving => given.accept == is_trusted
      :closed => given.accept == was.has_pinned(from)
      :retired => not given.accept
    }
  } else {
    not given.accept
  }
}

// A block never shuts out a pinned sender.
spec fn is_blocked_mail(before: State, from: Address?, to: Name?) -> Bool {
  is_listed(before, from)
    and to is some(name)
    and before.aliases.row(name) is some(was)
    and was.status != :retired
    and not was.has_pinned(from)
}

// Its owner can test an open alias from the mailbox that it leads to.
spec fn is_test_mail(before: State, after: State, from: Address?, to: Name?) -> Bool {
  to is some(name)
    and before.aliases.row(name) is some(was)
    and was.status == :open
    and not (was.has_pinned(from) or was.knows(from) or is_listed(before, from))
    and from is some(address)
    and address.domain == after.forwards.mailbox_of(name).domain
    and addresses.unquoted(address.local.lower_ascii())
      == addresses.unquoted(after.forwards.mailbox_of(name).local.lower_ascii())
}

// Accepted mail goes to the mailbox at the end of its alias's forwards, and other mail nowhere.
spec fn delivers_to_mailbox(after: State, to: Name?, given: Answer) -> Bool {
  if given.accept and to is some(name) {
    given.deliver_to == after.forwards.mailbox_of(name).spelled()
  } else {
    given.deliver_to is none
  }
}

// ## What it saves

spec fn changes_no_alias(before: State, after: State) -> Bool {
  every name: Name { is_untouched(before, after, name) }
}

// No mail makes or removes an alias, or changes what its owner chose.
spec fn keeps_every_owners_choices(before: State, after: State) -> Bool {
  every name: Name {
    keeps_owners_choices(before.aliases.row(name), after.aliases.row(name))
  }
}

// Mail confines an alias only for three bases that it doesn't know and that aren't delivery firms,
// and its notice blames no others.
spec fn confines_only_for_burst(before: State, after: State, to: Name?, now: Moment) -> Bool {
  if to is some(name)
      and before.aliases.row(name) is some(was)
      and was.status == :open
      and after.aliases.row(name) is some(saved)
      and saved.status != :open {
    after.notices.rows.row((name, leaked_slot)) is some(notice)
      and has_three(notice.domains)
      and every base in notice.domains {
        saved.is_recent(base, now)
          and not was.knows_domain(base)
          and not delivery_firms.is_firm(before, base)
      }
  }
}

// Nobody becomes known once the opening period is over, or while the alias isn't open.
spec fn learns_only_while_new(before: State, after: State, to: Name?, now: Moment) -> Bool {
  if to is some(name)
      and before.aliases.row(name) is some(was)
      and (was.status != :open or now >= was.learns_until) {
    after.aliases.row(name)?.known.size == was.known.size
  }
}

// A known sender that still uses an alias is saved as doing so, and no other mark is undone.
// (`State.rules` sees to it that an alias never replaces itself.)
spec fn records_who_wrote(
  before: State,
  after: State,
  from: Address?,
  to: Name?,
  given: Answer,
) -> Bool {
  if given.reason != :blocked
      and to is some(name)
      and before.aliases.row(name) is some(was)
      and not has_replaced(before, name, name, 20) {
    after.aliases.row(name) is some(saved)
      and saved.has_noted_mail(was, from)
      and (given.reason != :learned or saved.has_just_learned(from))
  }
}

// Accepted mail, unless it's a test, counts as a move for the aliases that its own has replaced, up
// to 20 back. No other alias changes.
spec fn records_who_moved(
  before: State,
  after: State,
  from: Address?,
  to: Name?,
  given: Answer,
) -> Bool {
  every other: Name {
    if given.accept
        and given.reason != :own_mailbox
        and from is some(address)
        and to is some(name)
        and has_replaced(before, name, other, 20) {
      other == name or has_saved_move(before, after, other, address.domain)
    } else {
      other == to or is_untouched(before, after, other)
    }
  }
}
