// The stored data, and the rules that every change to it has to follow.
import server/saved_state { Tx }
import server/store
import ./accounts
import ./alias { Alias, Status }
import ./blocks { Blocks }
import ./delivery_firms
import ./domains { Domain }
import ./forwarding { Forwards }
import ./names { Name }
import ./notices { Notice, Notices, Slot, closed_slot, kind_in, leaked_slot }

// Who a change is for when the mail server makes it, or a move stalls. No member has this id.
pub const mail_server_id = "mail:server"

pub data AliasIndexes {
  owner: store.Index<Text>,
  owner_and_status: store.Index<(Text, Text)>,
  sender_and_shop: store.Index<(Domain, Domain)>,
  offer: store.Index<Name>,
  stalls: store.Due,
}

pub AliasIndexes is store.Indexes<Name, Alias> {
  fn add_keys(edit self, _name: Name, alias: Alias) {
    @owner.add(alias.owner)
    @owner_and_status.add((alias.owner, alias.status.name))
    for sender in delivery_firms.witnessed_by(alias) { @sender_and_shop.add((sender, alias.shop)) }
    if alias.offer is some(offered) { @offer.add(offered) }
    @stalls.add(alias.next_stall_check())
  }
}

pub type State {
  // A row is never removed, which is what keeps its name from being given out again.
  pub aliases: store.Table<Name, Alias, store.InMemory, AliasIndexes> = store.Table(),
  pub forwards: Forwards = Forwards(),
  pub notices: Notices = Notices(),
  pub blocks: Blocks = Blocks(),
}

pub State is store.Tables

pub const database = saved_state.Database<State>.new()

// These two are for a name that came from the stored data, and not from a request.
pub fn State.alias_named(self, name: Name) -> Alias { never_removed(@aliases.get(name)) }

// This doesn't copy the alias, which may be large.
pub fn State.shop_of(self, name: Name) -> Domain {
  never_removed(@aliases.read(name, alias => alias.shop))
}

fn never_removed<T>(take found: T?) -> T { found else panic("an alias is never removed") }

// A removal has to work on a server that's full, where one change gets little memory. An alias may
// take 60 KB, and a forward a few hundred bytes.
const aliases_per_batch = 10
const forwards_per_batch = 500

// Retires some of a removed member's aliases, or else forgets where some of them led. The library
// calls it as that member, again and again until it returns false.
pub fn State.remove_member(edit self, edit tx: Tx, _member_id: Str) -> Bool {
  // A new table won't compile until it's listed here.
  State { aliases: _, forwards: _, notices: _, blocks: _ } = self

  // The forwards go last, since an alias that still has mail or notices may lead through any.
  @retire_some(tx.user_id) or @drop_some_forwards(tx.user_id)
}

// Returns false if all of the member's aliases were retired already.
fn State.retire_some(edit self, member_id: Str) -> Bool {
  batch = Status.all.filter(status => status != :retired).flat_map(status => {
    rows = @aliases.all_with_key(it => it.owner_and_status, (member_id, status.name))
    rows.limit(aliases_per_batch).keys()
  })

  for name in batch.first_items(aliases_per_batch) {
    invariant every other: Name {
      (was, now) = ((old @aliases).row(other), @aliases.row(other))
      is_retired = was?.owner == member_id and now?.owner == member_id and now?.status == :retired
      identical(was, now) or (is_retired and was?.replaces == now?.replaces)
    }

    invariant every other: Name {
      identical((old @aliases).row(other), @aliases.row(other))
        or @notices.rows.count_in(:under(other)) == 0
    }

    invariant every key: (Name, Slot) {
      identical(@notices.rows.row(key), (old @notices).rows.row(key))
        or (@notices.rows.row(key) is none and @aliases.row(key.0)?.status == :retired)
    }

    var alias = @aliases.get(name) else panic("the index has just found it")
    if alias.owner != member_id { panic("the index is by owner") }
    alias.retire()
    @aliases.put(name, alias)
    @notices.drop_all_of(name)
  }

  not batch.is_empty()
}

// Returns false if the member had none left.
fn State.drop_some_forwards(edit self, member_id: Str) -> Bool {
  var batch = List<Name>()
  for row in @aliases.all_with_key(it => it.owner, member_id) {
    if @forwards.targets.has(row.key()) { batch.push(row.key()) }
    if batch.size == forwards_per_batch { break }
  }

  for name in batch {
    invariant every other: Name {
      target = @forwards.targets.row(other)
      identical(target, (old @forwards).targets.row(other))
        or (target is none and @aliases.row(other)?.owner == member_id)
    }

    if @aliases.get(name)?.owner != member_id { panic("the index is by owner") }
    @forwards.remove(name)
  }

  not batch.is_empty()
}

// Whether a change that takes an alias from `was` to `now` may put this new notice in this slot.
pub fn tells_of(notice: Notice, slot: Slot, was: Status?, now: Status?) -> Bool {
  has_happened = match notice.kind {
    :leaked => was == :open and now == :confined
    :turned_away => was is some(:confined | :moving | :closed) and now == was
    :stalled => was == :moving and now == :moving
    :closed => was == :moving and now == :closed
  }

  has_happened and notice.kind == kind_in(slot) and not notice.is_sent
}

pub State is saved_state.Stored {
  keeps_members = true

  fn rules(before: State, after: State, edit tx: Tx) {
    State { aliases, forwards, notices, blocks } = after

    same_owner = aliases.all_changes(before.aliases, (_, was, now) => {
      now?.owner == (was?.owner else tx.user_id)
    })

    kept_same_owner =
      tx.keeps_rule("an alias belongs for ever to the member who made it", same_owner)
    proved require kept_same_owner

    stays_retired = aliases.all_changes(before.aliases, (_, was, now) => {
      was?.status != :retired or now?.status == :retired
    })

    kept_stays_retired = tx.keeps_rule("a retired alias stays retired", stays_retired)
    proved require kept_stays_retired

    owner_decides = aliases.all_changes(before.aliases, (_, was, now) => {
      now?.owner == tx.user_id
        or ((was?.status == :retired) == (now?.status == :retired) and was?.pins == now?.pins)
    })

    kept_owner_decides =
      tx.keeps_rule("only its owner retires an alias or sets its pins", owner_decides)
    proved require kept_owner_decides

    pins_last = aliases.all_changes(before.aliases, (_, was, now) => {
      was is not some(earlier) or (now is some(later) and later.keeps_pins_of(earlier))
    })

    kept_pins_last = tx.keeps_rule("a pin lasts until it's unpinned or retired", pins_last)
    proved require kept_pins_last

    // So no alias is its own replacement, and mail for one member's never closes another's.
    replaces_older = aliases.all_changes(before.aliases, (_, was, now) => {
      if was is not none {
        now?.replaces == was?.replaces
      } else {
        now?.replaces is not some(older) or before.aliases.get(older)?.owner == now?.owner
      }
    })

    kept_replaces_older =
      tx.keeps_rule("an alias replaces only an older one of its owner's", replaces_older)
    proved require kept_replaces_older

    // Taking up an offer ends it, so the replacement itself passes.
    spares_offers = aliases.all_changes(before.aliases, (name, was, _) => {
      was is not none or aliases.count_by(it => it.offer, name) == 0
    })

    kept_spares_offers =
      tx.keeps_rule("no new alias has a name that's still on offer", spares_offers)
    proved require kept_spares_offers

    spares_reserved = aliases.all_changes(before.aliases, (name, was, _) => {
      was is not none or not name.is_reserved() or tx.role >= accounts.admin_role
    })

    kept_spares_reserved =
      tx.keeps_rule("only the admin makes an alias with a reserved name", spares_reserved)
    proved require kept_spares_reserved

    by_owner = aliases.all_old_rows(before.aliases, alias => alias.owner == tx.user_id)
    kept_by_owner =
      tx.keeps_rule("no other member changes an alias", by_owner or tx.user_id == mail_server_id)
    proved require kept_by_owner

    own_forwards = forwards.targets.all_changes(before.forwards.targets, (name, _, target) => {
      aliases.get(name)?.owner == tx.user_id
        and (target is not some(:alias(next)) or aliases.get(next)?.owner == tx.user_id)
    })

    kept_own_forwards = tx.keeps_rule(
      "a member forwards only their own aliases, and through no one else's",
      own_forwards,
    )

    proved require kept_own_forwards

    is_news = notices.rows.all_changes(before.notices.rows, ((name, slot), was, now) => {
      was is not none
        or (tx.user_id == mail_server_id
          and now is some(notice)
          and notice.owner == aliases.get(name)?.owner
          and tells_of(notice, slot, before.aliases.get(name)?.status, aliases.get(name)?.status))
    })

    kept_is_news = tx.keeps_rule("a new notice tells an alias's owner what happened", is_news)
    proved require kept_is_news

    is_told = aliases.all_changes(before.aliases, (name, was, now) => {
      slot = if now?.status == :closed { closed_slot } else { leaked_slot }
      now?.owner == tx.user_id
        or now?.status == was?.status
        or (notices.rows.has((name, slot)) and not before.notices.rows.has((name, slot)))
    })

    kept_is_told = tx.keeps_rule("mail confines or closes no alias without a notice", is_told)
    proved require kept_is_told

    notices_last = notices.rows.all_changes(before.notices.rows, ((name, _), was, now) => {
      match (was, now) {
        (none, _) => true
        (some(earlier), some(later)) => tx.user_id == mail_server_id
          and later == Notice { ..earlier, is_sent: true }
        (some(_), none) => aliases.get(name)?.status is some(:open | :retired)
      }
    })

    kept_notices_last = tx.keeps_rule(
      "a notice is only marked sent, by the mail server, until its alias is reopened or retired",
      notices_last,
    )

    proved require kept_notices_last

    notices_go = aliases.all_changes(before.aliases, (name, was, now) => {
      was is none
        or now?.status == was?.status
        or now?.status is not some(:open | :retired)
        or notices.rows.count_under(name) == 0
    })

    kept_notices_go = tx.keeps_rule("reopening or retiring an alias drops its notices", notices_go)
    proved require kept_notices_go

    by_admin = blocks.domains.all_changes(before.blocks.domains, (_, _, _) => {
      tx.role >= accounts.admin_role
    })

    kept_by_admin = tx.keeps_rule("only the admin changes the list of blocked domains", by_admin)
    proved require kept_by_admin

    if not tx.skips_proof {
      proved require if before.forwards.has_no_loop() { forwards.has_no_loop() }
    }
  }
}
