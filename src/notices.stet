// What owners are told about their aliases. Only this module can make, change or drop a notice.
import json { Json }
import server/saved_state { Tx }
import server/store
import ./alias { Alias, Known }
import ./domains { Domain }
import ./names { Name }
import ./site { Site }

pub type Kind = leaked | turned_away | stalled | closed
pub Kind is Json

pub data Notice {
  id: Text,  // A later notice's sorts after an earlier one's.
  owner: Text,
  kind: Kind,
  address: Text,
  at: Moment,
  domains: List<Domain>,
  is_sent: Bool = false,
}

// Each of an alias's notices has a slot of its own, so there's no room for a 14th.
pub type Slot = Int where 0 <= it < 13

pub const leaked_slot: Slot = 0
const stalled_slot: Slot = 1
pub const closed_slot: Slot = 2
const turned_away_slots: List<Slot> = [3, 4, 5, 6, 7, 8, 9, 10, 11, 12]

pub table kind_in(slot: Slot) -> Kind {
  0    => :leaked
  1    => :stalled
  2    => :closed
  else => :turned_away
}

pub data NoticeIndexes { owner_and_id: store.Index<(Text, Text)>, unsent_id: store.Index<Text> }

pub NoticeIndexes is store.Indexes<(Name, Slot), Notice> {
  fn add_keys(edit self, _key: (Name, Slot), notice: Notice) {
    @owner_and_id.add((notice.owner, notice.id))
    if not notice.is_sent { @unsent_id.add(notice.id) }
  }
}

pub type Notices {
  pub readonly rows: store.Table<(Name, Slot), Notice, store.InMemory, NoticeIndexes> =
    store.Table(),
}

pub Notices is store.Tables

pub fn Notices.new() -> Notices { Notices {} }

pub fn Notices.add_leaked(
  edit self,
  edit tx: Tx,
  here: Site,
  name: Name,
  alias: Alias,
  burst: [Domain],
) {
  claim @rows.row((name, leaked_slot)) is some(notice)
    and every domain: Domain { notice.domains.has(domain) == burst.has(domain) }

  @rows.insert((name, leaked_slot), new_notice(edit tx, here, name, alias, :leaked, burst))
}

pub fn Notices.add_stalled(edit self, edit tx: Tx, here: Site, name: Name, alias: Alias) {
  claim @rows.row((name, stalled_slot)) is some(notice) and every domain: Domain {
    notice.domains.has(domain) == alias.known.has(Known { domain, habit: :writes_here })
  }

  awaited = alias.awaited_domains()
  @rows.insert((name, stalled_slot), new_notice(edit tx, here, name, alias, :stalled, awaited))
}

pub fn Notices.add_closed(edit self, edit tx: Tx, here: Site, name: Name, alias: Alias) {
  claim @rows.row((name, closed_slot)) is some(notice) and every domain: Domain {
    notice.domains.has(domain)
      == any known in alias.known { known.domain == domain and known.habit.has_moved }
  }

  moved = alias.moved_domains()
  @rows.insert((name, closed_slot), new_notice(edit tx, here, name, alias, :closed, moved))
}

// Does nothing if the alias has one for this sender's base already, or has ten.
pub fn Notices.add_turned_away(
  edit self,
  edit tx: Tx,
  here: Site,
  name: Name,
  alias: Alias,
  sender: Domain,
) {
  spec is_new = every slot in 3..13 { (old @rows).row((name, slot))?.domains != [sender.base()] }
  spec has_room = any slot in 3..13 { (old @rows).row((name, slot)) is none }
  claim if is_new and has_room {
    any slot in 3..13 {
      @rows.row((name, slot))?.domains == [sender.base()]
        and @rows.differs_only_at(old @rows, (name, slot))
    }
  } else {
    identical(self, old self)
  }

  claim every key: (Name, Slot) {
    identical(@rows.row(key), (old @rows).row(key))
      or (key.0 == name
        and (old @rows).row(key) is none
        and @rows.row(key) is some(notice)
        and notice.kind == :turned_away
        and kind_in(key.1) == :turned_away
        and notice.owner == alias.owner
        and not notice.is_sent)
  }

  bases: List<Domain> = [sender.base()]
  if turned_away_slots.any(slot => @rows.get((name, slot))?.domains == bases) { return }
  free = turned_away_slots.first_where(slot => not @rows.has((name, slot))) else return
  @rows.insert((name, free), new_notice(edit tx, here, name, alias, :turned_away, bases))
}

fn new_notice(
  edit tx: Tx,
  here: Site,
  name: Name,
  alias: Alias,
  kind: Kind,
  domains: [Domain],
) -> Notice {
  Notice {
    id: tx.new_id(),
    owner: alias.owner,
    kind,
    address: here.address_of(name),
    at: tx.now,
    domains: domains.sorted(),
  }
}

// Does nothing if no unsent notice has this id.
pub fn Notices.mark_sent(edit self, id: Str) {
  claim every key: (Name, Slot) {
    (old @rows).row(key)?.id == id or identical(@rows.row(key), (old @rows).row(key))
  }

  [key] = @rows.all_with_key(it => it.unsent_id, id).keys() else return
  _ = @rows.update(key, notice => { notice.is_sent = true })
}

pub fn Notices.drop_all_of(edit self, name: Name) { _ = @rows.remove_range(:under(name)) }
