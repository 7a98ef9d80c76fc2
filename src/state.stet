// The stored data. src/rules.stet has the rules that every change to it has to follow.
part removal, rules

import server/saved_state { Tx }
import server/store
import ./accounts
import ./alias { Alias, Status }
import ./blocks { Blocks }
import ./delivery_firms
import ./domains { Domain }
import ./forwarding { Forwards }
import ./names { Name }
import ./notices { Notice, Notices, Slot, closed_slot, kind_in, leaked_slot }

// Who a change is for when the mail server makes it, or a move stalls. No member has this id.
pub const mail_server_id = "mail:server"

pub data AliasIndexes {
  owner: store.Index<Text>,
  owner_and_status: store.Index<(Text, Text)>,
  sender_and_shop: store.Index<(Domain, Domain)>,
  offer: store.Index<Name>,
  stalls: store.Due,
}

pub AliasIndexes is store.Indexes<Name, Alias> {
  fn add_keys(edit self, _name: Name, alias: Alias) {
    @owner.add(alias.owner)
    @owner_and_status.add((alias.owner, alias.status.name))
    for sender in delivery_firms.witnessed_by(alias) { @sender_and_shop.add((sender, alias.shop)) }
    if alias.offer is some(offered) { @offer.add(offered) }
    @stalls.add(alias.next_stall_check())
  }
}

pub type State {
  // A row is never removed, which is what keeps its name from being given out again.
  pub aliases: store.Table<Name, Alias, store.InMemory, AliasIndexes> = store.Table(),
  pub forwards: Forwards = Forwards(),
  pub notices: Notices = Notices(),
  pub blocks: Blocks = Blocks(),
}

pub State is store.Tables

pub const database = saved_state.Database<State>.new()

// These two are for a name that came from the stored data, and not from a request.
pub fn State.alias_named(self, name: Name) -> Alias { never_removed(@aliases.get(name)) }

// This doesn't copy the alias, which may be large.
pub fn State.shop_of(self, name: Name) -> Domain {
  never_removed(@aliases.read(name, alias => alias.shop))
}

fn never_removed<T>(take found: T?) -> T { found else panic("an alias is never removed") }
