// The stored data, and the rules that every change to it has to follow.
import server/saved_state { Tx }
import server/store
import ./alias { Alias }
import ./names { Name }

pub data AliasIndexes { owner: store.Index<Text> }

pub AliasIndexes is store.Indexes<Name, Alias> {
  fn add_keys(edit self, _name: Name, alias: Alias) { @owner.add(alias.owner) }
}

pub type State {
  // A row is never removed, which is what keeps its name from being given out again.
  pub aliases: store.Table<Name, Alias, store.InMemory, AliasIndexes> = store.Table(),
}

pub State is store.Tables

pub const database = saved_state.Database<State>.new()

pub State is saved_state.Stored {
  keeps_members = true

  fn rules(before: State, after: State, edit tx: Tx) {
    State { aliases } = after

    keeps_owner = aliases.all_changes(before.aliases, (_, was, now) => {
      now?.owner == (was?.owner else tx.user_id)
    })

    tx.guard_rule("an alias belongs for ever to the member who made it", keeps_owner)
  }
}
