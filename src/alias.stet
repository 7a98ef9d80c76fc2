// One alias: the permission that a member has given to one shop. Nothing here reads the clock or
// the store, and only this module can change an alias.
import json { Json }
import server/store
import ./domains { Domain }

pub type Status = open | retired
pub Status is Json

pub type Alias {
  pub readonly owner: Text,
  pub readonly shop: Domain,
  pub readonly status: Status = :open,
}

pub Alias is store.Row, Equal

pub fn Alias.new(owner: Str, shop: Domain) -> Alias { Alias { owner, shop } }

// Revokes the permission for good.
pub fn Alias.retire(edit self) { @status = :retired }
