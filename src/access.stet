// Who may see an alias. Members' routes get one only through this.
import error
import ./alias { Alias }
import ./names { Name }
import ./state { State }

// Someone else's alias gets 404, as if it didn't exist.
pub fn own_alias(state: State, member_id: Str, name: Name) -> Alias {
  claim succeeds == (state.aliases.row(name) is some(row) and row.owner == member_id)
  claim if succeeds { identical(state.aliases.row(name), some(result)) }

  alias = error.found(state.aliases.get(name))
  if alias.owner != member_id { fail error.not_found() }
  alias
}
