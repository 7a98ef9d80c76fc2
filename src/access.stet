// Who may do what. Members' routes get an alias only through this.
import error
import ./accounts
import ./alias { Alias }
import ./names { Name }
import ./state { mail_server_id, State }

// Someone else's alias gets 404, as if it didn't exist.
pub fn own_alias(state: State, member_id: Str, name: Name) -> Alias {
  claim succeeds == (state.aliases.row(name) is some(row) and row.owner == member_id)
  claim if succeeds { identical(state.aliases.row(name), some(result)) }

  alias = error.found(state.aliases.get(name))
  if alias.owner != member_id { fail error.not_found() }
  alias
}

// Nobody else can sign in to the routes that call these two. But the proof of `State.rules` can't
// see that, so their changes ask again.
pub fn require_mail_server(user_id: Str) {
  if user_id != mail_server_id { fail error.forbidden() }
}

pub fn require_admin(role: Int) {
  if role < accounts.admin_role { fail error.forbidden() }
}
