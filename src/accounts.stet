// The family's accounts. The admin makes them, since a stranger who could sign up would get
// addresses at the family's domain.
import error
import json { Json }
import server/account
import server/http { Anyone, Created, NoLimit, Request, Response, SignedIn, Staff }
import server/members
import server/verbs { Verbs }
import ./state { database, State }

pub const admin_role = 1

pub fn add_routes(edit router: http.Router<Text>) {
  router.write("POST /logout", log_out)
  router.write("DELETE /members/:name", remove_member)

  // These hash a password, so they get a longer time limit.
  router.with(members.slow, group => {
    group.write("POST /login", log_in)
    group.write("POST /password", change_password)
    group.write("POST /members", add_member)
    group.write("PUT /members/:name/password", reset_password)
  })

  database.background(edit router, operator => {
    members.clean_up_removed(operator, database, State.remove_member)
  })
}

// server/members limits the rate of logins itself.
fn log_in(_: Anyone<NoLimit>, request: Request) -> Response {
  members.log_in_by_name(request, database)
}

fn log_out(caller: SignedIn<Text>, request: Request) -> Response {
  members.log_out(request, caller, database)
}

data PasswordChange is Json { old_password: account.Password, password: account.Password }

fn change_password(caller: SignedIn<Text>, request: Request, change: PasswordChange) -> Response {
  members.new_password(
    request,
    caller,
    change.old_password,
    change.password,
    database,
    (_, member) => { member.to_response() },
  )
}

data NewMember is Json { name: Text, password: Text }

fn add_member(admin: Staff<Text>, request: Request, new: NewMember) -> Response {
  hash = members.hash_password(new.password, database)
  database.write(request, admin, (_, tx) => {
    members.add_account(edit tx, new.name, hash, database).to_member().to_response(201)
  })
}

data NewPassword is Json { password: Text }

fn reset_password(admin: Staff<Text>, request: Request, name: Str, new: NewPassword) -> Response {
  hash = members.hash_password(new.password, database)
  database.write(request, admin, (_, tx) => {
    member = error.found(tx.members.any_by_name(name))
    members.set_password(edit tx, member.id, hash, members.as_staff(admin), database)
    http.empty(204)
  })
}

fn remove_member(admin: Staff<Text>, request: Request, name: Str) -> Response {
  database.write(request, admin, (_, tx) => {
    member = error.found(tx.members.any_by_name(name))
    members.remove_account(edit tx, member.id, members.as_staff(admin), database)
    http.empty(204)
  })
}
