// The routes by which members look after their aliases.
import error
import json { Json }
import server/http { Created, Request, Response, SignedIn }
import server/verbs { Verbs }
import ./access
import ./accounts
import ./alias { Alias, Status, Refusal }
import ./domains
import ./forwarding { Target }
import ./inputs { PageSize }
import ./names { Name }
import ./pins { Pin }
import ./site { Site }
import ./state { database, State }
import ./views { AliasView }

// Retired aliases count too, since they're kept for ever.
const max_aliases_per_member = 10_000

pub fn add_routes(edit router: http.Router<Text>) {
  router.read("GET /aliases", list)
  router.write("POST /aliases", create)
  router.read("GET /aliases/:name", show)
  router.write("PUT /aliases/:name/forward", change_forward)
  router.write("POST /aliases/:name/pin", pin)
  router.write("POST /aliases/:name/unpin", unpin)
  router.write("POST /aliases/:name/forget", forget)
  router.write("POST /aliases/:name/confine", confine)
  router.write("POST /aliases/:name/replace", replace_alias)
  router.write("POST /aliases/:name/reopen", reopen)
  router.write("POST /aliases/:name/retire", retire)
}

data Wanted is http.Query { status: Status?, from: Text = "", limit: PageSize = 50 }

data AliasPage { aliases: List<AliasView>, next: Text? }
AliasPage is Json { writes_null = true }

fn list(caller: SignedIn<Text>, request: Request, wanted: Wanted) -> AliasPage {
  here = site.current()
  database.read(request, state => {
    rows = if wanted.status is some(status) {
      state.aliases.all_with_key(it => it.owner_and_status, (caller.id, status.name))
    } else {
      state.aliases.all_with_key(it => it.owner, caller.id)
    }

    page = rows.page(
      wanted.from,
      wanted.limit,
      (name, _) => views.of_alias(state, here, caller.id, name),
    )
    AliasPage { aliases: page.items, next: page.next }
  })
}

// Handlers take the path's name as text, since a `Name` parameter would refuse capitals.
fn name_in_path(text: Str) -> Name { error.found(names.parse(text)) }

fn show(caller: SignedIn<Text>, request: Request, name: Str) -> AliasView {
  (here, alias_name) = (site.current(), name_in_path(name))
  database.read(request, state => views.of_alias(state, here, caller.id, alias_name))
}

data NewAlias is Json { shop: Text, forward_to: Text, name: Text? }

fn create(caller: SignedIn<Text>, request: Request, new: NewAlias) -> Response {
  here = site.current()
  shop = inputs.domain_in("shop", new.shop)
  target = chosen_target(here, new.forward_to)
  name = if new.name is some(text) { chosen_name(text) } else { names.random_for(shop) }
  database.write(request, caller, (state, tx) => {
    add(edit state, tx.role, name, Alias(tx.user_id, shop, tx.now))
    forward(edit state, tx.user_id, name, target)
    Created(views.of_alias(state, here, tx.user_id, name)).respond()
  })
}

fn chosen_name(text: Str) -> Name {
  error.check_field("name", names.parse(text), "must be up to 64 letters, digits, dots, - and _")
}

fn add(edit state: State, role: Int, name: Name, take alias: Alias) {
  if name.is_reserved() and role < accounts.admin_role {
    fail error.forbidden("only the admin may have that name", code: "name_reserved")
  }

  if state.aliases.has(name) {
    fail error.conflict("that name has been used", code: "name_taken")
  }

  if state.aliases.count_by(it => it.owner, alias.owner) >= max_aliases_per_member {
    fail error.conflict("you have too many aliases", code: "too_many_aliases")
  }

  state.aliases.insert(name, alias)

  // This is asked of the table as it will be saved, as `State.rules` does.
  if state.aliases.count_by(it => it.offer, name) > 0 {
    fail error.conflict("that name is on offer as a replacement", code: "name_taken")
  }
}

data NewForward is Json { forward_to: Text }

fn change_forward(
  caller: SignedIn<Text>,
  request: Request,
  name: Str,
  new: NewForward,
) -> Response {
  (here, alias_name) = (site.current(), name_in_path(name))
  target = chosen_target(here, new.forward_to)
  database.write(request, caller, (state, tx) => {
    _ = access.own_alias(state, tx.user_id, alias_name)
    forward(edit state, tx.user_id, alias_name, target)
    http.json_of(200, views.of_alias(state, here, tx.user_id, alias_name))
  })
}

fn chosen_target(here: Site, text: Str) -> Target {
  error.check_field("forward_to", here.parse_target(text), "must be an email address")
}

fn forward(edit state: State, member_id: Str, name: Name, target: Target) {
  if target is :alias(next) and state.aliases.get(next)?.owner != member_id {
    fail error.conflict("you have no such alias to forward to", code: "unknown_target")
  }

  state.forwards.set(name, target) catch forwarding.WouldLoop(_) {
    fail error.conflict("mail would go round in a circle", code: "would_loop")
  }
}

data PinnedSender is Json { sender: Text }

fn pin(caller: SignedIn<Text>, request: Request, name: Str, body: PinnedSender) -> Response {
  claim before Alias.pin(_, given) { pins.parse_stored(body.sender) == given }

  parsed = pins.parse_new(body.sender) catch pins.NotOneMailbox(_) {
    refusal = error.bad_request("give one address, or just the domain for everyone there")
    fail error.with_field(refusal, "sender")
  }

  sender = readable_pin(parsed)
  change_alias(caller, request, name, alias => alias.pin(sender))
}

fn unpin(caller: SignedIn<Text>, request: Request, name: Str, body: PinnedSender) -> Response {
  claim before Alias.unpin(_, given) { pins.parse_stored(body.sender) == given }

  sender = readable_pin(pins.parse_stored(body.sender))
  change_alias(caller, request, name, alias => alias.unpin(sender))
}

fn readable_pin(take parsed: Pin?) -> Pin {
  error.check_field("sender", parsed, "must be a domain name or an email address")
}

data KnownDomain is Json { domain: Text }

fn forget(caller: SignedIn<Text>, request: Request, name: Str, known: KnownDomain) -> Response {
  claim before Alias.forget(_, given) { domains.parse(known.domain) == given }

  domain = inputs.domain_in("domain", known.domain)
  change_alias(caller, request, name, alias => alias.forget(domain))
}

fn confine(caller: SignedIn<Text>, request: Request, name: Str) -> Response {
  change_alias(caller, request, name, alias => alias.confine(names.random_for(alias.shop)))
}

fn replace_alias(caller: SignedIn<Text>, request: Request, name: Str) -> Response {
  (here, alias_name) = (site.current(), name_in_path(name))
  database.write(request, caller, (state, tx) => {
    var alias = access.own_alias(state, tx.user_id, alias_name)
    (new_name, replacement) = alias.replace(alias_name, tx.now) catch refusal {
      fail error_for(refusal)
    }

    state.aliases.put(alias_name, alias)
    add(edit state, tx.role, new_name, replacement)
    forward(edit state, tx.user_id, new_name, state.forwards.target_of(alias_name))
    Created(views.of_alias(state, here, tx.user_id, new_name)).respond()
  })
}

fn reopen(caller: SignedIn<Text>, request: Request, name: Str) -> Response {
  change_alias(caller, request, name, alias => alias.reopen())
}

fn retire(caller: SignedIn<Text>, request: Request, name: Str) -> Response {
  change_alias(caller, request, name, alias => alias.retire())
}

// Edits one of the caller's aliases, and responds with it.
inline fn change_alias(
  caller: SignedIn<Text>,
  request: Request,
  name: Str,
  change: fn(edit Alias) fails Refusal,
) -> Response {
  (here, alias_name) = (site.current(), name_in_path(name))
  database.write(request, caller, (state, tx) => {
    var alias = access.own_alias(state, tx.user_id, alias_name)
    change(edit alias) catch refusal { fail error_for(refusal) }
    state.aliases.put(alias_name, alias)
    if alias.status is :open | :retired { state.notices.drop_all_of(alias_name) }
    http.json_of(200, views.of_alias(state, here, tx.user_id, alias_name))
  })
}

fn error_for(refusal: Refusal) -> error.Error {
  match refusal {
    :is_retired => error.conflict("the alias is retired", code: "retired")
    :not_confined => error.conflict("only a confined alias has an offer", code: "not_confined")
    :too_many_pins => error.conflict("the alias has too many pins", code: "too_many_pins")
  }
}
