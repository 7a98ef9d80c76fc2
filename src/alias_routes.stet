// The routes by which members look after their aliases.
import error
import json { Json }
import server/http { Created, Request, Response, SignedIn }
import server/verbs { Verbs }
import ./alias { Alias }
import ./domains
import ./names { Name }
import ./site
import ./state { database, State }

// Retired aliases count too, since they're kept for ever.
const max_aliases_per_member = 10_000

pub fn add_routes(edit router: http.Router<Text>) { router.write("POST /aliases", create) }

data AliasView is Json { name: Text, address: Text, shop: Text }

data NewAlias is Json { shop: Text, name: Text? }

fn create(caller: SignedIn<Text>, request: Request, new: NewAlias) -> Response {
  here = site.current()
  shop = error.check_field("shop", domains.parse(new.shop), "must be a domain name")
  name = if new.name is some(text) { chosen_name(text) } else { names.random_for(shop) }
  database.write(request, caller, (state, tx) => {
    add(edit state, name, Alias { owner: tx.user_id, shop })
    Created(AliasView { name: Text(name), address: here.address_of(name), shop: Text(shop) })
      .respond()
  })
}

fn chosen_name(text: Str) -> Name {
  error.check_field("name", names.parse(text), "must be up to 64 letters, digits, dots, - and _")
}

fn add(edit state: State, name: Name, take alias: Alias) {
  if state.aliases.has(name) {
    fail error.conflict("that name has been used", code: "name_taken")
  }

  if state.aliases.count_by(it => it.owner, alias.owner) >= max_aliases_per_member {
    fail error.conflict("you have too many aliases", code: "too_many_aliases")
  }

  state.aliases.insert(name, alias)
}
