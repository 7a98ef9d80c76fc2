// The routes by which the admin blocks a domain for the whole family.
import error
import json { Json }
import server/http { Request, Response, SignedIn, Staff, WithSlashes }
import server/verbs { Verbs }
import ./access
import ./blocks { Blocks, Refusal }
import ./domains
import ./inputs
import ./state { database, State }

pub fn add_routes(edit router: http.Router<Text>) {
  router.read("GET /blocks", list)
  router.write("POST /blocks", add_block)

  // The star lets a slash through, so that it gets 400 as any unreadable domain does.
  router.write("DELETE /blocks/:domain*", remove_block)
}

data BlockList is Json { domains: List<Text> }

fn list(_: SignedIn<Text>, request: Request) -> BlockList {
  database.read(request, state => {
    BlockList { domains: state.blocks.domains.all().keys().map(domain => Text(domain)) }
  })
}

data NewBlock is Json { domain: Text }

fn add_block(admin: Staff<Text>, request: Request, new: NewBlock) -> Response {
  claim before Blocks.block(_, given) { domains.parse(new.domain) == given }

  domain = inputs.domain_in("domain", new.domain)
  database.write(request, admin, (state, tx) => {
    claim identical(state, State { ..old state, blocks: state.blocks })

    access.require_admin(tx.role)
    state.blocks.block(domain) catch refusal { fail error_for(refusal) }
    http.empty(204)
  })
}

fn remove_block(admin: Staff<Text>, request: Request, domain: WithSlashes) -> Response {
  claim before Blocks.unblock(_, given) { domains.parse(domain.text) == given }

  entry = inputs.domain_in("domain", domain.text)
  database.write(request, admin, (state, tx) => {
    claim identical(state, State { ..old state, blocks: state.blocks })

    access.require_admin(tx.role)
    state.blocks.unblock(entry)
    http.empty(204)
  })
}

fn error_for(refusal: Refusal) -> error.Error {
  match refusal {
    :is_ending => error.bad_request("that's an ending, under which many firms have their names")
    :too_many_blocks => error.conflict("too many domains are blocked", code: "too_many_blocks")
  }
}
