// Disposable email aliases for one family. NOTES.md lists the rules that must always hold.

import cores
import settings
import system
import server/auth
import server/config
import server/http
import server/members
import server/saved_state
import ./accounts
import ./alias
import ./alias_routes
import ./block_routes
import ./blocks
import ./mail_routes
import ./notice_routes
import ./notices
import ./privacy
import ./site
import ./stalls
import ./state { database }

// Nothing but the owner's own request takes away a pin or a known domain.
claim never uses alias.Alias.unpin except [alias_routes.unpin]
claim never uses alias.Alias.forget except [alias_routes.forget]
claim never uses alias.Alias.retire except [alias_routes.retire, state.State.remove_member]

// Nor does anything else widen an alias that has leaked.
claim never uses alias.Alias.reopen except [alias_routes.reopen]
claim never uses alias.Alias.pin except [alias_routes.pin]

// Nothing but mail counts a sender as writing to an alias, or as moved.
claim never uses alias.Alias.receive except [mail_routes.answer]
claim never uses alias.Alias.note_moved except [mail_routes.answer]

// Nothing but the mail server's word counts a notice as sent.
claim never uses notices.Notices.mark_sent except [notice_routes.mark_sent]

// Nothing but the admin's request for it blocks or unblocks a domain.
claim never uses blocks.Blocks.block except [block_routes.add_block]
claim never uses blocks.Blocks.unblock except [block_routes.remove_block]

fn add_routes(edit router: http.Router<Text>) {
  accounts.add_routes(edit router)
  alias_routes.add_routes(edit router)
  block_routes.add_routes(edit router)
  mail_routes.add_routes(edit router)
  notice_routes.add_routes(edit router)
  stalls.add_job(edit router)
  router.health("/healthz", () => true)
}

fn sign_in(mail_token: config.Tokens, request: http.SignInRequest) -> auth.SignIn<Text> {
  if auth.verify_token(request.bearer(), mail_token) is some(proof) {
    return auth.restrict_to_routes_of_kind("mail_server", auth.by_proof(proof, 0))
  }

  members.identify_caller(request, database.members())
}

fn main() {
  system.private_file_modes()  // so that this machine's other users can't read what it saves
  host = settings.host("HOST") else "127.0.0.1"
  port = settings.port("PORT") else 8080
  here = site.from_settings()
  mail_token = config.token_from_env("MAIL_TOKEN", state.mail_server_id)
  http_config = http.Config { max_body: 65_536, staff_role: accounts.admin_role }

  // Check the settings first, since opening the data may upgrade it, and that can't be undone.
  http_config.validate(host)
  with saved_state.Store = database.open(), settings.Given = settings.give(here) {
    if database.state().forwards.has_mailbox_at(here.domain) {
      fail settings.invalid(
        "ALIAS_DOMAIN",
        "an alias forwards to a mailbox there, so mail could loop",
      )
    }

    members.add_admin_from_env("ADMIN_NAME", "ADMIN_PASSWORD", database, accounts.admin_role)
    cores.each(config.core_count(port), _ => {
      http.serve(
        host,
        port,
        http_config,
        request => sign_in(mail_token, request),
        http.coded_errors,
        add_routes,
        store: database.upkeep(),
      )
    })
  }
}
