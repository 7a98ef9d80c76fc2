// Tells an owner of a move that's taking too long. No mail has to come for that.
import server/http
import server/jobs
import server/saved_state { Tx }
import ./names { Name }
import ./site { Site }
import ./state { database, mail_server_id, State }

pub fn add_job(edit router: http.Router<Text>) {
  database.background(edit router, operator => {
    here = site.current()
    jobs.when_due(
      database,
      state => state.aliases.times(it => it.stalls),
      (state, tx, name) => {
        // The rules let the mail server make notices, and do nothing that's for an owner to decide.
        tx.act_for(operator, mail_server_id)
        check_move(edit state, edit tx, here, name)
      },
    )
  })
}

pub fn check_move(edit state: State, edit tx: Tx, here: Site, name: Name) {
  var alias = state.alias_named(name)
  if alias.stall == :untimed {
    newer = alias.replaced_by else panic("a moving alias has a replacement")
    alias.time_old_move(state.alias_named(newer))
  }

  if alias.stall_if_due(tx.now) { state.notices.add_stalled(edit tx, here, name, alias) }
  state.aliases.put(name, alias)
}
