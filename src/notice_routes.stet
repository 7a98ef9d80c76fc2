// The routes by which notices reach their owners.
import error
import json { Json }
import server/http { Request, Response, SignedIn }
import server/verbs { Verbs }
import ./access
import ./inputs { PageSize }
import ./names { Name }
import ./notices { Kind, Notice, Notices, Slot }
import ./state { database, State }
import ./wording

const max_letters = 100

pub fn add_routes(edit router: http.Router<Text>) {
  router.read("GET /notices", list)
  router.with(http.Options { caller_kinds: ["mail_server"] }, group => {
    group.read("GET /outbox", show_outbox)
    group.write("POST /outbox/:id/sent", mark_sent)
  })
}

// ## For a member

data Wanted is http.Query { from: Text = "", limit: PageSize = 50 }

data NoticeView is Json {
  id: Text,
  kind: Kind,
  address: Text,
  at: Moment,
  domains: List<Text>,
  sent: Bool,
}

data NoticePage { notices: List<NoticeView>, next: Text? }
NoticePage is Json { writes_null = true }

fn list(caller: SignedIn<Text>, request: Request, wanted: Wanted) -> NoticePage {
  database.read(request, state => page_for(state, caller.id, wanted))
}

fn page_for(state: State, member_id: Str, wanted: Wanted) -> NoticePage {
  claim if succeeds {
    every shown in result.notices {
      any key: (Name, Slot) {
        state.notices.rows.row(key) is some(notice)
          and notice.owner == member_id
          and shown == view_of(notice)
      }
    }
  }

  rows = state.notices.rows.all_by(it => it.owner_and_id).under(member_id).reversed()
  page = rows.page(wanted.from, wanted.limit, (_, notice) => {
    if notice.owner != member_id { fail error.other("the index is by owner") }
    view_of(notice)
  })

  NoticePage { notices: page.items, next: page.next }
}

fn view_of(notice: Notice) -> NoticeView {
  NoticeView {
    id: notice.id,
    kind: notice.kind,
    address: notice.address,
    at: notice.at,
    domains: notice.domains.map(domain => Text(domain)),
    sent: notice.is_sent,
  }
}

// ## For the mail server

data Letter is Json {
  id: Text,
  kind: Kind,
  address: Text,
  at: Moment,
  domains: List<Text>,
  deliver_to: Text,
  subject: Text,
  text: Text,
}

data Outbox is Json { notices: List<Letter> }

fn show_outbox(_: SignedIn<Text>, request: Request) -> Outbox { database.read(request, outbox_of) }

fn outbox_of(state: State) -> Outbox {
  claim every letter in result.notices {
    any key: (Name, Slot) {
      state.notices.rows.row(key) is some(notice)
        and not notice.is_sent
        and letter.id == notice.id
        and letter.text == letter_for(state, key.0, notice).text
        and letter.deliver_to == state.forwards.mailbox_of(key.0).spelled()
    }
  }

  oldest = state.notices.rows.all_by(it => it.unsent_id).limit(max_letters).to_list()
  Outbox { notices: oldest.map((((name, _), notice)) => letter_for(state, name, notice)) }
}

fn letter_for(state: State, name: Name, notice: Notice) -> Letter {
  shop = state.shop_of(name)
  Letter {
    id: notice.id,
    kind: notice.kind,
    address: notice.address,
    at: notice.at,
    domains: notice.domains.map(domain => Text(domain)),
    deliver_to: state.forwards.mailbox_of(name).spelled(),
    subject: wording.subject(notice),
    text: wording.text(notice, shop),
  }
}

fn mark_sent(caller: SignedIn<Text>, request: Request, id: Str) -> Response {
  claim before Notices.mark_sent(_, given) { given == id }

  database.write(request, caller, (state, tx) => {
    access.require_mail_server(tx.user_id)

    // Otherwise a full server would have the same notices mailed again and again.
    tx.allow_when_full()
    state.notices.mark_sent(id)
    http.empty(204)
  })
}
