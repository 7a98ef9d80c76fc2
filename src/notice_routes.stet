// The routes by which notices reach their owners.
import json { Json }
import server/http { Request, SignedIn }
import server/verbs { Verbs }
import ./alias_routes { PageSize }
import ./notices { Kind, Notice }
import ./state { database, State }

pub fn add_routes(edit router: http.Router<Text>) { router.read("GET /notices", list) }

data Wanted is http.Query { from: Text = "", limit: PageSize = 50 }

data NoticeView is Json {
  id: Text,
  kind: Kind,
  address: Text,
  at: Moment,
  domains: List<Text>,
  sent: Bool,
}

data NoticePage { notices: List<NoticeView>, next: Text? }
NoticePage is Json { writes_null = true }

fn list(caller: SignedIn<Text>, request: Request, wanted: Wanted) -> NoticePage {
  database.read(request, state => page_for(state, caller.id, wanted))
}

fn page_for(state: State, member_id: Str, wanted: Wanted) -> NoticePage {
  rows = state.notices.rows.all_by(it => it.owner_and_id).under(member_id).reversed()
  page = rows.page(wanted.from, wanted.limit, (_, notice) => view_of(notice))
  NoticePage { notices: page.items, next: page.next }
}

fn view_of(notice: Notice) -> NoticeView {
  NoticeView {
    id: notice.id,
    kind: notice.kind,
    address: notice.address,
    at: notice.at,
    domains: notice.domains.map(domain => Text(domain)),
    sent: notice.is_sent,
  }
}
