// The routes that show who holds which names.
import error
import json { Json }
import server/http { Anyone }
import server/verbs { Verbs }
import ./paging { Page, Wanted }
import ./spelling { Name }
import ./state { Holding, State, database }

pub fn add_routes(edit router: http.Router<Text>) {
  router.read("GET /names/:name", show)
  router.read("GET /publishers/:id/names", list)
}

data NameView is Json {
  name: Text,
  owner: Text,
  since: Moment,
  last_release: Moment?,
  last_reply: Moment?,
  recent_downloads: Int?,
  notice_ends: Moment?,
}

fn view(state: State, name: Str, holding: Holding, now: Moment) -> NameView {
  Holding { owner, since, last_release, last_reply, .. } = holding
  NameView {
    name,
    owner,
    since,
    last_release,
    last_reply,
    recent_downloads: state.recent_downloads(name, now),
    notice_ends: holding.notice?.ends,
  }
}

fn show(_: Anyone, call: http.Request, name: Name) -> NameView {
  now = Clock.now()
  database.read(call, state => view(state, name, error.found(state.names.get(name)), now))
}

fn list(_: Anyone, call: http.Request, id: Str, wanted: Wanted) -> Page<NameView> {
  now = Clock.now()
  database.read(call, state => {
    held = state.names.all_with_key(it => it.owner, id)
    paging.reply(
      held.page(wanted.from, wanted.limit, (name, holding) => view(state, name, holding, now))
    )
  })
}
