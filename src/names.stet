// The routes that show who holds which names.
import error
import json { Json }
import server/http { Anyone }
import server/verbs { Verbs }
import ./paging { Page, Wanted }
import ./spelling { Name }
import ./state { Holding, database }

pub fn add_routes(edit router: http.Router<Text>) {
  router.read("GET /names/:name", show)
  router.read("GET /publishers/:id/names", list)
}

data NameView is Json { name: Text, owner: Text, since: Moment }

fn view(name: Str, holding: Holding) -> NameView {
  NameView { name, owner: holding.owner, since: holding.since }
}

fn show(_: Anyone, call: http.Request, name: Name) -> NameView {
  database.read(call, state => view(name, error.found(state.names.get(name))))
}

fn list(_: Anyone, call: http.Request, id: Str, wanted: Wanted) -> Page<NameView> {
  database.read(call, state => {
    held = state.names.all_with_key(it => it.owner, id)
    paging.reply(held.page(wanted.from, wanted.limit, (name, holding) => view(name, holding)))
  })
}
