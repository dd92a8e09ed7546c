// The routes that record releases and list them. The packages' files are kept elsewhere.
import error
import json { Json }
import server/http { Anyone, Created, Reply, Response, SignedIn }
import server/verbs { Verbs }
import ./access
import ./dormancy { latest }
import ./outcome { Reason }
import ./paging { Page, Wanted }
import ./spelling { Name }
import ./state { Release, database }
import ./transfer
import ./version { Version, number_of }

pub fn add_routes(edit router: http.Router<Text>) {
  router.with(http.Options { caller_kinds: ["team_key"] }, group => {
    group.write("POST /names/:name/releases", publish)
  })

  router.read("GET /names/:name/releases", list)
}

data ReleaseView is Json { version: Text, publisher: Text, published_at: Moment }

fn view(release: Release) -> ReleaseView {
  ReleaseView {
    version: release.version,
    publisher: release.publisher,
    published_at: release.published_at,
  }
}

data NewRelease is Json { version: Version }

fn publish(key: SignedIn<Text>, call: http.Request, name: Name, new: NewRelease) -> Response {
  database.write(call, key, (state, tx) => {
    var holding = access.name_for_key(state, tx.user_id, name)
    number = number_of(new.version)
    if state.releases.has((name, number)) or state.is_spent(name, number) {
      fail error.conflict("That version has been published before.", code: "version_used")
    }

    release = Release { version: new.version, publisher: holding.owner, published_at: tx.now }
    state.releases.insert((name, number), release)
    holding.last_release = latest(holding.last_release, tx.now)
    state.names.put(name, holding)
    if holding.notice is some(notice) {
      transfer.close(edit state, notice.request, :refused([
        Reason { ground: :recent_release, name },
      ]))
    }

    Created(view(release)).respond()
  })
}

fn list(_: Anyone, call: http.Request, name: Name, wanted: Wanted) -> Page<ReleaseView> {
  database.read(call, state => {
    newest_first = state.releases.all_by(it => it.time).under(name).reversed()
    paging.reply(newest_first.page(wanted.from, wanted.limit, (_, release) => view(release)))
  })
}
