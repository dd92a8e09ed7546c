// The routes that show and end reservations. One is made by a request (requests.stet).
import error
import json { Json }
import server/http { Anyone, Response, SignedIn }
import server/verbs { Verbs }
import ./access
import ./offers
import ./paging { Page, Wanted }
import ./spelling { Name }
import ./state { database }

pub fn add_routes(edit router: http.Router<Text>) {
  router.read("GET /prefixes", list)
  router.write("DELETE /prefixes/:name", end_reservation)
}

data PrefixView is Json { prefix: Text, owner: Text, since: Moment }

fn list(_: Anyone, call: http.Request, wanted: Wanted) -> Page<PrefixView> {
  database.read(call, state => {
    paging.reply(state.prefixes.all().page(wanted.from, wanted.limit, (prefix, reservation) => {
      PrefixView { prefix, owner: reservation.owner, since: reservation.since }
    }))
  })
}

fn end_reservation(caller: SignedIn<Text>, call: http.Request, name: Name) -> Response {
  database.write(call, caller, (state, tx) => {
    access.check_self_or_policy_team(tx, error.found(state.prefixes.get(name)).owner)
    state.prefixes.remove(name)
    offers.withdraw(edit state, :prefix, [name], tx.now)
    http.empty(204)
  })
}
