// The routes by which publishers ask for names.
import error
import json { Json }
import server/http { Response, SignedIn }
import server/verbs { Verbs }
import ./spelling { Name }
import ./state { Holding, database }

pub fn add_routes(edit router: http.Router<Text>) { router.write("POST /requests", create) }

data NewRequest is Json { name: Name }

fn create(caller: SignedIn<Text>, call: http.Request, new: NewRequest) -> Response {
  database.write(call, caller, (state, tx) => {
    if state.names.has(new.name)
        or state.look_alikes(new.name).any((_, other) => other.owner != tx.user_id) {
      fail error.conflict(code: "taken")
    }

    state.names.insert(new.name, Holding { owner: tx.user_id, since: tx.now })
    http.empty(201)
  })
}
