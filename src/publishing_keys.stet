// The routes for publishing keys. The library keeps each key, as one of a "team" that is just its
// publisher, which gives it a caller's id of its own. The names that it may publish under are in
// their `Holding`s, so a name that changes hands leaves its keys behind.
import json { Json }
import server/account
import server/api_keys
import server/http { Created, Reply, Response, SignedIn }
import server/members
import server/verbs { Verbs }
import ./access
import ./paging { Page }
import ./spelling { Name }
import ./state { State, database }

pub fn add_routes(edit router: http.Router<Text>) {
  router.with(members.slow, group => group.write("POST /keys", create))
  router.read("GET /keys", list)
  router.write("DELETE /keys/:id", revoke)
}

data KeyView is Json { id: Text, label: Text, created_at: Moment, names: List<Text> }

fn names_of(state: State, key_id: Str) -> List<Text> {
  state.names.all_with_key(it => it.key, access.key_caller(key_id)).keys()
}

fn view(state: State, key: api_keys.Key) -> KeyView {
  KeyView {
    id: key.id,
    label: key.label,
    created_at: key.created_at,
    names: names_of(state, key.id),
  }
}

type Scope = List<Name> where 1 <= it.size <= 200
data NewKey is Json { label: Text, names: Scope, password: account.Password }

// This needs the password, so that a stolen session can't publish.
fn create(caller: SignedIn<Text>, call: http.Request, new: NewKey) -> Response {
  api_keys.create(
    call,
    caller,
    new.password,
    new.label,
    database,
    password_grace: 0s,
    rights: :team(caller.id),
    respond: (state, tx, key) => {
      add_to_names(edit state, tx.user_id, access.key_caller(key.id), new.names)
      Created(view(state, key)).respond()
    },
  )
}

fn add_to_names(edit state: State, user: Str, key: Str, names: [Name]) {
  claim every name: Text {
    state.names.row(name) == (old state).names.row(name)
      or ((old state).names.row(name)?.owner == user and state.names.row(name)?.owner == user)
  }

  for name in names {
    access.check_owns(state, user, name)
    _ = state.names.update(name, holding => holding.keys.push_unique(key))
  }
}

fn list(caller: SignedIn<Text>, call: http.Request) -> Page<KeyView> {
  keys = api_keys.list(database.members(), :team(caller.id))
  database.read(call, state => Page { items: keys.map(key => view(state, key)), next: none })
}

fn revoke(caller: SignedIn<Text>, call: http.Request, id: Str) -> Response {
  database.write(call, caller, (state, tx) => {
    tx.allow_when_full()
    api_keys.revoke(edit tx, :team(caller.id), id)
    remove_from_names(edit state, tx.user_id, id)
    http.empty(204)
  })
}

fn remove_from_names(edit state: State, user: Str, key_id: Str) {
  claim every name: Text {
    state.names.row(name)?.owner == (old state).names.row(name)?.owner
  }

  revoked = access.key_caller(key_id)
  for name in names_of(state, key_id) {
    access.check_owns(state, user, name)
    _ = state.names.update(name, holding => holding.keys.retain(key => key != revoked))
  }
}
