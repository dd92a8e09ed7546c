// The routes by which publishers ask for names and prefixes, and see what came of it.
import json { Json }
import server/http { Created, Reply, Response, SignedIn, Staff }
import server/verbs { Verbs }
import ./access
import ./custody
import ./outcome { Ground, Outcome }
import ./paging { Page, Wanted }
import ./spelling { Name }
import ./state { Kind, NameRequest, database }

pub fn add_routes(edit router: http.Router<Text>) {
  router.write("POST /requests", create)
  router.read("GET /requests", list)
  router.read("GET /requests/:id", show)
  router.read("GET /policy/requests", list_all)
}

data ReasonView { code: Ground, name: Text, message: Text }

data RequestView is Json {
  id: Text,
  kind: Kind,
  name: Text,
  requester: Text,
  made_at: Moment,
  outcome: Text,
  reasons: List<ReasonView> = [],
}

table outcome_word(outcome: Outcome) -> Str {
  :granted    => "granted"
  :refused(_) => "refused"
}

fn view(id: Str, request: NameRequest) -> RequestView {
  NameRequest { kind, name, requester, made_at, outcome } = request
  var shown = RequestView { id, kind, name, requester, made_at, outcome: outcome_word(outcome) }
  if outcome is :refused(reasons) {
    shown.reasons = reasons.map(reason => ReasonView {
      code: reason.ground,
      name: reason.name,
      message: reason.ground.message,
    })
  }

  shown
}

data NewRequest is Json { kind: Kind = :single, name: Name }

// A refusal gets 201 too, since it's kept on record.
fn create(caller: SignedIn<Text>, call: http.Request, new: NewRequest) -> Response {
  database.write(call, caller, (state, tx) => {
    id = tx.new_id()
    outcome = match new.kind {
      :single => custody.ask_for_name(edit state, tx.user_id, new.name, tx.now)
      :prefix => custody.ask_for_prefix(edit state, tx.user_id, new.name, tx.now)
    }

    request = NameRequest {
      kind: new.kind,
      name: new.name,
      requester: tx.user_id,
      made_at: tx.now,
      outcome,
    }

    state.requests.insert(id, request)
    Created(view(id, request)).respond()
  })
}

fn list(caller: SignedIn<Text>, call: http.Request, wanted: Wanted) -> Page<RequestView> {
  database.read(call, state => {
    own = state.requests.all_with_key(it => it.requester, caller.id).reversed()
    paging.reply(own.page(wanted.from, wanted.limit, (id, request) => view(id, request)))
  })
}

fn list_all(_: Staff<Text>, call: http.Request, wanted: Wanted) -> Page<RequestView> {
  database.read(call, state => {
    newest_first = state.requests.all().reversed()
    paging.reply(newest_first.page(wanted.from, wanted.limit, (id, request) => view(id, request)))
  })
}

fn show(caller: SignedIn<Text>, call: http.Request, id: Str) -> RequestView {
  database.read(call, state => view(id, access.visible_request(state, caller.id, caller.role, id)))
}
