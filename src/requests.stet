// The routes by which publishers ask for names and prefixes, see what came of it, and answer
// requests for their own names.
import error
import json { Json }
import server/http { Created, Reply, Response, SignedIn, Staff }
import server/jobs
import server/saved_state { Tx }
import server/store
import server/verbs { Verbs }
import ./access
import ./custody
import ./invariants { awaits_reply, notices_have_requests }
import ./outcome { Ground, Reason, outcome_word }
import ./paging { Page, Wanted }
import ./spelling { Name }
import ./state { Kind, NameRequest, State, Transfer, database }
import ./transfer

pub fn add_routes(edit router: http.Router<Text>) {
  router.write("POST /requests", create)
  router.read("GET /requests", list)
  router.read("GET /requests/:id", show)
  router.read("GET /policy/requests", list_all)
  router.read("GET /notices", list_notices)
  router.write("POST /requests/:id/reply", reply_to_notice)
  router.write("POST /requests/:id/cancel", cancel)
  router.background(
    () => jobs.when_due(database, state => state.requests.times(it => it.notice_ends), judge_notice)
  )
}

fn judge_notice(edit state: State, edit tx: Tx, id: Str) {
  transfer.fall_due(edit state, id, tx.now)
}

pub data ReasonView { code: Ground, name: Text, message: Text }

pub fn reason_view(reason: Reason) -> ReasonView {
  ReasonView { code: reason.ground, name: reason.name, message: reason.ground.message }
}

// `names_at_stake` is empty once the request is no longer pending.
pub data TransferView { from: Text, notice_ends: Moment, names_at_stake: List<Text>, reply: Text? }

pub data RequestView is Json {
  id: Text,
  kind: Kind,
  name: Text,
  requester: Text,
  made_at: Moment,
  outcome: Text,
  reasons: List<ReasonView> = [],
  transfer: TransferView? = none,
}

fn view(state: State, id: Str, request: NameRequest) -> RequestView {
  NameRequest { kind, name, requester, made_at, outcome, .. } = request
  var shown = RequestView { id, kind, name, requester, made_at, outcome: outcome_word(outcome) }
  if outcome is :refused(reasons) { shown.reasons = reasons.map(reason => reason_view(reason)) }

  if request.transfer is some(Transfer { from, notice_ends, reply }) {
    shown.transfer = TransferView {
      from,
      notice_ends,
      names_at_stake: state.names_under_notice(id),
      reply,
    }
  }

  shown
}

data NewRequest is Json { kind: Kind = :single, name: Name }

// A refusal gets 201 too, since it's kept on record.
fn create(caller: SignedIn<Text>, call: http.Request, new: NewRequest) -> Response {
  database.write(call, caller, (state, tx) => {
    id = tx.new_id()
    wanted = NameRequest { kind: new.kind, name: new.name, requester: tx.user_id, made_at: tx.now }
    request = custody.file_request(edit state, id, wanted)
    Created(view(state, id, request)).respond()
  })
}

fn list(caller: SignedIn<Text>, call: http.Request, wanted: Wanted) -> Page<RequestView> {
  database.read(call, state => {
    own = state.requests.all_with_key(it => it.requester, caller.id).reversed()
    paging.reply(own.page(wanted.from, wanted.limit, (id, request) => view(state, id, request)))
  })
}

fn list_all(_: Staff<Text>, call: http.Request, wanted: Wanted) -> Page<RequestView> {
  database.read(call, state => {
    newest_first = state.requests.all().reversed()
    paging.reply(
      newest_first.page(wanted.from, wanted.limit, (id, request) => view(state, id, request))
    )
  })
}

type RequestWalk = store.Iter<Text, NameRequest, store.InMemory, store.ByIndex<Text>>

// The pending requests that would take a name from `owner`.
fn notices_to(state: State, owner: Text) -> RequestWalk {
  claim every id: Text {
    if awaits_reply(state, id, owner) { result.rows_left().has(id) }
  }

  claim every id: Text {
    if result.rows_left().has(id) { state.requests.row(id)?.transfer?.from == owner }
  }

  state.requests.all_with_key(it => it.pending_from, owner)
}

fn list_notices(caller: SignedIn<Text>, call: http.Request, wanted: Wanted) -> Page<RequestView> {
  database.read(call, state => {
    pending = notices_to(state, caller.id)
    paging.reply(pending.page(wanted.from, wanted.limit, (id, request) => view(state, id, request)))
  })
}

fn show(caller: SignedIn<Text>, call: http.Request, id: Str) -> RequestView {
  database.read(call, state => view_for(state, caller.id, caller.role, id))
}

pub fn view_for(state: State, user: Str, role: Int, id: Str) -> RequestView {
  view(state, id, access.visible_request(state, user, role, id))
}

fn check_pending(request: NameRequest) {
  if request.outcome is not :pending {
    fail error.conflict("That request has been decided.", code: "not_pending")
  }
}

fn respond_with_request(state: State, id: Str) -> Response {
  request = state.requests.get(id) else panic("a request is never removed")
  http.json_of(200, view(state, id, request))
}

type Message = Text where it.size <= 2_000
data OwnersReply is Json { message: Message = "" }

// This takes a reply for as long as the request is pending, even if the transfer is overdue.
fn reply_to_notice(
  caller: SignedIn<Text>,
  call: http.Request,
  id: Str,
  reply: OwnersReply,
) -> Response {
  database.write(call, caller, (state, tx) => {
    tx.allow_when_full()  // Nobody should lose a name because the server was short of room.
    answered = take_reply(edit state, tx, id, reply.message)
    respond_with_request(state, answered)
  })
}

// The request `id` gave `owner` notice, and the name that it asked for is theirs and under notice.
// That's the request's own notice for as long as it's pending.
spec fn is_in_danger(state: State, id: Str, owner: Str) -> Bool {
  state.requests.row(id) is some(request)
    and request.transfer?.from == owner
    and state.names.row(request.name) is some(holding)
    and holding.owner == owner
    and holding.notice is some(notice)
    and (request.outcome is not :pending or notice.request == id)
}

// Returns the id of the request that the reply has stopped.
fn take_reply(edit state: State, tx: Tx, id: Str, message: Str) -> Text {
  claim if notices_have_requests(old state) and is_in_danger(old state, id, tx.user_id) {
    succeeds
      and (old state).requests.row(id) is some(request)
      and state.names.row(request.name) is some(holding)
      and holding.owner == tx.user_id
      and holding.notice is none
  }

  // The owner's reply is never refused, and nobody else's is taken.
  claim if awaits_reply(old state, id, tx.user_id) { succeeds and result == id }
  claim if succeeds {
    (old state).requests.row(id)?.transfer?.from == tx.user_id
      and awaits_reply(old state, result, tx.user_id)
      and state.requests.row(result)?.transfer?.reply == message
  }

  request = request_for_owner(state, tx, id)
  answered = later_request(state, request) else copy id
  check_pending(request_for_owner(state, tx, answered))
  transfer.stop_by_reply(edit state, answered, message, tx.now)
  answered
}

fn request_for_owner(state: State, tx: Tx, id: Str) -> NameRequest {
  request = access.visible_request(state, tx.user_id, tx.role, id)
  access.check_was_given_notice(request, tx.user_id)
  request
}

// If `request` has been decided, and its name is under notice again with the same owner, returns
// the id of the request that has put it there.
fn later_request(state: State, request: NameRequest) -> Text? {
  holding = try state.names.get(request.name)
  if request.outcome is :pending or holding.owner != request.transfer?.from { return none }
  holding.notice?.request
}

fn cancel(caller: SignedIn<Text>, call: http.Request, id: Str) -> Response {
  database.write(call, caller, (state, tx) => {
    request = access.visible_request(state, tx.user_id, tx.role, id)
    access.check_self_or_policy_team(tx, request.requester)
    check_pending(request)
    transfer.close(edit state, id, :canceled)
    respond_with_request(state, id)
  })
}
