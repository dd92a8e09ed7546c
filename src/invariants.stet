// What's true of the whole State. A new one starts out this way, and `State.rules` has each change
// prove that it stays so. None of this runs, and none of it calls the routes' code.
import ./state { State }

// `owner` has been given notice of the request `id`, and hasn't answered.
pub spec fn awaits_reply(state: State, id: Str, owner: Str) -> Bool {
  state.requests.row(id) is some(request)
    and request.outcome is :pending
    and request.transfer is some(transfer)
    and transfer.from == owner
    and transfer.reply is none
}

// A notice on a name goes with a request that awaits its owner's reply, and that ends when it does.
pub spec fn notices_have_requests(state: State) -> Bool {
  every name: Text {
    if state.names.row(name) is some(holding) and holding.notice is some(notice) {
      awaits_reply(state, notice.request, holding.owner)
        and state.requests.row(notice.request)?.requester == notice.to
        and state.requests.row(notice.request)?.transfer?.notice_ends == notice.ends
    }
  }
}

pub proof fn hold_at_first() { claim notices_have_requests(State {}) }
