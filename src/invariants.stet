// What's true of the whole State. A new one starts out this way, and `State.rules` has each change
// prove that it stays so. None of this runs, and none of it calls the routes' code.
import ./state { State }

// `owner` has been given notice of the request `id`, and hasn't answered.
pub spec fn awaits_reply(state: State, id: Str, owner: Str) -> Bool {
  state.requests.row(id) is some(request)
    and request.outcome is :pending
    and request.transfer is some(transfer)
    and transfer.from == owner
    and transfer.reply is none
}

// A notice on a name goes with a request that awaits its owner's reply, and that ends when it does.
pub spec fn notices_have_requests(state: State) -> Bool {
  every name: Text {
    if state.names.row(name) is some(holding) and holding.notice is some(notice) {
      awaits_reply(state, notice.request, holding.owner)
        and state.requests.row(notice.request)?.requester == notice.to
        and state.requests.row(notice.request)?.transfer?.notice_ends == notice.ends
    }
  }
}

pub spec fn is_spent_release(state: State, name: Str, number: Str) -> Bool {
  state.releases.row((copy name, copy number)) is some(release)
    and state.spent.row(name) is some(last_release)
    and release.published_at <= last_release
}

// A release that isn't spent is no later than its name's last release, whatever the clock has done.
pub spec fn releases_are_dated(state: State) -> Bool {
  every name: Text, number: Text {
    if state.releases.row((name, number)) is some(release) {
      is_spent_release(state, name, number)
        or (state.names.row(name)?.last_release is some(last) and release.published_at <= last)
    }
  }
}

// The rules go by dates. This says that they miss none of the releases that a name is lost with.
pub spec fn lost_releases_are_spent(before: State, after: State) -> Bool {
  every name: Text, number: Text {
    if before.releases.row((name, number)) is not none
        and before.names.row(name)?.owner != after.names.row(name)?.owner {
      is_spent_release(after, name, number)
    }
  }
}

pub proof fn hold_at_first() {
  claim notices_have_requests(State {})
  claim releases_are_dated(State {})
}
