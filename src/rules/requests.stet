// How a request is made and decided, and the notices that it puts on names.
part of rules

pub inline fn keep_request_rules(before: State, after: State, edit tx: Tx) {
  kept_full_notice =
    tx.keeps_rule("a notice lasts the whole notice period", notices_are_full(before, after, tx.now))
  proved require kept_full_notice

  kept_decisions = tx.keeps_rule(
    "a reply refuses a request, and a decision is final",
    decisions_are_final(before, after),
  )
  proved require kept_decisions

  kept_requests = tx.keeps_rule(
    "a notice goes with a request that its owner can answer",
    notices_go_with_requests(before, after),
  )
  proved require kept_requests

  kept_terms =
    tx.keeps_rule("a request's terms never change", requests_keep_their_terms(before, after))
  proved require kept_terms

  kept_ends = tx.keeps_rule(
    "a notice's end only moves once it's over, to at most a day ahead",
    ends_only_move_once_over(before, after, tx.user_id, tx.now),
  )
  proved require kept_ends

  kept_parties = tx.keeps_rule(
    "nobody asks, replies or cancels for someone else",
    parties_speak_for_themselves(before, after, tx.user_id, tx.role),
  )
  proved require kept_parties

  kept_outcomes = tx.keeps_rule(
    "a request that succeeds gets what it asked for",
    outcomes_are_true(before, after),
  )
  proved require kept_outcomes

  kept_in_place = tx.keeps_rule(
    "a pending request's notices stay in place",
    notices_stay_until_decided(before, after),
  )
  proved require kept_in_place

  kept_stakes = tx.keeps_rule(
    "a request only puts its name and the look-alikes at stake",
    notices_are_on_look_alikes(before, after),
  )
  proved require kept_stakes
}

fn notices_are_full(before: State, after: State, time: Moment) -> Bool {
  after.names.all_changes(before.names, (_, was, now) => {
    notice = now?.notice else return true
    if was?.notice is some(earlier) and earlier.request == notice.request {
      notice.ends >= earlier.ends
    } else {
      notice.ends >= time + Duration.from_seconds(before.policy.notice_seconds)
    }
  })
}

// Only a pending request takes a name, so this is what makes a reply final.
fn decisions_are_final(before: State, after: State) -> Bool {
  after.requests.all_changes(before.requests, (_, was, now) => {
    request = now else return false
    (was is none or was?.outcome is some(:pending))
      and (request.transfer?.reply is none or request.outcome is :refused(_))
  })
}

// This can be broken by an edit to a name or to a request, so it looks at both.
fn notices_go_with_requests(before: State, after: State) -> Bool {
  after.names.all_changes(before.names, (_, was, now) => {
    holding = now else return true
    (was?.owner == holding.owner and was?.notice == holding.notice)
      or notice_matches_request(after, holding)
  })
    and after.requests.all_changes(before.requests, (id, was, _) => {
      was is none or after.names_under_notice(id).all(name => {
        after.names.get(name) is some(holding) and notice_matches_request(after, holding)
      })
    })
}

fn notice_matches_request(state: State, holding: Holding) -> Bool {
  notice = holding.notice else return true
  request = state.requests.get(notice.request) else return false
  request.outcome is :pending
    and request.requester == notice.to
    and request.transfer == Transfer { from: holding.owner, notice_ends: notice.ends }
}

fn requests_keep_their_terms(before: State, after: State) -> Bool {
  after.requests.all_changes(before.requests, (_, was, now) => {
    earlier = was else return true
    request = now else return false
    request == NameRequest { ..earlier, outcome: request.outcome, transfer: request.transfer }
      and request.transfer?.from == earlier.transfer?.from
  })
}

fn ends_only_move_once_over(before: State, after: State, user: Str, time: Moment) -> Bool {
  most = min(24h, Duration.from_seconds(before.policy.notice_seconds))
  after.requests.all_changes(before.requests, (_, was, now) => {
    old_end = was?.transfer?.notice_ends else return true
    new_end = now?.transfer?.notice_ends else return false
    new_end == old_end
      or (user == ""
        and now?.outcome is some(:pending)
        and old_end <= time
        and old_end < new_end <= time + most)
  })
}

fn parties_speak_for_themselves(before: State, after: State, user: Str, role: Int) -> Bool {
  after.requests.all_changes(before.requests, (_, was, now) => {
    request = now else return true
    (was is not none or request.requester == user)
      and (request.transfer?.reply is none or request.transfer?.from == user)
      and (request.outcome is not :canceled or request.requester == user or role >= policy_role)
  })
}

fn outcomes_are_true(before: State, after: State) -> Bool {
  after.requests.all_changes(before.requests, (_, _, now) => {
    request = now else return true
    match (request.outcome, request.kind) {
      (:granted, :prefix) => after.prefixes.get(request.name)?.owner == request.requester
      (:granted, :single) | (:transferred, _) =>
        after.names.get(request.name)?.owner == request.requester
      (:pending | :refused(_) | :canceled, _) => true
    }
  })
}

// A reply protects the names under its request's notice. So those have to include the name that was
// asked for, and no other request may take them over.
fn notices_stay_until_decided(before: State, after: State) -> Bool {
  after.requests.all_changes(before.requests, (id, _, now) => {
    request = now else return true
    request.outcome is not :pending or after.names.get(request.name)?.notice?.request == id
  })
    and after.names.all_changes(before.names, (_, was, now) => {
      notice = was?.notice else return true
      now?.notice?.request == notice.request
        or after.requests.get(notice.request)?.outcome is not some(:pending)
    })
}

fn notices_are_on_look_alikes(before: State, after: State) -> Bool {
  after.names.all_changes(before.names, (name, was, now) => {
    notice = now?.notice else return true
    was?.notice?.request == notice.request
      or (after.requests.get(notice.request) is some(request) and look_alike(request.name, name))
  })
}
