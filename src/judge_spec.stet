// The terms in which claims say what a request or an offer needs. None of this runs. It repeats
// what judge.stet and dormancy.stet work out, numbers and all, so that one slip can't change both.
import ./spelling { is_under, looks_like }
import ./state { Holding, Offer, Policy, Reservation, State }

// Whether every look-alike of `name` belongs to `publisher` or to a relative.
pub spec fn names_allow(state: State, publisher: Str, name: Str) -> Bool {
  every other: Text {
    if state.names.row(other) is some(holding) and looks_like(name, other) {
      state.are_related(holding.owner, publisher)
    }
  }
}

// Whether every prefix that overlaps `prefix` belongs to `publisher` or to a relative.
pub spec fn overlaps_allow(state: State, publisher: Str, prefix: Str) -> Bool {
  every other: Text {
    if state.prefixes.row(other) is some(reservation)
        and (is_under(prefix, other) or is_under(other, prefix)) {
      state.are_related(reservation.owner, publisher)
    }
  }
}

// Whether `requester` or a relative holds a prefix over `name` that was reserved before `other`.
pub spec fn came_first(state: State, requester: Str, name: Str, other: Reservation) -> Bool {
  any prefix: Text {
    state.prefixes.row(prefix) is some(ours)
      and is_under(name, prefix)
      and state.are_related(ours.owner, requester)
      and ours.reserved_at() < other.reserved_at()
  }
}

// Whether every prefix over `name` belongs to `requester` or a relative, or came after one that
// does. `judge.prefixes_against_request` is proved against this.
pub spec fn prefixes_allow_request(state: State, requester: Str, name: Str) -> Bool {
  opaque
  every prefix: Text {
    if state.prefixes.row(prefix) is some(reservation) and is_under(name, prefix) {
      state.are_related(reservation.owner, requester)
        or came_first(state, requester, name, reservation)
    }
  }
}

pub spec fn is_quiet(holding: Holding, policy: Policy, now: Moment) -> Bool {
  quiet = Duration.from_seconds(policy.quiet_seconds)
  now - holding.since >= quiet
    and not (holding.last_release is some(released) and now - released < quiet)
    and not (holding.last_reply is some(replied) and now - replied < quiet)
}

pub spec fn is_unused(state: State, name: Str, now: Moment) -> Bool {
  state.recent_downloads(name, now) is some(count)
    and count <= state.policy.max_downloads
    and (state.releases.count_in(:under(name)) == 0 or state.days_counted(name, now) >= 80)
}

// Whether the giver or a relative still holds `prefix`, and is a stranger to the recipient.
pub spec fn is_kept_by_givers_side(moved: State, offer: Offer, prefix: Str) -> Bool {
  moved.prefixes.row(prefix) is some(reservation)
    and moved.are_related(reservation.owner, offer.from)
    and not moved.are_related(reservation.owner, offer.to)
}

// Whether the giver's side keeps no prefix over the offered `name`. `judge.prefixes_against_offer`
// is proved against this.
pub spec fn prefixes_allow_offer(moved: State, offer: Offer, name: Str) -> Bool {
  every prefix: Text {
    if is_under(name, prefix) { not is_kept_by_givers_side(moved, offer, prefix) }
  }
}

// `moved` is the State as it would be once the recipient had all that's in the offer.
pub spec fn is_clear_of_strangers(moved: State, offer: Offer) -> Bool {
  (every name in offer.names {
    names_allow(moved, offer.to, name) and prefixes_allow_offer(moved, offer, name)
  })
    and every prefix in offer.prefixes {
      names_allow(moved, offer.to, prefix) and overlaps_allow(moved, offer.to, prefix)
    }
}
