// What a prefix keeps from strangers, and how it's reserved, passed on and ended.
part of rules

pub inline fn keep_prefix_rules(before: State, after: State, edit tx: Tx) {
  kept_prefixes = tx.keeps_rule(
    "a name under a stranger's prefix needs an earlier one, or a giver unrelated to it",
    prefixes_are_respected(before, after),
  )
  proved require kept_prefixes

  kept_shields = tx.keeps_rule(
    "a request needs an earlier prefix to give notice on or take a name under a stranger's",
    prefixes_shield_names(before, after),
  )
  proved require kept_shields

  kept_earlier_names = tx.keeps_rule(
    "making or ending a reservation leaves names alone",
    reservations_leave_names(before, after),
  )
  proved require kept_earlier_names

  kept_holders = tx.keeps_rule(
    "a reservation is made by its holder, ended by them or the team, or else handed over",
    reservations_are_their_holders(before, after, tx.user_id, tx.role),
  )
  proved require kept_holders

  kept_overlaps = tx.keeps_rule(
    "strangers' prefixes don't overlap",
    overlaps_are_between_relatives(before, after),
  )
  proved require kept_overlaps

  kept_known_names = tx.keeps_rule(
    "a new prefix doesn't look like a stranger's name",
    prefixes_avoid_strangers_names(before, after),
  )
  proved require kept_known_names

  kept_order = tx.keeps_rule(
    "a prefix dates from when it was reserved, whoever it's handed to",
    reservations_keep_their_dates(before, after, tx.now),
  )
  proved require kept_order
}

fn prefixes_are_respected(before: State, after: State) -> Bool {
  after.names.all_changes(before.names, (name, was, now) => {
    holding = now else return true
    if was?.owner == holding.owner { return true }
    if was is some(given) and is_handed_over(before, after, :single, name) {
      // A prefix may be handed over along with the name.
      after.prefixes_over(name).all((_, kept) => {
        after.are_related(kept.owner, holding.owner)
          or not after.are_related(kept.owner, given.owner)
      })
    } else {
      prefixes_allow_request_at_run_time(before, holding.owner, name)
    }
  })
}

// A request also frees the look-alikes of the name that it asks for, and nobody receives those.
fn prefixes_shield_names(before: State, after: State) -> Bool {
  all_losses(before, after, [:taken], (name, holding, _) => {
    notice = holding.notice else return true
    prefixes_allow_request_at_run_time(before, notice.to, name)
  })
    and after.names.all_changes(before.names, (name, was, now) => {
      notice = now?.notice else return true
      was?.notice?.request == notice.request
        or prefixes_allow_request_at_run_time(before, notice.to, name)
    })
}

// A rule runs, so it can't call the spec function. This is proved to agree with it, and is kept
// apart from `judge.prefixes_against_request`, whose answers the rules check.
fn prefixes_allow_request_at_run_time(state: State, requester: Str, name: Str) -> Bool {
  claim result == prefixes_allow_request(state, requester, name) by {
    unfold prefixes_allow_request(state, requester, name)
  }

  over = state.prefixes_over(name)
  ours = over.filter((_, reservation) => state.are_related(reservation.owner, requester))
  over.all((_, other) => {
    state.are_related(other.owner, requester)
      or ours.any((_, own) => own.reserved_at() < other.reserved_at())
  })
}

fn reservations_leave_names(before: State, after: State) -> Bool {
  after.prefixes.all_changes(before.prefixes, (prefix, _, _) => {
    is_handed_over(before, after, :prefix, prefix)
  }) or after.names.all_changes(before.names, (_, _, _) => false)
}

// Only a hand-over edits a reservation, so nothing else can pass it to someone else.
fn reservations_are_their_holders(before: State, after: State, user: Str, role: Int) -> Bool {
  after.prefixes.all_changes(before.prefixes, (prefix, was, now) => {
    reservation = was else return now?.owner == user
    if now is not none { return is_handed_over(before, after, :prefix, prefix) }
    reservation.owner == user or role >= policy_role
  })
}

// This can be broken by a new prefix, or by a publisher who leaves an organization.
fn overlaps_are_between_relatives(before: State, after: State) -> Bool {
  after.prefixes.all_changes(before.prefixes, (prefix, _, now) => {
    reservation = now else return true
    after.overlapping_prefixes(prefix)
      .all((_, other) => after.are_related(other.owner, reservation.owner))
  })
    and after.organizations.all_changes(before.organizations, (publisher, was, _) => {
      was is none or not after.shares_a_prefix(publisher)
    })
}

fn prefixes_avoid_strangers_names(before: State, after: State) -> Bool {
  after.prefixes.all_changes(before.prefixes, (prefix, _, now) => {
    reservation = now else return true
    after.look_alikes(prefix).all((_, other) => after.are_related(other.owner, reservation.owner))
  })
}

fn reservations_keep_their_dates(before: State, after: State, time: Moment) -> Bool {
  after.prefixes.all_changes(before.prefixes, (_, was, now) => {
    reservation = now else return true
    reservation.reserved_at() == if was is some(earlier) { earlier.reserved_at() } else { time }
  })
}
