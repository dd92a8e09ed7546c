// The dates on a name. `taken_names_were_quiet` goes by them, so these rules keep them true.
part of rules

pub inline fn keep_sign_of_life_rules(before: State, after: State, edit tx: Tx) {
  kept_dates = tx.keeps_rule(
    "a name's dates only advance, to the present",
    dates_only_advance(before, after, tx.now),
  )
  proved require kept_dates

  kept_release_dates =
    tx.keeps_rule("a release is a sign of life", releases_are_signs_of_life(before, after, tx.now))
  proved require kept_release_dates

  kept_reply_dates =
    tx.keeps_rule("a reply is a sign of life", replies_are_signs_of_life(before, after, tx.now))
  proved require kept_reply_dates
}

fn dates_only_advance(before: State, after: State, time: Moment) -> Bool {
  after.names.all_changes(before.names, (_, was, now) => {
    holding = now else return true
    if was is some(earlier) and earlier.owner == holding.owner {
      holding.since == earlier.since
        and stays_or_advances_to(time, earlier.last_release, holding.last_release)
        and stays_or_advances_to(time, earlier.last_reply, holding.last_reply)
    } else {
      holding.since == time and holding.last_release is none and holding.last_reply is none
    }
  })
}

fn stays_or_advances_to(time: Moment, was: Moment?, now: Moment?) -> Bool {
  now == was or (now == time and not is_at_or_after(was, time))
}

fn releases_are_signs_of_life(before: State, after: State, time: Moment) -> Bool {
  after.releases.all_changes(before.releases, ((name, _), _, now) => {
    release = now else return true
    holding = after.names.get(name) else return false
    release.published_at == time
      and holding.owner == release.publisher
      and is_at_or_after(holding.last_release, time)
      and holding.notice is none
  })
}

fn replies_are_signs_of_life(before: State, after: State, time: Moment) -> Bool {
  after.requests.all_changes(before.requests, (id, was, now) => {
    if was is none or now?.transfer?.reply is none { return true }

    before.names_under_notice(id).all(name => {
      after.names.get(name) is some(holding)
        and before.names.get(name)?.owner == holding.owner
        and is_at_or_after(holding.last_reply, time)
    })
  })
}
