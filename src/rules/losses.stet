// How an owner may lose a name. Each call of `all_losses` says which ways of losing one it binds.
part of rules

pub inline fn keep_loss_rules(before: State, after: State, edit tx: Tx) {
  kept_give_ups = tx.keeps_rule(
    "a name is given up alone, by its owner, and not under notice",
    give_ups_free_one_own_name(before, after, tx.user_id),
  )
  proved require kept_give_ups

  kept_notice = tx.keeps_rule(
    "a name is only taken when its notice has run out",
    taken_names_had_notice(before, after, tx.now),
  )
  proved require kept_notice

  kept_on_time = tx.keeps_rule(
    "a notice takes no name more than 10 seconds after its end",
    notices_take_names_on_time(before, after, tx.now),
  )
  proved require kept_on_time

  kept_quiet = tx.keeps_rule(
    "a name is only taken after a quiet period",
    taken_names_were_quiet(before, after, tx.now),
  )
  proved require kept_quiet

  kept_unused = tx.keeps_rule(
    "a name is only taken or given up if it has few downloads",
    lost_names_were_unused(before, after, tx.now),
  )
  proved require kept_unused

  kept_counted = tx.keeps_rule(
    "a name with releases is only taken or given up if 80 of its last 90 days were counted",
    lost_names_were_counted(before, after, tx.now),
  )
  proved require kept_counted

  kept_transfers = tx.keeps_rule(
    "a name is only taken by a request that's transferred",
    taken_names_were_transferred(before, after),
  )
  proved require kept_transfers

  kept_spending = tx.keeps_rule(
    "a lost name's numbers are spent for good",
    lost_numbers_stay_spent(before, after),
  )
  proved require kept_spending

  kept_withdrawals =
    tx.keeps_rule("what leaves its holder is in no pending offer", losses_end_offers(before, after))
  proved require kept_withdrawals
}

fn give_ups_free_one_own_name(before: State, after: State, user: Str) -> Bool {
  if not is_giving_up(before, after) { return true }

  after.names.size() == before.names.size() - 1
    and after.names.all_changes(before.names, (_, was, now) => {
      was is some(holding) and holding.owner == user and holding.notice is none and now is none
    })
}

fn taken_names_had_notice(before: State, after: State, time: Moment) -> Bool {
  all_losses(before, after, [:taken], (_, holding, now) => {
    notice = holding.notice else return false
    notice.ends <= time
      and before.requests.get(notice.request)?.outcome is some(:pending)
      and (now is none or now?.owner == notice.to)
  })
}

// Any later, and whatever held the transfer up may have kept the owner from replying.
fn notices_take_names_on_time(before: State, after: State, time: Moment) -> Bool {
  all_losses(before, after, [:taken], (_, holding, _) => {
    notice = holding.notice else return true
    time - notice.ends <= 10s
  })
}

fn taken_names_were_quiet(before: State, after: State, time: Moment) -> Bool {
  quiet = Duration.from_seconds(before.policy.quiet_seconds)
  all_losses(before, after, [:taken], (_, holding, _) => {
    time - holding.since >= quiet
      and not (holding.last_release is some(released) and time - released < quiet)
      and not (holding.last_reply is some(replied) and time - replied < quiet)
  })
}

fn lost_names_were_unused(before: State, after: State, time: Moment) -> Bool {
  all_losses(before, after, [:taken, :given_up], (name, _, _) => {
    before.recent_downloads(name, time) is some(count) and count <= before.policy.max_downloads
  })
}

fn lost_names_were_counted(before: State, after: State, time: Moment) -> Bool {
  all_losses(before, after, [:taken, :given_up], (name, _, _) => {
    before.releases.count_under(name) == 0 or before.days_counted(name, time) >= 80
  })
}

fn taken_names_were_transferred(before: State, after: State) -> Bool {
  all_losses(before, after, [:taken], (_, holding, _) => {
    notice = holding.notice else return false
    after.requests.get(notice.request)?.outcome is some(:transferred)
  })
}

fn lost_numbers_stay_spent(before: State, after: State) -> Bool {
  all_losses(before, after, [:taken, :handed_over, :given_up], (name, holding, _) => {
    last_release = holding.last_release else return true
    is_at_or_after(after.spent.get(name), last_release)
  })
    and after.spent.all_changes(before.spent, (_, was, now) => {
      earlier = was else return true
      is_at_or_after(now, earlier)
    })
}

fn losses_end_offers(before: State, after: State) -> Bool {
  all_losses(before, after, [:taken, :handed_over, :given_up], (name, _, _) => {
    after.open_offers(:single, name).is_empty()
  })
    and after.prefixes.all_changes(before.prefixes, (prefix, was, _) => {
      was is none or after.open_offers(:prefix, prefix).is_empty()
    })
}
