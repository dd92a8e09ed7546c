// What only the policy team may change, and what not even they may.
part of rules

pub inline fn keep_policy_team_rules(before: State, after: State, edit tx: Tx) {
  kept_facts = tx.keeps_rule(
    "only the policy team gives the facts that requests are judged by",
    facts_come_from_policy_team(before, after, tx.role),
  )
  proved require kept_facts

  kept_counts = tx.keeps_rule(
    "a recent count of downloads is never removed",
    recent_counts_are_kept(before, after, tx.now),
  )
  proved require kept_counts

  kept_invitations = tx.keeps_rule(
    "only the policy team invites, and an invitation is only used up while joining is closed",
    invitations_come_from_policy_team(before, after, tx.role),
  )
  proved require kept_invitations
}

fn facts_come_from_policy_team(before: State, after: State, role: Int) -> Bool {
  if role >= policy_role { return true }

  after.organizations.all_changes(before.organizations, (_, _, _) => false)
    and after.downloads.all_changes(before.downloads, (_, _, _) => false)
    and after.policy == before.policy
}

fn recent_counts_are_kept(before: State, after: State, time: Moment) -> Bool {
  after.downloads.all_changes(before.downloads, ((_, day), _, now) => {
    now is not none or day < first_counted_day(time)
  })
}

fn invitations_come_from_policy_team(before: State, after: State, role: Int) -> Bool {
  after.invitations.all_changes(before.invitations, (_, _, now) => {
    if now is none { not before.policy.open_to_join } else { role >= policy_role }
  })
}
