// Who may publish under a name, and which numbers they may use.
part of rules

pub inline fn keep_release_rules(before: State, after: State, edit tx: Tx) {
  kept_keys = tx.keeps_rule(
    "a name's keys come from its present owner",
    keys_come_from_owners(before, after, tx.user_id),
  )
  proved require kept_keys

  kept_releases =
    tx.keeps_rule("a release is never changed or removed", releases_are_permanent(before, after))
  proved require kept_releases

  kept_publishing = tx.keeps_rule(
    "a release is filed under its number, by one of its name's keys",
    releases_come_from_keys(before, after, tx.user_id),
  )
  proved require kept_publishing

  kept_spent = tx.keeps_rule(
    "a spent number isn't published under a look-alike",
    releases_avoid_spent_numbers(before, after),
  )
  proved require kept_spent
}

fn keys_come_from_owners(before: State, after: State, user: Str) -> Bool {
  after.names.all_changes(before.names, (_, was, now) => {
    holding = now else return true
    if was?.owner != holding.owner { return holding.keys.is_empty() }
    holding.owner == user or was?.keys == holding.keys
  })
}

fn releases_are_permanent(before: State, after: State) -> Bool {
  after.releases.all_old_rows(before.releases, _ => false)
}

fn releases_come_from_keys(before: State, after: State, user: Str) -> Bool {
  after.releases.all_changes(before.releases, ((name, number), _, now) => {
    release = now else return true
    holding = before.names.get(name) else return false
    holding.keys.has(user)
      and release.publisher == holding.owner
      and number == number_of(release.version)
  })
}

fn releases_avoid_spent_numbers(before: State, after: State) -> Bool {
  after.releases.all_changes(before.releases, ((name, number), _, _) => {
    not before.is_spent(name, number)
  })
}
