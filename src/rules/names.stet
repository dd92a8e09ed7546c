// Who may receive a name.
part of rules

pub inline fn keep_name_rules(before: State, after: State, edit tx: Tx) {
  kept_look_alikes =
    tx.keeps_rule("strangers don't hold look-alikes", look_alikes_go_to_relatives(before, after))
  proved require kept_look_alikes

  kept_relatives =
    tx.keeps_rule("holders of look-alikes stay related", relatives_stay_related(before, after))
  proved require kept_relatives

  kept_free_names = tx.keeps_rule(
    "a free name only goes to the caller",
    free_names_go_to_callers(before, after, tx.user_id),
  )
  proved require kept_free_names

  kept_few_anagrams = tx.keeps_rule(
    "nobody who holds 100 names with the same letters receives another",
    anagrams_are_few(before, after),
  )
  proved require kept_few_anagrams
}

fn look_alikes_go_to_relatives(before: State, after: State) -> Bool {
  after.names.all_changes(before.names, (name, was, now) => {
    holding = now else return true
    was?.owner == holding.owner
      or after.look_alikes(name).all((_, other) => after.are_related(other.owner, holding.owner))
  })
}

fn relatives_stay_related(before: State, after: State) -> Bool {
  after.organizations.all_changes(before.organizations, (publisher, was, _) => {
    was is none or not after.shares_a_spelling(publisher)
  })
}

fn free_names_go_to_callers(before: State, after: State, user: Str) -> Bool {
  after.names.all_changes(before.names, (_, was, now) => was is not none or now?.owner == user)
}

// A request's names at stake have one owner and the same letters, so this limits how many rows it
// edits.
fn anagrams_are_few(before: State, after: State) -> Bool {
  after.names.all_changes(before.names, (name, was, now) => {
    holding = now else return true
    if was?.owner == holding.owner { return true }

    // A hand-over may bring several at once.
    if is_handed_over(before, after, :single, name) {
      after.anagram_count(holding.owner, name) <= 100
    } else {
      before.anagram_count(holding.owner, name) < 100
    }
  })
}
