import ../state { InvitationHash }

test "only the policy team gives the facts that requests are judged by" {
  rule = "only the policy team gives the facts that requests are judged by"
  expect broken_rule(State {}, "bo", state => state.organizations.put("bo", "acme")) == rule
  expect broken_rule(State {}, "bo", state => state.downloads.put(("pad", 0), 0)) == rule
  expect broken_rule(State {}, "bo", state => { state.policy.notice_seconds = 1 }) == rule
}

test "a recent count of downloads is never removed" {
  var before = State {}
  for day in [310, 311] { before.downloads.put(("pad", day), 5) }
  expect broken_rule(before, "team", state => state.downloads.remove(("pad", 310)), due) == ""
  expect broken_rule(before, "team", state => state.downloads.remove(("pad", 311)), due)
    == "a recent count of downloads is never removed"
}

test "only the policy team invites, and an invitation is only used up while joining is closed" {
  rule = "only the policy team invites, and an invitation is only used up while joining is closed"
  hash: InvitationHash = [0; 32]
  user = each("ann", "team", "")
  var before = State {}
  expect broken_rule(before, user, state => state.invitations.put(hash, start))
    == if user == "team" { "" } else { rule }

  before.invitations.put(hash, start)
  expect broken_rule(before, user, state => state.invitations.remove(hash)) == rule
  before.policy.open_to_join = false
  expect broken_rule(before, user, state => state.invitations.remove(hash)) == ""
}
