// What a change may do, judged from the State before and after it. `State.rules` applies these to
// every change, whichever route or job made it.
//
// Limits such as 10 seconds, 24 hours, 80 days and 100 names are written out again here on purpose.
// If a rule used the code's constant, one slip would change both, and nothing would notice.
part rules/names
part rules/prefixes
part rules/losses
part rules/releases
part rules/signs_of_life
part rules/requests
part rules/offers

import server/saved_state { Tx }
import ./judge { prefixes_allow }
import ./spelling { look_alike }
import ./state {
  Holding, Kind, NameRequest, Offer, State, Transfer, first_counted_day, is_open_for, policy_role,
}
import ./version { number_of }

// The ways that an owner can lose a name. Any loss that isn't a hand-over or a give-up counts as
// `taken`, and so has to meet the rules for a request that takes a name.
type Loss = taken | handed_over | given_up

// Whether `holds` for each name that this change has its owner lose in one of these `ways`. It's
// given the name, and its rows before and after.
inline fn all_losses(
  before: State,
  after: State,
  ways: [Loss],
  holds: fn(Str, Holding, Holding?) -> Bool,
) -> Bool {
  after.names.all_changes(before.names, (name, was, now) => {
    holding = was else return true
    now?.owner == holding.owner
      or not ways.has(way_of_losing(before, after, name))
      or holds(name, holding, now)
  })
}

fn way_of_losing(before: State, after: State, name: Str) -> Loss {
  if is_handed_over(before, after, :single, name) { return :handed_over }
  if is_giving_up(before, after) { :given_up } else { :taken }
}

// Whether this change accepts a pending offer of the name or the prefix. `handovers_are_as_offered`
// says what such a change may do.
fn is_handed_over(before: State, after: State, kind: Kind, name: Str) -> Bool {
  claim result == any id: Text {
    before.offers.row(id) is some(offer)
      and is_open_for(offer, kind, name)
      and after.offers.row(id)?.outcome is some(:transferred)
  }

  before.open_offers(kind, name)
    .any(id => after.offers.read(id, offer => offer.outcome) is some(:transferred))
}

// `give_ups_free_one_own_name` says what such a change may do.
fn is_giving_up(before: State, after: State) -> Bool { after.give_ups != before.give_ups }

fn is_at_or_after(date: Moment?, time: Moment) -> Bool { date is some(at) and at >= time }

pub fn recent_counts_are_kept(before: State, after: State, time: Moment) -> Bool {
  after.downloads.all_changes(before.downloads, ((_, day), _, now) => {
    now is not none or day < first_counted_day(time)
  })
}

pub fn facts_come_from_policy_team(before: State, after: State, role: Int) -> Bool {
  if role >= policy_role { return true }

  after.organizations.all_changes(before.organizations, (_, _, _) => false)
    and after.downloads.all_changes(before.downloads, (_, _, _) => false)
    and after.policy == before.policy
}

pub fn invitations_come_from_policy_team(before: State, after: State, role: Int) -> Bool {
  after.invitations.all_changes(before.invitations, (_, _, now) => {
    if now is none { not before.policy.open_to_join } else { role >= policy_role }
  })
}

// A request may break these, and then gets 409 with the message.
pub fn guard_quotas(before: State, after: State, edit tx: Tx) {
  few_releases = after.releases.all_new_values(
    before.releases,
    release => release.publisher,
    publisher => after.releases.count_by(it => it.publisher, publisher) <= 100_000,
  )
  tx.guard_rule(
    "a publisher makes at most 100,000 releases",
    few_releases,
    message: "You have made too many releases.",
  )

  few_requests = after.requests.all_new_values(
    before.requests,
    request => request.requester,
    requester => after.requests.count_by(it => it.requester, requester) <= 20_000,
  )
  tx.guard_rule(
    "a publisher makes at most 20,000 requests",
    few_requests,
    message: "You have made too many requests.",
  )

  few_offers = after.offers.all_new_values(
    before.offers,
    offer => offer.from,
    giver => after.offers.count_by(it => it.from, giver) <= 1_000,
  )
  tx.guard_rule(
    "a publisher makes at most 1,000 offers",
    few_offers,
    message: "You have made too many offers.",
  )
}
