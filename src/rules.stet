// What a change may do, judged from the State before and after it. `State.rules` applies these to
// every change, whichever route or job made it. Each subject has a file in rules/, with its tests.
//
// Limits such as 10 seconds, 24 hours, 80 days and 100 names are written out again here on purpose.
// If a rule used the code's constant, one slip would change both, and nothing would notice.
part rules/names, rules/prefixes, rules/losses, rules/releases, rules/signs_of_life
part rules/requests, rules/offers, rules/policy_team, rules/quotas

import server/saved_state { Tx }
import ./invariants { lost_releases_are_spent, notices_have_requests, releases_are_dated }
import ./judge { prefixes_allow }
import ./spelling { look_alike }
import ./state {
  Holding, Kind, NameRequest, Offer, State, Transfer, first_counted_day, is_open_for, policy_role,
}
import ./version { number_of }

// This and the other `keep_` functions are inline, so that each `proved require` is proved where a
// route or a job makes its change.
pub inline fn keep_all(before: State, after: State, edit tx: Tx) {
  // A new table won't compile until it's listed here, as a reminder to give it a rule.
  State {
    names: _,
    prefixes: _,
    releases: _,
    requests: _,
    offers: _,
    organizations: _,
    downloads: _,
    invitations: _,
    policy: _,
    spent: _,
    give_ups: _,
  } = after

  keep_name_rules(before, after, edit tx)
  keep_prefix_rules(before, after, edit tx)
  keep_loss_rules(before, after, edit tx)
  keep_release_rules(before, after, edit tx)
  keep_sign_of_life_rules(before, after, edit tx)
  keep_request_rules(before, after, edit tx)
  keep_offer_rules(before, after, edit tx)
  keep_policy_team_rules(before, after, edit tx)
  guard_quotas(before, after, edit tx)

  // Only the tests of these rules skip proofs. package.stet doesn't let a route do so.
  if not tx.skips_proof {
    proved require if notices_have_requests(before) { notices_have_requests(after) }
    proved require if releases_are_dated(before) { releases_are_dated(after) }
    proved require if releases_are_dated(before) { lost_releases_are_spent(before, after) }
  }
}

// The ways that an owner can lose a name. Any loss that isn't a hand-over or a give-up counts as
// `taken`, and so has to meet the rules for a request that takes a name.
type Loss = taken | handed_over | given_up

// Whether `holds` for each name that this change has its owner lose in one of these `ways`. It's
// given the name, and its rows before and after.
inline fn all_losses(
  before: State,
  after: State,
  ways: [Loss],
  holds: fn(Str, Holding, Holding?) -> Bool,
) -> Bool {
  after.names.all_changes(before.names, (name, was, now) => {
    holding = was else return true
    now?.owner == holding.owner
      or not ways.has(way_of_losing(before, after, name))
      or holds(name, holding, now)
  })
}

fn way_of_losing(before: State, after: State, name: Str) -> Loss {
  if is_handed_over(before, after, :single, name) { return :handed_over }
  if is_giving_up(before, after) { :given_up } else { :taken }
}

// Whether this change accepts a pending offer of the name or the prefix. `handovers_are_as_offered`
// says what such a change may do.
fn is_handed_over(before: State, after: State, kind: Kind, name: Str) -> Bool {
  claim result == any id: Text {
    before.offers.row(id) is some(offer)
      and is_open_for(offer, kind, name)
      and after.offers.row(id)?.outcome is some(:transferred)
  }

  before.open_offers(kind, name)
    .any(id => after.offers.read(id, offer => offer.outcome) is some(:transferred))
}

// `give_ups_free_one_own_name` says what such a change may do.
fn is_giving_up(before: State, after: State) -> Bool { after.give_ups != before.give_ups }

fn is_at_or_after(date: Moment?, time: Moment) -> Bool { date is some(at) and at >= time }
