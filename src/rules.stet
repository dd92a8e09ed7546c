// What a change may do, judged from the State before and after it. `State.rules` applies these to
// every change, whichever route or job made it. Each subject has a file in rules/, with its tests.
//
// Limits such as 10 seconds, 24 hours, 80 days and 100 names are written out again here on purpose.
// If a rule used the code's constant, one slip would change both, and nothing would notice.
part rules/names, rules/prefixes, rules/losses, rules/releases, rules/signs_of_life
part rules/requests, rules/offers, rules/policy_team, rules/quotas

import server/saved_state { Tx }
import ./judge_spec { prefixes_allow_request }
import ./spelling { look_alike }
import ./state {
  Holding, Kind, NameRequest, Offer, State, Transfer, first_counted_day, is_open_for, policy_role,
}
import ./version { number_of }

// The ways that an owner can lose a name. Any loss that isn't a hand-over or a give-up counts as
// `taken`, and so has to meet the rules for a request that takes a name.
type Loss = taken | handed_over | given_up

// Whether `holds` for each name that this change has its owner lose in one of these `ways`. It's
// given the name, and its rows before and after.
inline fn all_losses(
  before: State,
  after: State,
  ways: [Loss],
  holds: fn(Str, Holding, Holding?) -> Bool,
) -> Bool {
  after.names.all_changes(before.names, (name, was, now) => {
    holding = was else return true
    now?.owner == holding.owner
      or not ways.has(way_of_losing(before, after, name))
      or holds(name, holding, now)
  })
}

fn way_of_losing(before: State, after: State, name: Str) -> Loss {
  if is_handed_over(before, after, :single, name) { return :handed_over }
  if is_giving_up(before, after) { :given_up } else { :taken }
}

// Whether this change accepts a pending offer of the name or the prefix. `handovers_are_as_offered`
// says what such a change may do.
fn is_handed_over(before: State, after: State, kind: Kind, name: Str) -> Bool {
  claim result == any id: Text {
    before.offers.row(id) is some(offer)
      and is_open_for(offer, kind, name)
      and after.offers.row(id)?.outcome is some(:transferred)
  }

  before.open_offers(kind, name)
    .any(id => after.offers.read(id, offer => offer.outcome) is some(:transferred))
}

// `give_ups_free_one_own_name` says what such a change may do.
fn is_giving_up(before: State, after: State) -> Bool { after.give_ups != before.give_ups }

fn is_at_or_after(date: Moment?, time: Moment) -> Bool { date is some(at) and at >= time }
