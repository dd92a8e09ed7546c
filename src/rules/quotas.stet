// The quotas on what's kept for good. Unlike the other rules, these aren't proved: a caller may
// break one, and then gets 409 with its message.
part of rules

pub fn guard_quotas(before: State, after: State, edit tx: Tx) {
  few_releases = after.releases.all_new_values(
    before.releases,
    release => release.publisher,
    publisher => after.releases.count_by(it => it.publisher, publisher) <= 100_000,
  )
  tx.guard_rule(
    "a publisher makes at most 100,000 releases",
    few_releases,
    message: "You have made too many releases.",
  )

  few_requests = after.requests.all_new_values(
    before.requests,
    request => request.requester,
    requester => after.requests.count_by(it => it.requester, requester) <= 20_000,
  )
  tx.guard_rule(
    "a publisher makes at most 20,000 requests",
    few_requests,
    message: "You have made too many requests.",
  )

  few_offers = after.offers.all_new_values(
    before.offers,
    offer => offer.from,
    giver => after.offers.count_by(it => it.from, giver) <= 1_000,
  )
  tx.guard_rule(
    "a publisher makes at most 1,000 offers",
    few_offers,
    message: "You have made too many offers.",
  )
}
