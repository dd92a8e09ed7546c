// Helpers for the tests in rules/, which break each rule on purpose. The routes never do, so
// nothing else would notice if a rule were weakened or removed.
import ./state { Notice, OfferOutcome, Release, Reservation }

const start = Moment.epoch()

// Returns the title of the first rule that refuses this edit by `user_id`, or "" if it's allowed.
fn broken_rule(
  before: State,
  user_id: Str,
  make_edit: fn(edit State),
  now: Moment = start,
) -> Text {
  role = if user_id == "team" { policy_role } else { 0 }
  var after = copy before, tx = saved_state.fake_tx(user_id, now, role)
  make_edit(edit after)
  saved_state.run_rules(before, after, edit tx)
  if tx.broken_rule is some(rule) { "{rule.text()}" } else { "" }
}

fn State.give(edit self, name: Str, owner: Str, since: Moment = start) {
  @names.put(name, Holding { owner, since })
}

fn State.reserve(edit self, prefix: Str, owner: Str) {
  @prefixes.put(prefix, Reservation { owner, since: start })
}

fn ann_holds(name: Str) -> State {
  var state = State {}
  state.give(name, "ann")
  state
}

const due = start + 24h * 400
const bos_notice = Notice { request: "r1", to: "bo", ends: due }
const bos_request = NameRequest { kind: :single, name: "pad", requester: "bo", made_at: start }
const noticed = Holding { owner: "ann", since: start, notice: bos_notice }
const anns_transfer = Transfer { from: "ann", notice_ends: due }
const bos_pending = NameRequest { ..bos_request, transfer: anns_transfer }
const bos_canceled = NameRequest { ..bos_pending, outcome: :canceled }

const bos_answered = NameRequest {
  ..bos_request,
  outcome: :refused([]),
  transfer: Transfer { ..anns_transfer, reply: "No." },
}

fn State.give_notice(edit self, request: NameRequest) {
  @names.put("pad", noticed)
  @requests.put("r1", request)
}

// Bo has asked for "pad", which puts Ann's "p-ad" at stake too.
fn dispute() -> State {
  var state = State {}
  for name in ["pad", "p-ad"] { state.names.put(name, noticed) }
  state.requests.put("r1", bos_pending)
  state
}

// Ends the dispute's request, and lifts its notices.
fn State.decide(edit self, request: NameRequest, last_reply: Moment? = none) {
  for name in ["pad", "p-ad"] {
    @names.put(name, Holding { ..noticed, notice: none, last_reply })
  }

  @requests.put("r1", request)
}

// Gives Bo the name that he asked for.
fn State.finish_transfer(edit self) {
  @give("pad", "bo", due)
  _ = @requests.update("r1", request => { request.outcome = :transferred })
}

const anns_release = Release { version: "1.0.0", publisher: "ann", published_at: start }

fn ann_has_a_key() -> State {
  var state = State {}
  state.names.put("pad", Holding { owner: "ann", since: start, keys: ["key:1"] })
  state
}

fn State.publish(edit self, version: Str) {
  @releases.put(("pad", version), Release { ..anns_release, version })
  _ = @names.update("pad", holding => { holding.last_release = start })
}

const anns_offer = Offer {
  from: "ann",
  to: "bo",
  names: ["pad"],
  prefixes: ["acme"],
  made_at: start,
  expires: start + 24h * 30,
}

// Ann holds what's in her offer, and a name and a prefix that aren't.
fn anns_holdings() -> State {
  var state = State {}
  for name in ["pad", "chalk"] { state.give(name, "ann") }
  for prefix in ["acme", "corp"] { state.reserve(prefix, "ann") }
  state
}

fn ann_has_offered(outcome: OfferOutcome = :pending) -> State {
  var state = anns_holdings()
  state.offers.put("o1", Offer { ..anns_offer, outcome })
  state
}

fn State.end_offer(edit self, outcome: OfferOutcome) {
  _ = @offers.update("o1", offer => { offer.outcome = outcome })
}

fn State.accept(edit self, now: Moment = start) {
  @end_offer(:transferred)
  @give("pad", "bo", now)
  @prefixes.put("acme", Reservation { owner: "bo", since: now, first_since: start })
}

// Returns the rule that's broken if Bo accepts Ann's offer, once `set_up` has been done.
fn broken_after(set_up: fn(edit State)) -> Text {
  var before = ann_has_offered()
  set_up(edit before)
  broken_rule(before, "bo", state => state.accept())
}
