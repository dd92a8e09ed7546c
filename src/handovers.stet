// The routes by which a publisher offers names and prefixes to another, who may accept them.
import error
import json { Json }
import server/account
import server/http { Created, Reply, Response, SignedIn, Staff }
import server/jobs
import server/members
import server/saved_state { Tx }
import server/verbs { Verbs }
import ./access
import ./custody
import ./offers
import ./outcome { Reason, max_reasons }
import ./paging { Page, Wanted }
import ./requests { ReasonView, reason_view }
import ./spelling { Name }
import ./state { Offer, OfferOutcome, State, database }

pub fn add_routes(edit router: http.Router<Text>) {
  router.with(members.slow, group => group.write("POST /handovers", create))
  router.read("GET /handovers", list)
  router.read("GET /handovers/:id", show)
  router.read("GET /policy/handovers", list_all)
  router.write("POST /handovers/:id/cancel", cancel)

  // With no time limit a change is stopped after a second, which the largest hand-over may need on
  // a slow machine.
  router.with(
    http.Options { time_limit: 60s },
    group => group.write("POST /handovers/:id/accept", accept),
  )
  router.background(
    () => jobs.when_due(database, state => state.offers.times(it => it.expires), expire)
  )
}

fn expire(edit state: State, edit tx: Tx, id: Str) { offers.expire(edit state, id, tx.now) }

pub data OfferView is Json {
  id: Text,
  from: Text,
  to: Text,
  names: List<Text>,
  prefixes: List<Text>,
  made_at: Moment,
  expires: Moment,
  outcome: OfferOutcome,
}

fn view(id: Str, offer: Offer, now: Moment) -> OfferView {
  Offer { from, to, names, prefixes, made_at, expires, .. } = offer
  OfferView { id, from, to, names, prefixes, made_at, expires, outcome: offer.outcome_at(now) }
}

// This has the fields of any other error, and the reasons.
data Blocked is Json { error: Text, message: Text, reasons: List<ReasonView> }

fn blocked(reasons: [Reason]) -> Response {
  // One name or prefix may be in the way of many.
  distinct = Set.of(reasons).keys()
  http.json(409, json.encode(Blocked {
    error: "blocked",
    message: "Something stands in the way of this hand-over.",
    reasons: distinct.first_items(max_reasons).map(reason => reason_view(reason)),
  }))
}

type Offered = List<Name> where Set.of(it).size == it.size, "must have no repeats"

data NewOffer is Json {
  to: Text,
  names: Offered = [],
  prefixes: Offered = [],
  password: account.Password,
} where 1 <= names.size + prefixes.size <= 200, "must have 1 to 200 names and prefixes in all"

// This needs the password, so that a stolen session can't give names away.
fn create(caller: SignedIn<Text>, call: http.Request, new: NewOffer) -> Response {
  error.check(new.to != caller.id, "An offer has to be to another publisher.")
  members.confirm_password(call, caller, new.password, database)
  database.write(call, caller, (state, tx) => {
    _ = error.found(tx.members.get(new.to))
    offer = Offer {
      from: tx.user_id,
      to: new.to,
      names: new.names,
      prefixes: new.prefixes,
      made_at: tx.now,
      expires: tx.now + state.policy.notice_period(),
    }

    for name in offer.names { access.check_owns(state, offer.from, name) }
    for prefix in offer.prefixes { access.check_holds_prefix(state, offer.from, prefix) }
    if is_already_offered(state, offer, tx.now) {
      fail error.conflict("Some of that is in a pending offer.", code: "already_offered")
    }

    reasons = custody.obstacles_to_handover(state, offer, tx.now)
    if not reasons.is_empty() { return blocked(reasons) }

    id = tx.new_id()
    state.offers.insert(id, offer)
    Created(view(id, offer, tx.now)).respond()
  })
}

fn is_already_offered(state: State, offer: Offer, now: Moment) -> Bool {
  ids = offer.names.flat_map(name => state.open_offers(:single, name))
    + offer.prefixes.flat_map(prefix => state.open_offers(:prefix, prefix))
  ids.any(id => state.offers.read(id, other => other.outcome_at(now)) is some(:pending))
}

fn list(caller: SignedIn<Text>, call: http.Request, wanted: Wanted) -> Page<OfferView> {
  now = Clock.now()
  database.read(call, state => {
    own = state.offers.all_with_key(it => it.party, caller.id).reversed()
    paging.reply(own.page(wanted.from, wanted.limit, (id, offer) => view(id, offer, now)))
  })
}

fn list_all(_: Staff<Text>, call: http.Request, wanted: Wanted) -> Page<OfferView> {
  now = Clock.now()
  database.read(call, state => {
    newest_first = state.offers.all().reversed()
    paging.reply(newest_first.page(wanted.from, wanted.limit, (id, offer) => view(id, offer, now)))
  })
}

fn show(caller: SignedIn<Text>, call: http.Request, id: Str) -> OfferView {
  now = Clock.now()
  database.read(call, state => view_for(state, caller.id, caller.role, id, now))
}

pub fn view_for(state: State, user: Str, role: Int, id: Str, now: Moment) -> OfferView {
  view(id, access.visible_offer(state, user, role, id), now)
}

fn check_pending(offer: Offer, now: Moment) {
  if offer.outcome_at(now) is not :pending {
    fail error.conflict("That offer has ended.", code: "not_pending")
  }
}

fn accept(caller: SignedIn<Text>, call: http.Request, id: Str) -> Response {
  database.write(call, caller, (state, tx) => {
    offer = access.visible_offer(state, tx.user_id, tx.role, id)
    access.check_is_recipient(offer, tx.user_id)
    check_pending(offer, tx.now)
    reasons = custody.hand_over(edit state, id, tx.now)
    if not reasons.is_empty() { return blocked(reasons) }
    http.json_of(200, view_for(state, tx.user_id, tx.role, id, tx.now))
  })
}

fn cancel(caller: SignedIn<Text>, call: http.Request, id: Str) -> Response {
  database.write(call, caller, (state, tx) => {
    tx.allow_when_full()  // Nobody should be held to an offer because the server was short of room.
    check_pending(access.visible_offer(state, tx.user_id, tx.role, id), tx.now)
    offers.close(edit state, id, :canceled)
    http.json_of(200, view_for(state, tx.user_id, tx.role, id, tx.now))
  })
}
