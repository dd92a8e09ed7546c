// A slow, plain version of the custody rules, which shares no code with the real ones. Time is in
// days.
import ./plain_folding { is_under, look_alike }

// "acmepad" and "padacme" don't look like each other, though both look like the first three.
pub const names: List<Text> = ["acme-pad", "acrne_pad", "pad-acme", "acmepad", "padacme", "chalk"]

// The second is under the first. It and the last look like names. It shares "pad-acme" with the
// third, though they don't overlap.
pub const prefixes: List<Text> = ["acme", "acrne.pad", "pad", "cha1k"]

pub type Publisher = ann | bo | cyd
pub type Organization = ours | theirs

pub table Version | text: Str     | number: Int {
  first           | "1.0.0"       | 1
  rebuilt         | "1.0.0+again" | 1
  candidate       | "1.0.0-rc.1"  | 2
  shouted         | "1.0.0-RC.1"  | 2
  second          | "2.0.0"       | 3
}

data Key { maker: Publisher, names: List<Text>, is_revoked: Bool = false }
data Held { name: Text, owner: Publisher, last_sign: Int }

pub data Pending {
  id: Text,
  name: Text,
  from: Publisher,
  to: Publisher,
  ends: Int,
  turn: Int,  // Notices that end on one day do so in the order that their ends were set.
  at_stake: List<Text>,
}

pub data Offer {
  from: Publisher,
  to: Publisher,
  names: List<Text>,
  prefixes: List<Text>,
  expires: Int,
  ended_as: Text? = none,
}

pub type Model {
  pub today: Int = 0,
  pub quiet_days: Int = 365,
  pub notice_days: Int = 30,
  pub readonly pending: List<Pending> = [],
  pub readonly given_notice: List<Pending> = [],  // These stay once they're decided.
  pub readonly offers: List<Offer> = [],
  held: List<Held> = [],
  turns: Int = 0,
  reserved: Map<Text, Publisher> = Map(),
  reserved_at: Map<Text, Moment> = Map(),
  organizations: Map<Publisher, Organization> = Map(),
  keys: List<Key> = [],
  releases: List<(Text, Int)> = [],          // a name and a version's number
  spent: List<(Text, Int)> = [],             // the releases that names had when they were lost
  downloads: Map<(Text, Int), Int> = Map(),  // by name and day
}

pub fn empty() -> Model { Model {} }

pub fn Model.owner(self, name: Str) -> Publisher? {
  @held.first_where(held => held.name == name)?.owner
}

pub fn Model.holder(self, prefix: Str) -> Publisher? { @reserved.get(prefix) }

fn Model.are_strangers(self, a: Publisher, b: Publisher) -> Bool {
  a != b and (not @organizations.has(a) or @organizations.get(a) != @organizations.get(b))
}

fn Model.is_reserved_against(self, who: Publisher, name: Str) -> Bool {
  // A stranger has to hold one of the oldest prefixes over it.
  over = @reserved.keys().filter(prefix => is_under(name, prefix))
  oldest = over.filter_map(prefix => @reserved_at.get(prefix)).min()
  @reserved.any((prefix, holder) => {
    over.has(prefix) and @reserved_at.get(prefix) == oldest and @are_strangers(holder, who)
  })
}

fn Model.in_the_way(self, who: Publisher, name: Str) -> List<Held> {
  @held.filter(
    held => held.name == name or (@are_strangers(held.owner, who) and look_alike(held.name, name))
  )
}

pub fn Model.report(edit self, name: Str, days_ago: Int, count: Int) {
  @downloads[(copy name, @today - days_ago)] = count
}

pub fn Model.release_count(self, name: Str) -> Int { @releases.count(release => release.0 == name) }

pub fn Model.recent_downloads(self, name: Str) -> Int? {
  var total: Int? = if @release_count(name) == 0 { 0 } else { none }
  for (reported, day), count in @downloads {
    if reported == name and @today - day < 90 { total = (total else 0) + count }
  }

  total
}

fn Model.has_enough_counts(self, name: Text) -> Bool {
  var days_missing = 0
  for days_ago in 0..90 {
    if not @downloads.has((name, @today - days_ago)) { days_missing += 1 }
  }

  @release_count(name) == 0 or days_missing <= 10
}

fn Model.is_dormant(self, held: Held) -> Bool {
  @today - held.last_sign >= @quiet_days
    and @has_enough_counts(held.name)
    and @recent_downloads(held.name) is some(count)
    and count <= 1_000
}

pub fn Model.ask(edit self, id: Str, who: Publisher, name: Str) -> Text {
  if @owner(name) == who or @is_reserved_against(who, name) { return "refused" }

  in_the_way = @in_the_way(who, name)
  if in_the_way.is_empty() {
    @held.push(Held { name, owner: who, last_sign: @today })
    return "granted"
  }

  from = @owner(name) else return "refused"
  for held in in_the_way {
    if held.owner != from or not @is_dormant(held) { return "refused" }
    if @is_reserved_against(who, held.name) { return "refused" }
    if @pending.any(other => other.at_stake.has(held.name)) { return "refused" }
  }

  at_stake = in_the_way.map(held => held.name)
  @turns += 1
  request = Pending { id, name, from, to: who, ends: @today + @notice_days, turn: @turns, at_stake }

  @pending.push(request)
  @given_notice.push(request)
  "pending"
}

fn Model.strangers_clash(self) -> Bool {
  @held.any(a => @held.any(b => @are_strangers(a.owner, b.owner) and look_alike(a.name, b.name)))
    or @reserved.any(
      (a, first) => @reserved.any((b, second) => @are_strangers(first, second) and is_under(a, b))
    )
}

pub fn Model.reserve(edit self, who: Publisher, prefix: Str, now: Moment) -> Text {
  if @reserved.has(prefix)
      or @held.any(held => @are_strangers(held.owner, who) and look_alike(held.name, prefix)) {
    return "refused"
  }

  @reserved[prefix] = who
  @reserved_at[prefix] = now
  if not @strangers_clash() { return "granted" }
  @end_reservation(prefix)
  "refused"
}

pub fn Model.end_reservation(edit self, prefix: Str) {
  _ = @reserved.swap_remove(prefix)
  @cancel_broken_offers()
}

// Makes the move, and takes it back if it breaks a rule.
pub fn Model.place(edit self, who: Publisher, organization: Organization?) -> Bool {
  before = copy @organizations
  _ = @organizations.swap_remove(who)
  if organization is some(joined) { @organizations[who] = joined }
  if not @strangers_clash() { return true }
  @organizations = before
  false
}

// Stops the newest pending request, and returns its id.
pub fn Model.stop(edit self, by_reply: Bool) -> Text? {
  newest = try copy @pending.last()
  if by_reply { return @reply(newest) }
  @pending.pop()?.id
}

// Takes the notified owner's reply to any request. Returns the id of the one that it stops.
pub fn Model.reply(edit self, to: Pending) -> Text? {
  at = try @pending.find_where(other => other.from == to.from and other.at_stake.has(to.name))
  stopped = @pending.remove(at)
  today = @today
  for edit held in @held {
    if stopped.at_stake.has(held.name) { held.last_sign = today }
  }

  stopped.id
}

// Keys are numbered as they're made. This and the next two return the status that's expected.
pub fn Model.make_key(edit self, who: Publisher, scope: List<Text>) -> Int {
  if scope.first_where(name => @owner(name) != who) is some(name) {
    return if @owner(name) is none { 404 } else { 403 }
  }

  @keys.push(Key { maker: who, names: scope })
  201
}

pub fn Model.revoke(edit self, who: Publisher, key: Int) -> Int {
  if @keys[key].maker != who or @keys[key].is_revoked { return 404 }
  @keys[key].is_revoked = true
  204
}

pub fn Model.publish(edit self, key: Int, name: Text, version: Version) -> Int {
  if @keys[key].is_revoked { return 401 }
  at = @held.find_where(held => held.name == name) else return 404
  if not @keys[key].names.has(name) { return 403 }
  if @releases.has((name, version.number)) { return 409 }
  if @spent.any(((lost, number)) => number == version.number and look_alike(lost, name)) {
    return 409
  }

  @releases.push((name, version.number))
  @held[at].last_sign = @today
  @pending.retain(request => not request.at_stake.has(name))
  201
}

pub fn Model.start_after_outage(edit self, days: Int) {
  @today += days
  @turns += 1
  (today, turn) = (@today, @turns)
  for edit request in @pending {
    if request.ends <= today { request = Pending { ..request, ends: today + 1, turn } }
  }
}

fn Model.take_away(edit self, lost: [Text]) {
  @held.retain(held => not lost.has(held.name))
  @spent.append(@releases.filter(release => lost.has(release.0)))
  for edit key in @keys { key.names.retain(name => not lost.has(name)) }
}

// Returns the status and the error that are expected.
pub fn Model.give_up(edit self, who: Publisher, name: Text) -> Text {
  if @owner(name) is none { return "404 not_found" }
  if @owner(name) != who { return "403 not_yours" }
  if @pending.any(request => request.at_stake.has(name)) { return "409 under_notice" }
  if @recent_downloads(name) is some(count) and count > 1_000 { return "409 still_downloaded" }
  if not @has_enough_counts(name) { return "409 downloads_unknown" }

  @take_away([name])
  @cancel_broken_offers()
  "204"
}

// How many of the next `days` can pass before a notice has to be judged.
pub fn Model.days_to_next_end(self, days: Int) -> Int {
  min(days, @pending.map(request => request.ends - @today).min() else days)
}

// Judges the request that fell due first, and returns its id and outcome.
pub fn Model.settle(edit self) -> (Text, Text)? {
  first = try @pending.find_min_by(request => (request.ends, request.turn))
  if @pending[first].ends > @today { return none }

  if @pending[first].ends < @today {
    @turns += 1
    @pending[first] = Pending { ..@pending[first], ends: @today + 1, turn: @turns }
    return (@pending[first].id, "pending")
  }

  due = @pending.remove(first)
  lost = @in_the_way(due.to, due.name)
  if lost.any(held => @is_reserved_against(due.to, held.name))
      or lost.any(held => not due.at_stake.has(held.name) or not @is_dormant(held)) {
    return (due.id, "refused")
  }

  @take_away(lost.map(held => held.name))
  @cancel_broken_offers()
  @held.push(Held { name: due.name, owner: due.to, last_sign: @today })
  expect not @strangers_clash()
  (due.id, "transferred")
}

// Offers are numbered as they're made.
pub fn Model.offer_outcome(self, at: Int) -> Text {
  @offers[at].ended_as else if @offers[at].expires <= @today { "expired" } else { "pending" }
}

fn Model.holders(self, offer: Offer) -> List<Publisher?> {
  offer.names.map(name => @owner(name)) + offer.prefixes.map(prefix => @holder(prefix))
}

fn Model.cancel_broken_offers(edit self) {
  for at in 0..@offers.size {
    offer = copy @offers[at]
    if @offer_outcome(at) == "pending" and @holders(offer).any(holder => holder != offer.from) {
      @offers[at].ended_as = "canceled"
    }
  }
}

// Returns the model as it would be with the offer's contents moved, unless that's blocked.
fn Model.after_moving(self, offer: Offer) -> Model? {
  var after = copy self
  after.take_away(offer.names)
  for name in offer.names {
    after.held.push(Held { name, owner: offer.to, last_sign: @today })
  }

  for prefix in offer.prefixes { after.reserved[prefix] = offer.to }

  is_blocked = after.strangers_clash()
    or after.reserved.any((prefix, holder) => {
      after.are_strangers(holder, offer.to)
        and not after.are_strangers(holder, offer.from)
        and offer.names.any(name => is_under(name, prefix))
    })
    or after.held.any(held => {
      after.are_strangers(held.owner, offer.to)
        and offer.prefixes.any(prefix => look_alike(held.name, prefix))
    })

  if is_blocked { none } else { after }
}

// This and the next two return the status that's expected, with its outcome or its error.
pub fn Model.offer(
  edit self,
  from: Publisher,
  to: Publisher,
  offered_names: List<Text>,
  offered_prefixes: List<Text>,
) -> Text {
  offer = Offer {
    from,
    to,
    names: offered_names,
    prefixes: offered_prefixes,
    expires: @today + @notice_days,
  }

  for holder in @holders(offer) {
    if holder != from {
      return if holder is none { "404 not_found" } else { "403 not_yours" }
    }
  }

  for at, other in @offers {
    shares_something = other.names.any(name => offer.names.has(name))
      or other.prefixes.any(prefix => offer.prefixes.has(prefix))
    if shares_something and @offer_outcome(at) == "pending" { return "409 already_offered" }
  }

  if @after_moving(offer) is none { return "409 blocked" }
  @offers.push(offer)
  "201 pending"
}

pub fn Model.cancel_offer(edit self, who: Publisher, at: Int) -> Text {
  if who != @offers[at].from and who != @offers[at].to { return "404 not_found" }
  if @offer_outcome(at) != "pending" { return "409 not_pending" }
  @offers[at].ended_as = "canceled"
  "200 canceled"
}

pub fn Model.accept(edit self, who: Publisher, at: Int) -> Text {
  offer = copy @offers[at]
  if who != offer.to {
    return if who == offer.from { "403 not_yours" } else { "404 not_found" }
  }

  if @offer_outcome(at) != "pending" { return "409 not_pending" }

  self = @after_moving(offer) else return "409 blocked"
  @offers[at].ended_as = "transferred"
  @pending.retain(request => not request.at_stake.any(name => offer.names.has(name)))
  "200 transferred"
}
