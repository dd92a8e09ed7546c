// The stored data. Every change to it has to pass the rules in rules.stet.
import time
import server/saved_state { Tx }
import server/store
import ./dormancy { Activity, DownloadCount, Policy, download_days, min_days_counted }
import ./invariants {
  is_spent_release, lost_releases_are_spent, notices_have_requests, releases_are_dated,
}
import ./outcome { Outcome }
import ./rules
import ./spelling {
  clashes, is_under, letters_of, looks_like, overlap, overlap_is_mutual, spellings, stems,
}

// A warning that a name will be lost at `ends`, to the publisher who made the request.
pub data Notice { request: Text, to: Text, ends: Moment }

// A publisher's right to publish under a name.
pub data Holding {
  owner: Text,
  since: Moment,
  last_release: Moment? = none,  // by this owner
  last_reply: Moment? = none,
  notice: Notice? = none,
  keys: List<Text> = [],  // the publishing keys that may use the name, by their ids as callers
}

pub data NameIndexes {
  spelling: store.Index<Text>,
  key: store.Index<Text>,
  notice: store.Index<Text>,
  owner: store.Index<Text>,
  owner_and_letters: store.Index<(Text, Text)>,
}

pub NameIndexes is store.Indexes<Text, Holding> {
  fn add_keys(edit self, name: Text, holding: Holding) {
    claim every key: Text {
      @spelling.has(key) == ((old @spelling).has(key) or spellings(name).has(key))
    }

    claim every id: Text {
      @notice.has(id) == ((old @notice).has(id) or holding.notice?.request == id)
    }

    claim @owner.has(holding.owner)
    claim every key: (Text, Text) {
      @owner_and_letters.has(key)
        == ((old @owner_and_letters).has(key) or key == (holding.owner, letters_of(name)))
    }

    add_each(edit @spelling, spellings(name))
    add_each(edit @key, holding.keys)
    if holding.notice is some(notice) { @notice.add(notice.request) }
    @owner.add(holding.owner)
    @owner_and_letters.add((holding.owner, letters_of(name)))
  }
}

fn add_each(edit index: store.Index<Text>, keys: [Text]) {
  claim every key: Text { index.has(key) == ((old index).has(key) or keys.has(key)) }

  for added in keys { index.add(added) }
}

// A publisher's right to keep strangers from new names under a prefix.
pub data Reservation {
  owner: Text,
  since: Moment,
  first_since: Moment? = none,  // what `since` was before any hand-over
}

// This decides which of two prefixes came first.
pub fn Reservation.reserved_at(self) -> Moment { @first_since else @since }

pub data PrefixIndexes {
  spelling: store.Index<Text>,
  stem: store.Index<Text>,
  owner: store.Index<Text>,
}

pub PrefixIndexes is store.Indexes<Text, Reservation> {
  fn add_keys(edit self, prefix: Text, reservation: Reservation) {
    claim every key: Text {
      @spelling.has(key) == ((old @spelling).has(key) or spellings(prefix).has(key))
    }

    claim every key: Text {
      @stem.has(key) == ((old @stem).has(key) or stems(prefix).has(key))
    }

    claim @owner.has(reservation.owner)

    add_each(edit @spelling, spellings(prefix))
    add_each(edit @stem, stems(prefix))
    @owner.add(reservation.owner)
  }
}

pub data Release { version: Text, publisher: Text, published_at: Moment }

// A name and a version's number. The owner isn't part of it, so a number stays used for good.
pub type ReleaseKey = (Text, Text)

pub data ReleaseIndexes { time: store.Index<(Text, Moment)>, publisher: store.Index<Text> }

pub ReleaseIndexes is store.Indexes<ReleaseKey, Release> {
  fn add_keys(edit self, key: ReleaseKey, release: Release) {
    @time.add((key.0, release.published_at))
    @publisher.add(release.publisher)
  }
}

pub data SpentIndexes { spelling: store.Index<Text> }

pub SpentIndexes is store.Indexes<Text, Moment> {
  fn add_keys(edit self, name: Text, _last_release: Moment) {
    claim every key: Text {
      @spelling.has(key) == ((old @spelling).has(key) or spellings(name).has(key))
    }

    add_each(edit @spelling, spellings(name))
  }
}

pub type Kind = single | prefix

// What a request has once its name's owner has been given notice.
pub data Transfer { from: Text, notice_ends: Moment, reply: Text? = none }

pub data NameRequest {
  kind: Kind,
  name: Text,
  requester: Text,
  made_at: Moment,
  outcome: Outcome = :pending,
  transfer: Transfer? = none,
}

pub data RequestIndexes {
  requester: store.Index<Text>,
  pending_from: store.Index<Text>,
  pending_to: store.Index<Text>,
  notice_ends: store.Due,
}

pub RequestIndexes is store.Indexes<Text, NameRequest> {
  fn add_keys(edit self, _id: Text, request: NameRequest) {
    claim every owner: Text {
      @pending_from.has(owner)
        == ((old @pending_from).has(owner)
          or (request.outcome is :pending and request.transfer?.from == owner))
    }

    @requester.add(request.requester)
    if request.outcome is :pending and request.transfer is some(transfer) {
      @pending_from.add(transfer.from)
      @pending_to.add(request.requester)
      @notice_ends.add(transfer.notice_ends)
    }
  }
}

pub type OfferOutcome = pending | transferred | canceled | expired

// An offer to hand names and prefixes over to another publisher.
pub data Offer {
  from: Text,
  to: Text,
  names: List<Text>,
  prefixes: List<Text>,
  made_at: Moment,
  expires: Moment,
  outcome: OfferOutcome = :pending,
} where from != to

// An offer expires on time, whether or not that has been saved yet.
pub fn Offer.outcome_at(self, now: Moment) -> OfferOutcome {
  if @outcome is :pending and now >= @expires { :expired } else { @outcome }
}

pub spec fn is_open_for(offer: Offer, kind: Kind, name: Str) -> Bool {
  offer.outcome is :pending
    and if kind is :single { offer.names.has(name) } else { offer.prefixes.has(name) }
}

pub data OfferIndexes {
  from: store.Index<Text>,
  party: store.Index<Text>,
  open_name: store.Index<Text>,
  open_prefix: store.Index<Text>,
  expires: store.Due,
}

pub OfferIndexes is store.Indexes<Text, Offer> {
  fn add_keys(edit self, _id: Text, offer: Offer) {
    claim every name: Text {
      @open_name.has(name)
        == ((old @open_name).has(name) or (offer.outcome is :pending and offer.names.has(name)))
    }

    claim every prefix: Text {
      @open_prefix.has(prefix)
        == ((old @open_prefix).has(prefix)
          or (offer.outcome is :pending and offer.prefixes.has(prefix)))
    }

    @from.add(offer.from)
    add_each(edit @party, [offer.from, offer.to])
    if offer.outcome is :pending {
      add_each(edit @open_name, offer.names)
      add_each(edit @open_prefix, offer.prefixes)
      @expires.add(offer.expires)
    }
  }
}

// An invitation itself isn't stored, so a copy of the data lets nobody join.
pub type InvitationHash = [u8; 32]

pub type State {
  pub names: store.Table<Text, Holding, store.InMemory, NameIndexes> = store.Table(),
  pub prefixes: store.Table<Text, Reservation, store.InMemory, PrefixIndexes> = store.Table(),
  pub releases: store.Table<ReleaseKey, Release, store.InMemory, ReleaseIndexes> = store.Table(),
  pub requests: store.Table<Text, NameRequest, store.InMemory, RequestIndexes> = store.Table(),
  pub offers: store.Table<Text, Offer, store.InMemory, OfferIndexes> = store.Table(),
  pub organizations: store.Table<Text, Text> = store.Table(),              // by publisher
  pub downloads: store.Table<(Text, Int), DownloadCount> = store.Table(),  // by name and day number
  // when each unused one was made
  pub invitations: store.Table<InvitationHash, Moment> = store.Table(),
  pub policy: Policy = Policy {},

  // The date of the last release that each name had when it was lost. The numbers of its releases
  // up to then are spent for all of its look-alikes.
  pub spent: store.Table<Text, Moment, store.InMemory, SpentIndexes> = store.Table(),

  // How many names have been given up. This is how the rules tell that from an owner's other
  // changes, which mustn't lose them a name.
  pub give_ups: Int = 0,
}

pub State is store.Tables

// The role of those on the policy team.
pub const policy_role = 1

pub const database = saved_state.Database<State>.new()

// Publishers are related if the policy team has put them in one organization.
pub fn State.are_related(self, a: Str, b: Str) -> Bool {
  // The rules and the code both call this, so only this claim would notice a mistake in it.
  claim result
    == (a == b
      or (@organizations.row(a) is not none and @organizations.row(a) == @organizations.row(b)))

  a == b or (@organizations.get(a) is some(ours) and @organizations.get(b) == some(ours))
}

fn State.names_spelled(self, key: Text) -> Map<Text, Holding> {
  claim every name, holding in result {
    @names.row(name) == some(holding) and spellings(name).has(key)
  }

  claim every name: Text {
    if @names.row(name) is not none and spellings(name).has(key) { result.has(name) }
  }

  @names.all_with_key(it => it.spelling, key).to_map()
}

// The names that are held and look like `name`. That includes `name`, if it's held.
pub fn State.look_alikes(self, name: Str) -> Map<Text, Holding> {
  claim every other, holding in result {
    @names.row(other) == some(holding) and looks_like(name, other)
  }

  claim every other: Text {
    if @names.row(other) is not none and looks_like(name, other) { result.has(other) }
  }

  var found = Map<Text, Holding>()
  keys = clashes(name)
  for at, key in keys {
    invariant every other, holding in found {
      @names.row(other) == some(holding) and overlap(keys, spellings(other))
    }

    invariant every other: Text {
      if @names.row(other) is not none and overlap(keys[..at], spellings(other)) {
        found.has(other)
      }
    }

    @add_names_spelled(key, edit found)
  }

  prove every other: Text { looks_like(name, other) == overlap(keys, spellings(other)) } by {
    unfold looks_like(name, other)
  }

  found
}

// A look-alike may share 24 spellings, and a hand-over looks up 200 names, so this doesn't read a
// row that has been found already.
fn State.add_names_spelled(self, key: Text, edit found: Map<Text, Holding>) {
  claim every name: Text {
    found.get(name)
      == ((old found).get(name) else if spellings(name).has(key) { @names.row(name) } else { none })
  }

  spelled = @names.all_with_key(it => it.spelling, key).keys()
  for at, name in spelled {
    invariant every other: Text {
      found.get(other)
        == ((old found).get(other)
          else if spelled[..at].has(other) { @names.row(other) } else { none })
    }

    if not found.has(name) {
      found[name] = @names.get(name) else panic("an indexed name is held")
    }
  }
}

// How many of `owner`'s names have the same folded letters as `name`.
pub fn State.anagram_count(self, owner: Str, name: Str) -> Int {
  @names.count_by(it => it.owner_and_letters, (copy owner, letters_of(name)))
}

fn State.prefixes_spelled(self, key: Text) -> Map<Text, Reservation> {
  claim every prefix, reservation in result {
    @prefixes.row(prefix) == some(reservation) and spellings(prefix).has(key)
  }

  claim every prefix: Text {
    if @prefixes.row(prefix) is not none and spellings(prefix).has(key) { result.has(prefix) }
  }

  @prefixes.all_with_key(it => it.spelling, key).to_map()
}

// The reserved prefixes that `name` is under.
pub fn State.prefixes_over(self, name: Str) -> Map<Text, Reservation> {
  claim every prefix, reservation in result {
    @prefixes.row(prefix) == some(reservation) and is_under(name, prefix)
  }

  claim every prefix: Text {
    if @prefixes.row(prefix) is not none and is_under(name, prefix) { result.has(prefix) }
  }

  var found = Map<Text, Reservation>()
  keys = stems(name)
  for at, key in keys {
    invariant every prefix: Text {
      if @prefixes.row(prefix) is not none and overlap(keys[..at], spellings(prefix)) {
        found.has(prefix)
      }
    }

    for prefix, reservation in @prefixes_spelled(key) { found[prefix] = reservation }
  }

  found
}

fn State.prefixes_with_stem(self, key: Text) -> Map<Text, Reservation> {
  claim every prefix, reservation in result {
    @prefixes.row(prefix) == some(reservation) and stems(prefix).has(key)
  }

  claim every prefix: Text {
    if @prefixes.row(prefix) is not none and stems(prefix).has(key) { result.has(prefix) }
  }

  @prefixes.all_with_key(it => it.stem, key).to_map()
}

fn State.prefixes_under(self, prefix: Str) -> Map<Text, Reservation> {
  claim every other, reservation in result {
    @prefixes.row(other) == some(reservation) and is_under(other, prefix)
  }

  claim every other: Text {
    if @prefixes.row(other) is not none and is_under(other, prefix) { result.has(other) }
  }

  var found = Map<Text, Reservation>()
  keys = spellings(prefix)
  for key in keys {
    for other, reservation in @prefixes_with_stem(key) { found[other] = reservation }
  }

  // The loop looks for each spelling among the stems, and `is_under` goes the other way.
  prove every other: Text { overlap(keys, stems(other)) == is_under(other, prefix) } by {
    // Which list is searched makes no difference.
    overlap_is_mutual(keys, stems(other))
  }

  found
}

// The reserved prefixes that `prefix` is under, or that are under it.
pub fn State.overlapping_prefixes(self, prefix: Str) -> Map<Text, Reservation> {
  claim every other, reservation in result {
    @prefixes.row(other) == some(reservation)
      and (is_under(prefix, other) or is_under(other, prefix))
  }

  claim every other: Text {
    if @prefixes.row(other) is not none and (is_under(prefix, other) or is_under(other, prefix)) {
      result.has(other)
    }
  }

  merged(@prefixes_over(prefix), @prefixes_under(prefix))
}

fn merged(
  take found: Map<Text, Reservation>,
  more: Map<Text, Reservation>,
) -> Map<Text, Reservation> {
  claim every prefix: Text {
    result.get(prefix) == (more.get(prefix) else (old found).get(prefix))
  }

  for prefix, reservation in more { found[prefix] = reservation }
  found
}

// Whether another publisher's prefix overlaps one of this one's.
pub fn State.shares_a_prefix(self, publisher: Str) -> Bool {
  claim every ours: Text, theirs: Text {
    if @prefixes.row(ours)?.owner == publisher
        and @prefixes.row(theirs) is some(other)
        and (is_under(ours, theirs) or is_under(theirs, ours)) {
      result or other.owner == publisher
    }
  }

  own = @prefixes.all_with_key(it => it.owner, publisher).keys()
  own.any(prefix => @overlapping_prefixes(prefix).any((_, other) => other.owner != publisher))
}

fn State.clashes_of_names_held_by(self, publisher: Str) -> Set<Text> {
  claim every name: Text, key: Text {
    if @names.row(name)?.owner == publisher and clashes(name).has(key) { result.has(key) }
  }

  var keys = Set<Text>()
  held = @names.all_with_key(it => it.owner, publisher).keys()
  for at, name in held {
    invariant every earlier in held[..at] {
      every key in clashes(earlier) { keys.has(key) }
    }

    keys.extend(clashes(name))
  }

  keys
}

// Whether another publisher holds a look-alike of one of this one's names.
pub fn State.shares_a_spelling(self, publisher: Str) -> Bool {
  claim every ours: Text, theirs: Text, key: Text {
    if @names.row(ours)?.owner == publisher
        and clashes(ours).has(key)
        and @names.row(theirs) is some(other)
        and spellings(theirs).has(key) {
      result or other.owner == publisher
    }
  }

  keys = @clashes_of_names_held_by(publisher)
  for key in keys {
    invariant every done: Text, theirs: Text {
      if keys.has(done)
          and not _rest.has(done)
          and @names.row(theirs) is some(other)
          and spellings(theirs).has(done) {
        other.owner == publisher
      }
    }

    if @names_spelled(key).any((_, other) => other.owner != publisher) { return true }
  }

  false
}

pub fn State.names_under_notice(self, request_id: Str) -> List<Text> {
  claim every name: Text {
    result.has(name) == (@names.row(name)?.notice?.request == request_id)
  }

  @names.all_with_key(it => it.notice, request_id).keys()
}

// The ids of the offers that have this name or prefix, and are saved as pending.
pub fn State.open_offers(self, kind: Kind, name: Str) -> List<Text> {
  claim every id: Text {
    result.has(id) == (@offers.row(id) is some(offer) and is_open_for(offer, kind, name))
  }

  claim result.is_empty()
    or (@offers.row(result[0]) is some(offer) and is_open_for(offer, kind, name))

  match kind {
    :single => @offers.all_with_key(it => it.open_name, name).keys()
    :prefix => @offers.all_with_key(it => it.open_prefix, name).keys()
  }
}

pub fn State.give_up(edit self, name: Str) {
  @names.remove(name)
  @give_ups += 1
}

pub fn State.is_spent_through(self, name: Str, date: Moment) -> Bool {
  @spent.get(name) is some(last_release) and date <= last_release
}

// Whether `name` had a release with this number when it was lost.
fn State.was_lost_with(self, name: Str, number: Str) -> Bool {
  claim result == is_spent_release(self, name, number)

  @releases.get((name, number)) is some(release) and @is_spent_through(name, release.published_at)
}

fn State.lost_names_spelled(self, key: Text) -> Map<Text, Moment> {
  claim every name, _ in result { spellings(name).has(key) }
  claim every name: Text {
    if @spent.row(name) is not none and spellings(name).has(key) { result.has(name) }
  }

  @spent.all_with_key(it => it.spelling, key).to_map()
}

// The names that look like `name`, and had releases when they were lost.
fn State.lost_look_alikes(self, name: Str) -> Map<Text, Moment> {
  claim every other, _ in result { looks_like(name, other) }
  claim every other: Text {
    if @spent.row(other) is not none and looks_like(name, other) { result.has(other) }
  }

  var found = Map<Text, Moment>()
  keys = clashes(name)
  for at, key in keys {
    invariant every other: Text {
      if @spent.row(other) is not none and overlap(keys[..at], spellings(other)) {
        found.has(other)
      }
    }

    for other, last_release in @lost_names_spelled(key) { found[other] = last_release }
  }

  found
}

pub fn State.is_spent(self, name: Str, number: Str) -> Bool {
  // The rules and the code both call this, so only this claim would notice a mistake in it.
  claim result == any other: Text {
    looks_like(name, other) and is_spent_release(self, other, number)
  }

  @lost_look_alikes(name).any((other, _) => @was_lost_with(other, number))
}

pub fn first_counted_day(now: Moment) -> Int {
  claim result == time.date(now).day_number() - 89

  time.date(now).day_number() - download_days + 1
}

// Returns none if there's something to download, and no recent report about it.
pub fn State.recent_downloads(self, name: Str, now: Moment) -> Int? {
  // The rules and the code both call this, so only these claims would notice a mistake in it. They
  // leave the exact total to tests.
  spec first_day = first_counted_day(now)
  claim every day: Int {
    if day >= first_day and @downloads.row((copy name, day)) is some(count) {
      result is some(total) and total >= count
    }
  }

  claim if every key: (Text, Int) {
    key.0 != name or key.1 < first_day or @downloads.row(key) is none
  } {
    result == if @releases.count_in(:under(name)) > 0 { none } else { some(0) }
  }

  counts = @downloads.all().under(name).from((name, first_counted_day(now))).values()
  prove if counts.size > 0 {
    counts.has(counts[0]) and any key: (Text, Int) {
      @downloads.row(key) == counts[0] and key.0 == name and key.1 >= first_day
    }
  }

  if counts.is_empty() and @releases.count_under(name) > 0 { return none }
  counts.sum()
}

// How many of the last 90 days have a count of `name`'s downloads.
pub fn State.days_counted(self, name: Str, now: Moment) -> Int {
  (first_day, today) = (first_counted_day(now), time.date(now).day_number())
  @downloads.all().under(name).from((name, first_day)).through((name, today)).count()
}

pub fn State.activity(self, name: Str, holding: Holding, now: Moment) -> Activity {
  Activity {
    acquired: holding.since,
    last_release: holding.last_release,
    last_reply: holding.last_reply,
    downloads: @recent_downloads(name, now),
    has_enough_counts: @releases.count_under(name) == 0
      or @days_counted(name, now) >= min_days_counted,
  }
}

pub State is saved_state.Stored {
  keeps_members = true

  fn rules(before: State, after: State, edit tx: Tx) {
    // A new table won't compile until it's listed here, as a reminder to give it a rule.
    State {
      names: _,
      prefixes: _,
      releases: _,
      requests: _,
      offers: _,
      organizations: _,
      downloads: _,
      invitations: _,
      policy: _,
      spent: _,
      give_ups: _,
    } = after

    // These are inline, and have to be called right here, for their rules to be proved of each
    // route.
    rules.keep_name_rules(before, after, edit tx)
    rules.keep_prefix_rules(before, after, edit tx)
    rules.keep_loss_rules(before, after, edit tx)
    rules.keep_release_rules(before, after, edit tx)
    rules.keep_sign_of_life_rules(before, after, edit tx)
    rules.keep_request_rules(before, after, edit tx)
    rules.keep_offer_rules(before, after, edit tx)
    rules.keep_policy_team_rules(before, after, edit tx)
    rules.guard_quotas(before, after, edit tx)

    // Only the tests of these rules skip proofs. package.stet doesn't let a route do so.
    if not tx.skips_proof {
      proved require if notices_have_requests(before) { notices_have_requests(after) }
      proved require if releases_are_dated(before) { releases_are_dated(after) }
      proved require if releases_are_dated(before) { lost_releases_are_spent(before, after) }
    }
  }
}
