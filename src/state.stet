// The stored data. Every change to it has to pass the rules in rules.stet. The files in state/ have
// the longer ways of reading it.
part state/look_alikes, state/prefixes, state/downloads

import json { Json }
import time
import server/saved_state { Tx }
import server/store
import ./invariants {
  is_spent_release, lost_releases_are_spent, notices_have_requests, releases_are_dated,
}
import ./outcome { Outcome }
import ./rules
import ./spelling {
  clashes, is_under, letters_of, looks_like, overlap, overlap_is_mutual, spellings, stems,
}

// A warning that a name will be lost at `ends`, to the publisher who made the request.
pub data Notice { request: Text, to: Text, ends: Moment }

// A publisher's right to publish under a name.
pub data Holding {
  owner: Text,
  since: Moment,
  last_release: Moment? = none,  // by this owner
  last_reply: Moment? = none,
  notice: Notice? = none,
  keys: List<Text> = [],  // the publishing keys that may use the name, by their ids as callers
}

pub data NameIndexes {
  spelling: store.Index<Text>,
  key: store.Index<Text>,
  notice: store.Index<Text>,
  owner: store.Index<Text>,
  owner_and_letters: store.Index<(Text, Text)>,
}

pub NameIndexes is store.Indexes<Text, Holding> {
  fn add_keys(edit self, name: Text, holding: Holding) {
    claim every key: Text {
      @spelling.has(key) == ((old @spelling).has(key) or spellings(name).has(key))
    }

    claim every id: Text {
      @notice.has(id) == ((old @notice).has(id) or holding.notice?.request == id)
    }

    claim @owner.has(holding.owner)
    claim every key: (Text, Text) {
      @owner_and_letters.has(key)
        == ((old @owner_and_letters).has(key) or key == (holding.owner, letters_of(name)))
    }

    add_each(edit @spelling, spellings(name))
    add_each(edit @key, holding.keys)
    if holding.notice is some(notice) { @notice.add(notice.request) }
    @owner.add(holding.owner)
    @owner_and_letters.add((holding.owner, letters_of(name)))
  }
}

fn add_each(edit index: store.Index<Text>, keys: [Text]) {
  claim every key: Text { index.has(key) == ((old index).has(key) or keys.has(key)) }

  for added in keys { index.add(added) }
}

// A publisher's right to keep strangers from new names under a prefix.
pub data Reservation {
  owner: Text,
  since: Moment,
  first_since: Moment? = none,  // what `since` was before any hand-over
}

// This decides which of two prefixes came first.
pub fn Reservation.reserved_at(self) -> Moment { @first_since else @since }

pub data PrefixIndexes {
  spelling: store.Index<Text>,
  stem: store.Index<Text>,
  owner: store.Index<Text>,
}

pub PrefixIndexes is store.Indexes<Text, Reservation> {
  fn add_keys(edit self, prefix: Text, reservation: Reservation) {
    claim every key: Text {
      @spelling.has(key) == ((old @spelling).has(key) or spellings(prefix).has(key))
    }

    claim every key: Text {
      @stem.has(key) == ((old @stem).has(key) or stems(prefix).has(key))
    }

    claim @owner.has(reservation.owner)

    add_each(edit @spelling, spellings(prefix))
    add_each(edit @stem, stems(prefix))
    @owner.add(reservation.owner)
  }
}

pub data Release { version: Text, publisher: Text, published_at: Moment }

// A name and a version's number. The owner isn't part of it, so a number stays used for good.
pub type ReleaseKey = (Text, Text)

pub data ReleaseIndexes { time: store.Index<(Text, Moment)>, publisher: store.Index<Text> }

pub ReleaseIndexes is store.Indexes<ReleaseKey, Release> {
  fn add_keys(edit self, key: ReleaseKey, release: Release) {
    @time.add((key.0, release.published_at))
    @publisher.add(release.publisher)
  }
}

pub data SpentIndexes { spelling: store.Index<Text> }

pub SpentIndexes is store.Indexes<Text, Moment> {
  fn add_keys(edit self, name: Text, _last_release: Moment) {
    claim every key: Text {
      @spelling.has(key) == ((old @spelling).has(key) or spellings(name).has(key))
    }

    add_each(edit @spelling, spellings(name))
  }
}

pub type Kind = single | prefix

// What a request has once its name's owner has been given notice.
pub data Transfer { from: Text, notice_ends: Moment, reply: Text? = none }

pub data NameRequest {
  kind: Kind,
  name: Text,
  requester: Text,
  made_at: Moment,
  outcome: Outcome = :pending,
  transfer: Transfer? = none,
}

pub data RequestIndexes {
  requester: store.Index<Text>,
  pending_from: store.Index<Text>,
  pending_to: store.Index<Text>,
  notice_ends: store.Due,
}

pub RequestIndexes is store.Indexes<Text, NameRequest> {
  fn add_keys(edit self, _id: Text, request: NameRequest) {
    claim every owner: Text {
      @pending_from.has(owner)
        == ((old @pending_from).has(owner)
          or (request.outcome is :pending and request.transfer?.from == owner))
    }

    @requester.add(request.requester)
    if request.outcome is :pending and request.transfer is some(transfer) {
      @pending_from.add(transfer.from)
      @pending_to.add(request.requester)
      @notice_ends.add(transfer.notice_ends)
    }
  }
}

pub type OfferOutcome = pending | transferred | canceled | expired

// An offer to hand names and prefixes over to another publisher.
pub data Offer {
  from: Text,
  to: Text,
  names: List<Text>,
  prefixes: List<Text>,
  made_at: Moment,
  expires: Moment,
  outcome: OfferOutcome = :pending,
} where from != to

// An offer expires on time, whether or not that has been saved yet.
pub fn Offer.outcome_at(self, now: Moment) -> OfferOutcome {
  if @outcome is :pending and now >= @expires { :expired } else { @outcome }
}

pub spec fn is_open_for(offer: Offer, kind: Kind, name: Str) -> Bool {
  offer.outcome is :pending
    and if kind is :single { offer.names.has(name) } else { offer.prefixes.has(name) }
}

pub data OfferIndexes {
  from: store.Index<Text>,
  party: store.Index<Text>,
  open_name: store.Index<Text>,
  open_prefix: store.Index<Text>,
  expires: store.Due,
}

pub OfferIndexes is store.Indexes<Text, Offer> {
  fn add_keys(edit self, _id: Text, offer: Offer) {
    claim every name: Text {
      @open_name.has(name)
        == ((old @open_name).has(name) or (offer.outcome is :pending and offer.names.has(name)))
    }

    claim every prefix: Text {
      @open_prefix.has(prefix)
        == ((old @open_prefix).has(prefix)
          or (offer.outcome is :pending and offer.prefixes.has(prefix)))
    }

    @from.add(offer.from)
    add_each(edit @party, [offer.from, offer.to])
    if offer.outcome is :pending {
      add_each(edit @open_name, offer.names)
      add_each(edit @open_prefix, offer.prefixes)
      @expires.add(offer.expires)
    }
  }
}

const seconds_a_day = 86_400

pub type Seconds = Int where 1 <= it <= 3_650 * seconds_a_day
pub type DownloadCount = Int where 0 <= it <= 1_000_000_000_000

// The thresholds, and whether anyone may join. The policy team may change them.
pub data Policy {
  quiet_seconds: Seconds = 365 * seconds_a_day,
  notice_seconds: Seconds = 30 * seconds_a_day,
  max_downloads: DownloadCount = 1_000,
  open_to_join: Bool = true,
}

pub Policy is Json

pub fn Policy.quiet_period(self) -> Duration { Duration.from_seconds(@quiet_seconds) }

pub fn Policy.notice_period(self) -> Duration { Duration.from_seconds(@notice_seconds) }

// An invitation itself isn't stored, so a copy of the data lets nobody join.
pub type InvitationHash = [u8; 32]

pub type State {
  pub names: store.Table<Text, Holding, store.InMemory, NameIndexes> = store.Table(),
  pub prefixes: store.Table<Text, Reservation, store.InMemory, PrefixIndexes> = store.Table(),
  pub releases: store.Table<ReleaseKey, Release, store.InMemory, ReleaseIndexes> = store.Table(),
  pub requests: store.Table<Text, NameRequest, store.InMemory, RequestIndexes> = store.Table(),
  pub offers: store.Table<Text, Offer, store.InMemory, OfferIndexes> = store.Table(),
  pub organizations: store.Table<Text, Text> = store.Table(),              // by publisher
  pub downloads: store.Table<(Text, Int), DownloadCount> = store.Table(),  // by name and day number
  // when each unused one was made
  pub invitations: store.Table<InvitationHash, Moment> = store.Table(),
  pub policy: Policy = Policy {},

  // The date of the last release that each name had when it was lost. The numbers of its releases
  // up to then are spent for all of its look-alikes.
  pub spent: store.Table<Text, Moment, store.InMemory, SpentIndexes> = store.Table(),

  // How many names have been given up. This is how the rules tell that from an owner's other
  // changes, which mustn't lose them a name.
  pub give_ups: Int = 0,
}

pub State is store.Tables

// The role of those on the policy team.
pub const policy_role = 1

pub const database = saved_state.Database<State>.new()

// Publishers are related if the policy team has put them in one organization.
pub fn State.are_related(self, a: Str, b: Str) -> Bool {
  // The rules and the code both call this, so only this claim would notice a mistake in it.
  claim result
    == (a == b
      or (@organizations.row(a) is not none and @organizations.row(a) == @organizations.row(b)))

  a == b or (@organizations.get(a) is some(ours) and @organizations.get(b) == some(ours))
}

pub fn State.names_under_notice(self, request_id: Str) -> List<Text> {
  claim every name: Text {
    result.has(name) == (@names.row(name)?.notice?.request == request_id)
  }

  @names.all_with_key(it => it.notice, request_id).keys()
}

// The ids of the offers that have this name or prefix, and are saved as pending.
pub fn State.open_offers(self, kind: Kind, name: Str) -> List<Text> {
  claim every id: Text {
    result.has(id) == (@offers.row(id) is some(offer) and is_open_for(offer, kind, name))
  }

  claim result.is_empty()
    or (@offers.row(result[0]) is some(offer) and is_open_for(offer, kind, name))

  match kind {
    :single => @offers.all_with_key(it => it.open_name, name).keys()
    :prefix => @offers.all_with_key(it => it.open_prefix, name).keys()
  }
}

pub fn State.give_up(edit self, name: Str) {
  @names.remove(name)
  @give_ups += 1
}

pub State is saved_state.Stored {
  keeps_members = true

  fn rules(before: State, after: State, edit tx: Tx) {
    // A new table won't compile until it's listed here, as a reminder to give it a rule.
    State {
      names: _,
      prefixes: _,
      releases: _,
      requests: _,
      offers: _,
      organizations: _,
      downloads: _,
      invitations: _,
      policy: _,
      spent: _,
      give_ups: _,
    } = after

    // These are inline, and have to be called right here, for their rules to be proved of each
    // route.
    rules.keep_name_rules(before, after, edit tx)
    rules.keep_prefix_rules(before, after, edit tx)
    rules.keep_loss_rules(before, after, edit tx)
    rules.keep_release_rules(before, after, edit tx)
    rules.keep_sign_of_life_rules(before, after, edit tx)
    rules.keep_request_rules(before, after, edit tx)
    rules.keep_offer_rules(before, after, edit tx)
    rules.keep_policy_team_rules(before, after, edit tx)
    rules.guard_quotas(before, after, edit tx)

    // Only the tests of these rules skip proofs. package.stet doesn't let a route do so.
    if not tx.skips_proof {
      proved require if notices_have_requests(before) { notices_have_requests(after) }
      proved require if releases_are_dated(before) { releases_are_dated(after) }
      proved require if releases_are_dated(before) { lost_releases_are_spent(before, after) }
    }
  }
}
