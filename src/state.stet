// The stored data, and the rules that every change to it has to pass.
import time
import server/saved_state { Tx }
import server/store
import ./dormancy { Activity, DownloadCount, Policy, download_days, signs_of_life }
import ./outcome { Outcome }
import ./spelling { overlap, spellings, stems }
import ./version { number_of }

// A warning that a name will be lost at `ends`, to the publisher who made the request.
pub data Notice { request: Text, to: Text, ends: Moment }

// A publisher's right to publish under a name.
pub data Holding {
  owner: Text,
  since: Moment,
  last_release: Moment? = none,  // by this owner
  last_reply: Moment? = none,
  notice: Notice? = none,
  keys: List<Text> = [],  // the publishing keys that may use the name, by their ids as callers
}

pub data NameIndexes {
  spelling: store.Index<Text>,
  key: store.Index<Text>,
  notice: store.Index<Text>,
  owner: store.Index<Text>,
}

pub NameIndexes is store.Indexes<Text, Holding> {
  fn add_keys(edit self, name: Text, holding: Holding) {
    add_each(edit @spelling, spellings(name))
    add_each(edit @key, holding.keys)
    if holding.notice is some(notice) { @notice.add(notice.request) }
    @owner.add(holding.owner)
  }
}

fn add_each(edit index: store.Index<Text>, keys: [Text]) {
  claim every key: Text { index.has(key) == ((old index).has(key) or keys.has(key)) }

  for at, added in keys {
    invariant every key: Text {
      index.has(key) == ((old index).has(key) or keys[..at].has(key))
    }

    index.add(added)
  }
}

// A publisher's right to keep strangers from new names under a prefix.
pub data Reservation { owner: Text, since: Moment }

pub data PrefixIndexes {
  spelling: store.Index<Text>,
  stem: store.Index<Text>,
  owner: store.Index<Text>,
}

pub PrefixIndexes is store.Indexes<Text, Reservation> {
  fn add_keys(edit self, prefix: Text, reservation: Reservation) {
    add_each(edit @spelling, spellings(prefix))
    add_each(edit @stem, stems(prefix))
    @owner.add(reservation.owner)
  }
}

pub data Release { version: Text, publisher: Text, published_at: Moment }

// A name and a version's number. The owner isn't part of it, so a number stays used for good.
pub type ReleaseKey = (Text, Text)

pub data ReleaseIndexes { time: store.Index<(Text, Moment)>, publisher: store.Index<Text> }

pub ReleaseIndexes is store.Indexes<ReleaseKey, Release> {
  fn add_keys(edit self, key: ReleaseKey, release: Release) {
    @time.add((key.0, release.published_at))
    @publisher.add(release.publisher)
  }
}

pub type Kind = single | prefix

// What a request has once its name's owner has been given notice.
pub data Transfer { from: Text, notice_ends: Moment, reply: Text? = none }

pub data NameRequest {
  kind: Kind,
  name: Text,
  requester: Text,
  made_at: Moment,
  outcome: Outcome = :pending,
  transfer: Transfer? = none,
}

pub data RequestIndexes {
  requester: store.Index<Text>,
  pending_from: store.Index<Text>,
  pending_to: store.Index<Text>,
  notice_ends: store.Due,
}

pub RequestIndexes is store.Indexes<Text, NameRequest> {
  fn add_keys(edit self, _id: Text, request: NameRequest) {
    @requester.add(request.requester)
    if request.outcome is :pending and request.transfer is some(transfer) {
      @pending_from.add(transfer.from)
      @pending_to.add(request.requester)
      @notice_ends.add(transfer.notice_ends)
    }
  }
}

pub type State {
  pub names: store.Table<Text, Holding, store.InMemory, NameIndexes> = store.Table(),
  pub prefixes: store.Table<Text, Reservation, store.InMemory, PrefixIndexes> = store.Table(),
  pub releases: store.Table<ReleaseKey, Release, store.InMemory, ReleaseIndexes> = store.Table(),
  pub requests: store.Table<Text, NameRequest, store.InMemory, RequestIndexes> = store.Table(),
  pub organizations: store.Table<Text, Text> = store.Table(),              // by publisher
  pub downloads: store.Table<(Text, Int), DownloadCount> = store.Table(),  // by name and day number
  pub policy: Policy = Policy {},
}

pub State is store.Tables

// The role of those on the policy team.
pub const policy_role = 1

pub const database = saved_state.Database<State>.new()

// Publishers are related if the policy team has put them in one organization.
pub fn State.are_related(self, a: Str, b: Str) -> Bool {
  a == b or (@organizations.get(a) is some(ours) and @organizations.get(b) == some(ours))
}

// The names that are held and fold to one of `name`'s spellings. That includes `name`, if it's
// held.
pub fn State.look_alikes(self, name: Str) -> Map<Text, Holding> {
  claim every other, holding in result {
    @names.row(other) == some(holding) and overlap(spellings(name), spellings(other))
  }

  claim every other: Text {
    if @names.row(other) is not none and overlap(spellings(name), spellings(other)) {
      result.has(other)
    }
  }

  var found = Map<Text, Holding>()
  keys = spellings(name)
  for at, key in keys {
    invariant every other: Text {
      if @names.row(other) is not none and overlap(keys[..at], spellings(other)) {
        found.has(other)
      }
    }

    for row in @names.all_with_key(it => it.spelling, key) { found[row.key()] = row.value() }
  }

  found
}

// The reserved prefixes that `name` is under.
pub fn State.prefixes_over(self, name: Str) -> Map<Text, Reservation> {
  var found = Map<Text, Reservation>()
  for key in stems(name) {
    for row in @prefixes.all_with_key(it => it.spelling, key) { found[row.key()] = row.value() }
  }

  found
}

// The reserved prefixes that `prefix` is under, or that are under it.
pub fn State.overlapping_prefixes(self, prefix: Str) -> Map<Text, Reservation> {
  var found = @prefixes_over(prefix)
  for key in spellings(prefix) {
    for row in @prefixes.all_with_key(it => it.stem, key) { found[row.key()] = row.value() }
  }

  found
}

// Whether another publisher's prefix overlaps one of this one's.
pub fn State.shares_a_prefix(self, publisher: Str) -> Bool {
  own = @prefixes.all_with_key(it => it.owner, publisher).keys()
  own.any(prefix => @overlapping_prefixes(prefix).any((_, other) => other.owner != publisher))
}

// Whether another publisher holds a look-alike of one of this one's names.
pub fn State.shares_a_spelling(self, publisher: Str) -> Bool {
  // Their names may have spellings in common, and each is only looked up once.
  var keys = Set<Text>()
  for name in @names.all_with_key(it => it.owner, publisher).keys() { keys.extend(spellings(name)) }

  for key in keys {
    for row in @names.all_with_key(it => it.spelling, key) {
      if row.value().owner != publisher { return true }
    }
  }

  false
}

pub fn State.names_under_notice(self, request_id: Str) -> List<Text> {
  @names.all_with_key(it => it.notice, request_id).keys()
}

pub fn first_counted_day(now: Moment) -> Int { time.date(now).day_number() - download_days + 1 }

// Returns none if there's something to download, and no recent report about it.
pub fn State.recent_downloads(self, name: Str, now: Moment) -> Int? {
  counts = @downloads.all().under(name).from((name, first_counted_day(now))).values()
  if counts.is_empty() and @releases.count_under(name) > 0 { return none }
  counts.sum()
}

pub fn State.activity(self, name: Str, holding: Holding, now: Moment) -> Activity {
  Activity {
    acquired: holding.since,
    last_release: holding.last_release,
    last_reply: holding.last_reply,
    downloads: @recent_downloads(name, now),
  }
}

pub State is saved_state.Stored {
  keeps_members = true

  fn rules(before: State, after: State, edit tx: Tx) {
    State { names, prefixes, releases, requests, organizations, downloads, policy } = after

    lost_fairly = names.all_changes(before.names, (name, was, now) => {
      holding = was else return true
      if now?.owner == holding.owner { return true }

      notice = holding.notice else return false
      notice.ends <= tx.now
        and (now is none or now?.owner == notice.to)
        and signs_of_life(before.activity(name, holding, tx.now), before.policy, tx.now).is_empty()
    })

    tx.guard_rule("a name is only lost if it's dormant, and its notice has run out", lost_fairly)

    full_notice = names.all_changes(before.names, (_, was, now) => {
      notice = now?.notice else return true
      was?.notice == notice or notice.ends >= tx.now + before.policy.notice_period()
    })

    tx.guard_rule("a notice lasts the whole notice period", full_notice)

    no_look_alike = names.all_changes(before.names, (name, was, now) => {
      holding = now else return true
      was?.owner == holding.owner
        or after.look_alikes(name).all((_, other) => after.are_related(other.owner, holding.owner))
    })

    kept = tx.keeps_rule("strangers don't hold look-alikes", no_look_alike)
    proved require kept

    leaves_cleanly = organizations.all_changes(
      before.organizations,
      (publisher, was, _) => was is none or not after.shares_a_spelling(publisher),
    )
    tx.guard_rule("holders of look-alikes stay related", leaves_cleanly)

    respects_prefixes = names.all_changes(before.names, (name, was, now) => {
      holding = now else return true
      was?.owner == holding.owner
        or after.prefixes_over(name)
          .all((_, reservation) => after.are_related(reservation.owner, holding.owner))
    })

    tx.guard_rule("no stranger receives a name under a prefix", respects_prefixes)

    leaves_names_alone = prefixes.all_changes(before.prefixes, (_, _, _) => false)
      or names.all_changes(before.names, (_, _, _) => false)
    tx.guard_rule("a reservation leaves names alone", leaves_names_alone)

    tx.guard_rule(
      "a release is never changed or removed",
      releases.all_old_rows(before.releases, _ => false),
    )

    by_owners_key = releases.all_changes(before.releases, ((name, number), _, now) => {
      release = now else return true
      holding = before.names.get(name) else return false
      holding.keys.has(tx.user_id)
        and release.publisher == holding.owner
        and number == number_of(release.version)
    })

    tx.guard_rule("a release is filed under its number, by one of its name's keys", by_owners_key)

    keys_from_owner = names.all_changes(before.names, (_, was, now) => {
      holding = now else return true
      holding.owner == tx.user_id
        or holding.keys.is_empty()
        or (was is some(earlier)
          and earlier.owner == holding.owner
          and earlier.keys == holding.keys)
    })

    tx.guard_rule("a name's keys come from its present owner", keys_from_owner)

    few_releases = releases.all_new_values(
      before.releases,
      release => release.publisher,
      publisher => releases.count_by(it => it.publisher, publisher) <= 100_000,
    )
    tx.guard_rule(
      "a publisher makes at most 100,000 releases",
      few_releases,
      message: "You have made too many releases.",
    )

    by_policy_team = tx.role >= policy_role
      or (organizations.all_changes(before.organizations, (_, _, _) => false)
        and downloads.all_changes(before.downloads, (_, _, _) => false)
        and policy == before.policy)
    tx.guard_rule(
      "only the policy team gives the facts that requests are judged by",
      by_policy_team,
    )

    within_quota = requests.all_new_values(
      before.requests,
      request => request.requester,
      requester => requests.count_by(it => it.requester, requester) <= 20_000,
    )
    tx.guard_rule(
      "a publisher makes at most 20,000 requests",
      within_quota,
      message: "You have made too many requests.",
    )
  }
}
