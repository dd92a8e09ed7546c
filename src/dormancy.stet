// Whether a name shows signs of life.
import ./outcome { Ground }
import ./state { Holding, Policy, State }

// A name that has releases needs a count for this many of the last `download_days`.
const min_days_counted = 80

pub data Activity {
  acquired: Moment,
  last_release: Moment?,
  last_reply: Moment?,
  downloads: Int?,  // none if they aren't known
  has_enough_counts: Bool,
}

pub fn activity_of(state: State, name: Str, holding: Holding, now: Moment) -> Activity {
  Activity {
    acquired: holding.since,
    last_release: holding.last_release,
    last_reply: holding.last_reply,
    downloads: state.recent_downloads(name, now),
    has_enough_counts: state.releases.count_under(name) == 0
      or state.days_counted(name, now) >= min_days_counted,
  }
}

// The date to keep for a sign of life that's seen `now`. The clock may have been set back, and that
// mustn't make the last one older.
pub fn latest(last: Moment?, now: Moment) -> Moment {
  if last is some(at) and at > now { at } else { now }
}

// A name is dormant if this finds nothing. Unknown downloads count as a sign, so that popular
// packages aren't given away when the reports of downloads stop.
pub fn signs_of_life(activity: Activity, policy: Policy, now: Moment) -> List<Ground> {
  spec quiet_since = now.micros() - policy.quiet_seconds * 1_000_000
  claim result.is_empty()
    == (activity.acquired.micros() <= quiet_since
      and never_after(activity.last_release, quiet_since)
      and never_after(activity.last_reply, quiet_since)
      and activity.has_enough_counts
      and (activity.downloads is some(known) and known <= policy.max_downloads))

  claim (result.has(:still_downloaded) or result.has(:downloads_unknown))
    != (activity.has_enough_counts
      and activity.downloads is some(known)
      and known <= policy.max_downloads)

  var signs = List<Ground>()
  if is_recent(activity.acquired, policy, now) { signs.push(:recently_acquired) }
  if is_recent(activity.last_release, policy, now) { signs.push(:recent_release) }
  if is_recent(activity.last_reply, policy, now) { signs.push(:recent_reply) }
  if activity.downloads is some(count) and count > policy.max_downloads {
    signs.push(:still_downloaded)
  } else if activity.downloads is none or not activity.has_enough_counts {
    signs.push(:downloads_unknown)
  }

  signs
}

spec fn never_after(event: Moment?, micros: Int) -> Bool {
  if event is some(at) { at.micros() <= micros } else { true }
}

fn is_recent(event: Moment?, policy: Policy, now: Moment) -> Bool {
  event is some(at) and now - at < policy.quiet_period()
}
