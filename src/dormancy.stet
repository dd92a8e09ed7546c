// Whether a name shows signs of life.
import json { Json }
import ./outcome { Ground }

const seconds_a_day = 86_400

pub type Seconds = Int where 1 <= it <= 3_650 * seconds_a_day
pub type DownloadCount = Int where 0 <= it <= 1_000_000_000_000

// The thresholds, and whether anyone may join. The policy team may change them.
pub data Policy {
  quiet_seconds: Seconds = 365 * seconds_a_day,
  notice_seconds: Seconds = 30 * seconds_a_day,
  max_downloads: DownloadCount = 1_000,
  open_to_join: Bool = true,
}

pub Policy is Json

pub fn Policy.quiet_period(self) -> Duration { Duration.from_seconds(@quiet_seconds) }

pub fn Policy.notice_period(self) -> Duration { Duration.from_seconds(@notice_seconds) }

// Downloads are counted over this many days, of which the last is today.
pub const download_days = 90

// A name that has releases needs a count for this many of them.
pub const min_days_counted = 80

pub data Activity {
  acquired: Moment,
  last_release: Moment?,
  last_reply: Moment?,
  downloads: Int?,  // none if they aren't known
  has_enough_counts: Bool,
}

// The date to keep for a sign of life that's seen `now`. The clock may have been set back, and that
// mustn't make the last one older.
pub fn latest(last: Moment?, now: Moment) -> Moment {
  if last is some(at) and at > now { at } else { now }
}

// A name is dormant if this finds nothing. Unknown downloads count as a sign, so that popular
// packages aren't given away when the reports of downloads stop.
pub fn signs_of_life(activity: Activity, policy: Policy, now: Moment) -> List<Ground> {
  spec quiet_since = now.micros() - policy.quiet_seconds * 1_000_000
  claim result.is_empty()
    == (activity.acquired.micros() <= quiet_since
      and never_after(activity.last_release, quiet_since)
      and never_after(activity.last_reply, quiet_since)
      and activity.has_enough_counts
      and (activity.downloads is some(known) and known <= policy.max_downloads))

  claim (result.has(:still_downloaded) or result.has(:downloads_unknown))
    != (activity.has_enough_counts
      and activity.downloads is some(known)
      and known <= policy.max_downloads)

  var signs = List<Ground>()
  if is_recent(activity.acquired, policy, now) { signs.push(:recently_acquired) }
  if is_recent(activity.last_release, policy, now) { signs.push(:recent_release) }
  if is_recent(activity.last_reply, policy, now) { signs.push(:recent_reply) }
  if activity.downloads is some(count) and count > policy.max_downloads {
    signs.push(:still_downloaded)
  } else if activity.downloads is none or not activity.has_enough_counts {
    signs.push(:downloads_unknown)
  }

  signs
}

spec fn never_after(event: Moment?, micros: Int) -> Bool {
  if event is some(at) { at.micros() <= micros } else { true }
}

fn is_recent(event: Moment?, policy: Policy, now: Moment) -> Bool {
  event is some(at) and now - at < policy.quiet_period()
}
