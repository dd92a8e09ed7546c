const start = Moment.epoch()
const year = 24h * 365

const idle = Activity {
  acquired: start,
  last_release: start,
  last_reply: start,
  downloads: 1_000,
  has_enough_counts: true,
}

test "a name is dormant from the moment that a quiet year is over" {
  expect signs_of_life(idle, Policy {}, start + year).is_empty()
  expect signs_of_life(idle, Policy {}, start + year - 1ms)
    == [:recently_acquired, :recent_release, :recent_reply]
}

test "downloads keep a name alive if there are too many, or if nobody knows" {
  expect signs_of_life(Activity { ..idle, downloads: 1_001 }, Policy {}, start + year)
    == [:still_downloaded]
  expect signs_of_life(Activity { ..idle, downloads: none }, Policy {}, start + year)
    == [:downloads_unknown]
}

test "with too few counts, downloads are unknown unless they're already too many" {
  patchy = Activity { ..idle, has_enough_counts: false }
  expect signs_of_life(patchy, Policy {}, start + year) == [:downloads_unknown]
  expect signs_of_life(Activity { ..patchy, downloads: 1_001 }, Policy {}, start + year)
    == [:still_downloaded]
}

test "a release that's dated in the future is recent" {
  ahead = Activity { ..idle, last_release: start + year * 100 }
  expect signs_of_life(ahead, Policy {}, start + year) == [:recent_release]
}
