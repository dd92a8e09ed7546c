table Package | text: Str {
  pad         | "pad"
  longer      | "pad-a"
  shorter     | "pa"
}

// A day is before the clock's, or just after it if the clock has been set back.
type Age = Int where -1 <= it <= 91

test "a name's recent downloads and days counted come from its last 90 days" (
  reports: List<(Package, Age, DownloadCount)>,
) {
  today = 20_000
  var state = State {}, latest = Map<Int, Int>()
  for (package, age, count) in reports {
    state.downloads.put((package.text, today - age), count)
    if package is :pad and age < 90 { latest[age] = count }
  }

  now = Moment.epoch() + 24h * today + each(0s, 24h - 1ms)
  expect state.recent_downloads("pad", now) == latest.values().sum()
  expect state.days_counted("pad", now) == latest.count((age, _) => age >= 0)
}
