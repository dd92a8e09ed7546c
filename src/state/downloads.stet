// Adds up the policy team's daily counts of downloads.
part of state

// Downloads are counted over this many days, of which the last is today.
pub const download_days = 90

pub fn first_counted_day(now: Moment) -> Int {
  claim result == time.date(now).day_number() - 89

  time.date(now).day_number() - download_days + 1
}

// Returns none if there's something to download, and no recent report about it.
pub fn State.recent_downloads(self, name: Str, now: Moment) -> Int? {
  // The rules and the code both call this, so only these claims would notice a mistake in it. They
  // leave the exact total to tests.
  spec first_day = first_counted_day(now)
  claim every day: Int {
    if day >= first_day and @downloads.row((copy name, day)) is some(count) {
      result is some(total) and total >= count
    }
  }

  claim if every key: (Text, Int) {
    key.0 != name or key.1 < first_day or @downloads.row(key) is none
  } {
    result == if @releases.count_in(:under(name)) > 0 { none } else { some(0) }
  }

  counts = @downloads.all().under(name).from((name, first_counted_day(now))).values()
  prove if counts.size > 0 {
    counts.has(counts[0]) and any key: (Text, Int) {
      @downloads.row(key) == counts[0] and key.0 == name and key.1 >= first_day
    }
  }

  if counts.is_empty() and @releases.count_under(name) > 0 { return none }
  counts.sum()
}

// How many of the last 90 days have a count of `name`'s downloads.
pub fn State.days_counted(self, name: Str, now: Moment) -> Int {
  (first_day, today) = (first_counted_day(now), time.date(now).day_number())
  @downloads.all().under(name).from((name, first_day)).through((name, today)).count()
}
