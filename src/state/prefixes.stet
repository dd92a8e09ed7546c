// The searches for prefixes that cover a name, or overlap another prefix.
part of state

fn State.prefixes_spelled(self, key: Text) -> Map<Text, Reservation> {
  claim every prefix, reservation in result {
    @prefixes.row(prefix) == some(reservation) and spellings(prefix).has(key)
  }

  claim every prefix: Text {
    if @prefixes.row(prefix) is not none and spellings(prefix).has(key) { result.has(prefix) }
  }

  @prefixes.all_with_key(it => it.spelling, key).to_map()
}

// The reserved prefixes that `name` is under.
pub fn State.prefixes_over(self, name: Str) -> Map<Text, Reservation> {
  claim every prefix, reservation in result {
    @prefixes.row(prefix) == some(reservation) and is_under(name, prefix)
  }

  claim every prefix: Text {
    if @prefixes.row(prefix) is not none and is_under(name, prefix) { result.has(prefix) }
  }

  var found = Map<Text, Reservation>()
  keys = stems(name)
  for at, key in keys {
    invariant every prefix: Text {
      if @prefixes.row(prefix) is not none and overlap(keys[..at], spellings(prefix)) {
        found.has(prefix)
      }
    }

    for prefix, reservation in @prefixes_spelled(key) { found[prefix] = reservation }
  }

  found
}

fn State.prefixes_with_stem(self, key: Text) -> Map<Text, Reservation> {
  claim every prefix, reservation in result {
    @prefixes.row(prefix) == some(reservation) and stems(prefix).has(key)
  }

  claim every prefix: Text {
    if @prefixes.row(prefix) is not none and stems(prefix).has(key) { result.has(prefix) }
  }

  @prefixes.all_with_key(it => it.stem, key).to_map()
}

fn State.prefixes_under(self, prefix: Str) -> Map<Text, Reservation> {
  claim every other, reservation in result {
    @prefixes.row(other) == some(reservation) and is_under(other, prefix)
  }

  claim every other: Text {
    if @prefixes.row(other) is not none and is_under(other, prefix) { result.has(other) }
  }

  var found = Map<Text, Reservation>()
  keys = spellings(prefix)
  for key in keys {
    for other, reservation in @prefixes_with_stem(key) { found[other] = reservation }
  }

  // The loop looks for each spelling among the stems, and `is_under` goes the other way.
  prove every other: Text { overlap(keys, stems(other)) == is_under(other, prefix) } by {
    // Which list is searched makes no difference.
    overlap_is_mutual(keys, stems(other))
  }

  found
}

// The reserved prefixes that `prefix` is under, or that are under it.
pub fn State.overlapping_prefixes(self, prefix: Str) -> Map<Text, Reservation> {
  claim every other, reservation in result {
    @prefixes.row(other) == some(reservation)
      and (is_under(prefix, other) or is_under(other, prefix))
  }

  claim every other: Text {
    if @prefixes.row(other) is not none and (is_under(prefix, other) or is_under(other, prefix)) {
      result.has(other)
    }
  }

  merged(@prefixes_over(prefix), @prefixes_under(prefix))
}

fn merged(
  take found: Map<Text, Reservation>,
  more: Map<Text, Reservation>,
) -> Map<Text, Reservation> {
  claim every prefix: Text {
    result.get(prefix) == (more.get(prefix) else (old found).get(prefix))
  }

  for prefix, reservation in more { found[prefix] = reservation }
  found
}

// Whether another publisher's prefix overlaps one of this one's.
pub fn State.shares_a_prefix(self, publisher: Str) -> Bool {
  claim every ours: Text, theirs: Text {
    if @prefixes.row(ours)?.owner == publisher
        and @prefixes.row(theirs) is some(other)
        and (is_under(ours, theirs) or is_under(theirs, ours)) {
      result or other.owner == publisher
    }
  }

  own = @prefixes.all_with_key(it => it.owner, publisher).keys()
  own.any(prefix => @overlapping_prefixes(prefix).any((_, other) => other.owner != publisher))
}
