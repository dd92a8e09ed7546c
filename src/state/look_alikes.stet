// The searches for names that look like another, whether they're held or were lost.
part of state

fn State.names_spelled(self, key: Text) -> Map<Text, Holding> {
  claim every name, holding in result {
    @names.row(name) == some(holding) and spellings(name).has(key)
  }

  claim every name: Text {
    if @names.row(name) is not none and spellings(name).has(key) { result.has(name) }
  }

  @names.all_with_key(it => it.spelling, key).to_map()
}

// The names that are held and look like `name`. That includes `name`, if it's held.
pub fn State.look_alikes(self, name: Str) -> Map<Text, Holding> {
  claim every other, holding in result {
    @names.row(other) == some(holding) and looks_like(name, other)
  }

  claim every other: Text {
    if @names.row(other) is not none and looks_like(name, other) { result.has(other) }
  }

  var found = Map<Text, Holding>()
  keys = clashes(name)
  for at, key in keys {
    invariant every other, holding in found {
      @names.row(other) == some(holding) and overlap(keys, spellings(other))
    }

    invariant every other: Text {
      if @names.row(other) is not none and overlap(keys[..at], spellings(other)) {
        found.has(other)
      }
    }

    @add_names_spelled(key, edit found)
  }

  prove every other: Text { looks_like(name, other) == overlap(keys, spellings(other)) } by {
    unfold looks_like(name, other)
  }

  found
}

// A look-alike may share 24 spellings, and a hand-over looks up 200 names, so this doesn't read a
// row that has been found already.
fn State.add_names_spelled(self, key: Text, edit found: Map<Text, Holding>) {
  claim every name: Text {
    found.get(name)
      == ((old found).get(name) else if spellings(name).has(key) { @names.row(name) } else { none })
  }

  spelled = @names.all_with_key(it => it.spelling, key).keys()
  for at, name in spelled {
    invariant every other: Text {
      found.get(other)
        == ((old found).get(other)
          else if spelled[..at].has(other) { @names.row(other) } else { none })
    }

    if not found.has(name) {
      found[name] = @names.get(name) else panic("an indexed name is held")
    }
  }
}

// How many of `owner`'s names have the same folded letters as `name`.
pub fn State.anagram_count(self, owner: Str, name: Str) -> Int {
  @names.count_by(it => it.owner_and_letters, (copy owner, letters_of(name)))
}

fn State.clashes_of_names_held_by(self, publisher: Str) -> Set<Text> {
  claim every name: Text, key: Text {
    if @names.row(name)?.owner == publisher and clashes(name).has(key) { result.has(key) }
  }

  var keys = Set<Text>()
  held = @names.all_with_key(it => it.owner, publisher).keys()
  for at, name in held {
    invariant every earlier in held[..at] {
      every key in clashes(earlier) { keys.has(key) }
    }

    keys.extend(clashes(name))
  }

  keys
}

// Whether another publisher holds a look-alike of one of this one's names.
pub fn State.shares_a_spelling(self, publisher: Str) -> Bool {
  claim every ours: Text, theirs: Text, key: Text {
    if @names.row(ours)?.owner == publisher
        and clashes(ours).has(key)
        and @names.row(theirs) is some(other)
        and spellings(theirs).has(key) {
      result or other.owner == publisher
    }
  }

  keys = @clashes_of_names_held_by(publisher)
  for key in keys {
    invariant every done: Text, theirs: Text {
      if keys.has(done)
          and not _rest.has(done)
          and @names.row(theirs) is some(other)
          and spellings(theirs).has(done) {
        other.owner == publisher
      }
    }

    if @names_spelled(key).any((_, other) => other.owner != publisher) { return true }
  }

  false
}

pub fn State.is_spent_through(self, name: Str, date: Moment) -> Bool {
  @spent.get(name) is some(last_release) and date <= last_release
}

// Whether `name` had a release with this number when it was lost.
fn State.was_lost_with(self, name: Str, number: Str) -> Bool {
  claim result == is_spent_release(self, name, number)

  @releases.get((name, number)) is some(release) and @is_spent_through(name, release.published_at)
}

fn State.lost_names_spelled(self, key: Text) -> Map<Text, Moment> {
  claim every name, _ in result { spellings(name).has(key) }
  claim every name: Text {
    if @spent.row(name) is not none and spellings(name).has(key) { result.has(name) }
  }

  @spent.all_with_key(it => it.spelling, key).to_map()
}

// The names that look like `name`, and had releases when they were lost.
fn State.lost_look_alikes(self, name: Str) -> Map<Text, Moment> {
  claim every other, _ in result { looks_like(name, other) }
  claim every other: Text {
    if @spent.row(other) is not none and looks_like(name, other) { result.has(other) }
  }

  var found = Map<Text, Moment>()
  keys = clashes(name)
  for at, key in keys {
    invariant every other: Text {
      if @spent.row(other) is not none and overlap(keys[..at], spellings(other)) {
        found.has(other)
      }
    }

    for other, last_release in @lost_names_spelled(key) { found[other] = last_release }
  }

  found
}

pub fn State.is_spent(self, name: Str, number: Str) -> Bool {
  // The rules and the code both call this, so only this claim would notice a mistake in it.
  claim result == any other: Text {
    looks_like(name, other) and is_spent_release(self, other, number)
  }

  @lost_look_alikes(name).any((other, _) => @was_lost_with(other, number))
}
