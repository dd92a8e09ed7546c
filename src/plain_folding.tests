// A slow, plain version of the folding, written from README.md and NOTES.md. It shares no code with
// spelling.stet, and has to stay that way.

const same_letters: List<(Text, Text)> = [
  ("0", "o"),
  ("1", "l"),
  ("i", "l"),
  ("5", "s"),
  ("d", "cl"),
  ("m", "rn"),
  ("w", "vv"),
]

fn words_of(name: Str) -> List<Text> {
  var text = name.replace("_", "-").replace(".", "-")
  for (disguise, letters) in same_letters { text = text.replace(disguise, letters) }
  text.split('-').map(word => "{word}")
}

fn joined_in_each_order(words: [Text]) -> Set<Text> {
  count = words.size
  var found = Set<Text>()

  // Each number's digits pick words, and it's an order if none is picked twice.
  for number in 0..count.pow(count) {
    picks = List.filled_by(count, digit => number / count.pow(digit) % count)
    if Set.of(picks).size == count { found.add(picks.map(at => copy words[at]).join("")) }
  }

  found
}

fn letter_counts(words: [Text]) -> Map<u8, Int> {
  var counts = Map<u8, Int>()
  for letter in words.join("").bytes { counts.increment(letter) }
  counts
}

fn words_match(a: [Text], b: [Text]) -> Bool {
  if letter_counts(a) != letter_counts(b) { return false }
  a.size > 4 or b.size > 4 or joined_in_each_order(a).has_any(joined_in_each_order(b))
}

pub fn look_alike(a: Str, b: Str) -> Bool { words_match(words_of(a), words_of(b)) }

pub fn is_under(name: Str, prefix: Str) -> Bool {
  words = words_of(name)
  for count in 1..=words.size {
    if words_match(words[..count], words_of(prefix)) { return true }
  }

  false
}
