// A slow, plain version of the folding, written from README.md and NOTES.md. It shares no code with
// spelling.stet, and has to stay that way.

const same_letters: List<(Text, Text)> = [
  ("0", "o"),
  ("1", "l"),
  ("i", "l"),
  ("5", "s"),
  ("d", "cl"),
  ("m", "rn"),
  ("w", "vv"),
]

fn words_of(name: Str) -> List<Text> {
  var text = name.replace("_", "-").replace(".", "-")
  for (disguise, letters) in same_letters { text = text.replace(disguise, letters) }
  text.split('-').map(word => "{word}")
}

fn joined_in_each_order(words: [Text]) -> Set<Text> {
  count = words.size
  var found = Set<Text>()
  if count <= 4 {
    // Each number's digits pick words, and it's an order if none is picked twice.
    for number in 0..count.pow(count) {
      picks = List.filled_by(count, digit => number / count.pow(digit) % count)
      if Set.of(picks).size == count { found.add(picks.map(at => copy words[at]).join("")) }
    }
  } else {
    found.add(words.join(""))
    found.add(words.sorted().join(""))
    for at in 0..count - 1 {
      found.add(words[..at].join("") + words[at + 1] + words[at] + words[at + 2..].join(""))
    }
  }

  found
}

pub fn spellings(name: Str) -> Set<Text> { joined_in_each_order(words_of(name)) }

pub fn stems(name: Str) -> Set<Text> {
  words = words_of(name)
  var found = Set<Text>()
  for last in 0..words.size { found.add_all(joined_in_each_order(words[..last + 1])) }
  found
}

pub fn look_alike(a: Str, b: Str) -> Bool { spellings(a).has_any(spellings(b)) }

pub fn is_under(name: Str, prefix: Str) -> Bool { stems(name).has_any(spellings(prefix)) }
