// What a name may look like, and which names can be mistaken for each other. A name folds to a few
// spellings, and two names are look-alikes if they have a spelling in common.

const separators = ascii_set("-_.")
const word_characters = ascii_set_where(c => c is 'a'..='z' | '0'..='9')

// A package's name. Only ASCII is allowed, so no letter of another script can pass for a Latin one.
pub type Name = Text
  where is_name(it), "must be up to 100 of a-z and 0-9, in words joined by -, _ or ."

fn is_name(text: Str) -> Bool {
  text.size <= 100 and text.split_in(separators).all(word => is_word(word))
}

fn is_word(text: Str) -> Bool {
  not text.is_empty() and text.bytes.all(c => word_characters.has(c))
}

// Each character becomes the letters that it can pass for. Going from "m" to "rn", and not the
// other way, gives the same result wherever the separators are.
table fold_character(c: Char) -> Text {
  '0'        => "o"
  '1' or 'i' => "l"
  '5'        => "s"
  'd'        => "cl"
  'm'        => "rn"
  'w'        => "vv"
  else       => "{c}"
}

fn folded_words(name: Str) -> List<Text> {
  name.split_in(separators).map(word => word.char_list().map(c => fold_character(c)).join(""))
}

// The number of orders grows too fast to index them all for longer names.
const max_words_in_every_order = 4

fn in_every_order(words: [Text]) -> List<Text> {
  if words.is_empty() { return [""] }

  var orders = List<Text>()
  for at, first in words {
    // allow(may-not-terminate): each call has one word fewer, and there are at most four
    for rest in in_every_order(words[..at] + words[at + 1..]) { orders.push(first + rest) }
  }

  orders
}

// The written order catches any change of separators, and the sorted one any change of order. The
// swaps of neighbors catch the likeliest ways of doing both at once.
fn in_likely_orders(take words: List<Text>) -> List<Text> {
  var orders: List<Text> = [words.join(""), words.sorted().join("")]
  for at in 1..words.size {
    words.swap(at - 1, at)
    orders.push(words.join(""))
    words.swap(at - 1, at)
  }

  orders
}

fn spellings_of_words(words: [Text]) -> List<Text> {
  var orders = if words.size <= max_words_in_every_order {
    in_every_order(words)
  } else {
    in_likely_orders(words)
  }

  orders.sort()
  orders.dedup()
  orders
}

// The spellings that a name folds to. "left-pad" has "leftpacl" and "paclleft".
pub fn spellings(name: Str) -> List<Text> { spellings_of_words(folded_words(name)) }

// The spellings of a name's first word, of its first two, and so on up to all of them. A name is
// under a prefix if one of these is a spelling of the prefix.
pub fn stems(name: Str) -> List<Text> {
  words = folded_words(name)
  var found = List<Text>()
  for count in 1..=words.size { found.append(spellings_of_words(words[..count])) }
  found
}

pub spec fn overlap(a: [Text], b: [Text]) -> Bool {
  any spelling in a { b.has(spelling) }
}

pub proof fn overlap_is_mutual(a: [Text], b: [Text]) { claim overlap(a, b) == overlap(b, a) }

pub spec fn is_under(name: Str, prefix: Str) -> Bool {
  opaque
  overlap(stems(name), spellings(prefix))
}
