// What a name may look like, and which names can be mistaken for each other. A name folds to a few
// spellings, and two names are look-alikes if one clashes with a spelling of the other.

const separators = ascii_set("-_.")
const word_characters = ascii_set_where(c => c is 'a'..='z' | '0'..='9')

// A package's name. Only ASCII is allowed, so no letter of another script can pass for a Latin one.
pub type Name = Text
  where is_name(it), "must be up to 100 of a-z and 0-9, in words joined by -, _ or ."

fn is_name(text: Str) -> Bool {
  text.size <= 100 and text.split_in(separators).all(word => is_word(word))
}

fn is_word(text: Str) -> Bool {
  not text.is_empty() and text.bytes.all(c => word_characters.has(c))
}

// Each character becomes the letters that it can pass for. Going from "m" to "rn", and not the
// other way, gives the same result wherever the separators are.
table fold_character(c: Char) -> Text {
  '0'        => "o"
  '1' or 'i' => "l"
  '5'        => "s"
  'd'        => "cl"
  'm'        => "rn"
  'w'        => "vv"
  else       => "{c}"
}

fn folded_words(name: Str) -> List<Text> {
  name.split_in(separators).map(word => word.char_list().map(c => fold_character(c)).join(""))
}

// A long name's words have too many orders to index, so it's compared by its sorted letters, which
// no swap or separator can change.
fn is_long(words: [Text]) -> Bool { words.size > 4 }

fn in_every_order(words: [Text]) -> List<Text> {
  if words.is_empty() { return [""] }

  var orders = List<Text>()
  for at, first in words {
    // allow(may-not-terminate): each call has one word fewer, and there are at most four
    for rest in in_every_order(words[..at] + words[at + 1..]) { orders.push(first + rest) }
  }

  orders
}

fn distinct_orders(words: [Text]) -> List<Text> { Set.of(in_every_order(words)).keys() }

fn sorted_letters(words: [Text]) -> Text {
  words.join("").char_list().sorted().map(c => "{c}").join("")
}

fn spellings_of_words(words: [Text]) -> List<Text> {
  letters = sorted_letters(words)
  if is_long(words) { ["long:{letters}"] } else { distinct_orders(words) + ["short:{letters}"] }
}

// Having the same letters is enough, unless both names are short.
fn clashes_of_words(words: [Text]) -> List<Text> {
  letters = sorted_letters(words)
  if is_long(words) {
    ["long:{letters}", "short:{letters}"]
  } else {
    distinct_orders(words) + ["long:{letters}"]
  }
}

// A name's folded letters, sorted. All of its look-alikes have the same ones.
pub fn letters_of(name: Str) -> Text { sorted_letters(folded_words(name)) }

// The spellings that a name is filed under. "left-pad" has "leftpacl", "paclleft" and
// "short:acefllpt".
pub fn spellings(name: Str) -> List<Text> { spellings_of_words(folded_words(name)) }

// The spellings that a name's look-alikes are filed under.
pub fn clashes(name: Str) -> List<Text> { clashes_of_words(folded_words(name)) }

pub fn look_alike(name: Str, other: Str) -> Bool {
  claim result == looks_like(name, other)

  filed_under = spellings(other)
  clashes(name).any(spelling => filed_under.has(spelling))
}

// The clashes of a name's first word, of its first two, and so on up to all of them. A name is
// under a prefix if one of these is a spelling of the prefix.
pub fn stems(name: Str) -> List<Text> {
  words = folded_words(name)
  var found = List<Text>()
  for count in 1..=words.size { found.append(clashes_of_words(words[..count])) }
  found
}

pub spec fn overlap(a: [Text], b: [Text]) -> Bool {
  any spelling in a { b.has(spelling) }
}

pub proof fn overlap_is_mutual(a: [Text], b: [Text]) { claim overlap(a, b) == overlap(b, a) }

pub spec fn looks_like(name: Str, other: Str) -> Bool {
  opaque
  overlap(clashes(name), spellings(other))
}

pub spec fn is_under(name: Str, prefix: Str) -> Bool {
  opaque
  overlap(stems(name), spellings(prefix))
}
