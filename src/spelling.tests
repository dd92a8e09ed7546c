import random
import ./plain_folding

test "a name is words joined by single separators" {
  expect is_name(each("a", "7zip", "left-pad", "zope.interface_2"))
  expect not is_name(each("", "-", "-a", "a-", "a--b", "a b", "a/b", "Left", "p\u{430}d"))
  expect is_name("a".repeat(100)) and not is_name("a".repeat(101))
}

test "separators don't tell names apart" {
  expect look_alike(
    "left-pad",
    each("left_pad", "left.pad", "leftpad", "le-ftp-ad", "l-e-f-t-p-a-d"),
  )
}

test "look-alike characters don't tell names apart" {
  expect look_alike("lodash", each("l0dash", "1odash", "iodash", "loda5h", "loclash"))
  expect look_alike("warm", each("vvarm", "warrn", "v-var-r-n"))
}

test "swapped words don't tell names apart, even with other changes" {
  expect look_alike("python-dateutil", each("dateutil-python", "dateut11_pyth0n", "dateutilpython"))
  expect look_alike("one-two-three-four", "fourtwothreeone")
  expect look_alike(
    "one-two-three-four-five",
    each("five-three-one-two-four", "onetwofourthreefive"),
  )
}

test "names that only share letters or words are different" {
  expect not look_alike(
    "left-pad",
    each("left", "left-pads", "felt-pad", "left-pad-pad", "right-pad"),
  )
  expect not look_alike("listen", "silent")
  expect not look_alike("sha2", "sha3")
}

test "the same letters are enough once either name has five words" {
  expect not look_alike("li-s-te-n", "silent") and not look_alike("silent", "li-s-te-n")
  expect look_alike("l-i-s-te-n", "silent") and look_alike("silent", "l-i-s-te-n")
  expect not look_alike("l-i-s-te-n", each("silents", "s-i-l-e-nn"))
}

type Word = warm | lid | iron | solo | x | mill

fn disguised(word: Str) -> Text {
  word.replace("m", "rn").replace("l", "1").replace("o", "0").replace("d", "cl").replace("s", "5")
}

test "a disguise is seen through, however many words it has" (
  first: Word,
  others: List<Word>,
  seed: u64,
) {
  words: List<Text> = ([first] + others).map(word => "{word}")
  name = words.join("-")
  var changed = words.map(word => disguised(word)), rng = random.new(seed)
  expect look_alike(name, changed.join(""))

  rng.shuffle(edit changed)
  expect look_alike(name, changed.join("_"))
}

fn covered(name: Str, prefix: Str) -> Bool { stems(name).any(stem => spellings(prefix).has(stem)) }

test "a prefix covers the names whose first words look like it" {
  expect covered(each("acme", "acme-tools", "acrne_tools", "a-c-m-e.tools"), "acme")
  expect covered(each("bigcorp-sdk", "corp-big-sdk", "corpb1g"), "big-corp")
  expect covered("corp-big-sdk", "bigcorp")
  expect not covered(each("acmetools", "tools-acme", "acm"), "acme")
  expect not covered(each("big", "big-sdk-corp"), "big-corp")
}

const alphabet = "abcdefghijklmnopqrstuvwxyz0123456789"

fn draw_word(edit rng: random.Rng) -> Text {
  letters = if rng.below(2) == 0 { alphabet } else { "0o1il5sdcmrnwv" }
  var word = ""
  for _ in 0..=rng.below(3) { word.push_char(Char(letters[rng.below(letters.size)])) }
  word
}

fn with_any_separators(words: [Text], edit rng: random.Rng) -> Text {
  var name = ""
  for at, word in words {
    if at > 0 { name.add(["-", "_", "."][rng.below(3)]) }
    name.add(word)
  }

  name
}

fn draw_name(word_count: Int, edit rng: random.Rng) -> Text {
  words = List.filled_by(word_count, _ => draw_word(edit rng))
  with_any_separators(words, edit rng)
}

// Cuts the letters into as many words as are wanted, or as they allow.
fn split_anew(letters: Str, word_count: Int, edit rng: random.Rng) -> List<Text> {
  var cuts = List.filled_by(letters.size - 1, at => at + 1)
  rng.shuffle(edit cuts)
  ends = [0] + cuts.first_items(word_count - 1).sorted() + [letters.size]
  List.filled_by(ends.size - 1, at => copy letters[ends[at]..ends[at + 1]])
}

// A name that's a few steps from this one, and may or may not look like it.
fn draw_neighbor(name: Str, edit rng: random.Rng) -> Text {
  var words = name.split_in(separators).map(word => "{word}")
  for _ in 0..=rng.below(4) {
    match rng.below(8) {
      0 | 1 => rng.shuffle(edit words)
      2 => words = words.map(word => word.char_list().reversed().map(c => "{c}").join(""))
      3..=5 => words = split_anew(words.join(""), 1 + rng.below(6), edit rng)
      6 => words[0] = with_one_disguise(words[0], edit rng)
      else => words.push(draw_word(edit rng))
    }
  }

  with_any_separators(words, edit rng)
}

test "drawn names compare as they do in a plain version" (seed: u64) {
  var rng = random.new(seed)
  for word_count in [1, 2, 3, 4, 5, 6, 7 + rng.below(19)] {
    name = draw_name(word_count, edit rng)
    expect is_name(name)
    for _ in 0..10 {
      other = draw_neighbor(name, edit rng)
      for (a, b) in [(name, other), (other, name)] {
        expect look_alike(a, b) == plain_folding.look_alike(a, b)
        expect covered(a, b) == plain_folding.is_under(a, b)
      }
    }
  }
}

test "two characters look alike only if README.md says so" {
  for a in alphabet.chars {
    for b in alphabet.chars {
      is_listed = ["0o", "1il", "5s"].any(group => group.contains("{a}") and group.contains("{b}"))
      expect look_alike("{a}", "{b}") == (a == b or is_listed)
    }
  }
}

// Replaces one place's letters with others that can pass for them, in either direction.
fn with_one_disguise(text: Str, edit rng: random.Rng) -> Text {
  pairs = [
    ("0", "o"),
    ("1", "i"),
    ("i", "l"),
    ("l", "1"),
    ("5", "s"),
    ("d", "cl"),
    ("m", "rn"),
    ("w", "vv"),
  ]
  (a, b) = pairs[rng.below(pairs.size)]
  (from, to) = if rng.below(2) == 0 { (a, b) } else { (b, a) }
  at = rng.below(text.size)
  (middle, rest) = text[at..].cut_text(from)
  if rest is some(end) { "{text[..at]}{middle}{to}{end}" } else { text }
}

// This one doesn't know how names are folded. It does what an impostor would.
test "no mix of swaps, disguises and separators gets away from a name or a prefix" (seed: u64) {
  var rng = random.new(seed)
  words = List.filled_by(1 + rng.below(12), _ => draw_word(edit rng))
  name = with_any_separators(words, edit rng)

  var moved = copy words
  rng.shuffle(edit moved)
  var letters = moved.join("")
  for _ in 0..30 { letters = with_one_disguise(letters, edit rng) }

  var impostor = ""
  for at, letter in letters.char_list() {
    if at > 0 and rng.below(3) == 0 { impostor.add("-") }
    impostor.push_char(letter)
  }

  // Either of them may have come first.
  rest = draw_name(1 + rng.below(3), edit rng)
  expect look_alike(name, impostor) and look_alike(impostor, name)
  expect covered("{impostor}.{rest}", name) and covered("{name}.{rest}", impostor)
}
