import random

test "a name is words joined by single separators" {
  expect is_name(each("a", "7zip", "left-pad", "zope.interface_2"))
  expect not is_name(each("", "-", "-a", "a-", "a--b", "a b", "a/b", "Left", "p\u{430}d"))
  expect is_name("a".repeat(100)) and not is_name("a".repeat(101))
}

fn look_alike(a: Str, b: Str) -> Bool { spellings(a).any(spelling => spellings(b).has(spelling)) }

test "separators don't tell names apart" {
  expect look_alike(
    "left-pad",
    each("left_pad", "left.pad", "leftpad", "le-ftp-ad", "l-e-f-t-p-a-d"),
  )
}

test "look-alike characters don't tell names apart" {
  expect look_alike("lodash", each("l0dash", "1odash", "iodash", "loda5h", "loclash"))
  expect look_alike("warm", each("vvarm", "warrn", "v-var-r-n"))
}

test "swapped words don't tell names apart, even with other changes" {
  expect look_alike("python-dateutil", each("dateutil-python", "dateut11_pyth0n", "dateutilpython"))
  expect look_alike("one-two-three-four", "fourtwothreeone")
  expect look_alike(
    "one-two-three-four-five",
    each("five-three-one-two-four", "onetwofourthreefive"),
  )
}

test "names that only share letters or words are different" {
  expect not look_alike(
    "left-pad",
    each("left", "left-pads", "felt-pad", "left-pad-pad", "right-pad"),
  )
  expect not look_alike("listen", "silent")
  expect not look_alike("sha2", "sha3")
}

type Word = warm | lid | iron | solo | x | mill

fn disguised(word: Str) -> Text {
  word.replace("m", "rn").replace("l", "1").replace("o", "0").replace("d", "cl").replace("s", "5")
}

test "a disguise is seen through, however many words it has" (
  first: Word,
  others: List<Word>,
  seed: u64,
) {
  words: List<Text> = ([first] + others).map(word => "{word}")
  name = words.join("-")
  var changed = words.map(word => disguised(word)), rng = random.new(seed)
  expect look_alike(name, changed.join(""))

  rng.shuffle(edit changed)
  expect look_alike(name, changed.join("_"))
}

fn covered(name: Str, prefix: Str) -> Bool { stems(name).any(stem => spellings(prefix).has(stem)) }

test "a prefix covers the names whose first words look like it" {
  expect covered(each("acme", "acme-tools", "acrne_tools", "a-c-m-e.tools"), "acme")
  expect covered(each("bigcorp-sdk", "corp-big-sdk", "corpb1g"), "big-corp")
  expect covered("corp-big-sdk", "bigcorp")
  expect not covered(each("acmetools", "tools-acme", "acm"), "acme")
  expect not covered(each("big", "big-sdk-corp"), "big-corp")
}
