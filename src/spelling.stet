// What a name may look like.

const separators = ascii_set("-_.")
const word_characters = ascii_set_where(c => c is 'a'..='z' | '0'..='9')

// A package's name. Only ASCII is allowed, so no letter of another script can pass for a Latin one.
pub type Name = Text
  where is_name(it), "must be up to 100 of a-z and 0-9, in words joined by -, _ or ."

fn is_name(text: Str) -> Bool {
  text.size <= 100 and text.split_in(separators).all(word => is_word(word))
}

fn is_word(text: Str) -> Bool {
  not text.is_empty() and text.bytes.all(c => word_characters.has(c))
}
