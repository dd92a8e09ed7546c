// Version numbers, as Semantic Versioning 2.0 writes them. Looser forms such as "1.0" or "01.0.0"
// are refused, since an installer might take them for a version that's already published.

pub type Version = Text
  where is_version(it), "must be a semantic version, such as 1.2.3 or 2.0.0-rc.1"

const digits = ascii_set_where(c => c is '0'..='9')
const label_characters = ascii_set_where(c => c is '0'..='9' | 'a'..='z' | 'A'..='Z' | '-')

fn consists_of(text: Str, allowed: AsciiSet) -> Bool {
  not text.is_empty() and text.bytes.all(c => allowed.has(c))
}

fn is_number(text: Str) -> Bool {
  consists_of(text, digits) and (text == "0" or not text.starts_with("0"))
}

fn is_prerelease_label(text: Str) -> Bool {
  if consists_of(text, digits) { is_number(text) } else { consists_of(text, label_characters) }
}

fn is_version(text: Str) -> Bool {
  if text.size > 128 { return false }

  (rest, build) = text.cut('+')
  if build is some(labels)
      and not labels.split('.').all(label => consists_of(label, label_characters)) {
    return false
  }

  (core, prerelease) = rest.cut('-')
  if prerelease is some(labels) and not labels.split('.').all(label => is_prerelease_label(label)) {
    return false
  }

  core.split('.').count() == 3 and core.split('.').all(number => is_number(number))
}

// Two versions count as the same number if they differ only in case or in build metadata.
pub fn number_of(version: Str) -> Text {
  // The rules and the code both call this, so only these claims would notice a mistake in it.
  claim result.size <= version.size and (result.size == version.size or version[result.size] == '+')
  claim every at in 0..result.size {
    version[at] != '+'
      and result[at] == if version[at] is 'A'..='Z' { version[at] + 32 } else { version[at] }
  }

  version.cut('+').0.lower_ascii()
}
