// How a request can turn out, and why it may be refused.

pub table Ground | message: Str {
  taken          | "Someone else holds this."
  look_alike     | "An unrelated publisher holds this name, which folds to the same spelling."
  reserved       | "It's under this prefix, which an unrelated publisher has reserved."
  overlaps       | "It overlaps this prefix, which an unrelated publisher has reserved."
  already_yours  | "You already hold this."
  over_quota     | "You have as many of these as one publisher may."
}

// `name` is the name or the prefix that's in the way.
pub data Reason { ground: Ground, name: Text }

pub type Outcome = granted | refused(List<Reason>)

// A refusal is stored, so its size mustn't grow with what other people hold.
const max_reasons = 20

pub fn refusal(reasons: [Reason]) -> Outcome {
  require not reasons.is_empty()

  :refused(reasons.first_items(max_reasons))
}
