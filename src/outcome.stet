// How a request can turn out, and why it may be refused.

pub table Ground    | message: Str {
  taken             | "Someone else has reserved this prefix."
  look_alike        | "An unrelated publisher holds this name, which folds to the same spelling."
  reserved          | "It's under this prefix, which an unrelated publisher has reserved."
  overlaps          | "It overlaps this prefix, which an unrelated publisher has reserved."
  recently_acquired | "Its owner hasn't had this name for a whole quiet period."
  recent_release    | "This name has had a release within the quiet period."
  recent_reply      | "The owner has replied about this name within the quiet period."
  still_downloaded  | "This name is downloaded too often to count as abandoned."
  downloads_unknown | "This name has releases, and too few recent days have a count of downloads."
  under_notice      | "Another request has already put this name under notice."
  crowded           | "Too many names already fold to this spelling."
  too_many_pending  | "You are waiting for as many transfers as one publisher may."
  already_yours     | "You already hold this."
  over_quota        | "You have as many of these as one publisher may."
}

// `name` is the name or the prefix that's in the way.
pub data Reason { ground: Ground, name: Text }

// `pending` is a timed transfer, and is the only outcome that changes later.
pub type Outcome = granted | refused(List<Reason>) | pending | transferred | canceled

pub table outcome_word(outcome: Outcome) -> Str {
  :granted     => "granted"
  :refused(_)  => "refused"
  :pending     => "pending"
  :transferred => "transferred"
  :canceled    => "canceled"
}

// A refusal is stored, so its size mustn't grow with what other people hold.
pub const max_reasons = 20

pub fn refusal(reasons: [Reason]) -> Outcome {
  require not reasons.is_empty()

  :refused(reasons.first_items(max_reasons))
}
