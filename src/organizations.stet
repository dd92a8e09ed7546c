// The change that relates publishers, or parts them.
import ./state { State }

// Returns false, and changes nothing, if that would leave look-alikes or overlapping prefixes with
// unrelated owners.
pub fn place(edit state: State, publisher: Str, organization: Text?) -> Bool {
  current = state.organizations.get(publisher)
  if current == organization { return true }
  if current is not none
      and (state.shares_a_spelling(publisher) or state.shares_a_prefix(publisher)) {
    return false
  }

  match organization {
    some(name) => state.organizations.put(publisher, name)
    none => state.organizations.remove(publisher)
  }

  true
}
