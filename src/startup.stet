// The changes that are made as the service starts, before it takes a request or runs a job.
import server/rules
import ./losses
import ./state { State, database }
import ./transfer

// Each request has a change of its own, so that no number of them is too large to save. If one
// can't be saved, the service mustn't start, or its job would take the name.
pub fn extend_overdue_notices() {
  (started, overdue) = database.change(rules.no_caller(), (state, tx) => {
    now: Moment = tx.now
    (now, state.requests.all_by(it => it.notice_ends.index).through(now).keys())
  })

  for id in overdue {
    database.change(rules.no_caller(), (state, tx) => {
      tx.allow_when_full()
      if tx.now < started { panic("the clock was set back during the start") }

      // They all run from `started`, however long it takes to save them.
      transfer.extend(edit state, id, started)
    })
  }
}

// Data from before `State.spent` doesn't say which names were lost, but their releases show it.
pub fn record_past_losses() {
  for name, last_release in unrecorded_losses(database.state()) {
    database.change(rules.no_caller(), (state, tx) => {
      tx.allow_when_full()
      losses.spend_through(edit state, name, last_release)
    })
  }
}

// Returns, for each name that `spent` lacks or is behind on, its last release before it was lost.
fn unrecorded_losses(state: State) -> Map<Text, Moment> {
  var found = Map<Text, Moment>()
  for row in state.releases.all_by(it => it.time) {
    (name, published_at) = row.walk_key()
    is_still_held = state.names.read(name, holding => holding.since <= published_at) == true
    if not is_still_held and not state.is_spent_through(name, published_at) {
      found[name] = published_at
    }
  }

  found
}
