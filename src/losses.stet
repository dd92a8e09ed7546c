// What goes with losing a name, whether a request takes it, or it's handed over or given up.
import ./dormancy { latest }
import ./offers
import ./state { State }

// Spends the numbers of these names' releases, and ends the offers that have them. Call it while
// the names are still their old owner's, and then remove or replace their rows, which hold their
// keys.
pub fn record(edit state: State, lost: [Text], now: Moment) {
  spend_numbers(edit state, lost)
  offers.withdraw(edit state, :single, lost, now)
}

spec fn spent_on_loss(state: State, name: Str) -> Moment? {
  was = state.spent.row(name)
  if state.names.row(name)?.last_release is some(date) { some(latest(was, date)) } else { was }
}

fn spend_numbers(edit state: State, lost: [Text]) {
  claim every name: Text {
    state.spent.row(name)
      == if lost.has(name) { spent_on_loss(old state, name) } else { (old state).spent.row(name) }
  }

  for at, name in lost {
    invariant every other: Text {
      state.spent.row(other)
        == if lost[..at].has(other) {
          spent_on_loss(old state, other)
        } else {
          (old state).spent.row(other)
        }
    }

    if state.names.get(name)?.last_release is some(date) { spend_through(edit state, name, date) }
  }
}

// Spends the numbers of `name`'s releases up to `date`.
pub fn spend_through(edit state: State, name: Str, date: Moment) {
  state.spent.put(name, latest(state.spent.get(name), date))
}
