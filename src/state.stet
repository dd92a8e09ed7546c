// The stored data, and the rules that every change to it has to pass.
import server/saved_state { Tx }
import server/store

// A publisher's right to publish under a name.
pub data Holding { owner: Text, since: Moment }

pub type State { pub names: store.Table<Text, Holding> = store.Table() }
pub State is store.Tables

pub const database = saved_state.Database<State>.new()

pub State is saved_state.Stored {
  keeps_members = true

  fn rules(before: State, after: State, edit tx: Tx) {
    State { names } = after

    stays =
      names.all_changes(before.names, (_, was, now) => was is none or was?.owner == now?.owner)
    tx.guard_rule("a name stays with its owner", stays)
  }
}
