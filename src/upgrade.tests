// Starts the real server on data from before it had `State.spent`.
import server/rules
import server/saved_state
import server/scenarios { anonymous, run_command, start }
import server/store
import ./main
import ./scenes { sign_up }
import ./state { Release, ReleaseKey }

with scenarios

type OldState { releases: store.Table<ReleaseKey, Release> = store.Table() }
OldState is store.Tables

OldState is saved_state.Stored {
  fn rules(_before: OldState, _after: OldState, edit _tx: saved_state.Tx) {}
}

// Leaves a release of a name that a transfer has freed.
fn write_old_data(_program: Str) -> u8 {
  database = saved_state.Database<OldState>.new()
  with saved_state.Store = database.open_in("data") {
    database.change(rules.no_caller(), (state, tx) => {
      release = Release { version: "0.9.0", publisher: "ann", published_at: tx.now - 24h }
      state.releases.insert(("leftpad", "0.9.0"), release)
    })
  } catch _ {
    return 1
  }

  0
}

test "a transfer from before the upgrade has spent its numbers too" {
  scenarios.run(main.main, autostart: false, other_programs: write_old_data, () => {
    expect run_command("", program: "old").exit_code == 0
    start([])

    expect anonymous().get("/policy").json_at("open_to_join") == "true"
    bo = sign_up("bo")
    bo.obtain("left-pad")
    key = bo.new_key(["left-pad"])
    expect key.publish("left-pad", "0.9.0") == 409 and key.publish("left-pad", "1.0.0") == 201
  })
}
