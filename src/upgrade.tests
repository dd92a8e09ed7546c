// Starts the real server on data from before it had `State.spent` or `Reservation.first_since`.
import server/rules
import server/saved_state
import server/scenarios { anonymous, run_command, start }
import server/store
import ./main
import ./scenes { Cast, gather_cast, sign_up, team_settings, verdict }
import ./state { Release, ReleaseKey }

with scenarios

data OldReservation { owner: Text, since: Moment }

type OldState {
  prefixes: store.Table<Text, OldReservation> = store.Table(),
  releases: store.Table<ReleaseKey, Release> = store.Table(),
  organizations: store.Table<Text, Text> = store.Table(),
}

OldState is store.Tables

OldState is saved_state.Stored {
  fn rules(_before: OldState, _after: OldState, edit _tx: saved_state.Tx) {}
}

// Leaves a release of a name that a transfer has freed, and two strangers' prefixes.
fn write_old_data(_program: Str) -> u8 {
  database = saved_state.Database<OldState>.new()
  with saved_state.Store = database.open_in("data") {
    database.change(rules.no_caller(), (state, tx) => {
      release = Release { version: "0.9.0", publisher: "ann", published_at: tx.now - 24h }
      state.releases.insert(("leftpad", "0.9.0"), release)
      state.prefixes.insert("acmesdk", OldReservation { owner: "first", since: tx.now - 2h })
      state.prefixes.insert("acme", OldReservation { owner: "second", since: tx.now - 1h })
      for owner in ["first", "second"] { state.organizations.insert(owner, owner) }
    })
  } catch _ {
    return 1
  }

  0
}

test "a transfer from before the upgrade has spent its numbers too" {
  scenarios.run(main.main, autostart: false, other_programs: write_old_data, () => {
    expect run_command("", program: "old").exit_code == 0
    start([])

    expect anonymous().get("/policy").json_at("open_to_join") == "true"
    bo = sign_up("bo")
    bo.obtain("left-pad")
    key = bo.new_key(["left-pad"])
    expect key.publish("left-pad", "0.9.0") == 409 and key.publish("left-pad", "1.0.0") == 201
  })
}

test "prefixes from before the upgrade go by their `since`" {
  scenarios.run(
    main.main,
    autostart: false,
    settings: team_settings,
    other_programs: write_old_data,
    () => {
      expect run_command("", program: "old").exit_code == 0
      start([])

      Cast { team, ann, bo, .. } = gather_cast()
      expect team.place(ann, "first") == 204 and team.place(bo, "second") == 204
      expect verdict(bo.ask("acme-sdk-py")) == "refused, reserved acmesdk"
      ann.obtain("acme-sdk-py")
    },
  )
}
