// The route by which an owner frees one of their names.
import error
import json { Json }
import server/account
import server/http { Response, SignedIn }
import server/members
import server/verbs { Verbs }
import ./access
import ./dormancy { activity_of, signs_of_life }
import ./judge_spec
import ./losses
import ./spelling { Name }
import ./state { State, database }

pub fn add_routes(edit router: http.Router<Text>) {
  router.with(members.slow, group => group.write("POST /names/:name/give-up", give_up))
}

data Confirmation is Json { password: account.Password }

// This needs the password, so that a stolen session can't free names.
fn give_up(caller: SignedIn<Text>, call: http.Request, name: Str, sent: Confirmation) -> Response {
  claim before free(_, _, _, _) { members.confirm_password returned _ }

  // A parameter that's a `Name` would give a bad one 404.
  _ = error.check_field("name", Name.of(name), "isn't a package's name")
  members.confirm_password(call, caller, sent.password, database)
  database.write(call, caller, (state, tx) => {
    free(edit state, tx.user_id, name, tx.now)
    http.empty(204)
  })
}

fn free(edit state: State, user: Str, name: Str, now: Moment) {
  claim succeeds
    == ((old state).names.row(name) is some(holding)
      and holding.owner == user
      and holding.notice is none
      and judge_spec.is_unused(old state, name, now))

  claim if fails { identical(state, old state) }
  claim if succeeds {
    every other: Text {
      state.names.row(other) == if other == name { none } else { (old state).names.row(other) }
    }
  }

  access.check_owns(state, user, name)
  check_may_go(state, name, now)
  losses.record(edit state, [name], now)
  state.give_up(name)
}

fn check_may_go(state: State, name: Str, now: Moment) {
  holding = state.names.get(name) else panic("the caller holds the name")
  if holding.notice is not none {
    fail error.conflict("That name is under notice. Reply, or hand it over.", code: "under_notice")
  }

  // Of the signs that would refuse a request, only these two show that others may depend on it.
  signs = signs_of_life(activity_of(state, name, holding, now), state.policy, now)
  if signs.has(:still_downloaded) {
    fail error.conflict("That name is still downloaded too often.", code: "still_downloaded")
  }

  if signs.has(:downloads_unknown) {
    fail error.conflict(
      "That name has releases, and too few recent days have a count of downloads.",
      code: "downloads_unknown",
    )
  }
}
