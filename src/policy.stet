// The routes by which the policy team sets its thresholds and reports downloads.
import error
import json { Json }
import time
import server/http { Anyone, Response, Staff }
import server/verbs { Verbs }
import ./access
import ./spelling { Name }
import ./state { DownloadCount, Policy, database, download_days, first_counted_day }

pub fn add_routes(edit router: http.Router<Text>) {
  router.read("GET /policy", show)
  router.write("PATCH /policy", change)
  router.with(
    http.Options { max_body: 256 << 10 },
    group => group.write("PUT /downloads/:day", report_downloads),
  )
}

fn show(_: Anyone) -> Policy { database.state().policy }

fn change(staff: Staff<Text>, call: http.Request, patch: http.Patch<Policy>) -> Response {
  database.write(call, staff, (state, tx) => {
    access.check_policy_team(tx)

    // allow(mass-assignment): the policy team is meant to set every field
    state.policy = patch.applied_to(state.policy)
    http.json_of(200, state.policy)
  })
}

data NameCount { name: Name, count: DownloadCount }

type Counts = List<NameCount>
  where it.size <= 1_000 and Set.of(it.map(entry => entry.name)).size == it.size,
    "must have up to 1,000 names, each once"

data Report is Json { counts: Counts }

// A count replaces the one for that name and day, so a report can be repeated or corrected.
fn report_downloads(
  staff: Staff<Text>,
  call: http.Request,
  day: time.Date,
  report: Report,
) -> Response {
  database.write(call, staff, (state, tx) => {
    access.check_policy_team(tx)
    first_day = first_counted_day(tx.now)
    is_counted = first_day <= day.day_number() < first_day + download_days
    error.check(is_counted, "The day has to be one of the last 90, in UTC.", code: "bad_day")

    for entry in report.counts {
      expired = state.downloads.all().under(entry.name).before((entry.name, first_day)).keys()
      for key in expired { state.downloads.remove(key) }
      state.downloads.put((entry.name, day.day_number()), entry.count)
    }

    http.empty(204)
  })
}
