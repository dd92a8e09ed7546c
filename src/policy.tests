// These tests set the policy and report downloads, on the real server.
import json
import time
import server/scenarios { anonymous, move_clock }
import ./disputes { notice_period, quiet_period }
import ./scenes { Cast, with_cast }

with scenarios

test "only the policy team changes the thresholds, within their ranges" {
  with_cast((Cast { team, bo, .. }) => {
    team.set_periods(notice: notice_period, quiet: quiet_period)
    expect bo.patch_policy(`{"notice_seconds":1}`).status() == 403
    expect team.patch_policy(`{"notice_seconds":0}`).status() == 400
    expect anonymous().get("/policy").body
      == `{"quiet_seconds":172800,"notice_seconds":86400,"max_downloads":1000,"open_to_join":true}`
  })
}

test "downloads are added up over 90 days, and a day's count can be corrected" {
  with_cast((Cast { team, ann, .. }) => {
    ann.obtain("pad")
    expect ann.report("pad", 5_000) == 403
    expect team.report("pad", 1, days_ago: 90) == 400 and team.report("pad", 1, days_ago: -1) == 400
    expect team.report("pad", -1) == 400
    expect team.report("pad", 100, days_ago: 89) == 204 and team.report("pads", 1) == 204
    expect team.report("pad", 50) == 204 and team.report("pad", 20) == 204
    expect anonymous().get("/names/pad").int_at("recent_downloads") == 120

    move_clock(24h)
    expect anonymous().get("/names/pad").int_at("recent_downloads") == 20
    expect team.report("pad", 3) == 204
    expect scenarios.stored_rows("downloads").size == 3  // The oldest has gone.
  })
}

test "a report has at most 1,000 names, each once" {
  with_cast((Cast { team, .. }) => {
    path = "/downloads/{time.date(Clock.now())}"
    for (size, distinct, status) in [(1_001, 1_001, 400), (2, 1, 400), (1_000, 1_000, 204)] {
      counts = List.filled_by(
        size,
        i => json.object().put("name", "name{i % distinct}").put("count", 1).finish(),
      )
      expect team.client.put(path, `{"counts":[` + counts.join(",") + "]}").status() == status
    }
  })
}
