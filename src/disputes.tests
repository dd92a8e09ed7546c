// Helpers for the scenes in which a notice runs.
import server/scenarios { move_clock, wait }
import ./scenes { Cast, Person, PublishingKey, path_of, time_until, verdict, with_cast }

// These are short enough for a scene to end before its sessions expire.
pub const quiet_period = 48h
pub const notice_period = 24h

// Ann has left "left-pad" and a look-alike dormant, and Bo has just asked for it.
pub data Dispute {
  team: Person,
  ann: Person,
  bo: Person,
  cyd: Person,
  anns_key: PublishingKey,
  path: Text,
}

pub fn open_dispute(cast: Cast) -> Dispute {
  Cast { team, ann, bo, cyd } = cast
  team.set_periods(notice: notice_period, quiet: quiet_period)
  names: List<Text> = ["chalk", "left-pad", "leftpad"]
  for name in names { ann.obtain(name) }
  anns_key = ann.new_key(names)
  expect anns_key.publish("left-pad", "1.0.0") == 201
  team.report_idle(["left-pad"])
  expect team.report("left-pad", 7) == 204
  move_clock(quiet_period)

  reply = bo.ask("left-pad")
  expect verdict(reply) == "pending"
  Dispute { team, ann, bo, cyd, anns_key, path: path_of(reply) }
}

pub fn with_dispute(scene: fn(Dispute)) { with_cast(cast => scene(open_dispute(cast))) }

pub fn Dispute.outcome(self) -> Text { verdict(@bo.client.get(@path)) }

pub fn Dispute.until_end(self) -> Duration {
  time_until(@bo.client.get(@path).text_at("transfer.notice_ends"))
}

// Moves the clock, and gives the server's jobs a few seconds to notice.
pub fn pass(period: Duration) {
  move_clock(period)
  wait(5s)
}
