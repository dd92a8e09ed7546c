// Takes random steps through the real routes and in the plain model, and compares the two.
import json
import random
import server/scenarios { anonymous, main_host, move_clock, power_loss, start, wait }
import ./model { Model, Organization, Publisher, Version }
import ./scenes { Person, PublishingKey, log_in, sign_up, summary, time_until, with_server }

with scenarios

data MadeKey { key: PublishingKey, scope: List<Text> }

type Play {
  plain: Model,
  rng: random.Rng,
  team: Person,
  people: List<Person>,
  keys: List<MadeKey> = [],
  offer_ids: List<Text> = [],
}

fn Play.pick<T: Copy>(edit self, choices: [T]) -> T { choices[@rng.below(choices.size)] }

fn Play.person(self, who: Publisher) -> Person { @people[Int(who)] }

// A step by the wrong publisher changes nothing, so most are by the right one.
fn Play.usually(edit self, right: Publisher?) -> Publisher {
  if right is some(who) and @rng.below(4) > 0 { who } else { @pick(Publisher.all) }
}

fn Play.ask(edit self, name: Text) {
  who = @pick(Publisher.all)
  reply = @person(who).ask(name)
  expect reply.text_at("outcome") == @plain.ask(reply.text_at("id"), who, name)
}

fn Play.give_up(edit self, name: Text) {
  who = @usually(@plain.owner(name))
  expect @person(who).give_up(name) == @plain.give_up(who, name)
}

fn Play.reserve_or_end(edit self, prefix: Text) {
  holder = @plain.holder(prefix)
  who = @usually(holder)
  if holder is none {
    expected = @plain.reserve(who, prefix, Clock.now())
    expect @person(who).reserve(prefix).text_at("outcome") == expected
  } else {
    expect @person(who).client.delete("/prefixes/{prefix}").status()
      == if holder == who { 204 } else { 403 }
    if holder == who { @plain.end_reservation(prefix) }
  }
}

fn Play.place(edit self) {
  who = @pick(Publisher.all)
  organization = @pick<Organization?>([:ours, :ours, :theirs, none])
  status = match organization {
    some(joined) => @team.place(@person(who), "{joined}")
    none => @team.client.delete("/publishers/{@person(who).id}/organization").status()
  }

  expect status == if @plain.place(who, organization) { 204 } else { 409 }
}

fn Play.make_key(edit self, name: Text) {
  who = @usually(@plain.owner(name))
  scope: List<Text> =
    [name] + model.names.filter(other => @plain.owner(other) == who).first_items(@rng.below(3))
  expected = @plain.make_key(who, scope)
  if expected == 201 {
    @keys.push(MadeKey { key: @person(who).new_key(scope), scope })
  } else {
    expect @person(who).ask_for_key(scope).status() == expected
  }
}

fn Play.revoke(edit self, key: Int) {
  who = @pick(Publisher.all)
  expect @person(who).client.delete("/keys/{@keys[key].key.id}").status() == @plain.revoke(who, key)
}

fn Play.publish(edit self, key: Int, other_name: Text) {
  names = @keys[key].scope + [other_name]
  (name, version) = (@pick(names), @pick(Version.all))
  expect @keys[key].key.publish(name, version.text) == @plain.publish(key, name, version)
}

fn Play.report(edit self, name: Text) {
  (days_ago, count) = (@pick([0, 0, 1, 80, 89]), @pick([0, 1, 500, 1_000]))
  expect @team.report(name, count, days_ago) == 204
  @plain.report(name, days_ago, count)
}

// Reports no downloads of any name, for each of the last `days`.
fn Play.report_idle(edit self, days: Int) {
  @team.report_idle(model.names, first: days - 1)
  for name in model.names {
    for days_ago in 0..days { @plain.report(name, days_ago, 0) }
  }
}

fn Play.stop(edit self, by_reply: Bool) {
  request = copy @plain.pending.last() else return
  (allowed, action) = if by_reply { (request.from, "reply") } else { (request.to, "cancel") }
  who = @usually(allowed)
  expected = if who == allowed {
    200
  } else if [request.from, request.to].has(who) {
    403
  } else {
    404
  }

  expect @person(who).client.post("/requests/{request.id}/{action}", `{}`).status() == expected
  if who == allowed { _ = @plain.stop(by_reply) }
}

fn Play.cancel_and_ask_again(edit self) {
  name = copy @plain.pending.last()?.name else return
  @stop(by_reply: false)
  @ask(name)
}

// Replies to a request that gave notice, however long ago.
fn Play.reply_late(edit self) {
  if @plain.given_notice.is_empty() { return }

  request = @pick(copy @plain.given_notice)
  reply = @person(request.from).client.post("/requests/{request.id}/reply", `{}`)
  match @plain.reply(request) {
    some(stopped) => expect reply.status() == 200 and reply.text_at("id") == stopped
    none => expect reply.status() == 409
  }
}

// The model knows that an offer is blocked, but not why.
fn without_reasons(answer: Str) -> Str { answer.cut(',').0 }

// Offers `name`, with most of what else its owner has.
fn Play.offer(edit self, name: Text) {
  from = @usually(@plain.owner(name))
  to = @pick(Publisher.all.filter(other => other != from))
  var names = model.names.filter(other => other == name or @plain.owner(other) == from)
  var prefixes = model.prefixes.filter(prefix => @plain.holder(prefix) == from)
  for _ in 0..@rng.below(4) {
    left_out = @pick(model.names + model.prefixes)
    if names.size + prefixes.size == 1 { break }
    names.retain(other => other != left_out)
    prefixes.retain(other => other != left_out)
  }

  reply = @person(from).offer(@person(to), names, prefixes)
  expect without_reasons(summary(reply)) == @plain.offer(from, to, names, prefixes)
  if reply.status() == 201 { @offer_ids.push(reply.text_at("id")) }
}

// Accepts or cancels one of the last few offers.
fn Play.answer_offer(edit self, accepts: Bool) {
  if @offer_ids.is_empty() { return }

  at = @offer_ids.size - 1 - @rng.below(min(@offer_ids.size, 2))
  who = @usually(@plain.offers[at].to)
  was_pending = copy @plain.pending
  (answer, expected) = if accepts {
    (@person(who).accept(@offer_ids[at]), @plain.accept(who, at))
  } else {
    (@person(who).cancel_offer(@offer_ids[at]), @plain.cancel_offer(who, at))
  }

  expect without_reasons(answer) == expected
  for request in was_pending {
    expect @team.client.get("/requests/{request.id}").text_at("outcome")
      == if @plain.pending.has(request) {
        "pending"
      } else if @plain.owner(request.name) == request.to {
        "transferred"
      } else {
        "refused"
      }
  }
}

fn Play.set_policy(edit self) {
  @set_periods(quiet_days: @pick([1, 10, 10, 90, 365]), notice_days: @pick([1, 10, 30]))
}

fn Play.set_periods(edit self, quiet_days: Int, notice_days: Int) {
  @plain.quiet_days = quiet_days
  @plain.notice_days = notice_days
  @team.set_periods(notice: 24h * notice_days, quiet: 24h * quiet_days)
}

// The server is running whenever a notice ends.
fn Play.let_days_pass(edit self, days: Int) {
  last_day = @plain.today + days
  while @plain.today < last_day { @pause(@plain.days_to_next_end(last_day - @plain.today)) }
}

// The server goes on at the same time of day, and its jobs run at once. Steps take milliseconds, so
// a notice that ends on that day is judged within its 10 seconds.
fn Play.pause(edit self, days: Int) {
  @plain.today += days
  main_host().pause(3s)
  move_clock(24h * days - 3s)
  wait(3s + 100ms)
  @catch_up()
}

fn Play.go_down(edit self, days: Int) {
  power_loss()
  move_clock(24h * days)
  start([])
  @plain.start_after_outage(days)
  @catch_up()
}

fn Play.catch_up(edit self) {
  // Sessions expire.
  @team = log_in("policy")
  @people = Publisher.all.map(who => log_in(who.name))
  while @plain.settle() is some((id, expected)) {
    expect @team.client.get("/requests/{id}").text_at("outcome") == expected
  }
}

fn Play.take_step(edit self) {
  name = @pick(model.names)
  match @rng.below(53) {
    0..=13 => @ask(name)
    14..=18 => @let_days_pass(@pick([1, 1, 9, 10, 10, 29, 30, 89, 365]))
    19 => @go_down(@pick([0, 1, 9, 10, 30, 365]))
    20 | 21 => @reserve_or_end(@pick(model.prefixes))
    22 | 23 => @place()
    24..=26 => @make_key(name)
    27..=31 => if not @keys.is_empty() { @publish(@rng.below(@keys.size), name) }
    32 => if not @keys.is_empty() { @revoke(@rng.below(@keys.size)) }
    33..=35 => @report(name)
    36 => @report_idle(@pick([79, 80, 90]))
    37 | 38 => @stop(by_reply: @rng.below(2) == 0)
    39 | 40 => @reply_late()
    41 | 42 => @cancel_and_ask_again()
    43..=45 => @offer(name)
    46..=48 => @answer_offer(accepts: @rng.below(4) > 0)
    49 | 50 => @give_up(name)
    51 => @pause(@pick([1, 10, 11, 30, 31, 365]))
    else => @set_policy()
  }
}

fn Play.compare_name(self, name: Text) {
  shown = anonymous().get("/names/{name}")
  owner = @plain.owner(name) else {
    expect shown.status() == 404
    return
  }

  expect shown.text_at("owner") == @person(owner).id
  ends = json.parse(shown.body).at("notice_ends").opt_text()
  expect ends.map(moment => @plain.today + time_until(moment).seconds().ceil_div(86_400))
    == @plain.pending.first_where(request => request.at_stake.has(name))?.ends
  expect json.parse(shown.body).at("recent_downloads").opt_int() == @plain.recent_downloads(name)
  expect anonymous().get("/names/{name}/releases").int_at("items.size")
    == @plain.release_count(name)
}

fn Play.compare_notices(self, who: Publisher) {
  listed = json.parse(@person(who).client.get("/notices").body)
  ids = listed.at("items").items().map(item => item.at("id").text())
  expect ids == @plain.pending.filter(request => request.from == who).map(request => request.id)
}

fn Play.compare_offers(self) {
  listed = @team.client.get("/policy/handovers?limit=200")
  expect listed.int_at("items.size") == @offer_ids.size
  for at in 0..@offer_ids.size {
    expect listed.text_at("items.{@offer_ids.size - 1 - at}.outcome") == @plain.offer_outcome(at)
  }
}

fn Play.compare_prefixes(self) {
  listed = json.parse(anonymous().get("/prefixes").body)
  var owners = Map<Text, Text>()
  for item in listed.at("items").items() {
    owners[item.at("prefix").text()] = item.at("owner").text()
  }

  for prefix in model.prefixes {
    expect owners.get(prefix) == @plain.holder(prefix).map(holder => @person(holder).id)
  }
}

fn Play.compare(self) {
  @compare_offers()
  @compare_prefixes()
  for name in model.names { @compare_name(name) }
  for who in Publisher.all { @compare_notices(who) }
}

fn new_play(seed: u64) -> Play {
  people = Publisher.all.map(who => sign_up(who.name))
  Play { plain: model.empty(), rng: random.new(seed), team: log_in("policy"), people }
}

fn play(seed: u64) {
  var both = new_play(seed)
  both.set_policy()
  for _ in 0..15 {
    for _ in 0..10 { both.take_step() }
    both.compare()
  }

  power_loss()
  start([])
  both.compare()
}

test "every route agrees with a plain model, over years" (seed: u64) {
  set_time_limit(120s)
  with_server(() => play(seed))
}

// Has the owner of a name publish a few versions.
fn Play.publish_as_owner(edit self, name: Text) {
  @make_key(name)
  if @keys.is_empty() { return }
  for _ in 0..2 { @publish(@keys.size - 1, name) }
}

// `play` seldom has a name with releases change hands. Here that happens all the time.
fn play_transfers(seed: u64) {
  var both = new_play(seed)
  both.set_periods(quiet_days: 1, notice_days: 1)
  both.report_idle(90)
  for _ in 0..4 {
    both.place()
    for _ in 0..8 { both.ask(both.pick(model.names)) }
    both.let_days_pass(1)
    for _ in 0..8 { both.ask(both.pick(model.names)) }
    for _ in 0..4 { both.publish_as_owner(both.pick(model.names)) }
    both.cancel_and_ask_again()
    both.reply_late()
    if both.rng.below(3) == 0 { both.pause(2) } else { both.go_down(both.pick([0, 1])) }
    both.compare()
    both.let_days_pass(1)
    both.compare()
  }
}

test "versions are used up as in a plain model, as look-alikes change hands" (seed: u64) {
  set_time_limit(120s)
  with_server(() => play_transfers(seed))
}

// `play` seldom has an offer meet a notice, a release or an ended reservation. Here most do.
fn play_handovers(seed: u64) {
  var both = new_play(seed)
  both.set_periods(quiet_days: 1, notice_days: 2)
  for _ in 0..8 {
    both.place()
    for _ in 0..4 { both.ask(both.pick(model.names)) }
    both.publish_as_owner(both.pick(model.names))
    both.let_days_pass(1)
    for _ in 0..2 {
      both.reserve_or_end(both.pick(model.prefixes))
      both.offer(both.pick(model.names))
      for _ in 0..2 { both.ask(both.pick(model.names)) }
      both.answer_offer(accepts: both.rng.below(6) > 0)
    }

    both.compare()
  }
}

test "offers turn out as in a plain model, among notices, releases and prefixes" (seed: u64) {
  set_time_limit(120s)
  with_server(() => play_handovers(seed))
}

// `play` seldom has an owner give up a name that has a notice, a release or an offer. Here many do.
fn play_give_ups(seed: u64) {
  var both = new_play(seed)
  both.set_periods(quiet_days: 1, notice_days: 2)
  both.report_idle(both.pick([79, 83, 90]))
  for _ in 0..8 {
    both.place()
    for _ in 0..4 { both.ask(both.pick(model.names)) }
    both.let_days_pass(1)
    for _ in 0..3 { both.ask(both.pick(model.names)) }
    for _ in 0..2 { both.publish_as_owner(both.pick(model.names)) }
    both.report(both.pick(model.names))
    both.offer(both.pick(model.names))
    for _ in 0..4 { both.give_up(both.pick(model.names)) }
    both.answer_offer(accepts: true)
    both.reply_late()
    both.compare()
  }
}

test "names are given up as in a plain model, among notices, releases and offers" (seed: u64) {
  set_time_limit(120s)
  with_server(() => play_give_ups(seed))
}
