// A slow, plain version of the custody rules, which shares no code with the real ones. Time is in
// days.
import ./plain_folding { is_under, look_alike }

// "acmepad" and "padacme" don't look like each other, though both look like the first three.
pub const names: List<Text> = ["acme-pad", "acrne_pad", "pad-acme", "acmepad", "padacme", "chalk"]

// The second is under the first. It and the last look like names.
pub const prefixes: List<Text> = ["acme", "acrne.pad", "pad", "cha1k"]

pub type Publisher = ann | bo | cy
pub type Organization = ours | theirs

data Held { name: Text, owner: Publisher, last_sign: Int }

data Pending {
  id: Text,
  name: Text,
  from: Publisher,
  to: Publisher,
  ends: Int,
  at_stake: List<Text>,
}

pub type Model {
  pub today: Int = 0,
  held: List<Held> = [],
  pending: List<Pending> = [],
  reserved: Map<Text, Publisher> = Map(),
  organizations: Map<Publisher, Organization> = Map(),
}

pub fn empty() -> Model { Model {} }

pub fn Model.owner(self, name: Str) -> Publisher? {
  @held.first_where(held => held.name == name)?.owner
}

pub fn Model.holder(self, prefix: Str) -> Publisher? { @reserved.get(prefix) }

fn Model.are_strangers(self, a: Publisher, b: Publisher) -> Bool {
  a != b and (not @organizations.has(a) or @organizations.get(a) != @organizations.get(b))
}

fn Model.is_reserved_against(self, who: Publisher, name: Str) -> Bool {
  @reserved.any((prefix, holder) => @are_strangers(holder, who) and is_under(name, prefix))
}

fn Model.in_the_way(self, who: Publisher, name: Str) -> List<Held> {
  @held.filter(
    held => held.name == name or (@are_strangers(held.owner, who) and look_alike(held.name, name))
  )
}

fn Model.is_dormant(self, held: Held) -> Bool { @today - held.last_sign >= 365 }

pub fn Model.ask(edit self, id: Str, who: Publisher, name: Str) -> Text {
  if @owner(name) == who or @is_reserved_against(who, name) { return "refused" }

  in_the_way = @in_the_way(who, name)
  if in_the_way.is_empty() {
    @held.push(Held { name, owner: who, last_sign: @today })
    return "granted"
  }

  from = @owner(name) else return "refused"
  for held in in_the_way {
    if held.owner != from or not @is_dormant(held) { return "refused" }
    if @pending.any(other => other.at_stake.has(held.name)) { return "refused" }
  }

  at_stake = in_the_way.map(held => held.name)
  @pending.push(Pending { id, name, from, to: who, ends: @today + 30, at_stake })
  "pending"
}

fn Model.strangers_clash(self) -> Bool {
  @held.any(a => @held.any(b => @are_strangers(a.owner, b.owner) and look_alike(a.name, b.name)))
    or @reserved.any(
      (a, first) => @reserved.any((b, second) => @are_strangers(first, second) and is_under(a, b))
    )
}

pub fn Model.reserve(edit self, who: Publisher, prefix: Str) -> Text {
  if @reserved.has(prefix)
      or @held.any(held => @are_strangers(held.owner, who) and look_alike(held.name, prefix)) {
    return "refused"
  }

  @reserved[prefix] = who
  if not @strangers_clash() { return "granted" }
  @end_reservation(prefix)
  "refused"
}

pub fn Model.end_reservation(edit self, prefix: Str) { _ = @reserved.swap_remove(prefix) }

// Makes the move, and takes it back if it breaks a rule.
pub fn Model.place(edit self, who: Publisher, organization: Organization?) -> Bool {
  before = copy @organizations
  _ = @organizations.swap_remove(who)
  if organization is some(joined) { @organizations[who] = joined }
  if not @strangers_clash() { return true }
  @organizations = before
  false
}

// Stops the newest pending request, and returns its id.
pub fn Model.stop(edit self, by_reply: Bool) -> Text? {
  stopped = try @pending.pop()
  today = @today
  for edit held in @held {
    if by_reply and stopped.at_stake.has(held.name) { held.last_sign = today }
  }

  stopped.id
}

// Settles the oldest request that's due, and returns its id and outcome.
pub fn Model.settle(edit self) -> (Text, Text)? {
  if (try @pending.first()).ends > @today { return none }

  due = @pending.remove(0)
  lost = @in_the_way(due.to, due.name)
  if @is_reserved_against(due.to, due.name)
      or lost.any(held => not due.at_stake.has(held.name) or not @is_dormant(held)) {
    return (due.id, "refused")
  }

  @held.retain(held => not lost.has(held))
  @held.push(Held { name: due.name, owner: due.to, last_sign: @today })
  expect not @strangers_clash()
  (due.id, "transferred")
}
