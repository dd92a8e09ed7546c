// A slow, plain version of the custody rules, which shares no code with the real ones. Which names
// look alike, and which are under the one prefix, is written out by hand. Time is in days.

pub table Package | text: Str   | family: Int | is_under_acme: Bool {
  pad             | "acme-pad"  | 1           | true
  disguised       | "acrne_pad" | 1           | true
  swapped         | "pad-acme"  | 1           | false
  chalk           | "chalk"     | 2           | false
}

pub type Publisher = ann | bo | cy

data Held { package: Package, owner: Publisher, last_sign: Int }
data Pending { id: Text, package: Package, to: Publisher, ends: Int, at_stake: List<Package> }

pub type Model {
  pub today: Int = 0,
  held: List<Held> = [],
  pending: List<Pending> = [],
  acme_holder: Publisher? = none,
  in_organization: List<Publisher> = [],
}

pub fn empty() -> Model { Model {} }

pub fn Model.owner(self, package: Package) -> Publisher? {
  @held.first_where(held => held.package == package)?.owner
}

fn Model.are_strangers(self, a: Publisher, b: Publisher) -> Bool {
  a != b and not (@in_organization.has(a) and @in_organization.has(b))
}

fn Model.is_reserved_against(self, who: Publisher, package: Package) -> Bool {
  package.is_under_acme and @acme_holder is some(holder) and @are_strangers(holder, who)
}

fn Model.in_the_way(self, who: Publisher, package: Package) -> List<Held> {
  @held.filter(
    held => held.package == package
      or (held.package.family == package.family and @are_strangers(held.owner, who))
  )
}

pub fn Model.ask(edit self, id: Str, who: Publisher, package: Package) -> Text {
  if @owner(package) == who or @is_reserved_against(who, package) { return "refused" }

  in_the_way = @in_the_way(who, package)
  if in_the_way.is_empty() {
    @held.push(Held { package, owner: who, last_sign: @today })
    return "granted"
  }

  for held in in_the_way {
    if held.owner != @owner(package) or @today - held.last_sign < 365 { return "refused" }
    if @pending.any(other => other.at_stake.has(held.package)) { return "refused" }
  }

  at_stake = in_the_way.map(held => held.package)
  @pending.push(Pending { id, package, to: who, ends: @today + 30, at_stake })
  "pending"
}

pub fn Model.reserve_acme(edit self, who: Publisher) -> Text {
  if @acme_holder is not none { return "refused" }
  @acme_holder = who
  "granted"
}

pub fn Model.end_reservation(edit self) { @acme_holder = none }

pub fn Model.join(edit self, who: Publisher) { @in_organization.push_unique(who) }

pub fn Model.leave(edit self, who: Publisher) -> Bool {
  for ours in @held.filter(held => held.owner == who) {
    if @held.any(theirs => theirs.owner != who and theirs.package.family == ours.package.family) {
      return false
    }
  }

  @in_organization.retain(member => member != who)
  true
}

// Stops the newest pending request, and returns its id.
pub fn Model.stop(edit self, by_reply: Bool) -> Text? {
  stopped = try @pending.pop()
  today = @today
  for edit held in @held {
    if by_reply and stopped.at_stake.has(held.package) { held.last_sign = today }
  }

  stopped.id
}

// Settles the oldest request that's due, and returns its id and outcome.
pub fn Model.settle(edit self) -> (Text, Text)? {
  if (try @pending.first()).ends > @today { return none }

  due = @pending.remove(0)
  lost = @in_the_way(due.to, due.package).map(held => held.package)
  if @is_reserved_against(due.to, due.package)
      or lost.any(package => not due.at_stake.has(package)) {
    return (due.id, "refused")
  }

  @held.retain(held => not lost.has(held.package))
  @held.push(Held { package: due.package, owner: due.to, last_sign: @today })
  (due.id, "transferred")
}
