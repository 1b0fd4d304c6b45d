// All of a project's seedlings, and the changes that field staff can make to them. How they're
// divided among squares is left to the layout module.
import ./geometry { Position, Rectangle }
import ./history { Date, Finding }
import ./seedling { Seedling, Status, Tag }

pub type Refusal =
  | unknown_tag(Tag)
  | tag_in_use(Seedling)
  | off_the_land(Position, land: Rectangle)
  | contradicted(Tag, latest: Finding)
  | unknown_in_survey(Observation)
  | has_findings(Tag, latest: Finding)

pub fn Refusal.message(self) -> Text {
  match self {
    :unknown_tag(tag) => "there's no seedling {tag}"
    :tag_in_use(other) => "seedling {other.tag} is already planted at {other.position.text()}"
    :off_the_land(position, land) => "{position.text()} is outside the land, which is {land.text()}"
    :contradicted(tag, latest) => "seedling {tag} was found {latest.status.name} on {latest.date}; only a survey can change that"
    :unknown_in_survey(seen) => "line {seen.line}: there's no seedling {seen.tag}"
    :has_findings(tag, latest) => "seedling {tag} was found {latest.status.name} on {latest.date}; to remove it, first withdraw each finding with `{tag} none` in a survey of its date"
  }
}

// A line of an import, with the status that it claims for the seedling.
pub data ImportLine { tag: Tag, position: Position, status: Status }

// A line of a survey. With no status, it withdraws a finding.
pub data Observation { line: Int, tag: Tag, status: Status? }

pub type Register { pub readonly land: Rectangle, pub readonly by_tag: Map<Tag, Seedling> = Map() }
  claim every tag, seedling in @by_tag { seedling.tag == tag and @land.holds(seedling.position) }

  // No seedling is ever removed while it has findings.
  claim every method {
    every tag, was in old @by_tag { @by_tag.has(tag) or was.history.findings().is_empty() }
  }

pub fn Register.new(land: Rectangle) -> Register { Register { land } }

pub fn Register.reserve(edit self, more: Int) { @by_tag.reserve(more) }

spec fn changes_only(tag: Tag, was: Register, now: Register) -> Bool {
  now.land == was.land and every other: Tag {
    other == tag or now.by_tag.get(other) == was.by_tag.get(other)
  }
}

pub fn Register.has(self, seedling: Seedling) -> Bool { @by_tag.get(seedling.tag) == seedling }

// A change keeps the seedlings in order, so looking at the same place first saves most lookups.
pub fn Register.get_likely_at(self, tag: Tag, at: Size) -> read Seedling? {
  claim result == @by_tag.get(tag)

  if at < @by_tag.size and @by_tag.key_at(at) == tag { return @by_tag.value_at(at) }
  @by_tag.get(tag)
}

pub fn Register.within(self, area: Rectangle) -> List<Seedling> {
  claim every each: Seedling {
    result.count_of(each) == if @has(each) and area.holds(each.position) { 1 } else { 0 }
  }

  var seedlings = @by_tag.values()
  proof values_are_listed_once(self, seedlings)
  seedlings.retain(each => area.holds(each.position))
  seedlings
}

pub fn Register.find(self, tag: Tag) -> Seedling {
  @by_tag.get(tag) else fail Refusal.unknown_tag(tag)
}

// Adds the seedling, or replaces the one that has its tag.
pub fn Register.put(edit self, seedling: Seedling) {
  if not @land.holds(seedling.position) { fail Refusal.off_the_land(seedling.position, @land) }
  @by_tag[seedling.tag] = seedling
}

// Planting a seedling again in the same place changes nothing, not even its status, so it's safe to
// repeat after a power cut.
pub fn Register.plant(edit self, seedling: Seedling) {
  claim changes_only(seedling.tag, old self, self)
  claim if (old @by_tag).get(seedling.tag) is some(existing) {
    identical(self, old self) and succeeds == (existing.position == seedling.position)
  } else {
    succeeds == @land.holds(seedling.position)
      and if succeeds { @by_tag.get(seedling.tag) == seedling } else { identical(self, old self) }
  }

  existing = @by_tag.get(seedling.tag) else return @put(seedling)
  if existing.position != seedling.position { fail Refusal.tag_in_use(existing) }
}

pub fn Register.move(edit self, tag: Tag, position: Position) {
  claim changes_only(tag, old self, self)
  claim succeeds == ((old @by_tag).has(tag) and @land.holds(position))
  claim if succeeds {
    @by_tag[tag] == Seedling { ..(old @by_tag)[tag], position }
  } else {
    identical(self, old self)
  }

  @put(Seedling { ..@find(tag), position })
}

pub fn Register.mark(edit self, tag: Tag, status: Status) {
  claim changes_only(tag, old self, self)
  claim succeeds
    == ((old @by_tag).get(tag) is some(seedling)
      and (seedling.history.findings().is_empty() or seedling.status() == status))
  claim if succeeds {
    @by_tag[tag] == Seedling { ..(old @by_tag)[tag], marked: status }
  } else {
    identical(self, old self)
  }

  seedling = @find(tag)
  if seedling.history.latest() is some(latest) and latest.status != status {
    fail Refusal.contradicted(tag, latest)
  }

  @put(Seedling { ..seedling, marked: status })
}

pub fn Register.import_lines(edit self, lines: [ImportLine]) {
  // Nothing changes about a seedling that has findings.
  claim every tag, was in old @by_tag {
    was.history.findings().is_empty() or @by_tag.get(tag) == was
  }

  // A listing of any of the register's seedlings is accepted, and changes nothing at all.
  claim if every line in lines { (old self).lists(line) } {
    succeeds and every tag: Tag { @by_tag.get(tag) == (old @by_tag).get(tag) }
  }

  // A line that contradicts a seedling's latest finding is never accepted.
  claim if succeeds {
    every line in lines {
      if (old @by_tag).get(line.tag) is some(was) {
        was.history.findings().is_empty() or was.status() == line.status
      }
    }
  }

  for line in lines {
    @plant(Seedling { tag: line.tag, position: line.position, marked: line.status })
    if @find(line.tag).status() != line.status { @mark(line.tag, line.status) }
  }
}

// Whether the line has the tag, the position and the status that `list` gives for some seedling.
spec fn Register.lists(self, line: ImportLine) -> Bool {
  @by_tag.get(line.tag) is some(known)
    and known.position == line.position
    and known.status() == line.status
}

// Only a survey may remove a finding, so a seedling that has any has to stay.
pub fn Register.remove(edit self, tag: Tag) {
  claim changes_only(tag, old self, self)
  claim succeeds
    == ((old @by_tag).get(tag) is some(seedling) and seedling.history.findings().is_empty())
  claim if succeeds { not @by_tag.has(tag) } else { identical(self, old self) }

  if @find(tag).history.latest() is some(latest) { fail Refusal.has_findings(tag, latest) }

  // The rest keep their order, so that no other square seems to have changed.
  @by_tag.retain((other, _) => other != tag)
}

pub fn Register.survey(edit self, date: Date, observations: [Observation]) {
  claim @land == old @land and every tag: Tag { @by_tag.has(tag) == (old @by_tag).has(tag) }
  claim succeeds == every seen in observations { (old @by_tag).has(seen.tag) }
  claim if succeeds {
    every tag, was in old @by_tag { is_surveyed(was, @by_tag[tag], date, observations) }
  }

  for at, seen in observations {
    invariant every tag: Tag { @by_tag.has(tag) == (old @by_tag).has(tag) }
    invariant every tag, was in old @by_tag {
      is_surveyed(was, @by_tag[tag], date, observations[..at])
    }

    edit seedling = @by_tag.get(seen.tag) else fail Refusal.unknown_in_survey(seen)
    seedling.history.record(date, seen.status)
  }
}

// The seedling's last line gives its finding for the date, and nothing else about it changes.
spec fn is_surveyed(was: Seedling, now: Seedling, date: Date, observations: [Observation]) -> Bool {
  at = observations.find_last_where(seen => seen.tag == was.tag) else return now == was
  now == Seedling { ..was, history: now.history }
    and now.history.follows(was.history, date, observations[at].status)
}

pub proof fn values_are_listed_once(register: Register, seedlings: [Seedling]) {
  require seedlings == register.by_tag.values()

  claim every each: Seedling {
    seedlings.count_of(each) == if register.has(each) { 1 } else { 0 }
  }
}
