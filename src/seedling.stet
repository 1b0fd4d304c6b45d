// A seedling, and the survival totals of many.
import ./geometry { Position, Rectangle }
import ./history { History }

// The number on a seedling's tag, which identifies it.
pub type Tag = Int where it >= 0

pub fn parse_tag(word: Str) -> Tag? { Tag.of(try word.to_int()) }

pub type Status = alive | dead

pub data Seedling {
  tag: Tag,
  position: Position,

  // What plant, mark or import last recorded. It only counts while there are no findings.
  marked: Status,
  history: History = History.new(),
}

pub fn Seedling.status(self) -> Status {
  claim if @history.findings().is_empty() { result == @marked }
  claim every latest in @history.findings() {
    if every other in @history.findings() { other.date <= latest.date } { result == latest.status }
  }

  @history.latest()?.status else @marked
}

pub fn Seedling.counts_as(self, status: Status, area: Rectangle) -> Bool {
  @status() == status and area.holds(@position)
}

pub data Totals { alive: Size, dead: Size }

pub fn Totals.within(area: Rectangle, seedlings: [Seedling]) -> Totals {
  claim result.alive == seedlings.count(each => each.counts_as(:alive, area))
  claim result.dead == seedlings.count(each => each.counts_as(:dead, area))

  // No seedling in the area is left out or counted twice, even on its edge.
  claim result.alive + result.dead == seedlings.count(each => {
    area.west <= each.position.x <= area.east and area.south <= each.position.y <= area.north
  })

  Totals {
    alive: seedlings.count(each => each.counts_as(:alive, area)),
    dead: seedlings.count(each => each.counts_as(:dead, area)),
  }
}

pub type Percent = Decimal(1)

// Survival is rounded down, so that 100.0% means that none has died.
pub fn percent(alive: Int, all: Int) -> Percent {
  require 0 <= alive <= all and all > 0

  Percent.from_ratio(alive * 100, all, :down) else panic("it's at most 100")
}

pub fn Totals.summary(self) -> Text {
  planted = @alive + @dead
  counts = "{planted} planted, {@alive} alive, {@dead} dead"
  if planted == 0 { return counts }
  "{counts}, {percent(@alive, planted)}% survival"
}

expect Totals { alive: 0, dead: 0 }.summary() == "0 planted, 0 alive, 0 dead"
expect Totals { alive: 2, dead: 1 }.summary() == "3 planted, 2 alive, 1 dead, 66.6% survival"
expect Totals { alive: 9999, dead: 1 }.summary().ends_with("99.9% survival")
