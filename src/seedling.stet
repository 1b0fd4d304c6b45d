// A seedling, with its tag and its status.
import ./geometry { Position, Rectangle }
import ./history { History }

// The number on a seedling's tag, which identifies it.
pub type Tag = Int where it >= 0

pub fn parse_tag(word: Str) -> Tag? { Tag.of(try word.to_int()) }

pub type Status = alive | dead

pub data Seedling {
  tag: Tag,
  position: Position,

  // What plant, mark or import last recorded. It only counts while there are no findings.
  marked: Status,
  history: History = History.new(),
}

pub fn Seedling.status(self) -> Status {
  claim if @history.findings().is_empty() { result == @marked }
  claim every latest in @history.findings() {
    if every other in @history.findings() { other.date <= latest.date } { result == latest.status }
  }

  @history.latest()?.status else @marked
}

// What a total of that status in that area counts.
pub spec fn Seedling.counts_as(self, status: Status, area: Rectangle) -> Bool {
  @status() == status and area.holds(@position)
}
