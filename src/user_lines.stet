// The lines that people type for `import` and `survey`, and read from `show` and `list`. They give
// a seedling's status, and no findings. The lines in the register's files are in formats.stet.
import ./geometry { Position }
import ./register { ImportLine, Observation }
import ./seedling { Seedling, Status, parse_tag }

pub fn listing(seedling: Seedling) -> Text {
  "{seedling.tag} {seedling.position.x} {seedling.position.y} {seedling.status().name}"
}

pub fn parse_import(line: Str) -> ImportLine? {
  var words = line.words()
  tag = try parse_tag(try words.next())
  position = try Position.parse(try words.next(), try words.next())
  status = try Status.from_name(try words.next())
  if words.next() is not none { return none }
  ImportLine { tag, position, status }
}

pub fn parse_survey(line: Str, number: Int) -> Observation? {
  [tag, word] = line.words().list() else return none
  status = Status.from_name(word)
  if status is none and word != "none" { return none }
  Observation { line: number, tag: try parse_tag(tag), status }
}
