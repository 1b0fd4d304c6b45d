// The names and the text of a register's files. Each file has a heading, then its lines, and then a
// checksum, which shows that it's complete.
//
//     square 0.00 655.36 655.36
//     17 12.50 700.00 alive
//     end 17be6701
//
// A seedling's findings follow on its line, as in `17 12.50 700.00 alive 2026-06-10 dead`. In
// pending.txt, a line such as `17 removed` takes a seedling out.
import time
import ./checksum { sealed }
import ./contents { Pending }
import ./geometry { Corner, Position, Rectangle, Square }
import ./history { Date, Finding, History }
import ./layout { Capacity, Sheet }
import ./seedling { Seedling, Status, Tag, parse_tag }

pub const settings_name = "register.txt"
pub const pending_name = "pending.txt"

const settings_heading = "grove register 1"
const pending_heading = "pending"

// Something in the register's folder that can't be trusted.
pub data Damage { file: Text, problem: Text }

pub data Settings { land: Rectangle, capacity: Capacity }

pub fn Settings.root(self) -> Square { Square.around(@land) }

// A square's name lists the quarters that lead to it, as in square-nw-se.txt.
pub fn name_of(square: Square, root: Square) -> Text {
  claim square.comes_from(root)

  var name = "square", above = root
  while above != square {
    invariant if square.comes_from(above) { square.comes_from(root) }

    corner = Corner.all.first_where(each => above.quarter(each).encloses(square))
      else panic("every square comes from splitting the root")
    name.add("-{corner.name}")
    above = above.quarter(corner)
  }

  "{name}.txt"
}

// Returns none for a file that isn't a square's.
pub fn square_named(name: Str, root: Square) -> Square? {
  words = (try name.strip_suffix(".txt")).split('-').list()
  ["square", ..] = words else return none
  var square = root
  for word in words[1..] {
    if not square.can_split() { return none }
    square = square.quarter(try Corner.from_name(word))
  }

  square
}

// Returns the lines between the heading and the checksum.
fn unsealed(file: Str, heading: Str, bytes: [u8]) -> List<Str> {
  if checksum.flaw_in(bytes) is some(flaw) { fail Damage { file, problem: flaw.message() } }
  text = checksum.body_of(bytes).utf8() else fail Damage { file, problem: "it isn't text" }
  lines = text.strip_prefix("{heading}\n")
    else fail Damage { file, problem: "it should begin with `{heading}`" }
  lines.lines()
}

// A file keeps the status that was marked, since it counts again if the findings are withdrawn.
fn saved_lines(seedlings: [Seedling]) -> Text {
  var lines = ""
  for each in seedlings.sorted_by(each => each.tag) {
    lines.add("{each.tag} {each.position.x} {each.position.y} {each.marked.name}")
    for finding in each.history.findings() { lines.add(" {finding.text()}") }
    lines.push('\n')
  }

  lines
}

// A repair by hand may leave the findings in any order.
fn parse_saved_line(line: Str) -> Seedling? {
  var words = line.words()
  tag = try parse_tag(try words.next())
  position = try Position.parse(try words.next(), try words.next())
  marked = try Status.from_name(try words.next())
  var findings = List<Finding>()
  while words.next() is some(day) {
    date = try Date.of(try time.Date.parse(day))
    findings.push(Finding { date, status: try Status.from_name(try words.next()) })
  }

  Seedling { tag, position, marked, history: try History.from_findings(findings) }
}

fn seedling_on(file: Str, at: Size, line: Str) -> Seedling {
  parse_saved_line(line) else fail Damage { file, problem: "line {at + 2} isn't a seedling" }
}

fn square_heading(square: Square) -> Text { "square {square.west} {square.south} {square.side}" }

pub fn sheet_text(sheet: Sheet) -> Text {
  sealed(square_heading(sheet.square), saved_lines(sheet.seedlings))
}

pub fn parse_sheet(file: Str, square: Square, bytes: [u8]) -> List<Seedling> {
  claim if succeeds {
    every each in result { square.holds(each.position) }
  }

  lines = unsealed(file, square_heading(square), bytes)
  var seedlings = List<Seedling>()
  seedlings.reserve(lines.size)
  for at, line in lines { seedlings.push(seedling_on(file, at, line)) }
  if seedlings.first_where(each => not square.holds(each.position)) is some(stray) {
    fail Damage { file, problem: "seedling {stray.tag} is outside this square" }
  }

  seedlings
}

// Whether a square's file has just its heading and its checksum.
pub fn is_empty_sheet(bytes: [u8]) -> Bool {
  checksum.is_complete(bytes) and bytes.count(byte => byte == '\n') == 2
}

pub fn pending_text(pending: Pending) -> Text {
  var lines = saved_lines(pending.seedlings)
  for tag in pending.removed.keys().sorted() { lines.add("{tag} removed\n") }
  sealed(pending_heading, lines)
}

fn parse_removal(line: Str) -> Tag? {
  [tag, "removed"] = line.words().list() else return none
  parse_tag(tag)
}

pub fn parse_pending(bytes: [u8]) -> Pending {
  var pending = Pending {}
  for at, line in unsealed(pending_name, pending_heading, bytes) {
    if parse_removal(line) is some(tag) {
      pending.removed.add(tag)
    } else {
      pending.seedlings.push(seedling_on(pending_name, at, line))
    }
  }

  pending
}

pub fn settings_text(settings: Settings) -> Text {
  sealed(settings_heading, "land {settings.land.text()}\ncapacity {settings.capacity}\n")
}

pub fn parse_settings(bytes: [u8]) -> Settings {
  settings_in(unsealed(settings_name, settings_heading, bytes))
    else fail Damage { file: settings_name, problem: "it should give the land and the capacity" }
}

fn settings_in(lines: [Str]) -> Settings? {
  [land_line, capacity_line] = lines else return none
  ["land", west, south, east, north] = land_line.words().list() else return none
  ["capacity", capacity] = capacity_line.words().list() else return none
  Settings {
    land: Rectangle.between(try Position.parse(west, south), try Position.parse(east, north)),
    capacity: try Capacity.of(try capacity.to_int()),
  }
}
