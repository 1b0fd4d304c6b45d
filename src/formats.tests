import ./user_lines

const root = Square { west: 0, south: 0, side: 1310.72 }
const northwest = Square { west: 0, south: 655.36, side: 655.36 }
const planted = Seedling { tag: 17, position: Position { x: 12.5, y: 700 }, marked: :alive }
const sample = "square 0.00 655.36 655.36\n17 12.50 700.00 alive\nend 17be6701\n"

test "a square's file has its place, its seedlings and a CRC-32" {
  expect sheet_text(Sheet { square: northwest, seedlings: [planted] }) == sample
  expect parse_sheet("f", northwest, sample) == [planted]
}

test "a file that's cut short or changed anywhere is incomplete" {
  at = each(0..sample.size)
  expect not checksum.is_complete(sample.bytes[..at])
  var changed = copy sample.bytes
  changed[at] = changed[at] ^ each(1, 0x20, 0x80)
  expect not checksum.is_complete(changed)
  expect parse_sheet("f", northwest, changed) fails Damage { .. }
}

test "a file is cut short if its last line that isn't blank is no end line" {
  text = each("", "pending", "pending\nend", "pending\n end 0", "{sample}18 0 700 dead")
  expect parse_pending("{text}{each("", "\n", "\n \n")}") fails Damage {
    problem: "it's cut short",
    ..,
  }
}

test "an end line with nothing above it is never complete" {
  ending = each("", "\n", "\n\n")
  text = "end {each("0", "00000000")}{ending}"
  expect not checksum.is_complete(text)
  _ = parse_pending(text) catch damage {
    expect damage.problem.starts_with("it has no heading; its lines add up to `end 00000000`")
    expect damage.problem.contains("newline") == (ending != "\n")
  }
}

test "a complete file is refused if it's another square's, or has a wrong line" {
  heading = square_heading(northwest)
  expect parse_sheet("f", root, sample) fails Damage {
    problem: "it should begin with `square 0.00 0.00 1310.72`",
    ..,
  }

  expect parse_sheet("f", northwest, sealed(heading, "17 0 655.35 alive\n")) fails Damage {
    problem: "seedling 17 is outside this square",
    ..,
  }

  line =
    each("", "17 0 700", "-1 0 700 dead", "17 0.001 700 dead", "17 1e10 700 dead", "17 0 700 ok")
  expect parse_sheet("f", northwest, sealed(heading, "{line}\n")) fails Damage {
    problem: "line 2 isn't a seedling",
    ..,
  }
}

test "findings follow the marked status in a file, and the latest is the one that's printed" {
  line = "17 12.50 700.00 alive 1900-01-01 alive 2024-02-29 alive 2099-12-31 dead\n"
  text = sealed(square_heading(northwest), line)
  seedlings = parse_sheet("f", northwest, text)
  expect seedlings.map(each => user_lines.listing(each)) == ["17 12.50 700.00 dead"]
  expect sheet_text(Sheet { square: northwest, seedlings }) == text
  expect user_lines.parse_import(line) is none
}

test "findings that were repaired by hand may be in any order" {
  text = sealed(pending_heading, "17 0 0 dead\t2026-06-10 alive  2025-06-12 dead \n")
  expect pending_text(parse_pending(text))
    == sealed(pending_heading, "17 0.00 0.00 dead 2025-06-12 dead 2026-06-10 alive\n")
}

test "a seedling can have a finding for every day" {
  first = time.Date.of(1900, 1, 1) else panic("that's a day")
  days = first.through(time.Date.of(2099, 12, 31) else panic("that's a day"))
  text = sealed(pending_heading, "17 0.00 0.00 dead{days.map(day => " {day} alive").join("")}\n")
  expect pending_text(parse_pending(text)) == text
}

test "a complete file is refused if a finding is wrong, or two have one date" {
  findings = each(
    "2026-06-10",
    "dead",
    "2026-06-10 none",
    "2026-02-29 dead",
    "2026-6-10 dead",
    "1899-12-31 dead",
    "2100-01-01 dead",
    "2026-06-10 dead 2025-06-12 dead 2026-06-10 alive",
  )
  expect parse_pending(sealed(pending_heading, "17 0 0 alive {findings}\n")) fails Damage {
    problem: "line 2 isn't a seedling",
    ..,
  }
}

test "only pending.txt can say that a seedling is removed" {
  text = sealed(pending_heading, "17 12.50 700.00 alive\n9 removed\n41 removed\n")
  expect pending_text(Pending { seedlings: [planted], removed: Set.of([41, 9]) }) == text

  wrong = each("removed", "-1 removed", "41 removed 9", "41 0 0 removed", "41 gone")
  expect parse_pending(sealed(pending_heading, "9 removed\n{wrong}\n")) fails Damage {
    problem: "line 3 isn't a seedling",
    ..,
  }

  square_text = sealed(square_heading(northwest), "41 removed\n")
  expect parse_sheet("f", northwest, square_text) fails Damage {
    problem: "line 2 isn't a seedling",
    ..,
  }
}

test "any seedlings and settings read back" (pending: Pending, settings: Settings) {
  expect parse_pending(pending_text(pending))
    == Pending { ..pending, seedlings: pending.seedlings.sorted_by(seedling => seedling.tag) }
  expect parse_settings(settings_text(settings)) == settings
}

test "complete settings are refused if a line is wrong or missing" {
  lines = each(
    "land 0 0 1 1\n",
    "land 0 0 1\ncapacity 1\n",
    "land 0 0 1 1\nlimit 1\n",
    "land 0 0 1 1\ncapacity 0\n",
  )
  expect parse_settings(sealed(settings_heading, lines)) fails Damage {
    problem: "it should give the land and the capacity",
    ..,
  }
}

// The proofs about a plan take this for granted.
test "any square's file reads back" (land: Rectangle, seedlings: List<Seedling>) {
  square = Square.around(each(land, geometry.everywhere))
  inside = seedlings.filter(seedling => square.holds(seedling.position))
  text = sheet_text(Sheet { square, seedlings: inside })
  expect checksum.is_complete(text)
  expect parse_sheet("f", square, text) == inside.sorted_by(seedling => seedling.tag)
}

test "a square is found by its name" (corners: List<Corner>) {
  var square = root
  for corner in corners.first_items(17) { square = square.quarter(corner) }
  expect square_named(name_of(square, root), root) == square
}

test "other names aren't squares" {
  expect name_of(northwest.quarter(:se), root) == "square-nw-se.txt"
  too_deep = "square{"-sw".repeat(18)}.txt"
  name = each("square-.txt", "square-up.txt", "square.txt~", "squares.txt", ".txt", too_deep)
  expect square_named(name, root) is none
}
