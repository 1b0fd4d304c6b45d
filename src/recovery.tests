import ./geometry { Coordinate, Corner, Position, Rectangle }
import ./layout { Sheet }

const settings = Settings {
  land: Rectangle { west: 0, south: 0, east: 10, north: 10 },
  capacity: 1,
}

const root = settings.root()

fn at(tag: Tag, x: Coordinate, y: Coordinate) -> Seedling {
  Seedling { tag, position: Position { x, y }, marked: :alive }
}

fn files_of(sheets: [Sheet]) -> Files {
  Files {
    listed: sheets.map(sheet => sheet.square),
    bytes: Map.of(sheets, sheet => (sheet.square, formats.sheet_text(sheet).into_bytes())),
    pending: none,
  }
}

fn parent(seedlings: [Seedling]) -> List<Sheet> { [Sheet { square: root, seedlings }] }

fn children(seedlings: [Seedling]) -> List<Sheet> {
  Corner.all.map(corner => {
    square = root.quarter(corner)
    Sheet { square, seedlings: seedlings.filter(one => square.holds(one.position)) }
  })
}

const both = [at(1, 1, 1), at(2, 9, 9)]

test "a half-written child doesn't take over, and a half-written parent doesn't hold on" {
  var files = files_of(parent(both) + children(both))
  torn = files.listed[each(0..5)]
  files.bytes[torn].truncate(each(0, 30))
  recovered = recover(settings, files)
  expect recovered.active == if torn == root { files.listed[1..] } else { files.listed[..1] }
  expect recovered.incomplete == [torn]
  expect recovered.register.by_tag.values() == both
}

test "a pending move counts once, whichever of its squares were written" {
  moved = at(1, 9, 1)
  stale: List<Seedling> = each([], [both[0]])
  arrived: List<Seedling> = each([], [moved])
  var files = files_of(children(stale + arrived))
  files.pending = formats.pending_text(Pending { seedlings: [moved] }).into_bytes()
  expect recover(settings, files).register.by_tag.values() == [moved]
}

test "a pending removal overrides every file that still lists the seedling" {
  old_or_new: List<List<Seedling>> = [both, both[1..]]
  var files = files_of(parent(old_or_new[each(0, 1)]) + children(old_or_new[each(0, 1)]))
  files.pending = formats.pending_text(Pending { removed: Set.of([1]) }).into_bytes()
  expect recover(settings, files).register.by_tag.values() == both[1..]
}

test "a pending change can't both list a seedling and remove it" {
  var files = files_of(parent(both))
  pending = Pending { seedlings: both, removed: Set.of([2]) }
  files.pending = formats.pending_text(pending).into_bytes()
  expect recover(settings, files) fails Damage {
    file: "pending.txt",
    problem: "it both lists and removes seedling 2",
  }
}

test "a missing or damaged square isn't taken for empty land" {
  expect recover(settings, files_of(children(both)[1..])) fails Damage {
    file: "square-sw.txt",
    problem: "it's missing",
  }

  var files = files_of(children(both))
  files.bytes[root.quarter(:ne)].truncate(30)
  expect recover(settings, files) fails Damage { file: "square-ne.txt", problem: "it's cut short" }
}

test "files that contradict each other are reported" {
  expect recover(settings, files_of(children([at(1, 1, 1), at(1, 9, 9)]))) fails Damage {
    file: "square-ne.txt",
    problem: "seedling 1 is also at 1.00 1.00",
  }

  expect recover(settings, files_of(parent(both) + children(both[..1]))) fails Damage {
    file: "square.txt",
    problem: "it disagrees with the active squares about seedling 2",
  }

  expect recover(settings, files_of(parent([at(1, 10.01, 0)]))) fails Damage {
    file: "square.txt",
    ..,
  }
}

type FileState = absent | whole | damaged

// The first square, its children, and the children of one of those.
fn family(elder: Corner) -> List<Square> {
  [root]
    + Corner.all.map(corner => root.quarter(corner))
    + Corner.all.map(corner => root.quarter(elder).quarter(corner))
}

fn files_in(states: Map<Square, FileState>) -> Files {
  present = states.keys().filter(square => states[square] != :absent)
  var files = files_of(present.map(square => Sheet { square, seedlings: [] }))
  for square in present {
    if states[square] == :damaged { files.bytes[square].truncate(9) }
  }

  files
}

fn check_report(states: Map<Square, FileState>) {
  _ = recover(settings, files_in(states)) catch damage {
    named = formats.square_named(damage.file, root) else panic("a report names a square")
    expect states[named] != :whole
    expect damage.problem
      == if states[named] == :absent { "it's missing" } else { "it's cut short" }

    for square, state in states {
      // Nobody is sent to mend a file that isn't needed.
      if square.encloses(named) { expect state != :whole }

      // Nobody is sent to look for a file while another may have its seedlings.
      if states[named] == :absent and (square.encloses(named) or named.encloses(square)) {
        expect state == :absent
      }
    }
  }
}

test "whichever files are damaged or absent, the report names one that needs mending" {
  squares = family(each(Corner.all))
  for combination in 0..3.pow(squares.size) {
    var states = Map<Square, FileState>()
    for at, square in squares { states[square] = FileState.all[combination / 3.pow(at) % 3] }
    check_report(states)
  }
}
