// Compares the commands with a slow, plain model of a register. The model shares no code with the
// program, so that one slip can't change both.
import server/scenarios { run_command }
import ./helpers { file_text, grove, on_new_machine }

// The model's land is a few centimeters wide, so that seedlings often share a position or stand on
// a boundary. All of its numbers are in centimeters.
type Centimeters = Int where 0 <= it <= 8
type FewTags = Int where 0 <= it < 8
type Day = Int where 0 <= it < 4  // An index into `dates`.
type SmallCapacity = Int where 1 <= it <= 4

table Origin | west: Int      | south: Int {
  zero       | 0              | 0
  near_zero  | -3             | -5
  utm        | 50_000_001     | 464_977_622
  limits     | 99_999_999_991 | -100_000_000_000
}

data Land { origin: Origin, width: Centimeters, height: Centimeters, capacity: SmallCapacity }
data Offset { east: Centimeters, north: Centimeters }
data Spot { x: Int, y: Int }
data Tree { spot: Spot, is_alive: Bool, found_alive: [Bool?; 4] = [none; 4] }
data Sighting { tag: FewTags, is_alive: Bool? }

type Action =
  | plant(FewTags, Offset)
  | move(FewTags, Offset)
  | mark(FewTags, is_alive: Bool)
  | remove(FewTags)
  | survey(Day, List<Sighting>)

const dates: List<Text> = ["2025-12-31", "2026-01-30", "2026-02-01", "2026-02-02"]

fn status_word(is_alive: Bool) -> Str {
  if is_alive { "alive" } else { "dead" }
}

fn Tree.shows_alive(self) -> Bool {
  @found_alive.filter_map(found => found).last() else @is_alive
}

fn Tree.can_be_marked(self, is_alive: Bool) -> Bool {
  @found_alive.all(found => found is none) or @shows_alive() == is_alive
}

fn Tree.findings(self) -> List<Text> {
  var findings = List<Text>()
  for day, found in @found_alive {
    if found is some(is_alive) { findings.push("{dates[day]} {status_word(is_alive)}") }
  }

  findings
}

fn Tree.verdict(self, from: Day, to: Day) -> Text {
  for day in reverse 0..=to {
    is_alive = @found_alive[day] else continue
    if day >= from { return status_word(is_alive) }
    return if is_alive { "unchecked" } else { "dead earlier" }
  }

  "unchecked"
}

fn meters(centimeters: Int) -> Text {
  sign = if centimeters < 0 { "-" } else { "" }
  "{sign}{centimeters.abs() / 100}.{(centimeters.abs() % 100).zero_pad(2)}"
}

fn Spot.text(self) -> Text { "{meters(@x)} {meters(@y)}" }

fn Spot.is_between(self, a: Spot, b: Spot) -> Bool {
  min(a.x, b.x) <= @x <= max(a.x, b.x) and min(a.y, b.y) <= @y <= max(a.y, b.y)
}

// Returns a spot that's on the land, or a centimeter off it.
fn Land.spot(self, offset: Offset) -> Spot {
  Spot {
    x: @origin.west + offset.east % (@width + 2),
    y: @origin.south + offset.north % (@height + 2),
  }
}

fn Land.southwest(self) -> Spot { Spot { x: @origin.west, y: @origin.south } }

fn Land.northeast(self) -> Spot {
  Spot { x: @origin.west + @width, y: @origin.south + @height }
}

fn Land.has(self, spot: Spot) -> Bool { spot.is_between(@southwest(), @northeast()) }

fn with_land(land: Land, scene: fn()) {
  on_new_machine(() => {
    _ = grove("init {land.southwest().text()} {land.northeast().text()} --capacity {land.capacity}")
    scene()
  })
}

// Takes the action in the model, and returns its command, its input and whether it should succeed.
fn act(land: Land, edit trees: Map<Int, Tree>, action: Action) -> (Text, Text, Bool) {
  match action {
    :plant(tag, offset) => {
      spot = land.spot(offset)
      if land.has(spot) and not trees.has(tag) { trees[tag] = Tree { spot, is_alive: true } }
      ("plant {tag} {spot.text()}", "", trees.get(tag)?.spot == spot)
    }
    :move(tag, offset) => {
      spot = land.spot(offset)
      is_allowed = trees.has(tag) and land.has(spot)
      if is_allowed { trees[tag].spot = spot }
      ("move {tag} {spot.text()}", "", is_allowed)
    }
    :mark(tag, is_alive) => {
      is_allowed = trees.has(tag) and trees[tag].can_be_marked(is_alive)
      if is_allowed { trees[tag].is_alive = is_alive }
      ("mark {tag} {status_word(is_alive)}", "", is_allowed)
    }
    :remove(tag) => {
      is_allowed = trees.has(tag) and trees[tag].findings().is_empty()
      if is_allowed { trees.swap_remove(tag) }
      ("remove {tag}", "", is_allowed)
    }
    :survey(day, sightings) => {
      is_allowed = sightings.all(seen => trees.has(seen.tag))
      var input = ""
      for seen in sightings {
        if is_allowed { trees[seen.tag].found_alive[day] = seen.is_alive }
        word = if seen.is_alive is some(is_alive) { status_word(is_alive) } else { "none" }
        input.add("{seen.tag} {word}\n")
      }

      ("survey {dates[day]}", input, is_allowed)
    }
  }
}

// A survey with no unknown tag, since that would refuse it.
fn survey_of(trees: Map<Int, Tree>, day: Day, sightings: [Sighting]) -> Action {
  :survey(day, sightings.filter(seen => trees.has(seen.tag)))
}

fn saved_lines(trees: Map<Int, Tree>, a: Spot, b: Spot) -> List<Text> {
  trees.keys().sorted().filter(tag => trees[tag].spot.is_between(a, b)).map(tag => {
    tree = trees[tag]
    findings = tree.findings().map(finding => " {finding}").join("")
    "{tag} {tree.spot.text()} {status_word(tree.is_alive)}{findings}"
  })
}

fn model_lines(trees: Map<Int, Tree>, is_wanted: fn(Tree) -> Bool) -> Text {
  var lines = ""
  for tag in trees.keys().sorted() {
    tree = trees[tag]
    if is_wanted(tree) {
      lines.add("{tag} {tree.spot.text()} {status_word(tree.shows_alive())}\n")
    }
  }

  lines
}

// Four neighbors that hold at most half the capacity between them should have rejoined.
fn check_none_is_sparse(land: Land, squares: Str) {
  var in_parent = Map<Text, Int>()
  for line in squares.lines() {
    [name, _, _, _, count] = line.words().list() else panic("a square has a name and four numbers")
    for at, byte in name.bytes {
      if byte == '-' {
        in_parent.get_or_insert(name[..at], 0) += count.to_int() else panic("that's a number")
      }
    }
  }

  expect in_parent.all((_, count) => count * 2 > land.capacity)
}

// Checks that the active squares add up to the first one, that each one's file has just its trees,
// and that there are no other squares' files.
fn check_files(land: Land, trees: Map<Int, Tree>) {
  var area = 0, listed = 0
  squares = grove("squares")
  for line in squares.lines() {
    [name, ..] = line.words().list() else panic("a line names a file")
    numbers = line.words().list()[1..].filter_map(word => word.replace(".", "").to_int())
    [west, south, side, count] = numbers else panic("a square has four numbers")
    (southwest, northeast) =
      (Spot { x: west, y: south }, Spot { x: west + side - 1, y: south + side - 1 })
    expected = saved_lines(trees, southwest, northeast)
    saved = file_text(name)
    expect saved.lines()[1..saved.lines().size - 1].map(row => Text(row)) == expected
    expect count == expected.size

    spots =
      trees.values().map(tree => tree.spot).filter(spot => spot.is_between(southwest, northeast))
    expect count <= land.capacity or spots.all(spot => spot == spots[0])
    area += side * side
    listed += count
  }

  check_none_is_sparse(land, squares)
  first_side = [1, 2, 4, 8, 16].first_where(side => side > max(land.width, land.height))
    else panic("the land is at most 8 cm wide")
  expect area == first_side * first_side and listed == trees.size
  expect scenarios.count_files_containing("square ") == squares.lines().size
}

fn check_action(land: Land, edit trees: Map<Int, Tree>, action: Action) {
  (command, input, is_allowed) = act(land, edit trees, action)
  expect run_command("plot {command}", input: input).exit_code == if is_allowed { 0 } else { 1 }
  check_files(land, trees)
}

fn check_search(trees: Map<Int, Tree>, a: Spot, b: Spot) {
  inside = model_lines(trees, tree => tree.spot.is_between(a, b))
  expect grove("list --within {a.text()} {b.text()}") == inside
  (alive, dead) = (inside.count("alive"), inside.count("dead"))
  expect grove("totals --within {a.text()} {b.text()}")
    .starts_with("{alive + dead} planted, {alive} alive, {dead} dead")
}

fn check_against_model(land: Land, first: [Offset], actions: [Action], a: Offset, b: Offset) {
  with_land(land, () => {
    var trees = Map<Int, Tree>(), steps = List<Action>()
    for tag, offset in first { steps.push(:plant(tag, offset)) }
    for action in steps + actions { check_action(land, edit trees, action) }

    check_search(trees, land.spot(a), land.spot(b))

    // These rectangles have a tree on a corner, which may be all of its square that they touch.
    for _, tree in trees {
      check_search(trees, tree.spot, land.southwest())
      check_search(trees, tree.spot, land.northeast())
    }
  })
}

test "the commands agree with a plain map" (
  first: [Offset; 4],
  actions: List<Action>,
  a: Offset,
  b: Offset,
) with scenarios {
  set_time_limit(120s)
  check_against_model(
    Land { origin: :zero, width: 7, height: 7, capacity: 2 },
    first,
    actions,
    a,
    b,
  )
}

test "the commands agree with a plain map on any land, with any capacity" (
  land: Land,
  first: [Offset; 8],
  actions: List<Action>,
  a: Offset,
  b: Offset,
) with scenarios {
  set_time_limit(120s)
  check_against_model(land, first, actions, a, b)
}

test "removing every seedling agrees with a plain map" (
  land: Land,
  first: [Offset; 8],
  removed_first: List<FewTags>,
) with scenarios {
  set_time_limit(120s)
  removals =
    (removed_first.first_items(8) + [0, 1, 2, 3, 4, 5, 6, 7]).map(tag => Action.remove(tag))
  check_against_model(land, first, removals, first[0], first[1])
}

data Line { tag: FewTags, offset: Offset, is_alive: Bool, is_misplaced: Bool }

// A line mostly gives a known tag's own position, since any other refuses the whole import.
fn check_import(land: Land, edit trees: Map<Int, Tree>, lines: [Line]) {
  var imported = copy trees, input = "", is_allowed = true
  for line in lines {
    known = imported.get(line.tag)?.spot
    spot = if known is some(own) and not line.is_misplaced { own } else { land.spot(line.offset) }
    if not land.has(spot) or (known is some(own) and own != spot) { is_allowed = false }
    edit tree = imported.get_or_insert(line.tag, Tree { spot, is_alive: line.is_alive })
    if not tree.can_be_marked(line.is_alive) { is_allowed = false }
    if tree.findings().is_empty() { tree.is_alive = line.is_alive }
    input.add("{line.tag} {spot.text()} {status_word(line.is_alive)}\n")
  }

  expect run_command("plot import", input: input).exit_code == if is_allowed { 0 } else { 1 }
  if is_allowed { trees = imported }
  check_files(land, trees)
}

test "imports agree with a plain map" (land: Land, imports: List<List<Line>>) with scenarios {
  set_time_limit(120s)
  with_land(land, () => {
    var trees = Map<Int, Tree>()
    for lines in imports {
      // The first few lines are likelier than all of them to be accepted.
      check_import(land, edit trees, lines.first_items(3))
      check_import(land, edit trees, lines)
    }
  })
}

fn check_survival(trees: Map<Int, Tree>, from: Day, to: Day, a: Spot, b: Spot) {
  search = "{dates[from]} {dates[to]} --within {a.text()} {b.text()}"
  verdicts =
    trees.values().filter(tree => tree.spot.is_between(a, b)).map(tree => tree.verdict(from, to))
  var line = "{verdicts.size} planted"
  for name in ["alive", "dead", "dead earlier", "unchecked"] {
    line.add(", {verdicts.count(verdict => verdict == name)} {name}")
  }

  if verdicts.has("alive") or verdicts.has("dead") {
    tenths = 1000 * verdicts.count(verdict => verdict == "alive")
      / verdicts.count(verdict => verdict != "unchecked")
    line.add(", {tenths / 10}.{tenths % 10}% survival")
  }

  expect grove("survival {search}") == "{line}\n"
  expect grove("unchecked {search}") == model_lines(
    trees,
    tree => tree.spot.is_between(a, b) and tree.verdict(from, to) == "unchecked",
  )
}

data Visit { day: Day, sightings: [Sighting; 6], action: Action, line: Line }

test "surveys among the other commands agree with a plain map" (
  land: Land,
  first: [Offset; 8],
  visits: List<Visit>,
  a: Offset,
  b: Offset,
) with scenarios {
  set_time_limit(120s)
  with_land(land, () => {
    var trees = Map<Int, Tree>()
    for tag, offset in first { check_action(land, edit trees, :plant(tag, offset)) }
    for visit in visits {
      check_action(land, edit trees, survey_of(trees, visit.day, visit.sightings))
      check_action(land, edit trees, visit.action)
      check_import(land, edit trees, [visit.line])
    }

    for tag, tree in trees {
      expect grove("history {tag}") == tree.findings().map(finding => "{finding}\n").join("")
    }

    check_search(trees, land.southwest(), land.northeast())
    for to in 0..4 {
      for from in 0..=to {
        check_survival(trees, from, to, land.southwest(), land.northeast())
      }

      check_survival(trees, 0, to, land.spot(a), land.spot(b))
    }
  })
}

// Every answer comes from the files, so if they stay the same, no later survey can tell.
test "importing what list just printed changes no file" (
  land: Land,
  first: [Offset; 8],
  visits: List<Visit>,
) with scenarios {
  set_time_limit(120s)
  with_land(land, () => {
    var trees = Map<Int, Tree>()
    for tag, offset in first { check_action(land, edit trees, :plant(tag, offset)) }
    for visit in visits {
      check_action(land, edit trees, visit.action)
      check_action(land, edit trees, survey_of(trees, visit.day, visit.sightings))
      _ = grove("import", grove("list"))
      check_files(land, trees)
    }
  })
}
