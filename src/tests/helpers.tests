// What the tests in this folder share. They run the real main on a simulated machine, and keep
// their register in the folder `plot`.
import crc
import server/scenarios { CommandResult, read_file, remove_file, run_command, write_file }
import ../main
import ../seedling { Status }

pub fn on_new_machine(scene: fn()) { scenarios.run(main.main, autostart: false, scene) }

// Runs a command that has to succeed, and returns what it prints.
pub fn grove(command: Str, input: Str = "") -> Text {
  outcome = run_command("plot {command}", input: input)
  expect outcome.stderr == "" and outcome.exit_code == 0
  outcome.stdout
}

pub fn expect_error(command: Str, exit_code: Int, message: Str, input: Str = "") {
  expect run_command("plot {command}", input: input)
    == CommandResult { exit_code, stderr: "grove: {message}\n" }
}

// One of each command that needs a register.
pub table Sample | line: Str {
  plant          | "plant 4 1 1"
  mark           | "mark 1 dead"
  move           | "move 1 9 1"
  remove         | "remove 1"
  import         | "import"
  survey         | "survey 2026-06-10"
  show           | "show 1"
  history        | "history 1"
  list           | "list"
  totals         | "totals"
  survival       | "survival 2026-06-01 2026-06-30"
  unchecked      | "unchecked 2026-06-01 2026-06-30"
  squares        | "squares"
  recover        | "recover"
}

// The first square is 10.24 m wide, so its quarters meet at 5.12 5.12.
pub fn with_register(commands: [Text], scene: fn()) {
  on_new_machine(() => {
    _ = grove("init 0 0 10 10 --capacity 2")
    for command in commands { _ = grove(command) }
    scene()
  })
}

// Three seedlings are one too many for `with_register`, so they end up in `four_squares`.
pub const three: List<Text> = ["plant 1 0 0", "plant 2 5.12 5.12", "plant 3 10 10"]

pub const four_squares = """
  square-sw.txt 0.00 0.00 5.12 1
  square-se.txt 5.12 0.00 5.12 0
  square-nw.txt 0.00 5.12 5.12 0
  square-ne.txt 5.12 5.12 5.12 2

  """

pub const one_square = "square.txt 0.00 0.00 10.24 3\n"

// The lines of living seedlings at these places, tagged 1, 2 and so on.
pub fn alive_at(places: [Text]) -> Text {
  var lines = ""
  for at, place in places { lines.add("{at + 1} {place} alive\n") }
  lines
}

// One full square, with a seedling near each corner of the land.
pub fn with_four_corners(scene: fn()) {
  on_new_machine(() => {
    _ = grove("init 0 0 100 100 --capacity 4")
    _ = grove("import", alive_at(["10 10", "90 10", "10 90", "90 90"]))
    scene()
  })
}

// A register with no squares yet, for a test that spells out their files. The first square is
// 163.84 m wide.
pub fn with_settings_file(scene: fn()) {
  on_new_machine(() => {
    write_file(
      "plot/register.txt",
      "grove register 1\nland 0.00 0.00 100.00 100.00\ncapacity 4\nend 0aa90fee\n",
    )
    scene()
  })
}

// Such a register's parent and children, with a seedling near each corner. Number 2 was found dead.
fn corner_file(name: Str) -> Str {
  match name {
    "square" => """
      square 0.00 0.00 163.84
      1 10.00 10.00 alive
      2 90.00 10.00 alive 2026-06-10 dead
      3 10.00 90.00 alive
      4 90.00 90.00 alive
      end 99f5bf16

      """
    "square-sw" => "square 0.00 0.00 81.92\n1 10.00 10.00 alive\nend 5940a7c9\n"
    "square-se" => "square 81.92 0.00 81.92\n2 90.00 10.00 alive 2026-06-10 dead\nend 7aa05a6d\n"
    "square-nw" => "square 0.00 81.92 81.92\n3 10.00 90.00 alive\nend 9d4f5305\n"
    "square-ne" => "square 81.92 81.92 81.92\n4 90.00 90.00 alive\nend cde78b63\n"
    else => panic("there are only those five")
  }
}

pub fn with_corner_files(names: [Text], scene: fn()) {
  with_settings_file(() => {
    for name in names { write_file("plot/{name}.txt", corner_file(name)) }
    scene()
  })
}

pub fn survey_twice() {
  _ = grove("survey 2025-06-12", "1 dead\n2 alive")
  _ = grove("survey 2026-06-10", "1 alive\n2 dead")
}

pub fn expect_both_surveys() {
  expect grove("history 1") == "2025-06-12 dead\n2026-06-10 alive\n"
  expect grove("history 2") == "2025-06-12 alive\n2026-06-10 dead\n"
}

pub fn file_text(name: Str) -> Text { read_file("plot/{name}") else panic("{name} is missing") }

fn write_complete(name: Str, body: Str) {
  write_file("plot/{name}", "{body}end {crc.crc32(0, body).hex(8)}\n")
}

pub fn write_pending(line: Str) { write_complete("pending.txt", "pending\n{line}\n") }

// Puts the parent of `three` back beside its four children.
pub fn restore_parent(status_of_first: Status = :alive) {
  lines = "1 0.00 0.00 {status_of_first.name}\n2 5.12 5.12 alive\n3 10.00 10.00 alive\n"
  write_complete("square.txt", "square 0.00 0.00 10.24\n{lines}")
}

// Leaves the folder as a crash in the command would: the change is in pending.txt, and the files of
// the squares in `behind` are still as they were.
pub fn interrupt(command: Str, pending: Str, behind: [Text]) {
  earlier = behind.map(name => read_file("plot/{name}.txt"))
  _ = grove(command)
  for at, name in behind {
    path = "plot/{name}.txt"
    if earlier[at] is some(text) { write_file(path, text) } else { remove_file(path) }
  }

  write_pending(pending)
}
