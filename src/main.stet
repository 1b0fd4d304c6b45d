// The command line, what each command prints, and the exit codes.
import cli
import file_changes
import io
import system
import ./formats { Damage, Settings }
import ./geometry { Coordinate, Position, Rectangle }
import ./history { Date }
import ./layout { Capacity }
import ./plan
import ./recovery { Recovered }
import ./register { Refusal, Register }
import ./seedling { Seedling, Status, Tag }
import ./store
import ./survival { Period, Survival, Totals }
import ./user_lines

// Nothing writes, renames or removes a register's files in any other way.
claim never uses files except [
  files.read,
  io.Folder.open_to_edit,
  io.Folder.lock,
  system.Disk.lock,
  io.Folder.sync,
  file_changes.remove_temps,
  store.create,
  store.commit,
]

// And nothing works out the register from them in any other way.
claim never uses recovery.recover except [store.load]

// No command takes the lock without waiting for its turn.
claim never uses io.Folder.lock except [store.wait_for_turn]

// No command replaces a whole seedling, which could lose its findings.
claim never uses Register.put except [store.load, Register.plant, Register.move, Register.mark]

// Keeps a register of seedlings in FOLDER, as one text file for each map square. X and Y are
// meters east and north.
data Options { folder: cli.File, command: Command }

type Command =
  // start a register for the land between two corners
  | init(x1: Coordinate, y1: Coordinate, x2: Coordinate, y2: Coordinate, Init)
  | plant(tag: Tag, x: Coordinate, y: Coordinate)  // record a new seedling
  | mark(tag: Tag, status: Status)  // record that a seedling is alive or dead
  | move(tag: Tag, x: Coordinate, y: Coordinate)  // correct a seedling's position
  | remove(tag: Tag)  // take out a seedling that was entered by mistake
  | import  // plant or mark many, from lines of TAG X Y STATUS on standard input
  // record findings, from lines of TAG alive|dead|none on standard input
  | survey(date: Date)
  | show(tag: Tag)  // print one seedling
  | history(tag: Tag)  // print a seedling's findings, as DATE STATUS
  | list(Search)  // print the seedlings, as TAG X Y STATUS
  | totals(Search)  // print how many are alive and dead
  | survival(from: Date, to: Date, Search)  // print how many were found alive between two dates
  | unchecked(from: Date, to: Date, Search)  // print the seedlings that survival calls unchecked
  | squares  // print the active squares, as FILE WEST SOUTH SIDE SEEDLINGS
  | recover  // tidy up after a crash, as the next change would

data Init {
  capacity: Capacity = 200,  // split a square that has more than N seedlings
}

data Search {
  // only the rectangle between two corners, with its edges
  within: (Coordinate, Coordinate, Coordinate, Coordinate)?,
}

Options is cli.Cli { folder as "FOLDER", command as "COMMAND" }
Init is cli.Cli { capacity as "--capacity N" }
Search is cli.Cli { within as "--within X1 Y1 X2 Y2" }

fn Search.area(self) -> Rectangle {
  (x1, y1, x2, y2) = @within else return geometry.everywhere
  Rectangle.between(Position { x: x1, y: y1 }, Position { x: x2, y: y2 })
}

fn period_between(from: Date, to: Date) -> Period {
  if from > to { fail cli.invalid("grove", "FROM is after TO") }
  Period { from, to }
}

fn run(folder: Path, command: Command) {
  // Only a survey records findings, and only for its own date.
  claim before Register.survey(_, surveyed, _) { command == :survey(surveyed) }

  // Only a removal takes a seedling out, and then just the one that's named, if it has no findings.
  claim before plan.Plan.new(_, found, changed) {
    every tag, was in found.register.by_tag {
      changed.by_tag.has(tag) or (command == :remove(tag) and was.history.findings().is_empty())
    }
  }

  // It does take that one out, and leaves every other as it was.
  claim before plan.Plan.new(_, found, changed) {
    if command is :remove(named) {
      every tag: Tag {
        changed.by_tag.get(tag) == if tag == named { none } else { found.register.by_tag.get(tag) }
      }
    }
  }

  match command {
    :init(x1, y1, x2, y2, init) => {
      land = Rectangle.between(Position { x: x1, y: y1 }, Position { x: x2, y: y2 })
      store.create(folder, Settings { land, capacity: init.capacity })
    }
    :plant(tag, x, y) => {
      seedling = Seedling { tag, position: Position { x, y }, marked: :alive }
      store.change(folder, (edit register) => register.plant(seedling))
    }
    :mark(tag, status) => store.change(folder, (edit register) => register.mark(tag, status))
    :move(tag, x, y) =>
      store.change(folder, (edit register) => register.move(tag, Position { x, y }))
    :remove(tag) => store.change(folder, (edit register) => register.remove(tag))
    :import => import_seedlings(folder)
    :survey(date) => record_survey(folder, date)
    :show(tag) => print_seedlings([store.read(folder).register.find(tag)])
    :history(tag) => print_history(store.read(folder).register.find(tag))
    :list(search) => print_seedlings(store.seedlings_within(folder, search.area()))
    :totals(search) => {
      seedlings = store.seedlings_within(folder, search.area())
      Console.print(Totals.of(seedlings).summary())
    }
    :survival(from, to, search) => {
      period = period_between(from, to)
      seedlings = store.seedlings_within(folder, search.area())
      Console.print(Survival.during(period, seedlings).summary())
    }
    :unchecked(from, to, search) => {
      period = period_between(from, to)
      print_seedlings(period.unchecked(store.seedlings_within(folder, search.area())))
    }
    :squares => print_squares(store.read(folder))
    :recover => store.change(folder, (edit _) => {})
  }
}

data BadLine { number: Int, example: Text }

// The input is read before the register is locked, so that a slow source keeps nobody waiting.
fn read_input<T: Owned>(example: Str, parse: fn(Str, Int) -> T?) -> List<T> {
  var items = List<T>(), number = 0
  io.each_stdin_line(bytes => {
    number += 1
    line = bytes.utf8() else fail BadLine { number, example }
    if line.is_blank() { return }
    items.push(parse(line, number) else fail BadLine { number, example })
  })

  items
}

fn import_seedlings(folder: Path) {
  lines = read_input("17 12.50 40.00 alive", (line, _) => user_lines.parse_import(line))
  store.change(folder, (edit register) => register.import_lines(lines))
}

fn record_survey(folder: Path, date: Date) {
  observations = read_input("17 alive", user_lines.parse_survey)
  store.change(folder, (edit register) => register.survey(date, observations))
}

fn print_history(seedling: Seedling) {
  for finding in seedling.history.findings() { Console.print(finding.text()) }
}

fn print_seedlings(take seedlings: List<Seedling>) {
  seedlings.sort_by_int(each => each.tag)
  for seedling in seedlings { Console.print(user_lines.listing(seedling)) }
}

fn print_squares(found: Recovered) {
  for square, count in found.census() {
    name = formats.name_of(square, found.root)
    Console.print("{name} {square.west} {square.south} {square.side} {count}")
  }
}

table Exit    | code: u8 {
  refused     | 1
  disk_failed | 3
  damaged     | 4
}

fn report(exit: Exit, message: Str) -> u8 {
  io.report(exit.code, "grove: {system.unquoted_line(message)}")
}

fn report_problem(problem: store.Problem) -> u8 {
  match problem {
    :no_register => report(:refused, "there's no register in that folder; start one with init")
    :other_settings(settings) => report(
      :refused,
      "there's already a register, with land {settings.land.text()} and capacity {settings.capacity}",
    )
    :interrupted(e) => report(
      :disk_failed,
      "{e.unquoted()}; the change may not be recorded, and it's safe to repeat the command",
    )
  }
}

fn main() -> u8 {
  options = cli.read<Options>("grove", reject_repeats: true) catch e { return cli.report(e) }
  run(options.folder.path(), options.command) catch e {
    return match e {
      cli.Error(mistake) => cli.report(mistake)
      Refusal(refusal) => report(:refused, refusal.message())
      BadLine(line) => report(:refused, "line {line.number} should be like `{line.example}`")
      store.Problem(problem) => report_problem(problem)
      Damage(damage) => report(:damaged, "{damage.file}: {damage.problem}")
      io.Error(failure) => report(:disk_failed, failure.unquoted())
    }
  }

  0
}
