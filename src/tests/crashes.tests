// Kills, power cuts and failing disks: a change happens completely or not at all, even if it has to
// finish an earlier one that was interrupted.
import server/scenarios {
  CommandResult, check_all_or_nothing, power_loss, read_file, run_command, write_file,
}
import ../formats
import ../geometry
import ../layout
import ./helpers {
  alive_at, expect_both_surveys, expect_error, file_text, four_squares, grove, interrupt,
  on_new_machine, one_square, restore_parent, survey_twice, three, with_register, write_pending,
}

const shallow_files: List<Text> = [
  "plot/pending.txt",
  "plot/square.txt",
  "plot/square-sw.txt",
  "plot/square-se.txt",
  "plot/square-nw.txt",
  "plot/square-ne.txt",
]

// Tries a kill, a power cut and a failing disk at each of the command's file operations. `after` is
// what `list` prints in the end.
fn check_crashes(command: Str, after: Str, input: Str = "") {
  // Once a removal is recorded, repeating it is refused, which tidies nothing. So its files are
  // left out here, and "after any crash in a removal" compares them once `recover` has run.
  is_removal = command.starts_with("remove ")
  check_all_or_nothing(
    "plot {command}",
    input: input,
    reads: ["plot list", "plot totals --within 0 0 5 5"],
    ignored_files: if is_removal { shallow_files } else { [] },
  )
  expect grove("list") == after
  expect is_removal or read_file("plot/pending.txt") is none
}

test "starting a register survives any crash" with scenarios {
  on_new_machine(() => {
    simulate(() => { _ = run_command("plot init 0 0 10 10") })
    _ = grove("init 0 0 10 10")
    power_loss()
    expect grove("squares") == "square.txt 0.00 0.00 10.24 0\n"
  })
}

test "a split survives any crash" with scenarios {
  set_time_limit(120s)
  after = alive_at(["0.00 0.00", "5.12 5.12", "10.00 10.00"])
  with_register(three[..2], () => check_crashes(three[2], after))
}

test "a split by two levels survives any crash" with scenarios {
  set_time_limit(120s)
  after = "1 1.00 1.00 dead\n2 3.00 1.00 alive\n3 3.00 3.00 alive\n"
  with_register(["plant 1 1 1"], () => {
    check_crashes("import", after, input: "1 1 1 dead\n2 3 1 alive\n3 3 3 alive\n")
  })
}

// The old child counts as soon as its three siblings are written, though it lacks a seedling.
test "a split beside an older child survives any crash" with scenarios {
  set_time_limit(120s)
  with_register(three[..2], () => {
    square = geometry.Square { west: 5.12, south: 5.12, side: 5.12 }
    write_file("plot/square-ne.txt", formats.sheet_text(layout.Sheet { square, seedlings: [] }))
    expect grove("list") == alive_at(["0.00 0.00", "5.12 5.12"])
    check_crashes(three[2], alive_at(["0.00 0.00", "5.12 5.12", "10.00 10.00"]))
  })
}

test "a move to another square survives any crash" with scenarios {
  set_time_limit(120s)
  after = alive_at(["0.00 0.00", "1.00 1.00", "10.00 10.00"])
  with_register(three, () => check_crashes("move 2 1 1", after))
}

test "a rejoin survives any crash" with scenarios {
  set_time_limit(120s)
  after = alive_at(["10.00 10.00", "10.00 10.00", "10.00 10.00"])
  with_register(three + ["move 1 10 10"], () => check_crashes("move 2 10 10", after))
}

test "a move that rejoins one square and splits another survives any crash" with scenarios {
  set_time_limit(120s)
  after = alive_at(["1.00 1.00", "1.00 1.00", "6.00 9.00", "6.00 6.00", "9.00 9.00"])
  with_register(["plant 1 1 1", "plant 2 1 1", "plant 3 3 3", "plant 4 6 6", "plant 5 9 9"], () => {
    check_crashes("move 3 6 9", after)
  })
}

const histories: List<Text> = ["plot history 1", "plot history 2"]

test "a survey of two squares survives any crash" with scenarios {
  set_time_limit(120s)
  with_register(three, () => {
    survey_twice()
    check_all_or_nothing(
      "plot survey 2026-06-10",
      input: "1 none\n2 alive\n3 dead",
      reads: histories + ["plot survival 2026-06-10 2026-06-10 --within 6 6 10 10"],
    )
    expect grove("history 1") == "2025-06-12 dead\n"
    expect grove("history 2") == "2025-06-12 alive\n2026-06-10 alive\n"
  })
}

test "findings survive any crash in a split or a rejoin" with scenarios {
  set_time_limit(120s)
  (setup, command) =
    each<(List<Text>, Text)>((three[..2], three[2]), (three + ["move 1 10 10"], "move 2 10 10"))
  with_register(setup, () => {
    survey_twice()
    check_all_or_nothing("plot {command}", reads: histories + ["plot list"])
    expect_both_surveys()
  })
}

// Removing seedling 3 from these leaves an empty register, leaves four squares, and rejoins them.
table Removal | setup: List<Text>                             | left: List<Text> {
  last        | ["plant 3 9 9"]                               | []
  plain       | three                                         | ["0.00 0.00", "5.12 5.12"]
  rejoining   | ["plant 1 1 1", "plant 2 1 1", "plant 3 9 9"] | ["1.00 1.00", "1.00 1.00"]
}

test "a removal survives any crash" with scenarios {
  set_time_limit(120s)
  removal = each(Removal.all)
  with_register(removal.setup, () => check_crashes("remove 3", alive_at(removal.left)))
}

test "after any crash in a removal, repeating it lasts, and recover leaves the usual files"
    with scenarios {
  set_time_limit(120s)
  removal = each(Removal.all)
  var usual = List<Text?>()
  with_register(removal.setup + ["remove 3"], () => {
    usual = shallow_files.map(path => read_file(path))
  })

  with_register(removal.setup, () => {
    simulate(() => { _ = run_command("plot remove 3") })
    outcome = run_command("plot remove 3")
    expect outcome == CommandResult {}
      or outcome == CommandResult { exit_code: 1, stderr: "grove: there's no seedling 3\n" }
    power_loss()
    expect grove("list") == alive_at(removal.left)
    _ = grove("recover")
    expect shallow_files.map(path => read_file(path)) == usual
  })
}

test "setting an incomplete file aside survives any crash" with scenarios {
  set_time_limit(120s)
  with_register(three, () => {
    listing = grove("list")
    restore_parent()
    (name, torn) = (each("square-ne.txt", "square.txt"), "square 5.1")
    write_file("plot/{name}", torn)
    write_file("plot/{name}.damaged", "earlier")

    simulate(() => { _ = run_command("plot recover") })
    expect run_command("plot list").stdout == listing
    expect read_file("plot/{name}") == torn or read_file("plot/{name}.damaged-2") == torn

    expect run_command("plot recover").exit_code == 0
    power_loss()
    expect grove("list") == listing and grove("squares") == four_squares
    expect file_text("{name}.damaged") == "earlier" and file_text("{name}.damaged-2") == torn
    expect read_file("plot/{name}.damaged-3") is none
  })
}

test "another change after a crash keeps all or none of the interrupted one" with scenarios {
  with_register(three[..2], () => {
    var is_acknowledged = false
    simulate(() => {
      is_acknowledged = run_command("plot import", input: "3 1 9 alive\n4 9 1 alive").exit_code == 0
    })

    seen = grove("list")
    _ = grove("move 1 9 9")
    power_loss()
    older = "1 9.00 9.00 alive\n2 5.12 5.12 alive\n"
    imported = if is_acknowledged or seen.contains("3 1.00") {
      "3 1.00 9.00 alive\n4 9.00 1.00 alive\n"
    } else {
      ""
    }

    expect grove("list") == older + imported
  })
}

test "another survey after a crash keeps all or none of the interrupted one" with scenarios {
  set_time_limit(120s)
  with_register(three, () => {
    var is_acknowledged = false
    simulate(() => {
      outcome = run_command("plot survey 2026-06-10", input: "1 alive\n2 dead")
      is_acknowledged = outcome.exit_code == 0
    })

    was_seen = grove("history 1") != ""
    _ = grove("survey 2025-06-12", "1 dead\n2 alive")
    power_loss()
    if is_acknowledged or was_seen {
      expect_both_surveys()
    } else {
      expect grove("history 1") == "2025-06-12 dead\n"
        and grove("history 2") == "2025-06-12 alive\n"
    }
  })
}

test "a seedling that a refusal says is planted survives a power cut" with scenarios {
  with_register([], () => {
    simulate(() => { _ = run_command("plot plant 1 1 1") })
    outcome = run_command("plot plant 1 2 2")
    power_loss()
    if outcome.exit_code == 0 {
      expect grove("list") == "1 2.00 2.00 alive\n"
    } else {
      expect outcome.stderr == "grove: seedling 1 is already planted at 1.00 1.00\n"
      expect grove("list") == "1 1.00 1.00 alive\n"
    }
  })
}

test "a register on a failing disk can still be read" with scenarios {
  with_register([], () => {
    write_pending("1 1 1 alive")
    scenarios.set_disk_fault(:error)
    expect run_command("plot recover").exit_code == 3
    listing = run_command("plot list")
    expect listing.exit_code == 0 and listing.stdout == "1 1.00 1.00 alive\n"
    expect listing.stderr.ends_with("a power cut may still undo the latest change\n")
  })
}

test "a pending removal counts at once, and the next change finishes it" with scenarios {
  with_register(three, () => {
    write_pending("2 removed")
    expect grove("list --within 5 5 10 10") == "3 10.00 10.00 alive\n"
    expect_error("show 2", 1, "there's no seedling 2")
    _ = grove(each("recover", "mark 1 alive"))
    expect read_file("plot/pending.txt") is none and not file_text("square-ne.txt").contains("\n2 ")
    expect grove("list") == "1 0.00 0.00 alive\n3 10.00 10.00 alive\n"
  })
}

test "a survey finishes an interrupted split" with scenarios {
  with_register(three[..2], () => {
    interrupt(three[2], "3 10 10 alive", ["square", "square-ne"])
    _ = grove("survey 2026-06-10", "3 dead")
    expect grove("show 3") == "3 10.00 10.00 dead\n" and grove("squares") == four_squares
  })
}

test "recovering from an interrupted split survives any crash" with scenarios {
  set_time_limit(120s)
  with_register(three[..2], () => {
    behind = each<List<Text>>(["square", "square-sw", "square-ne"], ["square"])
    interrupt(three[2], "3 10 10 alive", behind)
    listing = alive_at(["0.00 0.00", "5.12 5.12", "10.00 10.00"])
    expect grove("list") == listing
    check_crashes("recover", listing)
    expect grove("squares") == four_squares and read_file("plot/square.txt") is none
  })
}

test "recovering from an interrupted rejoin survives any crash" with scenarios {
  set_time_limit(120s)
  with_register(three + ["move 1 10 10"], () => {
    interrupt("move 2 10 10", "2 10 10 alive", ["square-sw", "square-ne"])
    listing = alive_at(["10.00 10.00", "10.00 10.00", "10.00 10.00"])
    expect grove("list") == listing
    check_crashes("recover", listing)
    expect grove("squares") == one_square and read_file("plot/square-ne.txt") is none
  })
}

// The moved seedling is in both squares' files, or in neither.
test "a change after an interrupted move survives any crash" with scenarios {
  set_time_limit(120s)
  with_register(three, () => {
    interrupt("move 2 1 1", "2 1 1 alive", [each("square-ne", "square-sw")])
    expect grove("list") == alive_at(["0.00 0.00", "1.00 1.00", "10.00 10.00"])
    check_crashes("move 3 9 1", alive_at(["0.00 0.00", "1.00 1.00", "9.00 1.00"]))
  })
}

// The seedling is in both squares' files, or in neither.
test "a removal after an interrupted move survives any crash" with scenarios {
  set_time_limit(120s)
  with_register(three, () => {
    interrupt("move 3 1 1", "3 1 1 alive", [each("square-ne", "square-sw")])
    check_crashes("remove 3", alive_at(Removal.plain.left))
  })
}

// The children that are left from before the rejoin are out of date, and take over again.
test "a split after an interrupted rejoin survives any crash" with scenarios {
  set_time_limit(120s)
  with_register(three + ["move 1 10 10"], () => {
    interrupt("move 2 10 10", "2 10 10 alive", ["square-sw", "square-nw", "square-ne"])
    expect grove("list") == alive_at(["10.00 10.00", "10.00 10.00", "10.00 10.00"])
    check_crashes("move 3 1 1", alive_at(["10.00 10.00", "10.00 10.00", "1.00 1.00"]))
  })
}

// The parent that's left from before the split is out of date, and takes over again.
test "a rejoin after an interrupted split survives any crash" with scenarios {
  set_time_limit(120s)
  with_register(["plant 1 1 1", "plant 2 1 1"], () => {
    interrupt("plant 3 9 9", "3 9 9 alive", ["square"])
    expect grove("list") == alive_at(["1.00 1.00", "1.00 1.00", "9.00 9.00"])
    check_crashes("move 3 1 1", alive_at(["1.00 1.00", "1.00 1.00", "1.00 1.00"]))
  })
}

// The removed seedling is still in a child's file, which is active or may take over again.
fn after_an_interrupted_removal(scene: fn()) {
  with_register(Removal.rejoining.setup, () => {
    behind = each<List<Text>>(
      ["square-ne"],
      ["square", "square-sw", "square-se", "square-nw", "square-ne"],
    )
    interrupt("remove 3", "3 removed", behind)
    scene()
  })
}

fn check_crashes_after_removal(command: Str, after: [Text]) {
  after_an_interrupted_removal(() => {
    expect grove("list") == alive_at(Removal.rejoining.left)
    check_crashes(command, alive_at(after))
  })
}

test "recovering from an interrupted removal survives any crash" with scenarios {
  set_time_limit(120s)
  check_crashes_after_removal("recover", ["1.00 1.00", "1.00 1.00"])
}

test "a split after an interrupted removal survives any crash" with scenarios {
  set_time_limit(120s)
  check_crashes_after_removal("move 2 9 1", ["1.00 1.00", "9.00 1.00"])
}

test "planting the tag again after an interrupted removal survives any crash" with scenarios {
  set_time_limit(120s)
  check_crashes_after_removal("plant 3 9 1", ["1.00 1.00", "1.00 1.00", "9.00 1.00"])
}

test "a removal after an interrupted removal survives any crash" with scenarios {
  set_time_limit(120s)
  after_an_interrupted_removal(() => check_crashes("remove 2", alive_at(["1.00 1.00"])))
}
