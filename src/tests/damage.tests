// Files that are damaged, missing or at odds with each other, and repairs by hand.
import server/scenarios { CommandResult, read_file, remove_file, run_command, write_file }
import ./helpers {
  Sample, expect_error, file_text, four_squares, grove, one_square, restore_parent, three,
  with_corner_files, with_four_corners, with_register, write_pending,
}

test "whichever file is lost or emptied, a command names it and leaves it so" with scenarios {
  with_register(each<List<Text>>(three[..1], three), () => {
    squares = grove("squares").lines().map(line => Text(line.cut(' ').0))
    names = squares + ["register.txt"]
    name = names[each(0..names.size)]
    left = each<Text?>(none, "")
    if left is some(text) { write_file("plot/{name}", text) } else { remove_file("plot/{name}") }

    for command in Sample.all {
      outcome = run_command("plot {command.line}")
      expect outcome.exit_code == 4 and outcome.stdout == ""
      expect outcome.stderr.starts_with("grove: {name}: it's ")
      expect read_file("plot/{name}") == left
    }
  })
}

test "a damaged square stops every change, but not totals elsewhere" with scenarios {
  with_register(three, () => {
    write_file("plot/square-sw.txt", "")
    expect_error(each("plant 4 9 1", "recover", "totals"), 4, "square-sw.txt: it's cut short")
    expect grove("totals --within 5.12 0 10 10") == "2 planted, 2 alive, 0 dead, 100.0% survival\n"
    expect file_text("square-sw.txt") == ""
  })
}

test "a damaged square doesn't stop survival elsewhere" with scenarios {
  with_register(three, () => {
    _ = grove("survey 2026-06-10", "1 dead\n2 alive")
    write_file("plot/square-sw.txt", "")
    search = "2026-06-10 2026-06-10 --within 5.12 0 10 10"
    expect grove("survival {search}")
      == "2 planted, 1 alive, 0 dead, 0 dead earlier, 1 unchecked, 100.0% survival\n"
    expect grove("unchecked {search}") == "3 10.00 10.00 alive\n"
  })
}

test "a missing square stops every command, and isn't made again" with scenarios {
  with_register(three, () => {
    remove_file("plot/square-se.txt")
    command = each("plant 4 1 1", "recover", "list", "show 1", "squares", "totals --within 0 0 1 1")
    expect_error(command, 4, "square-se.txt: it's missing")
    expect read_file("plot/square-se.txt") is none
  })
}

test "a missing square stops a search that's far from it" with scenarios {
  with_corner_files(["square-sw", "square-nw", "square-ne"], () => {
    expect_error("totals --within 0 0 50 50", 4, "square-se.txt: it's missing")
  })
}

test "four damaged children aren't reported as a missing parent" with scenarios {
  with_register(three, () => {
    for corner in ["sw", "se", "nw", "ne"] { write_file("plot/square-{corner}.txt", "") }
    expect_error("list", 4, "square-sw.txt: it's cut short")
  })
}

test "a damaged parent isn't reported as the missing child of an unfinished split" with scenarios {
  with_register(three, () => {
    remove_file("plot/square-ne.txt")
    write_file("plot/square.txt", "")
    expect_error("list", 4, "square.txt: it's cut short")
  })
}

test "a damaged pending.txt or register.txt stops everything, and is left alone" with scenarios {
  with_register(three, () => {
    write_pending("2 1 1 alive")
    name = each("pending.txt", "register.txt")
    torn = file_text(name).first_bytes(each(0, 23, 24))
    write_file("plot/{name}", torn)
    command = each("plant 4 1 1", "recover", "list", "totals --within 9 9 10 10")
    problem = if torn.ends_with("\nend ") {
      "its checksum is wrong; its lines add up to `end 7fd15a99`, and the file must end with exactly one newline"
    } else {
      "it's cut short"
    }

    expect_error(command, 4, "{name}: {problem}")
    expect file_text(name) == torn
  })
}

test "a half-written child is reported and set aside" with scenarios {
  with_register(three, () => {
    restore_parent()
    write_file("plot/square-ne.txt", "square 5.12 5.12 5.12\n2 5.1")
    stderr = "grove: square-ne.txt is incomplete, so it doesn't count\n"
    expect run_command("plot squares") == CommandResult { stdout: one_square, stderr }
    expect run_command("plot recover") == CommandResult { stderr }
    expect grove("squares") == four_squares
    expect file_text("square-ne.txt.damaged").ends_with("2 5.1")
  })
}

test "a parent answers for a child with a wrong checksum, and a warning gives the right one"
    with scenarios {
  with_corner_files(["square", "square-sw", "square-se", "square-nw", "square-ne"], () => {
    write_file("plot/square-se.txt", file_text("square-se.txt").replace("end 7aa05a6d", "end 0"))
    advice = "its checksum is wrong; its lines add up to `end 7aa05a6d`"
    expect run_command("plot show 2") == CommandResult {
      stdout: "2 90.00 10.00 dead\n",
      stderr: "grove: square-se.txt is incomplete, so it doesn't count; {advice}\n",
    }
  })
}

test "a file that's set aside doesn't replace an earlier one" with scenarios {
  with_register([], () => {
    for text in ["first", "second", "third"] {
      write_file("plot/square-ne.txt", text)
      expect run_command("plot recover").exit_code == 0
    }

    expect file_text("square-ne.txt.damaged") == "first"
    expect file_text("square-ne.txt.damaged-2") == "second"
    expect file_text("square-ne.txt.damaged-3") == "third"
  })
}

test "a parent that disagrees with its children isn't removed" with scenarios {
  with_register(three, () => {
    restore_parent(:dead)
    command = each("recover", "totals --within 9 9 10 10")
    expect_error(command, 4, "square.txt: it disagrees with the active squares about seedling 1")
    expect read_file("plot/square.txt") is not none
  })
}

test "a parent that has a finding which its children lack isn't removed" with scenarios {
  with_register(three[..2], () => {
    _ = grove("survey 2026-06-10", "1 alive")
    parent = file_text("square.txt")
    _ = grove("survey 2026-06-10", "1 none")
    _ = grove(three[2])
    write_file("plot/square.txt", parent)
    expect_error("recover", 4, "square.txt: it disagrees with the active squares about seedling 1")
  })
}

test "a parent that lists a removed seedling doesn't bring it back" with scenarios {
  with_register(three + ["remove 2"], () => {
    restore_parent()
    expect_error("list", 4, "square.txt: it disagrees with the active squares about seedling 2")
  })
}

// Four children cover the land of square.txt, so that file only gets a warning.
test "any kind of file can be repaired as its message says" with scenarios {
  with_register(three, () => {
    (name, exit_code) =
      each(("register.txt", 4), ("pending.txt", 4), ("square-ne.txt", 4), ("square.txt", 0))
    write_pending("1 0 0 alive")
    if name == "square.txt" { restore_parent() }
    listing = grove("list")
    lines = Text(file_text(name).cut_text("\nend ").0)
    ending = each("\n", "", "\n\n", " \r\n\t")
    write_file("plot/{name}", "{lines}\nend 0{ending}")

    outcome = run_command("plot list")
    expect outcome.exit_code == exit_code and outcome.stderr.starts_with("grove: {name}")
    expect outcome.stderr.contains("exactly one newline") == (ending != "\n")
    expect outcome.stderr.count("`") == 2
    write_file("plot/{name}", "{lines}\n{outcome.stderr.split('`').list()[1]}\n")
    expect grove("list") == listing
  })
}

test "a repair is given its last line, however the editor ends the file" with scenarios {
  with_four_corners(() => {
    whole = file_text("square.txt")
    ending = each("end 0", "end 0\n\n", "end 0341b080", "end 0341b080\n\n")
    write_file("plot/square.txt", whole.replace("end 0341b080\n", ending))
    outcome = run_command("plot list")
    expect outcome.exit_code == 4 and outcome.stdout == ""
    expect outcome.stderr.contains("`end 0341b080`")
    expect outcome.stderr.contains("the file must end with exactly one newline")
  })
}

test "a finding can be repaired by hand" with scenarios {
  with_register(["plant 1 1 1"], () => {
    _ = grove("survey 2026-06-10", "1 dead")
    lines = "square 0.00 0.00 10.24\n1 1.00 1.00 alive 2026-06-10 dead"
    expect file_text("square.txt").starts_with("{lines}\nend ")
    write_file("plot/square.txt", "{lines} 2025-06-12 alive\nend 0\n")
    [_, end, _] = run_command("plot history 1").stderr.split('`').map(part => Text(part))
      else panic("it quotes the last line")
    write_file("plot/square.txt", "{lines} 2025-06-12 alive\n{end}\n")
    expect grove("history 1") == "2025-06-12 alive\n2026-06-10 dead\n"
  })
}

test "a repair with CR LF is refused, even with the last line that it's given" with scenarios {
  with_register(["plant 1 1 1"], () => {
    lines = "square 0.00 0.00 10.24\r\n1 1.00 1.00 alive\r\n"
    write_file("plot/square.txt", "{lines}end 0\r\n")
    [_, end, _] = run_command("plot list").stderr.split('`').map(part => Text(part))
      else panic("it quotes the last line")
    write_file("plot/square.txt", "{lines}{end}{each("\r\n", "\n")}")
    outcome = run_command("plot list")
    expect outcome.exit_code == 4 and outcome.stderr.starts_with("grove: square.txt: ")
  })
}
