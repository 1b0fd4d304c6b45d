// These tests run the real main on a simulated machine.
import server/scenarios { read_file, remove_file, run_command, write_file }
import ./tests/helpers {
  Sample, expect_both_surveys, expect_error, file_text, four_squares, grove, on_new_machine,
  one_square, restore_parent, survey_twice, three, with_four_corners, with_register,
}

test "a crowded square's file is replaced by four" with scenarios {
  with_register(["plant 2 5.12 5.12", "plant 1 0 0"], () => {
    expect read_file("plot/square.txt") is some(text)
      and text.starts_with("square 0.00 0.00 10.24\n1 0.00 0.00 alive\n2 5.12 5.12 alive\nend ")
    _ = grove("plant 3 10 10")
    expect read_file("plot/square.txt") is none and read_file("plot/pending.txt") is none
    expect read_file("plot/square-ne.txt") is some(text)
      and text.starts_with("square 5.12 5.12 5.12\n2 5.12 5.12 alive\n3 10.00 10.00 alive\nend ")
    expect grove("list") == "1 0.00 0.00 alive\n2 5.12 5.12 alive\n3 10.00 10.00 alive\n"
  })
}

test "a command can be repeated, but not contradicted" with scenarios {
  with_register(["plant 1 1 1", "plant 1 1 1", "init 10 0 0 10 --capacity 2"], () => {
    expect_error("plant 1 2 2", 1, "seedling 1 is already planted at 1.00 1.00")
    expect_error(
      "plant 2 -0.01 2",
      1,
      "-0.01 2.00 is outside the land, which is 0.00 0.00 10.00 10.00",
    )
    expect_error(
      "init 0 0 10 10",
      1,
      "there's already a register, with land 0.00 0.00 10.00 10.00 and capacity 2",
    )
    expect grove("list") == "1 1.00 1.00 alive\n"
  })
}

test "a wrong command line exits with 2" with scenarios {
  with_register([], () => {
    command =
      each("plant 1 0.001 0", "plant -1 0 0", "plant 1 1e10 0", "init 0 0 1 1 --capacity 0", "")
    expect run_command("plot {command}").exit_code == 2
  })
}

fn expect_repeat_refused(command: Str, option: Str) {
  outcome = run_command("plot {command}")
  expect outcome.exit_code == 2 and outcome.stdout == ""
  expect outcome.stderr.contains("{option} was given twice")
}

test "a second --within is refused, even if it's the same" with scenarios {
  with_four_corners(() => {
    search = each<Sample>(:totals, :list, :survival, :unchecked)
    second = each("0 85 20 100", "0 0 100 50")
    expect_repeat_refused("{search.line} --within 0 0 100 50 --within {second}", "--within")
  })
}

test "a second --capacity is refused, and creates nothing" with scenarios {
  on_new_machine(() => {
    second = each("--capacity 4", "--capacity 5", "--capacity=4")
    expect_repeat_refused("init 0 0 100 100 --capacity 4 {second}", "--capacity")
    expect run_command("plot list").stderr.contains("no such file or folder")
  })
}

test "totals count the seedlings in a rectangle and on its edges" with scenarios {
  with_register(three, () => {
    _ = grove("mark 2 dead")
    expect grove("totals") == "3 planted, 2 alive, 1 dead, 66.6% survival\n"
    expect grove("totals --within 5.12 0 -5 5.12") == "2 planted, 1 alive, 1 dead, 50.0% survival\n"
    expect grove("totals --within 0.01 0 5.11 10") == "0 planted, 0 alive, 0 dead\n"
    expect grove("list --within 5.12 5.12 5.12 5.12") == "2 5.12 5.12 dead\n"
  })
}

test "a moved seedling keeps its status, and leaves its old square" with scenarios {
  with_register(three, () => {
    _ = grove("mark 2 dead")
    _ = grove("move 2 5.11 5.12")
    expect grove("show 2") == "2 5.11 5.12 dead\n"
    expect read_file("plot/square-nw.txt") is some(text) and text.contains("\n2 5.11 5.12 dead\n")
    expect read_file("plot/square-ne.txt") is some(text) and not text.contains("\n2 ")
    expect_error(each("move 4 1 1", "mark 4 dead", "show 4"), 1, "there's no seedling 4")
  })
}

test "an import plants new seedlings and marks known ones" with scenarios {
  with_register(["plant 1 1 1"], () => {
    _ = grove("import", "2\t9 9 dead\r\n\n1 1 1 dead\n3 0.5 10 alive")
    expect grove("list") == "1 1.00 1.00 dead\n2 9.00 9.00 dead\n3 0.50 10.00 alive\n"
  })
}

test "one bad line refuses the whole import" with scenarios {
  with_register([], () => {
    (line, message) = each(
      ("2 1 1", "line 3 should be like `17 12.50 40.00 alive`"),
      ("1 2 2 alive", "seedling 1 is already planted at 1.00 1.00"),
      ("2 11 1 alive", "11.00 1.00 is outside the land, which is 0.00 0.00 10.00 10.00"),
    )
    expect_error("import", 1, message, input: "1 1 1 alive\n\n{line}\n")
    expect grove("list") == ""
  })
}

test "a survey replaces or withdraws the findings of its own date" with scenarios {
  with_register(three, () => {
    expect grove("survey 2026-06-10", "1 dead\r\n \n2\tdead\n1 alive\n3 none") == ""
    _ = grove("survey 2025-06-12", "1 dead\n2 alive\n")
    expect grove("history 1") == "2025-06-12 dead\n2026-06-10 alive\n"
    expect grove("history 3") == ""
    expect grove("totals") == "3 planted, 2 alive, 1 dead, 66.6% survival\n"

    _ = grove("survey 2026-06-10", "1 none\n2 alive\n")
    expect grove("history 1") == "2025-06-12 dead\n"
    expect grove("history 2") == "2025-06-12 alive\n2026-06-10 alive\n"
    expect grove("list") == "1 0.00 0.00 dead\n2 5.12 5.12 alive\n3 10.00 10.00 alive\n"
    expect_error("history 4", 1, "there's no seedling 4")
  })
}

test "one bad line refuses the whole survey" with scenarios {
  with_register(three, () => {
    (line, message) = each(
      ("2", "line 3 should be like `17 alive`"),
      ("2 gone", "line 3 should be like `17 alive`"),
      ("2 alive dead", "line 3 should be like `17 alive`"),
      ("-2 alive", "line 3 should be like `17 alive`"),
      ("4 alive", "line 3: there's no seedling 4"),
      ("4 none", "line 3: there's no seedling 4"),
    )
    expect_error("survey 2026-06-10", 1, message, input: "1 dead\n\n{line}\n3 dead\n")
    expect grove("history 1") == "" and grove("history 3") == ""
  })
}

test "a date is a real day from 1900 to 2099" with scenarios {
  with_register(three, () => {
    for date in ["2099-12-31", "1900-01-01", "2000-02-29"] { _ = grove("survey {date}", "1 dead") }
    wrong = each(
      "1899-12-31",
      "2100-01-01",
      "1900-02-29",
      "2026-04-31",
      "2026-00-10",
      "2026-6-10",
      "20260610",
      "2026/06/10",
      "+026-06-10",
      "2026-06-10T00:00:00Z",
      "",
    )
    expect run_command("plot survey {wrong}", input: "1 alive").exit_code == 2
    expect grove("history 1") == "1900-01-01 dead\n2000-02-29 dead\n2099-12-31 dead\n"
  })
}

test "a mark or an import can't contradict the latest finding" with scenarios {
  with_register(three, () => {
    _ = grove("survey 2026-06-10", "1 dead")
    _ = grove("survey 2025-06-12", "1 alive")
    (command, input) =
      each(("mark 1 alive", ""), ("import", "4 1 1 alive\n1 0 0 alive\n1 0 0 dead\n"))
    message = "seedling 1 was found dead on 2026-06-10; only a survey can change that"
    expect_error(command, 1, message, input: input)
    expect grove("totals") == "3 planted, 2 alive, 1 dead, 66.6% survival\n"
  })
}

test "once its findings are withdrawn, a seedling is as it was last marked" with scenarios {
  with_register(three, () => {
    text = file_text("square-ne.txt")
    _ = grove("survey 2026-06-10", "1 dead\n2 dead")
    (command, status) = each(("mark 1 dead", "dead"), ("import", "alive"))
    _ = grove(command, "1 0 0 dead")
    _ = grove("survey 2026-06-10", "1 none\n2 none")
    expect grove("list") == "1 0.00 0.00 {status}\n2 5.12 5.12 alive\n3 10.00 10.00 alive\n"
    expect file_text("square-ne.txt") == text
  })
}

test "importing a listing doesn't make a mistaken finding stick" with scenarios {
  with_four_corners(() => {
    _ = grove("survey 2026-06-10", "1 dead")
    second = "2 90.00 10.00 {each("alive", "dead")}"
    expect grove("import", grove("list").replace("2 90.00 10.00 alive", second)) == ""
    _ = grove("survey 2026-06-10", "1 none")
    expect grove("list")
      == "1 10.00 10.00 alive\n{second}\n3 10.00 90.00 alive\n4 90.00 90.00 alive\n"
  })
}

test "an import can't bring findings" with scenarios {
  with_register([], () => {
    expect run_command("plot import", input: "1 1 1 alive 2026-06-10 alive").exit_code == 1
  })
}

test "a folder from before there were findings can be surveyed" with scenarios {
  on_new_machine(() => {
    write_file(
      "plot/register.txt",
      "grove register 1\nland 0.00 0.00 100.00 100.00\ncapacity 4\nend 0aa90fee\n",
    )
    write_file(
      "plot/square-ne.txt",
      "square 81.92 81.92 81.92\n3 90.00 95.00 alive\nend 5df481b2\n",
    )
    write_file("plot/square-nw.txt", "square 0.00 81.92 81.92\nend 78c8dfe0\n")
    write_file(
      "plot/square-se.txt",
      "square 81.92 0.00 81.92\n2 81.92 20.50 alive\n6 90.00 10.00 alive\nend 8acefeca\n",
    )
    write_file(
      "plot/square-sw.txt",
      "square 0.00 0.00 81.92\n1 10.00 10.00 alive\n4 20.00 20.00 alive\n5 50.00 50.00 dead\n7 50.00 60.00 alive\nend 4f482467\n",
    )

    expect grove("survey 2026-06-10", "1 alive\n2 alive\n\n3 alive\n2 dead\n4 dead\n6 alive\n")
      == ""
    expect grove("survey 2025-06-12", "1 dead\n2 alive\n3 alive\n4 alive\n7 dead\n") == ""
    expect grove("survey 2026-06-10", "4 none\n5 none\n") == ""
    expect_error(
      "survey 2026-06-11",
      1,
      "line 3: there's no seedling 99",
      input: "4 dead\n\n99 alive\n",
    )
    expect_error(
      "mark 2 alive",
      1,
      "seedling 2 was found dead on 2026-06-10; only a survey can change that",
    )
    expect grove("survival 2026-06-10 2026-06-30 --within 0 0 90 60")
      == "6 planted, 2 alive, 1 dead, 1 dead earlier, 2 unchecked, 50.0% survival\n"
    expect grove("unchecked 2026-06-01 2026-06-30") == "4 20.00 20.00 alive\n5 50.00 50.00 dead\n"
    expect grove("history 1") == "2025-06-12 dead\n2026-06-10 alive\n"
  })
}

test "a period includes both of its dates, and can't run backward" with scenarios {
  with_register(three, () => {
    _ = grove("survey 2026-06-09", "1 alive\n2 dead")
    _ = grove("survey 2026-06-11", "1 dead\n3 dead")
    expect grove("survival 2026-06-09 2026-06-09")
      == "3 planted, 1 alive, 1 dead, 0 dead earlier, 1 unchecked, 50.0% survival\n"
    expect grove("survival 2026-06-10 2026-06-10")
      == "3 planted, 0 alive, 0 dead, 1 dead earlier, 2 unchecked\n"
    expect grove("unchecked 2026-06-10 2026-06-10") == "1 0.00 0.00 dead\n3 10.00 10.00 dead\n"

    period = each("2026-06-11 2026-06-10", "1899-12-31 2026-06-10", "2026-06-10 2100-01-01")
    outcome = run_command("{each("plot", "nowhere")} {each("survival", "unchecked")} {period}")
    expect outcome.exit_code == 2 and outcome.stdout == ""
  })
}

test "a mistaken seedling is removed from an older folder, and squares rejoin" with scenarios {
  on_new_machine(() => {
    write_file(
      "plot/register.txt",
      "grove register 1\nland 0.00 0.00 100.00 100.00\ncapacity 4\nend 0aa90fee\n",
    )
    write_file("plot/square-ne.txt", "square 81.92 81.92 81.92\n3 90.00 95.00 dead\nend 8df25d8e\n")
    write_file("plot/square-nw.txt", "square 0.00 81.92 81.92\nend 78c8dfe0\n")
    write_file("plot/square-se.txt", "square 81.92 0.00 81.92\n2 81.92 20.50 alive\nend 22dee375\n")
    kept = "square 0.00 0.00 81.92\n1 10.00 10.00 alive 2026-06-10 alive\n14 20.00 20.00 alive\n"
    write_file("plot/square-sw.txt", "{kept}41 20.00 20.00 alive\nend fcaa72cf\n")

    expect grove("remove 41") == ""
    expect file_text("square-sw.txt").starts_with("{kept}end ")
    expect grove("survival 2026-06-01 2026-06-30")
      == "4 planted, 1 alive, 0 dead, 0 dead earlier, 3 unchecked, 100.0% survival\n"
    expect_error("remove 41", 1, "there's no seedling 41")
    expect grove("remove 2") == "" and grove("remove 3") == ""
    expect grove("squares") == "square.txt 0.00 0.00 163.84 2\n"
    expect grove("plant 3 30 30") == ""
    expect grove("list") == "1 10.00 10.00 alive\n3 30.00 30.00 alive\n14 20.00 20.00 alive\n"
  })
}

test "a removed seedling's tag is as if it had never been used" with scenarios {
  with_register(three + ["mark 2 dead", "remove 2"], () => {
    for command in ["show 2", "history 2", "mark 2 dead", "move 2 1 1", "remove 2"] {
      expect_error(command, 1, "there's no seedling 2")
    }

    expect run_command("plot survey 2026-06-10", input: "2 dead").exit_code == 1
    _ = grove(each("plant 2 9 1", "import"), "2 9 1 alive")
    expect grove("show 2") == "2 9.00 1.00 alive\n"
  })
}

test "removing the last seedling leaves an empty register that works" with scenarios {
  with_register(three + ["remove 1", "remove 2", "remove 3"], () => {
    expect grove("squares") == "square.txt 0.00 0.00 10.24 0\n"
    expect grove("list") == "" and grove("totals") == "0 planted, 0 alive, 0 dead\n"
    _ = grove("plant 1 9 9")
    expect grove("list") == "1 9.00 9.00 alive\n"
  })
}

test "a seedling can't be removed until its findings are withdrawn" with scenarios {
  with_register(three, () => {
    survey_twice()
    advice = "to remove it, first withdraw each finding with `1 none` in a survey of its date"
    expect_error("remove 1", 1, "seedling 1 was found alive on 2026-06-10; {advice}")
    expect_both_surveys()
    _ = grove("survey 2026-06-10", "1 none")
    expect_error("remove 1", 1, "seedling 1 was found dead on 2025-06-12; {advice}")
    _ = grove("survey 2025-06-12", "1 none")
    _ = grove("remove 1")
    expect grove("list") == "2 5.12 5.12 dead\n3 10.00 10.00 alive\n"
  })
}

test "remove is in the help, and takes one tag" with scenarios {
  with_register(three, () => {
    expect run_command("--help").stdout.contains("remove TAG")
    expect run_command("plot remove {each("", "-1", "one", "1 2")}").exit_code == 2
    expect grove("list").lines().size == 3
  })
}

test "squares rejoin when their seedlings turn out to share one position" with scenarios {
  with_register(three, () => {
    expect grove("squares") == four_squares
    _ = grove("move 1 10 10")
    _ = grove("move 2 10 10")
    expect grove("squares") == one_square
    expect read_file("plot/square-ne.txt") is none
  })
}

test "four complete children take over from a parent that's still there" with scenarios {
  with_register(three, () => {
    restore_parent()
    expect grove("squares") == four_squares
    expect read_file("plot/square.txt") is not none
    _ = grove("recover")
    expect read_file("plot/square.txt") is none
  })
}

test "three children don't take over, and recovery finishes the split" with scenarios {
  with_register(three, () => {
    restore_parent()
    remove_file("plot/square-{each("sw", "se", "nw", "ne")}.txt")
    expect grove("squares") == one_square
    expect grove("totals --within 0 0 6 6") == "2 planted, 2 alive, 0 dead, 100.0% survival\n"
    _ = grove("recover")
    expect grove("squares") == four_squares
  })
}

test "a square that's beyond every position is read and removed like any other" with scenarios {
  on_new_machine(() => {
    _ = grove("init 999999999.95 0 1000000000 0 --capacity 1")
    _ = grove("import", "1 1000000000 0 alive\n2 999999999.99 0 alive")
    beyond = "square-se-se.txt"
    saved = file_text(beyond)
    expect saved.starts_with("square 1000000000.01 0.00 0.02\n")

    write_file("plot/{beyond}", "")
    expect_error("recover", 4, "{beyond}: it's cut short")
    write_file("plot/{beyond}", saved)
    _ = grove("move 2 1000000000 0")
    expect read_file("plot/{beyond}") is none
  })
}
