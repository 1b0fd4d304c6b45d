// Planting, moving, marking, importing, removing and counting seedlings.
import server/scenarios { read_file, run_command }
import ./helpers { expect_error, grove, three, with_register }

test "a command can be repeated, but not contradicted" with scenarios {
  with_register(["plant 1 1 1", "plant 1 1 1", "init 10 0 0 10 --capacity 2"], () => {
    expect_error("plant 1 2 2", 1, "seedling 1 is already planted at 1.00 1.00")
    expect_error(
      "plant 2 -0.01 2",
      1,
      "-0.01 2.00 is outside the land, which is 0.00 0.00 10.00 10.00",
    )
    expect_error(
      "init 0 0 10 10",
      1,
      "there's already a register, with land 0.00 0.00 10.00 10.00 and capacity 2",
    )
    expect grove("list") == "1 1.00 1.00 alive\n"
  })
}

test "a moved seedling keeps its status, and leaves its old square" with scenarios {
  with_register(three, () => {
    _ = grove("mark 2 dead")
    _ = grove("move 2 5.11 5.12")
    expect grove("show 2") == "2 5.11 5.12 dead\n"
    expect read_file("plot/square-nw.txt") is some(text) and text.contains("\n2 5.11 5.12 dead\n")
    expect read_file("plot/square-ne.txt") is some(text) and not text.contains("\n2 ")
    expect_error(each("move 4 1 1", "mark 4 dead", "show 4"), 1, "there's no seedling 4")
  })
}

test "an import plants new seedlings and marks known ones" with scenarios {
  with_register(["plant 1 1 1"], () => {
    _ = grove("import", "2\t9 9 dead\r\n\n1 1 1 dead\n3 0.5 10 alive")
    expect grove("list") == "1 1.00 1.00 dead\n2 9.00 9.00 dead\n3 0.50 10.00 alive\n"
  })
}

test "one bad line refuses the whole import" with scenarios {
  with_register([], () => {
    (line, message) = each(
      ("2 1 1", "line 3 should be like `17 12.50 40.00 alive`"),
      ("1 2 2 alive", "seedling 1 is already planted at 1.00 1.00"),
      ("2 11 1 alive", "11.00 1.00 is outside the land, which is 0.00 0.00 10.00 10.00"),
    )
    expect_error("import", 1, message, input: "1 1 1 alive\n\n{line}\n")
    expect grove("list") == ""
  })
}

test "a removed seedling's tag is as if it had never been used" with scenarios {
  with_register(three + ["mark 2 dead", "remove 2"], () => {
    for command in ["show 2", "history 2", "mark 2 dead", "move 2 1 1", "remove 2"] {
      expect_error(command, 1, "there's no seedling 2")
    }

    expect run_command("plot survey 2026-06-10", input: "2 dead").exit_code == 1
    _ = grove(each("plant 2 9 1", "import"), "2 9 1 alive")
    expect grove("show 2") == "2 9.00 1.00 alive\n"
  })
}

test "a repeated removal takes out a seedling that was planted in between" with scenarios {
  with_register(["plant 4 1 1", "remove 4", "plant 4 5 5"], () => {
    expect grove("remove 4") == "" and grove("list") == ""
  })
}

test "removing the last seedling leaves an empty register that works" with scenarios {
  with_register(three + ["remove 1", "remove 2", "remove 3"], () => {
    expect grove("squares") == "square.txt 0.00 0.00 10.24 0\n"
    expect grove("list") == "" and grove("totals") == "0 planted, 0 alive, 0 dead\n"
    _ = grove("plant 1 9 9")
    expect grove("list") == "1 9.00 9.00 alive\n"
  })
}

test "totals count the seedlings in a rectangle and on its edges" with scenarios {
  with_register(three, () => {
    _ = grove("mark 2 dead")
    expect grove("totals") == "3 planted, 2 alive, 1 dead, 66.6% survival\n"
    expect grove("totals --within 5.12 0 -5 5.12") == "2 planted, 1 alive, 1 dead, 50.0% survival\n"
    expect grove("totals --within 0.01 0 5.11 10") == "0 planted, 0 alive, 0 dead\n"
    expect grove("list --within 5.12 5.12 5.12 5.12") == "2 5.12 5.12 dead\n"
  })
}
