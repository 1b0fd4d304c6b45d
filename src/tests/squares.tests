// Splitting and rejoining, and which files count when a parent lies beside its children.
import server/scenarios { read_file, remove_file, write_file }
import ./helpers {
  alive_at, expect_error, file_text, four_squares, grove, on_new_machine, one_square,
  restore_parent, three, with_corner_files, with_register, with_settings_file,
}

test "a crowded square's file is replaced by four" with scenarios {
  with_register(["plant 2 5.12 5.12", "plant 1 0 0"], () => {
    expect read_file("plot/square.txt") is some(text)
      and text.starts_with("square 0.00 0.00 10.24\n1 0.00 0.00 alive\n2 5.12 5.12 alive\nend ")
    _ = grove("plant 3 10 10")
    expect read_file("plot/square.txt") is none and read_file("plot/pending.txt") is none
    expect read_file("plot/square-ne.txt") is some(text)
      and text.starts_with("square 5.12 5.12 5.12\n2 5.12 5.12 alive\n3 10.00 10.00 alive\nend ")
    expect grove("list") == "1 0.00 0.00 alive\n2 5.12 5.12 alive\n3 10.00 10.00 alive\n"
  })
}

test "seedlings at one position stay in one file, though they're over the capacity" with scenarios {
  with_settings_file(() => {
    write_file("plot/square.txt", "square 0.00 0.00 163.84\nend 3e6bc09e\n")
    expect grove("import", alive_at(List.filled<Text>(6, "20 20")) + "7 100 100 dead\n") == ""
    expect grove("squares") == """
      square-sw.txt 0.00 0.00 81.92 6
      square-se.txt 81.92 0.00 81.92 0
      square-nw.txt 0.00 81.92 81.92 0
      square-ne.txt 81.92 81.92 81.92 1

      """
  })
}

test "squares rejoin when their seedlings turn out to share one position" with scenarios {
  with_register(three, () => {
    expect grove("squares") == four_squares
    _ = grove("move 1 10 10")
    _ = grove("move 2 10 10")
    expect grove("squares") == one_square
    expect read_file("plot/square-ne.txt") is none
  })
}

test "removals keep the other lines as they were, and sparse squares rejoin" with scenarios {
  with_settings_file(() => {
    write_file("plot/square-ne.txt", "square 81.92 81.92 81.92\n3 90.00 95.00 dead\nend 8df25d8e\n")
    write_file("plot/square-nw.txt", "square 0.00 81.92 81.92\nend 78c8dfe0\n")
    write_file("plot/square-se.txt", "square 81.92 0.00 81.92\n2 81.92 20.50 alive\nend 22dee375\n")
    kept = "square 0.00 0.00 81.92\n1 10.00 10.00 alive 2026-06-10 alive\n14 20.00 20.00 alive\n"
    write_file("plot/square-sw.txt", "{kept}41 20.00 20.00 alive\nend fcaa72cf\n")

    expect grove("remove 41") == ""
    expect file_text("square-sw.txt").starts_with("{kept}end ")
    expect grove("survival 2026-06-01 2026-06-30")
      == "4 planted, 1 alive, 0 dead, 0 dead earlier, 3 unchecked, 100.0% survival\n"
    expect_error("remove 41", 1, "there's no seedling 41")
    expect grove("remove 2") == "" and grove("remove 3") == ""
    expect grove("squares") == "square.txt 0.00 0.00 163.84 2\n"
    expect grove("plant 3 30 30") == ""
    expect grove("list") == "1 10.00 10.00 alive\n3 30.00 30.00 alive\n14 20.00 20.00 alive\n"
  })
}

test "a square that's beyond every position is read and removed like any other" with scenarios {
  on_new_machine(() => {
    _ = grove("init 999999999.95 0 1000000000 0 --capacity 1")
    _ = grove("import", "1 1000000000 0 alive\n2 999999999.99 0 alive")
    beyond = "square-se-se.txt"
    saved = file_text(beyond)
    expect saved.starts_with("square 1000000000.01 0.00 0.02\n")

    write_file("plot/{beyond}", "")
    expect_error("recover", 4, "{beyond}: it's cut short")
    write_file("plot/{beyond}", saved)
    _ = grove("move 2 1000000000 0")
    expect read_file("plot/{beyond}") is none
  })
}

test "four complete children take over from a parent that's still there" with scenarios {
  with_register(three, () => {
    restore_parent()
    expect grove("squares") == four_squares
    expect read_file("plot/square.txt") is not none
    _ = grove("recover")
    expect read_file("plot/square.txt") is none
  })
}

test "three children don't take over, and recovery finishes the split" with scenarios {
  with_register(three, () => {
    restore_parent()
    remove_file("plot/square-{each("sw", "se", "nw", "ne")}.txt")
    expect grove("squares") == one_square
    expect grove("totals --within 0 0 6 6") == "2 planted, 2 alive, 0 dead, 100.0% survival\n"
    _ = grove("recover")
    expect grove("squares") == four_squares
  })
}

test "a parent counts a pending seedling, and a move onto a boundary finishes its split"
    with scenarios {
  with_corner_files(["square", "square-sw", "square-se", "square-nw"], () => {
    write_file("plot/pending.txt", "pending\n5 81.92 81.92 alive\nend 8fe16efb\n")
    expect grove("squares") == "square.txt 0.00 0.00 163.84 5\n"
    expect grove("move 4 81.92 81.91") == ""
    expect grove("squares") == """
      square-sw.txt 0.00 0.00 81.92 1
      square-se.txt 81.92 0.00 81.92 2
      square-nw.txt 0.00 81.92 81.92 1
      square-ne.txt 81.92 81.92 81.92 1

      """
    expect grove("totals --within 100 81.92 81.92 10")
      == "3 planted, 2 alive, 1 dead, 66.6% survival\n"
  })
}
