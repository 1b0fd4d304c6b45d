// Surveys, their findings, and the survival that's worked out from them.
import server/scenarios { run_command, write_file }
import ./helpers {
  expect_both_surveys, expect_error, file_text, grove, survey_twice, three, with_four_corners,
  with_register, with_settings_file,
}

test "a survey replaces or withdraws the findings of its own date" with scenarios {
  with_register(three, () => {
    expect grove("survey 2026-06-10", "1 dead\r\n \n2\tdead\n1 alive\n3 none") == ""
    _ = grove("survey 2025-06-12", "1 dead\n2 alive\n")
    expect grove("history 1") == "2025-06-12 dead\n2026-06-10 alive\n"
    expect grove("history 3") == ""
    expect grove("totals") == "3 planted, 2 alive, 1 dead, 66.6% survival\n"

    _ = grove("survey 2026-06-10", "1 none\n2 alive\n")
    expect grove("history 1") == "2025-06-12 dead\n"
    expect grove("history 2") == "2025-06-12 alive\n2026-06-10 alive\n"
    expect grove("list") == "1 0.00 0.00 dead\n2 5.12 5.12 alive\n3 10.00 10.00 alive\n"
    expect_error("history 4", 1, "there's no seedling 4")
  })
}

test "one bad line refuses the whole survey" with scenarios {
  with_register(three, () => {
    (line, message) = each(
      ("2", "line 3 should be like `17 alive`"),
      ("2 gone", "line 3 should be like `17 alive`"),
      ("2 alive dead", "line 3 should be like `17 alive`"),
      ("-2 alive", "line 3 should be like `17 alive`"),
      ("4 alive", "line 3: there's no seedling 4"),
      ("4 none", "line 3: there's no seedling 4"),
    )
    expect_error("survey 2026-06-10", 1, message, input: "1 dead\n\n{line}\n3 dead\n")
    expect grove("history 1") == "" and grove("history 3") == ""
  })
}

test "a date is a real day from 1900 to 2099" with scenarios {
  with_register(three, () => {
    for date in ["2099-12-31", "1900-01-01", "2000-02-29"] { _ = grove("survey {date}", "1 dead") }
    wrong = each(
      "1899-12-31",
      "2100-01-01",
      "1900-02-29",
      "2026-04-31",
      "2026-00-10",
      "2026-6-10",
      "20260610",
      "2026/06/10",
      "+026-06-10",
      "2026-06-10T00:00:00Z",
      "",
    )
    expect run_command("plot survey {wrong}", input: "1 alive").exit_code == 2
    expect grove("history 1") == "1900-01-01 dead\n2000-02-29 dead\n2099-12-31 dead\n"
  })
}

test "a finding with a mistyped future year gives the status until it's withdrawn" with scenarios {
  with_register(["plant 1 1 1"], () => {
    _ = grove("survey 2062-06-10", "1 alive")
    _ = grove("survey 2026-06-11", "1 dead")
    expect grove("show 1") == "1 1.00 1.00 alive\n"
    _ = grove("survey 2062-06-10", "1 none")
    expect grove("show 1") == "1 1.00 1.00 dead\n"
  })
}

test "a period includes both of its dates, and can't run backward" with scenarios {
  with_register(three, () => {
    _ = grove("survey 2026-06-09", "1 alive\n2 dead")
    _ = grove("survey 2026-06-11", "1 dead\n3 dead")
    expect grove("survival 2026-06-09 2026-06-09")
      == "3 planted, 1 alive, 1 dead, 0 dead earlier, 1 unchecked, 50.0% survival\n"
    expect grove("survival 2026-06-10 2026-06-10")
      == "3 planted, 0 alive, 0 dead, 1 dead earlier, 2 unchecked\n"
    expect grove("unchecked 2026-06-10 2026-06-10") == "1 0.00 0.00 dead\n3 10.00 10.00 dead\n"

    period = each("2026-06-11 2026-06-10", "1899-12-31 2026-06-10", "2026-06-10 2100-01-01")
    outcome = run_command("{each("plot", "nowhere")} {each("survival", "unchecked")} {period}")
    expect outcome.exit_code == 2 and outcome.stdout == ""
  })
}

test "files with no findings take surveys in any order, and survival follows them" with scenarios {
  with_settings_file(() => {
    write_file(
      "plot/square-ne.txt",
      "square 81.92 81.92 81.92\n3 90.00 95.00 alive\nend 5df481b2\n",
    )
    write_file("plot/square-nw.txt", "square 0.00 81.92 81.92\nend 78c8dfe0\n")
    write_file(
      "plot/square-se.txt",
      "square 81.92 0.00 81.92\n2 81.92 20.50 alive\n6 90.00 10.00 alive\nend 8acefeca\n",
    )
    write_file(
      "plot/square-sw.txt",
      "square 0.00 0.00 81.92\n1 10.00 10.00 alive\n4 20.00 20.00 alive\n5 50.00 50.00 dead\n7 50.00 60.00 alive\nend 4f482467\n",
    )

    expect grove("survey 2026-06-10", "1 alive\n2 alive\n\n3 alive\n2 dead\n4 dead\n6 alive\n")
      == ""
    expect grove("survey 2025-06-12", "1 dead\n2 alive\n3 alive\n4 alive\n7 dead\n") == ""
    expect grove("survey 2026-06-10", "4 none\n5 none\n") == ""
    expect_error(
      "survey 2026-06-11",
      1,
      "line 3: there's no seedling 99",
      input: "4 dead\n\n99 alive\n",
    )
    expect_error(
      "mark 2 alive",
      1,
      "seedling 2 was found dead on 2026-06-10; only a survey can change that",
    )
    expect grove("survival 2026-06-10 2026-06-30 --within 0 0 90 60")
      == "6 planted, 2 alive, 1 dead, 1 dead earlier, 2 unchecked, 50.0% survival\n"
    expect grove("unchecked 2026-06-01 2026-06-30") == "4 20.00 20.00 alive\n5 50.00 50.00 dead\n"
    expect grove("history 1") == "2025-06-12 dead\n2026-06-10 alive\n"
  })
}

test "a mark or an import can't contradict the latest finding" with scenarios {
  with_register(three, () => {
    _ = grove("survey 2026-06-10", "1 dead")
    _ = grove("survey 2025-06-12", "1 alive")
    (command, input) =
      each(("mark 1 alive", ""), ("import", "4 1 1 alive\n1 0 0 alive\n1 0 0 dead\n"))
    message = "seedling 1 was found dead on 2026-06-10; only a survey can change that"
    expect_error(command, 1, message, input: input)
    expect grove("totals") == "3 planted, 2 alive, 1 dead, 66.6% survival\n"
  })
}

test "once its findings are withdrawn, a seedling is as it was last marked" with scenarios {
  with_register(three, () => {
    text = file_text("square-ne.txt")
    _ = grove("survey 2026-06-10", "1 dead\n2 dead")
    (command, status) = each(("mark 1 dead", "dead"), ("import", "alive"))
    _ = grove(command, "1 0 0 dead")
    _ = grove("survey 2026-06-10", "1 none\n2 none")
    expect grove("list") == "1 0.00 0.00 {status}\n2 5.12 5.12 alive\n3 10.00 10.00 alive\n"
    expect file_text("square-ne.txt") == text
  })
}

test "importing a listing doesn't make a mistaken finding stick" with scenarios {
  with_four_corners(() => {
    _ = grove("survey 2026-06-10", "1 dead")
    second = "2 90.00 10.00 {each("alive", "dead")}"
    expect grove("import", grove("list").replace("2 90.00 10.00 alive", second)) == ""
    _ = grove("survey 2026-06-10", "1 none")
    expect grove("list")
      == "1 10.00 10.00 alive\n{second}\n3 10.00 90.00 alive\n4 90.00 90.00 alive\n"
  })
}

test "an import can't bring findings" with scenarios {
  with_register([], () => {
    expect run_command("plot import", input: "1 1 1 alive 2026-06-10 alive").exit_code == 1
  })
}

test "a seedling can't be removed until its findings are withdrawn" with scenarios {
  with_register(three, () => {
    survey_twice()
    advice = "to remove it, first withdraw each finding with `1 none` in a survey of its date"
    expect_error("remove 1", 1, "seedling 1 was found alive on 2026-06-10; {advice}")
    expect_both_surveys()
    _ = grove("survey 2026-06-10", "1 none")
    expect_error("remove 1", 1, "seedling 1 was found dead on 2025-06-12; {advice}")
    _ = grove("survey 2025-06-12", "1 none")
    _ = grove("remove 1")
    expect grove("list") == "2 5.12 5.12 dead\n3 10.00 10.00 alive\n"
  })
}
