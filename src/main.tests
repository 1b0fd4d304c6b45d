// The command line. The other tests that run the whole program are in tests/, with a file for each
// subject.
import server/scenarios { run_command }
import ./tests/helpers { Sample, grove, on_new_machine, three, with_four_corners, with_register }

test "a wrong command line exits with 2" with scenarios {
  with_register([], () => {
    command =
      each("plant 1 0.001 0", "plant -1 0 0", "plant 1 1e10 0", "init 0 0 1 1 --capacity 0", "")
    expect run_command("plot {command}").exit_code == 2
  })
}

fn expect_repeat_refused(command: Str, option: Str) {
  outcome = run_command("plot {command}")
  expect outcome.exit_code == 2 and outcome.stdout == ""
  expect outcome.stderr.contains("{option} was given twice")
}

test "a second --within is refused, even if it's the same" with scenarios {
  with_four_corners(() => {
    search = each<Sample>(:totals, :list, :survival, :unchecked)
    second = each("0 85 20 100", "0 0 100 50")
    expect_repeat_refused("{search.line} --within 0 0 100 50 --within {second}", "--within")
  })
}

test "a second --capacity is refused, and creates nothing" with scenarios {
  on_new_machine(() => {
    second = each("--capacity 4", "--capacity 5", "--capacity=4")
    expect_repeat_refused("init 0 0 100 100 --capacity 4 {second}", "--capacity")
    expect run_command("plot list").stderr.contains("no such file or folder")
  })
}

test "remove is in the help, and takes one tag" with scenarios {
  with_register(three, () => {
    expect run_command("--help").stdout.contains("remove TAG")
    expect run_command("plot remove {each("", "-1", "one", "1 2")}").exit_code == 2
    expect grove("list").lines().size == 3
  })
}
