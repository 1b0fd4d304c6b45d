// Several commands at once: they act as if one ran after the other, and each gets its turn.
import file_details
import io
import server/scenarios { HostProcess, check_concurrent, main_host, start_command, wait }
import ./helpers { Sample, grove, interrupt, on_new_machine, three, with_register }

table Concurrent | command: Str {
  split          | "plant 3 10 10"
  same_tag       | "plant 3 1 9"
  move           | "move 1 9 1"
  mark           | "mark 1 dead"
  remove         | "remove 1"
  recover        | "recover"
  totals         | "totals"
}

test "two commands at once act as if one ran after the other" (
  first: Concurrent,
  second: Concurrent,
) with scenarios {
  set_time_limit(120s)
  with_register(three[..2], () => check_concurrent("plot {first.command}", "plot {second.command}"))
}

test "a survey and another command at once act as if one ran after the other" with scenarios {
  set_time_limit(120s)
  other = each(
    "survey 2025-06-12",
    "survey 2026-06-10",
    "mark 1 alive",
    "move 1 9 1",
    "remove 1",
    three[2],
  )
  with_register(three[..2], () => {
    check_concurrent(
      "plot survey 2026-06-10",
      "plot {other}",
      first_input: "1 dead\n2 dead",
      second_input: "1 alive\n2 none",
    )
  })
}

test "a removal and another command at once act as if one ran after the other" with scenarios {
  set_time_limit(120s)
  other = each("remove 1", "remove 2", "plant 1 9 1", "move 1 9 1", "list")
  with_register(three + ["move 2 10 10"], () => check_concurrent("plot remove 1", "plot {other}"))
}

test "two people can't start different registers in one folder" with scenarios {
  on_new_machine(() => check_concurrent("plot init 0 0 10 10", "plot init 1 1 5 5"))
}

test "two commands that find an interrupted change take turns" with scenarios {
  set_time_limit(120s)
  with_register(three[..2], () => {
    interrupt(three[2], "3 10 10 alive", ["square", "square-ne"])
    check_concurrent("plot recover", "plot {each("recover", "move 3 1 1", "list")}")
  })
}

// Takes the folder's lock as a slow command would: shared for a read, or alone for a change.
fn occupy(shared: Bool) -> io.Lock {
  main_host().run_function(() => io.lock("plot/", shared: shared) catch _ { panic("it's free") })
}

test "reads work side by side on a folder that can't be written" with scenarios {
  with_register(three, () => {
    sample = each<Sample>(:show, :history, :list, :totals, :survival, :unchecked, :squares)
    usual = grove(sample.line)
    _lock = occupy(shared: true)
    main_host().run_function(() => {
      {
        for name in io.list_names("plot") { file_details.chmod("plot/{name}", 0o444) }
        file_details.chmod("plot", 0o555)
      } catch _ {
        panic("the files are ours")
      }
    })

    expect grove(sample.line) == usual
  })
}

type Arrival = reader | planter | killed_planter
type Gap = Int where 1 <= it <= 40  // In tenths of a second.

test "during a slow read, a command waits for the changes that came before it, and no others" (
  arrivals: [(Arrival, Gap); 6],
) with scenarios {
  set_time_limit(120s)
  with_register([], () => {
    lock = occupy(shared: true)
    var planted = "", waiting = List<(HostProcess, Text)>()
    for tag, (arrival, gap) in arrivals {
      command =
        start_command(if arrival is :reader { "plot list" } else { "plot plant {tag} {tag} 1" })
      exit_code = command.wait_for_exit(100ms * gap)
      if arrival is :reader and planted.is_empty() {
        expect exit_code == 0 and command.stdout() == ""
        continue
      }

      expect exit_code is none
      match arrival {
        :reader => waiting.push((command, planted))
        :planter => {
          planted.add("{tag} {tag}.00 1.00 alive\n")
          waiting.push((command, ""))
        }
        :killed_planter => command.signal(:kill)
      }
    }

    _ = take lock
    for (command, earlier) in waiting {
      expect command.wait_for_exit(2s) == 0 and command.stdout().starts_with(earlier)
    }

    expect grove("list") == planted
  })
}

test "changes that keep arriving don't shut a read out" with scenarios {
  with_register([], () => {
    var planters = List<HostProcess>(), reader: HostProcess? = none
    for tag in 0..60 {
      planters.push(start_command("plot plant {tag} 1 1"))
      wait(10ms)
      if tag == 4 { reader = start_command("plot show 3") }
    }

    expect reader?.wait_for_exit(1s) == 0 and planters[59].exit_code() is none
    for planter in planters { expect planter.wait_for_exit(10s) == 0 }
  })
}

const waiting_message = "grove: another command is using the register; still waiting\n"

test "a command that has waited 10 s says so once, and goes on waiting" with scenarios {
  with_register(three, () => {
    lines = Sample.all.map(sample => Text(sample.line)) + ["init 0 0 10 10 --capacity 2"]
    lock = occupy(shared: false)
    command = start_command("plot {lines[each(0..lines.size)]}")
    command.close_input()
    expect command.wait_for_exit(9.8s) is none and command.stderr() == ""
    expect command.wait_for_exit(0.4s) is none and command.stderr() == waiting_message
    expect command.wait_for_exit(30s) is none
    _ = take lock
    expect command.wait_for_exit(1s) == 0 and command.stderr() == waiting_message
  })
}

test "a read that waits behind a change and then for the lock only says so once" with scenarios {
  with_register(three, () => {
    lock = occupy(shared: false)
    change = start_command("plot mark 1 dead")
    wait(1s)
    reader = start_command("plot show 1")
    behind_first = each(6s, 10.1s)
    wait(behind_first)
    change.signal(:kill)
    wait(10.2s - behind_first)
    expect reader.stderr() == waiting_message
    wait(15s)
    _ = take lock
    expect reader.wait_for_exit(1s) == 0 and reader.stderr() == waiting_message
    expect reader.stdout() == "1 0.00 0.00 alive\n"
  })
}
