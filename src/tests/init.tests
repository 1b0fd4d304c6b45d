// Which folders `init` starts afresh, which it restores, and which it leaves alone.
import server/scenarios { read_file, remove_file, write_file }
import ./helpers { Sample, expect_error, file_text, grove, three, with_register, write_pending }

test "a folder whose init never finished has no register" with scenarios {
  with_register([], () => {
    remove_file("plot/register.txt")
    if each(false, true) { remove_file("plot/square.txt") }
    expect_error(
      each(Sample.all).line,
      1,
      "there's no register in that folder; start one with init",
    )
  })
}

test "a register that was never finished doesn't keep one for other land from starting"
    with scenarios {
  with_register([], () => {
    remove_file("plot/register.txt")
    _ = grove("init 1 1 5 5")
    expect grove("squares") == "square.txt 1.00 1.00 5.12 0\n"
  })
}

test "init restores lost settings, and doesn't write over the squares" with scenarios {
  with_register(["plant 1 1 1"], () => {
    remove_file("plot/register.txt")
    expect_error("list", 4, "register.txt: it's missing; restore it with the same init as before")
    expect_error("init 1 1 5 5", 4, "square.txt: it should begin with `square 1.00 1.00 5.12`")
    _ = grove("init 0 0 10 10")
    expect grove("list") == "1 1.00 1.00 alive\n"
  })
}

test "init doesn't write over a damaged register.txt" with scenarios {
  with_register(three, () => {
    write_file("plot/register.txt", "")
    expect_error("init 0 0 10 10 --capacity 2", 4, "register.txt: it's cut short")
    expect file_text("register.txt") == ""
  })
}

test "init doesn't take squares that are too small for its land for an empty folder"
    with scenarios {
  with_register(three, () => {
    remove_file("plot/register.txt")
    expect_error("init 0 0 0 0", 4, "square.txt: it's missing")
    expect read_file("plot/register.txt") is none and read_file("plot/square.txt") is none
  })
}

test "init doesn't take a folder with a pending change for an empty one" with scenarios {
  with_register(["plant 1 1 1"], () => {
    write_pending("2 2 2 alive")
    remove_file("plot/register.txt")
    remove_file("plot/square.txt")
    expect_error("init 0 0 10 10", 4, "square.txt: it's missing")
  })
}
