table Blank | text: Str {
  empty     | ""
  spaces    | " \t"
  windows   | "\r"
  no_break  | "\u{a0}"
}

test "whatever is above an end line or blank below it, a message says how to complete the file" (
  above: List<u8>,
  checksum: Text?,
  below: List<Blank>,
) {
  body = concat([above, "\n"])
  right = "end {crc.crc32(0, body).hex(8)}"
  end = if checksum is some(typed) { "end {typed.replace("\n", "")}" } else { right }
  ending = below.first_items(each(0, 1, below.size)).map(blank => "\n{blank.text}").join("")
  bytes = concat([body, end, ending])
  expect is_complete(bytes) == (end == right and ending == "\n")
  if flaw_in(bytes) is some(flaw) {
    expect flaw.message().contains("`{right}`")
    expect flaw.message().contains("checksum is wrong") == (end != right)
    expect flaw.message().contains("must end with exactly one newline") == (ending != "\n")
  }
}
