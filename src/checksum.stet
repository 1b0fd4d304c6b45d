// The last line of each of a register's files. It has a checksum of the lines above it, which shows
// whether the file is complete.
import crc

// Why a file isn't complete. If it has an end line at all, the advice says how it should end.
pub type Flaw = cut_short | wrong_ending(advice: Text)

pub fn Flaw.message(self) -> Text {
  match self {
    :cut_short => "it's cut short"
    :wrong_ending(advice) => advice
  }
}

fn end_line(body: [u8]) -> Text { "end {crc.crc32(0, body).hex(8)}" }

// Returns the whole text of a complete file.
pub fn sealed(heading: Str, lines: Str) -> Text {
  body = "{heading}\n{lines}"
  "{body}{end_line(body)}\n"
}

// Returns what's before the last line that isn't blank, that line, and what's after it.
fn around_last_line(bytes: [u8]) -> ([u8], [u8], [u8]) {
  var stop = bytes.size
  while bytes[..stop].find_last('\n') is some(newline) {
    line = bytes[newline + 1..stop]
    if line.utf8()?.is_blank() != true { return (bytes[..newline + 1], line, bytes[stop..]) }
    stop = newline
  }

  ([], bytes[..stop], bytes[stop..])
}

// Returns all that comes before the end line, without checking it.
pub fn body_of(bytes: [u8]) -> [u8] { around_last_line(bytes).0 }

// Returns none if the file is complete.
pub fn flaw_in(bytes: [u8]) -> Flaw? {
  (body, end, ending) = around_last_line(bytes)
  if not end.starts_with("end ") { return :cut_short }

  expected = end_line(body)
  has_one_newline = ending == "\n".bytes
  if not body.is_empty() and end == expected.bytes and has_one_newline { return none }

  var advice = ""
  if body.is_empty() {
    advice.add("it has no heading; ")
  } else if end != expected.bytes {
    advice.add("its checksum is wrong; ")
  }

  advice.add("its lines add up to `{expected}`")
  if not has_one_newline {
    advice.add(", and the file must end with exactly one newline")
  }

  :wrong_ending(advice)
}

pub fn is_complete(bytes: [u8]) -> Bool { flaw_in(bytes) is none }
