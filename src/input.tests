import system { FakeDisk }
import ./examples { assignment, assignment_header, position, position_header }
import ./records { Assignment, Position }

with Fs, Disk, FileInfo, FileControl = FakeDisk.new()

fn read_all<T: csv.Csv + Named + Owned + Copy>(contents: [u8]) -> List<T> {
  io.save("in", contents)
  var input = open<T>("in", Prefix {}), found = List<T>()
  while input.next is some(record) {
    found.push(record)
    input.advance()
  }

  found
}

fn refusal<T: csv.Csv + Named + Owned + Copy>(contents: [u8]) -> Text {
  _ = read_all<T>(contents) catch BadLine(bad) { return "{bad.line}: {bad.reason}" }
  "accepted"
}

test "reads a spreadsheet's export" {
  contents = "\u{feff}paddock,note,collar,start,expiry\r\n\r\n"
    + "\"North, \"\"top\"\"\",wet,A,1970-01-01T00:01:00Z,1970-01-01T12:02:00+12:00"
  expect read_all<Assignment>(contents) == [assignment("A", 1, 2, "North, \"top\"")]
}

test "reads positions, or just a header" {
  expect read_all<Position>(position_header).is_empty()
  expect read_all<Position>(position_header + "A,1970-01-01T00:01:00Z,-43.5,172.6\n")
    == [position("A", 1)]
}

test "other columns are ignored, even if they share a name" {
  contents =
    "collar,time,latitude,unit,longitude,unit\nA,1970-01-01T00:01:00Z,-43.5,deg,172.6,deg\n"
  expect read_all<Position>(contents) == [position("A", 1)]
}

table Extra | heading: Str {
  unnamed   | ""
  note      | "note"
  capital   | "Time"
  time      | "time"
}

test "only the columns that are used matter, and each has to be there just once" (
  extras: List<(Extra, Size)>,
) {
  var headings: List<Text> = ["collar", "time", "latitude", "longitude"]
  var cells: List<Text> = ["A", "1970-01-01T00:01:00Z", "-43.5", "172.6"]
  for (extra, place) in extras {
    at = place % (headings.size + 1)
    headings.insert(at, extra.heading)
    cells.insert(at, "2027-01-01T00:00:00Z")
  }

  contents = "{headings.join(",")}\n{cells.join(",")}\n"
  if extras.any(((extra, _)) => extra is :time) {
    expect refusal<Position>(contents) == "1: two columns have the same name"
  } else {
    expect read_all<Position>(contents) == [position("A", 1)]
  }
}

test "a missing or wrong header is refused" {
  expect refusal<Position>("") == "1: expected a header with a collar column"
  expect refusal<Position>(assignment_header) == "1: expected a header with a time column"
}

test "a bad position is refused with its line" {
  not_a_time = "time: must be a date and time, such as 2026-01-02T03:04:05Z"
  cases: List<(Str, Str)> = [
    (",2027-01-01T00:00:00Z,1,2", "collar: can't be empty"),
    ("A,2027-02-30T00:00:00Z,1,2", not_a_time),
    ("A,2027-01-01T00:00:00,1,2", not_a_time),
    ("A,2027-01-01T00:00:00Z,90.1,2", "latitude: must be a number from -90 to 90"),
    ("A,2027-01-01T00:00:00Z,-90.1,2", "latitude: must be a number from -90 to 90"),
    ("A,2027-01-01T00:00:00Z,1,180.1", "longitude: must be a number from -180 to 180"),
    ("A,2027-01-01T00:00:00Z,1,2\rB,2027-01-01T00:00:00Z,1,2", "a CR isn't followed by an LF"),
    ("A,2027-01-01T00:00:00Z,1,NaN", "longitude: must be a number from -180 to 180"),
    ("A,2027-01-01T00:00:00Z,1", "a row has a different number of cells than the header"),
    ("\"A,2027-01-01T00:00:00Z,1,2\nB\",2027-01-01T00:00:00Z,1,2", "a quote isn't closed"),
  ]

  for (line, reason) in cases {
    expect refusal<Position>("{position_header}\n{line}\n") == "3: {reason}"
  }
}

test "a bad assignment is refused with its line" {
  backward = "A,2027-01-02T00:00:00Z,2027-01-01T00:00:00Z,North"
  expect refusal<Assignment>(assignment_header + backward) == "2: the expiry is before the start"
  no_expiry = "A,2027-01-01T00:00:00Z,,North"
  no_paddock = "A,2027-01-01T00:00:00Z,2027-01-02T00:00:00Z,"
  expect refusal<Assignment>(assignment_header + no_expiry).starts_with("2: expiry: ")
  expect refusal<Assignment>(assignment_header + no_paddock) == "2: paddock: can't be empty"
  expect refusal<Assignment>(concat([assignment_header, [0xff]])) == "2: the data isn't valid UTF-8"
}

// Some of these share a byte with the no-break space, which is C2 A0.
table Piece      | text: Str  | is_space: Bool {
  letter         | "A"        | false
  space          | " "        | true
  tab            | "\t"       | true
  no_break_space | "\u{a0}"   | true
  a_grave        | "\u{e0}"   | false
  degree         | "\u{b0}"   | false
  em_space       | "\u{2003}" | false
}

// In each column of names, the cell has to be refused for this reason, or else be read as `name`.
fn expect_name(cell: Str, name: Str, refused: Str?) {
  times = "1970-01-01T00:01:00Z,1970-01-01T00:02:00Z"
  positions = position_header + position_line(cell)
  by_collar = "{assignment_header}{cell},{times},North"
  by_paddock = "{assignment_header}A,{times},{cell}"
  if refused is some(reason) {
    expect refusal<Position>(positions) == "2: collar: {reason}"
    expect refusal<Assignment>(by_collar) == "2: collar: {reason}"
    expect refusal<Assignment>(by_paddock) == "2: paddock: {reason}"
  } else {
    expect read_all<Position>(positions) == [position(name, 1)]
    expect read_all<Assignment>(by_collar) == [assignment(name, 1, 2, "North")]
    expect read_all<Assignment>(by_paddock) == [assignment("A", 1, 2, name)]
  }
}

test "a name is read as written, unless it begins or ends with a space" (pieces: List<Piece>) {
  [first, ..] = pieces else return
  name = pieces.map(piece => piece.text).join("")
  is_stray = first.is_space or pieces[pieces.size - 1].is_space
  reason = "can't begin or end with a space, a tab or a no-break space"
  expect_name(each("{name}", "\"{name}\""), name, if is_stray { reason } else { none })
}

test "a name is read as written, unless it has a hidden character anywhere" {
  // The last ones are the neighbors of U+200B and U+FEFF, and others that share bytes with them.
  others = [0x200a, 0x200b, 0x200c, 0x300b, 0xfefe, 0xfeff, 0xff00, 0xfffd, 0x1feff, 0x2000b]
  code = each(List.filled_by(0x100, i => i) + others)
  character = Char.of(u32(code)) else panic("it's a character")
  name = each("{character}AB", "A{character}B", "AB{character}", "{character}")
  is_quoted = each(true, false)
  is_stray = character is ' ' | '\t' | '\u{a0}' and name != "A{character}B"
  is_syntax = character is '\n' | '"' or (not is_quoted and character is ',' | '\r')
  if is_stray or is_syntax { return }  // Other tests have these.

  cell = if is_quoted { "\"{name}\"" } else { name }
  is_hidden = (code <= 0x1f and code != 9) or code is 0x7f | 0x200b | 0xfeff
  expect_name(cell, name, if is_hidden { "can't contain a hidden character" } else { none })
}

test "a line break in a name is refused as bad CSV, unless it's a quoted CR" {
  (cell, reason) = each(
    ("A\rB", "a CR isn't followed by an LF"),
    ("A\nB", "a row has a different number of cells than the header"),
    ("\"A\nB\"", "a quote isn't closed"),
  )
  expect refusal<Position>(position_header + position_line(cell)) == "2: {reason}"
}

fn position_line(collar: Str) -> Text { "{collar},1970-01-01T00:01:00Z,-43.5,172.6" }

// Returns the place after the first `count` positions.
fn place_after(contents: Str, count: Int) -> Prefix {
  io.save("in", contents)
  var input = open<Position>("in", Prefix {})
  for _ in 0..count { input.advance() }
  input.taken
}

test "resumes at any record, whatever lies between them" {
  collars = ["A", "B", "C"]
  gap = each("\n", "\r\n", "\n\n\r\n")
  contents = "\u{feff}\n{position_header}" + collars.map(position_line).join(gap) + each("", gap)
  count = each(0..=3)
  resumed = open<Position>("in", place_after(contents, count))
  expect resumed.next == collars.get(count).map(collar => position(collar, 1))
}

test "only the first byte-order mark is dropped, wherever the reading starts" {
  contents = "\u{feff}{position_header}{position_line("A")}\n"
  place = place_after(contents, 1)
  io.save("in", contents + position_line("\u{feff}B"))
  expect open<Position>("in", place) fails BadLine {
    line: 3,
    reason: "collar: can't contain a hidden character",
    ..,
  }
}

test "a resumed file still counts lines from its start" {
  var resumed = open<Position>(
    "in",
    place_after("{position_header}{position_line("A")}\n{position_line("B")}\nbad", 1),
  )
  expect resumed.advance() fails BadLine { line: 4, .. }
}

test "a change to what was taken is noticed" {
  contents = position_header + position_line("A")
  place = place_after(contents, 1)
  io.save("in", each(position_header + position_line("B"), contents + "5", copy position_header))
  expect open<Position>("in", place) fails InputChanged { file: "in" }
}

test "a file that's edited while it's open is noticed" {
  io.save("in", position_header)
  input = open<Position>("in", Prefix {})
  input.fail_if_edited()
  io.open_to_write("in").add(position_line("A"))
  expect input.fail_if_edited() fails io.Error { reason: :changed, .. }
}

test "a folder is refused as a folder" {
  io.make_folders("in")
  expect open<Position>("in", Prefix {}) fails io.Error { reason: :is_folder, .. }
}
