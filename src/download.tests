import io
import system { FakeDisk }
import ./examples { assignment, position, position_header }
import ./input

with Fs, Disk, FileInfo, FileControl = FakeDisk.new()

const minute = "1970-01-01T00:01:00Z"
const good = "A,1970-01-01T00:01:00Z,-43.5,172.6\n"

fn lines_in(contents: [u8], kind: Kind = :position) -> List<Line> {
  io.save("in", contents)
  var download = Download("in"), lines = List<Line>()
  download.read(kind, line => lines.push(line))
  lines
}

fn good_line() -> Line { :row(:position(position("A", 1))) }

fn bad(line: Size, reason: Str) -> Line { :bad(BadLine { file: "in", line, reason }) }

test "reads records in any order, by the file's own header" {
  contents = "paddock,note,collar,start,expiry\n"
    + "North,wet,B,{minute},{minute}\n,,,,\nYard,,A,{minute},{minute}"
  expect lines_in(contents, :assignment) == [
    :row(:assignment(assignment("B", 1, 1, "North"))),
    :row(:assignment(assignment("A", 1, 1, "Yard"))),
  ]
}

test "a line of only commas is blank, wherever it is" {
  commas = ",".repeat(each(1, 3, 9))
  blank = commas + each("\n", "\r\n")
  contents = each("", "\u{feff}") + blank + position_header + blank + good + blank + "x\n" + commas
  wrong_size = "a row has a different number of cells than the header"
  expect lines_in(contents) == [good_line(), bad(6, wrong_size)]
}

test "a line that has more than commas isn't blank" {
  line = each(", ,,\n", "\"\",,,\n", "\u{feff},,,\n", ",,,\r")
  expect lines_in(position_header + line) is [:bad(BadLine { line: 2, .. })]
}

test "a byte-order mark is only dropped from the first line" {
  contents = each("\n", ",,,\n") + "\u{feff}" + position_header
  expect lines_in(contents) == [bad(2, "expected a header with a collar column")]
}

test "a position has no fix only if both coordinates are empty, and the rest is good" {
  (cells, expected) = each(
    ("A,{minute},,", Line.no_fix),
    ("A,{minute},\"\",\"\"", Line.no_fix),
    ("A,{minute},,1", bad(2, "latitude: must be a number from -90 to 90")),
    ("A,{minute},1,", bad(2, "longitude: must be a number from -180 to 180")),
    ("A,{minute}, , ", bad(2, "latitude: must be a number from -90 to 90")),
    (",{minute},,", bad(2, "collar: can't be empty")),
    ("A ,{minute},,", bad(2, "collar: can't begin or end with a space, a tab or a no-break space")),
    ("A\u{200b},{minute},,", bad(2, "collar: can't contain a hidden character")),
    ("A,noon,,", bad(2, "time: must be a date and time, such as 2026-01-02T03:04:05Z")),
  )
  expect lines_in("{position_header}{cells}\n{good}") == [expected, good_line()]
}

test "a bad header is one bad line, and the rest is skipped" {
  (contents, reason) = each(
    ("", "expected a header with a collar column"),
    ("collar,time,lat,lon\nx\n{good}", "expected a header with a latitude column"),
    ("time,{position_header}{good}", "two columns have the same name"),
    ("\"{position_header}{position_header}{good}", "a quote isn't closed"),
  )
  expect lines_in(contents) == [bad(1, reason)]
}

// Ways to spoil a line. Some of them undo each other.
table Damage | bytes: List<u8> {
  quote      | ['"']
  comma      | [',']
  space      | [' ']
  cr         | ['\r']
  not_utf8   | [0xff]
  mark       | [0xef, 0xbb, 0xbf]
}

// What `join` makes of the line when it's the only record in its file.
fn judged_by_join(line: [u8], number: Size) -> Line {
  io.save("in", concat([position_header, "\n".repeat(number - 2), line]))
  file = input.open<Position>("in", Prefix {}) catch BadLine(refused) { return :bad(refused) }
  :row(:position(file.next else panic("the line isn't blank")))
}

test "each line is judged as join judges it, whatever came before it" (
  damages: List<List<(Damage, Size)>>,
) {
  var contents = copy position_header.bytes, expected = List<Line>()
  for i, changes in damages {
    var line = copy good.trim().bytes
    for (damage, place) in changes.first_items(3) {
      at = place % (line.size + 1)
      line = concat([line[..at], damage.bytes, line[at..]])
    }

    line.push('\n')
    contents.extend(line)
    expected.push(judged_by_join(line, i + 2))
  }

  expect lines_in(contents) == expected
}
