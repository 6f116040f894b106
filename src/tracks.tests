const first_lines = "time,x,y,z\n1970-01-02,1,2,3\n"

fn complaint(text: Str, velocity_tolerance: VelocityTolerance? = none) -> Text {
  _ = parse(text, velocity_tolerance) catch e { return "{e}" }
  "accepted"
}

test "columns are found by name, whatever their case and padding" {
  track =
    parse("Z, vx, Y, X, Time\r\n3, 9, 2, 1, 1970-01-01\r\n\r\n-6e2,9,.5,4,1970-01-01T00:00:01Z")
  expect track.points == [
    Point { time: Time(0), position: vec3(1.0, 2.0, 3.0) },
    Point { time: Time(1_000_000), position: vec3(4.0, 0.5, -600.0) },
  ]
}

test "a repeated or earlier time is refused" {
  expect complaint("{first_lines}{each("1970-01-02", "1970-01-01")},1,2,3")
    == "line 3: the time has to be later than the one before"
}

test "a table that gives no path is refused" {
  expect complaint(each("", "time,x,y,z\n", first_lines)) == "a path needs at least two points"
}

test "a bad cell is reported with its place" {
  expect complaint("{first_lines}1970-01-03,1,{each("NaN", "inf")},3")
    == "line 3: x, y and z have to be finite"
  expect complaint("{first_lines}1970-01-03,1,{each("1e999", "\"1,500\"")},3")
    == "y: must be a number, on line 3"
  expect complaint("{first_lines}soon,1,2,3").starts_with("time: must be a date or a time")
  expect complaint("time,x,y\n1970-01-03,1,2") == "z: there's no column with this name, on line 2"
}

const first_states = "VZ, time, x, y, z, vx, vy\n-9, 1970-01-02, 10, 20, 30, 4, 5\n"

test "velocities are only read when they're asked for" {
  text = "{first_states}8,1970-01-03,1,2,3,6,7"
  track = parse(text, velocity_tolerance: 1.0)
  velocities = try track.velocities
  expect velocities.values == [vec3(4.0, 5.0, -9.0), vec3(6.0, 7.0, 8.0)]
  expect velocities.largest_rate() == 9.0
  expect parse(text).points == track.points and parse(text).velocities is none
}

test "a bad velocity only matters when it's asked for" {
  (cell, reason) = each(
    ("NaN", "line 3: vx, vy and vz have to be finite"),
    ("-inf", "line 3: vx, vy and vz have to be finite"),
    ("n/a", "vy: must be a number, on line 3"),
    ("", "vy: is empty, but must be a number, on line 3"),
  )
  text = "{first_states}8,1970-01-03,1,2,3,6,{cell}"
  expect complaint(text, velocity_tolerance: 1.0) == reason
  expect complaint(text) == "accepted"
}

test "velocities that are asked for need their columns" {
  expect complaint(first_lines, velocity_tolerance: 1.0)
    == "vx: there's no column with this name, on line 2"
}

test "a fault in a point is reported before one in its velocity, and in the same words" {
  text = each(
    "{first_states}n/a,1970-01-03,n/a,2,3,6,7",
    "{first_states}n/a,1970-01-03,inf,2,3,6,7",
    "{first_states}n/a,1970-01-01,1,2,3,6,7",
    "time,x,y,vx,vy,vz\n1970-01-03,1,2,6,7,8",
  )
  expect complaint(text) != "accepted"
  expect complaint(text, velocity_tolerance: 1.0) == complaint(text)
}

table Mark | text: Str {
  quote    | "\""
  comma    | ","
  letter   | "a"
  lf       | "\n"
  cr       | "\r"
  crlf     | "\r\n"
}

type Notes = List<List<Mark>> where 3 <= it.size <= 9

fn text_of(marks: [Mark]) -> Text { marks.map(mark => mark.text).join("") }

// The first row is the header, and row i has x = i.
fn row_with(i: Int, column: Int, note: Str) -> Text {
  var cells: List<Text> = ["time", "x", "y", "z"]
  if i > 0 { cells = ["1970-01-0{i}", "{i}", "0", "0"] }
  cells.insert(column, note)
  cells.join(",")
}

fn check_every_row_is_read(notes: [Text], column: Int, ending: Str) {
  rows = List.filled_by(notes.size, i => row_with(i, column, notes[i]))
  track = parse(rows.join(ending)) catch _ { return }
  expect track.points.map(point => point.position.x)
    == List.filled_by(notes.size - 1, i => F64(i + 1))
}

test "whatever its notes are, a table gives a point for every row, or is refused" (notes: Notes) {
  check_every_row_is_read(notes.map(text_of), each(0, 2, 4), each("\n", "\r\n"))
}

test "so does every table of five rows with stray quotes" {
  choices: List<Text> = ["a", `"`, `""`, `"a`, `a"`]
  notes = List.filled_by(5, _ => each(choices))
  for column in [0, 2, 4] { check_every_row_is_read(notes, column, "\n") }
}

test "quoted notes are refused just if one has a line break, at the line where its row begins" (
  notes: Notes,
) {
  (column, ending, blank_lines) = (each(0, 2, 4), each("\n", "\r\n"), each(0, 1))
  var text: Text = each("", "\u{feff}")
  for i, note in notes {
    row = row_with(i, column, "\"{text_of(note).replace(`"`, `""`)}\"")
    text.add("{ending.repeat(blank_lines)}{row}{ending}")
  }

  if notes.find_where(note => note.any(mark => mark is :lf | :cr | :crlf)) is some(i) {
    expect complaint(text) == line_break_in((i + 1) * (blank_lines + 1))
  } else {
    expect parse(text).points.size == notes.size - 1
  }
}

fn line_break_in(line: Int) -> Text { "line {line}: a quoted cell can't have a line break" }

test "a line break is reported before the faults that follow from it" {
  expect complaint("time,x,y,\"z\n\"\n1970-01-02,1,2,3\n1970-01-03,1,2,3") == line_break_in(1)
  rest = each(
    "1,2,\"3\n\"",
    "1,2,\"\n1970-01-04,1,2,\"",
    "1,2,\"\n1970-01-04,1,\",3",
    "1,2,\"\n1970-01-04,1,2,3\n1970-01-05,1,2,\"3\"",
  )
  expect complaint("{first_lines}1970-01-03,{rest}\n") == line_break_in(3)
}

test "a stray quote that makes no cell is reported as that" {
  expect complaint("{first_lines}1970-01-03,1,2,\"\n1970-01-04,1,2,3\n")
    == "a quote isn't closed, on line 3"
  expect complaint("{first_lines}1970-01-03,1,2,3\"\n1970-01-04,1,2,3\"\n")
    .starts_with("an unquoted cell contains a quote, on line 3")
}
