const first_lines = "time,x,y,z\n1970-01-02,1,2,3\n"

fn complaint(text: Str) -> Text {
  _ = parse(text) catch e { return "{e}" }
  "accepted"
}

test "columns are found by name, whatever their case and padding" {
  track =
    parse("Z, vx, Y, X, Time\r\n3, 9, 2, 1, 1970-01-01\r\n\r\n-6e2,9,.5,4,1970-01-01T00:00:01Z")
  expect track.points == [
    Point { time: Time(0), position: vec3(1.0, 2.0, 3.0) },
    Point { time: Time(1_000_000), position: vec3(4.0, 0.5, -600.0) },
  ]
}

test "a repeated or earlier time is refused" {
  expect complaint("{first_lines}{each("1970-01-02", "1970-01-01")},1,2,3")
    == "line 3: the time has to be later than the one before"
}

test "a table that gives no path is refused" {
  expect complaint(each("", "time,x,y,z\n", first_lines)) == "a path needs at least two points"
}

test "a bad cell is reported with its place" {
  expect complaint("{first_lines}1970-01-03,1,{each("NaN", "inf")},3")
    == "line 3: x, y and z have to be finite"
  expect complaint("{first_lines}1970-01-03,1,{each("1e999", "\"1,500\"")},3")
    == "y: must be a number, on line 3"
  expect complaint("{first_lines}soon,1,2,3").starts_with("time: must be a date or a time")
  expect complaint("time,x,y\n1970-01-03,1,2") == "z: there's no column with this name, on line 2"
}
