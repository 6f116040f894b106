// These tests run the real main on a simulated machine.
import server/scenarios {
  CommandResult, check_all_or_nothing, check_concurrent, read_file, read_file_bytes, run_command,
  write_file,
}

const fit_plan = "fit plan.csv --object Sail --center Earth --tolerance 0.001 --into"
const fit_update = "fit update.csv --object sail --center earth --tolerance 0.001 --into"
const fit_earth = "fit earth.csv --object earth --center sun --tolerance 0.001 --into"

fn with_tool(scene: fn()) {
  scenarios.run(main, autostart: false, () => {
    write_file("plan.csv", "time,x,y,z\n2027-03-01,1,2,3\n2027-03-09,1,2,3\n")
    write_file("update.csv", "time,x,y,z\n2027-03-03,4,5,6\n2027-03-05,4,5,6\n")
    write_file("earth.csv", "time,x,y,z\n2027-03-02,100,200,300\n2027-03-07,100,200,300\n")
    scene()
  })
}

// Runs a command that has to succeed.
fn output_of(arguments: Str) -> Text {
  outcome = run_command(arguments)
  expect outcome.exit_code == 0 and outcome.stderr == ""
  outcome.stdout
}

fn prepare(commands: [Text]) {
  for command in commands { _ = output_of(command) }
}

fn refusal(exit_code: u8, message: Str) -> CommandResult {
  CommandResult { exit_code, stderr: "sail: {message}\n" }
}

test "each fit adds a segment to the end of the file" with scenarios {
  with_tool(() => {
    expect output_of("{fit_plan} a") == "fitted 2 points with 1 piece; the largest error is 0 km\n"
    prepare(["{fit_earth} a"])
    expect output_of("list a").lines() == [
      "#  object  center  start                 end                   pieces",
      "1  sail    earth   2027-03-01T00:00:00Z  2027-03-09T00:00:00Z       1",
      "2  earth   sun     2027-03-02T00:00:00Z  2027-03-07T00:00:00Z       1",
    ]
  })
}

test "a fit that's refused writes nothing" with scenarios {
  with_tool(() => {
    from_input = "fit - --object sail --center sun --tolerance 1 --into a"
    expect run_command(from_input, input: "time,x,y,z\n")
      == refusal(2, "-: a path needs at least two points")
    expect run_command(from_input, input: [255]) == refusal(2, "-: it isn't UTF-8 text")
    expect run_command(
      from_input,
      input: "time,x,y,z\n2027-03-01,1e308,0,0\n2027-03-02,-1e308,0,0",
    ).exit_code == 1
    for mistake in [
      "--center SAIL", "--tolerance 0", "--tolerance nan", "--tolerance inf", "--degree 0",
      "--degree 33",
    ] {
      expect run_command("{fit_plan} a {mistake}").exit_code == 2
    }

    expect read_file_bytes("a") is none
  })
}

test "a file that can't be read is reported, and left alone" with scenarios {
  with_tool(() => {
    write_file("notes", "precious")
    expect run_command("{fit_plan} notes") == refusal(2, "notes: it isn't a segment file")
    expect read_file("notes") == "precious"
    expect run_command("list a") == refusal(2, "a: no such file or folder")
  })
}

test "whatever fails, a fit adds its whole segment or nothing" with scenarios {
  with_tool(() => {
    prepare(["{fit_plan} a"])
    check_all_or_nothing("{fit_update} a", reads: ["list a"])
  })
}

table Concurrent | arguments: Str {
  add_update     | "{fit_update} a"
  add_earth      | "{fit_earth} a"
  merge          | "merge b --into a"
  list           | "list a"
}

test "two commands at once act as if one ran after the other" (
  first: Concurrent,
  second: Concurrent,
) with scenarios {
  with_tool(() => {
    prepare(["{fit_plan} a", "{fit_update} b"])
    check_concurrent(first.arguments, second.arguments, reads: ["list a"])
  })
}

test "positions are chained, and come from the segment that was added last" with scenarios {
  with_tool(() => {
    prepare(["{fit_plan} a", "{fit_earth} a", "{fit_update} a"])
    expect output_of("position a SAIL sun 2027-03-05 2027-03-05T00:00:00.000001Z").lines() == [
      "time,x,y,z",
      "2027-03-05T00:00:00Z,104,205,306",
      "2027-03-05T00:00:00.000001Z,101,202,303",
    ]
  })
}

test "a time outside the coverage is reported with its missing link" with scenarios {
  with_tool(() => {
    prepare(["{fit_plan} a", "{fit_earth} a"])
    late = "2027-03-07T00:00:00.000001Z"
    link = "earth -> sun (ends 2027-03-07T00:00:00Z)"
    expect run_command("position a sail sun 2027-03-07 {late}")
      == refusal(1, "no position of sail from sun at {late}: missing link: {link}")
  })
}

test "a merge keeps every segment, and the last file wins" with scenarios {
  with_tool(() => {
    prepare(["{fit_plan} plan", "{fit_update} update", "{fit_earth} a"])
    prepare(["merge plan update --into a", "merge update plan --into b"])
    expect output_of("position a sail sun 2027-03-04").ends_with(",104,205,306\n")
    expect output_of("position b sail earth 2027-03-04").ends_with(",1,2,3\n")

    prepare(["{fit_earth} direct", "{fit_plan} direct", "{fit_update} direct"])
    expect read_file_bytes("a") == read_file_bytes("direct")
  })
}

test "a merge with a bad input adds nothing" with scenarios {
  with_tool(() => {
    prepare(["{fit_plan} a", "{fit_update} b"])
    before = read_file_bytes("a")
    expect run_command("merge b plan.csv --into a")
      == refusal(2, "plan.csv: it isn't a segment file")
    expect run_command("merge b ./a --into a")
      == refusal(2, "./a: a file can't be merged into itself")
    expect read_file_bytes("a") == before
  })
}

test "whatever fails, a merge adds every file or none" with scenarios {
  with_tool(() => {
    prepare(["{fit_plan} a", "{fit_update} b", "{fit_earth} c"])
    check_all_or_nothing("merge b c --into a", reads: ["list a"])
  })
}

test "an extract has the range's part of each segment, in order" with scenarios {
  with_tool(() => {
    prepare(["{fit_plan} a", "{fit_update} a", "{fit_earth} a"])
    prepare(["extract a --from 2027-03-06 --to 2027-03-08 --out b"])
    expect output_of("list b").lines() == [
      "#  object  center  start                 end                   pieces",
      "1  sail    earth   2027-03-06T00:00:00Z  2027-03-08T00:00:00Z       1",
      "2  earth   sun     2027-03-06T00:00:00Z  2027-03-07T00:00:00Z       1",
    ]
    expect output_of("position b sail sun 2027-03-07")
      == output_of("position a sail sun 2027-03-07")
    expect run_command("position b sail earth 2027-03-08T00:00:00.000001Z").exit_code == 1
  })
}

test "an extract is never empty, and never replaces a file" with scenarios {
  with_tool(() => {
    prepare(["{fit_plan} a"])
    before = read_file_bytes("a")
    expect run_command("extract a --from 2028-01-01 --to 2028-01-02 --out b")
      == refusal(1, "a has nothing from 2028-01-01T00:00:00Z to 2028-01-02T00:00:00Z")
    expect run_command("extract a --from 2027-03-05 --to 2027-03-04 --out b").exit_code == 2
    expect run_command("extract a --from 2027-03-04 --to 2027-03-05 --out a").exit_code == 2
    expect read_file_bytes("a") == before and read_file_bytes("b") is none
  })
}

test "whatever fails, an extract is whole or isn't there" with scenarios {
  with_tool(() => {
    prepare(["{fit_plan} a"])
    check_all_or_nothing("extract a --from 2027-03-04 --to 2027-03-05 --out b", reads: ["list b"])
  })
}

test "a table that's too sparse is fitted, with a warning" with scenarios {
  with_tool(() => {
    write_file("plan.csv", "time,x,y,z\n2027-03-01,0,0,0\n2027-03-09,8,0,0\n")
    outcome = run_command("{fit_plan} a")
    place = "between the points at 2027-03-01T00:00:00Z and 2027-03-09T00:00:00Z"
    expect outcome.exit_code == 0
    expect outcome.stderr == "sail: warning: {place}, the path may be off by about 8 km\n"
  })
}
