import server/scenarios { CommandResult, run_command, write_file }
import /src/samples { moving_piece, segment_of, still_segment }
import /src/segment_file
import /src/tool {
  fit_earth, fit_plan, fit_still, fit_update, output_of, prepare, refusal, with_empty_disk,
  with_tables,
}

const minute = "2027-01-01T00:00"
const next_minute = "2027-01-01T00:01"

// Makes the file "a", in which the sail crosses the Earth in 64 seconds, but a correction holds it
// still from 32 to 48. Only the correction's velocities are fitted.
fn prepare_crossing() {
  crossing = """
    time,x,y,z,vx,vy,vz
    {minute}:00Z,-64,0,0,9,9,9
    {minute}:32Z,0,0,0,n/a,,9
    {next_minute}:04Z,64,0,0,9,9,9
    """
  earth = "time,x,y,z\n{minute}:00Z,0,1024,0\n{minute}:32Z,0,992,0\n{next_minute}:04Z,0,960,0\n"
  correction = "vz,time,x,y,z,vx,vy\n0,{minute}:32Z,0,0,8,0,0\n0,{minute}:48Z,0,0,8,0,0\n"

  fit_input = "fit - --tolerance 0.001 --into a"
  fit_sail = "{fit_input} --object sail --center earth"
  exact = CommandResult { stdout: "fitted 3 points with 1 piece; the largest error is 0 km\n" }
  expect run_command(fit_sail, input: crossing) == exact
  expect run_command("{fit_input} --object earth --center sun", input: earth) == exact
  expect run_command("{fit_sail} --velocity-tolerance 1e-6", input: correction) == CommandResult {
    stdout: "fitted 2 points with 1 piece; the largest errors are 0 km and 0 km/s\n",
  }
}

// Answers

test "positions are chained, and come from the segment that was added last" with scenarios {
  with_tables(() => {
    prepare(["{fit_plan} a", "{fit_earth} a", "{fit_update} a"])
    expect output_of("position a SAIL sun 2027-03-05 2027-03-05T00:00:00.000001Z").lines() == [
      "time,x,y,z",
      "2027-03-05T00:00:00Z,104,205,306",
      "2027-03-05T00:00:00.000001Z,101,202,303",
    ]
  })
}

test "a fit wins over an older one that has its bodies the other way round" with scenarios {
  with_tables(() => {
    prepare(["fit update.csv --object sun --center earth --tolerance 1 --into a"])
    prepare(["{fit_plan} a", "{fit_earth} a"])
    expect output_of("position a earth sun 2027-03-04").ends_with(",100,200,300\n")
    expect output_of("position a sun sail 2027-03-04").ends_with(",-101,-202,-303\n")
  })
}

test "a state has the velocities of the links that give its position" with scenarios {
  with_empty_disk(() => {
    prepare_crossing()
    expect output_of("state a sun sail {minute}:56Z {minute}:32Z").lines() == [
      "time,x,y,z,vx,vy,vz",
      "2027-01-01T00:00:56Z,-48,-968,0,-2,1,0",
      "2027-01-01T00:00:32Z,0,-992,-8,0,1,0",
    ]
    expect output_of("state a comet comet 1999-01-01").ends_with("Z,0,0,0,0,0,0\n")
  })
}

// Refusals

test "a time outside the coverage is reported with its missing link" with scenarios {
  with_tables(() => {
    prepare(["{fit_plan} a", "{fit_earth} a"])
    late = "2027-03-07T00:00:00.000001Z"
    link = "earth -> sun (ends 2027-03-07T00:00:00Z)"
    expect run_command("position a sail sun 2027-03-07 {late}")
      == refusal(1, "no position of sail from sun at {late}: missing link: {link}")
  })
}

test "a refusal says which link gives way in a loop" with scenarios {
  with_empty_disk(() => {
    fit_still("earth", "sun", 1, 3, 1024)
    fit_still("earth", "moon", 1, 3, -4096)
    fit_still("moon", "earth", 1, 3, 4096)
    no_position = "no position of earth from sun at 2027-01-02T00:00:00Z"
    reason = "nothing joins earth to sun; earth -> moon gives way in a loop"
    expect run_command("{each("position", "state")} a earth sun 2027-01-02")
      == refusal(1, "{no_position}: missing link: {reason}")
    expect output_of("list a").lines() == [
      "#  object  center  start                 end                   pieces",
      "1  earth   sun     2027-01-01T00:00:00Z  2027-01-03T00:00:00Z       1",
      "2  earth   moon    2027-01-01T00:00:00Z  2027-01-03T00:00:00Z       1",
      "3  moon    earth   2027-01-01T00:00:00Z  2027-01-03T00:00:00Z       1",
    ]
  })
}

test "a sum that overflows is refused, with its reason" with scenarios {
  with_empty_disk(() => {
    write_file("far.csv", "time,x,y,z\n2027-03-01,1e308,0,0\n2027-03-09,1e308,0,0\n")
    fit_far = "fit far.csv --tolerance 1e293 --into a"
    ask = "position a sail sun 2027-03-04"
    no_position = "no position of sail from sun at 2027-03-04T00:00:00Z"
    prepare(["{fit_far} --object sail --center earth", "{fit_far} --object earth --center sun"])
    expect run_command(ask) == refusal(1, "{no_position}: it's too large for 64-bit numbers")
    expect run_command("state a sail sun 2027-03-04") == run_command(ask)

    // This overrides the Earth's link, so the two offsets now cancel.
    prepare(["{fit_far} --object sun --center earth"])
    expect output_of(ask).ends_with(",0,0,0\n")
  })
}

test "a velocity that overflows is refused, though its position is given" with scenarios {
  with_empty_disk(() => {
    write_file("a", segment_file.encode([
      segment_of("sail", "earth", moving_piece(-1, 1, 1e308)),
      segment_of("earth", "sun", moving_piece(-1, 1, 1e308)),
    ]))
    no_velocity = "no velocity of sail from sun at 1970-01-01T00:00:00Z"
    expect run_command("state a sail sun 1970-01-01")
      == refusal(1, "{no_velocity}: it's too large for 64-bit numbers")
    expect output_of("position a sail sun 1970-01-01").ends_with("Z,0,0,0\n")
  })
}

test "a state is refused just as its position is" with scenarios {
  with_tables(() => {
    prepare(["{fit_plan} a", "{fit_earth} a"])
    for (question, exit_code) in [
      ("a sail sun 2027-03-04 2027-03-08", 1),
      ("a sail comet 2027-03-04", 1),
      ("a sail sun 2027-03-32", 2),
      ("a ' sail' sun 2027-03-04", 2),
      ("b sail sun 2027-03-04", 2),
    ] {
      outcome = run_command("state {question}")
      expect outcome.exit_code == exit_code and outcome.stdout == ""
      expect outcome == run_command("position {question}")
    }
  })
}

// Ranges

test "a range has a row at each step, and one at its end" with scenarios {
  with_empty_disk(() => {
    prepare_crossing()
    expect output_of("state a sail sun --from 2027-01-01 --to {next_minute}:04Z --step 24").lines()
      == [
        "time,x,y,z,vx,vy,vz",
        "2027-01-01T00:00:00Z,-64,1024,0,2,-1,0",
        "2027-01-01T00:00:24Z,-16,1000,0,2,-1,0",
        "2027-01-01T00:00:48Z,0,976,8,0,-1,0",
        "2027-01-01T00:01:04Z,64,960,0,2,-1,0",
      ]
    expect output_of("position a earth sail --from {minute}:31.5Z --to {minute}:32Z --step 0.25")
        .lines()
      == [
        "time,x,y,z",
        "2027-01-01T00:00:31.5Z,1,0,0",
        "2027-01-01T00:00:31.75Z,0.5,0,0",
        "2027-01-01T00:00:32Z,0,0,-8",
      ]
  })
}

test "a range prints what its times do, even if they're refused" with scenarios {
  with_empty_disk(() => {
    prepare_crossing()
    ask = "{each("position", "state")} a sail earth"
    expect output_of("{ask} --from {minute}:32Z --to {minute}:32Z --step 1")
      == output_of("{ask} {minute}:32Z")

    tenths = List.filled_by(591, i => "{minute}:{(i / 10).zero_pad(2)}.{i % 10}Z")
    expect output_of("{ask} --from 2027-01-01 --to {minute}:59Z --step 0.1")
      == output_of("{ask} {tenths.join(" ")}")

    late = "{next_minute}:04.000001Z"
    outcome = run_command("{ask} --from 2027-01-01 --to {late} --step 32")
    expect outcome.exit_code == 1
      and outcome.stdout == ""
      and outcome.stderr.contains("missing link")
    expect outcome == run_command("{ask} 2027-01-01 {minute}:32Z {next_minute}:04Z {late}")
  })
}

test "a range may step over a hole in the coverage" with scenarios {
  with_empty_disk(() => {
    write_file("a", segment_file.encode([
      still_segment("sail", "earth", 0, 1, 5.0),
      still_segment("sail", "earth", 2_000_000, 2_000_001, 6.0),
    ]))
    ask = "{each("position", "state")} a sail earth --from 1970-01-01 --to 1970-01-01T00:00:02Z"
    expect output_of("{ask} --step 2").lines().size == 3
    expect run_command("{ask} --step 1").exit_code == 1
  })
}

test "a bad range is refused, with its reason" with scenarios {
  with_tables(() => {
    prepare(["{fit_plan} a"])
    ask = "{each("position", "state")} a sail earth"
    (start, end) = ("--from 2027-01-01", "--to {minute}:02Z")
    together = "--from, --to and --step are needed together"
    either = "give either TIMES, or else --from, --to and --step"
    bad_step = "--step must be seconds above 0, such as 60 or 0.25, in whole microseconds"
    mistakes: List<(Text, Text)> = [
      ("", either),
      ("2027-03-02 {start} {end} --step 1", either),
      ("{start} {end}", together),
      ("{start} --step 1", together),
      ("{end} --step 1", together),
      ("2027-03-02 {start}", together),
      ("2027-03-02 {end}", together),
      ("2027-03-02 --step 1", together),
      ("--from 2027-01-02 {end} --step 1", "--from is after --to"),
      ("{start} {end} --step -1", bad_step),
      ("{start} {end} --step 1.0000005", bad_step),
      ("{start} {end} --step 0.000001", "a range can't have over 2,000,000 rows"),
      (
        "--from 0000-01-01 --to 9999-12-31 --step 0.000001",
        "a range can't have over 2,000,000 rows",
      ),
    ]
    for (options, reason) in mistakes {
      expect run_command("{ask} {options}") == refusal(2, "{reason} (see --help)")
    }

    // Exactly 2,000,000 rows get as far as the missing link.
    expect run_command("{ask} {start} --to {minute}:01.999999Z --step 0.000001").exit_code == 1
  })
}
