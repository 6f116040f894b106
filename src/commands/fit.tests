import math { tau }
import server/scenarios {
  CommandResult, check_all_or_nothing, read_file_bytes, run_command, write_file,
}
import /src/samples { hidden_ranges }
import /src/times { Time }
import /src/tool {
  coasting, fit_earth, fit_plan, fit_update, output_of, prepare, refusal, with_empty_disk,
  with_tables,
}

const fit_states =
  "fit - --object sail --center earth --tolerance 0.001 --into a --velocity-tolerance"

// Sets an option of a command, in place of any value that it has there.
fn with_option(command: Str, option: Str, value: Str) -> Text {
  var words = command.words().map(word => Text(word))
  if words.find(option) is some(at) { words.remove_range(at, at + 2) }
  "{words.join(" ")} {option} '{value}'"
}

fn hidden_in(option: Str) -> CommandResult {
  refusal(2, "{option}: the name has an invisible character or an unusual space (see --help)")
}

fn too_fine(smallest: Str) -> CommandResult {
  refusal(1, "the tolerance is too fine: the smallest that this table allows is {smallest} km")
}

fn velocity_too_fine(smallest: Str) -> CommandResult {
  limit = "the smallest that this table allows is {smallest} km/s"
  refusal(1, "the velocity tolerance is too fine: {limit}")
}

// Numbers of up to 15 digits all differ as 64-bit numbers.
type Digits = Int where 1 <= it <= 999_999_999_999_999
type Exponent = Int where -290 <= it <= 290
type Place = Int where 0 <= it <= 2

// The largest of a table's three rows of three numbers. The others are about half its size.
data Largest { digits: Digits, exponent: Exponent, is_negative: Bool, row: Place, column: Place }

fn Largest.rows(self) -> List<Text> {
  var cells = List.filled(3, List.filled(3, "{@digits / 2}e{@exponent}"))
  cells[@row][@column] = "{if @is_negative { -@digits } else { @digits }}e{@exponent}"
  cells.map(row => row.join(","))
}

fn Largest.over_power_of_ten(self, power: Int) -> F64 {
  "{@digits}e{@exponent - power}".to_float() else panic("that's a number")
}

// `command` fits standard input into the file "a", and ends with the name of a tolerance.
fn check_limit(command: Str, rows: Str, limit: F64, refused: CommandResult) {
  expect run_command("{command} {limit.nextafter(0.0)}", input: rows) == refused
  expect read_file_bytes("a") is none
  expect run_command("{command} {limit}", input: rows).exit_code == 0
}

// Saving and reporting

test "each fit adds a segment to the end of the file" with scenarios {
  with_tables(() => {
    expect output_of("{fit_plan} a") == "fitted 2 points with 1 piece; the largest error is 0 km\n"
    prepare(["{fit_earth} a"])
    expect output_of("list a").lines() == [
      "#  object  center  start                 end                   pieces",
      "1  sail    earth   2027-03-01T00:00:00Z  2027-03-09T00:00:00Z       1",
      "2  earth   sun     2027-03-02T00:00:00Z  2027-03-07T00:00:00Z       1",
    ]
  })
}

test "the summary has the largest error of each kind" with scenarios {
  with_empty_disk(() => {
    minute = "2027-01-01T00:00"
    rows = "time,x,y,z,vx,vy,vz\n{minute}:00Z,1,2,3,0,0,0\n{minute}:00.0001Z,1,2,3,0,0.3,-0.4\n"
    expect run_command(with_option("{fit_states} 1", "--tolerance", "1e300"), input: rows).stdout
      .ends_with(" km and 0.5 km/s\n")
  })
}

test "a table that's too sparse is fitted, with a warning" with scenarios {
  with_empty_disk(() => {
    write_file("sparse.csv", "time,x,y,z\n2027-03-01,0,0,0\n2027-03-09,8,0,0\n")
    outcome = run_command("fit sparse.csv --object sail --center earth --tolerance 0.001 --into a")
    place = "between the points at 2027-03-01T00:00:00Z and 2027-03-09T00:00:00Z"
    expect outcome.exit_code == 0
    expect outcome.stderr == "sail: warning: {place}, the path may be off by about 8 km\n"
  })
}

test "whatever fails, a fit adds its whole segment or nothing" with scenarios {
  with_tables(() => {
    prepare(["{fit_plan} a"])
    check_all_or_nothing("{fit_update} a", reads: ["list a"])
  })
}

test "whatever fails, a file that a fit makes is whole or isn't there" with scenarios {
  with_tables(() => check_all_or_nothing("{fit_plan} new", reads: ["list new"]))
}

// Bad tables and options

test "a fit that's refused writes nothing" with scenarios {
  with_tables(() => {
    from_input = "fit - --object sail --center sun --tolerance 1 --into a"
    expect run_command(from_input, input: "time,x,y,z\n")
      == refusal(2, "-: a path needs at least two points")
    expect run_command(from_input, input: [255]) == refusal(2, "-: it isn't UTF-8 text")
    expect run_command(
      with_option(from_input, "--tolerance", each("1", "1e293")),
      input: "time,x,y,z\n2027-03-01,1e308,0,0\n2027-03-02,-1e308,0,0",
    ).exit_code == 1
    for (option, mistake) in [
      ("--center", "SAIL"),
      ("--tolerance", "0"),
      ("--tolerance", "nan"),
      ("--tolerance", "inf"),
      ("--degree", "0"),
      ("--degree", "33"),
    ] {
      expect run_command(with_option("{fit_plan} a", option, mistake)).exit_code == 2
    }

    expect read_file_bytes("a") is none
  })
}

test "a fit of velocities that's refused leaves the file as it was" with scenarios {
  with_tables(() => {
    prepare(["{fit_plan} a"])
    before = read_file_bytes("a")
    expect run_command("{fit_states} 2.9e-11", input: coasting) == velocity_too_fine("3e-11")
    for mistake in ["0", "-1", "nan", "inf", "fast", "1 --degree 1", "1 --degree 2"] {
      expect run_command("{fit_states} {mistake}", input: coasting).exit_code == 2
    }

    for (sound, faulty) in [("vz", "w"), ("-30", "inf"), ("-30", "")] {
      expect run_command("{fit_states} 1", input: coasting.replace(sound, faulty)).exit_code == 2
    }

    expect read_file_bytes("a") == before
    expect run_command("{fit_states} 3e-11 --degree 3", input: coasting).exit_code == 0
  })
}

test "two ditto marks can't swallow a row, and a quoted note is still read" with scenarios {
  with_empty_disk(() => {
    fit_input = "fit - --object sail --center earth --tolerance 0.001 --into a"
    quoted = [
      "time,x,y,z,note",
      `2027-01-01,1024,0,0,"coast, with a 5"" boom"`,
      `2027-01-03,1024,0,0,""""`,
    ]
    expect run_command(fit_input, input: quoted.join("\n"))
      == CommandResult { stdout: "fitted 2 points with 1 piece; the largest error is 0 km\n" }

    before = read_file_bytes("a")
    dittos = [
      "time,x,y,z,note",
      "2027-01-01,1,0,0,coast",
      `2027-01-02,1,0,0,"`,
      `2027-01-03,5000,0,0,"`,
      "2027-01-04,1,0,0,burn",
    ]
    expect run_command(fit_input, input: dittos.join("\n"))
      == refusal(2, "-: line 3: a quoted cell can't have a line break")
    expect read_file_bytes("a") == before
  })
}

// The smallest tolerances

test "too fine a tolerance can't override a good orbit" with scenarios {
  with_empty_disk(() => {
    start = Time.read("2027-01-01") else panic("that's a date")
    var rows = "time,x,y,z\n"
    for hour in 0..=8766 {
      angle = tau * F64(hour) / 8766.0
      (x, y) = (1.496e8 * angle.cos(), 1.496e8 * angle.sin())
      rows.add("{Time(Int(start) + hour * 3_600_000_000)},{x.to_fixed(6)},{y.to_fixed(6)},0\n")
    }

    write_file("year.csv", rows)
    fit_year = "fit year.csv --object earth --center sun --into a --tolerance"
    expect run_command("{fit_year} 1e-6").exit_code == 0
    before = read_file_bytes("a")
    expect run_command("{fit_year} 1e-9") == too_fine("1.496e-7")
    expect read_file_bytes("a") == before
  })
}

test "a table's largest coordinate sets its smallest tolerance" with scenarios {
  with_empty_disk(() => {
    write_file("two.csv", "time,x,y,z\n2027-01-01,0,-1e8,1e8\n2027-01-02,0,-1e8,1e8\n")
    write_file("one.csv", "time,x,y,z\n2027-01-01,0,-1e8,0\n2027-01-02,0,-1e8,0\n")
    write_file("dip.csv", "time,x,y,z\n2027-01-01,1,0,0\n2027-01-02,1,0,-4.5e9\n2027-01-03,1,0,0\n")
    write_file("zeros.csv", "time,x,y,z\n2027-01-01,0,0,0\n2027-01-02,0,0,0\n")
    within = "--object sail --center sun --into a --tolerance"
    exact = "fitted 2 points with 1 piece; the largest error is 0 km\n"
    expect output_of("fit two.csv {within} 1e-7") == exact
    expect output_of("fit zeros.csv {within} 1e-30") == exact
    expect output_of("fit zeros.csv {within} 5e-324") == exact

    before = read_file_bytes("a")
    expect run_command("fit one.csv {within} 9.9e-8") == too_fine("1e-7")
    expect run_command("fit dip.csv {within} 1e-6") == too_fine("0.0000045")
    expect read_file_bytes("a") == before
  })
}

test "any table allows the limit that it prints, and nothing below it" (largest: Largest)
    with scenarios {
  with_empty_disk(() => {
    var rows = "time,x,y,z\n"
    for i, position in largest.rows() { rows.add("2027-01-0{i + 1},{position}\n") }

    limit = largest.over_power_of_ten(15)
    command = "fit - --object sail --center sun --into a --tolerance"
    check_limit(command, rows, limit, too_fine("{limit}"))
  })
}

test "any table allows the velocity limit that it prints, and nothing below it" (largest: Largest)
    with scenarios {
  with_empty_disk(() => {
    var rows = "time,x,y,z,vx,vy,vz\n"
    for i, velocity in largest.rows() { rows.add("2027-01-01T00:00:0{i}Z,0,0,0,{velocity}\n") }

    limit = largest.over_power_of_ten(12)
    tolerances = "--tolerance {largest.over_power_of_ten(6)} --velocity-tolerance"
    command = "fit - --object sail --center earth --into a {tolerances}"
    check_limit(command, rows, limit, velocity_too_fine("{limit}"))
  })
}

// Names

test "a name may have accents and ordinary spaces, and only ASCII's case is ignored"
    with scenarios {
  with_tables(() => {
    prepare(["fit plan.csv --object Šteins --center 'Solar Cruiser' --tolerance 0.001 --into a"])
    expect output_of("position a ŠTEINS 'solar cruiser' 2027-03-01").ends_with(",1,2,3\n")
    for other in ["šteins", "S\u{30c}teins"] {
      outcome = run_command("position a {other} 'solar cruiser' 2027-03-01")
      expect outcome.exit_code == 1 and outcome.stdout == "" and outcome.stderr.contains("missing")
    }
  })
}

test "a fit refuses a name with any kind of space at an end" with scenarios {
  with_tables(() => {
    for name in ["moon ", "moon\u{a0}", "\u{202f}moon", "moon\u{3000}"] {
      for option in ["--object", "--center"] {
        outcome = run_command(with_option("{fit_plan} a", option, name))
        reason = if name == "moon " { "no spaces at its ends" } else { "an unusual space" }
        expect outcome.exit_code == 2 and outcome.stderr.contains(reason)
      }
    }

    expect read_file_bytes("a") is none
  })
}

test "a correction under a pasted name is refused" with scenarios {
  with_tables(() => {
    prepare(["{fit_plan} a"])
    before = read_file_bytes("a")
    for name in ["sail\u{200b}", "\u{feff}sail", "solar\u{a0}cruiser"] {
      for option in ["--object", "--center"] {
        expect run_command(with_option("{fit_update} a", option, name)) == hidden_in(option)
      }
    }

    expect read_file_bytes("a") == before
    expect output_of("list a").lines().size == 2
  })
}

test "a fit says so for each kind of hidden character, anywhere in either name" with scenarios {
  with_tables(() => {
    option = each("--object", "--center")
    for code in hidden_ranges.flat_map(((first, last)) => [first, last]) {
      char = Char.of(code) else panic("that's a character")
      for name in ["{char}Moon", "Mo{char}on", "Moon{char}", "{char}"] {
        expect run_command(with_option("{fit_plan} a", option, name)) == hidden_in(option)
      }
    }

    expect read_file_bytes("a") is none
  })
}
