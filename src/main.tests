// Tests of what spans several commands. Each command's own tests are in commands/.
import server/scenarios {
  CommandResult, check_concurrent, read_file, read_file_bytes, run_command, write_file,
}
import ./samples { still_segment }
import ./segment_file
import ./tool {
  coasting, fit_earth, fit_plan, fit_update, given_twice, output_of, prepare, refusal,
  with_empty_disk, with_tables,
}

// Commands on the file "a", which is there already.
table Concurrent | arguments: Str {
  add_update     | "{fit_update} a"
  add_earth      | "{fit_earth} a"
  merge          | "merge b --into a"
  list           | "list a"
}

// Commands that would each make the file "new".
table Maker | arguments: Str {
  fit       | "{fit_earth} new"
  other_fit | "{fit_update} new"
  merge     | "merge a --into new"
  extract   | "extract a --from 2027-03-04 --to 2027-03-05 --out new"
}

type File = a | b
type Day = Int where 1 <= it <= 5

type Step =
  | fit(into: File, Day, Day)
  | merge(into: File)        // This adds the other file.
  | extract(File, Day, Day)  // This replaces the file with its extract.

type Steps = List<Step> where it.size <= 8

// What every command does

test "every option of every command is refused if it's given twice" with scenarios {
  with_tables(() => {
    prepare(["{fit_plan} a"])
    write_file("states.csv", coasting)
    before = read_file_bytes("a")
    range = "--from 2027-03-02 --to 2027-03-03"
    tolerances = "--tolerance 0.001 --velocity-tolerance 1"
    command = each(
      "fit states.csv --object sail --center earth {tolerances} --degree 5 --into a",
      "list a",
      "position a sail earth {range} --step 3600",
      "state a sail earth {range} --step 3600",
      "merge a --into b",
      "extract a {range} --object sail --center earth --out b",
    )

    // The help names the options, so a new one can't be left out.
    words = command.words().list()
    for line in output_of("{words[0]} --help").lines().filter(line => line.starts_with("  --")) {
      option = line.trim().cut(' ').0
      at = words.find(option) else panic("the command gives every option")
      other = if option is "--from" | "--to" { "2027-03-02T12:00:00Z" } else { "10" }
      for value in [words[at + 1], other] {
        for again in ["{option} {value}", "{option}={value}"] {
          expect run_command("{command} {again}") == given_twice(option)
          expect run_command("{words[0]} {again} {words[1..].join(" ")}") == given_twice(option)
        }
      }
    }

    expect read_file_bytes("a") == before
    expect read_file_bytes("b") is none and read_file_bytes("10") is none
    prepare([command])
  })
}

test "a file that can't be read is reported, and left alone" with scenarios {
  with_tables(() => {
    write_file("notes", "precious")
    expect run_command("{fit_plan} notes") == refusal(2, "notes: it isn't a segment file")
    expect read_file("notes") == "precious"
    expect run_command("list a") == refusal(2, "a: no such file or folder")
  })
}

test "every command refuses a damaged file, and changes nothing" with scenarios {
  with_tables(() => {
    prepare(["{fit_plan} a", "{fit_update} b"])
    sound = read_file_bytes("b")
    var damaged = read_file_bytes("a") else panic("it was just made")
    damaged[damaged.size - 12] ^= 1  // This is the lowest bit of a coefficient.
    write_file("a", damaged)
    for command in [
      "list a",
      "position a sail earth 2027-03-04",
      "state a sail earth 2027-03-04",
      "{fit_update} a",
      "merge b --into a",
      "merge a --into b",
      "extract a --from 2027-03-04 --to 2027-03-05 --out c",
    ] {
      expect run_command(command)
        == refusal(2, "a: it's damaged or cut short: its checksum doesn't match")
    }

    expect read_file_bytes("a") == damaged and read_file_bytes("b") == sound
    expect read_file_bytes("c") is none
  })
}

test "a file that already has a name with a hidden character can still be used" with scenarios {
  with_tables(() => {
    name = each("moon\u{a0}", "moon\u{200b}", "\u{feff}moon", "mo\u{a0}on")
    write_file("a", segment_file.encode([
      still_segment(name, "earth", 0, 1, 5.0),
      still_segment("moon", name, 0, 1, 2.0),
    ]))
    prepare([
      "{fit_plan} a",
      "merge a --into b",
      "extract b --from 1970-01-01 --to 1970-01-02 --out c",
      "extract b --from 1970-01-01 --to 1970-01-02 --object '{name}' --out object",
      "extract b --from 1970-01-01 --to 1970-01-02 --center '{name}' --out center",
      "merge object center --into d",
    ])
    expect read_file_bytes("d") == read_file_bytes("c")
    for file in ["a", "b", "c"] {
      expect output_of("list {file}").count(name) == 2
      expect output_of("position {file} '{name}' earth 1970-01-01").ends_with(",5,0,0\n")
      expect output_of("position {file} moon '{name}' 1970-01-01").ends_with(",2,0,0\n")
    }
  })
}

// Commands at the same time

test "two commands at once act as if one ran after the other" (
  first: Concurrent,
  second: Concurrent,
) with scenarios {
  with_tables(() => {
    prepare(["{fit_plan} a", "{fit_update} b"])
    check_concurrent(first.arguments, second.arguments, reads: ["list a"])
  })
}

test "so do two commands that would each make the same file" (first: Maker, second: Maker)
    with scenarios {
  with_tables(() => {
    prepare(["{fit_plan} a"])
    check_concurrent(first.arguments, second.arguments, reads: ["list new"])
  })
}

// Commands one after another

test "a correction is merged into its plan, and leaves a hole in an extract" with scenarios {
  with_empty_disk(() => {
    write_file(
      "plan.csv",
      "Z, Note,Time,Y,X\r\n3,\"coast, sail furled\",2027-01-01,2,7000\r\n3,,2027-01-09,2,7000\r\n",
    )
    write_file("fix.csv", "time,x,y,z\n2027-01-03,1024,0,0\n2027-01-04,1032,0,0\n")
    fitted = "fitted 2 points with 1 piece; the largest error is 0 km\n"
    expect output_of("fit plan.csv --object sail --center earth --tolerance 0.001 --into plan.seg")
      == fitted
    outcome = run_command("fit fix.csv --object sail --center sun --tolerance 0.001 --into fix.seg")
    expect outcome.exit_code == 0 and outcome.stdout == fitted
    expect outcome.stderr.starts_with("sail: warning: ")

    expect output_of("merge plan.seg fix.seg --into m.seg") == ""
    expect output_of("position m.seg sail sun 2027-01-03T13:00:00+01:00 2027-01-04")
      == "time,x,y,z\n2027-01-03T12:00:00Z,1028,0,0\n2027-01-04T00:00:00Z,1032,0,0\n"
    expect output_of(
      "extract m.seg --from 2027-01-02 --to 2027-01-05 --center earth --out near.seg"
    ) == ""

    files = ["plan.seg", "fix.seg", "m.seg", "near.seg"]
    before = files.map(file => read_file_bytes("{file}"))
    expect run_command("merge plan.seg ./m.seg --into m.seg")
      == refusal(2, "./m.seg: a file can't be merged into itself")
    expect run_command("extract m.seg --from 2027-01-01 --to 2027-01-09 --out near.seg")
      == refusal(2, "near.seg: it already exists")
    expect files.map(file => read_file_bytes("{file}")) == before

    expect output_of("list near.seg").lines() == [
      "#  object  center  start                        end                          pieces",
      "1  sail    earth   2027-01-02T00:00:00Z         2027-01-02T23:59:59.999999Z       1",
      "2  sail    earth   2027-01-04T00:00:00.000001Z  2027-01-05T00:00:00Z              1",
    ]
  })
}

test "after any commands, each day's position is from the last fit that reached the file" (
  steps: Steps,
) with scenarios {
  with_empty_disk(() => {
    // A plain model has a file's name, and the number of the step that gave each day its position.
    var names: List<Text> = ["a", "b"], winners = [Map<Int, Int>(), Map<Int, Int>()]
    for number, step in steps {
      match step {
        :fit(file, one, other) => if one != other {
          (first, last) = (min(one, other), max(one, other))
          write_file(
            "table",
            "time,x,y,z\n2027-03-0{first},{number},0,0\n2027-03-0{last},{number},0,0",
          )
          prepare([
            "fit table --object sail --center sun --tolerance 1e-6 --into {names[Int(file)]}",
          ])
          for day in first..=last { winners[Int(file)][day] = number }
        }
        :merge(file) => {
          added = copy winners[1 - Int(file)]
          outcome = run_command("merge {names[1 - Int(file)]} --into {names[Int(file)]}")
          expect outcome.exit_code == if added.is_empty() { 2 } else { 0 }
          for day, winner in added { winners[Int(file)][day] = winner }
        }
        :extract(file, one, other) => if not winners[Int(file)].is_empty() {
          (first, last) = (min(one, other), max(one, other))
          var kept = copy winners[Int(file)]
          kept.retain((day, _) => first <= day <= last)
          range = "--from 2027-03-0{first} --to 2027-03-0{last}"
          outcome = run_command("extract {names[Int(file)]} {range} --out part{number}")
          expect outcome.exit_code == if kept.is_empty() { 1 } else { 0 }
          if not kept.is_empty() {
            (names[Int(file)], winners[Int(file)]) = ("part{number}", kept)
          }
        }
      }
    }

    for i, name in names {
      for day in 1..=5 {
        outcome = run_command("position {name} sail sun 2027-03-0{day}")
        if winners[i].get(day) is some(winner) {
          expect outcome
            == CommandResult { stdout: "time,x,y,z\n2027-03-0{day}T00:00:00Z,{winner},0,0\n" }
        } else {
          expect outcome.stdout == ""
            and outcome.exit_code == if winners[i].is_empty() { 2 } else { 1 }
        }
      }
    }
  })
}
