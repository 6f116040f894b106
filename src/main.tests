// These tests run the real main on a simulated machine.
import file_details
import server/scenarios {
  CommandResult, check_all_or_nothing, check_concurrent, main_host, read_file, read_file_bytes,
  run_command, write_file,
}
import sim
import ./samples { still_segment }
import ./tool {
  coasting, fit_earth, fit_plan, fit_still, fit_update, given_twice, output_of, prepare, refusal,
  with_empty_disk, with_tables,
}

test "a file that already has such a name can still be used" with scenarios {
  with_tables(() => {
    name = each("moon\u{a0}", "moon\u{200b}", "\u{feff}moon", "mo\u{a0}on")
    write_file("a", segment_file.encode([
      still_segment(name, "earth", 0, 1, 5.0),
      still_segment("moon", name, 0, 1, 2.0),
    ]))
    prepare([
      "{fit_plan} a",
      "merge a --into b",
      "extract b --from 1970-01-01 --to 1970-01-02 --out c",
      "extract b --from 1970-01-01 --to 1970-01-02 --object '{name}' --out object",
      "extract b --from 1970-01-01 --to 1970-01-02 --center '{name}' --out center",
      "merge object center --into d",
    ])
    expect read_file_bytes("d") == read_file_bytes("c")
    for file in ["a", "b", "c"] {
      expect output_of("list {file}").count(name) == 2
      expect output_of("position {file} '{name}' earth 1970-01-01").ends_with(",5,0,0\n")
      expect output_of("position {file} moon '{name}' 1970-01-01").ends_with(",2,0,0\n")
    }
  })
}

test "a file that can't be read is reported, and left alone" with scenarios {
  with_tables(() => {
    write_file("notes", "precious")
    expect run_command("{fit_plan} notes") == refusal(2, "notes: it isn't a segment file")
    expect read_file("notes") == "precious"
    expect run_command("list a") == refusal(2, "a: no such file or folder")
  })
}

table Concurrent | arguments: Str {
  add_update     | "{fit_update} a"
  add_earth      | "{fit_earth} a"
  merge          | "merge b --into a"
  list           | "list a"
}

test "two commands at once act as if one ran after the other" (
  first: Concurrent,
  second: Concurrent,
) with scenarios {
  with_tables(() => {
    prepare(["{fit_plan} a", "{fit_update} b"])
    check_concurrent(first.arguments, second.arguments, reads: ["list a"])
  })
}

table Maker | arguments: Str {
  fit       | "{fit_earth} new"
  other_fit | "{fit_update} new"
  merge     | "merge a --into new"
  extract   | "extract a --from 2027-03-04 --to 2027-03-05 --out new"
}

test "so do two commands that would each make the same file" (first: Maker, second: Maker)
    with scenarios {
  with_tables(() => {
    prepare(["{fit_plan} a"])
    check_concurrent(first.arguments, second.arguments, reads: ["list new"])
  })
}

test "every command refuses a damaged file, and changes nothing" with scenarios {
  with_tables(() => {
    prepare(["{fit_plan} a", "{fit_update} b"])
    sound = read_file_bytes("b")
    var damaged = read_file_bytes("a") else panic("it was just made")
    damaged[damaged.size - 12] ^= 1  // This is the lowest bit of a coefficient.
    write_file("a", damaged)
    for command in [
      "list a",
      "position a sail earth 2027-03-04",
      "state a sail earth 2027-03-04",
      "{fit_update} a",
      "merge b --into a",
      "merge a --into b",
      "extract a --from 2027-03-04 --to 2027-03-05 --out c",
    ] {
      expect run_command(command)
        == refusal(2, "a: it's damaged or cut short: its checksum doesn't match")
    }

    expect read_file_bytes("a") == damaged and read_file_bytes("b") == sound
    expect read_file_bytes("c") is none
  })
}

test "a merge keeps every segment, and the last file wins" with scenarios {
  with_tables(() => {
    prepare(["{fit_plan} plan", "{fit_update} update", "{fit_earth} a"])
    prepare(["merge plan update --into a", "merge update plan --into b"])
    expect output_of("position a sail sun 2027-03-04").ends_with(",104,205,306\n")
    expect output_of("position b sail earth 2027-03-04").ends_with(",1,2,3\n")

    prepare(["{fit_earth} direct", "{fit_plan} direct", "{fit_update} direct"])
    expect read_file_bytes("a") == read_file_bytes("direct")
  })
}

test "a merge with a bad input adds nothing" with scenarios {
  with_tables(() => {
    prepare(["{fit_plan} a", "{fit_update} b"])
    before = read_file_bytes("a")
    expect run_command("merge b plan.csv --into a")
      == refusal(2, "plan.csv: it isn't a segment file")
    expect run_command("merge b ./a --into a")
      == refusal(2, "./a: a file can't be merged into itself")
    expect read_file_bytes("a") == before
  })
}

test "a correction that's saved during a merge into itself isn't undone" with scenarios {
  with_tables(() => {
    prepare(["{fit_plan} a"])
    operation = each(1..=40)
    (outcome, corrected) = sim.pause_at_file_operation(
      operation,
      1m,
      () => run_command("merge a --into a"),
      _ => output_of("{fit_update} a"),
    )

    if operation == 40 { expect corrected is none }  // So no operation was left out.
    expect outcome == refusal(2, "a: a file can't be merged into itself")
    if corrected is not none {
      expect output_of("position a sail earth 2027-03-04").ends_with(",4,5,6\n")
    }
  })
}

test "by any name, and beside any other command, a merge into itself adds nothing" with scenarios {
  with_tables(() => {
    prepare(["{fit_update} b"])
    main_host().run_function(() => {
      io.make_folders("folder")
      file_details.make_symlink("new", "link")
      file_details.make_symlink(".", "here")
    })

    // Otherwise the other command makes the file, and until then the link leads nowhere.
    is_there = each(true, false)
    if is_there { prepare(["{fit_plan} new"]) }
    merge = each(
      "new --into new",
      "b ./new --into new",
      "new b --into folder/../new",
      "link --into new",
      "new --into link",
      "link --into here/new",
    )
    other = each(
      "{fit_update} new",
      "merge b --into link",
      "extract b --from 2027-03-04 --to 2027-03-05 --out new",
    )
    expect run_command("merge {merge}").exit_code == 2
    check_concurrent("merge {merge}", other, reads: ["list new"])
  })
}

test "whatever fails, a merge adds every file or none" with scenarios {
  with_tables(() => {
    prepare(["{fit_plan} a", "{fit_update} b", "{fit_earth} c"])
    check_all_or_nothing("merge b c --into a", reads: ["list a"])
  })
}

test "an extract has the range's part of each segment, in order" with scenarios {
  with_tables(() => {
    prepare(["{fit_plan} a", "{fit_update} a", "{fit_earth} a"])
    prepare(["extract a --from 2027-03-06 --to 2027-03-08 --out b"])
    expect output_of("list b").lines() == [
      "#  object  center  start                 end                   pieces",
      "1  sail    earth   2027-03-06T00:00:00Z  2027-03-08T00:00:00Z       1",
      "2  earth   sun     2027-03-06T00:00:00Z  2027-03-07T00:00:00Z       1",
    ]
    expect output_of("position b sail sun 2027-03-07")
      == output_of("position a sail sun 2027-03-07")
    expect run_command("position b sail earth 2027-03-08T00:00:00.000001Z").exit_code == 1
  })
}

test "an extract is never empty, and never replaces a file" with scenarios {
  with_tables(() => {
    prepare(["{fit_plan} a"])
    before = read_file_bytes("a")
    expect run_command("extract a --from 2028-01-01 --to 2028-01-02 --out b")
      == refusal(1, "a has nothing from 2028-01-01T00:00:00Z to 2028-01-02T00:00:00Z")
    expect run_command("extract a --from 2027-03-05 --to 2027-03-04 --out b").exit_code == 2
    expect run_command("extract a --from 2027-03-04 --to 2027-03-05 --out a").exit_code == 2
    expect read_file_bytes("a") == before and read_file_bytes("b") is none
  })
}

const extract_days = "extract a --from 2027-01-02 --to 2027-01-05"

fn prepare_mission() {
  fit_still("sail", "earth", 1, 3, 7000)
  fit_still("chaser", "earth", 1, 6, 8000)
  fit_still("sail", "sun", 4, 6, 1024)
}

test "an extract takes one object, one center or both" with scenarios {
  with_empty_disk(() => {
    prepare_mission()
    header = "#  object  center  start                 end                   pieces"
    first = "1  sail    earth   2027-01-02T00:00:00Z  2027-01-03T00:00:00Z       1"
    expect output_of("{extract_days} --object SAIL --out sail") == ""
    expect output_of("list sail").lines()
      == [header, first, "2  sail    sun     2027-01-04T00:00:00Z  2027-01-05T00:00:00Z       1"]
    expect output_of("{extract_days} --center Earth --out near") == ""
    expect output_of("list near").lines()
      == [header, first, "2  chaser  earth   2027-01-02T00:00:00Z  2027-01-05T00:00:00Z       1"]
    expect output_of("{extract_days} --object sail --center earth --out both") == ""
    expect output_of("list both").lines() == [header, first]
  })
}

test "an extract by name doesn't bring the center's own links" with scenarios {
  with_empty_disk(() => {
    prepare_mission()
    fit_still("earth", "sun", 1, 6, 100)
    prepare(["{extract_days} {each("--object sail", "--center earth")} --out b"])
    expect output_of("position a sail sun 2027-01-02").ends_with(",7100,0,0\n")
    expect output_of("position b sail earth 2027-01-02").ends_with(",7000,0,0\n")
    outcome = run_command("position b sail sun 2027-01-02")
    expect outcome.exit_code == 1 and outcome.stderr.contains("missing link")
  })
}

test "an extract with nothing to take gives its range and its names" with scenarios {
  with_empty_disk(() => {
    prepare_mission()
    ask = "{extract_days} --out b"
    nothing = "a has nothing from 2027-01-02T00:00:00Z to 2027-01-05T00:00:00Z"
    expect run_command("{ask} --object earth") == refusal(1, "{nothing} for earth")
    expect run_command("{ask} --center sail") == refusal(1, "{nothing} that's measured from sail")
    expect run_command("{ask} --object chaser --center sun")
      == refusal(1, "{nothing} for chaser that's measured from sun")

    fit_still("chaser", "sun", 2, 5, 2048)
    overridden = "except what newer segments override"
    expect run_command("{ask} --object chaser --center earth")
      == refusal(1, "{nothing} for chaser that's measured from earth, {overridden}")
    expect read_file_bytes("b") is none
  })
}

test "an extract refuses a bad name, or the same body for both" with scenarios {
  with_empty_disk(() => {
    prepare_mission()
    expect run_command("{extract_days} --object Sail --center SAIL --out b")
      == refusal(2, "an object can't be its own center (see --help)")
    for mistake in ["--object ''", "--center ' earth'"] {
      expect run_command("{extract_days} {mistake} --out b").exit_code == 2
    }

    expect read_file_bytes("b") is none
  })
}

test "an extract of two objects is refused, and doesn't drop one" with scenarios {
  with_empty_disk(() => {
    prepare_mission()
    expect run_command("{extract_days} --object sail --object chaser --out b")
      == given_twice("--object")
    expect read_file_bytes("b") is none
  })
}

test "every option of every command is refused if it's given twice" with scenarios {
  with_tables(() => {
    prepare(["{fit_plan} a"])
    write_file("states.csv", coasting)
    before = read_file_bytes("a")
    range = "--from 2027-03-02 --to 2027-03-03"
    tolerances = "--tolerance 0.001 --velocity-tolerance 1"
    command = each(
      "fit states.csv --object sail --center earth {tolerances} --degree 5 --into a",
      "list a",
      "position a sail earth {range} --step 3600",
      "state a sail earth {range} --step 3600",
      "merge a --into b",
      "extract a {range} --object sail --center earth --out b",
    )

    // The help names the options, so a new one can't be left out.
    words = command.words().list()
    for line in output_of("{words[0]} --help").lines().filter(line => line.starts_with("  --")) {
      option = line.trim().cut(' ').0
      at = words.find(option) else panic("the command gives every option")
      other = if option is "--from" | "--to" { "2027-03-02T12:00:00Z" } else { "10" }
      for value in [words[at + 1], other] {
        for again in ["{option} {value}", "{option}={value}"] {
          expect run_command("{command} {again}") == given_twice(option)
          expect run_command("{words[0]} {again} {words[1..].join(" ")}") == given_twice(option)
        }
      }
    }

    expect read_file_bytes("a") == before
    expect read_file_bytes("b") is none and read_file_bytes("10") is none
    prepare([command])
  })
}

test "whatever fails, an extract is whole or isn't there" with scenarios {
  with_tables(() => {
    prepare(["{fit_plan} a"])
    check_all_or_nothing("extract a --from 2027-03-04 --to 2027-03-05 --out b", reads: ["list b"])
  })
}

test "a correction is merged into its plan, and leaves a hole in an extract" with scenarios {
  with_empty_disk(() => {
    write_file(
      "plan.csv",
      "Z, Note,Time,Y,X\r\n3,\"coast, sail furled\",2027-01-01,2,7000\r\n3,,2027-01-09,2,7000\r\n",
    )
    write_file("fix.csv", "time,x,y,z\n2027-01-03,1024,0,0\n2027-01-04,1032,0,0\n")
    fitted = "fitted 2 points with 1 piece; the largest error is 0 km\n"
    expect output_of("fit plan.csv --object sail --center earth --tolerance 0.001 --into plan.seg")
      == fitted
    outcome = run_command("fit fix.csv --object sail --center sun --tolerance 0.001 --into fix.seg")
    expect outcome.exit_code == 0 and outcome.stdout == fitted
    expect outcome.stderr.starts_with("sail: warning: ")

    expect output_of("merge plan.seg fix.seg --into m.seg") == ""
    expect output_of("position m.seg sail sun 2027-01-03T13:00:00+01:00 2027-01-04")
      == "time,x,y,z\n2027-01-03T12:00:00Z,1028,0,0\n2027-01-04T00:00:00Z,1032,0,0\n"
    expect output_of(
      "extract m.seg --from 2027-01-02 --to 2027-01-05 --center earth --out near.seg"
    ) == ""

    files = ["plan.seg", "fix.seg", "m.seg", "near.seg"]
    before = files.map(file => read_file_bytes("{file}"))
    expect run_command("merge plan.seg ./m.seg --into m.seg")
      == refusal(2, "./m.seg: a file can't be merged into itself")
    expect run_command("extract m.seg --from 2027-01-01 --to 2027-01-09 --out near.seg")
      == refusal(2, "near.seg: it already exists")
    expect files.map(file => read_file_bytes("{file}")) == before

    expect output_of("list near.seg").lines() == [
      "#  object  center  start                        end                          pieces",
      "1  sail    earth   2027-01-02T00:00:00Z         2027-01-02T23:59:59.999999Z       1",
      "2  sail    earth   2027-01-04T00:00:00.000001Z  2027-01-05T00:00:00Z              1",
    ]
  })
}

type File = a | b
type Day = Int where 1 <= it <= 5

type Step =
  | fit(into: File, Day, Day)
  | merge(into: File)        // This adds the other file.
  | extract(File, Day, Day)  // This replaces the file with its extract.

type Steps = List<Step> where it.size <= 8

test "after any commands, each day's position is from the last fit that reached the file" (
  steps: Steps,
) with scenarios {
  with_empty_disk(() => {
    // A plain model has a file's name, and the number of the step that gave each day its position.
    var names: List<Text> = ["a", "b"], winners = [Map<Int, Int>(), Map<Int, Int>()]
    for number, step in steps {
      match step {
        :fit(file, one, other) => if one != other {
          (first, last) = (min(one, other), max(one, other))
          write_file(
            "table",
            "time,x,y,z\n2027-03-0{first},{number},0,0\n2027-03-0{last},{number},0,0",
          )
          prepare([
            "fit table --object sail --center sun --tolerance 1e-6 --into {names[Int(file)]}",
          ])
          for day in first..=last { winners[Int(file)][day] = number }
        }
        :merge(file) => {
          added = copy winners[1 - Int(file)]
          outcome = run_command("merge {names[1 - Int(file)]} --into {names[Int(file)]}")
          expect outcome.exit_code == if added.is_empty() { 2 } else { 0 }
          for day, winner in added { winners[Int(file)][day] = winner }
        }
        :extract(file, one, other) => if not winners[Int(file)].is_empty() {
          (first, last) = (min(one, other), max(one, other))
          var kept = copy winners[Int(file)]
          kept.retain((day, _) => first <= day <= last)
          range = "--from 2027-03-0{first} --to 2027-03-0{last}"
          outcome = run_command("extract {names[Int(file)]} {range} --out part{number}")
          expect outcome.exit_code == if kept.is_empty() { 1 } else { 0 }
          if not kept.is_empty() {
            (names[Int(file)], winners[Int(file)]) = ("part{number}", kept)
          }
        }
      }
    }

    for i, name in names {
      for day in 1..=5 {
        outcome = run_command("position {name} sail sun 2027-03-0{day}")
        if winners[i].get(day) is some(winner) {
          expect outcome
            == CommandResult { stdout: "time,x,y,z\n2027-03-0{day}T00:00:00Z,{winner},0,0\n" }
        } else {
          expect outcome.stdout == ""
            and outcome.exit_code == if winners[i].is_empty() { 2 } else { 1 }
        }
      }
    }
  })
}
